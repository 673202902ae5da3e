// A fiction site for the scenario tests. Each text and comment says which chapter it belongs to, so
// a test can see one that's misfiled. The program never looks inside them.
import json
import server/scenarios { FakeResponse, PeerRequest }

pub data Chapter { id: Int, revision: Int = 1, comments: Int = 0 }

// With `max_served`, each thread ends after that many comments, whatever the contents page says.
// With `breaks_with` too, it promises more, and that's the answer for the next page.
// The contents page leaves out the chapters whose ids are `unlisted`, though they're still served.
// No comment below `first_served` is served, and those up to `reworded` have another text.
pub data Story {
  chapters: List<Chapter>,
  version: Int = 1,
  coauthor_consents: Bool = true,
  status_once_withdrawn: Int = 200,  // of the contents page
  max_served: Int? = none,
  breaks_with: FakeResponse? = none,
  unlisted: List<Int> = [],
  first_served: Int = 1,
  reworded: Int = 0,
  comments_per_page: Int = 2,
  wrong_texts: Map<Int, Text> = Map(),  // served in place of these chapters' own, by id
}

// A story whose chapters have the ids 1 to `size`, and this many comments each.
pub fn story_of(size: Int, comments: Int = 0) -> Story {
  Story { chapters: List.filled_by(size, index => Chapter { id: index + 1, comments }) }
}

// An index counts from 0, and wraps around so that any edit fits any story.
pub type Edit =
  | insert(index: u8)
  | delete(index: u8)
  | revise(index: u8)
  | move(from: u8, to: u8)
  | comment(index: u8)

pub fn Story.apply(edit self, change: Edit) {
  size = @chapters.size
  match change {
    :insert(at) =>
      @chapters.insert(Int(at) % (size + 1), Chapter { id: 1000 + @version, comments: 1 })
    :delete(at) => if size > 1 { _ = @chapters.remove(Int(at) % size) }
    :revise(at) => @chapters[Int(at) % size].revision += 1
    :move(from, to) => {
      chapter = @chapters.remove(Int(from) % size)
      @chapters.insert(Int(to) % size, chapter)
    }
    :comment(at) => @chapters[Int(at) % size].comments += 1
  }

  if change is not :comment(_) { @version += 1 }
}

pub fn Chapter.text(self) -> Text { "text {@id}.{@revision}" }

pub fn Chapter.comment_text(self, number: Int) -> Text { "comment {number} on {@id}" }

fn Story.contents_page(self) -> Text {
  entries = @chapters.filter(chapter => not @unlisted.has(chapter.id)).map(chapter => {
    last_comment = if chapter.comments == 0 { "null" } else { "{chapter.comments}" }
    """
      \{"id": {chapter.id}, "revision": {chapter.revision}, "title": "Part {chapter.id}",
      "last_comment": {last_comment}\}
      """
  })

  """
    \{"version": {@version}, "title": "The Long Way", "chapters": [{entries.join(",")}], "authors":
    [\{"name": "Ann", "consents": true\}, \{"name": "Bo", "consents": {@coauthor_consents}\}]\}
    """
}

fn Story.comments_page(self, chapter: Chapter, after: Int) -> Text {
  first = max(after + 1, @first_served)
  last = min(first + @comments_per_page - 1, chapter.comments)
  var comments = List<Text>()
  for number in first..=last {
    text = if number <= @reworded { "[removed]" } else { chapter.comment_text(number) }
    comments.push(json.object().put("id", number).put("author", "Cy").put("text", text).finish())
  }

  json.object().raw_list("comments", comments).put("more", last < chapter.comments).finish()
}

pub fn Story.respond(self, request: PeerRequest) -> FakeResponse {
  not_found = FakeResponse { status: 404 }
  ["GET", "stories", _, "chapters", position, ..] = request.route else {
    status = if @coauthor_consents { 200 } else { @status_once_withdrawn }
    return FakeResponse { status, body: @contents_page() }
  }

  chapter = @chapters.get((position.to_int() else return not_found) - 1) else return not_found

  if request.query.get("after")?.to_int() is some(after) {
    if @breaks_with is some(failure) and @max_served is some(limit) {
      return if after < limit {
        FakeResponse { body: @comments_page(chapter, after) }
      } else {
        failure
      }
    }

    served = Chapter {
      ..chapter,
      comments: min(chapter.comments, @max_served else chapter.comments),
    }

    FakeResponse { body: @comments_page(served, after) }
  } else {
    text = @wrong_texts.get(chapter.id) else chapter.text()
    FakeResponse { body: json.object().put("text", text).finish() }
  }
}
