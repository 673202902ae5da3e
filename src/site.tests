import web
import ./story { ChapterId }

with Connections = semaphore.Semaphore.new(1)

const story_id = StoryId(7)
const ann = `{"name": "Ann", "consents": true}`
const one_chapter = `{"id": 10, "revision": 2, "title": "One"}`

fn contents_page(authors: Str, chapters: Str) -> Text {
  `{"version": 3, "title": "T", "authors": [` + authors + `], "chapters": [` + chapters + "]}"
}

fn read_contents(page: Str, status: u16 = 200) -> Standing {
  with Http = web.FakeHttp { replies: [web.reply(status, page)] } {
    at("https://fic.example", 1ms).contents(story_id)
  }
}

fn comments_page(ids: [Int], more: Bool) -> Text {
  comments = ids.map(id => Comment { id, author: "Cy", text: "hi" })
  json.encode(CommentsPage { comments, more })
}

fn read_comment_ids(pages: [Text]) -> List<Int> {
  with Http = web.FakeHttp { replies: pages.map(page => web.reply(200, page)) } {
    stretch = at("https://fic.example", 1ms).comments(story_id, 1, 0, 16)
    if stretch.rest is :failed(trouble) { fail trouble }
    stretch.comments.map(comment => comment.id)
  }
}

test "a contents page gives a listing while every author consents" {
  chapters: List<Entry> = [Entry { id: ChapterId(10), revision: 2, title: "One" }]
  expect read_contents(contents_page(ann, one_chapter))
    == :listed(Contents { version: 3, title: "T", authors: ["Ann"], chapters })

  coauthors = `{"name": "Cy", "consents": true}, ` + ann
  expect read_contents(contents_page(coauthors, one_chapter))
    == :listed(Contents { version: 3, title: "T", authors: ["Cy", "Ann"], chapters })
}

test "one coauthor's withdrawal counts, whatever else the page has or lacks" {
  bo = `{"name": "Bo", "consents": false}`
  expect read_contents(contents_page("{ann}, {bo}", one_chapter)) is :withdrawn
  expect read_contents(`{"authors": [{"name": "Cy"}, {"consents": false}]}`) is :withdrawn
}

test "no fault in another author, or in a name, hides a withdrawal" {
  bo = `{"name": "Bo", "consents": false}`
  other = each(
    `{"name": null, "consents": true}`,
    `{"name": 7, "consents": "yes"}`,
    `{"name": "Ann", "name": "Cy"}`,
    `{"name": "\ud83d"}`,
    `"Ann"`,
    "null",
    "[".repeat(200) + "]".repeat(200),
  )

  expect read_contents(contents_page(each("{other}, {bo}", "{bo}, {other}"), "")) is :withdrawn
}

test "a withdrawal counts on a page with a byte-order mark, or a name that isn't UTF-8" {
  expect read_contents("\u{feff}" + `{"authors": [{"name": null, "consents": false}]}`)
    is :withdrawn
  latin_1 = concat([`{"authors": [{"name": "Zo`, [u8(0xeb)], `", "consents": false}]}`])
  expect standing_in(latin_1) is :withdrawn
}

test "only an author's own refusal is a withdrawal" {
  page = each(
    `{"consents": false}`,
    `{"authors": {"consents": false}}`,
    `{"authors": [false, {"consents": 0}, {"consents": "false"}]}`,
    `{"authors": [{"name": {"consents": false}}], "chapters": [{"consents": false}]}`,
  )

  expect read_contents(page) fails Trouble { .. }
}

test "a page that's silent about consent gives neither a listing nor a withdrawal" {
  authors = each("", `{"name": "Bo"}`, `{"name": "Bo", "consents": null}`, `{"consents": "no"}`)
  expect read_contents(contents_page(authors, one_chapter)) fails Trouble { .. }
}

test "an error's body can be a withdrawal, but never a listing" {
  status: u16 = each(203, 302, 404, 410)
  expect read_contents(`{"authors": [{"consents": false}]}`, status) is :withdrawn
  expect read_contents(contents_page(ann, one_chapter), status) fails Trouble {
    reason: "the site answered {status}",
  }
}

test "a listing has to have chapters, and each only once" {
  expect read_contents(contents_page(ann, "")) fails Trouble { .. }
  expect read_contents(contents_page(ann, "{one_chapter}, {one_chapter}")) fails Trouble { .. }
  expect read_contents("<html>We have closed</html>") fails Trouble { .. }
}

test "comments are read page by page, until there are no more" {
  expect read_comment_ids([comments_page([1, 4], true), comments_page([9], false)]) == [1, 4, 9]
  expect read_comment_ids([comments_page([], false)]).is_empty()
}

type Thread = List<Comment> where it.size <= 8
type PageSize = Int where 1 <= it <= 3

test "every comment is kept as it was served, however it's paged" (given: Thread, size: PageSize) {
  comments = List.filled_by(given.size, index => Comment { ..given[index], id: 3 * index + 1 })
  var replies = List<web.SendResult>()
  for start in 0..=max(comments.size - 1, 0) by size {
    end = min(start + size, comments.size)
    page = CommentsPage { comments: copy comments[start..end], more: end < comments.size }
    replies.push(web.reply(200, json.encode(page)))
  }

  with Http = web.FakeHttp { replies } {
    expect at("https://fic.example", 1ms).comments(story_id, 1, 0, 16)
      == Stretch { comments, rest: :nothing }
  }
}

test "pages of comments that never move on are refused" {
  page = comments_page([1, 4], true)
  expect read_comment_ids([page, page]) fails Trouble { reason: "the comments are out of order" }
  expect read_comment_ids([comments_page([], true)]) fails Trouble {
    reason: "a page of comments is empty",
  }
}
