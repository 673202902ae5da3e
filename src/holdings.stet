// All that has been rescued of one story. It's kept by chapter and never by position, so
// realigning it with a new listing is only a matter of looking each entry up.
import ./alignment { ChapterText, Piece }
import ./story { ChapterId, Comment, Contents, Entry, Position }

pub type Holdings {
  pub readonly texts: Map<ChapterId, ChapterText> = Map(),
  pub readonly threads: Map<ChapterId, List<Comment>> = Map(),
}
  claim every id, held in @texts { held.chapter == id }

// Something that can be fetched, named in a way that doesn't change when chapters move.
pub type Part = text(chapter: ChapterId, revision: Int) | thread(chapter: ChapterId)

// A part to fetch, and where the latest listing says that it is.
pub data Want { position: Position, part: Part }

pub fn Holdings.new() -> Holdings { Holdings {} }

pub fn Holdings.add(edit self, take piece: Piece) {
  // The piece is filed under its own chapter, and no other chapter is touched.
  claim every id: ChapterId {
    @texts.get(id) == match old piece {
      :text(held) if held.chapter == id => some(held)
      else => (old @texts).get(id)
    }
  }

  claim every id: ChapterId {
    @threads.get(id) == match old piece {
      :thread(held) if held.chapter == id => some(held.comments)
      else => (old @threads).get(id)
    }
  }

  match take piece {
    :text(held) => @texts.put(held.chapter, held)
    :thread(held) => @threads.put(held.chapter, held.comments)
  }
}

// Whether the chapter's text is held at the listed revision.
pub fn Holdings.has_text(self, entry: Entry) -> Bool {
  claim result == (@texts.has(entry.id) and @texts[entry.id].revision == entry.revision)

  @texts.get(entry.id) is some(held) and held.revision == entry.revision
}

fn Holdings.has_newest_comment(self, entry: Entry) -> Bool {
  @threads.get(entry.id) is some(comments) and comments.last()?.id == entry.last_comment
}

// Returns what is missing or out of date by this listing, in the order of its chapters.
pub fn Holdings.wants(self, contents: Contents) -> List<Want> {
  // A text that's held is never asked for again, wherever its chapter has moved to.
  claim every want in result { @is_worth_fetching(want.part) }

  var wants = List<Want>()
  for index, entry in contents.chapters {
    position = index + 1
    if not @has_text(entry) {
      wants.push(Want { position, part: :text(entry.id, entry.revision) })
    }

    if not @has_newest_comment(entry) { wants.push(Want { position, part: :thread(entry.id) }) }
  }

  wants
}

spec fn Holdings.is_worth_fetching(self, part: Part) -> Bool {
  if part is :text(id, revision) { @texts.get(id)?.revision != revision } else { true }
}
