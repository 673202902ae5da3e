// Works out which chapter a page belongs to. A page is fetched by position and doesn't name its
// chapter, so the only evidence is the contents listings that were read before and after it.
import json { Json }
import ./story { ChapterId, Comment, Contents, Entry, Position }

// What the site served for a position.
pub type Page = text(Text) | comments(List<Comment>)

// A page whose chapter is known. It has no position, so it stays right when chapters move.
// A fragment is the start of a thread that has never been fetched to its end.
pub type Piece = text(ChapterText) | thread(Thread) | fragment(Thread)

pub data ChapterText { chapter: ChapterId, revision: Int, text: Text }
pub data Thread { chapter: ChapterId, comments: List<Comment> }

pub Piece is Json { is_saved = true }

// Str's own is_blank takes in more, such as a no-break space that an author may have meant.
pub fn ChapterText.is_blank(self) -> Bool {
  @text.bytes.all(byte => byte is ' ' | '\t' | '\n' | '\r')
}

// Returns the chapter that was at this position for the whole time between the two listings, or
// none if that can't be told. It isn't enough that they agree: after two edits, such as an
// insertion and its deletion, another chapter may have been there in between.
pub fn steady_chapter(before: Contents, after: Contents, position: Position) -> Entry? {
  // A story that's left alone can always be rescued.
  claim if before == after { result == before.chapters.get(position - 1) }

  if not (0 <= after.version - before.version <= 1) { return none }
  was = try before.entry_at(position)
  now = try after.entry_at(position)
  if was.id == now.id and was.revision == now.revision { now } else { none }
}

// Labels a page that was fetched between the two listings, or returns none if it has to be dropped.
pub fn identify(before: Contents, after: Contents, position: Position, take page: Page) -> Piece? {
  claim (result is none) == (steady_chapter(before, after, position) is none)

  entry = try steady_chapter(before, after, position)
  match take page {
    :text(text) => :text(ChapterText { chapter: entry.id, revision: entry.revision, text })
    :comments(comments) => :thread(Thread { chapter: entry.id, comments })
  }
}

// Whether the piece is this page, labeled as this chapter's.
spec fn is_labeled(piece: Piece, page: Page, entry: Entry) -> Bool {
  match piece {
    :text(held) => page is :text(text)
      and held.text == text
      and held.chapter == entry.id
      and held.revision == entry.revision
    :thread(held) =>
      page is :comments(comments) and held.comments == comments and held.chapter == entry.id
    :fragment(_) => false
  }
}

// No page is ever labeled as another chapter's. `history` is every state that the story has been
// in, with any edits at all between them. The listings were read in the states `first` and `last`,
// and the page was served in some state from the one to the other.
pub proof fn never_mislabels(
  history: [Contents],
  first: Size,
  served: Size,
  last: Size,
  position: Position,
  page: Page,
) {
  require every later in 0..history.size {
    every earlier in 0..later { history[earlier].version < history[later].version }
  }

  require first <= served <= last < history.size
  claim if identify(history[first], history[last], position, page) is some(piece) {
    position <= history[served].chapters.size
      and is_labeled(piece, page, history[served].chapters[position - 1])
  }
}
