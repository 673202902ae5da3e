// What the site says about a story: its contents listing, and the comments on its chapters.
import json { Json }

pub type StoryId = distinct Int

// A chapter keeps its id when it moves or is revised.
pub type ChapterId = distinct Int

// Where a chapter is in its story at the moment, counting from 1.
pub type Position = Int where it >= 1

// The site raises a story's version whenever a chapter is inserted, deleted, moved or revised.
pub type Version = Int where it >= 0

// One line of a contents listing. `last_comment` is the id of the chapter's newest comment.
pub data Entry { id: ChapterId, revision: Int, title: Text, last_comment: Int? = none }

// A listing with no chapters is refused, so that a site that's being emptied can't replace a good
// edition with a blank one.
pub data Contents { version: Version, title: Text, authors: List<Text>, chapters: List<Entry> }
  where not chapters.is_empty(), "has no chapters",
    has_distinct_ids(chapters), "lists a chapter twice"

// `parent` is the id of the comment that this one replies to.
pub data Comment { id: Int, parent: Int? = none, author: Text, text: Text }

// A coauthor no longer consents to the story being copied.
pub data Withdrawn {}

pub Contents is Json { is_saved = true }
pub Comment is Json

pub fn parse_id(text: Str) -> StoryId? { text.parse_digits(10).map(number => StoryId(number)) }

// The site's comment ids start above 0, so in these two, 0 stands for no comment and is older than
// any. A thread's comments are in the order of their ids.
pub fn newest_id(comments: [Comment]) -> Int { comments.last()?.id else 0 }

pub fn Entry.newest_id(self) -> Int { @last_comment else 0 }

fn has_distinct_ids(chapters: [Entry]) -> Bool {
  Set.of(chapters.map(entry => entry.id)).size == chapters.size
}

// Returns none if the chapters don't make a listing.
pub fn Contents.checked(
  version: Version,
  take title: Text,
  take authors: List<Text>,
  take chapters: List<Entry>,
) -> Contents? {
  if chapters.is_empty() or not has_distinct_ids(chapters) { return none }
  Contents { version, title, authors, chapters }
}

pub fn Contents.entry_at(self, position: Position) -> read Entry? { @chapters.get(position - 1) }

// Whether this lists each chapter that the other does, in the same order and at the same revision.
pub fn Contents.has_chapters_of(self, other: Contents) -> Bool {
  claim result == only_adds(@chapters, other.chapters)

  var found = 0
  for index, now in @chapters {
    invariant every count in 0..=other.chapters.size {
      only_adds(@chapters[..index], other.chapters[..count]) == (count <= found)
    }

    if other.chapters.get(found) is some(was)
        and now.id == was.id
        and now.revision == was.revision {
      found += 1
    }
  }

  found == other.chapters.size
}

// Whether deleting some of the entries would leave the known chapters, at their known revisions.
pub spec fn only_adds(entries: [Entry], known: [Entry]) -> Bool {
  was = known.last() else return true
  now = entries.last() else return false
  earlier = entries[..entries.size - 1]
  only_adds(earlier, known)
    or (now.id == was.id
      and now.revision == was.revision
      and only_adds(earlier, known[..known.size - 1]))
}

// Returns the chapters of the other listing that this one doesn't have at the same position.
pub fn Contents.shifted_from(self, other: Contents) -> Set<ChapterId> {
  claim every index, was in other.chapters {
    if @chapters.get(index)?.id != was.id { result.has(was.id) }
  }

  claim every id in result {
    any index, was in other.chapters { was.id == id and @chapters.get(index)?.id != id }
  }

  var shifted = Set<ChapterId>()
  for index, was in other.chapters {
    if @chapters.get(index)?.id != was.id { shifted.add(was.id) }
  }

  shifted
}
