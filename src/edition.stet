// Decides whether a story is complete, and puts its edition together if it is.
import json { Json }
import ./holdings { Holdings }
import ./story { ChapterId, Comment, Contents, Entry, Version }

pub data Chapter { id: ChapterId, revision: Int, title: Text, text: Text, comments: List<Comment> }

// Only `assemble` makes one, so whatever holds an Edition holds a complete story.
pub type Edition {
  pub readonly title: Text,
  pub readonly authors: List<Text>,
  pub readonly version: Version,
  pub readonly chapters: List<Chapter>,
}

pub Edition is Json

// Whether the chapter's text is held at the listed revision, along with its comments.
fn is_rescued(entry: Entry, held: Holdings) -> Bool {
  held.has_text(entry) and held.threads.has(entry.id)
}

pub spec fn is_held(entry: Entry, held: Holdings) -> Bool {
  held.texts.has(entry.id)
    and held.texts[entry.id].revision == entry.revision
    and held.threads.has(entry.id)
}

// Whether this is the listed chapter, with the text and the comments that were filed under it.
spec fn is_listed_chapter(chapter: Chapter, entry: Entry, held: Holdings) -> Bool {
  chapter.id == entry.id
    and chapter.revision == entry.revision
    and chapter.title == entry.title
    and is_held(entry, held)
    and held.texts[entry.id].chapter == entry.id
    and chapter.text == held.texts[entry.id].text
    and chapter.comments == held.threads[entry.id]
}

// Whether the edition has this listing's title, all of its authors, and exactly its chapters.
pub spec fn is_edition_of(edition: Edition, contents: Contents, held: Holdings) -> Bool {
  edition.title == contents.title
    and edition.authors == contents.authors
    and edition.version == contents.version
    and edition.chapters.size == contents.chapters.size
    and every index, entry in contents.chapters {
      is_listed_chapter(edition.chapters[index], entry, held)
    }
}

// Returns the edition that this listing describes, or none if any part of it isn't held.
pub fn assemble(contents: Contents, held: Holdings) -> Edition? {
  claim (result is not none) == every entry in contents.chapters { is_held(entry, held) }
  claim if result is some(edition) { is_edition_of(edition, contents, held) }

  var chapters = List<Chapter>()
  for entry in contents.chapters {
    if not is_rescued(entry, held) { return none }
    chapters.push(Chapter {
      id: entry.id,
      revision: entry.revision,
      title: entry.title,
      text: held.texts[entry.id].text,
      comments: held.threads[entry.id],
    })
  }

  Edition { title: contents.title, authors: contents.authors, version: contents.version, chapters }
}
