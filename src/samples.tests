// Short ways for tests to write listings and pieces.
import ./alignment { ChapterText, Piece, Thread }
import ./holdings { Holdings }
import ./story { ChapterId, Comment, Contents, Entry, Version }

// Each chapter is an id and a revision.
pub fn listing(version: Version, chapters: [(Int, Int)]) -> Contents {
  entries = chapters.map(((id, revision)) => {
    Entry { id: ChapterId(id), revision, title: "Chapter {id}" }
  })

  Contents { version, title: "The Long Way", authors: ["Ann", "Bo"], chapters: entries }
}

pub fn text_piece(id: Int, revision: Int) -> Piece {
  :text(ChapterText { chapter: ChapterId(id), revision, text: "text {id}.{revision}" })
}

pub fn thread_piece(id: Int, comment_ids: [Int]) -> Piece {
  comments = comment_ids.map(number => Comment { id: number, author: "Cy", text: "on {id}" })
  :thread(Thread { chapter: ChapterId(id), comments })
}

pub fn holding(pieces: [Piece]) -> Holdings {
  var held = Holdings.new()
  for piece in pieces { held.add(piece) }
  held
}

// The first revision of each of these chapters, with no comments.
pub fn holding_chapters(ids: [Int]) -> Holdings {
  holding(ids.map(id => text_piece(id, 1)) + ids.map(id => thread_piece(id, [])))
}
