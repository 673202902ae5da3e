// Which of a story's comments were already held when its version was first listed. A short contents
// page of that version can't have misfiled those, so a fuller page needn't cost a chapter them.
import json { Json }
import ./alignment { Piece, Thread }
import ./holdings { Holdings, is_comments_on }
import ./story { ChapterId, Comment, Contents, Version }

// It has only the comments' ids, so that one which a volunteer removes doesn't live on here.
pub data Baseline {
  version: Version,
  listed: Set<ChapterId>,              // the chapters of the last listing before that version
  comments: Map<ChapterId, Set<Int>>,  // of each thread and fragment
  whole: Set<ChapterId>,               // the chapters whose thread had come whole
}

pub Baseline is Json { is_saved = true }

pub spec fn Baseline.has(self, chapter: ChapterId, id: Int) -> Bool {
  @comments.get(chapter) is some(ids) and ids.has(id)
}

spec fn holds(held: Holdings, chapter: ChapterId, id: Int) -> Bool {
  any comment in held.comments_on(chapter) { comment.id == id }
}

spec fn lists(contents: Contents, chapter: ChapterId) -> Bool {
  any entry in contents.chapters { entry.id == chapter }
}

fn comment_ids(held: Holdings, chapter: ChapterId) -> Set<Int> {
  claim every id: Int { result.has(id) == holds(held, chapter, id) }

  Set.of(held.comments_on(chapter).map(comment => comment.id))
}

// For when a listing of this version is about to replace the earlier one.
pub fn Baseline.new(version: Version, earlier: Contents, held: Holdings) -> Baseline {
  claim every chapter: ChapterId {
    every id: Int { result.has(chapter, id) == holds(held, chapter, id) }
  }

  claim every chapter: ChapterId { result.listed.has(chapter) == lists(earlier, chapter) }

  var comments = Map<ChapterId, Set<Int>>()
  chapters = Set.of(held.threads.keys()).union(Set.of(held.fragments.keys()))
  prove every other: ChapterId { chapters.has(other) or held.comments_on(other).is_empty() }
  for chapter in chapters {
    invariant every other: ChapterId {
      every id: Int {
        (comments.get(other) is some(kept) and kept.has(id))
          == (not _rest.has(other) and holds(held, other, id))
      }
    }

    comments.put(chapter, comment_ids(held, chapter))
  }

  listed = Set.of(earlier.chapters.map(entry => entry.id))
  Baseline { version, listed, comments, whole: Set.of(held.threads.keys()) }
}

// Leaves out what's no longer held. Otherwise a misfiled comment could take the place of one that
// has gone, since two chapters' comments may have the same id.
pub fn Baseline.still_held(self, held: Holdings) -> Baseline {
  claim every chapter: ChapterId {
    every id: Int {
      result.has(chapter, id) == (@has(chapter, id) and holds(held, chapter, id))
    }
  }

  var comments = Map<ChapterId, Set<Int>>()
  for chapter, ids in @comments {
    invariant every other: ChapterId {
      every id: Int {
        (comments.get(other) is some(kept) and kept.has(id))
          == (not _rest.has(other) and @has(other, id) and holds(held, other, id))
      }
    }

    comments.put(chapter, ids.intersection(comment_ids(held, chapter)))
  }

  Baseline { ..self, comments, whole: @whole.intersection(Set.of(held.threads.keys())) }
}

// Whether the earlier listing had each chapter that the fuller page adds. If it didn't, it may have
// been short too, and misfiled the comments that were held.
pub fn Baseline.vouches_for(self, fuller: Contents, short: Contents) -> Bool {
  claim result
    == (@version == fuller.version
      and every entry in fuller.chapters { lists(short, entry.id) or @listed.has(entry.id) })

  known = Set.of(short.chapters.map(entry => entry.id))
  @version == fuller.version
    and fuller.chapters.all(entry => known.has(entry.id) or @listed.has(entry.id))
}

// Returns these chapters' threads and fragments, without what this version has added to them.
pub fn Baseline.earlier_pieces(
  self,
  chapters: Set<ChapterId>,
  held: Holdings,
) -> Map<ChapterId, Piece> {
  claim every chapter, piece in result { chapters.has(chapter) and is_comments_on(chapter, piece) }
  claim every chapter in chapters {
    every comment: Comment {
      (result.get(chapter) is some(:thread(kept) | :fragment(kept)) and kept.comments.has(comment))
        == (held.comments_on(chapter).has(comment) and @has(chapter, comment.id))
    }
  }

  var pieces = Map<ChapterId, Piece>()
  for chapter in chapters {
    invariant every id: ChapterId {
      pieces.get(id)
        == if chapters.has(id) and not _rest.has(id) { @earlier_piece(id, held) } else { none }
    }

    if @earlier_piece(chapter, held) is some(piece) { pieces.put(chapter, piece) }
  }

  pieces
}

fn Baseline.earlier_piece(self, chapter: ChapterId, held: Holdings) -> Piece? {
  ids = try @comments.get(chapter)
  comments = held.comments_on(chapter).filter(comment => ids.has(comment.id))
  if @whole.has(chapter) { return :thread(Thread { chapter, comments }) }
  if comments.is_empty() { none } else { :fragment(Thread { chapter, comments }) }
}
