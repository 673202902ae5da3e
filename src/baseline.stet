// Which of a story's comments were already held when its version was first listed. A short contents
// page of that version can't have misfiled those, so a fuller page needn't cost a chapter them.
import json { Json }
import ./alignment { Piece, Thread }
import ./holdings { Holdings }
import ./story { ChapterId, Contents, Version }

// It has only the comments' ids, so that one which a volunteer removes doesn't live on here.
pub data Baseline {
  version: Version,
  listed: Set<ChapterId>,              // the chapters of the last listing before that version
  comments: Map<ChapterId, Set<Int>>,  // of each thread and fragment
  whole: Set<ChapterId>,               // the chapters whose thread had come whole
}

pub Baseline is Json { is_saved = true }

fn comment_ids(held: Holdings, chapter: ChapterId) -> Set<Int> {
  Set.of(held.comments_on(chapter).map(comment => comment.id))
}

// For when a listing of this version is about to replace the earlier one.
pub fn Baseline.new(version: Version, earlier: Contents, held: Holdings) -> Baseline {
  var comments = Map<ChapterId, Set<Int>>()
  for chapter in held.threads.keys() + held.fragments.keys() {
    comments.put(chapter, comment_ids(held, chapter))
  }

  listed = Set.of(earlier.chapters.map(entry => entry.id))
  Baseline { version, listed, comments, whole: Set.of(held.threads.keys()) }
}

// Leaves out what's no longer held. Otherwise a misfiled comment could take the place of one that
// has gone, since two chapters' comments may have the same id.
pub fn Baseline.still_held(self, held: Holdings) -> Baseline {
  var comments = Map<ChapterId, Set<Int>>()
  for chapter, ids in @comments {
    comments.put(chapter, ids.intersection(comment_ids(held, chapter)))
  }

  Baseline { ..self, comments, whole: @whole.intersection(Set.of(held.threads.keys())) }
}

// Whether the earlier listing had each chapter that the fuller page adds. If it didn't, it may have
// been short too, and misfiled the comments that were held.
pub fn Baseline.vouches_for(self, fuller: Contents, short: Contents) -> Bool {
  known = Set.of(short.chapters.map(entry => entry.id))
  @version == fuller.version
    and fuller.chapters.all(entry => known.has(entry.id) or @listed.has(entry.id))
}

// Returns the chapter's thread or fragment without what this version has added to it.
pub fn Baseline.earlier_piece(self, chapter: ChapterId, held: Holdings) -> Piece? {
  ids = try @comments.get(chapter)
  comments = held.comments_on(chapter).filter(comment => ids.has(comment.id))
  if @whole.has(chapter) { return :thread(Thread { chapter, comments }) }
  if comments.is_empty() { none } else { :fragment(Thread { chapter, comments }) }
}
