// Which texts and comments a download saves.
import ./alignment { ChapterText, Page, Piece, Thread }
import ./archive { Archive }
import ./holdings { Holdings, Part }
import ./progress { Progress }
import ./site { Rest, Trouble }
import ./story { ChapterId, Contents, Position, StoryId, Withdrawn }
import ./wholeness { is_safe_to_keep, why_unfinished }

// The listings that were read just before and just after a batch.
pub data Readings { before: read Contents, after: read Contents }

// What the site served for a position. For comments, `rest` says whether more are to come.
pub data Served { position: Position, page: Page, rest: Rest }

spec fn Served.label(self, around: Readings) -> Piece? {
  alignment.identify(around.before, around.after, @position, @page)
}

// Saves what there is to save of a page, unless its chapter is in doubt.
pub fn keep_page(
  archive: Archive,
  story: StoryId,
  around: Readings,
  take served: Served,
  edit held: Holdings,
  edit progress: Progress,
) {
  claim before Archive.save_piece(_, kept, piece) {
    kept == story
      and served.label(around) is some(labeled)
      and match (old progress).joined(labeled) {
        :thread(thread) => (served.rest is :nothing and piece == :thread((old held).merge(thread)))
          or (old held).salvage(thread) == piece
        other => piece == other
      }
  }

  // Comments are only set aside for a later round under their own chapter.
  claim every chapter, comments in progress.begun {
    (old progress).begun.get(chapter) == comments
      or (served.label(around) is some(labeled)
        and (old progress).joined(labeled) == :thread(Thread { chapter, comments }))
  }

  claim before Archive.save_piece(_, _, piece) {
    if piece is :thread(thread) {
      is_safe_to_keep(
        old held,
        thread,
        around.before.chapters[served.position - 1],
        around.after.chapters[served.position - 1],
      )
        or ((old held).threads.get(thread.chapter) is some(rescued)
          and every each in rescued { thread.comments.has(each) })
    }
  }

  // No rescued comment is lost or changed.
  claim before Archive.save_piece(_, _, piece) {
    if piece is :thread(kept) | :fragment(kept) {
      every each in (old held).comments_on(kept.chapter) { kept.comments.has(each) }
    }
  }

  // Nor is a text lost to a blank one.
  claim before Archive.save_piece(_, _, piece) {
    if piece is :text(kept) and (old held).texts.get(kept.chapter) is some(earlier) {
      earlier.is_blank() or not kept.is_blank()
    }
  }

  // A piece counts as held exactly when it has been saved.
  claim before Holdings.add(_, piece) { Archive.save_piece(piece: piece) returned _ }
  claim after Archive.save_piece(_, _, piece) returned _ { Holdings.add(piece: piece) called }
  claim if succeeds and (old progress).is_honest(old held) { progress.is_honest(held) }
  claim if fails Withdrawn { Archive.is_withdrawn(story: story) returned true }

  Served { position, page, rest } = take served
  labeled = alignment.identify(around.before, around.after, position, page) else return
  to_save = match take labeled {
    :text(text) => text_to_save(text, position, held, edit progress)
    :thread(latest) => comments_to_save(latest, rest, position, around, held, edit progress)
    :fragment(_) => panic("a page is labeled as a text or a thread")
  }

  if take to_save is some(piece) { keep_piece(archive, story, piece, edit held) }
}

// A text is saved as it came, unless it's blank and would replace one that isn't.
fn text_to_save(
  take text: ChapterText,
  position: Position,
  held: Holdings,
  edit progress: Progress,
) -> Piece? {
  part = Part.text(text.chapter, text.revision)
  progress.note_text_came(part)
  if held.would_blank_out(text) {
    progress.give_up(part, Trouble { reason: "chapter {position}: the text is blank" })
    return none
  }

  :text(text)
}

// A thread waits for its last page, unless a later run could carry on from what has come. Whole or
// not, it can only add to the comments that are held.
fn comments_to_save(
  take latest: Thread,
  rest: Rest,
  position: Position,
  around: Readings,
  held: Holdings,
  edit progress: Progress,
) -> Piece? {
  thread = progress.join(latest)
  carries_on = progress.turn.is_timed()
  if rest is :more {
    progress.set_aside(thread)
    return if carries_on { held.salvage(thread) } else { none }
  }

  was = around.before.chapters[position - 1]
  now = around.after.chapters[position - 1]
  if why_unfinished(held, thread, rest, was, now, carries_on) is some(why) {
    reason = "comments on chapter {position}: {why}"
    progress.give_up(:thread(thread.chapter), Trouble { reason })
    return held.salvage(thread)
  }

  progress.finish_thread(thread.chapter)
  :thread(held.merge(thread))
}

// Takes the listing's word for each chapter that has no comments, which spares a request.
pub fn keep_empty_threads(
  archive: Archive,
  story: StoryId,
  contents: Contents,
  edit held: Holdings,
) {
  // It saves only empty threads, of chapters that have no comment listed and none held.
  claim before Archive.save_piece(_, kept, piece) {
    kept == story
      and piece is :thread(thread)
      and thread.comments.is_empty()
      and (old held).comments_on(thread.chapter).is_empty()
      and any entry in contents.chapters {
        entry.id == thread.chapter and entry.last_comment is none
      }
  }

  claim every id, _ in (old held).threads { held.threads.has(id) }
  claim if fails Withdrawn { Archive.is_withdrawn(story: story) returned true }

  for entry in contents.chapters {
    invariant every id: ChapterId { held.comments_on(id) == (old held).comments_on(id) }

    if entry.last_comment is not none or held.threads.has(entry.id) { continue }
    if not held.comments_on(entry.id).is_empty() { continue }

    keep_piece(archive, story, :thread(Thread { chapter: entry.id, comments: [] }), edit held)
  }
}

fn keep_piece(archive: Archive, story: StoryId, take piece: Piece, edit held: Holdings) {
  archive.save_piece(story, piece)
  held.add(piece)
}
