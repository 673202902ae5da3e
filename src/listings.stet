// What a download does with each listing that it reads. It refuses one that contradicts the saved
// listing, corrects what a shorter one misfiled, and keeps up the baseline that a correction needs.
import ./alignment { Piece }
import ./archive { Archive, Saved }
import ./baseline { Baseline }
import ./holdings { Holdings, is_comments_on }
import ./progress { Progress }
import ./site { Trouble }
import ./story { ChapterId, Comment, Contents, StoryId, Version, Withdrawn, only_adds }

// Makes this the story's newest listing.
pub fn keep_listing(
  archive: Archive,
  story: StoryId,
  contents: Contents,
  edit saved: Saved,
  edit progress: Progress,
) {
  claim before Archive.save_listing(_, updated, listing) {
    updated == story and listing == contents and may_replace(contents, old saved.contents)
  }

  claim before Archive.correct_listing(_, corrected, listing, _, _) {
    corrected == story and listing == contents and may_replace(contents, old saved.contents)
  }

  claim if succeeds { saved.contents == contents }
  claim if succeeds and old saved.contents != contents { Archive.save_listing returned _ }
  claim if may_replace(contents, old saved.contents) { never fails Trouble }
  claim if fails Withdrawn { Archive.is_withdrawn(story: story) returned true }
  claim if (old progress).is_honest(old saved.held) { progress.is_honest(saved.held) }

  // A chapter that a fuller page shifts loses its text, and any thread that's under way.
  claim if succeeds {
    every id: ChapterId {
      if is_shifted(id, contents, old saved.contents) {
        not saved.held.texts.has(id)
          and (is_vouched_for(contents, old saved) or saved.held.has_nothing_of(id))
          and not progress.begun.has(id)
          and any Archive.correct_listing(_, _, _, misfiled, _) returned _ { misfiled.has(id) }
      }
    }
  }

  // It keeps just the comments that it held before this version, if the baseline vouches for them.
  claim if succeeds
      and is_vouched_for(contents, old saved)
      and old saved.baseline is some(baseline) {
    every id: ChapterId {
      if is_shifted(id, contents, old saved.contents) {
        every comment: Comment {
          saved.held.comments_on(id).has(comment)
            == ((old saved.held).comments_on(id).has(comment) and baseline.has(id, comment.id))
        }
      }
    }
  }

  // The archive is told to keep the same.
  claim if succeeds {
    every Archive.correct_listing(_, _, _, misfiled, kept) returned _ {
      every id in misfiled {
        saved.held.has_nothing_of(id)
          or any piece in kept { is_comments_on(id, piece) and saved.held.has_only(id, piece) }
      }
        and every piece in kept {
          piece is :thread(thread) | :fragment(thread)
            and misfiled.has(thread.chapter)
            and saved.held.has_only(thread.chapter, piece)
        }
    }
  }

  // No listing of a later version is saved until what's held before it has been noted.
  claim before Archive.save_listing(_, _, _) {
    if old saved.contents is some(known) and known.version < contents.version {
      any Archive.save_baseline(_, noted, baseline) returned _ {
        noted == story and baseline == Baseline.new(contents.version, known, old saved.held)
      }
    }
  }

  // No other chapter loses anything.
  claim before Archive.correct_listing(_, _, _, misfiled, _) {
    every id in misfiled { is_shifted(id, contents, old saved.contents) }
  }

  claim every id: ChapterId {
    is_shifted(id, contents, old saved.contents) or saved.held.has_same_of(id, old saved.held)
  }

  if saved.contents == contents { return }

  if saved.contents is some(known) {
    refuse_contradiction(contents, known)
    if known.version < contents.version {
      saved.baseline = begin_baseline(archive, story, contents.version, known, saved.held)
    }
  }

  misfiled = misfiled_chapters(contents, saved.contents)
  if misfiled.is_empty() {
    archive.save_listing(story, contents)
  } else {
    correct(archive, story, contents, misfiled, edit saved, edit progress)
  }

  saved.contents = contents
}

// ## Listings that are refused

fn refuse_contradiction(contents: Contents, known: Contents) {
  if contents.version < known.version {
    fail Trouble { reason: "contents: the page is older than one that was read before" }
  }

  // No author did this, so one of the two pages is wrong. The next edition would lose chapters, or
  // be made from texts that were filed by the wrong positions.
  if contents.version == known.version and not contents.has_chapters_of(known) {
    fail Trouble {
      reason: "contents: the page has lost or moved a chapter, though its version is the same",
    }
  }
}

// A listed chapter can only be dropped, reordered or revised by a later version of the story.
spec fn may_replace(contents: Contents, earlier: Contents?) -> Bool {
  if earlier is some(known) and contents.version <= known.version {
    contents.version == known.version and only_adds(contents.chapters, known.chapters)
  } else {
    true
  }
}

// ## Corrections

// If an earlier page of the same version left chapters out, those after them were asked for at
// others' positions.
fn misfiled_chapters(contents: Contents, earlier: Contents?) -> Set<ChapterId> {
  if earlier is some(known) and known.version == contents.version {
    contents.shifted_from(known)
  } else {
    Set()
  }
}

// Saves the fuller listing, and starts the misfiled chapters afresh.
fn correct(
  archive: Archive,
  story: StoryId,
  fuller: Contents,
  misfiled: Set<ChapterId>,
  edit saved: Saved,
  edit progress: Progress,
) {
  claim if (old progress).is_honest(old saved.held) { progress.is_honest(saved.held) }
  claim if succeeds {
    every id in misfiled { not progress.begun.has(id) }
  }

  kept = vouched_comments(fuller, misfiled, saved)
  archive.correct_listing(story, fuller, misfiled, kept.values())
  saved.held.replace(misfiled, kept)
  progress.forget(misfiled)
  trim_baseline(archive, story, saved.held, edit saved.baseline)
}

// Returns what the misfiled chapters keep, which is only what the baseline shows to be their own.
fn vouched_comments(
  fuller: Contents,
  misfiled: Set<ChapterId>,
  saved: Saved,
) -> Map<ChapterId, Piece> {
  if saved.baseline is some(baseline)
      and saved.contents is some(short)
      and baseline.vouches_for(fuller, short) {
    baseline.earlier_pieces(misfiled, saved.held)
  } else {
    Map()
  }
}

// Whether an earlier page of the same version had the chapter at a position where this one doesn't.
spec fn is_shifted(id: ChapterId, contents: Contents, earlier: Contents?) -> Bool {
  earlier is some(known)
    and known.version == contents.version
    and any index, was in known.chapters { was.id == id and contents.chapters.get(index)?.id != id }
}

spec fn is_vouched_for(fuller: Contents, saved: Saved) -> Bool {
  saved.baseline is some(baseline)
    and saved.contents is some(short)
    and baseline.vouches_for(fuller, short)
}

// ## The baseline
//
// Each version begins a new one, which is trimmed whenever it's loaded and after each correction.

// This has to come before the new version's listing is saved, since that replaces `earlier`.
fn begin_baseline(
  archive: Archive,
  story: StoryId,
  version: Version,
  earlier: Contents,
  held: Holdings,
) -> Baseline {
  baseline = Baseline.new(version, earlier, held)
  archive.save_baseline(story, baseline)
  baseline
}

// Returns what's saved of the story, with a baseline that agrees with it.
pub fn load_for_download(archive: Archive, story: StoryId) -> Saved {
  claim if fails Withdrawn { Archive.is_withdrawn(story: story) returned true }

  // A baseline knows of one thread or fragment for each chapter.
  var saved = archive.load_absorbed(story)
  trim_baseline(archive, story, saved.held, edit saved.baseline)
  saved
}

// This has to come between any loss of comments and the next that are saved. They may have gone in
// a correction, with a chapter that passed for deleted, or at a volunteer's hand.
fn trim_baseline(archive: Archive, story: StoryId, held: Holdings, edit baseline: Baseline?) {
  claim if fails Withdrawn { Archive.is_withdrawn(story: story) returned true }

  edit known = baseline else return
  trimmed = known.still_held(held)
  if trimmed == known { return }
  archive.save_baseline(story, trimmed)
  known = trimmed
}
