// Brings what's held of one story up to date. It works in rounds: it fetches a batch of pages,
// reads the contents again, and keeps the pages whose chapters stayed put.
import tasks
import ./alignment { Page, Piece, Thread }
import ./archive { Archive, Saved }
import ./baseline { Baseline }
import ./edition
import ./holdings { Holdings, Part, Want, is_comments_on }
import ./pieces { Listings, Served, keep_empty_threads, keep_page }
import ./progress { Progress }
import ./site { Rest, Site, Stretch, Trouble }
import ./story { ChapterId, Comment, Contents, Position, StoryId, Withdrawn, newest_id, only_adds }
import ./traffic { Traffic }
import ./turn { Turn }
import ./wholeness { is_safe_to_keep, why_unfinished }

type Fetched = page(Served) | failed(Trouble)

// Fails with Trouble if the site left anything missing or out of date. All that was rescued
// until then is saved. No round begins once time is up. What a first turn leaves for the second is
// reported as lacking for want of time, since there may be no time for that turn.
pub fn update(site: Site, archive: Archive, story: StoryId, edit progress: Progress) {
  // No earlier turn has fetched a thread, so all that it settled had trouble.
  require progress.settled.all(part => progress.troubles.has(part))

  // Chapters and comments are only fetched once the authors' consent has been read, and never after
  // a reading that didn't confirm it.
  claim before fetch(_, fetched, _, _, _) {
    fetched == story and read_listing(story: story) returned _ and read_listing never failed
  }

  // Each round starts from the listing that was read last, and its batch has no text that's held,
  // unless it's blank.
  claim before run_round(_, _, updated, listing, batch, saved, _) {
    updated == story and last read_listing(story: story) returned listing and every want in batch {
      want.is_listed_in(listing) and saved.held.is_worth_fetching(want.part)
    }
  }

  // A first turn's batches have no comments, and a batch only begins if there's still time.
  claim before run_round(_, _, _, _, batch, _, _) {
    last Turn.is_time_up(_) returned false
      and if (old progress).turn is :first(_) {
        every want in batch { want.part is :text(_, _) }
      }
  }

  // A plain rescue asks for every thread.
  claim if (old progress).turn is :only { keep_empty_threads never called }

  // Each listing is offered to the archive as soon as it's read, even if the download then fails.
  claim before keep_listing(_, kept, listing, _, _) {
    kept == story and last read_listing(story: story) returned listing
  }

  claim after read_listing(_, _) returned listing {
    keep_listing(contents: listing) called or load_for_download failed _
  }

  // A withdrawal that the site gives ends the download, and only a real one does.
  claim if Site.contents(story: story) returned :withdrawn { fails Withdrawn }
  claim if fails Withdrawn {
    Site.contents(story: story) returned :withdrawn
      or Archive.is_withdrawn(story: story) returned true
  }

  // A download that reports no trouble holds every chapter of the last listing.
  claim if succeeds {
    last read_listing(story: story) returned listing
      and last Progress.check_nothing_lacks(_, held, _) returned _
      and every entry in listing.chapters { edition.is_held(entry, held) }
  }

  // The site is asked before the archive is read, so that a damaged file can't hide a withdrawal.
  var before = read_listing(site, story)
  var saved = load_for_download(archive, story)
  progress.note_blank_texts(saved.held)
  keep_listing(archive, story, before, edit saved, edit progress)

  loop {
    invariant progress.is_honest(saved.held)
    invariant progress.turn == (old progress).turn
    invariant last read_listing(story: story) returned before

    if progress.turn.is_timed() { keep_empty_threads(archive, story, before, edit saved.held) }
    wants = progress.wants(saved.held, before)
    due = progress.turn.pick(wants)
    if due.is_empty() {
      progress.end_turn(left_over: wants)
      break
    }

    progress.check_patience(due)
    if progress.turn.is_time_up() { break }

    batch = due.first_items(progress.batch_size)
    before = run_round(site, archive, story, before, batch, edit saved, edit progress)
  }

  progress.check_nothing_lacks(saved.held, before)
}

// Returns what's saved of the story, with a baseline that agrees with it.
fn load_for_download(archive: Archive, story: StoryId) -> Saved {
  claim if fails Withdrawn { Archive.is_withdrawn(story: story) returned true }

  archive.absorb_fragments(story)  // A baseline knows of one thread or fragment for each chapter.
  var saved = archive.load(story)
  trim_baseline(archive, story, saved.held, edit saved.baseline)
  saved
}

// Returns the listing that was read after the batch.
fn run_round(
  site: Site,
  archive: Archive,
  story: StoryId,
  before: Contents,
  batch: [Want],
  edit saved: Saved,
  edit progress: Progress,
) -> Contents {
  // The second listing is asked for once every page has arrived, and no page is fetched after it.
  claim before read_listing(_, _) {
    every want in batch { fetch(want: want) returned _ }
  }

  claim before fetch(_, _, want, _, _) { batch.has(want) and read_listing never called }
  claim if succeeds { last read_listing(story: story) returned result }

  // Each page is judged by those two listings, at the position that it was fetched from.
  claim before keep_page(_, kept, around, served, _, _) {
    kept == story
      and around.before == before
      and read_listing(story: story) returned around.after
      and any fetch(_, fetched, want, _, _) returned :page(page) {
        fetched == story and want.position == served.position and page == served
      }
  }

  claim if succeeds and (old progress).is_honest(old saved.held) { progress.is_honest(saved.held) }

  pages_each = progress.batch_size / batch.size
  results = tasks.map(batch, want => {
    fetch(site, story, want, progress.thread_start(want.part.chapter(), saved.held), pages_each)
  })

  prove every index, each in results { fetch(story: story, want: batch[index]) returned each }
  after = read_listing(site, story)
  keep_listing(archive, story, after, edit saved, edit progress)

  around = Listings { before, after }
  for index, fetched in take results {
    want = batch[index]
    match take fetched {
      :page(served) => keep_page(archive, story, around, served, edit saved.held, edit progress)

      // If the chapter moved, the failure may have been another's, or that of an empty position.
      :failed(trouble) => if alignment.steady_chapter(before, after, want.position) is not none {
        progress.give_up(want.part, trouble)
      }
    }
  }

  progress.resize_batch(batch.size * pages_each, was_edited: after.version != before.version)
  after
}

spec fn was_served(story: StoryId, position: Position, served: Served) -> Bool {
  served.position == position and match served.page {
    :text(text) => Site.text(story: story, position: position) returned text
    :comments(comments) => any Site.comments(_, asked, at, _, _) returned stretch {
      asked == story and at == position and stretch == Stretch { comments, rest: served.rest }
    }
  }
}

// Of a thread, this asks only for the comments whose ids are above `after`.
fn fetch(site: Site, story: StoryId, want: Want, after: Int, max_pages: Int) -> Fetched {
  claim if result is :page(served) { was_served(story, want.position, served) }
  claim before Site.comments(_, _, _, start, _) { want.part is :thread(_) and start == after }
  claim before Site.text(_, _, position) { want.part is :text(_, _) and position == want.position }

  Traffic.note_fetch()
  match want.part {
    :text(_, _) => {
      text = site.text(story, want.position) catch e {
        return :failed(Trouble { reason: "chapter {want.position}: {e.reason}" })
      }

      :page(Served { position: want.position, page: :text(text), rest: :nothing })
    }
    :thread(_) => {
      Stretch { comments, rest } = site.comments(story, want.position, after, max_pages)
      :page(Served { position: want.position, page: :comments(comments), rest })
    }
  }
}

// Fails with Withdrawn unless every author still consents.
pub fn read_listing(site: Site, story: StoryId) -> Contents {
  claim if succeeds { Site.contents(story: story) returned :listed(result) }
  claim (fails Withdrawn) == (Site.contents(story: story) returned :withdrawn)

  standing = site.contents(story) catch e {
    Traffic.note_reading(story, gave_listing: false)
    fail Trouble { reason: "contents: {e.reason}" }
  }

  Traffic.note_reading(story, gave_listing: standing is :listed(_))
  :listed(contents) = standing else fail Withdrawn {}
  contents
}

// Makes this the story's newest listing.
fn keep_listing(
  archive: Archive,
  story: StoryId,
  contents: Contents,
  edit saved: Saved,
  edit progress: Progress,
) {
  claim before Archive.save_listing(_, updated, listing) {
    updated == story and listing == contents and may_replace(contents, old saved.contents)
  }

  claim before Archive.correct_listing(_, corrected, listing, _, _) {
    corrected == story and listing == contents and may_replace(contents, old saved.contents)
  }

  claim if succeeds { saved.contents == contents }
  claim if succeeds and old saved.contents != contents { Archive.save_listing returned _ }
  claim if may_replace(contents, old saved.contents) { never fails Trouble }
  claim if (old progress).is_honest(old saved.held) { progress.is_honest(saved.held) }

  // A chapter that a fuller page shifts loses its text, and any thread that's under way.
  claim if succeeds {
    every id: ChapterId {
      if is_shifted(id, contents, old saved.contents) {
        not saved.held.texts.has(id)
          and (is_vouched_for(contents, old saved) or saved.held.has_nothing_of(id))
          and not progress.begun.has(id)
          and any Archive.correct_listing(_, _, _, misfiled, _) returned _ { misfiled.has(id) }
      }
    }
  }

  // It keeps just the comments that it held before this version, if the baseline vouches for them.
  claim if succeeds
      and is_vouched_for(contents, old saved)
      and old saved.baseline is some(baseline) {
    every id: ChapterId {
      if is_shifted(id, contents, old saved.contents) {
        every comment: Comment {
          saved.held.comments_on(id).has(comment)
            == ((old saved.held).comments_on(id).has(comment) and baseline.has(id, comment.id))
        }
      }
    }
  }

  // The archive is told to keep the same.
  claim if succeeds {
    every Archive.correct_listing(_, _, _, misfiled, kept) returned _ {
      every id in misfiled {
        saved.held.has_nothing_of(id)
          or any piece in kept { is_comments_on(id, piece) and saved.held.has_only(id, piece) }
      }
        and every piece in kept {
          piece is :thread(thread) | :fragment(thread)
            and misfiled.has(thread.chapter)
            and saved.held.has_only(thread.chapter, piece)
        }
    }
  }

  // No listing of a later version is saved until what's held before it has been noted.
  claim before Archive.save_listing(_, _, _) {
    if old saved.contents is some(known) and known.version < contents.version {
      any Archive.save_baseline(_, noted, baseline) returned _ {
        noted == story and baseline == Baseline.new(contents.version, known, old saved.held)
      }
    }
  }

  // No other chapter loses anything.
  claim before Archive.correct_listing(_, _, _, misfiled, _) {
    every id in misfiled { is_shifted(id, contents, old saved.contents) }
  }

  claim every id: ChapterId {
    is_shifted(id, contents, old saved.contents) or saved.held.has_same_of(id, old saved.held)
  }

  if saved.contents == contents { return }

  var misfiled = Set<ChapterId>(), kept = Map<ChapterId, Piece>()
  if saved.contents is some(known) {
    if contents.version < known.version {
      fail Trouble { reason: "contents: the page is older than one that was read before" }
    }

    // No author did this, so one of the two pages is wrong. The next edition would lose chapters,
    // or be made from texts that were filed by the wrong positions.
    if contents.version == known.version and not contents.has_chapters_of(known) {
      fail Trouble {
        reason: "contents: the page has lost or moved a chapter, though its version is the same",
      }
    }

    if contents.version == known.version {
      // The earlier page left chapters out, so those after them were asked for at others'
      // positions.
      misfiled = contents.shifted_from(known)
      if saved.baseline is some(baseline) and baseline.vouches_for(contents, known) {
        kept = baseline.earlier_pieces(misfiled, saved.held)
      }
    } else {
      // This is saved first, since the listing that it's made from is about to be replaced.
      baseline = Baseline.new(contents.version, known, saved.held)
      archive.save_baseline(story, baseline)
      saved.baseline = baseline
    }
  }

  if misfiled.is_empty() {
    archive.save_listing(story, contents)
  } else {
    archive.correct_listing(story, contents, misfiled, kept.values())
    saved.held.replace(misfiled, kept)
    progress.forget(misfiled)
    prove if (old progress).is_honest(old saved.held) { progress.is_honest(saved.held) }
    trim_baseline(archive, story, saved.held, edit saved.baseline)
  }

  saved.contents = contents
}

// This has to come between any loss of comments and the next that are saved. They may have gone in
// a correction, with a chapter that passed for deleted, or at a volunteer's hand.
fn trim_baseline(archive: Archive, story: StoryId, held: Holdings, edit baseline: Baseline?) {
  claim if fails Withdrawn { Archive.is_withdrawn(story: story) returned true }

  edit known = baseline else return
  trimmed = known.still_held(held)
  if trimmed == known { return }
  archive.save_baseline(story, trimmed)
  known = trimmed
}

// Whether an earlier page of the same version had the chapter at a position where this one doesn't.
spec fn is_shifted(id: ChapterId, contents: Contents, earlier: Contents?) -> Bool {
  earlier is some(known)
    and known.version == contents.version
    and any index, was in known.chapters { was.id == id and contents.chapters.get(index)?.id != id }
}

spec fn is_vouched_for(fuller: Contents, saved: Saved) -> Bool {
  saved.baseline is some(baseline)
    and saved.contents is some(short)
    and baseline.vouches_for(fuller, short)
}

// A listed chapter can only be dropped, reordered or revised by a later version of the story.
spec fn may_replace(contents: Contents, earlier: Contents?) -> Bool {
  if earlier is some(known) and contents.version <= known.version {
    contents.version == known.version and only_adds(contents.chapters, known.chapters)
  } else {
    true
  }
}
