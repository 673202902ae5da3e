// Brings what's held of one story up to date. It works in rounds: it fetches a batch of pages,
// reads the contents again, and keeps the pages whose chapters stayed put.
import tasks
import ./alignment
import ./archive { Archive, Saved }
import ./edition
import ./holdings { Want }
import ./listings { keep_listing, load_for_download }
import ./pieces { Readings, Served, keep_empty_threads, keep_page }
import ./progress { Progress }
import ./site { Site, Stretch, Trouble }
import ./story { Contents, Position, StoryId, Withdrawn }
import ./traffic { Traffic }
import ./turn { Turn }

type Fetched = page(Served) | failed(Trouble)

// Fails with Trouble if the site left anything missing or out of date. All that was rescued
// until then is saved. No round begins once time is up. What a first turn leaves for the second is
// reported as lacking for want of time, since there may be no time for that turn.
pub fn update(site: Site, archive: Archive, story: StoryId, edit progress: Progress) {
  // No earlier turn has fetched a thread, so all that it settled had trouble.
  require progress.settled.all(part => progress.troubles.has(part))

  // Chapters and comments are only fetched once the authors' consent has been read, and never after
  // a reading that didn't confirm it.
  claim before fetch(_, fetched, _, _, _) {
    fetched == story and read_listing(story: story) returned _ and read_listing never failed
  }

  // Each round starts from the listing that was read last, and its batch has no text that's held,
  // unless it's blank.
  claim before run_round(_, _, updated, listing, batch, saved, _) {
    updated == story and last read_listing(story: story) returned listing and every want in batch {
      want.is_listed_in(listing) and saved.held.is_worth_fetching(want.part)
    }
  }

  // A first turn's batches have no comments, and a batch only begins if there's still time.
  claim before run_round(_, _, _, _, batch, _, _) {
    last Turn.is_time_up(_) returned false
      and if (old progress).turn is :first(_) {
        every want in batch { want.part is :text(_, _) }
      }
  }

  // A plain rescue asks for every thread.
  claim if (old progress).turn is :only { keep_empty_threads never called }

  // Each listing is offered to the archive as soon as it's read, even if the download then fails.
  claim before keep_listing(_, kept, listing, _, _) {
    kept == story and last read_listing(story: story) returned listing
  }

  claim after read_listing(_, _) returned listing {
    keep_listing(contents: listing) called or load_for_download failed _
  }

  // A withdrawal that the site gives ends the download, and only a real one does.
  claim if Site.contents(story: story) returned :withdrawn { fails Withdrawn }
  claim if fails Withdrawn {
    Site.contents(story: story) returned :withdrawn
      or Archive.is_withdrawn(story: story) returned true
  }

  // A download that reports no trouble holds every chapter of the last listing.
  claim if succeeds {
    last read_listing(story: story) returned listing
      and last Progress.check_nothing_lacks(_, held, _) returned _
      and every entry in listing.chapters { edition.is_held(entry, held) }
  }

  // The site is asked before the archive is read, so that a damaged file can't hide a withdrawal.
  var before = read_listing(site, story)
  var saved = load_for_download(archive, story)
  progress.note_blank_texts(saved.held)
  keep_listing(archive, story, before, edit saved, edit progress)

  loop {
    invariant progress.is_honest(saved.held)
    invariant progress.turn == (old progress).turn
    invariant last read_listing(story: story) returned before and read_listing never failed

    if progress.turn.is_timed() { keep_empty_threads(archive, story, before, edit saved.held) }
    wants = progress.wants(saved.held, before)
    due = progress.turn.pick(wants)
    if due.is_empty() {
      progress.end_turn(left_over: wants)
      break
    }

    progress.check_patience(due)
    if progress.turn.is_time_up() { break }

    batch = due.first_items(progress.batch_size)
    before = run_round(site, archive, story, before, batch, edit saved, edit progress)
  }

  progress.check_nothing_lacks(saved.held, before)
}

// Returns the listing that was read after the batch.
fn run_round(
  site: Site,
  archive: Archive,
  story: StoryId,
  before: Contents,
  batch: [Want],
  edit saved: Saved,
  edit progress: Progress,
) -> Contents {
  // The second listing is asked for once every page has arrived, and no page is fetched after it.
  claim before read_listing(_, _) {
    every want in batch { fetch(want: want) returned _ }
  }

  claim before fetch(_, fetched, want, _, _) {
    fetched == story and batch.has(want) and read_listing never called
  }

  claim if succeeds {
    last read_listing(story: story) returned result and read_listing never failed
  }

  // Each page is judged by those two listings, at the position that it was fetched from.
  claim before keep_page(_, kept, around, served, _, _) {
    kept == story
      and around.before == before
      and read_listing(story: story) returned around.after
      and any fetch(_, fetched, want, _, _) returned :page(page) {
        fetched == story and want.position == served.position and page == served
      }
  }

  claim if succeeds and (old progress).is_honest(old saved.held) { progress.is_honest(saved.held) }

  // `update` relies on these. Without them its proof reads through every helper, and takes minutes.
  claim progress.turn == (old progress).turn
  claim if Site.contents(story: story) returned :withdrawn { fails Withdrawn }
  claim if fails Withdrawn {
    Site.contents(story: story) returned :withdrawn
      or Archive.is_withdrawn(story: story) returned true
  }

  pages_each = progress.batch_size / batch.size
  results = tasks.map(batch, want => {
    fetch(site, story, want, progress.thread_start(want.part.chapter(), saved.held), pages_each)
  })

  prove every index, each in results { fetch(story: story, want: batch[index]) returned each }
  after = read_listing(site, story)
  keep_listing(archive, story, after, edit saved, edit progress)

  around = Readings { before, after }
  for index, fetched in take results {
    want = batch[index]
    match take fetched {
      :page(served) => keep_page(archive, story, around, served, edit saved.held, edit progress)

      // If the chapter moved, the failure may have been another's, or that of an empty position.
      :failed(trouble) => if alignment.steady_chapter(before, after, want.position) is not none {
        progress.give_up(want.part, trouble)
      }
    }
  }

  progress.resize_batch(batch.size * pages_each, was_edited: after.version != before.version)
  after
}

spec fn was_served(story: StoryId, position: Position, served: Served) -> Bool {
  served.position == position and match served.page {
    :text(text) => Site.text(story: story, position: position) returned text
    :comments(comments) => any Site.comments(_, asked, at, _, _) returned stretch {
      asked == story and at == position and stretch == Stretch { comments, rest: served.rest }
    }
  }
}

// Of a thread, this asks only for the comments whose ids are above `after`.
fn fetch(site: Site, story: StoryId, want: Want, after: Int, max_pages: Int) -> Fetched {
  claim if result is :page(served) { was_served(story, want.position, served) }
  claim before Site.comments(_, _, _, start, _) { want.part is :thread(_) and start == after }
  claim before Site.text(_, _, position) { want.part is :text(_, _) and position == want.position }

  Traffic.note_fetch()
  match want.part {
    :text(_, _) => {
      text = site.text(story, want.position) catch e {
        return :failed(Trouble { reason: "chapter {want.position}: {e.reason}" })
      }

      :page(Served { position: want.position, page: :text(text), rest: :nothing })
    }
    :thread(_) => {
      Stretch { comments, rest } = site.comments(story, want.position, after, max_pages)
      :page(Served { position: want.position, page: :comments(comments), rest })
    }
  }
}

// Fails with Withdrawn unless every author still consents.
pub fn read_listing(site: Site, story: StoryId) -> Contents {
  claim if succeeds { Site.contents(story: story) returned :listed(result) }
  claim (fails Withdrawn) == (Site.contents(story: story) returned :withdrawn)

  standing = site.contents(story) catch e {
    Traffic.note_reading(story, gave_listing: false)
    fail Trouble { reason: "contents: {e.reason}" }
  }

  Traffic.note_reading(story, gave_listing: standing is :listed(_))
  :listed(contents) = standing else fail Withdrawn {}
  contents
}
