// Brings what's held of one story up to date. It works in rounds: it fetches a batch of pages,
// reads the contents again, and keeps the pages whose chapters stayed put.
import tasks
import ./alignment { Page }
import ./archive { Archive, Saved }
import ./holdings { Part, Want }
import ./site { Site, Trouble }
import ./story { Contents, StoryId, Withdrawn }

// A larger batch reads the contents less often, but loses more to an edit, and is slower to notice
// a withdrawal.
const max_batch_size = 16

type Fetched = page(Page) | failed(Trouble)

// What one run remembers about a story between rounds.
type Progress {
  batch_size: Int = max_batch_size,

  // Parts that aren't asked for again in this run: those that the site can't give, and threads that
  // were fetched, since readers may never stop commenting.
  settled: Set<Part> = Set(),
  first_trouble: Trouble? = none,
}

fn Progress.give_up(edit self, part: Part, take trouble: Trouble) {
  @settled.add(part)
  if @first_trouble is none { @first_trouble = trouble }
}

// Fails with Trouble if the site left anything missing or out of date. All that was rescued
// until then is saved. `patience` is how many rounds may get the story no closer to complete.
pub fn update(site: Site, archive: Archive, story: StoryId, patience: Int) {
  // Chapters and comments are only fetched once the authors' consent has been read, and never after
  // a reading that didn't confirm it.
  claim before fetch(_, fetched, _) {
    fetched == story and read_listing(story: story) returned _ and read_listing never failed
  }

  claim never uses Site.text except [fetch]
  claim never uses Site.comments except [fetch]

  // The site is asked before the archive is read, so that a damaged file can't hide a withdrawal.
  var before = read_listing(site, story)
  var saved = archive.load(story)
  keep_listing(archive, story, before, edit saved)

  var progress = Progress {}, setbacks = 0, wanted_before: Int? = none
  loop {
    wants = saved.held.wants(before).filter(want => not progress.settled.has(want.part))
    if wants.is_empty() { break }

    if wanted_before is some(count) and wants.size >= count { setbacks += 1 }
    if setbacks > patience { fail Trouble { reason: "the story keeps changing" } }
    wanted_before = wants.size

    batch = wants.first_items(progress.batch_size)
    before = run_round(site, archive, story, before, batch, edit saved, edit progress)
  }

  if progress.first_trouble is some(trouble) { fail trouble }
}

// Returns the listing that was read after the batch.
fn run_round(
  site: Site,
  archive: Archive,
  story: StoryId,
  before: Contents,
  batch: [Want],
  edit saved: Saved,
  edit progress: Progress,
) -> Contents {
  results = tasks.map(batch, want => fetch(site, story, want))
  after = read_listing(site, story)
  keep_listing(archive, story, after, edit saved)

  for index, fetched in take results {
    want = batch[index]
    match take fetched {
      :page(page) => if alignment.identify(before, after, want.position, page) is some(piece) {
        at = want.position - 1
        if piece is :thread(thread)
            and saved.held.is_cut_short(thread, before.chapters[at], after.chapters[at]) {
          reason = "comments on chapter {want.position}: the site lists newer ones than it gave"
          progress.give_up(want.part, Trouble { reason })
          continue
        }

        archive.save_piece(story, piece)
        saved.held.add(piece)
        if want.part is :thread(_) { progress.settled.add(want.part) }
      }

      // If the chapter moved, the failure may have been another's, or that of an empty position.
      :failed(trouble) => if alignment.steady_chapter(before, after, want.position) is not none {
        progress.give_up(want.part, trouble)
      }
    }
  }

  // A small batch can fit between the edits of a busy author.
  progress.batch_size = if after.version == before.version {
    min(progress.batch_size * 2, max_batch_size)
  } else {
    max(batch.size / 2, 1)
  }

  after
}

fn fetch(site: Site, story: StoryId, want: Want) -> Fetched {
  page: Page = match want.part {
    :text(_, _) => :text(site.text(story, want.position) catch e {
      return :failed(Trouble { reason: "chapter {want.position}: {e.reason}" })
    })
    :thread(_) => :comments(site.comments(story, want.position) catch e {
      return :failed(Trouble { reason: "comments on chapter {want.position}: {e.reason}" })
    })
  }

  :page(page)
}

// Fails with Withdrawn unless every author still consents.
pub fn read_listing(site: Site, story: StoryId) -> Contents {
  claim if succeeds { Site.contents(story: story) returned :listed(_) }
  claim (fails Withdrawn) == (Site.contents(story: story) returned :withdrawn)

  standing = site.contents(story) catch e { fail Trouble { reason: "contents: {e.reason}" } }
  :listed(contents) = standing else fail Withdrawn {}
  contents
}

// Makes this the story's newest listing.
fn keep_listing(archive: Archive, story: StoryId, contents: Contents, edit saved: Saved) {
  if saved.contents is some(known) and contents.version < known.version {
    fail Trouble { reason: "contents: the page is older than one that was read before" }
  }

  if saved.contents != contents {
    archive.save_listing(story, contents)
    saved.contents = contents
  }
}
