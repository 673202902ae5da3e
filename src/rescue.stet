// Takes stories from the site to the archive.
import ./archive { Archive, DiskError }
import ./download
import ./edition
import ./outcome { Outcome, State }
import ./site { Site, Trouble }
import ./story { Position, StoryId, Withdrawn }

pub fn rescue_story(site: Site, archive: Archive, story: StoryId, patience: Int) -> Outcome {
  visit(archive, story, () => download.update(site, archive, story, patience))
}

// For a story that's in the archive but no longer on the list. Its authors can still withdraw.
pub fn check_consent(site: Site, archive: Archive, story: StoryId) -> Outcome {
  visit(archive, story, () => { _ = download.read_listing(site, story) })
}

// Runs `fetch`, and then publishes the story or removes it. Whatever goes wrong is part of the
// outcome, so that one story never stops another.
fn visit(
  archive: Archive,
  story: StoryId,
  fetch: fn() fails Trouble | Withdrawn | DiskError,
) -> Outcome {
  (fetch_and_publish(archive, story, fetch) catch Withdrawn(_) {
    archive.withdraw(story)
    Outcome { story, state: :withdrawn }
  }) catch DiskError(e) {
    Outcome { story, state: :disk_failed(e.reason) }
  }
}

fn fetch_and_publish(
  archive: Archive,
  story: StoryId,
  fetch: fn() fails Trouble | Withdrawn | DiskError,
) -> Outcome {
  if archive.is_withdrawn(story) { fail Withdrawn {} }

  var trouble: Text? = none
  fetch() catch Trouble(e) { trouble = e.reason }
  Outcome { story, state: publish(archive, story), trouble }
}

// Saves the story's edition if it's complete by its newest listing.
fn publish(archive: Archive, story: StoryId) -> State {
  saved = archive.load(story)
  contents = saved.contents else return :not_started
  if edition.assemble(contents, saved.held) is some(complete) {
    archive.publish(story, complete)
    return :complete(complete.chapters.size)
  }

  var missing = List<Position>()
  for index, entry in contents.chapters {
    if not edition.is_rescued(entry, saved.held) { missing.push(index + 1) }
  }

  :partial(contents.chapters.size, missing)
}
