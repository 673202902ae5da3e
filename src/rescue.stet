// Takes stories from the site to the archive.
import ./archive { Archive, DiskError, Saved }
import ./download
import ./edition
import ./outcome { Outcome, State }
import ./site { Site, Trouble }
import ./story { Position, StoryId, Withdrawn }

// Whatever goes wrong is part of the outcome, so that one story never stops another.
pub fn rescue_story(site: Site, archive: Archive, story: StoryId, patience: Int) -> Outcome {
  {
    var saved = archive.load(story), trouble: Text? = none
    download.update(site, archive, story, patience, edit saved) catch Trouble(e) {
      trouble = e.reason
    }

    Outcome { story, state: publish(archive, story, saved), trouble }
  } catch e {
    match e {
      Withdrawn(_) => Outcome { story, state: :withdrawn }
      DiskError(error) => Outcome { story, state: :disk_failed(error.reason) }
    }
  }
}

// Saves the story's edition if it's complete by its newest listing.
fn publish(archive: Archive, story: StoryId, saved: Saved) -> State {
  contents = saved.contents else return :not_started
  if edition.assemble(contents, saved.held) is some(complete) {
    archive.publish(story, complete)
    return :complete(complete.chapters.size)
  }

  var missing = List<Position>()
  for index, entry in contents.chapters {
    if not edition.is_rescued(entry, saved.held) { missing.push(index + 1) }
  }

  :partial(contents.chapters.size, missing)
}
