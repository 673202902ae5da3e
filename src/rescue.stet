// What each command does with one story. schedule.stet says when a rescue takes each step.
import tasks
import ./archive { Archive, DiskError, LinkLeft, Saved }
import ./catalog { Card }
import ./download
import ./edition { Edition }
import ./holdings { Holdings }
import ./outcome { Outcome, State }
import ./progress { Progress, time_ran_out }
import ./site { Site, Trouble }
import ./story { Contents, Position, StoryId, Withdrawn }
import ./traffic { Traffic }
import ./turn { Turn }

// `for_second_turn` is what the story's second turn starts from, if it's due one.
pub data AfterFirstTurn { outcome: Outcome, for_second_turn: Progress? = none }

// ## The steps of a rescue

// A listed story's first turn, which in a plain rescue is its only one.
pub fn take_first_turn(
  site: Site,
  archive: Archive,
  story: StoryId,
  patience: Int,
  turn: Turn,
) -> AfterFirstTurn {
  claim honors_withdrawal(story, result.outcome)
  claim is_carried_out(story, result.outcome)
  claim result.outcome.story == story
  claim before download.update(_, _, _, progress) { progress.turn == turn }

  var progress = Progress.new(turn, patience)
  outcome = take_turn(site, archive, story, edit progress)
  can_go_on = outcome.state is :complete(_) | :partial(_, _, _) and progress.has_turn_left()
  AfterFirstTurn { outcome, for_second_turn: if can_go_on { progress } else { none } }
}

// If time is up, the first turn's outcome stands.
pub fn take_second_turn(
  site: Site,
  archive: Archive,
  earlier: Outcome,
  take progress: Progress,
) -> Outcome {
  require earlier.state is not :withdrawn
  claim honors_withdrawal(earlier.story, result)
  claim result == earlier or is_carried_out(earlier.story, result)
  claim result.story == earlier.story

  if progress.turn.is_time_up() { return conclude(archive, earlier.story, () => earlier) }

  progress.begin_second_turn()
  take_turn(site, archive, earlier.story, edit progress)
}

fn take_turn(site: Site, archive: Archive, story: StoryId, edit progress: Progress) -> Outcome {
  claim honors_withdrawal(story, result)
  claim is_carried_out(story, result)
  claim before download.update(_, _, _, _) { Archive.is_withdrawn(story: story) returned false }

  // What's published is read from the archive after the download has ended. The download is
  // only skipped for a story that has no copy when time is up.
  claim before publish(_, published, saved) {
    published == story
      and is_as_loaded(story, saved)
      and after download.update(_, _, _, _) returned _ { Archive.load(story: story) returned _ }
      and after download.update(_, _, _, _) failed _ { Archive.load(story: story) returned _ }
      and (download.update returned _
        or download.update failed _
        or (download.update never called
          and Turn.is_time_up(_) returned true
          and Archive.has_copy(story: story) returned false))
  }

  // A story is only reported with no caveat if its download went through.
  claim if result.state is :complete(_) and result.trouble is none { download.update returned _ }

  conclude(archive, story, () => {
    trouble = fetch_unless_withdrawn(archive, story, () => {
      // A copy's authors can withdraw however late it is, so its contents are still read.
      if progress.turn.is_time_up() and not archive.has_copy(story) { fail time_ran_out }
      download.update(site, archive, story, edit progress)
    })

    // A chapter that a first turn's listing only left out may be back in the second.
    is_last_turn = not progress.has_turn_left()
    published = publish(archive, story, archive.load_absorbed(story))
    if is_last_turn { _ = prune(archive, published) }
    Outcome { ..published.outcome, trouble }
  })
}

// For a story that's in the archive but no longer on the list. Its authors can still withdraw.
pub fn check_unlisted(site: Site, archive: Archive, story: StoryId) -> Outcome {
  claim honors_withdrawal(story, result)
  claim is_carried_out(story, result)
  claim admits_missing_comments(story, result)
  claim result.story == story

  conclude(archive, story, () => {
    trouble =
      fetch_unless_withdrawn(archive, story, () => { _ = download.read_listing(site, story) })
    held = publish_held(archive, story)
    Outcome { ..held, trouble: trouble else held.trouble }
  })
}

// The last check of consent, since an author may have withdrawn while other stories were fetched.
// Only a withdrawal changes the outcome.
pub fn take_last_check(site: Site, archive: Archive, earlier: Outcome) -> Outcome {
  claim honors_withdrawal(earlier.story, result)
  claim result == earlier
    or (result.story == earlier.story
      and result.state is :withdrawn | :link_left(_) | :disk_failed(_))
  claim result == earlier or is_carried_out(earlier.story, result)

  if earlier.state is :withdrawn { return earlier }

  story = earlier.story
  may_have_copy = archive.has_copy(story) catch _ { true }
  if not (may_have_copy and Traffic.calls_for_last_check(story)) { return earlier }

  conclude(archive, story, () => {
    _ = fetch_unless_withdrawn(archive, story, () => { _ = download.read_listing(site, story) })
    earlier
  })
}

// ## Without the site

// Makes what it can of what's already held, without asking the site.
pub fn report(archive: Archive, story: StoryId) -> Outcome {
  claim is_carried_out(story, result)
  claim admits_missing_comments(story, result)
  claim result.story == story

  conclude(archive, story, () => {
    stop_if_withdrawn(archive, story)
    publish_held(archive, story)
  })
}

// Brings a story's pages up to date as `report` does, and returns its card for the front page. It
// has none if it's withdrawn or has no saved listing.
pub fn make_card(archive: Archive, story: StoryId) -> Card? {
  claim before publish(_, published, saved) { published == story and is_as_loaded(story, saved) }

  // The page that a card links to has just been written, for the card's own story.
  claim if succeeds and result is some(made) {
    made.story == story and match made.status {
      :complete => Archive.publish(story: story) returned _
      :partial(has_edition) => Archive.publish_partial(story: story) returned _
        and Archive.has_edition_page(story: story) returned has_edition
    }
  }

  unless_withdrawn(archive, story, () => {
    stop_if_withdrawn(archive, story)
    var saved = archive.load_absorbed(story)
    published = publish(archive, story, saved)

    // A file that's pruned, such as a backup, may have been read in place of the first text.
    if prune(archive, published) { saved = archive.load(story) }
    card_of(archive, story, saved, published.outcome.state)
  }) catch Withdrawn(_) {
    archive.withdraw(story)
    none
  }
}

fn card_of(archive: Archive, story: StoryId, saved: Saved, state: State) -> Card? {
  contents = try saved.contents
  Card {
    story,
    title: contents.title,
    authors: contents.authors,
    status: if state is :complete(_) {
      :complete
    } else {
      :partial(archive.has_edition_page(story))
    },
    opening: catalog.opening(contents, saved.held),
  }
}

// ## Withdrawals

// Runs `work`, and removes the story if it turns out to be withdrawn. Whatever goes wrong is part
// of the outcome, so that one story never stops another.
fn conclude(
  archive: Archive,
  story: StoryId,
  work: fn() -> Outcome fails Withdrawn | DiskError,
) -> Outcome {
  {
    unless_withdrawn(archive, story, work) catch Withdrawn(_) { withdraw(archive, story) }
  } catch DiskError(error) {
    Outcome { story, state: :disk_failed(error.reason) }
  }
}

// Removes the story. It fails only with DiskError, since a link that's left is an outcome.
pub fn withdraw(archive: Archive, story: StoryId) -> Outcome {
  claim if succeeds and result.state is :withdrawn {
    Archive.withdraw(story: result.story) returned _
  }

  archive.withdraw(story) catch LinkLeft(link) {
    return Outcome { story, state: :link_left(link.reason) }
  }

  Outcome { story, state: :withdrawn }
}

// Runs `work`, and then fails with Withdrawn if a withdrawal is recorded. That overrules any result
// or DiskError, since a `withdraw` command may have canceled a request or removed a file under it.
fn unless_withdrawn<T>(
  archive: Archive,
  story: StoryId,
  work: fn() -> T fails Withdrawn | DiskError,
) -> T {
  done = work() catch DiskError(error) {
    stop_if_withdrawn(archive, story)
    fail error
  }

  stop_if_withdrawn(archive, story)
  done
}

fn stop_if_withdrawn(archive: Archive, story: StoryId) {
  if archive.is_withdrawn(story) { fail Withdrawn {} }
}

// Returns why `fetch` couldn't finish, if the site gave it trouble.
fn fetch_unless_withdrawn(
  archive: Archive,
  story: StoryId,
  fetch: fn() fails Trouble | Withdrawn | DiskError,
) -> Text? {
  stop_if_withdrawn(archive, story)
  tasks.cancel_when(fetch, () => wait_for_withdrawal(archive, story)) catch Trouble(e) {
    return e.reason
  }

  none
}

// Returns once a `withdraw` command, in another process, has named this story. It also returns if
// that can't be told any more, since it isn't safe to go on fetching then.
fn wait_for_withdrawal(archive: Archive, story: StoryId) {
  while tasks.sleep(1s) is :woke {
    if archive.is_withdrawn(story) catch _ { true } { return }
  }
}

// ## Publishing

// Publishes a story that has had no download to say what it lacks.
fn publish_held(archive: Archive, story: StoryId) -> Outcome {
  claim before publish(_, published, saved) { published == story and is_as_loaded(story, saved) }
  claim if succeeds { admits_missing_comments(story, result) }

  loaded = archive.load(story)
  trouble = why_out_of_date(loaded)
  published = publish(archive, story, archive.absorb_fragments(story, loaded))
  _ = prune(archive, published)
  Outcome { ..published.outcome, trouble }
}

// Returns a reason if the saved listing names a newer comment than a held thread has.
fn why_out_of_date(saved: Saved) -> Text? {
  contents = try saved.contents
  for index, entry in contents.chapters {
    if saved.held.threads.has(entry.id) and not saved.held.has_newest_comment(entry) {
      return "comments on chapter {index + 1}: the newest weren't rescued"
    }
  }

  none
}

// `edition` is the one that was written, if the story is complete.
data Publication { outcome: Outcome, edition: Edition? = none }

// Saves the story's edition if it's complete by its newest listing, or else a partial copy.
fn publish(archive: Archive, story: StoryId, saved: Saved) -> Publication {
  // A story is only reported as complete once an edition of it has been saved.
  claim if succeeds and result.outcome.state is :complete(_) {
    Archive.publish(story: story) returned _
  }

  claim if succeeds and result.outcome.state is :partial(_, _, _) {
    Archive.publish_partial(story: story) returned _
  }

  claim if succeeds {
    result.outcome.story == story
      and if result.edition is some(whole) {
        Archive.publish(story: story, edition: whole) returned _
      }
  }

  // That edition is the one of the saved listing.
  claim before Archive.publish(_, published, whole) {
    published == story
      and saved.contents is some(contents)
      and edition.is_edition_of(whole, contents, saved.held)
  }

  claim if succeeds {
    (result.outcome.state is :complete(_))
      == (saved.contents is some(contents)
        and every entry in contents.chapters { edition.is_held(entry, saved.held) })
  }

  // It has a caveat exactly when a listed chapter's text is blank, and that names the first.
  claim if succeeds {
    if saved.contents is some(contents) {
      every index, entry in contents.chapters {
        if saved.held.has_blank_text(entry) {
          result.outcome.blank is some(first) and first <= index + 1
        }
      }
        and if result.outcome.blank is some(first) {
          contents.entry_at(first) is some(entry) and saved.held.has_blank_text(entry)
        }
    }
  }

  contents = saved.contents else {
    state: State = if archive.has_edition(story) { :earlier_edition } else { :not_started }
    return Publication { outcome: Outcome { story, state } }
  }

  blank: Position? =
    contents.chapters.find_where(entry => saved.held.has_blank_text(entry)).map(index => index + 1)
  if edition.assemble(contents, saved.held) is some(complete) {
    archive.publish(story, complete)
    outcome = Outcome { story, state: :complete(complete.chapters.size), blank }
    return Publication { outcome, edition: complete }
  }

  archive.publish_partial(story, contents, saved.held)
  Publication { outcome: Outcome { story, state: partial_state(contents, saved.held), blank } }
}

// Returns whether any held file was removed, which none is unless an edition was written.
fn prune(archive: Archive, published: Publication) -> Bool {
  published.edition is some(complete) and archive.prune(published.outcome.story, complete)
}

fn partial_state(contents: Contents, held: Holdings) -> State {
  claim result is :partial(chapters, missing, comments_missing)
    and chapters == contents.chapters.size
    and every index, entry in contents.chapters {
      missing.has(index + 1) == not held.has_text(entry)
        and comments_missing.has(index + 1)
          == (held.has_text(entry) and not held.threads.has(entry.id))
    }

  var missing = List<Position>(), comments_missing = List<Position>()
  for index, entry in contents.chapters {
    invariant every position in missing { position <= index }
    invariant every position in comments_missing { position <= index }

    if not held.has_text(entry) {
      missing.push(index + 1)
    } else if not held.threads.has(entry.id) {
      comments_missing.push(index + 1)
    }
  }

  :partial(contents.chapters.size, missing, comments_missing)
}

// ## What the claims mean

// What's published is what the archive has now.
spec fn is_as_loaded(story: StoryId, saved: Saved) -> Bool {
  last Archive.load(story: story) returned loaded and identical(loaded, saved)
}

// A story is only reported as complete once its edition has been saved, and as withdrawn once its
// copy has been removed.
spec fn is_carried_out(story: StoryId, outcome: Outcome) -> Bool {
  (outcome.state is not :complete(_) or Archive.publish(story: story) returned _)
    and (outcome.state is not :withdrawn or Archive.withdraw(story: story) returned _)
}

// A story is only complete with no caveat if each thread gets as far as its saved listing says.
spec fn admits_missing_comments(story: StoryId, outcome: Outcome) -> Bool {
  outcome.state is not :complete(_)
    or outcome.trouble is not none
    or any Archive.load(_, loaded) returned saved {
      loaded == story
        and if saved.contents is some(contents) {
          every entry in contents.chapters {
            if saved.held.threads.get(entry.id) is some(comments) {
              (comments.last()?.id else 0) >= (entry.last_comment else 0)
            }
          }
        }
    }
}

// If the site said that the story is withdrawn, its removal was at least tried, and a failure to
// remove it is reported.
spec fn honors_withdrawal(story: StoryId, outcome: Outcome) -> Bool {
  Site.contents(story: story) never returned :withdrawn
    or (Archive.withdraw(story: story) returned _ and outcome.state is :withdrawn)
    or (Archive.withdraw(story: story) failed _
      and outcome.state is :link_left(_) | :disk_failed(_))
}
