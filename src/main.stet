// serials rescue ARCHIVE LIST --site URL
// serials report ARCHIVE LIST
// serials index ARCHIVE
// serials withdraw ARCHIVE STORY
//
// Copies consenting authors' stories from a closing fiction site.
import cli
import client
import file_changes
import io
import semaphore
import settings
import system
import web
import ./archive { Archive, DiskError, LinkLeft }
import ./catalog { Card }
import ./download
import ./listings
import ./outcome { Outcome }
import ./pieces
import ./progress { Progress }
import ./rescue
import ./schedule { Plan }
import ./site { Site }
import ./story { StoryId }
import ./story_list
import ./traffic
import ./turn { Turn }

// Only a withdrawal removes a story: one that the site gave for that story, one that was recorded
// earlier, or the one that the volunteer typed.
claim before Archive.withdraw(_, story) {
  Site.contents(story: story) returned :withdrawn
    or Archive.is_withdrawn(story: story) returned true
    or any cli.read<Command>(_, _, _, _, _) returned command {
      command is :withdraw(_, number) and story == StoryId(number)
    }
}

claim never uses io.remove_tree except [Archive.withdraw]
claim never uses Archive.record_withdrawal except [Archive.withdraw]

claim never uses io.remove except [
  Archive.publish,
  Archive.prune,
  Archive.finish_correction,
  Archive.remove_partial_list,
]

claim never uses file_changes.remove_temps except [Archive.take_off_front_page]

// There's no other way to change a file, such as by renaming or truncating it.
claim never uses files except [
  files.read,
  io.save,
  io.remove,
  io.remove_tree,
  io.make_folders,
  io.lock,
  io.sync,
  io.sync_tree,
  file_changes.remove_temps,
]

// Apart from two kinds of record and the front page, all that's written goes through the check for
// a withdrawal.
claim never uses io.save except [
  Archive.save,
  Archive.record_withdrawal,
  Archive.save_partial_list,
  Archive.take_off_partial_list,
  Archive.save_front_page,
  Archive.take_off_front_page,
]

// A page can only get from the site to the archive by way of a download's rounds.
claim never uses Site.text except [download.fetch]
claim never uses Site.comments except [download.fetch]
claim never uses download.fetch except [download.run_round]

claim never uses Archive.save_piece except [
  pieces.keep_page,
  pieces.keep_empty_threads,
  Archive.extend_threads,
  Archive.finish_correction,
]

claim never uses pieces.keep_page except [download.run_round]
claim never uses download.run_round except [download.update]

// A second turn only begins where the schedule gives one.
claim never uses Progress.begin_second_turn except [rescue.take_second_turn]

// Every request is sent from one place, while it holds a permit.
claim never uses network except [Site.get]
claim before web.Client.send(_, _, _) inside semaphore.with_permit { true }

// Listings and editions are each chosen in one place.
claim never uses Archive.save_listing except [listings.keep_listing, Archive.finish_correction]
claim never uses Archive.correct_listing except [listings.keep_listing]
claim never uses Archive.finish_correction except [Archive.correct_listing, Archive.load]
claim never uses Archive.publish except [rescue.publish]

// Each of these claims that it publishes what the archive has now.
claim never uses rescue.publish except [rescue.take_turn, rescue.publish_held, rescue.make_card]

// What's held is only pruned to fit an edition that has been published.
claim before Archive.prune(_, story, edition) {
  Archive.publish(story: story, edition: edition) returned _
}

// The list of partial rescues is only written whole at the end of a run.
claim never uses Archive.save_partial_list except [end_run]

// Only `index` puts stories on the front page.
claim never uses Archive.save_front_page except [index_archive]

// Copies consenting authors' stories from a closing fiction site.
type Command =
  | rescue(archive: cli.File, list: cli.File, Fetching)  // fetch the listed stories, or catch up
  | report(archive: cli.File, list: cli.File)            // publish what's held, without the site
  | index(archive: cli.File)                             // write the front page, without the site
  | withdraw(archive: cli.File, story: StoryNumber)      // remove a story, and never fetch it again

data Fetching {
  site: cli.Setting,          // the site's address
  delay: site.Delay = 500ms,  // the least time from one request to the next
  parallel: Parallel = 4,     // the most requests at once
  patience: Size = 20,        // how many times a story's edits may set it back
  stop_after: Duration?,      // fetch texts first, and begin no batch after this long
}

type StoryNumber = Int where it >= 0
type Parallel = Int where 1 <= it <= Size.largest()

Command is cli.Cli
Fetching is cli.Cli { site as "--site URL", stop_after as "--stop-after TIME" }

// The command can't start, because of its arguments, its list or another run.
data Refusal { reason: Text }

// ## The four commands

fn rescue_list(folder: Path, list: cli.File, options: Fetching) -> u8 {
  claim if succeeds { end_run returned result }
  claim before end_run(_, outcomes) {
    any read_list(_) returned listed {
      every story in listed { schedule.is_reported(story, outcomes) }
    }
      and any Archive.stories(_) returned held {
        every story in held { schedule.is_reported(story, outcomes) }
      }
  }

  first_turn: Turn = if options.stop_after is some(time) {
    :first(Clock.monotonic() + time)
  } else {
    :only
  }

  url = settings.parse_url(options.site.setting())
    else fail Refusal { reason: "--site has to be an http or https address" }
  source = site.at(url, options.delay) catch e {
    fail Refusal { reason: "--site: {e.operator_message()}" }
  }

  listed = read_list(list)
  destination = archive.open_or_create(folder) else fail not_an_archive(folder)
  _reservation = begin_run(destination)
  plan = Plan {
    listed,
    unlisted: unlisted_stories(destination, listed),
    first_turn,
    patience: options.patience,
    at_once: options.parallel,
  }

  // Each outcome gives its own reasons, so the client needn't log them too.
  with Http = client.new_pool(quiet: true),
      site.Connections = semaphore.Semaphore.new(options.parallel),
      traffic.Traffic = traffic.Ledger.new() {
    end_run(destination, schedule.run(source, destination, plan))
  }
}

fn report(folder: Path, list: cli.File) -> u8 {
  claim if succeeds { end_run returned result }
  claim before end_run(_, outcomes) {
    any read_list(_) returned listed {
      every story in listed { has_report(story, outcomes) }
    }
      and any Archive.stories(_) returned held {
        every story in held { has_report(story, outcomes) }
      }
  }

  listed = read_list(list)
  destination = open_archive(folder)
  _reservation = begin_run(destination)

  var outcomes = List<Outcome>()
  stories = listed.keys() + unlisted_stories(destination, listed).keys()
  for index, story in stories {
    invariant every done in stories[..index] { has_report(done, outcomes) }

    outcome = rescue.report(destination, story)
    Console.print(outcome.line())
    outcomes.push(outcome)
  }

  end_run(destination, outcomes)
}

spec fn has_report(story: StoryId, outcomes: [Outcome]) -> Bool {
  any ending in outcomes {
    ending.story == story and rescue.report(story: story) returned ending
  }
}

fn index_archive(folder: Path) -> u8 {
  claim never uses network
  claim never uses Archive.save_partial_list
  claim never uses Archive.remove_partial_list
  claim never uses Archive.take_off_partial_list
  claim if succeeds { Archive.save_front_page returned _ }

  destination = open_archive(folder)
  _reservation = reserve(destination)

  var cards = List<Card>(), exit_code: u8 = 0
  for story in Set.of(destination.stories()) {  // Folders named 7 and 007 are one story.
    found = rescue.make_card(destination, story) catch e {
      reason = match e {
        DiskError(error) => error.reason
        LinkLeft(link) => link.reason
      }

      exit_code = report_error(3, "story {Int(story)} is left out: {reason}")
      continue
    }

    if found is some(card) { cards.push(card) }
  }

  shown = destination.save_front_page(catalog.in_order(cards))
  for card in shown { Console.print(card.line()) }
  exit_code
}

fn withdraw(folder: Path, story: StoryId) -> u8 {
  destination = open_archive(folder)
  had_copy = destination.has_copy(story)
  outcome = rescue.withdraw(destination, story)
  destination.take_off_partial_list(story)
  if outcome.state is not :withdrawn {
    Console.print(outcome.line())
    return outcome.exit_code()
  }

  what_became = if had_copy { "its copy is removed" } else { "there was no copy" }
  Console.print("{Int(story)}: withdrawn, {what_became}")
  0
}

// ## What they share

fn read_list(file: cli.File) -> Set<StoryId> {
  text = io.read_text(file.path()) catch e { fail Refusal { reason: e.unquoted() } }
  story_list.parse(text) catch e {
    fail Refusal { reason: "{file.text()}: line {e.number} isn't a story's number" }
  }
}

fn not_an_archive(folder: Path) -> Refusal {
  Refusal { reason: "{folder.text()} isn't an archive" }
}

fn open_archive(folder: Path) -> Archive { archive.open(folder) else fail not_an_archive(folder) }

fn reserve(destination: Archive) -> io.Lock {
  destination.reserve() else fail Refusal { reason: "another run is using this archive" }
}

fn unlisted_stories(destination: Archive, listed: Set<StoryId>) -> Set<StoryId> {
  Set.of(destination.stories()).difference(listed)
}

// Begins a rescue or a report, which has the archive to itself until the result is dropped.
fn begin_run(destination: Archive) -> io.Lock {
  reservation = reserve(destination)
  destination.remove_partial_list()
  reservation
}

// Writes the list of partial rescues, and returns the exit code.
fn end_run(destination: Archive, outcomes: [Outcome]) -> u8 {
  claim before Archive.save_partial_list(_, given) { given == outcomes }
  claim if succeeds { Archive.save_partial_list returned _ }
  claim if succeeds and result == 0 {
    every ending in outcomes {
      ending.state is :complete(_) | :withdrawn and ending.trouble is none and ending.blank is none
    }
  }

  destination.save_partial_list(outcomes)
  destination.take_withdrawn_off_front_page()
  outcomes.map(ending => ending.exit_code()).max() else 0
}

// ## Starting and ending

fn run(command: Command) -> u8 {
  match command {
    :rescue(folder, list, options) => rescue_list(folder.path(), list, options)
    :report(folder, list) => report(folder.path(), list)
    :index(folder) => index_archive(folder.path())
    :withdraw(folder, story) => withdraw(folder.path(), StoryId(story))
  }
}

fn report_error(exit_code: u8, reason: Str) -> u8 {
  io.report(exit_code, "serials: {system.unquoted_line(reason)}")
}

fn main() -> u8 {
  command = cli.read<Command>("serials") catch e { return cli.report(e) }
  run(command) catch e {
    match e {
      Refusal(refusal) => report_error(2, refusal.reason)
      DiskError(error) => report_error(3, error.reason)
    }
  }
}
