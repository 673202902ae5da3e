// serials rescue ARCHIVE LIST --site URL
// serials withdraw ARCHIVE STORY
//
// Copies consenting authors' stories from a closing fiction site.
import cli
import client
import io
import semaphore
import settings
import system
import tasks
import ./archive { Archive, DiskError }
import ./rescue
import ./site
import ./story { StoryId }
import ./story_list

// Copies consenting authors' stories from a closing fiction site.
type Command =
  | rescue(archive: cli.File, list: cli.File, Fetching)  // fetch the listed stories, or catch up
  | withdraw(archive: cli.File, story: Size)             // remove a story, and never fetch it again

data Fetching {
  site: cli.Setting,          // the site's address
  delay: site.Delay = 500ms,  // the least time from one request to the next
  parallel: Parallel = 4,     // the most requests at once
  patience: Size = 20,        // how many times a story's edits may set it back
}

type Parallel = Size where it >= 1, "has to be at least 1"

Command is cli.Cli
Fetching is cli.Cli { site as "--site URL" }

// The command can't start, because of its arguments, its list or another run.
data Refusal { reason: Text }

fn read_list(file: cli.File) -> List<StoryId> {
  text = io.read_text(file.path()) catch e { fail Refusal { reason: e.unquoted() } }
  story_list.parse(text) catch e {
    fail Refusal { reason: "{file.text()}: line {e.number} isn't a story's number" }
  }
}

fn open_archive(folder: Path) -> Archive {
  archive.open(folder) else fail Refusal { reason: "{folder.text()} isn't an archive" }
}

fn reserve(destination: Archive) -> io.Lock {
  destination.reserve() else fail Refusal { reason: "another run is using this archive" }
}

fn rescue_list(list: cli.File, folder: Path, options: Fetching) -> u8 {
  url = settings.parse_url(options.site.setting())
    else fail Refusal { reason: "--site has to be an http or https address" }
  listed = Set.of(read_list(list))
  source = site.at(url, options.delay) catch e {
    fail Refusal { reason: "--site: {e.operator_message()}" }
  }

  destination = archive.create(folder)
  _reservation = reserve(destination)
  stories = listed.union(Set.of(destination.stories())).keys()

  // Each outcome gives its own reasons, so the client needn't log them too.
  with Http = client.new_pool(quiet: true),
      site.Connections = semaphore.Semaphore.new(options.parallel) {
    outcomes = tasks.map(stories, max_tasks: options.parallel, story => {
      outcome = if listed.has(story) {
        rescue.rescue_story(source, destination, story, options.patience)
      } else {
        rescue.check_consent(source, destination, story)
      }

      Console.print(outcome.line())
      outcome
    })

    outcomes.map(outcome => outcome.exit_code()).max() else 0
  }
}

fn withdraw(folder: Path, story: StoryId) -> u8 {
  destination = open_archive(folder)
  had_copy = destination.stories().has(story)
  destination.withdraw(story)

  what_became = if had_copy { "its copy is removed" } else { "there was no copy" }
  Console.print("{Int(story)}: withdrawn, {what_became}")
  0
}

fn run(command: Command) -> u8 {
  match command {
    :rescue(folder, list, options) => rescue_list(list, folder.path(), options)
    :withdraw(folder, story) => withdraw(folder.path(), StoryId(story))
  }
}

fn report_error(exit_code: u8, reason: Str) -> u8 {
  io.report(exit_code, "serials: {system.unquoted_line(reason)}")
}

fn main() -> u8 {
  command = cli.read<Command>("serials") catch e { return cli.report(e) }
  run(command) catch e {
    match e {
      Refusal(refusal) => report_error(2, refusal.reason)
      DiskError(error) => report_error(3, error.reason)
    }
  }
}
