// serials rescue ARCHIVE LIST --site URL
//
// Copies consenting authors' stories from a closing fiction site.
import cli
import io
import settings
import system
import ./archive { DiskError }
import ./rescue
import ./site
import ./story { StoryId }
import ./story_list

// Copies consenting authors' stories from a closing fiction site.
type Command =
  | rescue(archive: cli.File, list: cli.File, Fetching)  // fetch the listed stories, or catch up

data Fetching {
  site: cli.Setting,    // the site's address
  patience: Size = 20,  // how many times a story's edits may set it back
}

Command is cli.Cli
Fetching is cli.Cli { site as "--site URL" }

// The command line or the list is wrong.
data BadInput { reason: Text }

fn read_list(file: cli.File) -> List<StoryId> {
  text = io.read_text(file.path()) catch e { fail BadInput { reason: e.unquoted() } }
  story_list.parse(text) catch e {
    fail BadInput { reason: "{file.text()}: line {e.number} isn't a story's number" }
  }
}

fn rescue_list(list: cli.File, folder: Path, options: Fetching) -> u8 {
  url = settings.parse_url(options.site.setting())
    else fail BadInput { reason: "--site has to be an http or https address" }
  listed = Set.of(read_list(list))
  source = site.at(url) catch e { fail BadInput { reason: "--site: {e.operator_message()}" } }
  destination = archive.create(folder)

  var exit_code: u8 = 0
  for story in listed.union(Set.of(destination.stories())) {
    outcome = if listed.has(story) {
      rescue.rescue_story(source, destination, story, options.patience)
    } else {
      rescue.check_consent(source, destination, story)
    }

    Console.print(outcome.line())
    exit_code = max(exit_code, outcome.exit_code())
  }

  exit_code
}

fn run(command: Command) -> u8 {
  match command {
    :rescue(folder, list, options) => rescue_list(list, folder.path(), options)
  }
}

fn report_error(exit_code: u8, reason: Str) -> u8 {
  io.report(exit_code, "serials: {system.unquoted_line(reason)}")
}

fn main() -> u8 {
  command = cli.read<Command>("serials") catch e { return cli.report(e) }
  run(command) catch e {
    match e {
      BadInput(bad) => report_error(2, bad.reason)
      DiskError(error) => report_error(3, error.reason)
    }
  }
}
