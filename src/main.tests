// These tests run the real main against a fake site, on a simulated disk, network and clock.
import json
import server/scenarios {
  CommandResult, FakeResponse, PeerRequest, Peers, peer_address, read_file, run_command, write_file,
}
import ./fake_site { Chapter, Story, story_of }

with scenarios

// `paths` has every request so far. `broken` has the paths that are answered with 404.
shared type FakeSite {
  stories: Map<Int, Story> = Map(),
  paths: List<Text> = [],
  broken: Set<Text> = Set(),
}

FakeSite is Peers {
  fn respond(edit self, request: PeerRequest) -> FakeResponse {
    path = request.route[1..].join("/")
    @paths.push(path)
    if @broken.has(path) { return FakeResponse { status: 404 } }

    id = request.route[2].to_int() else panic("a story's id is a number")
    story = @stories.get(id) else return FakeResponse { status: 404 }
    story.respond(request)
  }
}

with Peers = FakeSite {}

// Puts these stories on the site and on the list, numbered from 1.
fn with_stories(stories: [Story], scene: fn()) {
  var list = ""
  for index, story in stories {
    Peers.stories[index + 1] = story
    list.add("{index + 1}\n")
  }

  scenarios.run(main, autostart: false, files: [("list", list)], scene)
}

fn rescue_command(options: Str = "") -> Text {
  "rescue out list --site {peer_address("site")} {options}"
}

fn run_rescue(options: Str = "") -> CommandResult { run_command(rescue_command(options)) }

fn text_requests() -> List<Text> { Peers.paths.filter(path => path.count("/") == 3) }

// Reads the chapters of a story's edition, and checks that each has its own text and comments.
fn edition_of(story: Int) -> List<Chapter>? {
  saved = json.parse(try read_file("out/stories/{story}/edition.json"))
  var chapters = List<Chapter>()
  for item in saved.at("chapters").items() {
    var chapter = Chapter { id: item.at("id").int(), revision: item.at("revision").int() }
    expect item.at("text").text() == chapter.text()
    for comment in item.at("comments").items() {
      chapter.comments += 1
      expect comment.at("text").text() == chapter.comment_text(chapter.comments)
    }

    chapters.push(chapter)
  }

  chapters
}

fn is_up_to_date(story: Int) -> Bool { edition_of(story) == Peers.stories[story].chapters }

// ## Stories that are left alone

test "each listed story is rescued with its comments, and no other is touched" {
  with_stories([story_of(20, comments: 3), story_of(1)], () => {
    Peers.stories[3] = story_of(1)
    run = run_rescue()
    expect run.exit_code == 0
    expect run.stdout.lines().sorted() == ["1: complete, 20 chapters", "2: complete, 1 chapter"]
    expect is_up_to_date(1) and is_up_to_date(2)
    expect text_requests().size == 21 and not Peers.paths.has("stories/3")
  })
}

test "a page that the site can't give leaves the story partial, until a later run gets it" {
  with_stories([story_of(4)], () => {
    Peers.broken = Set.of(["stories/1/chapters/2", "stories/1/chapters/3/comments"])
    run = run_rescue()
    expect run.exit_code == 1 and edition_of(1) is none
    expect run.stdout.starts_with("1: partial, 2 of 4 chapters, missing 2-3 (chapter 2: ")

    Peers.broken.clear()
    Peers.paths.clear()
    expect run_rescue() == CommandResult { stdout: "1: complete, 4 chapters\n" }
    expect is_up_to_date(1) and text_requests() == ["stories/1/chapters/2"]
  })
}

test "a story that has gone from the site keeps its edition" {
  with_stories([story_of(2)], () => {
    expect run_rescue().exit_code == 0
    Peers.broken.add("stories/1")
    run = run_rescue()
    expect run.exit_code == 1 and is_up_to_date(1)
    expect run.stdout.starts_with("1: complete, 2 chapters, but may be out of date (contents: ")
  })
}

test "a mistake in the list or the address is refused before anything is fetched" {
  with_stories([story_of(1)], () => {
    expect run_command("rescue out list --site ftp://x") == CommandResult {
      exit_code: 2,
      stderr: "serials: --site has to be an http or https address\n",
    }

    write_file("list", "1\nThe Long Way\n")
    expect run_rescue()
      == CommandResult { exit_code: 2, stderr: "serials: list: line 2 isn't a story's number\n" }
    expect Peers.paths.is_empty()
  })
}
