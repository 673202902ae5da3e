// A scene is a test of the whole command. It runs the real main against a fake site, on a simulated
// disk, network and clock.
import server/scenarios {
  CommandResult, FakeResponse, PeerRequest, Peers, peer_address, run_command,
}
import ../fake_site { Chapter, Edit, Story }
import ../main

// An edit that story 1's author makes once the site has answered this many requests.
pub data Planned { after: Int, change: Edit }

// `paths` and `times` have every request so far. `broken` has the paths that are answered with 404.
// `listings` has the chapters of each contents page that was served. Story 1's coauthor withdraws
// once `withdraws_after` requests have been answered, and all of its chapters are listed once
// `lists_all_after` have. `pages` has each request for a text or comments, with its `after`.
pub shared type FakeSite {
  pub stories: Map<Int, Story> = Map(),
  pub paths: List<Text> = [],
  pub times: List<Moment> = [],
  pub pages: List<(Text, Int?)> = [],
  pub broken: Set<Text> = Set(),
  pub plan: List<Planned> = [],
  pub listings: List<List<Chapter>> = [],
  pub withdraws_after: Int? = none,
  pub lists_all_after: Int? = none,
  pub refusals: Map<Int, FakeResponse> = Map(),  // by the request's number, from 1
  pub delay_ms: Int = 0,
}

pub FakeSite is Peers {
  fn respond(edit self, request: PeerRequest) -> FakeResponse {
    for planned in @plan {
      if planned.after == @paths.size { @stories[1].apply(planned.change) }
    }

    if @withdraws_after == @paths.size { @stories[1].coauthor_consents = false }
    if @lists_all_after == @paths.size { @stories[1].unlisted = [] }

    // A cached page could be older than the listing that was read before it.
    expect request.header("cache-control") == "no-cache"

    path = request.route[1..].join("/")
    @paths.push(path)
    @times.push(request.at)
    if path.contains("chapters") { @pages.push((path, request.query.get("after")?.to_int())) }
    if @refusals.get(@paths.size) is some(refusal) { return refusal }
    if @broken.has(path) { return FakeResponse { status: 404 } }

    id = request.route[2].to_int() else panic("a story's id is a number")
    story = @stories.get(id) else return FakeResponse { status: 404 }
    if request.route.size == 3 { @listings.push(story.chapters) }
    FakeResponse { ..story.respond(request), delay_ms: @delay_ms }
  }
}

with scenarios, Peers = FakeSite {}

// Puts these stories on the site and on the list, numbered from 1.
pub fn with_stories(stories: [Story], scene: fn()) {
  var list = ""
  for index, story in stories {
    Peers.stories[index + 1] = story
    list.add("{index + 1}\n")
  }

  _ = peer_address("site")
  scenarios.run(main.main, autostart: false, files: [("list", list), ("empty", "")], scene)
}

// ## Running commands

// The list named "empty" has no stories, so a rescue of it only reads those in the archive.
pub fn rescue_command(options: Str = "", list: Str = "list", archive: Str = "out") -> Text {
  "rescue {archive} {list} --site {peer_address("site")} {options}"
}

pub fn run_rescue(options: Str = "", list: Str = "list") -> CommandResult {
  run_command(rescue_command(options, list))
}

// A timed rescue that has all the time that it needs. This and the next forget earlier requests.
pub fn run_timed(options: Str = "--parallel 1") -> CommandResult {
  Peers.paths.clear()
  run_rescue("--delay 1ms --stop-after 72h {options}")
}

// Requests are 10 s apart, so time is up between the one with this number and the next.
pub fn run_until_request(number: Int, options: Str = "--parallel 1") -> CommandResult {
  Peers.paths.clear()
  run_rescue("--delay 10s --stop-after {10 * number - 5}s {options}")
}

pub fn run_index() -> CommandResult { run_command("index out") }

// ## How a command ends

// How a command ends if any story is partial or has a caveat.
pub fn partial_result(lines: Str) -> CommandResult { CommandResult { exit_code: 1, stdout: lines } }

// How a command ends if it can't start.
pub fn refused_result(reason: Str) -> CommandResult {
  CommandResult { exit_code: 2, stderr: "serials: {reason}\n" }
}

pub const cut_short = "(comments on chapter 1: the site lists newer ones than it gave)"

pub fn blank_caveat(position: Int) -> Text {
  ", but may be out of date (chapter {position}: the text is blank)"
}

// ## What the site was asked for

pub fn text_requests() -> List<Text> { Peers.paths.filter(path => path.count("/") == 3) }

pub fn comment_requests() -> List<Text> { Peers.paths.filter(path => path.ends_with("/comments")) }
