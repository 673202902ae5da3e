// Once any coauthor withdraws, fetching stops and the copy goes, whichever command learns of it.
import file_details
import io
import system
import server/scenarios {
  CommandResult, FakeResponse, Peers, main_host, power_loss, read_file, read_file_bytes,
  remove_file, run_command, set_disk_fault, set_peer, start_command, wait, write_file,
}
import ../fake_site { Story, story_of }
import ./archive_files {
  autumn_line, disk_contents, edition_of, front_page, has_copy, is_anywhere, is_up_to_date,
  partial_list, stories_on_front_page, write_story, write_winter_and_autumn,
}
import ./harness {
  FakeSite, Planned, comment_requests, partial_result, refused_result, rescue_command, run_index,
  run_rescue, run_until_request, with_stories,
}
import ./inputs { AtOnce, EarlyRequest, RequestCount, Verb }

with scenarios, Peers = FakeSite {}

// ## On the site

test "a withdrawal at any point stops the fetching within a batch, and leaves no copy" {
  with_stories([story_of(20)], () => {
    withdraws_after = each(0, 1, 10, 17, 18, 43)
    Peers.withdraws_after = withdraws_after
    expect run_rescue() == CommandResult { stdout: "1: withdrawn, no copy kept\n" }
    expect not has_copy(1) and Peers.paths.size <= withdraws_after + 17
  })
}

test "a withdrawal on the site stops the fetching of long threads" {
  with_stories([story_of(2, comments: 100)], () => {
    Peers.withdraws_after = 3
    expect run_rescue() == CommandResult { stdout: "1: withdrawn, no copy kept\n" }
    expect not has_copy(1) and Peers.paths.size <= 3 + 17
  })
}

test "a withdrawal removes that story's finished edition, even if it's unlisted or damaged" {
  with_stories([story_of(2), story_of(2)], () => {
    expect run_rescue().exit_code == 0 and has_copy(1)
    write_file("list", each("1\n2\n", "2\n"))
    if each(false, true) { write_file("out/stories/1/held/contents.json", "damaged") }

    Peers.stories[1].coauthor_consents = false
    expect run_rescue().exit_code == 0 and not has_copy(1) and is_up_to_date(2)
  })
}

test "a withdrawal removes the copy even if another author's name has been blanked" {
  with_stories([story_of(1)], () => {
    expect run_rescue().exit_code == 0
    body = `{"authors": [{"name": null, "consents": true}, {"name": "Bo", "consents": false}]}`
    next_request = Peers.paths.size + 1
    Peers.refusals[next_request] = FakeResponse { body }
    expect run_rescue() == CommandResult { stdout: "1: withdrawn, no copy kept\n" }
    expect not has_copy(1)
  })
}

const refusal_page = `{"authors": [{"name": "Bo", "consents": false}]}`

test "a withdrawal in the body of a 410 removes the copy" {
  with_stories([story_of(1)], () => {
    expect run_rescue().exit_code == 0
    next_request = Peers.paths.size + 1
    Peers.refusals[next_request] = FakeResponse { status: 410, body: refusal_page }
    expect run_rescue() == CommandResult { stdout: "1: withdrawn, no copy kept\n" }
    expect not has_copy(1)
  })
}

test "a withdrawn story isn't asked for again, until a volunteer deletes its record" {
  with_stories([Story { ..story_of(2), coauthor_consents: false }], () => {
    expect run_rescue().exit_code == 0 and Peers.paths == ["stories/1"]
    Peers.stories[1].coauthor_consents = true
    expect run_rescue().exit_code == 0 and Peers.paths == ["stories/1"] and not has_copy(1)

    remove_file("out/withdrawn/1")
    expect run_rescue().exit_code == 0 and is_up_to_date(1)
  })
}

// ## The last check of consent

test "a withdrawal after a story has finished, while another is being fetched, leaves no copy" {
  with_stories([story_of(1), story_of(3)], () => {
    Peers.withdraws_after = 6
    expect run_rescue("--parallel 1") == CommandResult {
      stdout: "1: complete, 1 chapter\n2: complete, 3 chapters\n1: withdrawn, no copy kept\n",
    }

    expect not has_copy(1) and is_up_to_date(2)
  })
}

test "consent is read once more only after a fetch, and where the last reading succeeded" {
  with_stories([story_of(1), story_of(1), story_of(1)], () => {
    expect run_rescue().exit_code == 0
    Peers.paths.clear()
    expect run_rescue("--parallel 1").exit_code == 0
    expect Peers.paths == ["stories/1", "stories/2", "stories/3"]

    // Story 2's first reading succeeds and its second fails, as does the one page that's asked for.
    Peers.stories[2].apply(:revise(0))
    Peers.broken = Set.of(["stories/2/chapters/1", "stories/3"])
    Peers.paths.clear()
    Peers.refusals[4] = FakeResponse { status: 404 }
    expect run_rescue("--parallel 1").exit_code == 1
    expect Peers.paths
      == ["stories/1", "stories/2", "stories/2/chapters/1", "stories/2", "stories/3", "stories/1"]
  })
}

test "any other answer to the last reading changes nothing" {
  with_stories([story_of(1)], () => {
    match each(0..3) {
      0 => Peers.refusals[5] = FakeResponse { status: 404 }
      1 => Peers.refusals[5] = FakeResponse { body: "<html>We have closed</html>" }
      else => Peers.plan = [Planned { after: 4, change: :insert(0) }]
    }

    expect run_rescue() == CommandResult { stdout: "1: complete, 1 chapter\n" }
    expect Peers.paths.size == 5 and edition_of(1) == story_of(1).chapters
    expect run_command("report out list") == CommandResult { stdout: "1: complete, 1 chapter\n" }
  })
}

type Circumstance = new | up_to_date | off_the_list | partial | damaged | contradicted
type Status = Int where 200 <= it <= 599 and it != 204 and it != 205 and it != 304

// Leaves story 1 in this state for the next rescue, which has all of story 2 to fetch.
fn arrange(circumstance: Circumstance) {
  write_file("list", "1\n")
  if circumstance is :partial { Peers.broken.add("stories/1/chapters/2") }
  if circumstance is not :new { _ = run_rescue("--delay 1ms") }
  if circumstance is :damaged { write_file("out/stories/1/held/text-1.json", "damaged") }
  if circumstance is :contradicted { Peers.stories[1].version = 0 }
  write_file("list", if circumstance is :off_the_list { "2\n" } else { "1\n2\n" })
  Peers.paths.clear()
}

test "any withdrawal that's shown before a rescue's last text or comment leaves no copy" (
  circumstance: Circumstance,
  status: Status,
  withdraws_after: EarlyRequest,
  at_once: AtOnce,
) {
  with_stories([Story { ..story_of(2), status_once_withdrawn: status }, story_of(10)], () => {
    arrange(circumstance)
    Peers.withdraws_after = withdraws_after
    run = run_rescue("--delay 1ms --parallel {at_once}")

    last_page = Peers.paths.find_last_where(path => path.contains("chapters"))
      else panic("story 2 was fetched")
    if withdraws_after <= last_page {
      expect not has_copy(1) and run.exit_code == 0 and partial_list() == ""
      expect run.stdout.lines().count(line => line == "1: withdrawn, no copy kept") == 1
    }

    expect is_up_to_date(2)
  })
}

test "whenever time runs out, a withdrawal before the last text or comment leaves no copy" (
  circumstance: Circumstance,
  cutoff: EarlyRequest,
  withdraws_after: RequestCount,
  at_once: AtOnce,
) {
  with_stories([story_of(2, comments: 3), story_of(20, comments: 1)], () => {
    arrange(circumstance)
    if each(false, true) and circumstance is not :off_the_list { write_file("list", "2\n1\n") }
    Peers.withdraws_after = withdraws_after
    run = run_until_request(cutoff + 1, "--parallel {at_once}")

    last_page = Peers.paths.find_last_where(path => path.contains("chapters")) else return
    if withdraws_after <= last_page {
      expect not has_copy(1)
      lines = run.stdout.lines().filter(line => line.starts_with("1: "))
      expect lines.last() == "1: withdrawn, no copy kept"
        or (circumstance is :new and lines == ["1: partial, nothing rescued (time ran out)"])
    }
  })
}

// ## By a volunteer

test "a volunteer can withdraw a story after the site has closed" {
  with_stories([story_of(2), story_of(2)], () => {
    expect run_rescue().exit_code == 0
    set_peer("site", :down, optional: true)

    expect run_command("withdraw out 1")
      == CommandResult { stdout: "1: withdrawn, its copy is removed\n" }
    expect not has_copy(1) and is_up_to_date(2)
    expect run_command("withdraw out 1")
      == CommandResult { stdout: "1: withdrawn, there was no copy\n" }
    expect run_command("withdraw elsewhere 2") == refused_result("elsewhere isn't an archive")
  })
}

test "a story that has no copy yet can be withdrawn, and then costs no request" {
  with_stories([], () => {
    write_file("list", "5\n")
    write_file("out/notes.txt", "A volunteer's own.\n")
    expect run_rescue("--parallel 1 --stop-after 0s")
      == partial_result("5: partial, nothing rescued (time ran out)\n")
    expect run_command("withdraw out 5")
      == CommandResult { stdout: "5: withdrawn, there was no copy\n" }
    expect run_rescue() == CommandResult { stdout: "5: withdrawn, no copy kept\n" }
    expect Peers.paths.is_empty()
  })
}

test "a story with a 19-digit number can be withdrawn" {
  with_stories([], () => {
    number = 1_200_000_000_000_000_000
    Peers.stories[number] = story_of(1)
    write_file("list", "{number}\n")
    expect run_rescue().exit_code == 0 and has_copy(number)
    expect run_command("withdraw out {number}").exit_code == 0 and not has_copy(number)
  })
}

test "`withdraw` takes just the numbers that the list does" (number: Int) {
  with_stories([], () => {
    write_file("list", "{number}\n")
    write_file("out/stories/{number}/partial.html", "a copy")
    io.make_folders("out/withdrawn")
    can_be_listed = run_command("report out list").exit_code != 2
    expect (run_command("withdraw out {number}").exit_code == 0) == can_be_listed
    expect has_copy(number) != can_be_listed
  })
}

test "an index finishes a withdrawal that was cut short, and doesn't list the story" {
  with_stories([], () => {
    write_winter_and_autumn()
    expect run_command("report out empty").exit_code == 1
    write_file("out/withdrawn/2", "")
    expect run_index() == CommandResult { stdout: autumn_line }
    expect not has_copy(2) and partial_list() == "2: partial, 1 of 2 chapters, missing 2\n"
  })
}

// ## Beside another command

test "a withdrawal stops a rescue that's under way, even in the middle of a long thread" {
  with_stories([story_of(1, comments: 500)], () => {
    running = start_command(rescue_command())
    wait(5s)
    expect has_copy(1)

    expect run_command("withdraw out 1").exit_code == 0 and not has_copy(1)
    expect running.wait_for_exit(1100ms) == 0
    expect running.stdout() == "1: withdrawn, no copy kept\n" and not has_copy(1)
  })
}

test "a rescue stops fetching once it can't tell whether the story has been withdrawn" {
  with_stories([story_of(1, comments: 500)], () => {
    running = start_command(rescue_command())
    wait(5s)
    main_host().edit_disk(disk => disk.denied = ["out/withdrawn/1"])
    expect running.wait_for_exit(1100ms) == 3 and has_copy(1)
  })
}

test "a story that's withdrawn while it waits for its second turn prints only that" {
  with_stories([story_of(1, comments: 1), story_of(5)], () => {
    running =
      start_command(rescue_command("--parallel 1 --delay 10s --stop-after {each("45s", "1h")}"))
    wait(42s)
    expect run_command("withdraw out 1").stdout == "1: withdrawn, its copy is removed\n"
    expect running.wait_for_exit(10m) == 0 and not has_copy(1) and comment_requests().is_empty()
    expect running.stdout() == "2: complete, 5 chapters\n1: withdrawn, no copy kept\n"
  })
}

test "however a withdrawal and a rescue overlap, no copy is there once it's done" {
  with_stories([story_of(2)], () => {
    expect run_rescue(list: "empty").exit_code == 0
    delay = 20ms * each(0..12)
    simulate(only: [], () => {
      running = start_command(rescue_command("--delay 1ms"))
      wait(delay)
      expect run_command("withdraw out 1").exit_code == 0 and not has_copy(1)
      expect running.wait_for_exit(1m) == 0 and not has_copy(1)
    })
  })
}

test "however a withdrawal and a report overlap, the story doesn't stay on the list" {
  with_stories([story_of(1)], () => {
    expect run_rescue(list: "empty").exit_code == 0
    delay = 10ms * each(0..8)
    simulate(only: [], () => {
      running = start_command("report out list")
      wait(delay)
      expect run_command("withdraw out 1").exit_code == 0
      expect running.wait_for_exit(1m) is not none and partial_list() == ""
    })
  })
}

test "however a withdrawal and an index overlap, the story doesn't stay on the front page" {
  with_stories([], () => {
    write_winter_and_autumn()
    story = each(2, 7)
    set_disk_fault(:slow(10ms))
    delay = 40ms * each(0..16)
    simulate(only: [], () => {
      running = start_command("index out")
      wait(delay)
      expect run_command("withdraw out {story}").exit_code == 0
      expect not is_anywhere("story-{story}") and not has_copy(story)
      expect running.wait_for_exit(1m) == 0 and not has_copy(story)
      expect stories_on_front_page() == [if story == 2 { 7 } else { 2 }]
    })
  })
}

// ## The front page

test "a withdrawal takes its story off the front page, and brings nothing new onto it" {
  with_stories([story_of(1), story_of(1)], () => {
    expect run_rescue().exit_code == 0 and run_index().exit_code == 0
    other = front_page()[1]
    Peers.stories[2].apply(:revise(0))
    Peers.stories[3] = story_of(1)
    write_file("list", "2\n3\n")
    expect run_rescue().exit_code == 0 and is_anywhere("story-1")

    command = each("withdraw out 1", rescue_command(), "report out list")
    if command.starts_with("rescue") { Peers.stories[1].coauthor_consents = false }
    if command.starts_with("report") { write_file("out/withdrawn/1", "") }
    expect run_command(command).exit_code == 0
    expect front_page() == [other] and not is_anywhere("story-1")
  })
}

test "a withdrawal writes no front page, and leaves one that a volunteer made" {
  with_stories([], () => {
    write_winter_and_autumn()
    expect run_command("withdraw out 2").exit_code == 0 and read_file("out/index.html") is none

    latin_1: List<u8> = ['c', 'a', 'f', 0xe9]
    write_file("out/index.html", latin_1)
    expect run_command("withdraw out 7").exit_code == 0
    expect read_file_bytes("out/index.html") == latin_1
  })
}

test "a story leaves the front page even if its withdrawal can't be recorded or its copy removed" {
  with_stories([], () => {
    write_winter_and_autumn()
    expect run_index().exit_code == 0
    path = each("out/withdrawn/7", "out/stories/7/edition.html")
    main_host().edit_disk(disk => disk.denied = [copy path])
    expect run_command("withdraw out 7").exit_code == 3 and stories_on_front_page() == [2]
  })
}

test "a front page that can't be edited doesn't save the copy, and any later run edits it" {
  with_stories([], () => {
    write_story(7, "Autumn")
    expect run_index().exit_code == 0
    main_host().edit_disk(disk => disk.denied = ["out/index.html"])
    expect run_command("withdraw out 7").exit_code == 3 and not has_copy(7)

    main_host().edit_disk(disk => disk.denied = [])
    command = each("withdraw out 7", "report out empty", rescue_command(), "index out")
    expect run_command(command).exit_code == 0 and not is_anywhere("Autumn")
  })
}

// ## Links

// As a volunteer who's short of room might, this moves a file or folder and leaves a link to it.
fn move_and_link(from: Str, to: Str) {
  io.rename(system.any_path(from), system.any_path(to))
  file_details.make_symlink(
    system.any_path("../".repeat(from.count("/")) + to),
    system.any_path(from),
  )
}

fn link_line(links: Str) -> Text {
  "1: failed, a link is left at {links}: delete any copy that it leads to, and then the link\n"
}

test "a withdrawal that meets a link says so, until the link is gone" {
  with_stories([story_of(1)], () => {
    expect run_rescue().exit_code == 0 and run_index().exit_code == 0
    link = each("out/stories/1", "out/stories/1/held")
    move_and_link(link, "big")

    Peers.stories[1].coauthor_consents = false
    failed = CommandResult { exit_code: 3, stdout: link_line(link) }
    expect run_command(each("withdraw out 1", rescue_command())) == failed
    expect read_file("out/withdrawn/1") == "" and front_page().is_empty()
    expect is_anywhere("text 1.1") and not has_copy(1)

    for command in ["withdraw out 1", "report out empty", rescue_command("--stop-after 0s")] {
      expect run_command(command) == failed
    }

    index = run_index()
    expect index.exit_code == 3 and index.stdout == "" and index.stderr.contains(link)

    io.remove(system.any_path(link))
    expect run_command("report out list")
      == CommandResult { stdout: "1: withdrawn, no copy kept\n" }
    expect io.list_names("out/stories").is_empty()
  })
}

table Moved | path: Str {
  folder    | "out/stories/1"
  held      | "out/stories/1/held"
  page      | "out/stories/1/edition.html"
  text      | "out/stories/1/held/text-1.json"
  thread    | "out/stories/1/held/comments-1.json"
}

table Destination | folder: Str {
  outside         | "."
  archive         | "out"
  own_folder      | "out/stories/1"
  unplugged_disk  | "tmp"  // What's moved here is gone by the time of the withdrawal.
}

type Moves = List<(Moved, Destination)> where it.size <= 3

fn files_of_stories() -> Map<Text, List<u8>> {
  var files = disk_contents().0
  files.retain((name, _) => name.contains("stories/") or name.contains("moved"))
  files
}

test "whatever is moved and linked, a withdrawal leaves just the links and their targets, and says so" (
  moves: Moves,
  verb: Verb,
) {
  with_stories([story_of(1, comments: 1), story_of(1)], () => {
    expect run_rescue("--delay 1ms").exit_code == 0 and run_index().exit_code == 0
    io.make_folders("tmp")

    var links = List<Text>()
    for (moved, destination) in moves {
      if links.any(link => link.starts_with(moved.path) or moved.path.starts_with(link)) {
        continue
      }

      if moved is :folder and destination is :own_folder { continue }
      move_and_link(moved.path, "{destination.folder}/moved-{moved.name}")
      links.push(moved.path)
    }

    io.remove_tree("tmp")
    var expected = files_of_stories()
    expected.retain((name, _) => not name.starts_with("out/stories/1/") or name.contains("moved-"))

    Peers.stories[1].coauthor_consents = false
    if verb is :report | :index { write_file("out/withdrawn/1", "") }
    run = run_command(match verb {
      :rescue => rescue_command()
      :report => "report out list"
      :index => "index out"
      :withdraw => "withdraw out 1"
    })

    expect run.exit_code == if links.is_empty() { 0 } else { 3 }
    if not links.is_empty() {
      expect not run.stdout.contains("withdrawn")
      expect (run.stdout + run.stderr).contains(" {links.sorted().join(", ")}: ")
    }

    expect files_of_stories() == expected and links.all(link => io.exists(system.any_path(link)))
    expect read_file("out/withdrawn/1") == "" and stories_on_front_page() == [2]
  })
}

test "whatever fails, a withdrawal doesn't remove a link, or succeed beside one" {
  with_stories([story_of(1)], () => {
    expect run_rescue().exit_code == 0
    move_and_link("out/stories/1/held/text-1.json", "out/moved")
    io.sync("out/stories/1/held")

    expect simulate(() => run_command("withdraw out 1")).exit_code != 0
    expect io.exists("out/stories/1/held/text-1.json")
    expect run_command("withdraw out 1").exit_code == 3
    expect files_of_stories().size == 1 and is_anywhere("text 1.1")
  })
}

test "a withdrawn story isn't on the list of partial rescues, even while a link is left" {
  with_stories([story_of(1)], () => {
    Peers.broken.add("stories/1/chapters/1")
    expect run_rescue().exit_code == 1
    move_and_link("out/stories/1", "big")
    for command in ["withdraw out 1", "report out list"] {
      expect run_command(command).exit_code == 3 and partial_list() == ""
    }
  })
}

// ## Crashes and a failing disk

test "whatever fails, a withdrawal that's reported lasts, and one that's recorded gets finished" {
  with_stories([story_of(1)], () => {
    expect run_rescue().exit_code == 0
    is_on_site = each(true, false)
    Peers.stories[1].coauthor_consents = not is_on_site
    command = if is_on_site { rescue_command() } else { "withdraw out 1" }

    run = simulate(() => run_command(command))
    if run.exit_code == 0 { power_loss() }
    is_recorded = read_file("out/withdrawn/1") is not none
    if run.exit_code == 0 { expect is_recorded and not has_copy(1) }

    expect run_command("report out empty").exit_code == 0
    if is_recorded { expect not has_copy(1) }
  })
}

test "whatever fails, a story whose withdrawal is reported or finished is off the front page" {
  with_stories([], () => {
    write_winter_and_autumn()
    expect run_index().exit_code == 0
    power_loss()

    run = simulate(() => run_command("withdraw out 7"))
    if run.exit_code != 0 { expect run_command("report out empty").exit_code == 1 }
    is_recorded = read_file("out/withdrawn/7") is not none
    power_loss()
    if run.exit_code == 0 or is_recorded { expect not is_anywhere("Leaves fell.") }
    expect stories_on_front_page().has(2)
  })
}
