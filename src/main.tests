// These tests run the real main against a fake site, on a simulated disk, network and clock.
import io
import sim
import system
import server/scenarios {
  CommandResult, FakeResponse, Peers, becomes_true, power_loss, read_file, remove_file, run_command,
  set_disk_fault, set_peer, start_command, wait, write_file,
}
import ./fake_site { Edit, Story, story_of }
import ./scenes/archive_files {
  FrontEntry, autumn_line, disk_contents, edition_of, expect_partial_report, front_page, has_copy,
  held_file, is_anywhere, is_up_to_date, partial_list, remove_held, stories_on_front_page,
  was_listed, winter_line, write_held, write_story, write_winter_and_autumn,
}
import ./scenes/harness {
  FakeSite, Planned, blank_caveat, comment_requests, partial_result, refused_result, rescue_command,
  run_index, run_rescue, run_timed, run_until_request, text_requests, with_stories,
}
import ./scenes/inputs { AtOnce, RequestCount, Shapes, Verb, stories_of }

with scenarios, Peers = FakeSite {}

// ## Stories that are left alone

test "a mistake in the list or the address is refused before anything is fetched" {
  with_stories([story_of(1)], () => {
    expect run_command("rescue out list --site ftp://x")
      == refused_result("--site has to be an http or https address")

    write_file("list", "1\nThe Long Way\n")
    expect run_rescue() == refused_result("list: line 2 isn't a story's number")
    expect Peers.paths.is_empty()
  })
}

// ## The list of partial rescues

test "the list has every story that's neither complete nor withdrawn" {
  withdrawn = Story { ..story_of(1), coauthor_consents: false }
  with_stories([story_of(3), story_of(1), withdrawn, story_of(1)], () => {
    Peers.broken = Set.of(["stories/1/chapters/3", "stories/4"])
    expect run_rescue().exit_code == 1
    expect partial_list() == """
      1: partial, 2 of 3 chapters, missing 3 (chapter 3: the site answered 404)
      4: partial, nothing rescued (contents: the site answered 404)

      """

    expect run_command("withdraw out 1").exit_code == 0
    expect partial_list() == "4: partial, nothing rescued (contents: the site answered 404)\n"

    Peers.broken.clear()
    expect run_rescue().exit_code == 0 and partial_list() == ""
  })
}

test "a story with a damaged file is listed, and doesn't stop the others" {
  with_stories([story_of(1), story_of(1)], () => {
    write_file("out/stories/1/held/text-1.json", "damaged")
    expect run_rescue().exit_code == 3 and is_up_to_date(2)
    expect partial_list()?.starts_with("1: failed, out/stories/1/held/text-1.json is damaged")
      == true
  })
}

test "after a run is killed, a report gives the list without the site, and a new run resumes" {
  with_stories([story_of(20)], () => {
    expect run_rescue(list: "empty").exit_code == 0
    running = start_command(rescue_command())
    expect becomes_true(1m, () => Peers.paths.size >= 20)
    running.signal(:kill)
    expect running.wait_for_exit(1s) is not none and partial_list() is none

    Peers.paths.clear()
    expected = "1: partial, 8 of 20 chapters, missing 9-20\n"
    expect run_command("report out list") == partial_result(expected)
    expect partial_list() == expected and Peers.paths.is_empty()

    expect run_rescue().exit_code == 0 and is_up_to_date(1) and text_requests().size == 12
  })
}

test "a story whose newest comments weren't rescued keeps its caveat, though nothing is fetched" {
  with_stories([story_of(2, comments: 1)], () => {
    expect run_rescue().exit_code == 0
    expect run_command("report out list") == CommandResult { stdout: "1: complete, 2 chapters\n" }

    Peers.stories[1].apply(:comment(1))
    Peers.broken.add("stories/1/chapters/2/comments")
    expect run_rescue().exit_code == 1

    command = each("report out list", rescue_command(list: "empty"))
    expect run_command(command) == partial_result(
      "1: complete, 2 chapters, but may be out of date "
        + "(comments on chapter 2: the newest weren't rescued)\n"
    )
  })
}

test "a story that has lost its listing but not its edition isn't said to have nothing rescued" {
  with_stories([story_of(1)], () => {
    expect run_rescue().exit_code == 0
    remove_held(1, ["contents"])
    kept = "1: partial, an earlier edition is kept"
    expect run_command("report out list") == partial_result("{kept}\n")

    Peers.broken.add("stories/1")
    expected = "{kept} (contents: the site answered 404)\n"
    expect run_rescue() == partial_result(expected)
    expect partial_list() == expected and is_up_to_date(1)
  })
}

test "whichever files are deleted, a story with no listing says whether an edition is left" {
  with_stories([story_of(1)], () => {
    expect run_rescue().exit_code == 0
    remove_held(1, ["contents"])
    for name in ["edition.json", "edition.html", "held/text-1.json"] {
      if each(false, true) { remove_file("out/stories/1/{name}") }
    }

    is_left = ["json", "html"].any(form => read_file("out/stories/1/edition.{form}") is not none)
    state = if is_left { "an earlier edition is kept" } else { "nothing rescued" }
    command = each("report out list", rescue_command(list: "empty"))
    expect run_command(command) == partial_result("1: partial, {state}\n")
    expect partial_list() == "1: partial, {state}\n"
  })
}

// ## Reports on files that are written out here

test "a chapter that lacks only its comments is counted, and named by its position" {
  with_stories([], () => {
    write_file("list", "1\n")
    write_held(1, [("One.", 1, []), ("Two.", 2, []), ("Three.", 3, [3]), ("Four.", 4, [])])
    remove_held(1, ["comments-1", "comments-2", "comments-4"])
    expect_partial_report("1: partial, 4 of 4 chapters, comments missing on 1-2, 4\n")

    Peers.stories[1] = story_of(4, comments: 1)
    Peers.stories[1].apply(:move(3, 0))
    Peers.broken = Set.of([1, 2, 3].map(position => "stories/1/chapters/{position}/comments"))
    _ = run_rescue()
    expect_partial_report("1: partial, 4 of 4 chapters, comments missing on 1-3\n")
  })
}

test "an outdated text is missing, and a fragment isn't a chapter's comments" {
  with_stories([], () => {
    write_file("list", "1\n")
    write_held(1, [("1.", 1, [1]), ("2.", 3, []), ("3.", 4, []), ("4.", 5, [5]), ("5.", 6, [])])
    remove_held(1, ["comments-2", "comments-3", "text-5", "comments-5"])
    write_file(
      "out/stories/1/held/fragment-2.json",
      `{"fragment":{"chapter":2,"comments":[{"id":2,"author":"Cy","text":"Comment 2"}]}}`,
    )

    listing = held_file("contents.json") else panic("it was just written")
    revised = listing.replace(`"id":4,"revision":1`, `"id":4,"revision":2`)
    write_file("out/stories/1/held/contents.json", revised)
    expect_partial_report("1: partial, 3 of 5 chapters, missing 4-5, comments missing on 2-3\n")
  })
}

test "a partial story's line leaves out an empty part, and ends with its reasons" {
  with_stories([], () => {
    write_file("list", "1\n2\n3\n")
    write_held(1, [("One.", 1, []), ("", none, [])])
    remove_held(1, ["comments-1"])
    write_held(2, [("One.", none, []), ("Two.", 1, [])])
    remove_held(2, ["text-2", "comments-2"])
    write_held(3, [("One.", 2, [1]), ("Two.", 3, [])])
    remove_held(3, ["comments-2"])
    expect_partial_report(
      "1: partial, 2 of 2 chapters, comments missing on 1 (chapter 2: the text is blank)\n"
        + "2: partial, 1 of 2 chapters, missing 2\n"
        + "3: partial, 2 of 2 chapters, comments missing on 2 "
        + "(comments on chapter 1: the newest weren't rescued)\n"
    )
  })
}

test "a list's lines may end in CR alone" {
  with_stories([], () => {
    write_held(1, [("Words.", none, [])])
    write_file("list", "# Asked in May\r1 # Ann\r2 # Bo\r3\r")
    expect run_command("report out list") == partial_result(
      "1: complete, 1 chapter\n2: partial, nothing rescued\n3: partial, nothing rescued\n"
    )

    write_file("list", "# Asked in May\r1\r\n\rseven\n")
    expect run_command("report out list") == refused_result("list: line 4 isn't a story's number")
  })
}

test "a report has no caveat for a thread that goes further than its listing" {
  with_stories([], () => {
    write_file("list", "1\n")
    write_held(1, [("One.", 2, [1, 2, 3]), ("Two.", none, [4])])
    expect run_command("report out list") == CommandResult { stdout: "1: complete, 2 chapters\n" }
  })
}

test "an edition with nothing beside it is reported, and can be withdrawn" {
  with_stories([], () => {
    write_file("list", "1\n2\n")
    write_file(
      "out/stories/1/edition.json",
      """
        \{"title": "Story 1", "authors": ["Ann"], "version": 1, "chapters":
        [\{"id": 1, "revision": 1, "title": "Part 1", "text": "One.", "comments": []\}]\}
        """,
    )

    expect run_command("report out list")
      == partial_result("1: partial, an earlier edition is kept\n2: partial, nothing rescued\n")

    expect run_command("withdraw out 1")
      == CommandResult { stdout: "1: withdrawn, its copy is removed\n" }
    expect run_command("report out list")
      == partial_result("1: withdrawn, no copy kept\n2: partial, nothing rescued\n")
  })
}

// ## Against the clock

test "--stop-after takes any length of time, and nothing else" {
  with_stories([story_of(1)], () => {
    refused = run_rescue("--stop-after {each("soon", "-1s", "10", "")}")
    expect refused.exit_code == 2 and refused.stdout == "" and Peers.paths.is_empty()
    expect refused.stderr.contains("--stop-after")

    expect run_rescue("--stop-after {each("1h30m", "72h", "3650d")}")
      == CommandResult { stdout: "1: complete, 1 chapter\n" }
  })
}

test "once time is up, a story with no copy costs no request" {
  with_stories([], () => {
    write_file("list", "3\n2\n1\n")
    write_file("out/withdrawn/3", "")
    withdrawn = "3: withdrawn, no copy kept\n"
    late =
      "2: partial, nothing rescued (time ran out)\n1: partial, nothing rescued (time ran out)\n"
    expect run_rescue("--parallel 1 --stop-after 0s") == partial_result(withdrawn + late)
    expect partial_list() == late
    expect run_command("report out list")
      == partial_result(withdrawn + late.replace(" (time ran out)", ""))

    write_file("list", "3\n")
    expect run_rescue("--parallel 1 --stop-after 72h") == CommandResult { stdout: withdrawn }
    expect Peers.paths.is_empty()
  })
}

test "once time is up, a story with a copy is still read and reported" {
  with_stories(List.filled(5, story_of(2, comments: 1)), () => {
    Peers.stories[5].wrong_texts[1] = ""
    expect run_rescue().exit_code == 1
    Peers.stories[1].apply(:comment(0))
    Peers.stories[2].apply(:revise(1))
    Peers.stories[3].coauthor_consents = false

    Peers.paths.clear()
    expect run_rescue("--parallel 1 --stop-after 0s") == partial_result("""
      1: complete, 2 chapters, but may be out of date (time ran out)
      2: partial, 1 of 2 chapters, missing 2 (time ran out)
      3: withdrawn, no copy kept
      4: complete, 2 chapters
      5: complete, 2 chapters{blank_caveat(1)}

      """)
    expect Peers.paths == [1, 2, 3, 4, 5].map(story => "stories/{story}") and not has_copy(3)
  })
}

test "the batch that's under way when time is up is finished and saved, and no other begins" {
  with_stories([story_of(40, comments: 1)], () => {
    run = run_until_request(each(2, 17))
    expect run == partial_result(
      "1: partial, 16 of 40 chapters, missing 17-40, comments missing on 1-16 (time ran out)\n"
    )

    // After the batch come its reading of the contents, and the last check of consent.
    expect Peers.paths.size == 1 + 16 + 2 and partial_list() == run.stdout
  })
}

test "that time ran out is only given where there's no other reason" {
  with_stories([story_of(40)], () => {
    Peers.broken.add("stories/1/chapters/2")
    expect run_until_request(2).stdout.ends_with("-40 (chapter 2: the site answered 404)\n")
  })
}

// ## Two turns

test "every story's texts come before any comments, and each story prints one line" {
  with_stories([story_of(1, comments: 1), story_of(1), story_of(2, comments: 1)], () => {
    write_file("list", "3\n2\n1\n")
    expect run_timed() == CommandResult {
      stdout: "2: complete, 1 chapter\n3: complete, 2 chapters\n1: complete, 1 chapter\n",
    }

    expect Peers.paths.map(path => copy path.trim_prefix("stories/")) == [
      "3", "3/chapters/1", "3/chapters/2", "3", "2", "2/chapters/1", "2", "1", "1/chapters/1", "1",
      "3", "3/chapters/1/comments", "3/chapters/2/comments", "3", "1", "1/chapters/1/comments", "1",
      "3", "2", "1",
    ]
    expect is_up_to_date(1) and is_up_to_date(2) and is_up_to_date(3)
  })
}

test "a second turn that hasn't begun when time is up costs no request" {
  with_stories([story_of(1, comments: 1), story_of(1)], () => {
    expect run_until_request(5) == partial_result(
      "2: complete, 1 chapter\n1: partial, 1 of 1 chapters, comments missing on 1 (time ran out)\n"
    )
    expect Peers.paths[6..] == ["stories/1", "stories/2"] and is_up_to_date(2)
    expect read_file("out/stories/1/partial.html")?.contains("text 1.1") == true
  })
}

test "a second turn begins with the texts that were added or revised meanwhile" {
  with_stories([story_of(2, comments: 1)], () => {
    changes: [Edit] = [:revise(1), :insert(2)]
    Peers.plan = changes.map(change => Planned { after: 4, change })
    expect run_timed() == CommandResult { stdout: "1: complete, 3 chapters\n" }
    expect Peers.paths[4..7] == ["stories/1", "stories/1/chapters/2", "stories/1/chapters/3"]
    expect is_up_to_date(1)
  })
}

test "a story whose contents page or patience ended its fetching gets no second turn" {
  with_stories([story_of(1, comments: 1)], () => {
    reason = if each(false, true) {
      Peers.refusals[3] = FakeResponse { status: 404 }
      "contents: the site answered 404"
    } else {
      Peers.plan = [Planned { after: 1, change: :revise(0) }]
      "the story keeps changing"
    }

    expect run_timed("--patience 0")
      == partial_result("1: partial, 0 of 1 chapters, missing 1 ({reason})\n")
    expect comment_requests().is_empty() and text_requests().size == 1
  })
}

test "a timed rescue doesn't spend its time on stories that aren't listed" {
  with_stories(List.filled(20, story_of(1)), () => {
    expect run_rescue().exit_code == 0
    Peers.stories[21] = story_of(2, comments: 3)
    Peers.stories[20].coauthor_consents = false
    write_file("list", "21\n")

    // The listed story takes 10 requests, and time is up while the others are read.
    run = run_until_request(12, options: "")
    expect run.exit_code == 0 and run.stdout.starts_with("21: complete, 2 chapters\n")
    expect run.stdout.lines().size == 21 and not has_copy(20)
  })
}

// ## What every timed rescue has to keep to

test "no comments are asked for until every story's turn at texts has ended" (
  shapes: Shapes,
  at_once: AtOnce,
) {
  with_stories(stories_of(shapes) + [story_of(20)], () => {
    Peers.delay_ms = 50
    expect run_timed("--parallel {at_once}").exit_code == 0

    first_thread = Peers.paths.find_where(path => path.ends_with("/comments")) else return
    expect Peers.paths[first_thread..].all(path => path.count("/") != 3)

    // The long story's turn takes three readings of its contents.
    expect Peers.paths[..first_thread].count(path => path == "stories/{shapes.size + 1}") == 3
  })
}

test "whenever time runs out, unlisted stories are read, but only after every listed one's last turn" (
  shapes: Shapes,
  cutoff: RequestCount,
  at_once: AtOnce,
) {
  with_stories([story_of(1), story_of(1)] + stories_of(shapes), () => {
    write_file("list", "1\n2\n")
    expect run_timed().exit_code == 0
    write_file("list", List.filled_by(shapes.size, index => "{index + 3}\n").join(""))
    run = run_until_request(cutoff + 1, "--parallel {at_once}")

    // All that follows is their own readings, and then any last check of consent.
    unlisted: List<Text> = ["stories/1", "stories/2"]
    first = Peers.paths.find_where(path => unlisted.has(path)) else panic("they're read")
    expect Peers.paths[first..].first_items(2).sorted() == unlisted
    last_check = Peers.paths[first + 2..]
    expect last_check.all(
      path => path.count("/") == 1 and last_check.count(each => each == path) == 1
    )
    expect run.stdout.lines()[shapes.size..].sorted()
      == ["1: complete, 1 chapter", "2: complete, 1 chapter"]
  })
}

type Cutoffs = List<RequestCount> where it.size <= 4

test "timed rescues fetch each page once, and end with the editions of a plain one" (
  shapes: Shapes,
  cutoffs: Cutoffs,
  at_once: AtOnce,
) {
  with_stories(stories_of(shapes), () => {
    for cutoff in cutoffs {
      run = run_until_request(cutoff + 1, "--parallel {at_once} --patience 0")
      expect run.stdout.lines().size == shapes.size
      for line in run.stdout.lines() {
        expect line.contains("partial") == line.ends_with("(time ran out)")
      }
    }

    expect run_timed("--parallel {at_once} --patience 0").exit_code == 0

    var expected = List<(Text, Int?)>()
    for story, sizes in shapes {
      for chapter, size in sizes {
        path = "stories/{story + 1}/chapters/{chapter + 1}"
        expected.push((path, none))
        for after in 0..size by 2 { expected.push(("{path}/comments", after)) }
      }
    }

    expect Peers.pages.size == expected.size and expected.all(page => Peers.pages.has(page))

    expect run_command(rescue_command("--delay 1ms", archive: "plain")).exit_code == 0
    for story in 1..=shapes.size {
      for name in ["edition.json", "edition.html"] {
        expect read_file("out/stories/{story}/{name}") == read_file("plain/stories/{story}/{name}")
      }
    }
  })
}

test "whatever fails in a timed rescue, an edition is whole or absent, and the next finishes it" {
  with_stories([story_of(2)], () => {
    Peers.stories[1].chapters[0].comments = 34
    run = simulate(() => run_timed())
    expect edition_of(1) is none or is_up_to_date(1)
    if run.exit_code == 0 { expect is_up_to_date(1) }

    expect run_timed().exit_code == 0 and is_up_to_date(1)
  })
}

// ## Politeness

// The most requests that began within any period of this length.
fn busiest(period: Duration) -> Int? {
  Peers.times.map(start => Peers.times.count(time => start <= time < start + period)).max()
}

test "requests are spaced out, across all stories" {
  with_stories([story_of(5), story_of(5), story_of(5)], () => {
    sim.set_max_delay(0ms)
    expect run_rescue("--delay 2s").exit_code == 0
    expect busiest(2s) == 1 and busiest(20s) == 10
  })
}

test "retries keep to the pace too" {
  with_stories([story_of(2), story_of(2)], () => {
    sim.set_max_delay(0ms)
    for number in [1, 3, 4, 7] { Peers.refusals[number] = FakeResponse { status: 500 } }
    expect run_rescue("--delay 10s").exit_code == 0
    expect busiest(10s) == 1 and Peers.paths.size == 14 + 4
  })
}

test "a redirect isn't followed, since it may lead to another position" {
  with_stories([story_of(2)], () => {
    Peers.refusals[2] = FakeResponse {
      status: 302,
      headers: [("location", "/stories/1/chapters/2")],
    }

    expect run_rescue().stdout
      == "1: partial, 1 of 2 chapters, missing 1 (chapter 1: the site answered 302)\n"
  })
}

test "requests run in parallel up to the limit, within a story and across stories" {
  with_stories(List.filled(each(1, 5), story_of(4)), () => {
    Peers.delay_ms = 10_000
    expect run_rescue("--delay 1ms --parallel 3").exit_code == 0
    expect busiest(10s) == 3
  })
}

test "when the site asks for a pause, every story waits" {
  with_stories([story_of(3), story_of(3)], () => {
    Peers.refusals[5] = FakeResponse { status: each(429, 503), headers: [("retry-after", "120")] }
    expect run_rescue().exit_code == 0 and is_up_to_date(1) and is_up_to_date(2)
    expect Peers.times[5] - Peers.times[4] >= 2m
  })
}

test "a request that fails is tried five times, and no more" {
  with_stories([story_of(1)], () => {
    failures = each(4, 5)
    for number in 1..=failures { Peers.refusals[number] = FakeResponse { status: 500 } }
    if failures == 4 {
      expect run_rescue().exit_code == 0
    } else {
      expect run_rescue().exit_code == 1 and Peers.paths.size == 5
    }
  })
}

test "a pace that can't be kept is refused" {
  with_stories([story_of(1)], () => {
    option = each("--parallel 0", "--parallel 92337203685477580", "--delay 0s", "--patience -1")
    expect run_rescue(option).exit_code == 2
  })
}

// ## Several runs at once

test "a second rescue of the same archive is refused" {
  with_stories([story_of(1)], () => {
    first = start_command(rescue_command())
    wait(500ms)
    expect run_rescue() == refused_result("another run is using this archive")
    expect first.wait_for_exit(1m) == 0 and is_up_to_date(1)
  })
}

// ## Crashes, power cuts and a failing disk or network

test "whatever fails, an edition is whole or absent, and the next run finishes it" {
  with_stories([story_of(2, comments: 1)], () => {
    Peers.plan = [Planned { after: 3, change: :insert(0) }]
    run = simulate(() => run_rescue("--delay 1ms"))
    expect edition_of(1) is none or was_listed(edition_of(1))
    if run.exit_code == 0 { expect is_up_to_date(1) }

    expect run_rescue().exit_code == 0
    power_loss()
    expect is_up_to_date(1) and partial_list() == ""
  })
}

test "whatever fails while a story is brought up to date, it has the old edition or the new" {
  with_stories([story_of(2, comments: 1)], () => {
    expect run_rescue().exit_code == 0
    earlier = edition_of(1)
    changes: [Edit] = [:delete(0), :revise(0), :insert(0)]
    for change in changes { Peers.stories[1].apply(change) }

    _ = simulate(() => run_rescue("--delay 1ms"))
    expect edition_of(1) == earlier or is_up_to_date(1)
    expect run_rescue().exit_code == 0 and is_up_to_date(1)
  })
}

test "a flaky site never gets a page misfiled" {
  with_stories([story_of(6, comments: 3), story_of(3)], () => {
    Peers.plan = List.filled_by(4, n => Planned { after: 5 + n * 9, change: :insert(1) })
    set_peer("site", :flaky(30))
    _ = simulate(only: [], () => run_rescue("--delay 1ms"))
    expect edition_of(1) is none or was_listed(edition_of(1))

    set_peer("site", :ok)
    Peers.plan.clear()
    expect run_rescue().exit_code == 0 and is_up_to_date(1) and is_up_to_date(2)
  })
}

// ## The front page

test "an index publishes and lists each story, and leaves the list of partial rescues alone" {
  with_stories([], () => {
    write_winter_and_autumn()
    expect run_index() == CommandResult { stdout: autumn_line + winter_line }
    expect read_file("out/stories/7/edition.html")?.contains("Then more.") == true
    expect read_file("out/stories/2/partial.html")?.contains("Snow fell.") == true
    expect partial_list() is none

    write_file("list", "2\n7\n")
    expect run_command("report out list")
      == partial_result("2: partial, 1 of 2 chapters, missing 2\n7: complete, 1 chapter\n")

    write_story(2, "Winter", ["Cy"])
    expect run_index() == CommandResult { stdout: "{autumn_line}2: Winter, by Cy (complete)\n" }
    expect partial_list() == "2: partial, 1 of 2 chapters, missing 2\n" and Peers.paths.is_empty()
  })
}

test "the front page links to each story's edition, or else to its partial page" {
  with_stories([], () => {
    write_winter_and_autumn()
    expect run_index().exit_code == 0
    expect front_page() == [
      FrontEntry {
        story: 7,
        text: "Autumn\nby Ann, Bo · complete\nLeaves fell.",
        links: ["stories/7/edition.html"],
      },
      FrontEntry {
        story: 2,
        text: "Winter\nby Cy · partial\nSnow fell.",
        links: ["stories/2/partial.html"],
      },
    ]
  })
}

test "a partial story has a second link to its earlier edition, if that has a page" {
  with_stories([], () => {
    write_story(1, "Spring")
    expect run_index().exit_code == 0
    write_story(1, "Late Spring", listed_revision: 2)
    expect run_index().exit_code == 0
    expect front_page() == [
      FrontEntry {
        story: 1,
        text: "Late Spring\nby Ann · partial · an earlier edition",
        links: ["stories/1/partial.html", "stories/1/edition.html"],
      },
    ]

    remove_file("out/stories/1/edition.html")
    expect run_index().exit_code == 0 and front_page()[0].links == ["stories/1/partial.html"]
  })
}

test "rescues and reports neither write the front page nor refresh it" {
  with_stories([story_of(1), story_of(1)], () => {
    Peers.broken = Set.of(["stories/1/chapters/1", "stories/2"])
    expect run_rescue().exit_code == 1 and read_file("out/index.html") is none
    expect run_index().exit_code == 0
    written = read_file("out/index.html")

    Peers.broken.clear()
    expect run_rescue().exit_code == 0 and run_command("report out list").exit_code == 0
    expect read_file("out/index.html") == written
    expect run_index().exit_code == 0 and stories_on_front_page() == [1, 2]
  })
}

test "an index that can't write the front page says so, and lists nothing" {
  with_stories([], () => {
    write_winter_and_autumn()
    write_file("out/index.html/notes.txt", "A folder is in the way.")
    run = run_index()
    expect run.exit_code == 3 and run.stdout == "" and run.stderr.contains("index.html")
  })
}

// Something that has happened to a story's files since they were published.
type Mishap = revised | lost(StoryFile) | damaged | withdrawn
type Mishaps = List<(Member, Mishap)> where it.size <= 6
type Member = Int where 1 <= it <= 3

table StoryFile | path: Str {
  edition_page  | "edition.html"
  edition_data  | "edition.json"
  listing       | "held/contents.json"
  text          | "held/text-1.json"
  thread        | "held/comments-1.json"
}

test "whatever the archive holds, an index agrees with a report, and links to each story's pages" (
  mishaps: Mishaps,
) {
  with_stories([], () => {
    for story in 1..=3 { write_story(story, "Story {story}") }
    expect run_command("report out empty").exit_code == 0
    for (story, mishap) in mishaps {
      match mishap {
        :revised => write_story(story, "Story {story}", listed_revision: 2)
        :lost(file) => {
          path = "out/stories/{story}/{file.path}"
          if read_file(path) is not none { remove_file(path) }
        }
        :damaged => write_file("out/stories/{story}/held/text-1.json", "\{")
        :withdrawn => write_file("out/withdrawn/{story}", "")
      }
    }

    run = run_index()
    for entry in front_page() {
      expect not entry.links.is_empty()
      for link in entry.links {
        expect read_file("out/{link}")?.contains("<h1>Story {entry.story}</h1>") == true
      }
    }

    reported = run_command("report out empty")
    var lines = "", listed = List<Int>()
    for story in 1..=3 {
      for (begins, status) in [
        ("complete, 1 chapter", "complete"),
        ("partial, 0 of", "partial"),
        ("partial, 1 of", "partial"),
      ] {
        if reported.stdout.contains("{story}: {begins}") {
          lines.add("{story}: Story {story}, by Ann ({status})\n")
          listed.push(story)
        }
      }
    }

    expect run.stdout == lines and stories_on_front_page() == listed
    expect run.exit_code == if reported.exit_code == 3 { 3 } else { 0 }
  })
}

test "an index is sorted by title, and then by number" {
  with_stories([], () => {
    titles: [(Int, Str)] = [
      (1, "Zinc"),
      (2, "Été"),
      (3, "bell"),
      (9, "apple"),
      (10, "Apple"),
      (11, "_draft"),
      (12, "Apple pie"),
    ]

    for (story, title) in titles { write_story(story, title) }
    expect run_index() == CommandResult {
      stdout: """
        11: _draft, by Ann (complete)
        9: apple, by Ann (complete)
        10: Apple, by Ann (complete)
        12: Apple pie, by Ann (complete)
        3: bell, by Ann (complete)
        1: Zinc, by Ann (complete)
        2: Été, by Ann (complete)

        """,
    }
  })
}

test "an index calls a story complete or partial as a report would, without caveats" {
  with_stories([], () => {
    write_story(1, "Blank", texts: [""])
    write_story(2, "Outdated", texts: ["Old words."], listed_revision: 2)
    write_story(3, "Quiet")
    remove_held(3, ["comments-1"])
    write_story(4, "<b>Fish & Chips</b>", ["<Di>"])
    write_held(5, [("Its newest comment wasn't rescued.", 2, [1])], "Story 5")
    expect run_index() == CommandResult {
      stdout: """
        4: <b>Fish & Chips</b>, by <Di> (complete)
        1: Blank, by Ann (complete)
        2: Outdated, by Ann (partial)
        3: Quiet, by Ann (partial)
        5: Story 5, by Ann (complete)

        """,
    }
  })
}

test "a story with no saved listing has no entry" {
  with_stories([], () => {
    write_story(5, "Unlisted")
    if each(false, true) { expect run_command("report out empty").exit_code == 0 }
    remove_held(5, ["contents"])
    expect run_index() == CommandResult {} and front_page().is_empty()
  })
}

test "a stray folder doesn't give a story a second entry" {
  with_stories([], () => {
    write_winter_and_autumn()
    write_file("out/stories/007/notes.txt", "A volunteer's own.")
    expect run_index() == CommandResult { stdout: autumn_line + winter_line }
  })
}

test "a story with a damaged file is named and left out of the index" {
  with_stories([], () => {
    write_story(1, "Broken")
    write_story(2, "Sound")
    file = "out/stories/1/held/{each("text-1", "comments-1", "contents")}.json"
    write_file(file, "\{")

    run = run_index()
    expect run.exit_code == 3 and run.stdout == "2: Sound, by Ann (complete)\n"
    expect run.stderr.starts_with("serials: story 1 is left out: {file} is damaged: ")
    expect run.stderr.lines().size == 1 and read_file(file) == "\{"
    expect stories_on_front_page() == [2]
  })
}

test "an index is refused for a folder that isn't an archive, or one that's in use" {
  with_stories([story_of(1)], () => {
    write_file("out/notes.txt", "Not an archive.\n")
    expect run_index() == refused_result("out isn't an archive")

    running = start_command(rescue_command())
    wait(500ms)
    expect run_index() == refused_result("another run is using this archive")
    expect running.wait_for_exit(1m) == 0 and read_file("out/index.html") is none
  })
}

test "an index keeps other runs out" {
  with_stories([], () => {
    write_winter_and_autumn()
    set_disk_fault(:slow(100ms))
    running = start_command("index out")
    wait(500ms)
    expect run_command(each("index out", "report out empty", rescue_command()))
      == refused_result("another run is using this archive")
    expect running.wait_for_exit(1m) == 0
  })
}

// ## Withdrawals and the front page

test "whatever fails in an index, its page is whole or absent, and a withdrawal leaves no trace" {
  with_stories([], () => {
    write_story(7, "Autumn")
    run = simulate(() => run_index())
    if run.exit_code == 0 { expect stories_on_front_page() == [7] }
    if read_file("out/index.html") is not none {
      expect stories_on_front_page().is_empty() == run.stderr.contains("story 7 is left out")
      expect front_page().all(entry => entry.links.all(link => read_file("out/{link}") is not none))
    }

    expect run_command("withdraw out 7").exit_code == 0 and not is_anywhere("Autumn")
  })
}

// ## Folders that aren't archives

fn expect_refusal(command: Str, folder: Str) {
  before = disk_contents()
  expect run_command(command) == refused_result("{folder} isn't an archive")
  expect disk_contents() == before and Peers.paths.is_empty()
}

test "a web site with a folder named stories is refused, and left as it was" {
  with_stories([], () => {
    write_file("list", "7\n")
    write_file("site/index.html", "<h1>My site</h1>\n")
    write_file("site/stories/7/draft.txt", "My only draft.\n")
    rescue = rescue_command("--stop-after 0s", archive: "site")
    expect_refusal(each("index site", "withdraw site 7", "report site list", rescue), "site")
  })
}

test "the folder above an archive named stories isn't taken for it" {
  with_stories([], () => {
    write_file("stories/stories/7/held/text-1.json", "Words.")
    write_file("stories/withdrawn/3", "")
    expect_refusal("withdraw . 7", ".")

    expect run_command("withdraw stories 7")
      == CommandResult { stdout: "7: withdrawn, its copy is removed\n" }
    expect run_command("index stories") == CommandResult {} and not has_copy(7)
  })
}

// Something that a folder may have. A path that ends in a slash is an empty folder.
table Content        | path: Str                     | is_story: Bool {
  front_page         | "index.html"                  | false
  partial_list       | "partial-rescues.txt"         | false
  no_stories         | "stories/"                    | false
  no_withdrawals     | "withdrawn/"                  | false
  withdrawal         | "withdrawn/3"                 | false
  loose_file         | "stories/5"                   | false
  draft              | "stories/7/draft.txt"         | false
  edition_page       | "stories/7/edition.html"      | false
  file_named_held    | "stories/8/held"              | false
  folder_for_edition | "stories/8/edition.json/"     | false
  unnumbered_held    | "stories/drafts/held/"        | false
  unnumbered_edition | "stories/drafts/edition.json" | false
  inner_archive      | "stories/stories/7/held/"     | false
  held               | "stories/9/held/"             | true
  edition            | "stories/10/edition.json"     | true
}

type Layout = List<Content> where it.size <= 4

test "whatever a folder has, it's used just if it's an archive, and is otherwise left as it was" (
  layout: Layout,
  verb: Verb,
) {
  with_stories([], () => {
    for content in layout {
      if content.path.strip_suffix("/") is some(folder) {
        io.make_folders(system.any_path("out/{folder}"))
      } else {
        write_file("out/{content.path}", "The volunteer's own.")
      }
    }

    command = match verb {
      :rescue => rescue_command(list: "empty")
      :report => "report out empty"
      :index => "index out"
      :withdraw => "withdraw out 7"
    }

    in_stories = layout.filter(content => content.path.starts_with("stories/"))
    has_withdrawn = layout.any(content => content.path.starts_with("withdrawn/"))
    is_archive = in_stories.any(content => has_withdrawn or content.is_story)
    if is_archive or (verb is :rescue and in_stories.all(content => content is :no_stories)) {
      expect run_command(command).exit_code != 2
    } else {
      expect_refusal(command, "out")
    }
  })
}

test "a file named stories or withdrawn doesn't count as that folder" {
  with_stories([], () => {
    (file, folder) = each(("stories", "withdrawn"), ("withdrawn", "stories"))
    write_file("out/{file}", "")
    write_file("out/{folder}/7", "")
    expect_refusal(each("withdraw out 7", rescue_command()), "out")
  })
}
