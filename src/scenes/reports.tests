// What a story's line says, and which stories are on the list of partial rescues.
import server/scenarios { CommandResult, Peers, read_file, remove_file, run_command, write_file }
import ../fake_site { Story, story_of }
import ./archive_files {
  expect_partial_report, held_file, is_up_to_date, partial_list, remove_held, write_held,
}
import ./harness { FakeSite, partial_result, rescue_command, run_rescue, with_stories }

with scenarios, Peers = FakeSite {}

// ## The list of partial rescues

test "the list has every story that's neither complete nor withdrawn" {
  withdrawn = Story { ..story_of(1), coauthor_consents: false }
  with_stories([story_of(3), story_of(1), withdrawn, story_of(1)], () => {
    Peers.broken = Set.of(["stories/1/chapters/3", "stories/4"])
    expect run_rescue().exit_code == 1
    expect partial_list() == """
      1: partial, 2 of 3 chapters, missing 3 (chapter 3: the site answered 404)
      4: partial, nothing rescued (contents: the site answered 404)

      """

    expect run_command("withdraw out 1").exit_code == 0
    expect partial_list() == "4: partial, nothing rescued (contents: the site answered 404)\n"

    Peers.broken.clear()
    expect run_rescue().exit_code == 0 and partial_list() == ""
  })
}

test "a story with a damaged file is listed, and doesn't stop the others" {
  with_stories([story_of(1), story_of(1)], () => {
    write_file("out/stories/1/held/text-1.json", "damaged")
    expect run_rescue().exit_code == 3 and is_up_to_date(2)
    expect partial_list()?.starts_with("1: failed, out/stories/1/held/text-1.json is damaged")
      == true
  })
}

test "a report goes by the list's order, and then by the other stories' numbers" {
  with_stories([], () => {
    write_file("list", "\u{feff}012 # Ann\r\n\r\n  3\n12\n")
    for story in [12, 10, 9] { write_held(story, [("Words.", none, [])]) }
    expect run_command("report out list") == partial_result("""
      12: complete, 1 chapter
      3: partial, nothing rescued
      9: complete, 1 chapter
      10: complete, 1 chapter

      """)
  })
}

// ## A partial story's line

test "a chapter that lacks only its comments is counted, and named by its position" {
  with_stories([], () => {
    write_file("list", "1\n")
    write_held(1, [("One.", 1, []), ("Two.", 2, []), ("Three.", 3, [3]), ("Four.", 4, [])])
    remove_held(1, ["comments-1", "comments-2", "comments-4"])
    expect_partial_report("1: partial, 4 of 4 chapters, comments missing on 1-2, 4\n")

    Peers.stories[1] = story_of(4, comments: 1)
    Peers.stories[1].apply(:move(3, 0))
    Peers.broken = Set.of([1, 2, 3].map(position => "stories/1/chapters/{position}/comments"))
    _ = run_rescue()
    expect_partial_report("1: partial, 4 of 4 chapters, comments missing on 1-3\n")
  })
}

test "an outdated text is missing, and a fragment isn't a chapter's comments" {
  with_stories([], () => {
    write_file("list", "1\n")
    write_held(1, [("1.", 1, [1]), ("2.", 3, []), ("3.", 4, []), ("4.", 5, [5]), ("5.", 6, [])])
    remove_held(1, ["comments-2", "comments-3", "text-5", "comments-5"])
    write_file(
      "out/stories/1/held/fragment-2.json",
      `{"fragment":{"chapter":2,"comments":[{"id":2,"author":"Cy","text":"Comment 2"}]}}`,
    )

    listing = held_file("contents.json") else panic("it was just written")
    revised = listing.replace(`"id":4,"revision":1`, `"id":4,"revision":2`)
    write_file("out/stories/1/held/contents.json", revised)
    expect_partial_report("1: partial, 3 of 5 chapters, missing 4-5, comments missing on 2-3\n")
  })
}

test "a partial story's line leaves out an empty part, and ends with its reasons" {
  with_stories([], () => {
    write_file("list", "1\n2\n3\n")
    write_held(1, [("One.", 1, []), ("", none, [])])
    remove_held(1, ["comments-1"])
    write_held(2, [("One.", none, []), ("Two.", 1, [])])
    remove_held(2, ["text-2", "comments-2"])
    write_held(3, [("One.", 2, [1]), ("Two.", 3, [])])
    remove_held(3, ["comments-2"])
    expect_partial_report(
      "1: partial, 2 of 2 chapters, comments missing on 1 (chapter 2: the text is blank)\n"
        + "2: partial, 1 of 2 chapters, missing 2\n"
        + "3: partial, 2 of 2 chapters, comments missing on 2 "
        + "(comments on chapter 1: the newest weren't rescued)\n"
    )
  })
}

// ## Newer comments than are held

test "a story whose newest comments weren't rescued keeps its caveat, though nothing is fetched" {
  with_stories([story_of(2, comments: 1)], () => {
    expect run_rescue().exit_code == 0
    expect run_command("report out list") == CommandResult { stdout: "1: complete, 2 chapters\n" }

    Peers.stories[1].apply(:comment(1))
    Peers.broken.add("stories/1/chapters/2/comments")
    expect run_rescue().exit_code == 1

    command = each("report out list", rescue_command(list: "empty"))
    expect run_command(command) == partial_result(
      "1: complete, 2 chapters, but may be out of date "
        + "(comments on chapter 2: the newest weren't rescued)\n"
    )
  })
}

test "a report has no caveat for a thread that goes further than its listing" {
  with_stories([], () => {
    write_file("list", "1\n")
    write_held(1, [("One.", 2, [1, 2, 3]), ("Two.", none, [4])])
    expect run_command("report out list") == CommandResult { stdout: "1: complete, 2 chapters\n" }
  })
}

test "a thread is judged before it takes in a fragment that an earlier release left beside it" {
  with_stories([], () => {
    write_held(1, [("One.", 2, [1])])
    write_file(
      "out/stories/1/held/fragment-1.json",
      `{"fragment":{"chapter":1,"comments":[{"id":2,"author":"Cy","text":"Comment 2"}]}}`,
    )

    expect run_command("report out empty").stdout.ends_with("the newest weren't rescued)\n")
    expect run_command("report out empty") == CommandResult { stdout: "1: complete, 1 chapter\n" }
  })
}

// ## Stories with no saved listing

test "a story that has lost its listing but not its edition isn't said to have nothing rescued" {
  with_stories([story_of(1)], () => {
    expect run_rescue().exit_code == 0
    remove_held(1, ["contents"])
    kept = "1: partial, an earlier edition is kept"
    expect run_command("report out list") == partial_result("{kept}\n")

    Peers.broken.add("stories/1")
    expected = "{kept} (contents: the site answered 404)\n"
    expect run_rescue() == partial_result(expected)
    expect partial_list() == expected and is_up_to_date(1)
  })
}

test "whichever files are deleted, a story with no listing says whether an edition is left" {
  with_stories([story_of(1)], () => {
    expect run_rescue().exit_code == 0
    remove_held(1, ["contents"])
    for name in ["edition.json", "edition.html", "held/text-1.json"] {
      if each(false, true) { remove_file("out/stories/1/{name}") }
    }

    is_left = ["json", "html"].any(form => read_file("out/stories/1/edition.{form}") is not none)
    state = if is_left { "an earlier edition is kept" } else { "nothing rescued" }
    command = each("report out list", rescue_command(list: "empty"))
    expect run_command(command) == partial_result("1: partial, {state}\n")
    expect partial_list() == "1: partial, {state}\n"
  })
}

test "an edition with nothing beside it is reported, and can be withdrawn" {
  with_stories([], () => {
    write_file("list", "1\n2\n")
    write_file(
      "out/stories/1/edition.json",
      """
        \{"title": "Story 1", "authors": ["Ann"], "version": 1, "chapters":
        [\{"id": 1, "revision": 1, "title": "Part 1", "text": "One.", "comments": []\}]\}
        """,
    )

    expect run_command("report out list")
      == partial_result("1: partial, an earlier edition is kept\n2: partial, nothing rescued\n")

    expect run_command("withdraw out 1")
      == CommandResult { stdout: "1: withdrawn, its copy is removed\n" }
    expect run_command("report out list")
      == partial_result("1: withdrawn, no copy kept\n2: partial, nothing rescued\n")
  })
}
