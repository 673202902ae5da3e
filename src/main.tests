// These tests run the real main against a fake site, on a simulated disk, network and clock.
import io
import system
import server/scenarios {
  CommandResult, Peers, read_file, remove_file, run_command, set_disk_fault, start_command, wait,
  write_file,
}
import ./fake_site { Story, story_of }
import ./scenes/archive_files {
  FrontEntry, autumn_line, disk_contents, expect_partial_report, front_page, has_copy, held_file,
  is_anywhere, is_up_to_date, partial_list, remove_held, stories_on_front_page, winter_line,
  write_held, write_story, write_winter_and_autumn,
}
import ./scenes/harness {
  FakeSite, partial_result, refused_result, rescue_command, run_index, run_rescue, with_stories,
}
import ./scenes/inputs { Verb }

with scenarios, Peers = FakeSite {}

// ## Stories that are left alone

test "a mistake in the list or the address is refused before anything is fetched" {
  with_stories([story_of(1)], () => {
    expect run_command("rescue out list --site ftp://x")
      == refused_result("--site has to be an http or https address")

    write_file("list", "1\nThe Long Way\n")
    expect run_rescue() == refused_result("list: line 2 isn't a story's number")
    expect Peers.paths.is_empty()
  })
}

// ## The list of partial rescues

test "the list has every story that's neither complete nor withdrawn" {
  withdrawn = Story { ..story_of(1), coauthor_consents: false }
  with_stories([story_of(3), story_of(1), withdrawn, story_of(1)], () => {
    Peers.broken = Set.of(["stories/1/chapters/3", "stories/4"])
    expect run_rescue().exit_code == 1
    expect partial_list() == """
      1: partial, 2 of 3 chapters, missing 3 (chapter 3: the site answered 404)
      4: partial, nothing rescued (contents: the site answered 404)

      """

    expect run_command("withdraw out 1").exit_code == 0
    expect partial_list() == "4: partial, nothing rescued (contents: the site answered 404)\n"

    Peers.broken.clear()
    expect run_rescue().exit_code == 0 and partial_list() == ""
  })
}

test "a story with a damaged file is listed, and doesn't stop the others" {
  with_stories([story_of(1), story_of(1)], () => {
    write_file("out/stories/1/held/text-1.json", "damaged")
    expect run_rescue().exit_code == 3 and is_up_to_date(2)
    expect partial_list()?.starts_with("1: failed, out/stories/1/held/text-1.json is damaged")
      == true
  })
}

test "a story whose newest comments weren't rescued keeps its caveat, though nothing is fetched" {
  with_stories([story_of(2, comments: 1)], () => {
    expect run_rescue().exit_code == 0
    expect run_command("report out list") == CommandResult { stdout: "1: complete, 2 chapters\n" }

    Peers.stories[1].apply(:comment(1))
    Peers.broken.add("stories/1/chapters/2/comments")
    expect run_rescue().exit_code == 1

    command = each("report out list", rescue_command(list: "empty"))
    expect run_command(command) == partial_result(
      "1: complete, 2 chapters, but may be out of date "
        + "(comments on chapter 2: the newest weren't rescued)\n"
    )
  })
}

test "a story that has lost its listing but not its edition isn't said to have nothing rescued" {
  with_stories([story_of(1)], () => {
    expect run_rescue().exit_code == 0
    remove_held(1, ["contents"])
    kept = "1: partial, an earlier edition is kept"
    expect run_command("report out list") == partial_result("{kept}\n")

    Peers.broken.add("stories/1")
    expected = "{kept} (contents: the site answered 404)\n"
    expect run_rescue() == partial_result(expected)
    expect partial_list() == expected and is_up_to_date(1)
  })
}

test "whichever files are deleted, a story with no listing says whether an edition is left" {
  with_stories([story_of(1)], () => {
    expect run_rescue().exit_code == 0
    remove_held(1, ["contents"])
    for name in ["edition.json", "edition.html", "held/text-1.json"] {
      if each(false, true) { remove_file("out/stories/1/{name}") }
    }

    is_left = ["json", "html"].any(form => read_file("out/stories/1/edition.{form}") is not none)
    state = if is_left { "an earlier edition is kept" } else { "nothing rescued" }
    command = each("report out list", rescue_command(list: "empty"))
    expect run_command(command) == partial_result("1: partial, {state}\n")
    expect partial_list() == "1: partial, {state}\n"
  })
}

// ## Reports on files that are written out here

test "a chapter that lacks only its comments is counted, and named by its position" {
  with_stories([], () => {
    write_file("list", "1\n")
    write_held(1, [("One.", 1, []), ("Two.", 2, []), ("Three.", 3, [3]), ("Four.", 4, [])])
    remove_held(1, ["comments-1", "comments-2", "comments-4"])
    expect_partial_report("1: partial, 4 of 4 chapters, comments missing on 1-2, 4\n")

    Peers.stories[1] = story_of(4, comments: 1)
    Peers.stories[1].apply(:move(3, 0))
    Peers.broken = Set.of([1, 2, 3].map(position => "stories/1/chapters/{position}/comments"))
    _ = run_rescue()
    expect_partial_report("1: partial, 4 of 4 chapters, comments missing on 1-3\n")
  })
}

test "an outdated text is missing, and a fragment isn't a chapter's comments" {
  with_stories([], () => {
    write_file("list", "1\n")
    write_held(1, [("1.", 1, [1]), ("2.", 3, []), ("3.", 4, []), ("4.", 5, [5]), ("5.", 6, [])])
    remove_held(1, ["comments-2", "comments-3", "text-5", "comments-5"])
    write_file(
      "out/stories/1/held/fragment-2.json",
      `{"fragment":{"chapter":2,"comments":[{"id":2,"author":"Cy","text":"Comment 2"}]}}`,
    )

    listing = held_file("contents.json") else panic("it was just written")
    revised = listing.replace(`"id":4,"revision":1`, `"id":4,"revision":2`)
    write_file("out/stories/1/held/contents.json", revised)
    expect_partial_report("1: partial, 3 of 5 chapters, missing 4-5, comments missing on 2-3\n")
  })
}

test "a partial story's line leaves out an empty part, and ends with its reasons" {
  with_stories([], () => {
    write_file("list", "1\n2\n3\n")
    write_held(1, [("One.", 1, []), ("", none, [])])
    remove_held(1, ["comments-1"])
    write_held(2, [("One.", none, []), ("Two.", 1, [])])
    remove_held(2, ["text-2", "comments-2"])
    write_held(3, [("One.", 2, [1]), ("Two.", 3, [])])
    remove_held(3, ["comments-2"])
    expect_partial_report(
      "1: partial, 2 of 2 chapters, comments missing on 1 (chapter 2: the text is blank)\n"
        + "2: partial, 1 of 2 chapters, missing 2\n"
        + "3: partial, 2 of 2 chapters, comments missing on 2 "
        + "(comments on chapter 1: the newest weren't rescued)\n"
    )
  })
}

test "a list's lines may end in CR alone" {
  with_stories([], () => {
    write_held(1, [("Words.", none, [])])
    write_file("list", "# Asked in May\r1 # Ann\r2 # Bo\r3\r")
    expect run_command("report out list") == partial_result(
      "1: complete, 1 chapter\n2: partial, nothing rescued\n3: partial, nothing rescued\n"
    )

    write_file("list", "# Asked in May\r1\r\n\rseven\n")
    expect run_command("report out list") == refused_result("list: line 4 isn't a story's number")
  })
}

test "a report has no caveat for a thread that goes further than its listing" {
  with_stories([], () => {
    write_file("list", "1\n")
    write_held(1, [("One.", 2, [1, 2, 3]), ("Two.", none, [4])])
    expect run_command("report out list") == CommandResult { stdout: "1: complete, 2 chapters\n" }
  })
}

test "an edition with nothing beside it is reported, and can be withdrawn" {
  with_stories([], () => {
    write_file("list", "1\n2\n")
    write_file(
      "out/stories/1/edition.json",
      """
        \{"title": "Story 1", "authors": ["Ann"], "version": 1, "chapters":
        [\{"id": 1, "revision": 1, "title": "Part 1", "text": "One.", "comments": []\}]\}
        """,
    )

    expect run_command("report out list")
      == partial_result("1: partial, an earlier edition is kept\n2: partial, nothing rescued\n")

    expect run_command("withdraw out 1")
      == CommandResult { stdout: "1: withdrawn, its copy is removed\n" }
    expect run_command("report out list")
      == partial_result("1: withdrawn, no copy kept\n2: partial, nothing rescued\n")
  })
}

// ## Against the clock

test "--stop-after takes any length of time, and nothing else" {
  with_stories([story_of(1)], () => {
    refused = run_rescue("--stop-after {each("soon", "-1s", "10", "")}")
    expect refused.exit_code == 2 and refused.stdout == "" and Peers.paths.is_empty()
    expect refused.stderr.contains("--stop-after")

    expect run_rescue("--stop-after {each("1h30m", "72h", "3650d")}")
      == CommandResult { stdout: "1: complete, 1 chapter\n" }
  })
}

// ## Politeness

test "a pace that can't be kept is refused" {
  with_stories([story_of(1)], () => {
    option = each("--parallel 0", "--parallel 92337203685477580", "--delay 0s", "--patience -1")
    expect run_rescue(option).exit_code == 2
  })
}

// ## Several runs at once

test "a second rescue of the same archive is refused" {
  with_stories([story_of(1)], () => {
    first = start_command(rescue_command())
    wait(500ms)
    expect run_rescue() == refused_result("another run is using this archive")
    expect first.wait_for_exit(1m) == 0 and is_up_to_date(1)
  })
}

// ## The front page

test "an index publishes and lists each story, and leaves the list of partial rescues alone" {
  with_stories([], () => {
    write_winter_and_autumn()
    expect run_index() == CommandResult { stdout: autumn_line + winter_line }
    expect read_file("out/stories/7/edition.html")?.contains("Then more.") == true
    expect read_file("out/stories/2/partial.html")?.contains("Snow fell.") == true
    expect partial_list() is none

    write_file("list", "2\n7\n")
    expect run_command("report out list")
      == partial_result("2: partial, 1 of 2 chapters, missing 2\n7: complete, 1 chapter\n")

    write_story(2, "Winter", ["Cy"])
    expect run_index() == CommandResult { stdout: "{autumn_line}2: Winter, by Cy (complete)\n" }
    expect partial_list() == "2: partial, 1 of 2 chapters, missing 2\n" and Peers.paths.is_empty()
  })
}

test "the front page links to each story's edition, or else to its partial page" {
  with_stories([], () => {
    write_winter_and_autumn()
    expect run_index().exit_code == 0
    expect front_page() == [
      FrontEntry {
        story: 7,
        text: "Autumn\nby Ann, Bo · complete\nLeaves fell.",
        links: ["stories/7/edition.html"],
      },
      FrontEntry {
        story: 2,
        text: "Winter\nby Cy · partial\nSnow fell.",
        links: ["stories/2/partial.html"],
      },
    ]
  })
}

test "a partial story has a second link to its earlier edition, if that has a page" {
  with_stories([], () => {
    write_story(1, "Spring")
    expect run_index().exit_code == 0
    write_story(1, "Late Spring", listed_revision: 2)
    expect run_index().exit_code == 0
    expect front_page() == [
      FrontEntry {
        story: 1,
        text: "Late Spring\nby Ann · partial · an earlier edition",
        links: ["stories/1/partial.html", "stories/1/edition.html"],
      },
    ]

    remove_file("out/stories/1/edition.html")
    expect run_index().exit_code == 0 and front_page()[0].links == ["stories/1/partial.html"]
  })
}

test "rescues and reports neither write the front page nor refresh it" {
  with_stories([story_of(1), story_of(1)], () => {
    Peers.broken = Set.of(["stories/1/chapters/1", "stories/2"])
    expect run_rescue().exit_code == 1 and read_file("out/index.html") is none
    expect run_index().exit_code == 0
    written = read_file("out/index.html")

    Peers.broken.clear()
    expect run_rescue().exit_code == 0 and run_command("report out list").exit_code == 0
    expect read_file("out/index.html") == written
    expect run_index().exit_code == 0 and stories_on_front_page() == [1, 2]
  })
}

test "an index that can't write the front page says so, and lists nothing" {
  with_stories([], () => {
    write_winter_and_autumn()
    write_file("out/index.html/notes.txt", "A folder is in the way.")
    run = run_index()
    expect run.exit_code == 3 and run.stdout == "" and run.stderr.contains("index.html")
  })
}

// Something that has happened to a story's files since they were published.
type Mishap = revised | lost(StoryFile) | damaged | withdrawn
type Mishaps = List<(Member, Mishap)> where it.size <= 6
type Member = Int where 1 <= it <= 3

table StoryFile | path: Str {
  edition_page  | "edition.html"
  edition_data  | "edition.json"
  listing       | "held/contents.json"
  text          | "held/text-1.json"
  thread        | "held/comments-1.json"
}

test "whatever the archive holds, an index agrees with a report, and links to each story's pages" (
  mishaps: Mishaps,
) {
  with_stories([], () => {
    for story in 1..=3 { write_story(story, "Story {story}") }
    expect run_command("report out empty").exit_code == 0
    for (story, mishap) in mishaps {
      match mishap {
        :revised => write_story(story, "Story {story}", listed_revision: 2)
        :lost(file) => {
          path = "out/stories/{story}/{file.path}"
          if read_file(path) is not none { remove_file(path) }
        }
        :damaged => write_file("out/stories/{story}/held/text-1.json", "\{")
        :withdrawn => write_file("out/withdrawn/{story}", "")
      }
    }

    run = run_index()
    for entry in front_page() {
      expect not entry.links.is_empty()
      for link in entry.links {
        expect read_file("out/{link}")?.contains("<h1>Story {entry.story}</h1>") == true
      }
    }

    reported = run_command("report out empty")
    var lines = "", listed = List<Int>()
    for story in 1..=3 {
      for (begins, status) in [
        ("complete, 1 chapter", "complete"),
        ("partial, 0 of", "partial"),
        ("partial, 1 of", "partial"),
      ] {
        if reported.stdout.contains("{story}: {begins}") {
          lines.add("{story}: Story {story}, by Ann ({status})\n")
          listed.push(story)
        }
      }
    }

    expect run.stdout == lines and stories_on_front_page() == listed
    expect run.exit_code == if reported.exit_code == 3 { 3 } else { 0 }
  })
}

test "an index is sorted by title, and then by number" {
  with_stories([], () => {
    titles: [(Int, Str)] = [
      (1, "Zinc"),
      (2, "Été"),
      (3, "bell"),
      (9, "apple"),
      (10, "Apple"),
      (11, "_draft"),
      (12, "Apple pie"),
    ]

    for (story, title) in titles { write_story(story, title) }
    expect run_index() == CommandResult {
      stdout: """
        11: _draft, by Ann (complete)
        9: apple, by Ann (complete)
        10: Apple, by Ann (complete)
        12: Apple pie, by Ann (complete)
        3: bell, by Ann (complete)
        1: Zinc, by Ann (complete)
        2: Été, by Ann (complete)

        """,
    }
  })
}

test "an index calls a story complete or partial as a report would, without caveats" {
  with_stories([], () => {
    write_story(1, "Blank", texts: [""])
    write_story(2, "Outdated", texts: ["Old words."], listed_revision: 2)
    write_story(3, "Quiet")
    remove_held(3, ["comments-1"])
    write_story(4, "<b>Fish & Chips</b>", ["<Di>"])
    write_held(5, [("Its newest comment wasn't rescued.", 2, [1])], "Story 5")
    expect run_index() == CommandResult {
      stdout: """
        4: <b>Fish & Chips</b>, by <Di> (complete)
        1: Blank, by Ann (complete)
        2: Outdated, by Ann (partial)
        3: Quiet, by Ann (partial)
        5: Story 5, by Ann (complete)

        """,
    }
  })
}

test "a story with no saved listing has no entry" {
  with_stories([], () => {
    write_story(5, "Unlisted")
    if each(false, true) { expect run_command("report out empty").exit_code == 0 }
    remove_held(5, ["contents"])
    expect run_index() == CommandResult {} and front_page().is_empty()
  })
}

test "a stray folder doesn't give a story a second entry" {
  with_stories([], () => {
    write_winter_and_autumn()
    write_file("out/stories/007/notes.txt", "A volunteer's own.")
    expect run_index() == CommandResult { stdout: autumn_line + winter_line }
  })
}

test "a story with a damaged file is named and left out of the index" {
  with_stories([], () => {
    write_story(1, "Broken")
    write_story(2, "Sound")
    file = "out/stories/1/held/{each("text-1", "comments-1", "contents")}.json"
    write_file(file, "\{")

    run = run_index()
    expect run.exit_code == 3 and run.stdout == "2: Sound, by Ann (complete)\n"
    expect run.stderr.starts_with("serials: story 1 is left out: {file} is damaged: ")
    expect run.stderr.lines().size == 1 and read_file(file) == "\{"
    expect stories_on_front_page() == [2]
  })
}

test "an index is refused for a folder that isn't an archive, or one that's in use" {
  with_stories([story_of(1)], () => {
    write_file("out/notes.txt", "Not an archive.\n")
    expect run_index() == refused_result("out isn't an archive")

    running = start_command(rescue_command())
    wait(500ms)
    expect run_index() == refused_result("another run is using this archive")
    expect running.wait_for_exit(1m) == 0 and read_file("out/index.html") is none
  })
}

test "an index keeps other runs out" {
  with_stories([], () => {
    write_winter_and_autumn()
    set_disk_fault(:slow(100ms))
    running = start_command("index out")
    wait(500ms)
    expect run_command(each("index out", "report out empty", rescue_command()))
      == refused_result("another run is using this archive")
    expect running.wait_for_exit(1m) == 0
  })
}

// ## Withdrawals and the front page

test "whatever fails in an index, its page is whole or absent, and a withdrawal leaves no trace" {
  with_stories([], () => {
    write_story(7, "Autumn")
    run = simulate(() => run_index())
    if run.exit_code == 0 { expect stories_on_front_page() == [7] }
    if read_file("out/index.html") is not none {
      expect stories_on_front_page().is_empty() == run.stderr.contains("story 7 is left out")
      expect front_page().all(entry => entry.links.all(link => read_file("out/{link}") is not none))
    }

    expect run_command("withdraw out 7").exit_code == 0 and not is_anywhere("Autumn")
  })
}

// ## Folders that aren't archives

fn expect_refusal(command: Str, folder: Str) {
  before = disk_contents()
  expect run_command(command) == refused_result("{folder} isn't an archive")
  expect disk_contents() == before and Peers.paths.is_empty()
}

test "a web site with a folder named stories is refused, and left as it was" {
  with_stories([], () => {
    write_file("list", "7\n")
    write_file("site/index.html", "<h1>My site</h1>\n")
    write_file("site/stories/7/draft.txt", "My only draft.\n")
    rescue = rescue_command("--stop-after 0s", archive: "site")
    expect_refusal(each("index site", "withdraw site 7", "report site list", rescue), "site")
  })
}

test "the folder above an archive named stories isn't taken for it" {
  with_stories([], () => {
    write_file("stories/stories/7/held/text-1.json", "Words.")
    write_file("stories/withdrawn/3", "")
    expect_refusal("withdraw . 7", ".")

    expect run_command("withdraw stories 7")
      == CommandResult { stdout: "7: withdrawn, its copy is removed\n" }
    expect run_command("index stories") == CommandResult {} and not has_copy(7)
  })
}

// Something that a folder may have. A path that ends in a slash is an empty folder.
table Content        | path: Str                     | is_story: Bool {
  front_page         | "index.html"                  | false
  partial_list       | "partial-rescues.txt"         | false
  no_stories         | "stories/"                    | false
  no_withdrawals     | "withdrawn/"                  | false
  withdrawal         | "withdrawn/3"                 | false
  loose_file         | "stories/5"                   | false
  draft              | "stories/7/draft.txt"         | false
  edition_page       | "stories/7/edition.html"      | false
  file_named_held    | "stories/8/held"              | false
  folder_for_edition | "stories/8/edition.json/"     | false
  unnumbered_held    | "stories/drafts/held/"        | false
  unnumbered_edition | "stories/drafts/edition.json" | false
  inner_archive      | "stories/stories/7/held/"     | false
  held               | "stories/9/held/"             | true
  edition            | "stories/10/edition.json"     | true
}

type Layout = List<Content> where it.size <= 4

test "whatever a folder has, it's used just if it's an archive, and is otherwise left as it was" (
  layout: Layout,
  verb: Verb,
) {
  with_stories([], () => {
    for content in layout {
      if content.path.strip_suffix("/") is some(folder) {
        io.make_folders(system.any_path("out/{folder}"))
      } else {
        write_file("out/{content.path}", "The volunteer's own.")
      }
    }

    command = match verb {
      :rescue => rescue_command(list: "empty")
      :report => "report out empty"
      :index => "index out"
      :withdraw => "withdraw out 7"
    }

    in_stories = layout.filter(content => content.path.starts_with("stories/"))
    has_withdrawn = layout.any(content => content.path.starts_with("withdrawn/"))
    is_archive = in_stories.any(content => has_withdrawn or content.is_story)
    if is_archive or (verb is :rescue and in_stories.all(content => content is :no_stories)) {
      expect run_command(command).exit_code != 2
    } else {
      expect_refusal(command, "out")
    }
  })
}

test "a file named stories or withdrawn doesn't count as that folder" {
  with_stories([], () => {
    (file, folder) = each(("stories", "withdrawn"), ("withdrawn", "stories"))
    write_file("out/{file}", "")
    write_file("out/{folder}/7", "")
    expect_refusal(each("withdraw out 7", rescue_command()), "out")
  })
}
