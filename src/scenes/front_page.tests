// What `index` writes and prints.
import server/scenarios { CommandResult, Peers, read_file, remove_file, run_command, write_file }
import ../fake_site { Story, story_of }
import ./archive_files {
  FrontEntry, autumn_line, front_page, held_file, is_anywhere, partial_list, remove_held,
  stories_on_front_page, held_file, winter_line, write_held, write_story, write_winter_and_autumn,
}
import ./harness { FakeSite, partial_result, run_index, run_rescue, with_stories }

with scenarios, Peers = FakeSite {}

// ## Entries

test "an index publishes and lists each story, and leaves the list of partial rescues alone" {
  with_stories([], () => {
    write_winter_and_autumn()
    expect run_index() == CommandResult { stdout: autumn_line + winter_line }
    expect read_file("out/stories/7/edition.html")?.contains("Then more.") == true
    expect read_file("out/stories/2/partial.html")?.contains("Snow fell.") == true
    expect partial_list() is none

    write_file("list", "2\n7\n")
    expect run_command("report out list")
      == partial_result("2: partial, 1 of 2 chapters, missing 2\n7: complete, 1 chapter\n")

    write_story(2, "Winter", ["Cy"])
    expect run_index() == CommandResult { stdout: "{autumn_line}2: Winter, by Cy (complete)\n" }
    expect partial_list() == "2: partial, 1 of 2 chapters, missing 2\n" and Peers.paths.is_empty()
  })
}

test "the front page links to each story's edition, or else to its partial page" {
  with_stories([], () => {
    write_winter_and_autumn()
    expect run_index().exit_code == 0
    expect front_page() == [
      FrontEntry {
        story: 7,
        text: "Autumn\nby Ann, Bo · complete\nLeaves fell.",
        links: ["stories/7/edition.html"],
      },
      FrontEntry {
        story: 2,
        text: "Winter\nby Cy · partial\nSnow fell.",
        links: ["stories/2/partial.html"],
      },
    ]
  })
}

test "a partial story has a second link to its earlier edition, if that has a page" {
  with_stories([], () => {
    write_story(1, "Spring")
    expect run_index().exit_code == 0
    write_story(1, "Late Spring", listed_revision: 2)
    expect run_index().exit_code == 0
    expect front_page() == [
      FrontEntry {
        story: 1,
        text: "Late Spring\nby Ann · partial · an earlier edition",
        links: ["stories/1/partial.html", "stories/1/edition.html"],
      },
    ]

    remove_file("out/stories/1/edition.html")
    expect run_index().exit_code == 0 and front_page()[0].links == ["stories/1/partial.html"]
  })
}

test "an index is sorted by title, and then by number" {
  with_stories([], () => {
    titles: [(Int, Str)] = [
      (1, "Zinc"),
      (2, "Été"),
      (3, "bell"),
      (9, "apple"),
      (10, "Apple"),
      (11, "_draft"),
      (12, "Apple pie"),
    ]

    for (story, title) in titles { write_story(story, title) }
    expect run_index() == CommandResult {
      stdout: """
        11: _draft, by Ann (complete)
        9: apple, by Ann (complete)
        10: Apple, by Ann (complete)
        12: Apple pie, by Ann (complete)
        3: bell, by Ann (complete)
        1: Zinc, by Ann (complete)
        2: Été, by Ann (complete)

        """,
    }
  })
}

test "an index prints an empty title as it is, and a line break as U+FFFD" {
  with_stories([], () => {
    write_story(1, "Two\nlines")
    write_story(2, "Gone")
    write_story(3, "")
    write_file("out/withdrawn/2", "")
    expect run_index() == CommandResult {
      stdout: "3: , by Ann (complete)\n1: Two\u{fffd}lines, by Ann (complete)\n",
    }

    expect run_command("withdraw out 2")
      == CommandResult { stdout: "2: withdrawn, there was no copy\n" }
  })
}

test "an opening doesn't come from a backup that the index has just removed from held/" {
  with_stories([], () => {
    write_story(1, "Spring", texts: ["Old words."])
    backup = held_file("text-1.json") else panic("it was just written")
    write_story(1, "Spring", texts: ["New words."])
    write_file("out/stories/1/held/text-1.old.json", backup)
    expect run_index().exit_code == 0 and held_file("text-1.old.json") is none
    expect front_page()[0].text.ends_with("New words.")
  })
}

test "an index calls a story complete or partial as a report would, without caveats" {
  with_stories([], () => {
    write_story(1, "Blank", texts: [""])
    write_story(2, "Outdated", texts: ["Old words."], listed_revision: 2)
    write_story(3, "Quiet")
    remove_held(3, ["comments-1"])
    write_story(4, "<b>Fish & Chips</b>", ["<Di>"])
    write_held(5, [("Its newest comment wasn't rescued.", 2, [1])], "Story 5")
    expect run_index() == CommandResult {
      stdout: """
        4: <b>Fish & Chips</b>, by <Di> (complete)
        1: Blank, by Ann (complete)
        2: Outdated, by Ann (partial)
        3: Quiet, by Ann (partial)
        5: Story 5, by Ann (complete)

        """,
    }
  })
}

// Something that has happened to a story's files since they were published.
type Mishap = revised | lost(StoryFile) | damaged | withdrawn
type Mishaps = List<(Member, Mishap)> where it.size <= 6
type Member = Int where 1 <= it <= 3

table StoryFile | path: Str {
  edition_page  | "edition.html"
  edition_data  | "edition.json"
  listing       | "held/contents.json"
  text          | "held/text-1.json"
  thread        | "held/comments-1.json"
}

test "whatever the archive holds, an index agrees with a report, and links to each story's pages" (
  mishaps: Mishaps,
) {
  with_stories([], () => {
    for story in 1..=3 { write_story(story, "Story {story}") }
    expect run_command("report out empty").exit_code == 0
    for (story, mishap) in mishaps {
      match mishap {
        :revised => write_story(story, "Story {story}", listed_revision: 2)
        :lost(file) => {
          path = "out/stories/{story}/{file.path}"
          if read_file(path) is not none { remove_file(path) }
        }
        :damaged => write_file("out/stories/{story}/held/text-1.json", "\{")
        :withdrawn => write_file("out/withdrawn/{story}", "")
      }
    }

    run = run_index()
    for entry in front_page() {
      expect not entry.links.is_empty()
      for link in entry.links {
        expect read_file("out/{link}")?.contains("<h1>Story {entry.story}</h1>") == true
      }
    }

    reported = run_command("report out empty")
    var lines = "", listed = List<Int>()
    for story in 1..=3 {
      for (begins, status) in [
        ("complete, 1 chapter", "complete"),
        ("partial, 0 of", "partial"),
        ("partial, 1 of", "partial"),
      ] {
        if reported.stdout.contains("{story}: {begins}") {
          lines.add("{story}: Story {story}, by Ann ({status})\n")
          listed.push(story)
        }
      }
    }

    expect run.stdout == lines and stories_on_front_page() == listed
    expect run.exit_code == if reported.exit_code == 3 { 3 } else { 0 }
  })
}

test "rescues and reports neither write the front page nor refresh it" {
  with_stories([story_of(1), story_of(1)], () => {
    Peers.broken = Set.of(["stories/1/chapters/1", "stories/2"])
    expect run_rescue().exit_code == 1 and read_file("out/index.html") is none
    expect run_index().exit_code == 0
    written = read_file("out/index.html")

    Peers.broken.clear()
    expect run_rescue().exit_code == 0 and run_command("report out list").exit_code == 0
    expect read_file("out/index.html") == written
    expect run_index().exit_code == 0 and stories_on_front_page() == [1, 2]
  })
}

// ## Stories that are left out

test "a story with no saved listing has no entry" {
  with_stories([], () => {
    write_story(5, "Unlisted")
    if each(false, true) { expect run_command("report out empty").exit_code == 0 }
    remove_held(5, ["contents"])
    expect run_index() == CommandResult {} and front_page().is_empty()
  })
}

test "a stray folder doesn't give a story a second entry" {
  with_stories([], () => {
    write_winter_and_autumn()
    write_file("out/stories/007/notes.txt", "A volunteer's own.")
    expect run_index() == CommandResult { stdout: autumn_line + winter_line }
  })
}

test "a story with a damaged file is named and left out of the index" {
  with_stories([], () => {
    write_story(1, "Broken")
    write_story(2, "Sound")
    file = "out/stories/1/held/{each("text-1", "comments-1", "contents")}.json"
    write_file(file, "\{")

    run = run_index()
    expect run.exit_code == 3 and run.stdout == "2: Sound, by Ann (complete)\n"
    expect run.stderr.starts_with("serials: story 1 is left out: {file} is damaged: ")
    expect run.stderr.lines().size == 1 and read_file(file) == "\{"
    expect stories_on_front_page() == [2]
  })
}

// ## A failing disk

test "an index that can't write the front page says so, and lists nothing" {
  with_stories([], () => {
    write_winter_and_autumn()
    write_file("out/index.html/notes.txt", "A folder is in the way.")
    run = run_index()
    expect run.exit_code == 3 and run.stdout == "" and run.stderr.contains("index.html")
  })
}

test "whatever fails in an index, its page is whole or absent, and a withdrawal leaves no trace" {
  with_stories([], () => {
    write_story(7, "Autumn")
    run = simulate(() => run_index())
    if run.exit_code == 0 { expect stories_on_front_page() == [7] }
    if read_file("out/index.html") is not none {
      expect stories_on_front_page().is_empty() == run.stderr.contains("story 7 is left out")
      expect front_page().all(entry => entry.links.all(link => read_file("out/{link}") is not none))
    }

    expect run_command("withdraw out 7").exit_code == 0 and not is_anywhere("Autumn")
  })
}
