// A blank text has a caveat, is asked for again, and never replaces one that isn't blank.
import server/scenarios { CommandResult, FakeResponse, Peers, read_file, run_command, write_file }
import ../fake_site { story_of }
import ./archive_files {
  edition_of, held_file, is_up_to_date, partial_list, read_edition, write_held,
}
import ./harness {
  FakeSite, Planned, blank_caveat, partial_result, run_rescue, run_timed, text_requests,
  with_stories,
}

with scenarios, Peers = FakeSite {}

test "a blank chapter has a caveat, and is mended once the site recovers" {
  with_stories([story_of(3)], () => {
    Peers.stories[1].wrong_texts[2] = ""
    expect run_rescue() == partial_result("1: complete, 3 chapters{blank_caveat(2)}\n")

    Peers.stories[1].wrong_texts.clear()
    expect run_rescue() == CommandResult { stdout: "1: complete, 3 chapters\n" }
    expect is_up_to_date(1)
  })
}

test "a blank text keeps its caveat beside any other trouble" {
  with_stories([story_of(2)], () => {
    Peers.stories[1].wrong_texts[2] = ""
    expect run_rescue().exit_code == 1

    Peers.broken.add("stories/1/chapters/2")
    expect run_rescue().stdout == "1: complete, 2 chapters{blank_caveat(2)}\n"

    Peers.stories[1].apply(:insert(0))
    Peers.broken = Set.of(["stories/1/chapters/1"])
    expect run_rescue().stdout
      == "1: partial, 2 of 3 chapters, missing 1 "
        + "(chapter 1: the site answered 404) (chapter 3: the text is blank)\n"
  })
}

test "a report names each story's first blank chapter" {
  with_stories([], () => {
    write_file("list", "1\n")
    write_held(1, [("One.", none, []), ("", none, [])])
    expect run_command("report out list")
      == partial_result("1: complete, 2 chapters{blank_caveat(2)}\n")

    write_file("list", "1\n2\n")
    write_held(1, [(" \t\r\n", none, []), ("Two.", none, []), ("", none, [])])
    write_held(2, [("\n.\n", none, [])])
    expect run_command("report out list")
      == partial_result("1: complete, 3 chapters{blank_caveat(1)}\n2: complete, 1 chapter\n")
  })
}

const blank_revision = "1: partial, 2 of 3 chapters, missing 2 (chapter 2: the text is blank)\n"

test "a blank revision leaves the earlier text and edition, and is asked for once in each rescue" {
  with_stories([story_of(3, comments: 1)], () => {
    expect run_rescue().exit_code == 0
    Peers.stories[1].apply(:revise(1))
    blank = each("", " \t\r\n")
    Peers.stories[1].wrong_texts[2] = blank
    for _ in 0..2 {
      Peers.paths.clear()
      expect run_rescue() == partial_result(blank_revision)
      expect text_requests() == ["stories/1/chapters/2"] and partial_list() == blank_revision
      expect edition_of(1) == story_of(3, comments: 1).chapters
      expect read_file("out/stories/1/partial.html")?.contains("text 2.1") == true
    }

    expect run_command("report out list").stdout == "1: partial, 2 of 3 chapters, missing 2\n"

    Peers.stories[1].wrong_texts.clear()
    expect run_rescue() == CommandResult { stdout: "1: complete, 3 chapters\n" }
    expect is_up_to_date(1)
  })
}

test "a blank revision does replace a text that was blank too" {
  with_stories([story_of(3)], () => {
    Peers.stories[1].wrong_texts[2] = ""
    expect run_rescue().exit_code == 1
    Peers.stories[1].apply(:revise(1))
    expect run_rescue().stdout == "1: complete, 3 chapters{blank_caveat(2)}\n"
  })
}

test "a blank revision that its author mends or deletes during the rescue leaves no reason" {
  with_stories([story_of(20)], () => {
    expect run_rescue().exit_code == 0
    for index in 0..20 { Peers.stories[1].apply(:revise(u8(index))) }

    // The first text comes blank, and the edit is made in the second batch.
    Peers.paths.clear()
    Peers.refusals[2] = FakeResponse { body: `{"text": ""}` }
    Peers.plan = [Planned { after: 19, change: each(:revise(0), :delete(0)) }]
    expect run_rescue().exit_code == 0 and is_up_to_date(1)
  })
}

table Served     | text: Str   | is_blank: Bool {
  empty          | ""          | true
  white_space    | " \t\r\n\n" | true
  full_stop      | "\n.\n"     | false
  no_break_space | "\u{a0}"    | false
}

// What the site serves for each of three chapters, in each of several rescues.
type Servings = List<[Served; 3]> where 1 <= it.size <= 4

test "each blank text, and no other, is asked for once in each rescue and has a caveat" (
  servings: Servings,
) {
  with_stories([story_of(3)], () => {
    var held = Map<Int, Served>()
    for serving in servings {
      wanted = [1, 2, 3].filter(id => held.get(id)?.is_blank != false)
      for id in wanted { held[id] = serving[id - 1] }
      for index, served in serving { Peers.stories[1].wrong_texts[index + 1] = served.text }

      expected = if [1, 2, 3].first_where(id => held[id].is_blank) is some(id) {
        partial_result("1: complete, 3 chapters{blank_caveat(id)}\n")
      } else {
        CommandResult { stdout: "1: complete, 3 chapters\n" }
      }

      Peers.paths.clear()
      expect run_rescue("--patience 0") == expected
      expect run_command("report out list") == expected
      expect run_rescue(list: "empty") == expected
      expect text_requests().sorted() == wanted.map(id => "stories/1/chapters/{id}")

      chapters = read_edition(1) else panic("it's complete")
      expect chapters.map(chapter => chapter.text) == [1, 2, 3].map(id => copy held[id].text)
    }
  })
}

type BadText = failed | blank | blank_again | blank_revision

test "a blank or failed text isn't asked for twice, and doesn't forfeit the second turn" {
  with_stories([story_of(2)], () => {
    bad = each(BadText.all)
    if bad is :blank | :blank_again { Peers.stories[1].wrong_texts[2] = "" }
    if bad is :blank_again | :blank_revision { _ = run_timed() }
    if bad is :failed { Peers.broken.add("stories/1/chapters/2") }
    if bad is :blank_revision {
      Peers.stories[1].apply(:revise(1))
      Peers.stories[1].wrong_texts[2] = ""
    }

    Peers.stories[1].apply(:comment(0))
    state = match bad {
      :failed => "partial, 1 of 2 chapters, missing 2 (chapter 2: the site answered 404)"
      :blank | :blank_again => "complete, 2 chapters{blank_caveat(2)}"
      :blank_revision => "partial, 1 of 2 chapters, missing 2 (chapter 2: the text is blank)"
    }

    expect run_timed() == partial_result("1: {state}\n")
    expect text_requests().count(path => path == "stories/1/chapters/2") == 1
    expect held_file("comments-1.json")?.contains("comment 1 on 1") == true
  })
}
