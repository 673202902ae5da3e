// The order of the turns under --stop-after, and what happens when time is up.
import server/scenarios { CommandResult, FakeResponse, Peers, read_file, run_command, write_file }
import ../fake_site { Edit, story_of }
import ./archive_files { has_copy, is_up_to_date, partial_list }
import ./harness {
  FakeSite, Planned, blank_caveat, comment_requests, partial_result, rescue_command, run_rescue,
  run_timed, run_until_request, text_requests, with_stories,
}
import ./inputs { AtOnce, RequestCount, Shapes, stories_of }

with scenarios, Peers = FakeSite {}

// ## When time is up

test "once time is up, a story with no copy costs no request" {
  with_stories([], () => {
    write_file("list", "3\n2\n1\n")
    write_file("out/withdrawn/3", "")
    withdrawn = "3: withdrawn, no copy kept\n"
    late =
      "2: partial, nothing rescued (time ran out)\n1: partial, nothing rescued (time ran out)\n"
    expect run_rescue("--parallel 1 --stop-after 0s") == partial_result(withdrawn + late)
    expect partial_list() == late
    expect run_command("report out list")
      == partial_result(withdrawn + late.replace(" (time ran out)", ""))

    write_file("list", "3\n")
    expect run_rescue("--parallel 1 --stop-after 72h") == CommandResult { stdout: withdrawn }
    expect Peers.paths.is_empty()
  })
}

test "once time is up, a story with a copy is still read and reported" {
  with_stories(List.filled(5, story_of(2, comments: 1)), () => {
    Peers.stories[5].wrong_texts[1] = ""
    expect run_rescue().exit_code == 1
    Peers.stories[1].apply(:comment(0))
    Peers.stories[2].apply(:revise(1))
    Peers.stories[3].coauthor_consents = false

    Peers.paths.clear()
    expect run_rescue("--parallel 1 --stop-after 0s") == partial_result("""
      1: complete, 2 chapters, but may be out of date (time ran out)
      2: partial, 1 of 2 chapters, missing 2 (time ran out)
      3: withdrawn, no copy kept
      4: complete, 2 chapters
      5: complete, 2 chapters{blank_caveat(1)}

      """)
    expect Peers.paths == [1, 2, 3, 4, 5].map(story => "stories/{story}") and not has_copy(3)
  })
}

test "the batch that's under way when time is up is finished and saved, and no other begins" {
  with_stories([story_of(40, comments: 1)], () => {
    run = run_until_request(each(2, 17))
    expect run == partial_result(
      "1: partial, 16 of 40 chapters, missing 17-40, comments missing on 1-16 (time ran out)\n"
    )

    // After the batch come its reading of the contents, and the last check of consent.
    expect Peers.paths.size == 1 + 16 + 2 and partial_list() == run.stdout
  })
}

test "that time ran out is only given where there's no other reason" {
  with_stories([story_of(40)], () => {
    Peers.broken.add("stories/1/chapters/2")
    expect run_until_request(2).stdout.ends_with("-40 (chapter 2: the site answered 404)\n")
  })
}

type Cutoffs = List<RequestCount> where it.size <= 4

test "timed rescues fetch each page once, and end with the editions of a plain one" (
  shapes: Shapes,
  cutoffs: Cutoffs,
  at_once: AtOnce,
) {
  with_stories(stories_of(shapes), () => {
    for cutoff in cutoffs {
      run = run_until_request(cutoff + 1, "--parallel {at_once} --patience 0")
      expect run.stdout.lines().size == shapes.size
      for line in run.stdout.lines() {
        expect line.contains("partial") == line.ends_with("(time ran out)")
      }
    }

    expect run_timed("--parallel {at_once} --patience 0").exit_code == 0

    var expected = List<(Text, Int?)>()
    for story, sizes in shapes {
      for chapter, size in sizes {
        path = "stories/{story + 1}/chapters/{chapter + 1}"
        expected.push((path, none))
        for after in 0..size by 2 { expected.push(("{path}/comments", after)) }
      }
    }

    expect Peers.pages.size == expected.size and expected.all(page => Peers.pages.has(page))

    expect run_command(rescue_command("--delay 1ms", archive: "plain")).exit_code == 0
    for story in 1..=shapes.size {
      for name in ["edition.json", "edition.html"] {
        expect read_file("out/stories/{story}/{name}") == read_file("plain/stories/{story}/{name}")
      }
    }
  })
}

// ## Two turns

test "every story's texts come before any comments, and each story prints one line" {
  with_stories([story_of(1, comments: 1), story_of(1), story_of(2, comments: 1)], () => {
    write_file("list", "3\n2\n1\n")
    expect run_timed() == CommandResult {
      stdout: "2: complete, 1 chapter\n3: complete, 2 chapters\n1: complete, 1 chapter\n",
    }

    expect Peers.paths.map(path => copy path.trim_prefix("stories/")) == [
      "3", "3/chapters/1", "3/chapters/2", "3", "2", "2/chapters/1", "2", "1", "1/chapters/1", "1",
      "3", "3/chapters/1/comments", "3/chapters/2/comments", "3", "1", "1/chapters/1/comments", "1",
      "3", "2", "1",
    ]
    expect is_up_to_date(1) and is_up_to_date(2) and is_up_to_date(3)
  })
}

test "no comments are asked for until every story's turn at texts has ended" (
  shapes: Shapes,
  at_once: AtOnce,
) {
  with_stories(stories_of(shapes) + [story_of(20)], () => {
    Peers.delay_ms = 50
    expect run_timed("--parallel {at_once}").exit_code == 0

    first_thread = Peers.paths.find_where(path => path.ends_with("/comments")) else return
    expect Peers.paths[first_thread..].all(path => path.count("/") != 3)

    // The long story's turn takes three readings of its contents.
    expect Peers.paths[..first_thread].count(path => path == "stories/{shapes.size + 1}") == 3
  })
}

test "a second turn that hasn't begun when time is up costs no request" {
  with_stories([story_of(1, comments: 1), story_of(1)], () => {
    expect run_until_request(5) == partial_result(
      "2: complete, 1 chapter\n1: partial, 1 of 1 chapters, comments missing on 1 (time ran out)\n"
    )
    expect Peers.paths[6..] == ["stories/1", "stories/2"] and is_up_to_date(2)
    expect read_file("out/stories/1/partial.html")?.contains("text 1.1") == true
  })
}

test "a second turn begins with the texts that were added or revised meanwhile" {
  with_stories([story_of(2, comments: 1)], () => {
    changes: [Edit] = [:revise(1), :insert(2)]
    Peers.plan = changes.map(change => Planned { after: 4, change })
    expect run_timed() == CommandResult { stdout: "1: complete, 3 chapters\n" }
    expect Peers.paths[4..7] == ["stories/1", "stories/1/chapters/2", "stories/1/chapters/3"]
    expect is_up_to_date(1)
  })
}

test "a story whose contents page or patience ended its fetching gets no second turn" {
  with_stories([story_of(1, comments: 1)], () => {
    reason = if each(false, true) {
      Peers.refusals[3] = FakeResponse { status: 404 }
      "contents: the site answered 404"
    } else {
      Peers.plan = [Planned { after: 1, change: :revise(0) }]
      "the story keeps changing"
    }

    expect run_timed("--patience 0")
      == partial_result("1: partial, 0 of 1 chapters, missing 1 ({reason})\n")
    expect comment_requests().is_empty() and text_requests().size == 1
  })
}

// ## Unlisted stories

test "a timed rescue doesn't spend its time on stories that aren't listed" {
  with_stories(List.filled(20, story_of(1)), () => {
    expect run_rescue().exit_code == 0
    Peers.stories[21] = story_of(2, comments: 3)
    Peers.stories[20].coauthor_consents = false
    write_file("list", "21\n")

    // The listed story takes 10 requests, and time is up while the others are read.
    run = run_until_request(12, options: "")
    expect run.exit_code == 0 and run.stdout.starts_with("21: complete, 2 chapters\n")
    expect run.stdout.lines().size == 21 and not has_copy(20)
  })
}

test "whenever time runs out, unlisted stories are read, but only after every listed one's last turn" (
  shapes: Shapes,
  cutoff: RequestCount,
  at_once: AtOnce,
) {
  with_stories([story_of(1), story_of(1)] + stories_of(shapes), () => {
    write_file("list", "1\n2\n")
    expect run_timed().exit_code == 0
    write_file("list", List.filled_by(shapes.size, index => "{index + 3}\n").join(""))
    run = run_until_request(cutoff + 1, "--parallel {at_once}")

    // All that follows is their own readings, and then any last check of consent.
    unlisted: List<Text> = ["stories/1", "stories/2"]
    first = Peers.paths.find_where(path => unlisted.has(path)) else panic("they're read")
    expect Peers.paths[first..].first_items(2).sorted() == unlisted
    last_check = Peers.paths[first + 2..]
    expect last_check.all(
      path => path.count("/") == 1 and last_check.count(each => each == path) == 1
    )
    expect run.stdout.lines()[shapes.size..].sorted()
      == ["1: complete, 1 chapter", "2: complete, 1 chapter"]
  })
}
