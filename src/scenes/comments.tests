// When a thread counts as whole, and that no rescued comment is lost.
import server/scenarios {
  CommandResult, FakeResponse, Peers, run_command, start_command, wait, write_file,
}
import ../fake_site { Story, story_of }
import ./archive_files {
  PublishedComment, edition_of, held_file, is_up_to_date, partial_list, read_edition, remove_held,
  shows_comment, threads_in_edition,
}
import ./harness {
  FakeSite, Planned, comment_requests, cut_short, partial_result, rescue_command, run_rescue,
  run_timed, run_until_request, with_stories,
}
import ./inputs { ThreadSize }

with scenarios, Peers = FakeSite {}

// ## Threads that break off

test "a thread that ends before its listed comment doesn't replace the one that's held" {
  with_stories([story_of(1, comments: 5)], () => {
    expect run_rescue().exit_code == 0
    Peers.stories[1].apply(:comment(0))
    max_served = each(0, 2, 5)
    Peers.stories[1].max_served = max_served
    expect run_rescue()
      == partial_result("1: complete, 1 chapter, but may be out of date {cut_short}\n")

    expect edition_of(1) == story_of(1, comments: 5).chapters

    Peers.stories[1].max_served = none
    expect run_rescue().exit_code == 0 and is_up_to_date(1)
  })
}

test "a first rescue that gets fewer comments than are listed is partial" {
  with_stories([Story { ..story_of(1, comments: 5), max_served: each(0, 4) }], () => {
    expected = "1: partial, 1 of 1 chapters, comments missing on 1 {cut_short}\n"
    expect run_rescue() == partial_result(expected)
    expect edition_of(1) is none and partial_list() == expected
  })
}

test "one comment that the site lists but never serves doesn't cost a chapter the others" {
  with_stories([Story { ..story_of(1, comments: 5), max_served: 4 }], () => {
    expect run_rescue().exit_code == 1 and edition_of(1) is none
    for number in 1..=4 { expect shows_comment("partial.html", number) }

    // Nor are they lost when the site switches its comments off.
    Peers.stories[1] = story_of(1)
    expect run_rescue().exit_code == 1 and shows_comment("partial.html", 4)
  })
}

type Ending = too_soon | missing_page | garbled_page
type PageCount = Int where 0 <= it <= 20

test "however a thread breaks off, every comment that was ever served is kept" (
  whole: ThreadSize?,
  first: (PageCount, Ending),
  second: (PageCount, Ending),
) {
  with_stories([story_of(1, comments: whole else 0)], () => {
    if whole is not none { expect run_rescue().exit_code == 0 }
    Peers.stories[1].chapters[0].comments = 61

    var served = whole else 0
    for (pages, ending) in [first, second] {
      Peers.stories[1].max_served = 2 * pages
      Peers.stories[1].breaks_with = match ending {
        :too_soon => none
        :missing_page => FakeResponse { status: 404 }
        :garbled_page => FakeResponse { body: `{"comments": [null], "more": false}` }
      }

      served = max(served, 2 * pages)
      expect run_rescue().exit_code == 1 and run_command("report out list").exit_code == 1
      if whole is none {
        expect edition_of(1) is none
        for number in 1..=61 {
          expect shows_comment("partial.html", number) == (number <= served)
        }
      } else {
        expect edition_of(1) == story_of(1, comments: served).chapters
      }
    }

    Peers.stories[1] = story_of(1, comments: 61)
    expect run_rescue().exit_code == 0 and is_up_to_date(1)
  })
}

test "a comment that's posted just after its thread was fetched is left for the next run" {
  with_stories([story_of(1, comments: 1)], () => {
    Peers.plan = [Planned { after: 3, change: :comment(0) }]
    expect run_rescue() == CommandResult { stdout: "1: complete, 1 chapter\n" }
    expect edition_of(1) == story_of(1, comments: 1).chapters
    expect run_rescue().exit_code == 0 and is_up_to_date(1)
  })
}

// ## Comments that the site drops or switches off

test "a site that switches its comments off doesn't empty the threads that are held" {
  with_stories([story_of(2, comments: 5)], () => {
    expect run_rescue().exit_code == 0
    Peers.stories[1] = story_of(2)
    Peers.paths.clear()
    expect run_rescue() == CommandResult { stdout: "1: complete, 2 chapters\n" }
    expect edition_of(1) == story_of(2, comments: 5).chapters and Peers.paths == ["stories/1"]

    // A volunteer who knows that they were really deleted can let them go.
    remove_held(1, ["comments-1", "comments-2"])
    expect run_rescue().exit_code == 0 and is_up_to_date(1)
  })
}

test "a held thread is kept at whatever page of it the site switches its comments off" {
  with_stories([story_of(1, comments: 40)], () => {
    expect run_rescue().exit_code == 0
    Peers.stories[1].apply(:comment(0))
    Peers.paths.clear()
    requests = each(1..=20)
    running = start_command(rescue_command("--delay 10s"))
    while Peers.paths.size < requests { wait(5s) }
    Peers.stories[1] = story_of(1)
    if each(false, true) { Peers.broken.add("stories/1/chapters/1/comments") }

    expect running.wait_for_exit(10m) == 0
    expect edition_of(1) == story_of(1, comments: 40).chapters
  })
}

test "the new comments that came before the site switched its comments off are added" {
  with_stories([story_of(1, comments: 10)], () => {
    expect run_rescue().exit_code == 0
    Peers.stories[1].chapters[0].comments = 100
    Peers.paths.clear()
    running = start_command(rescue_command("--delay 10s"))
    while Peers.paths.size < 1 + 16 { wait(5s) }
    Peers.stories[1] = story_of(1)

    expect running.wait_for_exit(10m) == 0
    expect edition_of(1) == story_of(1, comments: 32).chapters
  })
}

test "rescued comments stay when the site lists and serves only some of them" {
  with_stories([story_of(1, comments: 10)], () => {
    expect run_rescue().exit_code == 0
    (first_served, newest, kept) = each((10, 11, 11), (1, 2, 10))
    Peers.stories[1] = Story { ..story_of(1, comments: newest), first_served }
    expect run_rescue() == CommandResult { stdout: "1: complete, 1 chapter\n" }
    expect edition_of(1) == story_of(1, comments: kept).chapters
  })
}

// In one rescue, the site serves the comments from `first` to `last`, and rewords some.
data Window { first: ThreadSize, last: ThreadSize, reworded: ThreadSize }
type Windows = List<Window> where 1 <= it.size <= 4

test "whichever comments the site has in each rescue, all stay as they were first saved" (
  windows: Windows,
) {
  with_stories([story_of(1)], () => {
    var rescued = Map<Int, Text>()
    for index, window in windows {
      first_served = max(min(window.first, window.last), 1)
      Peers.stories[1] = Story {
        ..story_of(1, comments: window.last),
        first_served,
        reworded: window.reworded,
      }

      has_newer = window.last > (rescued.keys().max() else 0)

      Peers.paths.clear()
      expect run_rescue("--delay 1ms") == CommandResult { stdout: "1: complete, 1 chapter\n" }
      if index == 0 or has_newer {
        for id in first_served..=window.last {
          _ = rescued.get_or_insert(
            id,
            if id <= window.reworded { "[removed]" } else { "comment {id} on 1" },
          )
        }
      } else {
        expect Peers.paths == ["stories/1"]
      }

      comments = rescued.map((id, text) => PublishedComment { id, text })
      expect read_edition(1)?.first()?.comments == comments.sorted_by(comment => comment.id)
    }
  })
}

// ## Files that someone else wrote

test "a fragment's comments stay, even beside a thread that an earlier release saved without them" {
  with_stories([Story { ..story_of(1, comments: 5), max_served: 4 }], () => {
    expect run_rescue().exit_code == 1
    newest = `{"id":5,"author":"Cy","text":"comment 5 on 1"}`
    thread = `{"thread":{"chapter":1,"comments":[` + newest + "]}}"
    write_file("out/stories/1/held/comments-1.json", thread)

    for _ in 0..2 {
      expect run_command("report out list").exit_code == 0 and is_up_to_date(1)
      expect held_file("fragment-1.json") is none
    }
  })
}

test "a comment that a volunteer takes out of its held file stays out" {
  with_stories([story_of(1, comments: 3)], () => {
    expect run_rescue().exit_code == 0
    thread = held_file("comments-1.json") else panic("it was rescued")
    deleted = `{"id":2,"author":"Cy","text":"comment 2 on 1"},`
    write_file("out/stories/1/held/comments-1.json", thread.replace(deleted, ""))
    expect run_command("report out list").exit_code == 0 and not shows_comment("edition.html", 2)

    Peers.stories[1] = Story { ..story_of(1, comments: 4), first_served: 3 }
    expect run_rescue().exit_code == 0
    expect threads_in_edition() == [[1, 3, 4]]
  })
}

// ## In a timed rescue

test "a timed rescue doesn't ask for a thread that the listing says is empty" {
  with_stories([story_of(3)], () => {
    Peers.stories[1].apply(:comment(1))
    expect run_timed() == CommandResult { stdout: "1: complete, 3 chapters\n" }
    expect is_up_to_date(1) and comment_requests() == ["stories/1/chapters/2/comments"]

    Peers.stories[1].apply(:comment(2))
    expect run_timed().exit_code == 0
    expect is_up_to_date(1) and comment_requests() == ["stories/1/chapters/3/comments"]
  })
}

test "a listing that names no comments doesn't empty a thread or complete a fragment" {
  with_stories([story_of(2, comments: 4)], () => {
    Peers.stories[1].max_served = 4
    Peers.stories[1].apply(:comment(0))
    expect run_rescue().exit_code == 1

    Peers.stories[1] = story_of(2)
    expect run_timed().stdout
      == "1: partial, 2 of 2 chapters, comments missing on 1 "
        + "(comments on chapter 1: the site has none now, so the saved ones are kept)\n"
    expect shows_comment("partial.html", 4)
    expect held_file("comments-2.json")?.contains("comment 4 on 2") == true
  })
}

test "one new comment on a long thread costs a timed rescue one page, and a plain one all" {
  with_stories([Story { ..story_of(1, comments: 500), comments_per_page: 50 }], () => {
    expect run_timed().exit_code == 0 and comment_requests().size == 10
    Peers.stories[1].apply(:comment(0))
    expect run_timed().exit_code == 0 and comment_requests().size == 1 and is_up_to_date(1)

    Peers.stories[1].apply(:comment(0))
    Peers.paths.clear()
    expect run_rescue().exit_code == 0 and comment_requests().size == 11 and is_up_to_date(1)
  })
}

test "part of a thread is saved when time is up, and the next timed rescue carries on from it" {
  with_stories([story_of(1)], () => {
    expect run_timed().exit_code == 0
    was_whole = each(false, true)
    if not was_whole { remove_held(1, ["comments-1"]) }
    Peers.stories[1].chapters[0].comments = 40

    state = if was_whole {
      "complete, 1 chapter, but may be out of date"
    } else {
      "partial, 1 of 1 chapters, comments missing on 1"
    }

    expect run_until_request(5) == partial_result("1: {state} (time ran out)\n")
    page = if was_whole { "edition.html" } else { "partial.html" }
    expect shows_comment(page, 32) and not shows_comment(page, 33)

    expect run_timed() == CommandResult { stdout: "1: complete, 1 chapter\n" }
    expect comment_requests().size == 4 and is_up_to_date(1)
  })
}

test "a timed rescue keeps the batches of a thread that came before the site closed" {
  with_stories([story_of(1, comments: 100)], () => {
    for number in 25..50 { Peers.refusals[number] = FakeResponse { status: 404 } }
    expect run_timed().stdout
      == "1: partial, 1 of 1 chapters, comments missing on 1 (contents: the site answered 404)\n"
    expect shows_comment("partial.html", 32)
  })
}

test "a fragment with nothing after it is whole once the listing names nothing newer" {
  with_stories([Story { ..story_of(1, comments: 5), max_served: 4 }], () => {
    expected = partial_result("1: partial, 1 of 1 chapters, comments missing on 1 {cut_short}\n")
    for _ in 0..2 { expect run_timed() == expected }

    newest = each(3, 4)
    Peers.stories[1].chapters[0].comments = newest
    expect run_timed() == CommandResult { stdout: "1: complete, 1 chapter\n" }
    expect comment_requests().size == 1 and edition_of(1) == story_of(1, comments: 4).chapters
  })
}

test "a timed rescue doesn't seek older comments that the site had hidden" {
  with_stories([Story { ..story_of(1, comments: 4), first_served: 3 }], () => {
    expect run_timed().exit_code == 0
    Peers.stories[1] = story_of(1, comments: 5)
    expect run_timed().exit_code == 0 and threads_in_edition() == [[3, 4, 5]]
  })
}
