// Contents pages that contradict each other. One that only adds chapters is believed, and any other
// is refused.
import json
import server/scenarios { CommandResult, Peers, write_file }
import ../fake_site { Chapter, Edit, Story, story_of }
import ./archive_files {
  edition_of, expect_partial_report, held_file, is_up_to_date, threads_in_edition, remove_held,
  write_held,
}
import ./harness { FakeSite, partial_result, run_rescue, run_timed, text_requests, with_stories }
import ./inputs { EarlyRequest, RequestCount, ThreadSize, stories_of }

with scenarios, Peers = FakeSite {}

// ## Pages that are refused

test "a contents page from the past doesn't bring an old edition back" {
  with_stories([story_of(2)], () => {
    Peers.stories[1].apply(:revise(0))
    expect run_rescue().exit_code == 0
    newest = edition_of(1)

    Peers.stories[1] = story_of(2)
    expect run_rescue().stdout.contains("the page is older") and edition_of(1) == newest
  })
}

test "a contents page that has lost chapters without an edit doesn't shorten the edition" {
  with_stories([story_of(3)], () => {
    expect run_rescue().exit_code == 0
    Peers.stories[1] = story_of(1)
    expect run_rescue() == partial_result(
      "1: complete, 3 chapters, but may be out of date "
        + "(contents: the page has lost or moved a chapter, though its version is the same)\n"
    )

    expect edition_of(1) == story_of(3).chapters

    // If it was the first page that was short, the whole one is still welcome.
    Peers.stories[1] = story_of(4)
    expect run_rescue().exit_code == 0 and is_up_to_date(1)
  })
}

test "a contents page that has moved, revised or lost a chapter without an edit isn't believed" {
  with_stories([story_of(3)], () => {
    expect run_rescue().exit_code == 0
    change: Edit = each(:move(0, 2), :revise(1), :delete(1))
    Peers.stories[1].apply(change)
    if each(false, true) { Peers.stories[1].apply(:insert(1)) }
    Peers.stories[1].version = 1
    expect run_rescue().exit_code == 1 and edition_of(1) == story_of(3).chapters
  })
}

// ## What a short page misfiled

test "a text that a short contents page misfiled is fetched again once a fuller page comes" {
  with_stories([Story { ..story_of(3, comments: 1), unlisted: [2] }], () => {
    expect run_rescue() == CommandResult { stdout: "1: complete, 2 chapters\n" }
    Peers.stories[1].unlisted = []
    _ = run_rescue()

    Peers.stories[1].apply(:insert(3))
    expect run_rescue() == CommandResult { stdout: "1: complete, 4 chapters\n" }
    expect is_up_to_date(1)
    expect text_requests().count(path => path == "stories/1/chapters/1") == 1
  })
}

// For each chapter but the last, how many comments it has and whether it's left out at first.
type Omissions = List<(ThreadSize, Bool)> where 1 <= it.size <= 4

test "whichever chapters were left out, and whenever they're listed, each ends up with its own" (
  omissions: Omissions,
  lists_all_after: RequestCount,
) {
  with_stories([story_of(omissions.size + 1, comments: 25)], () => {
    for index, (size, is_left_out) in omissions {
      Peers.stories[1].chapters[index].comments = size
      if is_left_out { Peers.stories[1].unlisted.push(index + 1) }
    }

    // A run that reads the fuller page keeps no caveat from the shorter one.
    Peers.lists_all_after = lists_all_after
    first = run_rescue("--delay 1ms")
    listed = json.parse(held_file("contents.json") else panic("a listing was read")).at("chapters")
    if listed.items().count() == omissions.size + 1 {
      expect first.exit_code == 0 and is_up_to_date(1)
    }

    Peers.stories[1].unlisted = []
    expect run_rescue("--delay 1ms").exit_code == 0 and is_up_to_date(1)
  })
}

test "whenever a fuller page comes in a timed rescue, each chapter ends up with its own" (
  omissions: Omissions,
  lists_all_after: RequestCount,
) {
  with_stories(stories_of([omissions.map(((size, _)) => size) + [25]]), () => {
    for index, (_, is_left_out) in omissions {
      if is_left_out { Peers.stories[1].unlisted.push(index + 1) }
    }

    Peers.lists_all_after = lists_all_after
    _ = run_timed()
    Peers.stories[1].unlisted = []
    expect run_timed().exit_code == 0 and is_up_to_date(1)
  })
}

test "whatever fails as a fuller page is believed, no misfiled piece outlasts the next edit" {
  with_stories([Story { ..story_of(3, comments: 1), unlisted: [2] }], () => {
    expect run_rescue().exit_code == 0
    names: [Str] = ["contents.json", "text-3.json", "comments-3.json"]
    by_short_page = names.map(name => held_file(name))

    Peers.stories[1].unlisted = []
    run = simulate(() => run_rescue("--delay 1ms"))
    has_begun = names.map(name => held_file(name)) != by_short_page

    Peers.stories[1].apply(:insert(3))
    expect run_rescue().exit_code == 0
    if has_begun or run.exit_code == 0 { expect is_up_to_date(1) }
  })
}

test "a correction that an earlier release began is finished" {
  with_stories([story_of(2)], () => {
    expect run_rescue().exit_code == 0
    listing = held_file("contents.json") else panic("it was rescued")
    write_file("out/stories/1/held/correction.json", "\{\"contents\":{listing},\"misfiled\":[2]\}")
    expect_partial_report("1: partial, 1 of 2 chapters, missing 2\n")
  })
}

test "a report finishes a correction that was cut short, with the comments that it keeps" {
  with_stories([], () => {
    write_file("list", "1\n")
    write_held(1, [("One.", none, []), ("Two.", 9, [9]), ("Two.", 3, [1, 2, 9])])
    fuller = held_file("contents.json") else panic("it was just written")
    write_held(1, [("One.", none, [])])
    remove_held(1, ["text-2", "comments-2"])

    comments = [1, 2].map(id => "\{\"id\":{id},\"author\":\"Cy\",\"text\":\"Comment {id}\"\}")
    kept = `{"thread":{"chapter":3,"comments":[` + comments.join(",") + "]}}"
    write_file(
      "out/stories/1/held/correction.json",
      "\{\"contents\":{fuller},\"misfiled\":[3],\"kept\":[{kept}]\}",
    )

    expect_partial_report(
      "1: partial, 1 of 3 chapters, missing 2-3 "
        + "(comments on chapter 3: the newest weren't rescued)\n"
    )
    expect held_file("comments-3.json") == kept and held_file("correction.json") is none
  })
}

// ## The comments that a shifted chapter keeps

// Rescues three chapters, the last with five comments. Then the author revises the first, the site
// drops comments 1 to 3, and its contents page leaves out the second.
fn rescue_before_a_short_page() {
  Peers.stories[1].chapters[2].comments = 5
  expect run_rescue().exit_code == 0
  Peers.stories[1].apply(:revise(0))
  Peers.stories[1].first_served = 4
  Peers.stories[1].unlisted = [2]
}

test "one short contents page doesn't cost a chapter the comments that an earlier rescue saved" {
  with_stories([story_of(3)], () => {
    rescue_before_a_short_page()
    Peers.lists_all_after = Peers.paths.size + 1
    expect run_rescue(each("", "--stop-after 1h"))
      == CommandResult { stdout: "1: complete, 3 chapters\n" }
    expect is_up_to_date(1)
  })
}

// A story's second version is shown by three contents pages, each with more chapters than the last.
// Each chapter is on them from `listed_from`, and was in the first version unless it `is_new`.
data Fate { comments: FewComments, more_comments: Stage, listed_from: Stage, is_new: Bool }
type Fates = List<Fate> where 1 <= it.size <= 4
type FewComments = Int where 4 <= it <= 7
type Stage = Int where 0 <= it <= 2
type Oldest = Int where 1 <= it <= 4

test "fuller pages take every misfiled comment, and earlier ones only if they add a new chapter" (
  drawn: Fates,
  oldest_served: (Oldest, Oldest),
  lists_all_after: EarlyRequest?,
  is_timed: Bool,
) {
  fates = drawn + [Fate { comments: 4, more_comments: 2, listed_from: 0, is_new: false }]
  with_stories([story_of(fates.size)], () => {
    options = if is_timed { "--delay 1ms --stop-after 1h" } else { "--delay 1ms" }
    var first = List<Chapter>(), second = List<Chapter>()
    for index, fate in fates {
      if not fate.is_new {
        first.push(Chapter { id: index + 1, comments: fate.comments })
      }

      second.push(Chapter { id: index + 1, comments: fate.comments + fate.more_comments })
    }

    Peers.stories[1] = Story { chapters: first, first_served: oldest_served.0 }
    expect run_rescue(options).exit_code == 0

    Peers.stories[1] = Story { chapters: second, version: 2, first_served: oldest_served.1 }
    for stage in 0..3 {
      Peers.stories[1].unlisted =
        second.map(chapter => chapter.id).filter(id => fates[id - 1].listed_from > stage)
      if stage == 1 {
        Peers.lists_all_after = lists_all_after.map(n => Peers.paths.size + 1 + n)
      }

      run = run_rescue(options)
      if stage == 2 { expect run.exit_code == 0 }
    }

    for index, ids in threads_in_edition() {
      fate = fates[index]
      newest = second[index].comments
      expect ids.last() == newest
      if fate.listed_from > 0 { continue }  // It may have passed for deleted.

      is_in_doubt = [1, 2].any(stage => {
        fates[..index].any(other => other.listed_from == stage)
          and fates.any(other => other.listed_from == stage and other.is_new)
      })

      oldest = if fate.is_new or is_in_doubt {
        oldest_served.1
      } else if is_timed or fate.more_comments == 0 {
        oldest_served.0
      } else {
        min(oldest_served.0, oldest_served.1)
      }

      expect ids == List.filled_by(newest - oldest + 1, n => oldest + n)
    }
  })
}

test "whatever fails under a short page or the fuller one, a chapter ends with just its own comments" {
  with_stories([story_of(3)], () => {
    rescue_before_a_short_page()
    Peers.stories[1].chapters[1].comments = 8
    Peers.stories[1].chapters[2].comments = 6

    if each(false, true) {
      _ = simulate(() => run_rescue("--delay 1ms"))
      Peers.stories[1].unlisted = []
    } else {
      expect run_rescue().exit_code == 0
      Peers.stories[1].unlisted = []
      _ = simulate(() => run_rescue("--delay 1ms"))
    }

    expect run_rescue().exit_code == 0
    expect threads_in_edition() == [[], [4, 5, 6, 7, 8], [1, 2, 3, 4, 5, 6]]
  })
}

test "a fragment that a short page made whole with another chapter's comments is a fragment again" {
  with_stories([Story { ..story_of(3, comments: 5), max_served: 2 }], () => {
    expect run_rescue().exit_code == 1
    fragment = held_file("fragment-3.json")
    Peers.stories[1] = Story { ..story_of(3, comments: 5), version: 2, unlisted: [2] }
    expect run_rescue().exit_code == 0 and held_file("fragment-3.json") is none

    Peers.stories[1].unlisted = []
    _ = run_rescue("--stop-after 0s")
    expect held_file("fragment-3.json") == fragment
    expect held_file("comments-3.json") is none and held_file("text-3.json") is none
    expect run_rescue(each("", "--stop-after 1h")).exit_code == 0 and is_up_to_date(1)
  })
}

test "a comment that a volunteer removed isn't brought back by a fuller page, nor another's for it" {
  with_stories([story_of(3)], () => {
    rescue_before_a_short_page()
    expect run_rescue().exit_code == 0
    thread = held_file("comments-3.json") else panic("it was rescued")
    deleted = `{"id":2,"author":"Cy","text":"comment 2 on 3"},`
    write_file("out/stories/1/held/comments-3.json", thread.replace(deleted, ""))

    // The second chapter's comment 2 is now filed under the third.
    Peers.stories[1].first_served = 1
    for index in [1, 2] { Peers.stories[1].chapters[index].comments = 6 }
    expect run_rescue().exit_code == 0

    Peers.stories[1].first_served = 4
    Peers.stories[1].unlisted = []
    expect run_rescue().exit_code == 0 and threads_in_edition()[2] == [1, 3, 4, 5, 6]
  })
}

test "a shifted chapter keeps nothing if the version before left the same chapter out" {
  with_stories([Story { ..story_of(3, comments: 2), unlisted: [2] }], () => {
    expect run_rescue().exit_code == 0
    Peers.stories[1].apply(:revise(0))
    expect run_rescue().exit_code == 0
    Peers.stories[1].unlisted = []
    expect run_rescue().exit_code == 0 and is_up_to_date(1)
  })
}

test "a chapter that's left out for only a part of a timed rescue keeps its comments" {
  with_stories([story_of(3, comments: 5)], () => {
    rescue_before_a_short_page()
    Peers.stories[1].apply(:comment(2))

    // The first turn takes three requests, and ends with a complete edition.
    Peers.lists_all_after = each(1..=4)
    expect run_timed() == CommandResult { stdout: "1: complete, 3 chapters\n" }
    expect is_up_to_date(1)
  })
}
