// An author may edit a story at any time, and its edition still has to match one listing.
import server/scenarios { CommandResult, FakeResponse, Peers, run_command, write_file }
import ../fake_site { Edit, Story, story_of }
import ./archive_files { edition_of, held_file, is_up_to_date, was_listed, write_held }
import ./harness {
  FakeSite, Planned, partial_result, run_rescue, run_timed, run_until_request, text_requests,
  with_stories,
}
import ./inputs { Edits, RequestCount, ThreadSizes, plan_edits, stories_of }

with scenarios, Peers = FakeSite {}

// ## Realigning

test "an insertion costs one batch, and what's held is realigned" {
  with_stories([story_of(40, comments: 1)], () => {
    Peers.plan = [Planned { after: 60, change: :insert(0) }]  // This is in the fourth batch.
    expect run_rescue() == CommandResult { stdout: "1: complete, 41 chapters\n" }
    expect is_up_to_date(1) and text_requests().size == 41 + 8
  })
}

test "a chapter that's inserted and deleted again within a batch misleads nothing" {
  with_stories([story_of(4, comments: 1)], () => {
    Peers.plan = [
      Planned { after: 2, change: :insert(0) },
      Planned { after: 7, change: :delete(0) },
    ]
    expect run_rescue().exit_code == 0 and is_up_to_date(1)
  })
}

test "a position that a deletion has emptied isn't a missing chapter" {
  with_stories([story_of(3)], () => {
    Peers.plan = [Planned { after: 1, change: :delete(0) }]
    expect run_rescue() == CommandResult { stdout: "1: complete, 2 chapters\n" }
    expect is_up_to_date(1)
  })
}

test "a later run fetches only what has changed" {
  with_stories([story_of(6, comments: 1)], () => {
    expect run_rescue().exit_code == 0
    changes: [Edit] = [:delete(0), :move(4, 0), :revise(2), :comment(4)]
    for change in changes { Peers.stories[1].apply(change) }

    Peers.paths.clear()
    expect run_rescue().exit_code == 0 and is_up_to_date(1)
    expect Peers.paths.sorted() == [
      "stories/1", "stories/1", "stories/1", "stories/1/chapters/3",
      "stories/1/chapters/5/comments",
    ]
  })
}

test "batches shrink to fit between a busy author's edits" {
  with_stories([story_of(10)], () => {
    Peers.plan = List.filled_by(100, n => Planned { after: n * 7, change: :move(0, 9) })
    expect run_rescue().exit_code == 0 and was_listed(edition_of(1))
  })
}

test "a thread is rescued even if it takes longer to fetch than the author ever pauses" {
  with_stories([story_of(2)], () => {
    Peers.stories[1].chapters[0].comments = 100
    Peers.plan = List.filled_by(100, n => Planned { after: n * 20, change: :revise(1) })
    expect run_rescue("--patience 3") == CommandResult { stdout: "1: complete, 2 chapters\n" }
    expect was_listed(edition_of(1)) and edition_of(1)?.first()?.comments == 100
  })
}

test "whatever the author does meanwhile, the edition is one that the site listed" (edits: Edits) {
  with_stories([story_of(5, comments: 3)], () => {
    plan_edits(edits)
    expect run_rescue().exit_code == 0 and was_listed(edition_of(1))

    Peers.plan.clear()
    expect run_rescue().exit_code == 0 and is_up_to_date(1)
  })
}

// That's all that an edit can waste, and all that can follow a withdrawal.
test "whatever a story's shape, its contents are read every 16 pages" (
  sizes: ThreadSizes,
  edits: Edits,
) {
  with_stories([story_of(sizes.size)], () => {
    for index, size in sizes { Peers.stories[1].chapters[index].comments = size }
    plan_edits(edits)
    expect run_rescue("--delay 1ms").exit_code == 0 and was_listed(edition_of(1))
    for batch in Peers.paths.split_where(path => path == "stories/1") { expect batch.size <= 16 }

    for chapter in edition_of(1) else panic("it's complete") {
      if sizes.get(chapter.id - 1) is some(size) { expect chapter.comments >= size }
    }
  })
}

test "whatever the author does meanwhile, timed rescues misfile nothing and read consent in time" (
  sizes: ThreadSizes,
  edits: Edits,
  cutoff: RequestCount,
) {
  with_stories(stories_of([sizes]), () => {
    plan_edits(edits)
    _ = run_until_request(cutoff + 1)
    expect edition_of(1) is none or was_listed(edition_of(1))
    for batch in Peers.paths.split_where(path => path == "stories/1") { expect batch.size <= 16 }

    Peers.plan.clear()
    expect run_timed().exit_code == 0 and is_up_to_date(1)
  })
}

// ## A failed page whose chapter is then edited

test "a text that got a 404, and was then revised and fetched, leaves no caveat" {
  with_stories([story_of(20)], () => {
    Peers.refusals[4] = FakeResponse { status: 404 }  // This is chapter 2's text.
    Peers.plan = [Planned { after: 20, change: :revise(1) }]
    expect run_rescue() == CommandResult { stdout: "1: complete, 20 chapters\n" }
    expect is_up_to_date(1) and Peers.paths[3] == "stories/1/chapters/2"
  })
}

test "a failed text is no reason once the second turn has fetched a newer revision" {
  with_stories([story_of(1, comments: 1)], () => {
    Peers.refusals[2] = FakeResponse { status: 404 }
    Peers.plan = [Planned { after: 3, change: :revise(0) }]
    expect run_timed() == CommandResult { stdout: "1: complete, 1 chapter\n" } and is_up_to_date(1)
  })
}

test "whichever page fails, and whatever is edited next, there's a reason just if something lacks" {
  with_stories([story_of(17, comments: 1)], () => {
    // The page is one of the first batch's, and the edit comes in the second batch.
    Peers.refusals[each(2, 3)] = FakeResponse { status: 404 }
    change: Edit = each(:revise(0), :revise(1), :delete(0), :delete(1), :insert(0), :move(0, 9))
    Peers.plan = [Planned { after: 19, change }]

    run = run_rescue(each("", "--stop-after 1h"))
    expect run.stdout.contains("404") != is_up_to_date(1)
    expect (run.exit_code == 0) == is_up_to_date(1)
  })
}

// ## Deleted chapters

test "a deleted chapter's fragment leaves with the next complete edition" {
  with_stories([], () => {
    write_file("list", "1\n")
    write_held(1, [("One.", 1, [1])])
    write_file(
      "out/stories/1/held/fragment-9.json",
      `{"fragment":{"chapter":9,"comments":[{"id":2,"author":"Cy","text":"On a deleted chapter"}]}}`,
    )

    expect run_command("report out list") == CommandResult { stdout: "1: complete, 1 chapter\n" }
    expect held_file("fragment-9.json") is none
  })
}

test "a deleted chapter's files go with a timed rescue's last turn" {
  with_stories([story_of(2)], () => {
    expect run_rescue().exit_code == 0
    changes: [Edit] = [:delete(1), :comment(0)]
    for change in changes { Peers.stories[1].apply(change) }
    expect run_rescue("--stop-after {each("0s", "1h")}").stdout
      .starts_with("1: complete, 1 chapter")
    expect held_file("text-2.json") is none and held_file("comments-2.json") is none
  })
}

// ## Patience

test "a story that never holds still is given up on, and keeps its earlier edition" {
  with_stories([story_of(2)], () => {
    expect run_rescue().exit_code == 0
    Peers.paths.clear()
    Peers.plan = List.filled_by(100, n => Planned { after: n, change: :revise(1) })

    expect run_rescue("--patience 3")
      == partial_result("1: partial, 1 of 2 chapters, missing 2 (the story keeps changing)\n")

    expect Peers.paths.size == 10 and edition_of(1) == story_of(2).chapters
  })
}

// Two edits between any two listings leave every page in doubt.
fn plan_two_revisions_at_each_request(after: Int) {
  Peers.plan = List.filled_by(400, n => Planned { after: after + n / 2, change: :revise(0) })
}

test "a story that stops holding still in the middle of a long thread is given up on" {
  with_stories([Story { ..story_of(1, comments: 1000), comments_per_page: 20 }], () => {
    plan_two_revisions_at_each_request(after: 20)
    expect run_rescue()
      == partial_result("1: partial, 0 of 1 chapters, missing 1 (the story keeps changing)\n")
  })
}

type Patience = Int where 0 <= it <= 5

test "however far a story had got, patience bounds the batches that get it no further" (
  after: RequestCount,
  patience: Patience,
) {
  with_stories([story_of(1, comments: 200)], () => {
    plan_two_revisions_at_each_request(after)
    run = run_rescue("--delay 1ms --patience {patience}")
    expect run.stdout.ends_with("(the story keeps changing)\n")

    // Besides one for each setback, there's the first reading and the last check of consent.
    readings = Peers.paths[after..].count(path => path == "stories/1")
    expect readings <= patience + 1 + 2
  })
}

test "patience counts across both turns" {
  with_stories([story_of(1, comments: 1)], () => {
    // Each turn loses its first batch to a revision.
    Peers.plan = [1, 6].map(after => Planned { after, change: :revise(0) })
    patience = each(1, 2)
    expect run_timed("--patience {patience}").stdout
      == if patience == 1 {
        "1: partial, 0 of 1 chapters, missing 1 (the story keeps changing)\n"
      } else {
        "1: complete, 1 chapter\n"
      }
  })
}
