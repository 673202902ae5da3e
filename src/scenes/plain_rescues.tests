// Rescues of stories that are left alone.
import server/scenarios { CommandResult, Peers, read_file, write_file }
import ../fake_site { story_of }
import ./archive_files { edition_of, is_up_to_date }
import ./harness { FakeSite, run_rescue, text_requests, with_stories }

with scenarios, Peers = FakeSite {}

test "each listed story is rescued with its comments, and no other is touched" {
  with_stories([story_of(20, comments: 3), story_of(1)], () => {
    Peers.stories[3] = story_of(1)
    run = run_rescue()
    expect run.exit_code == 0
    expect run.stdout.lines().sorted() == ["1: complete, 20 chapters", "2: complete, 1 chapter"]
    expect is_up_to_date(1) and is_up_to_date(2)
    expect text_requests().size == 21 and not Peers.paths.has("stories/3")
  })
}

test "a page that the site can't give leaves the story partial, until a later run gets it" {
  with_stories([story_of(4)], () => {
    Peers.broken = Set.of(["stories/1/chapters/2", "stories/1/chapters/3/comments"])
    run = run_rescue()
    expect run.exit_code == 1 and edition_of(1) is none
    expect run.stdout.starts_with(
      "1: partial, 3 of 4 chapters, missing 2, comments missing on 3 (chapter 2: "
    )
    expect read_file("out/stories/1/partial.html")?.contains("text 4.1") == true

    Peers.broken.clear()
    Peers.paths.clear()
    expect run_rescue() == CommandResult { stdout: "1: complete, 4 chapters\n" }
    expect is_up_to_date(1) and text_requests() == ["stories/1/chapters/2"]
    expect read_file("out/stories/1/edition.html")?.contains("text 2.1") == true
    expect read_file("out/stories/1/partial.html") is none
  })
}

test "a story that has gone from the site keeps its edition" {
  with_stories([story_of(2)], () => {
    expect run_rescue().exit_code == 0
    Peers.broken.add("stories/1")
    run = run_rescue()
    expect run.exit_code == 1 and is_up_to_date(1)
    expect run.stdout.starts_with("1: complete, 2 chapters, but may be out of date (contents: ")
  })
}

test "a story that's taken off the list is kept as it is" {
  with_stories([story_of(2)], () => {
    expect run_rescue().exit_code == 0
    write_file("list", "")
    Peers.stories[1].apply(:insert(0))
    Peers.paths.clear()
    expect run_rescue() == CommandResult { stdout: "1: complete, 2 chapters\n" }
    expect Peers.paths == ["stories/1"]
  })
}
