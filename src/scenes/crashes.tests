// Kills, power cuts, and a failing disk or network never spoil what was rescued.
import server/scenarios { Peers, becomes_true, power_loss, run_command, set_peer, start_command }
import ../fake_site { Edit, story_of }
import ./archive_files { edition_of, is_up_to_date, partial_list, was_listed }
import ./harness {
  FakeSite, Planned, partial_result, rescue_command, run_rescue, run_timed, text_requests,
  with_stories,
}

with scenarios, Peers = FakeSite {}

test "after a run is killed, a report gives the list without the site, and a new run resumes" {
  with_stories([story_of(20)], () => {
    expect run_rescue(list: "empty").exit_code == 0
    running = start_command(rescue_command())
    expect becomes_true(1m, () => Peers.paths.size >= 20)
    running.signal(:kill)
    expect running.wait_for_exit(1s) is not none and partial_list() is none

    Peers.paths.clear()
    expected = "1: partial, 8 of 20 chapters, missing 9-20\n"
    expect run_command("report out list") == partial_result(expected)
    expect partial_list() == expected and Peers.paths.is_empty()

    expect run_rescue().exit_code == 0 and is_up_to_date(1) and text_requests().size == 12
  })
}

test "whatever fails, an edition is whole or absent, and the next run finishes it" {
  with_stories([story_of(2, comments: 1)], () => {
    Peers.plan = [Planned { after: 3, change: :insert(0) }]
    run = simulate(() => run_rescue("--delay 1ms"))
    expect edition_of(1) is none or was_listed(edition_of(1))
    if run.exit_code == 0 { expect is_up_to_date(1) }

    expect run_rescue().exit_code == 0
    power_loss()
    expect is_up_to_date(1) and partial_list() == ""
  })
}

test "whatever fails while a story is brought up to date, it has the old edition or the new" {
  with_stories([story_of(2, comments: 1)], () => {
    expect run_rescue().exit_code == 0
    earlier = edition_of(1)
    changes: [Edit] = [:delete(0), :revise(0), :insert(0)]
    for change in changes { Peers.stories[1].apply(change) }

    _ = simulate(() => run_rescue("--delay 1ms"))
    expect edition_of(1) == earlier or is_up_to_date(1)
    expect run_rescue().exit_code == 0 and is_up_to_date(1)
  })
}

test "whatever fails in a timed rescue, an edition is whole or absent, and the next finishes it" {
  with_stories([story_of(2)], () => {
    Peers.stories[1].chapters[0].comments = 34
    run = simulate(() => run_timed())
    expect edition_of(1) is none or is_up_to_date(1)
    if run.exit_code == 0 { expect is_up_to_date(1) }

    expect run_timed().exit_code == 0 and is_up_to_date(1)
  })
}

test "a flaky site never gets a page misfiled" {
  with_stories([story_of(6, comments: 3), story_of(3)], () => {
    Peers.plan = List.filled_by(4, n => Planned { after: 5 + n * 9, change: :insert(1) })
    set_peer("site", :flaky(30))
    _ = simulate(only: [], () => run_rescue("--delay 1ms"))
    expect edition_of(1) is none or was_listed(edition_of(1))

    set_peer("site", :ok)
    Peers.plan.clear()
    expect run_rescue().exit_code == 0 and is_up_to_date(1) and is_up_to_date(2)
  })
}
