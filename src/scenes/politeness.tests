// The pace of requests, how many are made at once, and retries.
import sim
import server/scenarios { FakeResponse, Peers }
import ../fake_site { story_of }
import ./archive_files { is_up_to_date }
import ./harness { FakeSite, run_rescue, with_stories }

with scenarios, Peers = FakeSite {}

// The most requests that began within any period of this length.
fn busiest(period: Duration) -> Int? {
  Peers.times.map(start => Peers.times.count(time => start <= time < start + period)).max()
}

test "requests are spaced out, across all stories" {
  with_stories([story_of(5), story_of(5), story_of(5)], () => {
    sim.set_max_delay(0ms)
    expect run_rescue("--delay 2s").exit_code == 0
    expect busiest(2s) == 1 and busiest(20s) == 10
  })
}

test "retries keep to the pace too" {
  with_stories([story_of(2), story_of(2)], () => {
    sim.set_max_delay(0ms)
    for number in [1, 3, 4, 7] { Peers.refusals[number] = FakeResponse { status: 500 } }
    expect run_rescue("--delay 10s").exit_code == 0
    expect busiest(10s) == 1 and Peers.paths.size == 14 + 4
  })
}

test "a redirect isn't followed, since it may lead to another position" {
  with_stories([story_of(2)], () => {
    Peers.refusals[2] = FakeResponse {
      status: 302,
      headers: [("location", "/stories/1/chapters/2")],
    }

    expect run_rescue().stdout
      == "1: partial, 1 of 2 chapters, missing 1 (chapter 1: the site answered 302)\n"
  })
}

test "requests run in parallel up to the limit, within a story and across stories" {
  with_stories(List.filled(each(1, 5), story_of(4)), () => {
    Peers.delay_ms = 10_000
    expect run_rescue("--delay 1ms --parallel 3").exit_code == 0
    expect busiest(10s) == 3
  })
}

test "when the site asks for a pause, every story waits" {
  with_stories([story_of(3), story_of(3)], () => {
    Peers.refusals[5] = FakeResponse { status: each(429, 503), headers: [("retry-after", "120")] }
    expect run_rescue().exit_code == 0 and is_up_to_date(1) and is_up_to_date(2)
    expect Peers.times[5] - Peers.times[4] >= 2m
  })
}

test "a request that fails is tried five times, and no more" {
  with_stories([story_of(1)], () => {
    failures = each(4, 5)
    for number in 1..=failures { Peers.refusals[number] = FakeResponse { status: 500 } }
    if failures == 4 {
      expect run_rescue().exit_code == 0
    } else {
      expect run_rescue().exit_code == 1 and Peers.paths.size == 5
    }
  })
}
