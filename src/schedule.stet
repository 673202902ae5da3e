// The order of a rescue. Each story has a first turn, some have a second, and then comes the last
// check of consent. A story prints its line after its last turn, and again if the check changes it.
import tasks
import ./archive { Archive }
import ./outcome { Outcome }
import ./rescue { AfterFirstTurn }
import ./site { Site }
import ./story { StoryId }
import ./turn { Turn }

// `unlisted` has the archive's other stories, whose one turn only reads their consent. `at_once` is
// how many stories are under way at a time.
pub data Plan {
  listed: Set<StoryId>,
  unlisted: Set<StoryId>,
  first_turn: Turn,
  patience: Int,
  at_once: Int,
}

// Returns how each story ended.
pub fn run(site: Site, archive: Archive, plan: Plan) -> List<Outcome> {
  claim every story in plan.listed { is_reported(story, result) }
  claim every story in plan.unlisted { is_reported(story, result) }

  // No second turn begins until every listed story has had its first.
  claim before give_second_turn(_, _, _) {
    every story in plan.listed { give_first_turn(story: story) returned _ }
  }

  // A timed rescue spends no time on an unlisted story until every listed one's turns have ended.
  claim before give_first_turn(_, _, _, given) {
    if plan.first_turn is not :only and not plan.listed.has(given) {
      every story in plan.listed { has_ended(story) }
    }
  }

  // main.stet has this rule for the whole program. Proving a rescue's share of it here, where the
  // `withdraw` command is out of reach, saves that proof about a minute.
  claim before Archive.withdraw(_, story) {
    Site.contents(story: story) returned :withdrawn
      or Archive.is_withdrawn(story: story) returned true
  }

  (listed, unlisted) = (plan.listed.keys(), plan.unlisted.keys())
  ended = if plan.first_turn.is_timed() {
    give_turns(site, archive, plan, listed) + give_turns(site, archive, plan, unlisted)
  } else {
    give_turns(site, archive, plan, listed + unlisted)
  }

  outcomes =
    tasks.map(ended, max_tasks: plan.at_once, earlier => give_last_check(site, archive, earlier))
  prove every index, ending in outcomes { give_last_check(earlier: ended[index]) returned ending }
  prove every earlier in ended { is_checked(earlier, outcomes) }
  outcomes
}

// Gives these stories all their first turns, and then any second ones.
fn give_turns(site: Site, archive: Archive, plan: Plan, stories: [StoryId]) -> List<Outcome> {
  claim every story in stories {
    any ending in result { has_ended_as(story, ending) }
  }

  firsts = tasks.map(
    stories,
    max_tasks: plan.at_once,
    story => give_first_turn(site, archive, plan, story),
  )
  prove every index, ending in firsts {
    any give_first_turn(_, _, _, story) returned first {
      story == stories[index] and identical(first, ending)
    }
  }

  ended =
    tasks.map(firsts, max_tasks: plan.at_once, first => give_second_turn(site, archive, first))
  prove every index, ending in ended { give_second_turn(first: firsts[index]) returned ending }
  prove every index, story in stories { has_ended_as(story, ended[index]) }
  ended
}

fn give_first_turn(site: Site, archive: Archive, plan: Plan, story: StoryId) -> AfterFirstTurn {
  claim result.outcome.story == story

  first = if plan.listed.has(story) {
    rescue.take_first_turn(site, archive, story, plan.patience, plan.first_turn)
  } else {
    AfterFirstTurn { outcome: rescue.check_unlisted(site, archive, story) }
  }

  if first.for_second_turn is none { Console.print(first.outcome.line()) }
  first
}

// A story that isn't due one keeps the outcome of its first.
fn give_second_turn(site: Site, archive: Archive, first: AfterFirstTurn) -> Outcome {
  progress = first.for_second_turn else return first.outcome
  ending = rescue.take_second_turn(site, archive, first.outcome, progress)
  Console.print(ending.line())
  ending
}

fn give_last_check(site: Site, archive: Archive, earlier: Outcome) -> Outcome {
  ending = rescue.take_last_check(site, archive, earlier)
  if ending != earlier { Console.print(ending.line()) }
  ending
}

// ## How the claims follow a story through those three

spec fn has_ended(story: StoryId) -> Bool {
  any give_first_turn(_, _, _, given) returned first {
    given == story and give_second_turn(first: first) returned _
  }
}

spec fn has_ended_as(story: StoryId, ending: Outcome) -> Bool {
  any give_first_turn(_, _, _, given) returned first {
    given == story and give_second_turn(first: first) returned ending
  }
}

// Whether the outcomes have what came of the story's turns and its last check.
pub spec fn is_reported(story: StoryId, outcomes: [Outcome]) -> Bool {
  any give_first_turn(_, _, _, given) returned first {
    given == story and any give_second_turn(_, _, taken) returned earlier {
      taken == first and is_checked(earlier, outcomes)
    }
  }
}

spec fn is_checked(earlier: Outcome, outcomes: [Outcome]) -> Bool {
  any ending in outcomes { give_last_check(earlier: earlier) returned ending }
}
