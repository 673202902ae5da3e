// What a story's download may ask for, and until when.
import ./holdings { Want }

// A plain rescue gives each story just one turn. With --stop-after, each has a first turn at its
// texts alone, and may have a second.
pub type Turn = only | first(deadline: MonotonicTime) | second(deadline: MonotonicTime)

pub fn Turn.is_timed(self) -> Bool { self is not :only }

pub fn Turn.is_time_up(self) -> Bool {
  self is :first(deadline) | :second(deadline) and Clock.monotonic() >= deadline
}

// Returns the wants that this turn fetches, in the order that it does.
pub fn Turn.pick(self, wants: [Want]) -> List<Want> {
  // A first turn takes just the texts, and any other takes everything.
  claim every want in result {
    wants.has(want) and (self is not :first(_) or want.part is :text(_, _))
  }

  claim every want in wants {
    result.has(want) or (self is :first(_) and want.part is :thread(_))
  }

  texts = wants.filter(want => want.part is :text(_, _))
  match self {
    :only => wants
    :first(_) => texts
    :second(_) => texts + wants.filter(want => want.part is :thread(_))
  }
}
