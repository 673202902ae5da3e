// The rule of --patience: how many of a story's batches may get it no closer to complete.
import ./site { Trouble }

// Where a download stands before a batch. A long thread is one part until its last page has come,
// so its comments are counted too.
pub data Backlog { parts_due: Int, comments_begun: Int }

pub type Patience { max_setbacks: Int, setbacks: Int = 0, last_backlog: Backlog? = none }

pub fn Patience.new(max_setbacks: Int) -> Patience { Patience { max_setbacks } }

// Whether the batch between the two left no fewer parts to fetch, and got no thread any further.
fn is_setback(before: Backlog, after: Backlog) -> Bool {
  after.parts_due >= before.parts_due and after.comments_begun <= before.comments_begun
}

// Judges the batch that has just ended, if any, and fails if it was one setback too many.
pub fn Patience.check(edit self, backlog: Backlog) {
  if @last_backlog is some(before) and is_setback(before, backlog) { @setbacks += 1 }
  @last_backlog = backlog
  if @setbacks > @max_setbacks { fail Trouble { reason: "the story keeps changing" } }
}

// Setbacks count across turns. But the comments that a second turn takes on aren't one.
pub fn Patience.begin_second_turn(edit self) { @last_backlog = none }
