// The generated inputs that several subjects' scenes take.
import server/scenarios { Peers }
import ../fake_site { Chapter, Edit, Story }
import ./harness { FakeSite, Planned }

with scenarios, Peers = FakeSite {}

// ## Commands

pub type Verb = rescue | report | index | withdraw
pub type AtOnce = Int where 1 <= it <= 3

// ## Moments, counted in requests

pub type RequestCount = Int where 0 <= it <= 60
pub type EarlyRequest = Int where 0 <= it <= 24

// ## Stories

pub type ThreadSize = Int where 0 <= it <= 60
pub type ThreadSizes = List<ThreadSize> where 1 <= it.size <= 3

// For each story, how many comments each of its chapters has.
pub type Shapes = List<ThreadSizes> where 1 <= it.size <= 3

pub fn stories_of(shapes: [List<ThreadSize>]) -> List<Story> {
  shapes.map(sizes => Story {
    chapters: List.filled_by(sizes.size, index => Chapter {
      id: index + 1,
      comments: sizes[index],
    }),
  })
}

// ## Edits

type Gap = Int where 0 <= it <= 12
pub type Edits = List<(Gap, Edit)> where it.size <= 12

pub fn plan_edits(edits: Edits) {
  var after = 0
  for (gap, change) in edits {
    after += gap
    Peers.plan.push(Planned { after, change })
  }
}
