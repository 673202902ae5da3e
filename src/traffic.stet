// What a rescue has asked of the site so far. That decides which stories get the last check.
import ./story { StoryId }

pub shared port Traffic = Ledger { note_fetch, note_reading, calls_for_last_check }

pub type Ledger {
  has_fetched: Bool = false,        // whether any story's text or comments were asked for
  answering: Set<StoryId> = Set(),  // the stories whose last reading gave a listing
}

pub fn Ledger.new() -> Ledger { Ledger {} }

pub fn Ledger.note_fetch(edit self) { @has_fetched = true }

pub fn Ledger.note_reading(edit self, story: StoryId, gave_listing: Bool) {
  if gave_listing { @answering.add(story) } else { _ = @answering.swap_remove(story) }
}

pub fn Ledger.calls_for_last_check(self, story: StoryId) -> Bool {
  @has_fetched and @answering.has(story)
}
