// What one run remembers about a story between rounds, and between turns.
import ./alignment { Piece, Thread }
import ./edition
import ./holdings { Holdings, Part, Want }
import ./patience { Backlog, Patience }
import ./site { Trouble }
import ./story { ChapterId, Comment, Contents, newest_id }
import ./turn { Turn }

// This counts pages, so a long thread takes several rounds. A larger batch reads the contents less
// often, but loses more to an edit, and is slower to notice a withdrawal.
const max_batch_size = 16

pub const time_ran_out = Trouble { reason: "time ran out" }

pub type Progress {
  // In a timed turn, threads carry on from the held comments, and are saved a round at a time.
  pub readonly turn: Turn,

  // Whether a first turn ran its course, and left comments to fetch.
  needs_second_turn: Bool = false,

  pub readonly batch_size: Int = max_batch_size,
  patience: Patience,

  // Parts that aren't asked for again in this run: those that the site can't give, and threads that
  // were fetched, since readers may never stop commenting.
  pub readonly settled: Set<Part> = Set(),

  // Why each part was given up on, in the order that they were.
  pub readonly troubles: Map<Part, Trouble> = Map(),

  // The comments so far of each thread that has more pages to come.
  pub readonly begun: Map<ChapterId, List<Comment>> = Map(),

  // Texts that an earlier run found blank, until this one has asked for them again.
  blank_texts: Set<Part> = Set(),

  // Threads that have taken more than one round. They stay wanted whatever the listing says, since
  // their new comments would be lost if the site stopped listing them.
  long_threads: Set<ChapterId> = Set(),
}

pub fn Progress.new(turn: Turn, patience: Int) -> Progress {
  Progress { turn, patience: Patience.new(patience) }
}

// ## Turns

// For a turn that has run its course. Only a first turn leaves anything over.
pub fn Progress.end_turn(edit self, left_over: [Want]) {
  @needs_second_turn = not left_over.is_empty()
}

pub fn Progress.has_turn_left(self) -> Bool { @needs_second_turn and not @turn.is_time_up() }

pub fn Progress.begin_second_turn(edit self) {
  :first(deadline) = @turn else panic("only a first turn has a second")
  @turn = :second(deadline)
  @needs_second_turn = false
  @patience.begin_second_turn()
}

// ## What to fetch next

// Returns what's still to be fetched in this run.
pub fn Progress.wants(self, held: Holdings, contents: Contents) -> List<Want> {
  held.wants(contents, @blank_texts, @long_threads).filter(want => not @settled.has(want.part))
}

// Each run asks once more for the texts that are blank as it begins.
pub fn Progress.note_blank_texts(edit self, held: Holdings) {
  if @turn is not :second(_) { @blank_texts = held.blank_texts() }
}

pub fn Progress.note_text_came(edit self, text: Part) { _ = @blank_texts.swap_remove(text) }

// Starts these chapters afresh.
pub fn Progress.forget(edit self, chapters: Set<ChapterId>) {
  claim every part in @settled {
    (old @settled).has(part)
      and not chapters.has(part.chapter())
      and @troubles.has(part) == (old @troubles).has(part)
  }

  @settled.retain(part => not chapters.has(part.chapter()))
  @troubles.retain((part, _) => not chapters.has(part.chapter()))
  @begun.retain((id, _) => not chapters.has(id))
}

// `pages` is how many the last batch could ask for. A small batch can fit between the edits of a
// busy author.
pub fn Progress.resize_batch(edit self, pages: Int, was_edited: Bool) {
  @batch_size = if was_edited { max(pages / 2, 1) } else { min(@batch_size * 2, max_batch_size) }
}

// Fails with Trouble once too many batches have got the story no closer to complete.
pub fn Progress.check_patience(edit self, due: [Want]) {
  comments_begun = @begun.map((_, comments) => comments.size).sum()
  @patience.check(Backlog { parts_due: due.size, comments_begun })
}

// ## Threads

// Returns the id after which the chapter's comments are to be asked for.
pub fn Progress.thread_start(self, chapter: ChapterId, held: Holdings) -> Int {
  if @begun.get(chapter)?.last() is some(newest) { return newest.id }
  if @turn.is_timed() { newest_id(held.comments_on(chapter)) } else { 0 }
}

// The piece, after the comments that earlier rounds fetched of the same chapter.
pub spec fn Progress.joined(self, piece: Piece) -> Piece {
  match piece {
    :text(_) | :fragment(_) => piece
    :thread(thread) =>
      :thread(Thread { ..thread, comments: (@begun.get(thread.chapter) else []) + thread.comments })
  }
}

// Returns the thread so far, given its latest pages. It's no longer set aside.
pub fn Progress.join(edit self, take latest: Thread) -> Thread {
  earlier = @begun.swap_remove(latest.chapter) else []
  Thread { chapter: latest.chapter, comments: earlier + take latest.comments }
}

// For a thread that has more pages to come in a later round.
pub fn Progress.set_aside(edit self, thread: Thread) {
  @long_threads.add(thread.chapter)
  @begun.put(thread.chapter, thread.comments)
}

pub fn Progress.finish_thread(edit self, chapter: ChapterId) { @settled.add(:thread(chapter)) }

// ## What's lacking, and why

// Nothing is given up on silently: each part that's settled has trouble to report, or is held.
pub spec fn Progress.is_honest(self, held: Holdings) -> Bool {
  every part in @settled {
    @troubles.has(part) or (part is :thread(id) and held.threads.has(id))
  }
}

pub fn Progress.give_up(edit self, part: Part, take trouble: Trouble) {
  @settled.add(part)
  @troubles.put(part, trouble)
}

// Trouble doesn't count if its part turns out to be held as the last listing has it, or has
// since been revised or deleted.
fn Progress.first_trouble(self, held: Holdings, contents: Contents) -> Trouble? {
  claim if result is none and @is_honest(held) {
    every entry in contents.chapters {
      every part in @settled {
        if part.is_of(entry) { held.has(part) }
      }
    }
  }

  // A reason is always about a part that the listing still has, and that isn't held as it says.
  claim if result is some(reason) {
    any part, trouble in @troubles {
      trouble == reason
        and any entry in contents.chapters { part.is_of(entry) }
        and not held.has_listed(part, contents)
    }
  }

  for part, trouble in @troubles {
    if not contents.chapters.any(entry => part.is_of(entry)) { continue }
    if not held.has_listed(part, contents) { return trouble }
  }

  none
}

// Fails unless all that the listing names is held. What was never asked for lacks for want of time.
pub fn Progress.check_nothing_lacks(self, held: Holdings, contents: Contents) {
  claim if succeeds and @is_honest(held) {
    every entry in contents.chapters { edition.is_held(entry, held) }
  }

  if @first_trouble(held, contents) is some(trouble) { fail trouble }
  if @wants(held, contents).any(want => not held.has_listed(want.part, contents)) {
    fail time_ran_out
  }
}
