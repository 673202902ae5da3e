// Decides whether a thread that has stopped coming is its chapter's whole thread. It may not be on
// a site that's being switched off. `was` and `now` are the chapter's entries in the listings from
// before and after the fetch.
import ./alignment { Thread }
import ./holdings { Holdings }
import ./site { Rest }
import ./story { Entry, newest_id }

// Returns none if the thread is whole. One that `carries_on` began after the held comments.
pub fn why_unfinished(
  held: Holdings,
  thread: Thread,
  rest: Rest,
  was: Entry,
  now: Entry,
  carries_on: Bool,
) -> Text? {
  if rest is :failed(trouble) { return trouble.reason }

  // One that carries on has come as far as the held comments, even if it has none of its own.
  so_far = if carries_on { held.merge(thread) } else { thread }
  if is_cut_short(held, so_far, was, now) { return "the site lists newer ones than it gave" }
  if is_switched_off(held, thread, now) {
    return "the site has none now, so the saved ones are kept"
  }

  none
}

// Whether the thread ends too soon. It needn't have a comment that was posted meanwhile, or one
// that has since been deleted.
fn is_cut_short(held: Holdings, thread: Thread, was: Entry, now: Entry) -> Bool {
  // A thread that ends where the site says that it does is always accepted.
  claim if thread.comments.last()?.id == now.last_comment { not result }
  claim if not result { is_safe_to_keep(held, thread, was, now) }

  known = max(was.newest_id(), newest_id(held.comments_on(thread.chapter)))
  newest_id(thread.comments) < min(known, now.newest_id())
}

// Whether the thread falls short of the held comments, on a site that now has none for the chapter.
// That may have begun between two of the thread's pages.
fn is_switched_off(held: Holdings, thread: Thread, now: Entry) -> Bool {
  rescued = held.comments_on(thread.chapter)
  if rescued.is_empty() { return false }

  // A thread that carries on is empty whenever nothing is new, so only its listing can tell. No
  // comment has an id of 0 or less, so a listing that gives one names no comment.
  if thread.comments.is_empty() { return now.newest_id() <= 0 }

  now.last_comment is none and newest_id(thread.comments) < newest_id(rescued)
}

// The thread gets as far as one of the two listings says that it should. And if it ends before the
// held one, the site no longer lists the later comments.
pub spec fn is_safe_to_keep(held: Holdings, thread: Thread, was: Entry, now: Entry) -> Bool {
  held_last = held.threads.get(thread.chapter)?.last()?.id
  reaches(thread, now.last_comment)
    or (reaches(thread, was.last_comment) and reaches(thread, held_last))
}

// The site's comment ids are above 0.
spec fn reaches(thread: Thread, comment: Int?) -> Bool {
  if comment is some(id) and id > 0 {
    any each in thread.comments { each.id >= id }
  } else {
    true
  }
}
