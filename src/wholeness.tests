import ./samples { holding, listing, thread_piece }
import ./story { Comment }

// Each number is the id of a newest comment: the held one, the one that was listed before the
// fetch, the fetched one, and the one that was listed afterward.
fn is_refused(held: Int?, was: Int?, fetched: Int?, now: Int?) -> Bool {
  entry = listing(1, [(10, 1)]).chapters[0]
  comments: List<Comment> = if fetched is some(id) {
    [Comment { id, author: "Cy", text: "" }]
  } else {
    []
  }

  is_cut_short(
    holding(if held is some(id) { [thread_piece(10, [id])] } else { [] }),
    Thread { chapter: entry.id, comments },
    Entry { ..entry, last_comment: was },
    Entry { ..entry, last_comment: now },
  )
}

test is_refused {
  5, 6, none, 6       => true
  5, 6, 5, 6          => true
  none, 5, none, 5    => true
  none, 5, 3, 4       => true
  5, none, none, 6    => true   // One blank listing is no reason to lose what's held.
  none, 5, 5, 6       => false  // The sixth was posted after the fetch.
  none, none, none, 1 => false
  none, 5, 6, 5       => false
  5, 6, 4, 4          => false  // The newest were deleted.
  5, none, none, none => false
}
