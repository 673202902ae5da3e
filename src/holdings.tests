import ./samples { holding, holding_chapters, listing, text_piece, thread_piece }

fn text_at(position: Position, id: Int, revision: Int) -> Want {
  Want { position, part: :text(ChapterId(id), revision) }
}

fn thread_at(position: Position, id: Int) -> Want {
  Want { position, part: :thread(ChapterId(id)) }
}

test "only a new or revised chapter is wanted, however the others have moved" {
  held = holding_chapters([10, 20, 30])
  expect held.wants(listing(2, [(30, 1), (10, 1)])).is_empty()
  expect held.wants(listing(2, [(5, 1), (10, 1), (20, 2), (30, 1)]))
    == [text_at(1, 5, 1), thread_at(1, 5), text_at(3, 20, 2)]
}

test "a thread is wanted again only when the listing names a newer comment" {
  held = holding([text_piece(10, 1), thread_piece(10, [1, 2])])
  var contents = listing(1, [(10, 1)])
  contents.chapters[0].last_comment = each(2, 1, none)
  expect held.wants(contents).is_empty()

  contents.chapters[0].last_comment = 3
  expect held.wants(contents) == [thread_at(1, 10)]
}

// Each number is the id of a newest comment: the held one, the one that was listed before the
// fetch, the fetched one, and the one that was listed afterward.
fn is_refused(held: Int?, was: Int?, fetched: Int?, now: Int?) -> Bool {
  entry = listing(1, [(10, 1)]).chapters[0]
  comments: List<Comment> = if fetched is some(id) {
    [Comment { id, author: "Cy", text: "" }]
  } else {
    []
  }

  holding(if held is some(id) { [thread_piece(10, [id])] } else { [] }).is_cut_short(
    Thread { chapter: entry.id, comments },
    Entry { ..entry, last_comment: was },
    Entry { ..entry, last_comment: now },
  )
}

test is_refused {
  5, 6, none, 6       => true
  5, 6, 5, 6          => true
  none, 5, none, 5    => true
  none, 5, 3, 4       => true
  5, none, none, 6    => true   // One blank listing is no reason to lose what's held.
  none, 5, 5, 6       => false  // The sixth was posted after the fetch.
  none, none, none, 1 => false
  none, 5, 6, 5       => false
  5, 6, 4, 4          => false  // The newest were deleted.
  5, none, none, none => false
}
