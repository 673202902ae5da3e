import ./samples { holding, holding_chapters, listing, text_piece, thread_piece }

fn text_at(position: Position, id: Int, revision: Int) -> Want {
  Want { position, part: :text(ChapterId(id), revision) }
}

fn thread_at(position: Position, id: Int) -> Want {
  Want { position, part: :thread(ChapterId(id)) }
}

test "only a new or revised chapter is wanted, however the others have moved" {
  held = holding_chapters([10, 20, 30])
  expect held.wants(listing(2, [(30, 1), (10, 1)])).is_empty()
  expect held.wants(listing(2, [(5, 1), (10, 1), (20, 2), (30, 1)]))
    == [text_at(1, 5, 1), thread_at(1, 5), text_at(3, 20, 2)]
}

test "a thread is wanted again only when the listing names a newer comment" {
  held = holding([text_piece(10, 1), thread_piece(10, [1, 2])])
  var contents = listing(1, [(10, 1)])
  contents.chapters[0].last_comment = each(2, 1, none)
  expect held.wants(contents).is_empty()

  contents.chapters[0].last_comment = 3
  expect held.wants(contents) == [thread_at(1, 10)]
}
