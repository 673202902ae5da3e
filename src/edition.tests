import ./samples { holding, holding_chapters, listing, text_piece, thread_piece }

test "chapters come in the listing's order, each with its own comments" {
  var held = holding_chapters([10, 20, 30])
  held.add(thread_piece(10, [1, 2]))
  held.add(thread_piece(20, [3]))

  edition = assemble(listing(9, [(30, 1), (10, 1)]), held) else panic("it's all held")
  expect edition.chapters.map(chapter => chapter.text) == ["text 30.1", "text 10.1"]
  expect edition.chapters[0].comments.is_empty()
  expect edition.chapters[1].comments.map(comment => comment.text) == ["on 10", "on 10"]
}

test "a story isn't complete without every chapter, at its revision and with its comments" {
  contents = listing(1, [(10, 2)])
  expect assemble(contents, holding([text_piece(10, 2), thread_piece(10, [])])) is not none
  expect assemble(contents, holding([text_piece(10, 2)])) is none
  expect assemble(contents, holding([thread_piece(10, [])])) is none
  expect assemble(contents, holding([text_piece(10, each(1, 3)), thread_piece(10, [])])) is none
}
