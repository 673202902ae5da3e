import ./samples { listing, text_piece, thread_piece }

fn steady_ids(before: Contents, after: Contents) -> List<Int?> {
  positions: [Position] = [1, 2, 3]
  positions.map(position => steady_chapter(before, after, position).map(entry => Int(entry.id)))
}

test "one edit puts only the positions that it touched in doubt" {
  before = listing(4, [(10, 1), (20, 1), (30, 1)])
  expect steady_ids(before, before) == [10, 20, 30]
  expect steady_ids(before, listing(5, [(10, 1), (15, 1), (20, 1), (30, 1)])) == [10, none, none]
  expect steady_ids(before, listing(5, [(10, 1), (20, 1)])) == [10, 20, none]
  expect steady_ids(before, listing(5, [(10, 1), (20, 2), (30, 1)])) == [10, none, 30]
  expect steady_ids(before, listing(5, [(30, 1), (20, 1), (10, 1)])) == [none, 20, none]
}

test "listings that look alike prove nothing after two edits, or out of order" {
  chapters = [(10, 1), (20, 1), (30, 1)]
  expect steady_ids(listing(4, chapters), listing(each(6, 3), chapters)) == [none, none, none]
}

test "a page is labeled with its chapter" {
  contents = listing(1, [(10, 1), (20, 7)])
  comment = Comment { id: 3, author: "Cy", text: "on 20" }
  expect identify(contents, contents, 2, :text("text 20.7")) == text_piece(20, 7)
  expect identify(contents, contents, 2, :comments([comment])) == thread_piece(20, [3])
  expect identify(contents, contents, 3, :text("a third")) is none
}
