// The comments get the ids 1, 2 and so on.
fn with_parents(parents: [Int?]) -> List<Comment> {
  List.filled_by(parents.size, i => Comment { id: i + 1, parent: parents[i], author: "", text: "" })
}

test "replies follow their parents, oldest first" {
  arranged = arrange(with_parents([none, none, 1, 3, 1, 99]))
  expect arranged.map(placed => (placed.index + 1, placed.depth))
    == [(1, 0), (3, 1), (4, 2), (5, 1), (2, 0), (6, 0)]
}

test "every comment is shown once, whatever it claims to answer" (parents: List<Int?>) {
  expect arrange(with_parents(parents)).map(placed => placed.index).sorted()
    == List.filled_by(parents.size, index => index)
}
