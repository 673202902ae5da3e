// Puts a chapter's comments in reading order, with each reply under the comment that it answers.
import ./story { Comment }

// `index` and `parent` are positions in the list of comments.
pub data Placed { index: Size, parent: Size?, depth: Size }

// A reply whose parent is gone, or doesn't come before it, starts a thread of its own.
pub fn arrange(comments: [Comment]) -> List<Placed> {
  var index_of = Map<Int, Size>(), replies = List.filled(comments.size, List<Size>())
  var pending = List<Placed>()
  for index, comment in comments {
    if comment.parent is some(id) and index_of.get(id) is some(parent) {
      replies[parent].push(index)
    } else {
      pending.push(Placed { index, parent: none, depth: 0 })
    }

    index_of[comment.id] = index
  }

  // This doesn't recurse, since the site's readers decide how deep a thread goes.
  var arranged = List<Placed>()
  pending.reverse()
  while pending.pop() is some(placed) {
    arranged.push(placed)
    for index in reverse replies[placed.index] {
      pending.push(Placed { index, parent: placed.index, depth: placed.depth + 1 })
    }
  }

  arranged
}
