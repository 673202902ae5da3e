// The volunteers' list: a story's number on each line. A # begins a comment.
import ./story { StoryId, parse_id }

pub data BadLine { number: Int }

// Returns each story once, in the list's order.
pub fn parse(list: Str) -> Set<StoryId> {
  var stories = Set<StoryId>()
  for index, line in list.trim_prefix("\u{feff}").lines() {
    entry = line.cut('#').0.trim()
    if entry.is_empty() { continue }
    stories.add(parse_id(entry) else fail BadLine { number: index + 1 })
  }

  stories
}

test "comments, blank lines and repeats are skipped" {
  expect parse("\u{feff}# Asked in May\r\n12 # Ann's\r\n\r\n  7\r\n012").keys()
    == [StoryId(12), StoryId(7)]
  expect parse("").is_empty()
}

test "a line that isn't one number is refused" {
  line = each("-1", "../7", "7 withdrawn", "1.5", "99999999999999999999")
  expect parse("1\n{line}\n") fails BadLine { number: 2 }
}
