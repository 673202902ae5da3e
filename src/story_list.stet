// The volunteers' list: a story's number on each line, which ends at LF, CRLF or CR. A # begins a
// comment.
import ./story { StoryId, parse_id }

pub data BadLine { number: Int }

// Returns each story once, in the list's order.
pub fn parse(list: Str) -> Set<StoryId> {
  var stories = Set<StoryId>()
  with_lf = list.trim_prefix("\u{feff}").replace("\r\n", "\n").replace("\r", "\n")
  for index, line in with_lf.lines() {
    entry = line.cut('#').0.trim()
    if entry.is_empty() { continue }
    stories.add(parse_id(entry) else fail BadLine { number: index + 1 })
  }

  stories
}

test "comments, blank lines and repeats are skipped" {
  expect parse("\u{feff}# Asked in May\r\n12 # Ann's\r\n\r\n  7\r\n012").keys()
    == [StoryId(12), StoryId(7)]
  expect parse("").is_empty()
}

test "a line that isn't one number is refused" {
  line = each("-1", "../7", "7 withdrawn", "1.5", "99999999999999999999")
  expect parse("1\n{line}\n") fails BadLine { number: 2 }
}

table LineEnd | text: Str {
  lf          | "\n"
  crlf        | "\r\n"
  cr          | "\r"
}

data Line { story: u8?, has_comment: Bool, end: LineEnd }

test "however its lines end, a list gives each line's story, and a bad line's number" (
  lines: List<Line>,
) {
  var list = ""
  for line in lines {
    // The space keeps an empty line's LF from joining a CR before it.
    list.add(if line.story is some(number) { "{number}" } else { " " })
    if line.has_comment { list.add("# 1000") }
    list.add(line.end.text)
  }

  stories = lines.filter_map(line => line.story).map(number => StoryId(Int(number)))
  expect parse(list).keys() == Set.of(stories).keys()
  expect parse("{list}seven") fails BadLine { number: lines.size + 1 }
}
