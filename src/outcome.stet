// How a story's rescue ended, and how that's told to the volunteer.
import printf
import ./story { Position, StoryId }

// `trouble` is why the site couldn't bring the story up to date, and `blank` is its first chapter
// whose text is blank.
pub data Outcome { story: StoryId, state: State, trouble: Text? = none, blank: Position? = none }

// `missing` has the chapters whose text isn't held at the listed revision, and `comments_missing`
// has those of the others whose thread has never come whole.
pub type State =
  | complete(chapters: Int)
  | partial(chapters: Int, missing: List<Position>, comments_missing: List<Position>)
  | not_started
  | earlier_edition  // no listing is saved, but an edition is
  | withdrawn
  | link_left(reason: Text)  // it's withdrawn, but a link may still lead to a copy
  | disk_failed(reason: Text)

fn Outcome.has_caveat(self) -> Bool { @trouble is not none or @blank is not none }

pub fn Outcome.exit_code(self) -> u8 {
  claim (result == 0)
    == (@state is :complete(_) | :withdrawn and @trouble is none and @blank is none)

  match @state {
    :complete(_) | :withdrawn => if @has_caveat() { 1 } else { 0 }
    :partial(_, _, _) | :not_started | :earlier_edition => 1
    :link_left(_) | :disk_failed(_) => 3
  }
}

// Whether the story belongs on the list of partial rescues.
pub fn Outcome.is_unfinished(self) -> Bool { @state is not :complete(_) | :withdrawn }

pub fn is_line_about(line: Str, story: StoryId) -> Bool { line.starts_with("{Int(story)}: ") }

pub fn Outcome.line(self) -> Text {
  state = match @state {
    :complete(chapters) => {
      caveat = if @has_caveat() { ", but may be out of date" } else { "" }
      "complete, {chapters.with_noun("chapter", "chapters")}{caveat}"
    }
    :partial(chapters, missing, comments_missing) => {
      gaps = gap("missing", missing) + gap("comments missing on", comments_missing)
      "partial, {chapters - missing.size} of {chapters} chapters{gaps}"
    }
    :not_started => "partial, nothing rescued"
    :earlier_edition => "partial, an earlier edition is kept"
    :withdrawn => "withdrawn, no copy kept"
    :link_left(reason) | :disk_failed(reason) => "failed, {reason}"
  }

  why = if @trouble is some(reason) { " ({reason})" } else { "" }
  blank = if @blank is some(position) { " (chapter {position}: the text is blank)" } else { "" }
  printf.replace_control_chars("{Int(@story)}: {state}{why}{blank}")
}

pub fn lines(outcomes: [Outcome]) -> Text { outcomes.map(each => "{each.line()}\n").join("") }

fn gap(label: Str, positions: [Position]) -> Text {
  if positions.is_empty() { "" } else { ", {label} {ranges(positions)}" }
}

// Writes rising positions as in "2-4, 7".
fn ranges(positions: [Position]) -> Text {
  var runs = List<(Position, Position)>()
  for position in positions {
    if edit runs.last() is some(run) and run.1 == position - 1 {
      run.1 = position
    } else {
      runs.push((position, position))
    }
  }

  runs.map(((first, last)) => if first == last { "{first}" } else { "{first}-{last}" }).join(", ")
}

expect ranges([2, 3, 4, 7, 9, 10]) == "2-4, 7, 9-10"
