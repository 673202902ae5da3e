// What the archive's front page says of each story, and in what order.
import printf
import ./holdings { Holdings }
import ./story { Contents, StoryId }

const max_opening_chars = 200

// These are what a blank text is made of.
const line_breaks = ascii_set("\n\r")
const spaces = ascii_set(" \t")

// `has_edition` is whether a partial story has an earlier edition for a reader to open.
pub type Status = complete | partial(has_edition: Bool)

pub fn Status.word(self) -> Str {
  if self is :complete { "complete" } else { "partial" }
}

// One story's entry on the front page.
pub data Card {
  story: StoryId,
  title: Text,
  authors: List<Text>,
  status: Status,
  opening: Text? = none,
}

pub fn Card.line(self) -> Text {
  printf.replace_control_chars(
    "{Int(@story)}: {@title}, by {@authors.join(", ")} ({@status.word()})"
  )
}

// Returns the first line that isn't blank in the first listed chapter, trimmed and cut short.
pub fn opening(contents: Contents, held: Holdings) -> Text? {
  claim if result is some(line) {
    1 <= line.char_count() <= 200
      and held.texts.get(contents.chapters[0].id)?.revision == contents.chapters[0].revision
  }

  first = contents.chapters[0]
  if not held.has_text(first) { return none }

  for line in held.texts[first.id].text.split_in(line_breaks) {
    trimmed = line.trim_chars(spaces)
    if not trimmed.is_empty() { return copy trimmed.first_chars(max_opening_chars) }
  }

  none
}

// Texts compare by their UTF-8 bytes, which is the order of their code points.
pub fn in_order(cards: [Card]) -> List<Card> {
  cards.sorted_by(card => (card.title.lower_ascii(), Int(card.story)))
}
