// What the archive's front page says of each story, and in what order.
import printf
import ./story { StoryId }

// `has_edition` is whether a partial story has an earlier edition for a reader to open.
pub type Status = complete | partial(has_edition: Bool)

pub fn Status.word(self) -> Str {
  if self is :complete { "complete" } else { "partial" }
}

// One story's entry on the front page.
pub data Card { story: StoryId, title: Text, authors: List<Text>, status: Status }

pub fn Card.line(self) -> Text {
  printf.replace_control_chars(
    "{Int(@story)}: {@title}, by {@authors.join(", ")} ({@status.word()})"
  )
}

// Texts compare by their UTF-8 bytes, which is the order of their code points.
pub fn in_order(cards: [Card]) -> List<Card> {
  cards.sorted_by(card => (card.title.lower_ascii(), Int(card.story)))
}
