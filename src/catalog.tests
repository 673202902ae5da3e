fn card_of(story: Int, title: Str) -> Card {
  Card { story: StoryId(story), title, authors: ["Ann", "Bo"], status: :complete }
}

test "a card is printed on one line, whatever its title holds" {
  expect card_of(7, "Two\nlines\u{1b}").line()
    == "7: Two\u{fffd}lines\u{fffd}, by Ann, Bo (complete)"
}

test "only A to Z are taken as lower case, and the rest go by code point" {
  titles: [Str] = ["", " z", "[", "a", "B", "z", "É", "à", "é", "\u{ff5e}", "\u{1f600}"]
  cards = List.filled_by(titles.size, index => card_of(100 - index, titles[index]))
  expect in_order(cards.reversed()) == cards
}

fn code_points_in_lower_case(title: Str) -> List<Int> {
  title.char_list().map(letter => Int(letter) + (if letter is 'A'..='Z' { 32 } else { 0 }))
}

test "any cards are put in order of title, and then of number" (cards: List<Card>) {
  sorted = in_order(cards)
  expect sorted.size == cards.size and cards.all(card => sorted.has(card))
  expect sorted.map(card => (code_points_in_lower_case(card.title), Int(card.story))).is_sorted()
}
