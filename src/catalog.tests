import ./alignment { ChapterText }
import ./samples { holding, listing, text_piece }
import ./story { ChapterId }

fn card_of(story: Int, title: Str) -> Card {
  Card { story: StoryId(story), title, authors: ["Ann", "Bo"], status: :complete }
}

test "a card is printed on one line, whatever its title holds" {
  expect card_of(7, "Two\nlines\u{1b}").line()
    == "7: Two\u{fffd}lines\u{fffd}, by Ann, Bo (complete)"
}

test "only A to Z are taken as lower case, and the rest go by code point" {
  titles: [Str] = ["", " z", "[", "a", "B", "z", "É", "à", "é", "\u{ff5e}", "\u{1f600}"]
  cards = List.filled_by(titles.size, index => card_of(100 - index, titles[index]))
  expect in_order(cards.reversed()) == cards
}

fn code_points_in_lower_case(title: Str) -> List<Int> {
  title.char_list().map(letter => Int(letter) + (if letter is 'A'..='Z' { 32 } else { 0 }))
}

test "any cards are put in order of title, and then of number" (cards: List<Card>) {
  sorted = in_order(cards)
  expect sorted.size == cards.size and cards.all(card => sorted.has(card))
  expect sorted.map(card => (code_points_in_lower_case(card.title), Int(card.story))).is_sorted()
}

fn opening_of(text: Str) -> Text? {
  held = holding([:text(ChapterText { chapter: ChapterId(10), revision: 1, text })])
  opening(listing(1, [(10, 1)]), held)
}

test opening_of {
  "\n  Leaves fell.  \nThen more." => "Leaves fell."
  " \t\r\n\r\n\tOne  two\r\nThree" => "One  two"
  "\rOne\rTwo"                     => "One"
  "\u{a0}\nOne"                    => "\u{a0}"
  " \t\r\n"                        => none
  ""                               => none
}

test "an opening is cut to 200 characters, and not bytes, after it's trimmed" {
  letter = each("a", "é", "\u{1f600}")
  size = each(199, 200, 201)
  expect opening_of("   {letter.repeat(size)} ") == letter.repeat(min(size, 200))
}

test "an opening comes only from the first listed chapter, at its listed revision" {
  held = holding([text_piece(10, 1), text_piece(20, 2)])
  expect opening(listing(1, [(20, 2), (10, 1)]), held) == "text 20.2"
  expect opening(listing(1, [(each(20, 30), each(1, 3)), (10, 1)]), held) is none

  blank = ChapterText { chapter: ChapterId(20), revision: 1, text: "\n" }
  expect opening(listing(1, [(20, 1), (10, 1)]), holding([text_piece(10, 1), :text(blank)])) is none
}
