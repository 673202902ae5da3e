import html
import ./alignment
import ./samples { holding, holding_chapters, listing, text_piece, thread_piece }
import ./story { ChapterId, StoryId }

// What a reader sees from the heading to the end of the table of contents.
fn front_matter(source: Html) -> List<Text> {
  texts_in(source.text().cut_text("</nav>").0.cut_text("<h1>").1 else panic("each page has an h1"))
}

// What a reader sees after the table of contents.
fn shown(source: Html) -> List<Text> {
  texts_in(source.text().cut_text("</nav>").1 else panic("each page has a nav"))
}

fn texts_in(source: Str) -> List<Text> {
  tokens = html.tokens(source)
  texts =
    tokens.filter_map(token => if token is :text(text) { some(copy text.trim()) } else { none })
  texts.filter(text => not text.is_empty())
}

test "both kinds of page credit every author, and say which kind they are" {
  contents = listing(4, [(20, 1), (10, 1)])
  held = holding_chapters([10, 20])
  whole = edition.assemble(contents, held) else panic("it's all held")
  expect front_matter(complete(whole)) == [
    "The Long Way",
    "by Ann, Bo",
    "A complete edition, of version 4.",
    "Chapter 20",
    "Chapter 10",
  ]
  expect front_matter(partial(contents, holding_chapters([10]))) == [
    "The Long Way",
    "by Ann, Bo",
    "This is a partial rescue. What's missing is marked where it belongs.",
    "Chapter 20",
    "Chapter 10",
  ]
}

test "each comment is credited to its writer, and a reply names whom it answers" {
  comments = [
    Comment { id: 1, author: "Cy", text: "first" },
    Comment { id: 2, author: "Di", text: "second" },
    Comment { id: 3, parent: 1, author: "Ed", text: "reply" },
  ]

  expect texts_in(thread(comments).text())
    == ["3 comments", "Cy", "first", "Ed", "to Cy", "reply", "Di", "second"]
}

test "an edition shows each chapter in order, followed by its own comments" {
  var held = holding_chapters([10, 20])
  held.add(thread_piece(20, [1]))
  whole = edition.assemble(listing(1, [(20, 1), (10, 1)]), held) else panic("it's all held")
  expect shown(complete(whole))
    == ["1. Chapter 20", "text 20.1", "1 comment", "Cy", "on 20", "2. Chapter 10", "text 10.1"]
}

test "a partial rescue marks each gap, and an old revision" {
  held = holding([text_piece(10, 1), thread_piece(10, []), text_piece(99, 1)])
  expect shown(partial(listing(1, [(10, 2), (20, 1)]), held)) == [
    "1. Chapter 10",
    "This is revision 1. Revision 2 wasn't rescued.",
    "text 10.1",
    "2. Chapter 20",
    "This chapter wasn't rescued.",
    "Its comments weren't rescued.",
  ]
}

test "a fragment of a thread is shown, and marked as one" {
  comments = [Comment { id: 1, author: "Cy", text: "first" }]
  fragment = alignment.Thread { chapter: ChapterId(10), comments }
  expect shown(partial(listing(1, [(10, 1)]), holding([text_piece(10, 1), :fragment(fragment)])))
    == [
      "1. Chapter 10",
      "text 10.1",
      "Its later comments weren't rescued.",
      "1 comment",
      "Cy",
      "first",
    ]
}

test "nothing from the site becomes markup" {
  attack = "</title><script>alert(1)</script>"
  chapter = ChapterId(1)
  entry = Entry { id: chapter, revision: 1, title: attack }
  contents = Contents { version: 1, title: attack, authors: [attack], chapters: [entry] }
  comments = List.filled_by(2, i => Comment { id: i + 1, parent: i, author: attack, text: attack })
  held = holding([
    :text(alignment.ChapterText { chapter, revision: 1, text: attack }),
    :thread(alignment.Thread { chapter, comments }),
  ])

  whole = edition.assemble(contents, held) else panic("it's all held")
  expect not complete(whole).text().contains("<script")
  expect not partial(contents, held).text().contains("<script")
}

// ## The front page

fn tag_names(source: Html) -> List<Text> {
  html.tokens(source.text()).filter_map(token => match token {
    :start(tag) => some(copy tag.name)
    :end(name) => some("/{name}")
    :comment(_) => some("!")
    :text(_) => none
  })
}

fn all_text(source: Html) -> Text {
  html.tokens(source.text())
    .map(token => if token is :text(text) { copy text } else { "" })
    .join("")
}

fn card_saying(words: Str) -> Card {
  Card {
    story: StoryId(7),
    title: "A{words}",
    authors: [words, words],
    status: :partial(true),
    opening: "{words}.",
  }
}

fn expect_shown_as_written(words: Str) {
  expect tag_names(front([card_saying(words)])) == tag_names(front([card_saying("plain")]))

  read_back = words.replace("\0", "")  // HTML has no way to write a NUL.
  expect all_text(article(card_saying(words))).trim()
    == "A{read_back}\nby {read_back}, {read_back} · partial · an earlier edition\n{read_back}."
}

test "markup in a title, a name or an opening is shown as written" {
  expect_shown_as_written(
    each(
      "</a></article><script>alert(1)</script>",
      "&amp; &lt &#65;",
      "'\" <!--",
      " two  spaces\n",
      "\0",
    )
  )
}

test "any title, names and opening are shown as written" (words: Text) {
  expect_shown_as_written(words)
}

test "a blank title still gives a link to click" {
  card = Card { ..card_saying("Ann"), title: each("", " ", "\u{a0}") }
  expect texts_in(article(card).text()).first() == "Untitled"
}

test "the front page has the editions' style" { expect front([]).text().contains(style.text()) }

test "taking a story off leaves the page that the others would have had" (
  cards: List<Card>,
  at: u8,
) {
  numbered = List.filled_by(cards.size, index => Card { ..cards[index], story: StoryId(index) })
  story = StoryId(Int(at) % (cards.size + 1))
  others = numbered.filter(card => card.story != story)
  expect front_without(front(numbered).text(), story) == front(others).text().bytes
}

test "neither a longer number nor a forged tag is taken for a story's entry" {
  forger = Card { ..card_saying("</article><article id='story-7'>"), story: StoryId(71) }
  withdrawn = card_saying("</article>")
  expect front_without(front([forger, withdrawn]).text(), StoryId(7))
    == front([forger]).text().bytes
}
