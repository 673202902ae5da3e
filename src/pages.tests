import html
import ./alignment
import ./samples { holding, holding_chapters, listing, text_piece, thread_piece }
import ./story { ChapterId }

// What a reader sees after the table of contents.
fn shown(source: Html) -> List<Text> {
  tokens = html.tokens(source.text().cut_text("</nav>").1 else panic("each page has a nav"))
  texts =
    tokens.filter_map(token => if token is :text(text) { some(copy text.trim()) } else { none })
  texts.filter(text => not text.is_empty())
}

test "an edition shows each chapter in order, followed by its own comments" {
  var held = holding_chapters([10, 20])
  held.add(thread_piece(20, [1]))
  whole = edition.assemble(listing(1, [(20, 1), (10, 1)]), held) else panic("it's all held")
  expect shown(complete(whole))
    == ["1. Chapter 20", "text 20.1", "1 comment", "Cy", "on 20", "2. Chapter 10", "text 10.1"]
}

test "a partial rescue marks each gap, and an old revision" {
  held = holding([text_piece(10, 1), thread_piece(10, []), text_piece(99, 1)])
  expect shown(partial(listing(1, [(10, 2), (20, 1)]), held)) == [
    "1. Chapter 10",
    "This is revision 1. Revision 2 wasn't rescued.",
    "text 10.1",
    "2. Chapter 20",
    "This chapter wasn't rescued.",
    "Its comments weren't rescued.",
  ]
}

test "nothing from the site becomes markup" {
  attack = "</title><script>alert(1)</script>"
  chapter = ChapterId(1)
  entry = Entry { id: chapter, revision: 1, title: attack }
  contents = Contents { version: 1, title: attack, authors: [attack], chapters: [entry] }
  comments = List.filled_by(2, i => Comment { id: i + 1, parent: i, author: attack, text: attack })
  held = holding([
    :text(alignment.ChapterText { chapter, revision: 1, text: attack }),
    :thread(alignment.Thread { chapter, comments }),
  ])

  whole = edition.assemble(contents, held) else panic("it's all held")
  expect not complete(whole).text().contains("<script")
  expect not partial(contents, held).text().contains("<script")
}
