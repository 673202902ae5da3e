// The copies that people read: one HTML page for each story, which needs no other file, and a
// front page that links to them.
import markup
import ./catalog { Card }
import ./edition { Edition }
import ./holdings { Holdings }
import ./published { Published }
import ./story { Comment, Contents, Entry, Position, StoryId }
import ./threading

const style: Html = embed "style.html"

// Deeper replies line up with these, so that they still fit on the page.
const max_indent = 4

pub fn complete(edition: Edition) -> Html {
  var sections = List<Html>()
  for index, chapter in edition.chapters {
    body: Html = "{prose(chapter.text)}{thread(chapter.comments)}"
    sections.push(section(index + 1, chapter.title, body))
  }

  status: Html = "<p>A complete edition, of version {edition.version}.</p>"
  page(edition.title, edition.authors, status, edition.chapters.map(each => each.title), sections)
}

// Shows all that is held of the listed chapters, and marks each gap.
pub fn partial(contents: Contents, held: Holdings) -> Html {
  var sections = List<Html>()
  for index, entry in contents.chapters {
    body: Html = "{held_text(entry, held)}{held_thread(entry, held)}"
    sections.push(section(index + 1, entry.title, body))
  }

  status = notice("This is a partial rescue. What's missing is marked where it belongs.")
  titles = contents.chapters.map(entry => entry.title)
  page(contents.title, contents.authors, status, titles, sections)
}

fn held_text(entry: Entry, held: Holdings) -> Html {
  chapter = held.texts.get(entry.id) else return notice("This chapter wasn't rescued.")
  if chapter.revision == entry.revision { return prose(chapter.text) }

  warning = notice("This is revision {chapter.revision}. Revision {entry.revision} wasn't rescued.")
  "{warning}{prose(chapter.text)}"
}

fn held_thread(entry: Entry, held: Holdings) -> Html {
  if held.threads.get(entry.id) is some(comments) { return thread(comments) }

  fragment = held.fragments.get(entry.id) else return notice("Its comments weren't rescued.")
  warning = notice("Its later comments weren't rescued.")
  "{warning}{thread(fragment)}"
}

fn page(title: Str, authors: [Text], status: Html, titles: [Text], sections: [Html]) -> Html {
  var links = List<Html>()
  for index, chapter_title in titles {
    links.push("<li><a href='#chapter-{index + 1}'>{chapter_title}</a></li>\n")
  }

  """
    {heading(title)}
    <p>by {authors.join(", ")}</p>
    {status}
    <nav><ol>{links}</ol></nav>
    {sections}
    """
}

fn heading(title: Str) -> Html {
  """
    <!doctype html>
    <meta charset="utf-8">
    <meta name="viewport" content="width=device-width, initial-scale=1">
    <title>{title}</title>
    {style}
    <h1>{title}</h1>
    """
}

fn section(position: Position, title: Str, body: Html) -> Html {
  "<section id='chapter-{position}'>\n<h2>{position}. {title}</h2>\n{body}</section>\n"
}

fn notice(message: Str) -> Html { "<p class='notice'>{message}</p>\n" }

fn prose(text: Str) -> Html { "<div class='text' dir='auto'>{text}</div>\n" }

fn thread(comments: [Comment]) -> Html {
  if comments.is_empty() { return "" }

  var items = List<Html>()
  for placed in threading.arrange(comments) {
    comment = comments[placed.index]
    addressee = if placed.parent is some(parent) { " to {comments[parent].author}" } else { "" }
    items.push("""
      <div class="comment depth-{min(placed.depth, max_indent)}">
      <b>{comment.author}</b>{addressee}{prose(comment.text)}</div>
      """)
  }

  "<details><summary>{comments.size.with_noun("comment", "comments")}</summary>\n{items}</details>\n"
}

// ## The front page

pub fn front(cards: [Card]) -> Html {
  "{heading("Rescued stories")}\n{cards.map(card => article(card))}"
}

fn article(card: Card) -> Html {
  number = Int(card.story)
  file: Published = if card.status is :complete { :edition_page } else { :partial_page }
  title: Html = if card.title.is_blank() { "<i>Untitled</i>" } else { verbatim(card.title) }
  earlier: Html = if card.status is :partial(true) {
    " · <a href='stories/{number}/{Published.edition_page.file_name}'>an earlier edition</a>"
  } else {
    ""
  }

  opening: Html = if card.opening is some(line) { prose(line) } else { "" }

  var credit: Html = "by "
  for index, author in card.authors {
    if index > 0 { credit.add(", ") }
    credit.add(verbatim(author))
  }

  """
    <article id='story-{number}'>
    <h2><a href='stories/{number}/{file.file_name}'>{title}</a></h2>
    <p>{credit} · {card.status.word()}{earlier}</p>
    {opening}</article>

    """
}

// Returns a saved front page as it would be without this story. No title, name or opening can pass
// for an article's tags, since each is escaped.
pub fn front_without(source: [u8], story: StoryId) -> List<u8> {
  (before, some(rest)) =
    source.cut_bytes("<article id='story-{Int(story)}'>") else return copy source
  after = rest.cut_bytes("</article>").1 else return copy before
  concat([before, after.trim_start()])
}

// Keeps the text's spaces, and stops its direction from reordering the words around it.
fn verbatim(text: Str) -> Html { "<bdi class='text'>{text}</bdi>" }
