// How scenes read the archive in out/, and write one without a rescue.
import html
import json { Json }
import server/scenarios { Peers, main_host, read_file, remove_file, run_command, write_file }
import ../fake_site { Chapter, Story }
import ./harness { FakeSite, partial_result }

with scenarios, Peers = FakeSite {}

// ## Editions

// These spell out edition.json as an importer would, and share nothing with the program's types.
data PublishedStory { title: Text, authors: List<Text>, chapters: List<PublishedChapter> }
pub data PublishedComment { id: Int, text: Text }

pub data PublishedChapter {
  id: Int,
  revision: Int,
  title: Text,
  text: Text,
  comments: List<PublishedComment>,
}

PublishedStory is Json

// Reads the chapters of a story's edition, and checks its titles and that both authors are
// credited.
pub fn read_edition(story: Int) -> List<PublishedChapter>? {
  published = json.decode<PublishedStory>(try read_file("out/stories/{story}/edition.json"))
  expect published.title == "The Long Way" and published.authors == ["Ann", "Bo"]
  for chapter in published.chapters { expect chapter.title == "Part {chapter.id}" }
  published.chapters
}

// Returns the chapter as the fake site describes it, and checks that its text and comments are its
// own.
fn checked_chapter(published: PublishedChapter) -> Chapter {
  chapter = Chapter {
    id: published.id,
    revision: published.revision,
    comments: published.comments.size,
  }

  expect published.text == chapter.text()
  for comment in published.comments { expect comment.text == chapter.comment_text(comment.id) }
  chapter
}

// Returns a story's edition, and checks that no thread has a gap.
pub fn edition_of(story: Int) -> List<Chapter>? {
  chapters = try read_edition(story)
  for chapter in chapters {
    for index, comment in chapter.comments { expect comment.id == index + 1 }
  }

  chapters.map(chapter => checked_chapter(chapter))
}

// Returns the ids of each chapter's comments in story 1's edition, for threads that may have gaps.
pub fn threads_in_edition() -> List<List<Int>> {
  chapters = read_edition(1) else panic("it's complete")
  for chapter in chapters { _ = checked_chapter(chapter) }
  chapters.map(chapter => chapter.comments.map(comment => comment.id))
}

pub fn is_up_to_date(story: Int) -> Bool { edition_of(story) == Peers.stories[story].chapters }

fn revisions(chapters: [Chapter]) -> List<(Int, Int)> {
  chapters.map(chapter => (chapter.id, chapter.revision))
}

pub fn was_listed(edition: List<Chapter>?) -> Bool {
  edition is some(chapters)
    and Peers.listings.any(listed => revisions(listed) == revisions(chapters))
}

pub fn shows_comment(page: Str, number: Int) -> Bool {
  read_file("out/stories/1/{page}")?.contains("comment {number} on 1") == true
}

// ## What's held

pub fn held_file(name: Str) -> Text? { read_file("out/stories/1/held/{name}") }

// Writes a story's held/. Each chapter has its text, its listed newest comment and its held ones.
// The texts are at revision 1, whatever is listed.
pub fn write_held(
  story: Int,
  chapters: [(Str, Int?, List<Int>)],
  title: Str = "A Story",
  authors: [Text] = ["Ann"],
  listed_revision: Int = 1,
) {
  folder = "out/stories/{story}/held"
  var entries = List<Text>()
  for index, (text, last_comment, comment_ids) in chapters {
    id = index + 1
    var entry =
      json.object().put("id", id).put("revision", listed_revision).put("title", "Part {id}")
    if last_comment is some(newest) { entry = entry.put("last_comment", newest) }
    entries.push(entry.finish())

    held_text = json.object().put("chapter", id).put("revision", 1).put("text", text).finish()
    write_file("{folder}/text-{id}.json", "\{\"text\":{held_text}\}")
    comments = comment_ids.map(number => {
      json.object().put("id", number).put("author", "Cy").put("text", "Comment {number}").finish()
    })

    thread = json.object().put("chapter", id).raw_list("comments", comments).finish()
    write_file("{folder}/comments-{id}.json", "\{\"thread\":{thread}\}")
  }

  listing = json.object().put("version", 1).put("title", title).put("authors", authors)
  write_file("{folder}/contents.json", listing.raw_list("chapters", entries).finish())
}

// Short for `write_held`, for a story with no comments.
pub fn write_story(
  story: Int,
  title: Str,
  authors: [Text] = ["Ann"],
  texts: [Str] = ["Words."],
  listed_revision: Int = 1,
) {
  write_held(story, texts.map(text => (text, none, [])), title, authors, listed_revision)
}

pub fn write_winter_and_autumn() {
  write_story(2, "Winter", ["Cy"], ["Snow fell.", "It lay."])
  remove_held(2, ["text-2", "comments-2"])
  write_story(7, "Autumn", ["Ann", "Bo"], ["\n  Leaves fell.  \nThen more."])
}

pub const autumn_line = "7: Autumn, by Ann, Bo (complete)\n"
pub const winter_line = "2: Winter, by Cy (partial)\n"

pub fn remove_held(story: Int, names: [Str]) {
  for name in names { remove_file("out/stories/{story}/held/{name}.json") }
}

// ## The list of partial rescues

pub fn partial_list() -> Text? { read_file("out/partial-rescues.txt") }

pub fn expect_partial_report(lines: Str) {
  expect run_command("report out list") == partial_result(lines)
  expect partial_list() == lines
}

// ## The front page

// What a reader sees of one entry, and where its links lead.
pub data FrontEntry { story: Int, text: Text = "", links: List<Text> = [] }

pub fn front_page() -> List<FrontEntry> {
  var entries = List<FrontEntry>()
  for token in html.tokens(read_file("out/index.html") else panic("there's a front page")) {
    if token is :start(tag) and tag.name == "article" {
      story = tag.get("id")?.trim_prefix("story-").to_int() else panic("an entry has its number")
      entries.push(FrontEntry { story })
    }

    edit entry = entries.last() else continue
    if token is :text(text) { entry.text.add(text) }
    if token is :start(tag) and tag.get("href") is some(link) { entry.links.push(link) }
  }

  entries.map(entry => FrontEntry { ..entry, text: entry.text.trim() })
}

pub fn stories_on_front_page() -> List<Int> { front_page().map(entry => entry.story) }

// ## The whole disk

// Whether any file on the disk, even a temporary one, is in the story's folder.
pub fn has_copy(story: Int) -> Bool {
  main_host().edit_disk(disk => disk.files.any((name, _) => name.contains("stories/{story}/")))
}

// Whether any file on the disk, even a temporary one, has these words.
pub fn is_anywhere(words: Str) -> Bool {
  main_host().edit_disk(disk => disk.files.any((_, bytes) => bytes.contains(words)))
}

// Every file and folder on the disk.
pub fn disk_contents() -> (Map<Text, List<u8>>, Set<Text>) {
  main_host().edit_disk(disk => (disk.files, Set.of(disk.folders.keys())))
}
