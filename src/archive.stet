// The folder that rescued stories are kept in. README.md shows its layout.
//
// Each file is replaced whole, and means the same whichever others have been saved. So a run may be
// killed between any two saves.
import io
import json { Json }
import ./alignment { Piece }
import ./edition { Edition }
import ./holdings { Holdings }
import ./story { ChapterId, Contents, StoryId }

pub type Archive { root: Path }

// The newest listing that was read of a story, and all that is held of it.
pub data Saved { contents: Contents?, held: Holdings }

// A file can't be read, written or understood.
pub data DiskError { reason: Text }

// Opens the archive in this folder, and makes it if it's new.
pub fn create(root: Path) -> Archive {
  on_disk(() => io.make_folders("{root}/stories"))
  Archive { root }
}

fn on_disk<T>(work: fn() -> T fails io.Error) -> T {
  work() catch e { fail DiskError { reason: e.unquoted() } }
}

fn Archive.folder(self, story: StoryId) -> Path { "{@root}/stories/{Int(story)}" }

fn Archive.held_folder(self, story: StoryId) -> Path { "{@folder(story)}/held" }

const listing_name = "contents.json"

fn text_name(chapter: ChapterId) -> Text { "text-{Int(chapter)}.json" }

fn thread_name(chapter: ChapterId) -> Text { "comments-{Int(chapter)}.json" }

fn is_piece_name(name: Str) -> Bool {
  (name.starts_with("text-") or name.starts_with("comments-")) and name.ends_with(".json")
}

// ## Reading

fn names_in(folder: Path) -> List<Text> {
  on_disk(() => io.list_names(folder) catch io.Error { reason: :missing, .. } { [] })
}

fn read_saved<T: Json + Owned>(file: Path) -> T {
  bytes = on_disk(() => io.read(file))
  json.decode_saved<T>(bytes) catch e { fail DiskError { reason: "{file.text()} is damaged: {e}" } }
}

pub fn Archive.load(self, story: StoryId) -> Saved {
  folder = @held_folder(story)
  var saved = Saved { contents: none, held: Holdings.new() }
  for name in names_in(folder) {
    if name == listing_name { saved.contents = read_saved<Contents>("{folder}/{name}") }
    if is_piece_name(name) { saved.held.add(read_saved<Piece>("{folder}/{name}")) }
  }

  saved
}

// ## Saving

// Every file of a story is written here.
fn Archive.save(self, story: StoryId, file: Path, text: Str) {
  on_disk(() => {
    io.make_folders(@held_folder(story))
    io.save(file, text)
  })
}

pub fn Archive.save_listing(self, story: StoryId, contents: Contents) {
  @save(story, "{@held_folder(story)}/{listing_name}", json.encode(contents))
}

pub fn Archive.save_piece(self, story: StoryId, piece: Piece) {
  name = match piece {
    :text(held) => text_name(held.chapter)
    :thread(held) => thread_name(held.chapter)
  }

  @save(story, "{@held_folder(story)}/{name}", json.encode(piece))
}

// Replaces the story's edition. The chapters that their author has deleted go only now, so that one
// which comes back before the story is complete needn't be fetched again.
pub fn Archive.publish(self, story: StoryId, edition: Edition) {
  @save(story, "{@folder(story)}/edition.json", json.pretty(json.encode(edition)) + "\n")

  var needed = Set<Text>()
  for chapter in edition.chapters {
    needed.add(text_name(chapter.id))
    needed.add(thread_name(chapter.id))
  }

  folder = @held_folder(story)
  for name in names_in(folder) {
    if is_piece_name(name) and not needed.has(name) { on_disk(() => io.remove("{folder}/{name}")) }
  }
}
