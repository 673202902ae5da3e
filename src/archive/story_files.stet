// A story's pages, and the listing, baseline and pieces in its held/.
//
// Each file is replaced whole, so a run may be killed between any two saves. A file means the same
// whichever others have been saved, with two exceptions. A baseline has to be saved before its
// version's listing, since it's made from the listing that this replaces. And a Correction changes
// several files as one.
part of archive

// The newest listing that was read of a story, and all that is held of it.
pub data Saved { contents: Contents?, held: Holdings, baseline: Baseline? = none }

// A fuller listing of the same version, the chapters whose held pieces it puts in doubt, and what
// they keep in place of those. It has a file of its own until it's carried out, so that a run
// that's killed can't do just a part.
data Correction { contents: Contents, misfiled: List<ChapterId>, kept: List<Piece> = [] }

Correction is Json { is_saved = true }

fn Archive.held_folder(self, story: StoryId) -> Path { "{@folder(story)}/held" }

fn Archive.path_of(self, story: StoryId, file: Published) -> Path { file.path_in(@folder(story)) }

const listing_name = "contents.json"
const baseline_name = "baseline.json"
const correction_name = "correction.json"

fn text_name(chapter: ChapterId) -> Text { "text-{Int(chapter)}.json" }

fn thread_name(chapter: ChapterId) -> Text { "comments-{Int(chapter)}.json" }

fn fragment_name(chapter: ChapterId) -> Text { "fragment-{Int(chapter)}.json" }

fn is_piece_name(name: Str) -> Bool {
  ["text-", "comments-", "fragment-"].any(kind => name.starts_with(kind))
    and name.ends_with(".json")
}

// ## Reading

fn read_saved<T: Json + Owned>(file: Path) -> T {
  bytes = on_disk(() => io.read(file))
  json.decode_saved<T>(bytes) catch e { fail DiskError { reason: "{file.text()} is damaged: {e}" } }
}

// Returns every story that has a folder, whether or not it's complete.
pub fn Archive.stories(self) -> List<StoryId> {
  // A removal that was cut short before its sync could look finished, and be undone by a power cut.
  on_disk(() => io.sync("{@root}/stories"))
  names_in("{@root}/stories").filter_map(name => parse_id(name)).sorted_by(story => Int(story))
}

// This first finishes a correction that was cut short, so nothing that's misfiled is ever loaded.
pub fn Archive.load(self, story: StoryId) -> Saved {
  folder = @held_folder(story)
  if names_in(folder).has(correction_name) {
    @finish_correction(story, read_saved<Correction>("{folder}/{correction_name}"))
  }

  var saved = Saved { contents: none, held: Holdings.new() }
  for name in names_in(folder) {
    if name == listing_name { saved.contents = read_saved<Contents>("{folder}/{name}") }
    if name == baseline_name { saved.baseline = read_saved<Baseline>("{folder}/{name}") }
    if is_piece_name(name) { saved.held.add(read_saved<Piece>("{folder}/{name}")) }
  }

  saved
}

pub fn Archive.has_copy(self, story: StoryId) -> Bool { on_disk(() => io.exists(@folder(story))) }

pub fn Archive.has_edition(self, story: StoryId) -> Bool {
  names = names_in(@folder(story))
  names.has(Published.edition_json.file_name) or names.has(Published.edition_page.file_name)
}

// A run that was cut short may have left only edition.json, which isn't a page.
pub fn Archive.has_edition_page(self, story: StoryId) -> Bool {
  on_disk(() => io.stat(@path_of(story, :edition_page))) is some(found) and found.kind is :file
}

// ## Saving

// Every file of a story is written here. Under the lock, a save either ends before a withdrawal
// removes the copy, or sees that withdrawal.
fn Archive.save(self, story: StoryId, file: Path, text: Str) {
  claim before io.save(_, _, _) { last Archive.is_withdrawn(story: story) returned false }
  claim if succeeds {
    any io.save(path, data, _) returned _ { path.bytes == file.bytes and data == text.bytes }
  }

  on_disk(() => {
    _lock = @lock_writes()
    if @is_withdrawn(story) { fail Withdrawn {} }
    io.make_folders(@held_folder(story))
    io.save(file, text)
  })
}

// Whether one of the story's files has been written with this value as its JSON.
spec fn has_saved<T: Json>(story: StoryId, value: T) -> Bool {
  any Archive.save(_, saved, _, text) returned _ { saved == story and json.means(text, value) }
}

pub fn Archive.save_listing(self, story: StoryId, contents: Contents) {
  claim if succeeds { has_saved(story, contents) }

  @save(story, "{@held_folder(story)}/{listing_name}", json.encode(contents))
}

pub fn Archive.save_baseline(self, story: StoryId, baseline: Baseline) {
  @save(story, "{@held_folder(story)}/{baseline_name}", json.encode(baseline))
}

// Saves a listing, and replaces all that's held of the misfiled chapters by `kept`, as one change.
pub fn Archive.correct_listing(
  self,
  story: StoryId,
  contents: Contents,
  misfiled: Set<ChapterId>,
  kept: [Piece],
) {
  // Nothing is removed until the whole correction has been saved.
  claim before Archive.finish_correction(_, corrected, correction) {
    corrected == story
      and has_saved(story, correction)
      and correction.contents == contents
      and correction.misfiled == misfiled.keys()
      and correction.kept == kept
  }

  correction = Correction { contents, misfiled: misfiled.keys(), kept }
  @save(story, "{@held_folder(story)}/{correction_name}", json.encode(correction))
  @finish_correction(story, correction)
}

fn Archive.finish_correction(self, story: StoryId, correction: Correction) {
  // The listing is only saved once every misfiled piece is gone.
  claim before Archive.save_listing(_, kept, listing) {
    kept == story and listing == correction.contents and every chapter in correction.misfiled {
      Archive.remove_held(story: story, name: text_name(chapter)) returned _
        and Archive.remove_held(story: story, name: thread_name(chapter)) returned _
        and Archive.remove_held(story: story, name: fragment_name(chapter)) returned _
    }
  }

  // The correction's own file stays until just what the chapters keep has been saved again.
  claim before Archive.save_piece(_, kept, piece) { kept == story and correction.kept.has(piece) }
  claim before Archive.save_listing(_, _, _) {
    every piece in correction.kept { Archive.save_piece(story: story, piece: piece) returned _ }
  }

  claim if succeeds { Archive.save_listing returned _ }

  for chapter in correction.misfiled {
    @remove_held(story, text_name(chapter))
    @remove_held(story, thread_name(chapter))
    @remove_held(story, fragment_name(chapter))
  }

  for piece in correction.kept { @save_piece(story, piece) }
  @save_listing(story, correction.contents)
  @remove_held(story, correction_name)
}

pub fn Archive.save_piece(self, story: StoryId, piece: Piece) {
  claim if succeeds { has_saved(story, piece) }

  name = match piece {
    :text(held) => text_name(held.chapter)
    :thread(held) => thread_name(held.chapter)
    :fragment(held) => fragment_name(held.chapter)
  }

  @save(story, "{@held_folder(story)}/{name}", json.encode(piece))
}

// Earlier releases could save a thread without some comments of its chapter's fragment. This adds
// them to the thread, since pruning removes the fragment, and returns the story as it's then saved.
pub fn Archive.absorb_fragments(self, story: StoryId, take loaded: Saved) -> Saved {
  has_fragments = names_in(@held_folder(story)).any(name => name.starts_with("fragment-"))
  if has_fragments and @extend_threads(story, loaded.held) { @load(story) } else { loaded }
}

// As `load`, but no thread lacks a comment of its chapter's fragment.
pub fn Archive.load_absorbed(self, story: StoryId) -> Saved {
  @absorb_fragments(story, @load(story))
}

// Saves each thread again that its fragment adds to, and returns whether there were any.
fn Archive.extend_threads(self, story: StoryId, held: Holdings) -> Bool {
  claim before Archive.save_piece(_, kept, piece) {
    kept == story and any chapter, comments in held.fragments {
      held.threads.has(chapter) and held.salvage(Thread { chapter, comments }) == piece
    }
  }

  var has_saved_any = false
  for chapter, comments in held.fragments {
    if held.threads.has(chapter) and held.salvage(Thread { chapter, comments }) is some(piece) {
      @save_piece(story, piece)
      has_saved_any = true
    }
  }

  has_saved_any
}

// An edition of an earlier listing stays, since it's still a coherent one.
pub fn Archive.publish_partial(self, story: StoryId, contents: Contents, held: Holdings) {
  @save(story, @path_of(story, :partial_page), pages.partial(contents, held).text())
}

// Replaces the story's edition.
pub fn Archive.publish(self, story: StoryId, edition: Edition) {
  claim if succeeds { has_saved(story, edition) }

  // The partial page only goes once both forms of the edition are saved.
  claim before io.remove(_, _) { Archive.save.calls.size >= 2 and Archive.save never failed }
  claim if succeeds { Archive.save.calls.size >= 2 and Archive.save never failed }

  @save(story, @path_of(story, :edition_json), json.pretty(json.encode(edition)) + "\n")
  @save(story, @path_of(story, :edition_page), pages.complete(edition).text())
  on_disk(() => io.remove(@path_of(story, :partial_page)))
}

// Removes the held pieces that a published edition has no use for, and returns whether there were
// any. A deleted chapter goes only now, so that one which comes back before the story is complete
// needn't be fetched again.
pub fn Archive.prune(self, story: StoryId, edition: Edition) -> Bool {
  claim before Archive.remove_held(_, _, name) {
    every chapter in edition.chapters {
      name != text_name(chapter.id) and name != thread_name(chapter.id)
    }
  }

  var needed = Set<Text>()
  for chapter in edition.chapters {
    needed.add(text_name(chapter.id))
    needed.add(thread_name(chapter.id))
  }

  var has_removed = false
  for name in names_in(@held_folder(story)) {
    if is_piece_name(name) and not needed.has(name) {
      @remove_held(story, name)
      has_removed = true
    }
  }

  has_removed
}

fn Archive.remove_held(self, story: StoryId, name: Str) {
  on_disk(() => io.remove("{@held_folder(story)}/{name}"))
}
