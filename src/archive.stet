// The folder that rescued stories are kept in. README.md shows its layout.
//
// Each file is replaced whole, and means the same whichever others have been saved. So a run may be
// killed between any two saves. The one change that takes several files is a Correction.
import file_changes
import io
import json { Json }
import system
import ./alignment { Piece, Thread }
import ./baseline { Baseline }
import ./catalog { Card }
import ./edition { Edition }
import ./holdings { Holdings }
import ./outcome { Outcome, is_line_about }
import ./pages
import ./removal
import ./story { ChapterId, Contents, StoryId, Withdrawn, parse_id }

pub type Archive { root: Path }

// The newest listing that was read of a story, and all that is held of it.
pub data Saved { contents: Contents?, held: Holdings, baseline: Baseline? = none }

// A fuller listing of the same version, the chapters whose held pieces it puts in doubt, and what
// they keep in place of those. It has a file of its own until it's carried out, so that a run
// that's killed can't do just a part.
data Correction { contents: Contents, misfiled: List<ChapterId>, kept: List<Piece> = [] }

Correction is Json { is_saved = true }

// A file can't be read, written or understood.
pub data DiskError { reason: Text }

// A withdrawal has done all else, but the story's folder is or has a link, which may lead to a
// copy.
pub data LinkLeft { reason: Text }

// Makes whichever of an archive's folders are missing.
fn create(root: Path) -> Archive {
  on_disk(() => {
    io.make_folders("{root}/withdrawn")
    io.make_folders("{root}/stories")
  })

  Archive { root }
}

// Returns none if there's no archive here, so that a mistyped name costs nobody their files.
pub fn open(root: Path) -> Archive? {
  claim if succeeds and result is none { io.make_folders never called }

  if is_archive(root) { create(root) } else { none }
}

// As `open`, but it begins a new archive in a folder that has no stories of anyone else's.
pub fn open_or_create(root: Path) -> Archive? {
  claim if succeeds and result is none { io.make_folders never called }

  stories: Path = "{root}/stories"
  is_new =
    not on_disk(() => io.exists(stories)) or (is_folder(stories) and names_in(stories).is_empty())
  if is_new { create(root) } else { open(root) }
}

// An archive may lack withdrawn/, since some ways of copying one drop empty folders.
fn is_archive(root: Path) -> Bool {
  if not is_folder("{root}/stories") { return false }
  if is_folder("{root}/withdrawn") { return true }

  for name in names_in("{root}/stories") {
    if parse_id(name) is none { continue }
    if kind_inside(root, "stories/{name}/held") is :folder { return true }
    if kind_inside(root, "stories/{name}/edition.json") is :file { return true }
  }

  false
}

fn is_folder(path: Path) -> Bool { on_disk(() => io.stat(path))?.kind is :folder }

// Returns none if nothing is there, or the way to it is barred, as by a link that leaves the root.
fn kind_inside(root: Path, name: Str) -> system.FileKind? {
  path = try root.inside(name)
  on_disk(() => io.stat(path) catch io.Error { reason: :denied | :invalid, .. } { none })?.kind
}

fn on_disk<T, E>(work: fn() -> T fails E | io.Error) -> T {
  work() catch io.Error(e) { fail DiskError { reason: e.unquoted() } }
}

fn Archive.folder(self, story: StoryId) -> Path { "{@root}/stories/{Int(story)}" }

fn Archive.held_folder(self, story: StoryId) -> Path { "{@folder(story)}/held" }

fn Archive.withdrawal_file(self, story: StoryId) -> Path { "{@root}/withdrawn/{Int(story)}" }

const listing_name = "contents.json"
const baseline_name = "baseline.json"
const correction_name = "correction.json"

fn text_name(chapter: ChapterId) -> Text { "text-{Int(chapter)}.json" }

fn thread_name(chapter: ChapterId) -> Text { "comments-{Int(chapter)}.json" }

fn fragment_name(chapter: ChapterId) -> Text { "fragment-{Int(chapter)}.json" }

fn is_piece_name(name: Str) -> Bool {
  ["text-", "comments-", "fragment-"].any(kind => name.starts_with(kind))
    and name.ends_with(".json")
}

fn names_in(folder: Path) -> List<Text> {
  on_disk(() => io.list_names(folder) catch io.Error { reason: :missing, .. } { [] })
}

// ## The two locks

// Keeps other runs out until the result is dropped, or returns none if one is under way. Two at
// once would double the load on the site, and could replace a listing with an older one. A
// withdrawal doesn't need this, and so needn't wait for a run to end.
pub fn Archive.reserve(self) -> io.Lock? {
  on_disk(() => io.lock("{@root}/stories/", 0s) catch io.Error { reason: :busy, .. } { none })
}

// Waits until no other command is writing, and keeps them waiting until the result is dropped. It's
// held for one write at a time, so that a withdrawal can't come between a check for one and the
// write that relies on that check.
fn Archive.lock_writes(self) -> io.Lock { io.lock("{@root}/") }

// ## Reading

fn read_saved<T: Json + Owned>(file: Path) -> T {
  bytes = on_disk(() => io.read(file))
  json.decode_saved<T>(bytes) catch e { fail DiskError { reason: "{file.text()} is damaged: {e}" } }
}

// Returns every story that has a folder, whether or not it's complete.
pub fn Archive.stories(self) -> List<StoryId> {
  // A removal that was cut short before its sync could look finished, and be undone by a power cut.
  on_disk(() => io.sync("{@root}/stories"))
  names_in("{@root}/stories").filter_map(name => parse_id(name)).sorted_by(story => Int(story))
}

// This first finishes a correction that was cut short, so nothing that's misfiled is ever loaded.
pub fn Archive.load(self, story: StoryId) -> Saved {
  folder = @held_folder(story)
  if names_in(folder).has(correction_name) {
    @finish_correction(story, read_saved<Correction>("{folder}/{correction_name}"))
  }

  var saved = Saved { contents: none, held: Holdings.new() }
  for name in names_in(folder) {
    if name == listing_name { saved.contents = read_saved<Contents>("{folder}/{name}") }
    if name == baseline_name { saved.baseline = read_saved<Baseline>("{folder}/{name}") }
    if is_piece_name(name) { saved.held.add(read_saved<Piece>("{folder}/{name}")) }
  }

  saved
}

pub fn Archive.has_edition(self, story: StoryId) -> Bool {
  names_in(@folder(story)).any(name => name == "edition.json" or name == "edition.html")
}

// A run that was cut short may have left only edition.json, which isn't a page.
pub fn Archive.has_edition_page(self, story: StoryId) -> Bool {
  on_disk(() => io.stat("{@folder(story)}/edition.html")) is some(found) and found.kind is :file
}

// ## Saving

// Every file of a story is written here. Under the lock, a save either ends before a withdrawal
// removes the copy, or sees that withdrawal.
fn Archive.save(self, story: StoryId, file: Path, text: Str) {
  claim before io.save(_, _, _) { last Archive.is_withdrawn(story: story) returned false }
  claim if succeeds {
    any io.save(path, data, _) returned _ { path.bytes == file.bytes and data == text.bytes }
  }

  on_disk(() => {
    _lock = @lock_writes()
    if @is_withdrawn(story) { fail Withdrawn {} }
    io.make_folders(@held_folder(story))
    io.save(file, text)
  })
}

// Whether one of the story's files has been written with this value as its JSON.
spec fn has_saved<T: Json>(story: StoryId, value: T) -> Bool {
  any Archive.save(_, saved, _, text) returned _ { saved == story and json.means(text, value) }
}

pub fn Archive.save_listing(self, story: StoryId, contents: Contents) {
  claim if succeeds { has_saved(story, contents) }

  @save(story, "{@held_folder(story)}/{listing_name}", json.encode(contents))
}

pub fn Archive.save_baseline(self, story: StoryId, baseline: Baseline) {
  @save(story, "{@held_folder(story)}/{baseline_name}", json.encode(baseline))
}

// Saves a listing, and replaces all that's held of the misfiled chapters by `kept`, as one change.
pub fn Archive.correct_listing(
  self,
  story: StoryId,
  contents: Contents,
  misfiled: Set<ChapterId>,
  kept: [Piece],
) {
  // Nothing is removed until the whole correction has been saved.
  claim before Archive.finish_correction(_, corrected, correction) {
    corrected == story
      and has_saved(story, correction)
      and correction.contents == contents
      and correction.misfiled == misfiled.keys()
      and correction.kept == kept
  }

  correction = Correction { contents, misfiled: misfiled.keys(), kept }
  @save(story, "{@held_folder(story)}/{correction_name}", json.encode(correction))
  @finish_correction(story, correction)
}

fn Archive.finish_correction(self, story: StoryId, correction: Correction) {
  // The listing is only saved once every misfiled piece is gone.
  claim before Archive.save_listing(_, kept, listing) {
    kept == story and listing == correction.contents and every chapter in correction.misfiled {
      Archive.remove_held(story: story, name: text_name(chapter)) returned _
        and Archive.remove_held(story: story, name: thread_name(chapter)) returned _
        and Archive.remove_held(story: story, name: fragment_name(chapter)) returned _
    }
  }

  // The correction's own file stays until just what the chapters keep has been saved again.
  claim before Archive.save_piece(_, kept, piece) { kept == story and correction.kept.has(piece) }
  claim before Archive.save_listing(_, _, _) {
    every piece in correction.kept { Archive.save_piece(story: story, piece: piece) returned _ }
  }

  claim if succeeds { Archive.save_listing returned _ }

  for chapter in correction.misfiled {
    @remove_held(story, text_name(chapter))
    @remove_held(story, thread_name(chapter))
    @remove_held(story, fragment_name(chapter))
  }

  for piece in correction.kept { @save_piece(story, piece) }
  @save_listing(story, correction.contents)
  @remove_held(story, correction_name)
}

pub fn Archive.save_piece(self, story: StoryId, piece: Piece) {
  claim if succeeds { has_saved(story, piece) }

  name = match piece {
    :text(held) => text_name(held.chapter)
    :thread(held) => thread_name(held.chapter)
    :fragment(held) => fragment_name(held.chapter)
  }

  @save(story, "{@held_folder(story)}/{name}", json.encode(piece))
}

// Earlier releases could save a thread without some comments of its chapter's fragment. This adds
// them to the thread, since publishing removes the fragment.
pub fn Archive.absorb_fragments(self, story: StoryId) {
  // It saves nothing else, apart from a correction that loading finishes.
  claim before Archive.save_piece(_, kept, piece) {
    kept == story
      and (Archive.load never returned _
        or (last Archive.load(story: story) returned saved
          and any chapter, comments in saved.held.fragments {
            saved.held.threads.has(chapter)
              and saved.held.salvage(Thread { chapter, comments }) == piece
          }))
  }

  if not names_in(@held_folder(story)).any(name => name.starts_with("fragment-")) { return }
  held = @load(story).held
  for chapter, comments in held.fragments {
    if held.threads.has(chapter) and held.salvage(Thread { chapter, comments }) is some(piece) {
      @save_piece(story, piece)
    }
  }
}

// An edition of an earlier listing stays, since it's still a coherent one.
pub fn Archive.publish_partial(self, story: StoryId, contents: Contents, held: Holdings) {
  @save(story, "{@folder(story)}/partial.html", pages.partial(contents, held).text())
}

// Replaces the story's edition. The chapters that their author has deleted go only now, so that one
// which comes back before the story is complete needn't be fetched again. They wait while the story
// has a turn left, since its contents page may only have left them out.
pub fn Archive.publish(self, story: StoryId, edition: Edition, has_turn_left: Bool = false) {
  claim if succeeds { has_saved(story, edition) }

  // Nothing goes until both forms of the edition are saved, and none of its own pieces go at all.
  claim before io.remove(_, _) { Archive.save.calls.size >= 2 and Archive.save never failed }
  claim before Archive.remove_held(_, _, name) {
    every chapter in edition.chapters {
      name != text_name(chapter.id) and name != thread_name(chapter.id)
    }
  }

  @save(story, "{@folder(story)}/edition.json", json.pretty(json.encode(edition)) + "\n")
  @save(story, "{@folder(story)}/edition.html", pages.complete(edition).text())
  on_disk(() => io.remove("{@folder(story)}/partial.html"))
  if has_turn_left { return }

  var needed = Set<Text>()
  for chapter in edition.chapters {
    needed.add(text_name(chapter.id))
    needed.add(thread_name(chapter.id))
  }

  for name in names_in(@held_folder(story)) {
    if is_piece_name(name) and not needed.has(name) { @remove_held(story, name) }
  }
}

fn Archive.remove_held(self, story: StoryId, name: Str) {
  on_disk(() => io.remove("{@held_folder(story)}/{name}"))
}

// ## The list of partial rescues

fn Archive.partial_list_file(self) -> Path { "{@root}/partial-rescues.txt" }

// A run begins with this, so that one which is cut short leaves no list rather than a wrong one.
pub fn Archive.remove_partial_list(self) { on_disk(() => io.remove(@partial_list_file())) }

pub fn Archive.save_partial_list(self, outcomes: [Outcome]) {
  claim before io.save(_, list, _) {
    any Archive.unfinished(_, given) returned listed {
      given == outcomes and list == outcome.lines(listed).bytes
    }
  }

  claim if succeeds { io.save(_, _, _) returned _ }

  on_disk(() => {
    _lock = @lock_writes()
    io.save(@partial_list_file(), outcome.lines(@unfinished(outcomes)))
  })
}

fn Archive.unfinished(self, outcomes: [Outcome]) -> List<Outcome> {
  // Only a story that's complete or withdrawn is left out.
  claim if succeeds {
    every each in outcomes {
      result.has(each)
        or each.state is :complete(_) | :withdrawn
        or Archive.is_withdrawn(story: each.story) returned true
    }
  }

  var unfinished = List<Outcome>()
  for each in outcomes {
    if each.is_unfinished() and not @is_withdrawn(each.story) { unfinished.push(each) }
  }

  unfinished
}

// So that no volunteer goes looking for the rest of a story that was withdrawn.
pub fn Archive.take_off_partial_list(self, story: StoryId) {
  on_disk(() => {
    _lock = @lock_writes()
    list = io.read_text(@partial_list_file()) catch io.Error { reason: :missing, .. } { return }
    others = list.lines().filter(line => not is_line_about(line, story))
    io.save(@partial_list_file(), others.map(line => "{line}\n").join(""))
  })
}

// ## The front page

fn Archive.front_page_file(self) -> Path { "{@root}/index.html" }

// Returns the cards that are on the page. A withdrawal takes the same lock to edit it, so one that
// isn't seen here takes its story off afterward.
pub fn Archive.save_front_page(self, cards: [Card]) -> List<Card> {
  claim before io.save(_, page, _) {
    any Archive.still_consenting(_, given) returned shown {
      given == cards and page == pages.front(shown).text().bytes
    }
  }

  claim if succeeds { io.save(_, _, _) returned _ }

  on_disk(() => {
    _lock = @lock_writes()
    shown = @still_consenting(cards)
    io.save(@front_page_file(), pages.front(shown).text())
    shown
  })
}

fn Archive.still_consenting(self, cards: [Card]) -> List<Card> {
  // A card is left out exactly when its story has been withdrawn.
  claim if succeeds {
    every card in result {
      cards.has(card) and Archive.is_withdrawn(story: card.story) returned false
    }
  }

  claim if succeeds {
    every card in cards {
      result.has(card) or Archive.is_withdrawn(story: card.story) returned true
    }
  }

  var kept = List<Card>()
  for card in cards {
    if not @is_withdrawn(card.story) { kept.push(card) }
  }

  kept
}

// An entry is a piece of its story, so it goes with the copy. The rest of the page stays as it is,
// since volunteers choose when readers see anything new.
fn Archive.take_off_front_page(self, stories: [StoryId]) {
  on_disk(() => {
    _lock = @lock_writes()

    // A save that was cut short may have left a hidden copy of the page, or a new one unsynced.
    _ = file_changes.remove_temps(@root)
    io.sync(@root)

    page = io.read(@front_page_file()) catch io.Error { reason: :missing, .. } { return }
    var edited = copy page
    for story in stories { edited = pages.front_without(edited, story) }
    if edited != page { io.save(@front_page_file(), edited) }
  })
}

// For a withdrawal that was cut short after its folder had gone, whose story no run need visit.
pub fn Archive.take_withdrawn_off_front_page(self) {
  withdrawn = names_in("{@root}/withdrawn").filter_map(name => parse_id(name))
  if not withdrawn.is_empty() { @take_off_front_page(withdrawn) }
}

// ## Withdrawing

pub fn Archive.is_withdrawn(self, story: StoryId) -> Bool {
  claim if succeeds {
    any io.exists(file) returned is_there {
      file.bytes == @withdrawal_file(story).bytes and result == is_there
    }
  }

  on_disk(() => io.exists(@withdrawal_file(story)))
}

// Records the withdrawal, and removes all that was saved of the story. The record comes first, so
// that if this is cut short, the next run finishes it.
pub fn Archive.withdraw(self, story: StoryId) {
  claim if succeeds {
    any Archive.remove_copy(_, removed) returned left { removed == story and left.is_empty() }
  }

  claim if succeeds { Archive.record_withdrawal(story: story) returned _ }
  claim if succeeds { Archive.take_off_front_page returned _ }
  claim before Archive.take_off_front_page(_, stories) { stories == [story] }

  // No other story is removed, or recorded as withdrawn.
  claim before removal.remove_all_but_links(folder, _) { folder.bytes == @folder(story).bytes }
  claim before Archive.record_withdrawal(_, recorded) { recorded == story }

  links = @record_and_remove(story) catch e {
    @take_off_front_page([story]) catch _ {}  // The first failure is the one to report.
    fail e
  }

  @take_off_front_page([story])
  if not links.is_empty() {
    advice = "delete any copy that it leads to, and then the link"
    fail LinkLeft { reason: "a link is left at {links.join(", ")}: {advice}" }
  }
}

fn Archive.record_and_remove(self, story: StoryId) -> List<Text> {
  @record_withdrawal(story) catch _ {
    // The copy has to go even if the disk is too full for the record, and that may make room.
    _ = @remove_copy(story)
    @record_withdrawal(story)
  }

  @remove_copy(story)
}

fn Archive.record_withdrawal(self, story: StoryId) {
  claim before io.save(file, _, _) { file.bytes == @withdrawal_file(story).bytes }
  claim if succeeds { io.save(_, _, _) returned _ }

  on_disk(() => io.save(@withdrawal_file(story), ""))
}

pub fn Archive.has_copy(self, story: StoryId) -> Bool { on_disk(() => io.exists(@folder(story))) }

// Returns the links that are left.
fn Archive.remove_copy(self, story: StoryId) -> List<Text> {
  claim if succeeds { removal.remove_all_but_links(_, _) returned result }

  on_disk(() => {
    _lock = @lock_writes()
    removal.remove_all_but_links(@folder(story), "stories/{Int(story)}")
  })
}
