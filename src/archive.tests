import system { FakeDisk }
import ./samples { holding, listing, text_piece, thread_piece }

with Fs, Disk, FileInfo, FileControl = FakeDisk.new()

const story_id = StoryId(7)

fn archive_with(contents: Contents, pieces: [Piece]) -> Archive {
  archive = create("out")
  archive.save_listing(story_id, contents)
  for piece in pieces { archive.save_piece(story_id, piece) }
  archive
}

test "what's saved is loaded again, and a revision replaces the one before" {
  contents = listing(3, [(10, 2), (20, 1)])
  archive = archive_with(contents, [text_piece(10, 1), thread_piece(10, [4]), text_piece(10, 2)])

  saved = archive.load(story_id)
  expect saved.contents == contents
  expect saved.held.texts == holding([text_piece(10, 2)]).texts
  expect saved.held.threads == holding([thread_piece(10, [4])]).threads
  expect archive.load(StoryId(8)).contents is none
}

type Pieces = List<Piece> where it.size <= 6

// The proofs stop at the disk, so this is what ties a download to the edition that's published.
test "the last listing and any pieces read back as they were saved" (
  newest: Contents,
  pieces: Pieces,
) {
  archive = archive_with(listing(1, [(10, 1)]), pieces)
  archive.save_listing(story_id, newest)

  saved = archive.load(story_id)
  expect saved.contents == newest
  expect saved.held.texts == holding(pieces).texts and saved.held.threads == holding(pieces).threads
  expect saved.held.fragments == holding(pieces).fragments
}

test "a damaged file is reported, and isn't taken for a missing one" {
  archive = archive_with(listing(1, [(10, 1)]), [text_piece(10, 1)])
  io.save("out/stories/7/held/text-10.json", "\{")
  expect archive.load(story_id) fails DiskError { .. }
}

test "pruning drops the chapters that the edition doesn't have" {
  contents = listing(2, [(20, 1)])
  pieces = [text_piece(10, 1), thread_piece(10, []), text_piece(20, 1), thread_piece(20, [])]
  archive = archive_with(contents, pieces)

  complete = edition.assemble(contents, holding(pieces)) else panic("it's all held")
  archive.publish(story_id, complete)
  _ = archive.prune(story_id, complete)
  expect io.read_text("out/stories/7/edition.json").contains("text 20.1")
  expect io.list_names("out/stories/7/held")
    == ["comments-20.json", "contents.json", "text-20.json"]
}

test "whatever else was held, pruning leaves just the listing and the edition's pieces" (
  others: Pieces,
) {
  contents = listing(2, [(20, 1)])
  pieces = [text_piece(20, 1), thread_piece(20, [])]
  archive = archive_with(contents, others + pieces)

  complete = edition.assemble(contents, holding(pieces)) else panic("it's all held")
  archive.publish(story_id, complete)
  _ = archive.prune(story_id, complete)
  expect io.list_names("out/stories/7/held")
    == ["comments-20.json", "contents.json", "text-20.json"]
}

test "nothing more is saved of a withdrawn story" {
  archive = archive_with(listing(1, [(10, 1)]), [text_piece(10, 1)])
  archive.withdraw(story_id)
  expect archive.save_piece(story_id, thread_piece(10, [])) fails Withdrawn {}
  expect archive.stories().is_empty()
}

test "a withdrawal takes only its own story off the list, where each has one line" {
  archive = create("out")
  archive.save_partial_list([
    Outcome { story: story_id, state: :not_started, trouble: "one\ntwo" },
    Outcome { story: StoryId(71), state: :not_started },
    Outcome { story: StoryId(17), state: :not_started },
  ])

  archive.take_off_partial_list(story_id)
  expect io.read_text("out/partial-rescues.txt")
    == "71: partial, nothing rescued\n17: partial, nothing rescued\n"
}

test "the copy is removed even if the withdrawal can't be recorded" {
  archive = archive_with(listing(1, [(10, 1)]), [text_piece(10, 1)])
  Fs.denied = ["out/withdrawn/7"]
  expect archive.withdraw(story_id) fails DiskError { .. }
  expect archive.stories().is_empty()
}
