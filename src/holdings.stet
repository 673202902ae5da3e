// All that has been rescued of one story. It's kept by chapter and never by position, so
// realigning it with a new listing is only a matter of looking each entry up.
import ./alignment { ChapterText, Piece, Thread }
import ./story { ChapterId, Comment, Contents, Entry, Position, newest_id }

pub type Holdings {
  pub readonly texts: Map<ChapterId, ChapterText> = Map(),
  pub readonly threads: Map<ChapterId, List<Comment>> = Map(),
  pub readonly fragments: Map<ChapterId, List<Comment>> = Map(),
}
  claim every id, held in @texts { held.chapter == id }

// Something that can be fetched, named in a way that doesn't change when chapters move.
pub type Part = text(chapter: ChapterId, revision: Int) | thread(chapter: ChapterId)

pub fn Part.chapter(self) -> ChapterId {
  match self {
    :text(chapter, _) | :thread(chapter) => chapter
  }
}

// Whether the part is this entry's thread, or its text at the listed revision.
pub fn Part.is_of(self, entry: Entry) -> Bool {
  self == :text(entry.id, entry.revision) or self == :thread(entry.id)
}

// A part to fetch, and where the latest listing says that it is.
pub data Want { position: Position, part: Part }

pub fn Holdings.new() -> Holdings { Holdings {} }

pub fn Holdings.add(edit self, take piece: Piece) {
  // The piece is filed under its own chapter, and no other chapter is touched.
  claim every id: ChapterId {
    @texts.get(id) == match old piece {
      :text(held) if held.chapter == id => some(held)
      else => (old @texts).get(id)
    }
  }

  claim every id: ChapterId {
    @threads.get(id) == match old piece {
      :thread(held) if held.chapter == id => some(held.comments)
      else => (old @threads).get(id)
    }
  }

  claim every id: ChapterId {
    @fragments.get(id) == match old piece {
      :fragment(held) if held.chapter == id => some(held.comments)
      else => (old @fragments).get(id)
    }
  }

  match take piece {
    :text(held) => @texts.put(held.chapter, held)
    :thread(held) => @threads.put(held.chapter, held.comments)
    :fragment(held) => @fragments.put(held.chapter, held.comments)
  }
}

// Drops all that was filed under these chapters, and gives each the comments that it keeps, if any.
pub fn Holdings.replace(edit self, chapters: Set<ChapterId>, kept: Map<ChapterId, Piece>) {
  proved require every id, piece in kept { chapters.has(id) and is_comments_on(id, piece) }
  claim every id: ChapterId {
    if chapters.has(id) { @has_only(id, kept.get(id)) } else { @has_same_of(id, old self) }
  }

  @texts.retain((id, _) => not chapters.has(id))
  @threads.retain((id, _) => not chapters.has(id))
  @fragments.retain((id, _) => not chapters.has(id))
  for _, piece in kept {
    invariant every id: ChapterId {
      if not chapters.has(id) {
        @has_same_of(id, old self)
      } else if _rest.has(id) {
        @has_nothing_of(id)
      } else {
        @has_only(id, kept.get(id))
      }
    }

    @add(piece)
  }
}

pub spec fn is_comments_on(id: ChapterId, piece: Piece) -> Bool {
  piece is :thread(thread) | :fragment(thread) and thread.chapter == id
}

pub spec fn Holdings.has_only(self, id: ChapterId, piece: Piece?) -> Bool {
  match piece {
    some(:thread(kept)) =>
      @threads.get(id) == kept.comments and not (@texts.has(id) or @fragments.has(id))
    some(:fragment(kept)) =>
      @fragments.get(id) == kept.comments and not (@texts.has(id) or @threads.has(id))
    else => @has_nothing_of(id)
  }
}

pub spec fn Holdings.has_nothing_of(self, id: ChapterId) -> Bool {
  not (@texts.has(id) or @threads.has(id) or @fragments.has(id))
}

pub spec fn Holdings.has_same_of(self, id: ChapterId, other: Holdings) -> Bool {
  @texts.get(id) == other.texts.get(id)
    and @threads.get(id) == other.threads.get(id)
    and @fragments.get(id) == other.fragments.get(id)
}

// The chapter's thread, or else the fragment of it.
pub fn Holdings.comments_on(self, chapter: ChapterId) -> [Comment] {
  if @threads.get(chapter) is some(comments) { return comments }
  if @fragments.get(chapter) is some(comments) { return comments }
  []
}

// Returns the chapter's held comments as they are, with the thread's others, in the order of ids.
pub fn Holdings.merge(self, thread: Thread) -> Thread {
  claim result.chapter == thread.chapter
  claim every each in @comments_on(thread.chapter) { result.comments.has(each) }
  claim every each in thread.comments {
    any kept in result.comments { kept.id == each.id }
  }

  claim every each in result.comments {
    @comments_on(thread.chapter).has(each) or thread.comments.has(each)
  }

  held = @comments_on(thread.chapter)
  held_ids = Set.of(held.map(comment => comment.id))
  others = thread.comments.filter(comment => not held_ids.has(comment.id))
  Thread { chapter: thread.chapter, comments: (held + others).sorted_by(comment => comment.id) }
}

// Returns what to save of a thread that didn't come whole, or none if it has nothing new.
pub fn Holdings.salvage(self, thread: Thread) -> Piece? {
  // It never makes a story complete, loses nothing that's held, and adds nothing from elsewhere.
  claim if result is some(piece) {
    (piece is :thread(_)) == @threads.has(thread.chapter) and match piece {
      :text(_) => false
      :thread(kept) | :fragment(kept) => kept.chapter == thread.chapter
        and every each in @comments_on(thread.chapter) { kept.comments.has(each) }
        and every each in kept.comments {
          @comments_on(thread.chapter).has(each) or thread.comments.has(each)
        }
    }
  }

  longer = @merge(thread)
  if longer.comments.size == @comments_on(thread.chapter).size { return none }
  if @threads.has(thread.chapter) { :thread(longer) } else { :fragment(longer) }
}

// Whether the chapter's text is held at the listed revision.
pub fn Holdings.has_text(self, entry: Entry) -> Bool {
  claim result == (@texts.has(entry.id) and @texts[entry.id].revision == entry.revision)

  @texts.get(entry.id) is some(held) and held.revision == entry.revision
}

pub fn Holdings.has_blank_text(self, entry: Entry) -> Bool {
  @has_text(entry) and @texts[entry.id].is_blank()
}

// Whether the text is blank, and its chapter has one that isn't.
pub fn Holdings.would_blank_out(self, text: ChapterText) -> Bool {
  text.is_blank() and @texts.get(text.chapter) is some(held) and not held.is_blank()
}

pub fn Holdings.blank_texts(self) -> Set<Part> {
  var blank = Set<Part>()
  for id, held in @texts {
    if held.is_blank() { blank.add(:text(id, held.revision)) }
  }

  blank
}

// Whether the chapter's whole thread is held, and its entry names no newer comment.
pub fn Holdings.has_newest_comment(self, entry: Entry) -> Bool {
  @threads.get(entry.id) is some(comments) and newest_id(comments) >= entry.newest_id()
}

pub spec fn Holdings.has(self, part: Part) -> Bool {
  match part {
    :text(id, revision) => @texts.get(id)?.revision == revision
    :thread(id) => @threads.has(id)
  }
}

// Whether the part is one of this listing's, and is held as the listing has it.
pub fn Holdings.has_listed(self, part: Part, contents: Contents) -> Bool {
  claim if result { @has(part) }

  contents.chapters.any(
    entry => part.is_of(entry) and match part {
      :text(_, _) => @has_text(entry)
      :thread(_) => @has_newest_comment(entry)
    }
  )
}

// Returns what is missing or out of date by this listing, in the order of its chapters. These blank
// texts, and these chapters' threads, are wanted even though they're held.
pub fn Holdings.wants(
  self,
  contents: Contents,
  blank_texts: Set<Part> = Set(),
  threads: Set<ChapterId> = Set(),
) -> List<Want> {
  // Unless it's blank, a text that's held is never asked for again, wherever its chapter has moved.
  claim every want in result { @is_worth_fetching(want.part) }
  claim every want in result { want.is_listed_in(contents) }

  // Nor is a whole thread, unless the listing names a newer comment than it has.
  claim every want in result {
    if want.part is :thread(id) and @threads.get(id) is some(comments) and not threads.has(id) {
      (comments.last()?.id else 0) < (contents.chapters[want.position - 1].last_comment else 0)
    }
  }

  // Every missing text is asked for, and so is every thread that's missing or out of date.
  claim every entry in contents.chapters { @is_held_or_wanted(entry, result) }

  var wants = List<Want>()
  for index, entry in contents.chapters {
    position = index + 1
    text = Part.text(entry.id, entry.revision)
    if not @has_text(entry) or (blank_texts.has(text) and @has_blank_text(entry)) {
      wants.push(Want { position, part: text })
    }

    if not @has_newest_comment(entry) or threads.has(entry.id) {
      wants.push(Want { position, part: :thread(entry.id) })
    }
  }

  wants
}

// Whether the part belongs to the chapter that the listing has at this position.
pub spec fn Want.is_listed_in(self, contents: Contents) -> Bool {
  contents.chapters.get(@position - 1) is some(entry) and match @part {
    :text(id, revision) => id == entry.id and revision == entry.revision
    :thread(id) => id == entry.id
  }
}

spec fn Holdings.is_held_or_wanted(self, entry: Entry, wants: [Want]) -> Bool {
  has_text = @texts.get(entry.id)?.revision == entry.revision
  has_thread =
    @threads.has(entry.id) and (@threads[entry.id].last()?.id else 0) >= (entry.last_comment else 0)
  (has_text or any want in wants { want.part == :text(entry.id, entry.revision) })
    and (has_thread or any want in wants { want.part == :thread(entry.id) })
}

pub spec fn Holdings.is_worth_fetching(self, part: Part) -> Bool {
  if part is :text(id, revision) and @texts.get(id) is some(held) {
    held.revision != revision or held.is_blank()
  } else {
    true
  }
}
