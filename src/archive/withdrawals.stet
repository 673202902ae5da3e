// Records a withdrawal, and removes all that the archive has of its story.
part of archive

// A withdrawal has done all else, but the story's folder is or has a link, which may lead to a
// copy.
pub data LinkLeft { reason: Text }

fn Archive.withdrawal_file(self, story: StoryId) -> Path { "{@root}/withdrawn/{Int(story)}" }

pub fn Archive.is_withdrawn(self, story: StoryId) -> Bool {
  claim if succeeds {
    any io.exists(file) returned is_there {
      file.bytes == @withdrawal_file(story).bytes and result == is_there
    }
  }

  on_disk(() => io.exists(@withdrawal_file(story)))
}

// Records the withdrawal, and removes all that was saved of the story. The record comes first, so
// that if this is cut short, the next run finishes it.
pub fn Archive.withdraw(self, story: StoryId) {
  claim if succeeds {
    any Archive.remove_copy(_, removed) returned left { removed == story and left.is_empty() }
  }

  claim if succeeds { Archive.record_withdrawal(story: story) returned _ }
  claim if succeeds { Archive.take_off_front_page returned _ }
  claim before Archive.take_off_front_page(_, stories) { stories == [story] }

  // No other story is removed, or recorded as withdrawn.
  claim before removal.remove_all_but_links(folder, _) { folder.bytes == @folder(story).bytes }
  claim before Archive.record_withdrawal(_, recorded) { recorded == story }

  links = @record_and_remove(story) catch e {
    @take_off_front_page([story]) catch _ {}  // The first failure is the one to report.
    fail e
  }

  @take_off_front_page([story])
  if not links.is_empty() {
    advice = "delete any copy that it leads to, and then the link"
    fail LinkLeft { reason: "a link is left at {links.join(", ")}: {advice}" }
  }
}

fn Archive.record_and_remove(self, story: StoryId) -> List<Text> {
  @record_withdrawal(story) catch _ {
    // The copy has to go even if the disk is too full for the record, and that may make room.
    _ = @remove_copy(story)
    @record_withdrawal(story)
  }

  @remove_copy(story)
}

fn Archive.record_withdrawal(self, story: StoryId) {
  claim before io.save(file, _, _) { file.bytes == @withdrawal_file(story).bytes }
  claim if succeeds { io.save(_, _, _) returned _ }

  on_disk(() => io.save(@withdrawal_file(story), ""))
}

// Returns the links that are left.
fn Archive.remove_copy(self, story: StoryId) -> List<Text> {
  claim if succeeds { removal.remove_all_but_links(_, _) returned result }

  on_disk(() => {
    _lock = @lock_writes()
    removal.remove_all_but_links(@folder(story), "stories/{Int(story)}")
  })
}
