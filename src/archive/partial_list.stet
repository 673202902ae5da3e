// partial-rescues.txt, the list of partial rescues.
part of archive

fn Archive.partial_list_file(self) -> Path { "{@root}/partial-rescues.txt" }

// A run begins with this, so that one which is cut short leaves no list rather than a wrong one.
pub fn Archive.remove_partial_list(self) { on_disk(() => io.remove(@partial_list_file())) }

pub fn Archive.save_partial_list(self, outcomes: [Outcome]) {
  claim before io.save(_, list, _) {
    any Archive.unfinished(_, given) returned listed {
      given == outcomes and list == outcome.lines(listed).bytes
    }
  }

  claim if succeeds { io.save(_, _, _) returned _ }

  on_disk(() => {
    _lock = @lock_writes()
    io.save(@partial_list_file(), outcome.lines(@unfinished(outcomes)))
  })
}

fn Archive.unfinished(self, outcomes: [Outcome]) -> List<Outcome> {
  // Only a story that's complete or withdrawn is left out.
  claim if succeeds {
    every each in outcomes {
      result.has(each)
        or each.state is :complete(_) | :withdrawn
        or Archive.is_withdrawn(story: each.story) returned true
    }
  }

  var unfinished = List<Outcome>()
  for each in outcomes {
    if each.is_unfinished() and not @is_withdrawn(each.story) { unfinished.push(each) }
  }

  unfinished
}

// So that no volunteer goes looking for the rest of a story that was withdrawn.
pub fn Archive.take_off_partial_list(self, story: StoryId) {
  on_disk(() => {
    _lock = @lock_writes()
    list = io.read_text(@partial_list_file()) catch io.Error { reason: :missing, .. } { return }
    others = list.lines().filter(line => not is_line_about(line, story))
    io.save(@partial_list_file(), others.map(line => "{line}\n").join(""))
  })
}
