// index.html, which `index` writes and a withdrawal edits.
part of archive

fn Archive.front_page_file(self) -> Path { "{@root}/index.html" }

// Returns the cards that are on the page. A withdrawal takes the same lock to edit it, so one that
// isn't seen here takes its story off afterward.
pub fn Archive.save_front_page(self, cards: [Card]) -> List<Card> {
  claim before io.save(_, page, _) {
    any Archive.still_consenting(_, given) returned shown {
      given == cards and page == pages.front(shown).text().bytes
    }
  }

  claim if succeeds { io.save(_, _, _) returned _ }

  on_disk(() => {
    _lock = @lock_writes()
    shown = @still_consenting(cards)
    io.save(@front_page_file(), pages.front(shown).text())
    shown
  })
}

fn Archive.still_consenting(self, cards: [Card]) -> List<Card> {
  // A card is left out exactly when its story has been withdrawn.
  claim if succeeds {
    every card in result {
      cards.has(card) and Archive.is_withdrawn(story: card.story) returned false
    }
  }

  claim if succeeds {
    every card in cards {
      result.has(card) or Archive.is_withdrawn(story: card.story) returned true
    }
  }

  var kept = List<Card>()
  for card in cards {
    if not @is_withdrawn(card.story) { kept.push(card) }
  }

  kept
}

// An entry is a piece of its story, so it goes with the copy. The rest of the page stays as it is,
// since volunteers choose when readers see anything new.
fn Archive.take_off_front_page(self, stories: [StoryId]) {
  on_disk(() => {
    _lock = @lock_writes()

    // A save that was cut short may have left a hidden copy of the page, or a new one unsynced.
    _ = file_changes.remove_temps(@root)
    io.sync(@root)

    page = io.read(@front_page_file()) catch io.Error { reason: :missing, .. } { return }
    var edited = copy page
    for story in stories { edited = pages.front_without(edited, story) }
    if edited != page { io.save(@front_page_file(), edited) }
  })
}

// For a withdrawal that was cut short after its folder had gone, whose story no run need visit.
pub fn Archive.take_withdrawn_off_front_page(self) {
  withdrawn = names_in("{@root}/withdrawn").filter_map(name => parse_id(name))
  if not withdrawn.is_empty() { @take_off_front_page(withdrawn) }
}
