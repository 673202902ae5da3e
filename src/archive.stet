// The folder that rescued stories are kept in. README.md shows its layout. Each job has a part
// in archive/, and this file has what they share.
part archive/opening
part archive/story_files
part archive/partial_list
part archive/front_page
part archive/withdrawals

import file_changes
import io
import json { Json }
import system
import ./alignment { Piece, Thread }
import ./baseline { Baseline }
import ./catalog { Card }
import ./edition { Edition }
import ./holdings { Holdings }
import ./outcome { Outcome, is_line_about }
import ./pages
import ./published { Published }
import ./removal
import ./story { ChapterId, Contents, StoryId, Withdrawn, parse_id }

pub type Archive { root: Path }

// A file can't be read, written or understood.
pub data DiskError { reason: Text }

fn on_disk<T, E>(work: fn() -> T fails E | io.Error) -> T {
  work() catch io.Error(e) { fail DiskError { reason: e.unquoted() } }
}

fn Archive.folder(self, story: StoryId) -> Path { "{@root}/stories/{Int(story)}" }

fn names_in(folder: Path) -> List<Text> {
  on_disk(() => io.list_names(folder) catch io.Error { reason: :missing, .. } { [] })
}

// ## The two locks

// Keeps other runs out until the result is dropped, or returns none if one is under way. Two at
// once would double the load on the site, and could replace a listing with an older one. A
// withdrawal doesn't need this, and so needn't wait for a run to end.
pub fn Archive.reserve(self) -> io.Lock? {
  on_disk(() => io.lock("{@root}/stories/", 0s) catch io.Error { reason: :busy, .. } { none })
}

// Waits until no other command is writing, and keeps them waiting until the result is dropped. It's
// held for one write at a time, so that a withdrawal can't come between a check for one and the
// write that relies on that check.
fn Archive.lock_writes(self) -> io.Lock { io.lock("{@root}/") }
