// The files that are published in a story's folder, for the archive that writes them and the front
// page that links to them.
pub table Published | file_name: Str {
  edition_json      | "edition.json"
  edition_page      | "edition.html"
  partial_page      | "partial.html"
}

// This can't be "{folder}/{@file_name}". That would make the name data, and a file that a volunteer
// has moved and linked to would be refused.
pub fn Published.path_in(self, folder: Path) -> Path {
  match self {
    :edition_json => "{folder}/edition.json"
    :edition_page => "{folder}/edition.html"
    :partial_page => "{folder}/partial.html"
  }
}

test "a file's path ends with its name" {
  file = each(Published.all)
  expect file.path_in("out").text() == "out/{file.file_name}"
}
