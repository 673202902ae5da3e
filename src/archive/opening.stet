// Tells an archive from other folders, whose files aren't this program's to change.
part of archive

// Makes whichever of an archive's folders are missing.
fn create(root: Path) -> Archive {
  on_disk(() => {
    io.make_folders("{root}/withdrawn")
    io.make_folders("{root}/stories")
  })

  Archive { root }
}

// Returns none if there's no archive here, so that a mistyped name costs nobody their files.
pub fn open(root: Path) -> Archive? {
  claim if succeeds and result is none { io.make_folders never called }

  if is_archive(root) { create(root) } else { none }
}

// As `open`, but it begins a new archive in a folder that has no stories of anyone else's.
pub fn open_or_create(root: Path) -> Archive? {
  claim if succeeds and result is none { io.make_folders never called }

  stories: Path = "{root}/stories"
  is_new =
    not on_disk(() => io.exists(stories)) or (is_folder(stories) and names_in(stories).is_empty())
  if is_new { create(root) } else { open(root) }
}

// An archive may lack withdrawn/, since some ways of copying one drop empty folders.
fn is_archive(root: Path) -> Bool {
  if not is_folder("{root}/stories") { return false }
  if is_folder("{root}/withdrawn") { return true }

  for name in names_in("{root}/stories") {
    if parse_id(name) is none { continue }
    if kind_inside(root, "stories/{name}/held") is :folder { return true }
    if kind_inside(root, "stories/{name}/{Published.edition_json.file_name}") is :file {
      return true
    }
  }

  false
}

fn is_folder(path: Path) -> Bool { on_disk(() => io.stat(path))?.kind is :folder }

// Returns none if nothing is there, or the way to it is barred, as by a link that leaves the root.
fn kind_inside(root: Path, name: Str) -> system.FileKind? {
  path = try root.inside(name)
  on_disk(() => io.stat(path) catch io.Error { reason: :denied | :invalid, .. } { none })?.kind
}
