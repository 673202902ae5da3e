// Removes a folder, except for its symbolic links. Removing a link would leave what it leads to,
// and nothing to show that it's there.
import file_details
import io
import system

// Returns the paths of the links, which stay along with their targets. If something can't be read
// or removed, the rest still goes. `folder_name` is how the folder's path ends, as in stories/7.
pub fn remove_all_but_links(folder: Path, folder_name: Str) -> List<Text> {
  // It only says that nothing is left once the whole folder has gone.
  claim if succeeds and result.is_empty() {
    any io.remove_tree(path, _) returned _ { path.bytes == folder.bytes }
  }

  // Nothing goes but the folder or what's in it. The folder only goes if it isn't a link and none
  // was found in it, and no link goes by itself.
  claim before io.remove_tree(path, _) {
    last file_details.metadata(_, _) returned found
      and found?.kind is not :link
      and ((path.bytes == folder.bytes and every io.walk(_, _, _) returned entries {
        every entry in entries { entry.stat.kind is not :link }
      })
        or any io.walk(walked, _, _) returned entries {
          walked.bytes == folder.bytes and any entry in entries {
            entry.path.bytes == path.bytes and entry.stat.kind is not :link
          }
        })
  }

  kind = file_details.metadata(folder, follow: false)?.kind
  if kind is :link { return [copy folder.text()] }

  var spared = List<Text>(), failures = List<io.Error>(), entries = List<io.WalkEntry>()
  if kind is :folder {
    entries = io.walk(
      folder,
      _ => true,
      (unread, e) => {
        spared.push(unread)  // It may have a link.
        failures.push(e)
      },
    )
  }

  links = entries.filter(entry => entry.stat.kind is :link)
  if links.is_empty() and failures.is_empty() {
    io.remove_tree(folder)
    return []
  }

  for index, link in links {
    invariant every done in links[..index] { spared.has(done.name) }

    spared.push(link.name)
    target = system.decode_file_name(file_details.link_target(link.path))
    if target_within(folder_name, link.name, target) is some(name) { spared.push(name) }
  }

  for entry in entries {
    if spared.any(kept => is_within(entry.name, kept) or is_within(kept, entry.name)) { continue }
    io.remove_tree(entry.path, durable: false) catch e { failures.push(e) }
  }

  io.sync_tree(folder)
  if failures.first() is some(first) { fail first }
  links.map(link => copy link.path.text())
}

fn is_within(name: Str, folder: Str) -> Bool {
  claim if name == folder { result }

  name.strip_prefix(folder) is some(rest) and (rest.is_empty() or rest.starts_with("/"))
}

// Returns the name within the folder of a link's target, if that's in there too. This goes by how
// the target is spelled, since the program may not follow a link that passes outside the archive.
fn target_within(folder_name: Str, link: Str, target: Str) -> Text? {
  path = if target.starts_with("/") { copy target } else { "{folder_name}/{link}/../{target}" }
  var steps = List<Str>()
  for step in path.split('/') {
    match step {
      "" | "." => {}
      ".." => _ = steps.pop()
      else => steps.push(step)
    }
  }

  "/{steps.join("/")}".cut_text("/{folder_name}/").1.map(name => copy name)
}

test target_within {
  "stories/1", "held", "big/"                       => "big"
  "stories/1", "held/a", "./../b"                   => "b"
  "stories/1", "held", "../1/big/held"              => "big/held"
  "stories/1", "held", "/srv/out/stories/1/big"     => "big"
  "stories/1", "held", "../../../out/stories/1/big" => "big"
  "stories/1", "held", "../11/held"                 => none
  "stories/1", "held", "/big/1/held"                => none
  "stories/1", "held", ".."                         => none
}
