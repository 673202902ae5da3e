// What keeps a command from starting. The other tests of the whole command are in scenes/, which
// has a file for each subject. Their helpers are in harness, archive_files and inputs.
import io
import system
import server/scenarios {
  CommandResult, Peers, read_file, run_command, set_disk_fault, start_command, wait, write_file,
}
import ./fake_site { story_of }
import ./scenes/archive_files {
  disk_contents, has_copy, is_up_to_date, write_held, write_winter_and_autumn,
}
import ./scenes/harness {
  FakeSite, partial_result, refused_result, rescue_command, run_index, run_rescue, with_stories,
}
import ./scenes/inputs { Verb }

with scenarios, Peers = FakeSite {}

// ## Arguments and the list

test "a mistake in the list or the address is refused before anything is fetched" {
  with_stories([story_of(1)], () => {
    expect run_command("rescue out list --site ftp://x")
      == refused_result("--site has to be an http or https address")

    write_file("list", "1\nThe Long Way\n")
    expect run_rescue() == refused_result("list: line 2 isn't a story's number")
    expect Peers.paths.is_empty()
  })
}

test "a list's lines may end in CR alone" {
  with_stories([], () => {
    write_held(1, [("Words.", none, [])])
    write_file("list", "# Asked in May\r1 # Ann\r2 # Bo\r3\r")
    expect run_command("report out list") == partial_result(
      "1: complete, 1 chapter\n2: partial, nothing rescued\n3: partial, nothing rescued\n"
    )

    write_file("list", "# Asked in May\r1\r\n\rseven\n")
    expect run_command("report out list") == refused_result("list: line 4 isn't a story's number")
  })
}

test "--stop-after takes any length of time, and nothing else" {
  with_stories([story_of(1)], () => {
    refused = run_rescue("--stop-after {each("soon", "-1s", "10", "")}")
    expect refused.exit_code == 2 and refused.stdout == "" and Peers.paths.is_empty()
    expect refused.stderr.contains("--stop-after")

    expect run_rescue("--stop-after {each("1h30m", "72h", "3650d")}")
      == CommandResult { stdout: "1: complete, 1 chapter\n" }
  })
}

test "a pace that can't be kept is refused" {
  with_stories([story_of(1)], () => {
    option = each("--parallel 0", "--parallel 92337203685477580", "--delay 0s", "--patience -1")
    expect run_rescue(option).exit_code == 2
  })
}

// ## Folders that aren't archives

fn expect_refusal(command: Str, folder: Str) {
  before = disk_contents()
  expect run_command(command) == refused_result("{folder} isn't an archive")
  expect disk_contents() == before and Peers.paths.is_empty()
}

test "a web site with a folder named stories is refused, and left as it was" {
  with_stories([], () => {
    write_file("list", "7\n")
    write_file("site/index.html", "<h1>My site</h1>\n")
    write_file("site/stories/7/draft.txt", "My only draft.\n")
    rescue = rescue_command("--stop-after 0s", archive: "site")
    expect_refusal(each("index site", "withdraw site 7", "report site list", rescue), "site")
  })
}

test "the folder above an archive named stories isn't taken for it" {
  with_stories([], () => {
    write_file("stories/stories/7/held/text-1.json", "Words.")
    write_file("stories/withdrawn/3", "")
    expect_refusal("withdraw . 7", ".")

    expect run_command("withdraw stories 7")
      == CommandResult { stdout: "7: withdrawn, its copy is removed\n" }
    expect run_command("index stories") == CommandResult {} and not has_copy(7)
  })
}

// Something that a folder may have. A path that ends in a slash is an empty folder.
table Content        | path: Str                     | is_story: Bool {
  front_page         | "index.html"                  | false
  partial_list       | "partial-rescues.txt"         | false
  no_stories         | "stories/"                    | false
  no_withdrawals     | "withdrawn/"                  | false
  withdrawal         | "withdrawn/3"                 | false
  loose_file         | "stories/5"                   | false
  draft              | "stories/7/draft.txt"         | false
  edition_page       | "stories/7/edition.html"      | false
  file_named_held    | "stories/8/held"              | false
  folder_for_edition | "stories/8/edition.json/"     | false
  unnumbered_held    | "stories/drafts/held/"        | false
  unnumbered_edition | "stories/drafts/edition.json" | false
  inner_archive      | "stories/stories/7/held/"     | false
  held               | "stories/9/held/"             | true
  edition            | "stories/10/edition.json"     | true
}

type Layout = List<Content> where it.size <= 4

test "whatever a folder has, it's used just if it's an archive, and is otherwise left as it was" (
  layout: Layout,
  verb: Verb,
) {
  with_stories([], () => {
    for content in layout {
      if content.path.strip_suffix("/") is some(folder) {
        io.make_folders(system.any_path("out/{folder}"))
      } else {
        write_file("out/{content.path}", "The volunteer's own.")
      }
    }

    command = match verb {
      :rescue => rescue_command(list: "empty")
      :report => "report out empty"
      :index => "index out"
      :withdraw => "withdraw out 7"
    }

    in_stories = layout.filter(content => content.path.starts_with("stories/"))
    has_withdrawn = layout.any(content => content.path.starts_with("withdrawn/"))
    is_archive = in_stories.any(content => has_withdrawn or content.is_story)
    if is_archive or (verb is :rescue and in_stories.all(content => content is :no_stories)) {
      expect run_command(command).exit_code != 2
    } else {
      expect_refusal(command, "out")
    }
  })
}

test "a file named stories or withdrawn doesn't count as that folder" {
  with_stories([], () => {
    (file, folder) = each(("stories", "withdrawn"), ("withdrawn", "stories"))
    write_file("out/{file}", "")
    write_file("out/{folder}/7", "")
    expect_refusal(each("withdraw out 7", rescue_command()), "out")
  })
}

// ## Archives that are in use

test "a second rescue of the same archive is refused" {
  with_stories([story_of(1)], () => {
    first = start_command(rescue_command())
    wait(500ms)
    expect run_rescue() == refused_result("another run is using this archive")
    expect first.wait_for_exit(1m) == 0 and is_up_to_date(1)
  })
}

test "an index is refused for a folder that isn't an archive, or one that's in use" {
  with_stories([story_of(1)], () => {
    write_file("out/notes.txt", "Not an archive.\n")
    expect run_index() == refused_result("out isn't an archive")

    running = start_command(rescue_command())
    wait(500ms)
    expect run_index() == refused_result("another run is using this archive")
    expect running.wait_for_exit(1m) == 0 and read_file("out/index.html") is none
  })
}

test "an index keeps other runs out" {
  with_stories([], () => {
    write_winter_and_autumn()
    set_disk_fault(:slow(100ms))
    running = start_command("index out")
    wait(500ms)
    expect run_command(each("index out", "report out empty", rescue_command()))
      == refused_result("another run is using this archive")
    expect running.wait_for_exit(1m) == 0
  })
}
