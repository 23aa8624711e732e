// Helpers for the tests in end_to_end/, which run the real main on a simulated machine.
import codec
import file_details
import io
import server/scenarios { CommandResult, main_host, run_command, write_file }
import ./names { Move }
import ./samples { File, pages }
import ./stories { Story }

// Each word of `translation` is a file in eu/, which holds its first path.
pub fn with_files(originals: [File], translation: Str, scene: fn()) {
  scenarios.run(main, autostart: false, () => {
    write_files(".", originals)
    for path in translation.words() { write_file("eu/{path}", path) }
    scene()
  })
}

// The originals are in old/ and new/, and are written as for `samples.pages`.
pub fn with_trees(before: Str, after: Str, translation: Str, scene: fn()) {
  with_files(in_folder("old", pages(before)) + in_folder("new", pages(after)), translation, scene)
}

pub fn in_folder(top: Str, files: [File]) -> List<File> {
  files.map(((path, text)) => ("{top}/{path}", copy text))
}

pub fn with_basque_manual(scene: fn()) {
  with_trees(
    "index=I guide/start=A guide/tour=BC guide/faq=D guide/setup=EF guide/fax=G misc/a=H misc/b=J",
    "index=I use/start=A use/tour=BCZ help/faq=D use/linux=E use/mac=F help/a=H legal/b=J",
    "index guide/start guide/tour guide/faq guide/setup guide/fax guide/glosategia guide/irudiak/bat misc/a misc/oharrak",
    scene,
  )
}

// A swap is the change that a repeat would undo.
pub fn with_swap(scene: fn()) {
  with_trees("a=A b=B d/c=C e=E", "a=B b=A x/c=C", "a b d/c d/g e", scene)
}

pub const after_swap: List<Text> = ["a>b", "b>a", "d/c>x/c", "d/g>x/g", "e>_review/1/dropped/e"]

// Each file holds its first path. One that's named "link" is a symbolic link to that instead.
// If the story's folders are plainly wrong, this checks that they're refused, in place of the
// scene.
pub fn with_story(story: Story, scene: fn()) {
  with_trees(story.before, story.after, "", () => {
    for top in ["old", "new", "eu"] {
      io.make_folders("./{top}") catch e { panic("{e}") }
    }

    for path in story.entries() {
      write_entry(path) catch e { panic("{e}") }
    }

    if story.refusal() is some(message) { expect_refusal("old new eu", message) } else { scene() }
  })
}

fn write_entry(path: Str) {
  top = io.Folder.open_to_edit("eu")
  if path.ends_with("/") { return top.make_folders(names.parent(path)) }
  if not path.ends_with("link") { return write_file("eu/{path}", path) }

  if path.has('/') { top.make_folders(names.parent(path)) }
  file_details.make_symlink_below(top, path, path)
  top.sync(names.parent(path))
}

pub fn write_files(top: Str, files: [File]) {
  for (path, text) in files { write_file("{top}/{path}", text) }
}

pub fn write_journal(hex: Str) {
  write_file("eu/.follow/journal", codec.from_hex(hex) else panic("it's hex"))
}

// Each job is a BEFORE and an AFTER, and has to succeed.
pub fn apply_jobs(jobs: [Str]) {
  for operands in jobs { expect run_command("apply {operands} eu").exit_code == 0 }
}

pub fn all_files() -> Map<Text, List<u8>> { main_host().edit_disk(disk => copy disk.files) }

pub fn original_files() -> Map<Text, List<u8>> {
  var files = all_files()
  files.retain((path, _) => not path.starts_with("eu/"))
  files
}

// Returns each translated file's contents, which are its first path, and the path that it has now.
pub fn translated_files() -> List<Move> {
  all_files()
    .filter_map((full_path, contents) => {
      path = try full_path.strip_prefix("eu/")
      if path.starts_with(".follow/") or path.contains("report.txt") { return none }
      Move { from: contents.utf8_lossy(), to: path }
    })
    .sorted_by(file => file.from)
}

pub fn whereabouts() -> List<Text> { translated_files().map(file => "{file.from}>{file.to}") }

pub fn has_folder(path: Str) -> Bool { main_host().edit_disk(disk => disk.is_folder(path)) }

// Describes all that's in the translation, apart from the journal and the reports.
pub fn survey() -> List<Text> {
  {
    top = io.Folder.open_to_read("eu")
    top
      .walk(enter: path => path != ".follow")
      .filter(entry => entry.name != ".follow" and not entry.name.ends_with("/report.txt"))
      .map(entry => match entry.stat.kind {
        :folder => "{entry.name}/"
        :link => "{entry.name} links to {file_details.link_target_in(top, entry.name).utf8_lossy()}"
        else => "{entry.name} holds {top.read(entry.name).utf8_lossy()}"
      })
      .sorted()
  } catch e {
    panic("{e}")
  }
}

// Returns how `survey` ends the line for a file or a link, wherever that is now.
pub fn identity(first_path: Str) -> Text {
  if first_path.ends_with("link") { " links to {first_path}" } else { " holds {first_path}" }
}

// Returns what `survey` should find once the story's job is done.
pub fn last_survey(story: Story) -> List<Text> {
  var lines = Set<Text>()
  for (from, to) in story.endings {
    lines.extend(stories.folders_above(to)[1..])
    if not from.ends_with("/") { lines.add(to + identity(from)) }
  }

  lines.keys().sorted()
}

pub fn expect_refusal(arguments: Str, reason: Str) {
  for result in try_each_command(arguments) {
    expect result == CommandResult { exit_code: 1, stderr: "follow: {reason}\n" }
  }
}

pub fn expect_wrong_command_line(arguments: Str, mention: Str) {
  for result in try_each_command(arguments) {
    expect result.exit_code == 2 and result.stdout == "" and result.stderr.contains(mention)
  }
}

// None of the commands may change anything.
fn try_each_command(arguments: Str) -> List<CommandResult> {
  (files, entries, had_journal) = (all_files(), survey(), has_folder("eu/.follow"))
  ["plan", "apply", "links"].map(command => {
    result = run_command("{command} {arguments}")
    expect all_files() == files and survey() == entries and has_folder("eu/.follow") == had_journal
    result
  })
}

pub const already_followed = "The translation has already followed this reorganization.\n"

pub const moved_on =
  "the translation has moved on from BEFORE, so use the last run's AFTER in its place"

pub const no_record = CommandResult {
  exit_code: 1,
  stderr: "follow: no record of this job's links\n",
}
