// Helpers for the tests in end_to_end/, which run the real main on a simulated machine.
import codec
import file_details
import io
import server/scenarios {
  CommandResult, check_concurrent, main_host, power_loss, read_file, run_command, write_file,
}
import ./names { Move }
import ./samples { File, pages }
import ./stories { Plot, Story }

// Each word of `translation` is a file in eu/, which holds its first path.
pub fn with_files(originals: [File], translation: Str, scene: fn()) {
  scenarios.run(main, autostart: false, () => {
    write_files(".", originals)
    for path in translation.words() { write_file("eu/{path}", path) }
    scene()
  })
}

// The originals are in old/ and new/, and are written as for `samples.pages`.
pub fn with_trees(before: Str, after: Str, translation: Str, scene: fn()) {
  with_files(in_folder("old", pages(before)) + in_folder("new", pages(after)), translation, scene)
}

pub fn in_folder(top: Str, files: [File]) -> List<File> {
  files.map(((path, text)) => ("{top}/{path}", copy text))
}

pub fn with_basque_manual(scene: fn()) {
  with_trees(
    "index=I guide/start=A guide/tour=BC guide/faq=D guide/setup=EF guide/fax=G misc/a=H misc/b=J",
    "index=I use/start=A use/tour=BCZ help/faq=D use/linux=E use/mac=F help/a=H legal/b=J",
    "index guide/start guide/tour guide/faq guide/setup guide/fax guide/glosategia guide/irudiak/bat misc/a misc/oharrak",
    scene,
  )
}

// A swap is the change that a repeat would undo.
pub fn with_swap(scene: fn()) {
  with_trees("a=A b=B d/c=C e=E", "a=B b=A x/c=C", "a b d/c d/g e", scene)
}

pub const after_swap: List<Text> = ["a>b", "b>a", "d/c>x/c", "d/g>x/g", "e>_review/1/dropped/e"]

// Each file holds its first path. One that's named "link" is a symbolic link to that instead.
// If the story's folders are plainly wrong, this checks that they're refused, in place of the
// scene.
pub fn with_story(story: Story, scene: fn()) {
  with_trees(story.before, story.after, "", () => {
    for top in ["old", "new", "eu"] {
      io.make_folders("./{top}") catch e { panic("{e}") }
    }

    for path in story.entries() {
      write_entry(path) catch e { panic("{e}") }
    }

    if story.refusal() is some(message) { expect_refusal("old new eu", message) } else { scene() }
  })
}

fn write_entry(path: Str) {
  top = io.Folder.open_to_edit("eu")
  if path.ends_with("/") { return top.make_folders(names.parent(path)) }
  if not path.ends_with("link") { return write_file("eu/{path}", path) }

  if path.has('/') { top.make_folders(names.parent(path)) }
  file_details.make_symlink_below(top, path, path)
  top.sync(names.parent(path))
}

pub fn write_files(top: Str, files: [File]) {
  for (path, text) in files { write_file("{top}/{path}", text) }
}

fn write_journal(hex: Str) {
  write_file("eu/.follow/journal", codec.from_hex(hex) else panic("it's hex"))
}

// Each job is a BEFORE and an AFTER, and has to succeed.
pub fn apply_jobs(jobs: [Str]) {
  for operands in jobs { expect run_command("apply {operands} eu").exit_code == 0 }
}

pub fn all_files() -> Map<Text, List<u8>> { main_host().edit_disk(disk => copy disk.files) }

pub fn original_files() -> Map<Text, List<u8>> {
  var files = all_files()
  files.retain((path, _) => not path.starts_with("eu/"))
  files
}

// Returns each translated file's contents, which are its first path, and the path that it has now.
pub fn translated_files() -> List<Move> {
  all_files()
    .filter_map((full_path, contents) => {
      path = try full_path.strip_prefix("eu/")
      if path.starts_with(".follow/") or path.contains("report.txt") { return none }
      Move { from: contents.utf8_lossy(), to: path }
    })
    .sorted_by(file => file.from)
}

pub fn whereabouts() -> List<Text> { translated_files().map(file => "{file.from}>{file.to}") }

pub fn has_folder(path: Str) -> Bool { main_host().edit_disk(disk => disk.is_folder(path)) }

// Describes all that's in the translation, apart from the journal and the reports.
pub fn survey() -> List<Text> {
  {
    top = io.Folder.open_to_read("eu")
    top
      .walk(enter: path => path != ".follow")
      .filter(entry => entry.name != ".follow" and not entry.name.ends_with("/report.txt"))
      .map(entry => match entry.stat.kind {
        :folder => "{entry.name}/"
        :link => "{entry.name} links to {file_details.link_target_in(top, entry.name).utf8_lossy()}"
        else => "{entry.name} holds {top.read(entry.name).utf8_lossy()}"
      })
      .sorted()
  } catch e {
    panic("{e}")
  }
}

// Returns how `survey` ends the line for a file or a link, wherever that is now.
pub fn identity(first_path: Str) -> Text {
  if first_path.ends_with("link") { " links to {first_path}" } else { " holds {first_path}" }
}

// Returns what `survey` should find once the story's job is done.
pub fn last_survey(story: Story) -> List<Text> {
  var lines = Set<Text>()
  for (from, to) in story.endings {
    lines.extend(stories.folders_above(to)[1..])
    if not from.ends_with("/") { lines.add(to + identity(from)) }
  }

  lines.keys().sorted()
}

pub fn expect_refusal(arguments: Str, reason: Str) {
  for result in try_each_command(arguments) {
    expect result == CommandResult { exit_code: 1, stderr: "follow: {reason}\n" }
  }
}

pub fn expect_wrong_command_line(arguments: Str, mention: Str) {
  for result in try_each_command(arguments) {
    expect result.exit_code == 2 and result.stdout == "" and result.stderr.contains(mention)
  }
}

// None of the commands may change anything.
fn try_each_command(arguments: Str) -> List<CommandResult> {
  (files, entries, had_journal) = (all_files(), survey(), has_folder("eu/.follow"))
  ["plan", "apply", "links"].map(command => {
    result = run_command("{command} {arguments}")
    expect all_files() == files and survey() == entries and has_folder("eu/.follow") == had_journal
    result
  })
}

pub const already_followed = "The translation has already followed this reorganization.\n"

pub const moved_on =
  "the translation has moved on from BEFORE, so use the last run's AFTER in its place"

pub const no_record = CommandResult {
  exit_code: 1,
  stderr: "follow: no record of this job's links\n",
}

fn with_scattered_glossary(scene: fn()) {
  with_trees("guide/start.md=A guide/faq.md=B", "use/start.md=A help/faq.md=B", "", () => {
    write_files("eu", [
      ("guide/start.md", "Ikus [glosategia](glosategia.md#a).\n"),
      ("guide/faq.md", "Ikus [oharrak](oharrak.txt).\n"),
      ("guide/glosategia.md", "# Glosategia\n[Hasiera](start.md)\n"),
      ("guide/oharrak.txt", "Oharrak\n"),
    ])
    scene()
  })
}

const put_glossary = "--put guide/glosategia.md=hiztegia/hitzak.md"

const glossary_report = """
  Exceptions:
    guide/faq.md -> help/faq.md
    guide/start.md -> use/start.md

  Local extras carried along:
    guide/glosategia.md -> hiztegia/hitzak.md

  For review, in _review/1/:
    guide/oharrak.txt: its neighbors scattered

  Links that need a person:
    help/faq.md:1: oharrak.txt

  3 following, 1 for review, 0 staying.
  Links to mend: 2.

  """

const glossary_patch = """
  --- a/hiztegia/hitzak.md
  +++ b/hiztegia/hitzak.md
  @@ -2 +2 @@
  -[Hasiera](start.md)
  +[Hasiera](../use/start.md)
  --- a/use/start.md
  +++ b/use/start.md
  @@ -1 +1 @@
  -Ikus [glosategia](glosategia.md#a).
  +Ikus [glosategia](../hiztegia/hitzak.md#a).

  """

test "an extra goes where it's put, and the links to it and in it are mended" with scenarios {
  with_scattered_glossary(() => {
    operands = "old new eu {put_glossary}"
    expect run_command("plan {operands}") == CommandResult { stdout: glossary_report }
    expect run_command("links {operands}") == CommandResult { stdout: glossary_patch }
    expect run_command("apply {operands}") == CommandResult { stdout: glossary_report }
    expect read_file("eu/hiztegia/hitzak.md") == "# Glosategia\n[Hasiera](start.md)\n"
    expect not has_folder("eu/guide")

    // FROM is gone by now.
    expect run_command("apply {operands}") == CommandResult { stdout: already_followed }
    expect run_command("links {each(operands, "old new eu")}")
      == CommandResult { stdout: glossary_patch }
  })
}

fn with_screenshots(scene: fn()) {
  extras = "guide/leihoa.png guide/menua.png guide/taldea.md"
  with_trees("guide/start.md=A guide/setup.md=B", "use/start.md=A use/setup.md=B", extras, () => {
    write_files("eu", [
      ("guide/start.md", "![Leihoa](leihoa.png) ![Menua](menua.png)\n"),
      ("guide/setup.md", "[Taldea](taldea.md)\n"),
    ])
    scene()
  })
}

test "an extra can be put apart from its neighbors, or where it is" with scenarios {
  with_screenshots(() => {
    puts = "--put guide/leihoa.png=irudiak/leihoa.png --put guide/taldea.md=guide/taldea.md"
    stdout = """
      Folder moves:
        guide/ -> use/

      Exceptions:
        guide/taldea.md stays

      Local extras carried along:
        guide/leihoa.png -> irudiak/leihoa.png
        guide/menua.png -> use/menua.png

      4 following, 0 for review, 1 staying.
      Links to mend: 2.

      """
    expect run_command("plan old new eu {puts}") == CommandResult { stdout }
  })
}

test "only an extra can be put" with scenarios {
  with_screenshots(() => {
    write_files("eu", [(".git/HEAD", "ref"), ("_review/1/unplaced/a", "held")])
    io.make_folders("eu/hutsik") catch e { panic("{e}") }
    for from in [
      "guide/setup.md", "guide/leihoak.png", "guide", "guide/", "hutsik", "hutsik/", ".", ".git",
      ".git/HEAD", "_review/1/unplaced/a", "../eu/guide/menua.png",
    ] {
      puts = "--put guide/taldea.md=taldea.md --put {from}=ezarpenak.md"
      expect_refusal("old new eu {puts}", "{from} is not an extra")
    }
  })
}

test "a --put without both paths, or with the same FROM again, is a wrong command line"
    with scenarios {
  with_screenshots(() => {
    for value in ["", "guide/leihoa.png", "guide/leihoa.png=", "=a.png", "="] {
      expect_wrong_command_line("old new eu --put '{value}'", "--put")
    }

    for again in ["guide/leihoa.png=b.png", "guide/leihoa.png=a.png", "./guide/leihoa.png=b.png"] {
      expect_wrong_command_line("old new eu --put guide/leihoa.png=a.png --put {again}", "twice")
    }
  })
}

test "a TO that isn't a file's path in the translation is a wrong command line" with scenarios {
  with_screenshots(() => {
    for to in ["../new/a.png", "use/../../a.png", "/a.png", "irudiak/", "."] {
      expect_wrong_command_line("old new eu --put guide/leihoa.png={to}", "inside the translation")
    }
  })
}

test "a --put is split at its first =, and its paths are tidied" with scenarios {
  with_trees("a/1=A", "x/1=A", "a/1 a/g", () => {
    expect run_command("apply old new eu --put ./a//g=./y//k=v").exit_code == 0
    expect whereabouts() == ["a/1>x/1", "a/g>y/k=v"]
  })
}

test "an extra that's put in a page's place is held, however that's spelled" with scenarios {
  with_trees("a/1=A", "x/1=A", "a/1 a/g", () => {
    result = run_command("apply old new eu --put a/g={each("x/1", "./x//1")}")
    expect result.stdout.contains("  a/g: something else needs its place, x/1\n")
    expect whereabouts() == ["a/1>x/1", "a/g>_review/1/unplaced/a/g"]
  })
}

test "with some extras put by hand, everything ends where the story says" (
  plot: Plot,
  puts: stories.Puts,
) with scenarios {
  set_time_limit(120s)
  story = stories.tell(plot, puts)
  options = story.puts.map((from, to) => "--put {from}={to}").join(" ")
  with_story(story, () => {
    planned = run_command("plan old new eu {options}")
    expect run_command("apply old new eu {options}") == CommandResult { stdout: planned.stdout }
    expect survey() == last_survey(story)
    expect run_command("apply old new eu {options}").exit_code == 0
    expect survey() == last_survey(story)
  })
}

test "an interrupted job keeps its puts, and refuses any other" with scenarios {
  with_trees("a/1=A", "x/1=A", "a/1 a/g a/h", () => {
    main_host().edit_disk(disk => { disk.denied = ["eu/x"] })
    expect run_command("apply old new eu --put a/g=y/g").stderr.contains("apply again to finish")
    main_host().edit_disk(disk => { disk.denied = [] })
    for (puts, from) in [("a/g=z/g", "a/g"), ("a/h=a/h", "a/h"), ("a/g=y/g --put a/h=y/h", "a/h")] {
      expect_refusal(
        "old new eu --put {puts}",
        "an interrupted job has to be finished first, and it wasn't given this --put for {from}",
      )
    }

    expect run_command("apply old new eu {each("", "--put a/g=y/g")}").exit_code == 0
    expect whereabouts() == ["a/1>x/1", "a/g>y/g", "a/h>x/h"]
  })
}

test "a --put that comes after its job moves nothing, and gets a warning" with scenarios {
  with_trees("a/1=A", "x/1=A", "a/1 a/g", () => {
    expect run_command("apply old new eu {each("", "--put a/g=x/g")}").exit_code == 0
    from = each("a/g", "x/g")
    expect run_command("apply old new eu --put {from}=y/g") == CommandResult {
      stdout: already_followed,
      stderr: "follow: the job is already done, so the --put for {from} wasn't used\n",
    }

    expect whereabouts() == ["a/1>x/1", "a/g>x/g"]
  })
}

test "a --put holds for one job, and the next can have its own" with scenarios {
  with_trees("a/1=A", "x/1=A", "a/1 a/g a/h", () => {
    write_files("newer", pages("y/1=A"))
    expect run_command("apply old new eu --put a/g=x/k").exit_code == 0
    for _ in 0..2 {
      expect run_command("apply new newer eu --put x/h=h").stderr == ""
    }

    expect whereabouts() == ["a/1>y/1", "a/g>y/k", "a/h>h"]
  })
}

test "whatever fails, the same command takes an extra where it was put" with scenarios {
  set_time_limit(120s)
  with_trees("a/1=A", "x/1=A", "a/1 a/g", () => {
    command = "apply old new eu --put a/g=y/k"
    _ = simulate(() => run_command(command))
    expect read_file("eu/x/g") is none
    expect run_command(command).exit_code == 0
    power_loss()
    expect whereabouts() == ["a/1>x/1", "a/g>y/k"]
  })
}

test "of two jobs at once that put an extra in different places, only one is done" with scenarios {
  set_time_limit(120s)
  with_trees("a=A", "a=A", "a g", () => {
    check_concurrent("apply old new eu --put g=h", "apply old new eu --put g=k")
  })
}

test "the help shows --put" with scenarios {
  with_files([], "", () => {
    expect run_command("{each("", "plan", "apply", "links")} --help").stdout
      .contains("--put FROM=TO")
  })
}

test "a --put to an untranslated page's path is held, and the rest follows" with scenarios {
  with_trees(
    "1.md=A 2.md=B",
    "docs/1.md=A docs/2.md=B",
    ".gitignore 1.md hitzak.md nota.txt",
    () => {
      expect run_command("plan old new eu --put hitzak.md=docs/2.md").stdout == """
        Folder moves:
          ./ -> docs/

        Exceptions:
          .gitignore stays

        Local extras carried along:
          nota.txt -> docs/nota.txt

        For review, in _review/1/:
          hitzak.md: something else needs its place, docs/2.md

        2 following, 1 for review, 1 staying.

        """
    },
  )
}
