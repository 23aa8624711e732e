// Helpers for the tests in end_to_end/, which run the real main on a simulated machine.
import codec
import file_details
import io
import server/scenarios {
  CommandResult, check_concurrent, main_host, power_loss, read_file, run_command, write_file,
}
import ./names { Move }
import ./samples { File, pages, words }
import ./stories { Plot, Story }

// Each word of `translation` is a file in eu/, which holds its first path.
pub fn with_files(originals: [File], translation: Str, scene: fn()) {
  scenarios.run(main, autostart: false, () => {
    write_files(".", originals)
    for path in translation.words() { write_file("eu/{path}", path) }
    scene()
  })
}

// The originals are in old/ and new/, and are written as for `samples.pages`.
pub fn with_trees(before: Str, after: Str, translation: Str, scene: fn()) {
  with_files(in_folder("old", pages(before)) + in_folder("new", pages(after)), translation, scene)
}

pub fn in_folder(top: Str, files: [File]) -> List<File> {
  files.map(((path, text)) => ("{top}/{path}", copy text))
}

pub fn with_basque_manual(scene: fn()) {
  with_trees(
    "index=I guide/start=A guide/tour=BC guide/faq=D guide/setup=EF guide/fax=G misc/a=H misc/b=J",
    "index=I use/start=A use/tour=BCZ help/faq=D use/linux=E use/mac=F help/a=H legal/b=J",
    "index guide/start guide/tour guide/faq guide/setup guide/fax guide/glosategia guide/irudiak/bat misc/a misc/oharrak",
    scene,
  )
}

// A swap is the change that a repeat would undo.
pub fn with_swap(scene: fn()) {
  with_trees("a=A b=B d/c=C e=E", "a=B b=A x/c=C", "a b d/c d/g e", scene)
}

pub const after_swap: List<Text> = ["a>b", "b>a", "d/c>x/c", "d/g>x/g", "e>_review/1/dropped/e"]

// Each file holds its first path. One that's named "link" is a symbolic link to that instead.
// If the story's folders are plainly wrong, this checks that they're refused, in place of the
// scene.
pub fn with_story(story: Story, scene: fn()) {
  with_trees(story.before, story.after, "", () => {
    for top in ["old", "new", "eu"] {
      io.make_folders("./{top}") catch e { panic("{e}") }
    }

    for path in story.entries() {
      write_entry(path) catch e { panic("{e}") }
    }

    if story.refusal() is some(message) { expect_refusal("old new eu", message) } else { scene() }
  })
}

fn write_entry(path: Str) {
  top = io.Folder.open_to_edit("eu")
  if path.ends_with("/") { return top.make_folders(names.parent(path)) }
  if not path.ends_with("link") { return write_file("eu/{path}", path) }

  if path.has('/') { top.make_folders(names.parent(path)) }
  file_details.make_symlink_below(top, path, path)
  top.sync(names.parent(path))
}

pub fn write_files(top: Str, files: [File]) {
  for (path, text) in files { write_file("{top}/{path}", text) }
}

fn write_journal(hex: Str) {
  write_file("eu/.follow/journal", codec.from_hex(hex) else panic("it's hex"))
}

// Each job is a BEFORE and an AFTER, and has to succeed.
pub fn apply_jobs(jobs: [Str]) {
  for operands in jobs { expect run_command("apply {operands} eu").exit_code == 0 }
}

pub fn all_files() -> Map<Text, List<u8>> { main_host().edit_disk(disk => copy disk.files) }

pub fn original_files() -> Map<Text, List<u8>> {
  var files = all_files()
  files.retain((path, _) => not path.starts_with("eu/"))
  files
}

// Returns each translated file's contents, which are its first path, and the path that it has now.
pub fn translated_files() -> List<Move> {
  all_files()
    .filter_map((full_path, contents) => {
      path = try full_path.strip_prefix("eu/")
      if path.starts_with(".follow/") or path.contains("report.txt") { return none }
      Move { from: contents.utf8_lossy(), to: path }
    })
    .sorted_by(file => file.from)
}

pub fn whereabouts() -> List<Text> { translated_files().map(file => "{file.from}>{file.to}") }

pub fn has_folder(path: Str) -> Bool { main_host().edit_disk(disk => disk.is_folder(path)) }

// Describes all that's in the translation, apart from the journal and the reports.
pub fn survey() -> List<Text> {
  {
    top = io.Folder.open_to_read("eu")
    top
      .walk(enter: path => path != ".follow")
      .filter(entry => entry.name != ".follow" and not entry.name.ends_with("/report.txt"))
      .map(entry => match entry.stat.kind {
        :folder => "{entry.name}/"
        :link => "{entry.name} links to {file_details.link_target_in(top, entry.name).utf8_lossy()}"
        else => "{entry.name} holds {top.read(entry.name).utf8_lossy()}"
      })
      .sorted()
  } catch e {
    panic("{e}")
  }
}

// Returns how `survey` ends the line for a file or a link, wherever that is now.
pub fn identity(first_path: Str) -> Text {
  if first_path.ends_with("link") { " links to {first_path}" } else { " holds {first_path}" }
}

// Returns what `survey` should find once the story's job is done.
pub fn last_survey(story: Story) -> List<Text> {
  var lines = Set<Text>()
  for (from, to) in story.endings {
    lines.extend(stories.folders_above(to)[1..])
    if not from.ends_with("/") { lines.add(to + identity(from)) }
  }

  lines.keys().sorted()
}

pub fn expect_refusal(arguments: Str, reason: Str) {
  for result in try_each_command(arguments) {
    expect result == CommandResult { exit_code: 1, stderr: "follow: {reason}\n" }
  }
}

pub fn expect_wrong_command_line(arguments: Str, mention: Str) {
  for result in try_each_command(arguments) {
    expect result.exit_code == 2 and result.stdout == "" and result.stderr.contains(mention)
  }
}

// None of the commands may change anything.
fn try_each_command(arguments: Str) -> List<CommandResult> {
  (files, entries, had_journal) = (all_files(), survey(), has_folder("eu/.follow"))
  ["plan", "apply", "links"].map(command => {
    result = run_command("{command} {arguments}")
    expect all_files() == files and survey() == entries and has_folder("eu/.follow") == had_journal
    result
  })
}

pub const already_followed = "The translation has already followed this reorganization.\n"

pub const moved_on =
  "the translation has moved on from BEFORE, so use the last run's AFTER in its place"

pub const no_record = CommandResult {
  exit_code: 1,
  stderr: "follow: no record of this job's links\n",
}

fn with_linked_manual(scene: fn()) {
  before = "index.md=I guide/start.md=A guide/tour.md=B guide/faq.md=C guide/fax.md=D"
  with_trees(before, "index.md=I use/start.md=A use/tour.md=B help/faq.md=C", "", () => {
    write_files("eu", [
      ("index.md", "# Eskuliburua\n[Hasi](guide/start.md) eta [galderak](guide/faq.md#sarea).\n"),
      (
        "guide/start.md",
        "# Hasi\nIkusi [bisita](./tour.md) eta [faxa](fax.md#bidali).\nItzuli [hasierara](../index.md).\n",
      ),
      ("guide/tour.md", "# Bisita\n![Leihoa](irudiak/leihoa.png)\n"),
      (
        "guide/faq.md",
        "# Galderak\n![Leihoa](irudiak/leihoa.png \"Leihoa\")\n\n[hasi]: start.md\n",
      ),
      ("guide/fax.md", "# Faxa\nIkusi [galderak](faq.md).\n"),
      ("guide/glosategia.md", "# Glosategia\nSarea: ikusi [galderak](faq.md).\n"),
      ("guide/irudiak/leihoa.png", "irudia\n"),
    ])
    scene()
  })
}

const linked_patch = """
  --- a/help/faq.md
  +++ b/help/faq.md
  @@ -2 +2 @@
  -![Leihoa](irudiak/leihoa.png "Leihoa")
  +![Leihoa](../use/irudiak/leihoa.png "Leihoa")
  @@ -4 +4 @@
  -[hasi]: start.md
  +[hasi]: ../use/start.md
  --- a/index.md
  +++ b/index.md
  @@ -2 +2 @@
  -[Hasi](guide/start.md) eta [galderak](guide/faq.md#sarea).
  +[Hasi](use/start.md) eta [galderak](help/faq.md#sarea).
  --- a/use/glosategia.md
  +++ b/use/glosategia.md
  @@ -2 +2 @@
  -Sarea: ikusi [galderak](faq.md).
  +Sarea: ikusi [galderak](../help/faq.md).

  """

test "the patch is the same before and after the job, and no page is changed" with scenarios {
  with_linked_manual(() => {
    (files, contents) = (all_files(), translated_files().map(file => file.from))
    expect run_command("links old new eu") == CommandResult { stdout: linked_patch }
    expect all_files() == files and not has_folder("eu/.follow")

    expect run_command("apply old new eu").exit_code == 0
    expect translated_files().map(file => file.from) == contents

    write_file("eu/index.md", "[Edited since](guide/tour.md)\n")
    expect run_command("apply old new eu").stdout.contains("already followed")
    edited = all_files()
    expect run_command("links {each("old", "new")} new eu")
      == CommandResult { stdout: linked_patch }
    expect all_files() == edited
  })
}

test "links are mended where CommonMark shows them, and not in its code" with scenarios {
  with_trees("faq.md=F tour=T start=S", "help/faq.md=F tour=T start=S", "faq.md tour", () => {
    write_files("eu", [
      ("a.md", "Ikus [eskuliburuaren\n3. kapitulua](faq.md).\n\nEz da [esteka\n1. hau](faq.md).\n"),
      ("b.md", "<!--\n```\n-->\n\n[Galderak](faq.md)\n\n```\n[kodea](faq.md)\n```\n"),
      ("c.md", "<pre>\n~~~~~~\n</pre>\n\n[Galderak](faq.md)\n"),
      ("d.md", "> <a class=\"oharra\"\n>   href=\"faq.md\">Galderak</a>\n"),
      ("e.md", "- item\n  ```\n  code\n- [Galderak](faq.md)\n"),
    ])
    expect run_command("links old new eu").stdout == """
      --- a/a.md
      +++ b/a.md
      @@ -2 +2 @@
      -3. kapitulua](faq.md).
      +3. kapitulua](help/faq.md).
      --- a/b.md
      +++ b/b.md
      @@ -5 +5 @@
      -[Galderak](faq.md)
      +[Galderak](help/faq.md)
      --- a/c.md
      +++ b/c.md
      @@ -5 +5 @@
      -[Galderak](faq.md)
      +[Galderak](help/faq.md)
      --- a/d.md
      +++ b/d.md
      @@ -2 +2 @@
      ->   href="faq.md">Galderak</a>
      +>   href="help/faq.md">Galderak</a>
      --- a/e.md
      +++ b/e.md
      @@ -4 +4 @@
      -- [Galderak](faq.md)
      +- [Galderak](help/faq.md)

      """
  })
}

test "the next job's patch takes the last one's place" with scenarios {
  with_linked_manual(() => {
    write_files("newer", pages("index.md=I use/start.md=A use/tour.md=B help/faq.md=C news.md=N"))
    apply_jobs(["old new", "new newer"])
    expect run_command("links new newer eu") == CommandResult {}
    expect_refusal("old new eu", moved_on)
  })
}

test "a job that only moves untranslated pages has a patch too" with scenarios {
  with_trees("i.md=I a=A", "i.md=I b=A", "", () => {
    write_file("eu/i.md", "[](a)\n")
    expect run_command("apply old new eu").exit_code == 0
    expect run_command("links old new eu").stdout.ends_with("-[](a)\n+[](b)\n")
  })
}

test "renumbered chapters, untranslated pages and places outside are all mended" with scenarios {
  before = "ch1/index.md=A ch2/index.md=B about.html=C top.md=T"
  after = "ch1/index.md=P ch2/index.md=A ch3/index.md=B site/about.html=C top.md=T"
  with_trees(before, after, "", () => {
    for path in ["old/key map.md", "new/ref/keys (all).md"] { write_file(path, words("key", 14)) }
    first_chapter = """
      [Hurrengoa](../ch2/index.md)
      `[kodea](../ch2/index.md)`

      ```
      [kodea](../ch2/index.md)
      ```
      [Teklak](../key%20map.md?v=2#ktrl)
      [Webgunea](https://example.org/ch2/index.md) [erroa](/ch2/index.md) [goian](#goian)
      [karpeta](../ch2/) [hautsia](../ez.md)

      """
    write_files("eu", [
      ("ch1/index.md", first_chapter),
      ("ch2/index.md", "[Aurrekoa](../ch1/index.md)"),
      (
        "about.html",
        "<a href=\"ch1/index.md\">Hasi</a> <img src='../logo.png'>\r\n<p>[Hasi](ch1/index.md)</p>\r\n",
      ),
      ("ch1/oharrak.txt", "[Hurrengoa](../ch2/index.md)\n"),
    ])

    expect run_command("links old new eu").stdout == """
      --- a/ch2/index.md
      +++ b/ch2/index.md
      @@ -1 +1 @@
      -[Hurrengoa](../ch2/index.md)
      +[Hurrengoa](../ch3/index.md)
      @@ -7 +7 @@
      -[Teklak](../key%20map.md?v=2#ktrl)
      +[Teklak](../ref/keys%20%28all%29.md?v=2#ktrl)
      --- a/ch3/index.md
      +++ b/ch3/index.md
      @@ -1 +1 @@
      -[Aurrekoa](../ch1/index.md)
      \\ No newline at end of file
      +[Aurrekoa](../ch2/index.md)
      \\ No newline at end of file
      --- a/site/about.html
      +++ b/site/about.html
      @@ -1 +1 @@
      -<a href="ch1/index.md">Hasi</a> <img src='../logo.png'>\r
      +<a href="../ch2/index.md">Hasi</a> <img src='../../logo.png'>\r

      """
  })
}

test "a page that can't be read still moves, with a warning" with scenarios {
  with_trees("a.md=A b.md=B c.md=C", "x/a.md=A y/b.md=B y/c.md=C", "b.md", () => {
    write_file("eu/a.md", "[](b.md)\n")
    write_file("eu/c.md", [0xff, 0xfe, '[', 0])
    file_details.chmod("eu/b.md", 0) catch e { panic("{e}") }
    stderr = """
      follow: the links in b.md weren't checked: "eu/b.md": access is denied
      follow: the links in c.md weren't checked: it's in UTF-16

      """
    stdout = "--- a/x/a.md\n+++ b/x/a.md\n@@ -1 +1 @@\n-[](b.md)\n+[](../y/b.md)\n"
    expect run_command("links old new eu") == CommandResult { stdout, stderr }
    result = run_command("apply old new eu")
    expect result.exit_code == 0 and result.stderr == stderr
    expect read_file("eu/y/b.md") == "b.md"
    expect run_command("links old new eu") == CommandResult { stdout, stderr }
    expect run_command("apply old new eu").stderr == ""
  })
}

const linked_report = """
  Folder moves:
    guide/ -> use/

  Exceptions:
    guide/faq.md -> help/faq.md

  Local extras carried along:
    guide/glosategia.md -> use/glosategia.md
    guide/irudiak/leihoa.png -> use/irudiak/leihoa.png

  For review, in _review/1/:
    guide/fax.md: dropped from the original

  Links that need a person:
    use/start.md:2: fax.md#bidali

  5 following, 1 for review, 1 staying.
  Links to mend: 5.

  """

test "the report lists the links that need a person, and counts the others" with scenarios {
  with_linked_manual(() => {
    for command in ["plan", "apply"] {
      expect run_command("{command} old new eu") == CommandResult { stdout: linked_report }
    }
  })
}

test "a link to what is or would be held needs a person, unless its page is held" with scenarios {
  before = "index.md=I g/a.md=A g/b.md=B g/c.md=CD"
  with_trees(before, "index.md=I x/a.md=A y/b.md=B z/c1.md=C z/c2.md=D", "", () => {
    write_files("eu", [
      ("index.md", "[Glosategia](g/glosategia.md)\n"),
      ("g/a.md", "# A\n[C](c.md#bi) eta [glosategia](./glosategia.md)\n[Hasiera](../index.md)\n"),
      ("g/glosategia.md", "[A](a.md) eta [C](c.md)\n"),
    ])

    expect run_command("links old new eu") == CommandResult {}
    expect run_command("plan old new eu").stdout == """
      Exceptions:
        g/a.md -> x/a.md

      For review, in _review/1/:
        g/glosategia.md: its neighbors scattered

      Links that need a person:
        index.md:1: g/glosategia.md
        x/a.md:2: c.md#bi
        x/a.md:2: ./glosategia.md

      1 following, 1 for review, 1 staying.

      """
  })
}

test "links are listed by their pages' bytes, and are safe to print" with scenarios {
  with_trees("i=I gone=G", "i=I", "i", () => {
    write_files("eu", [
      ("a/b.md", "[](../gone)\n\r\n\n<img src='../gone#\u{1b}'>"),
      ("a.html", "<a href='gone'>"),
    ])

    expect run_command("plan old new eu").stdout.starts_with("""
      Links that need a person:
        a.html:1: gone
        a/b.md:1: ../gone
        a/b.md:4: ../gone#\u{fffd}

      """)
  })
}

// Each page links to itself, by a name that the other is about to take.
fn with_linked_swap(scene: fn()) {
  with_trees("a.md=A b.md=B", "a.md=B b.md=A", "", () => {
    write_files("eu", [("a.md", "[A](a.md)\n"), ("b.md", "[B](b.md)\n")])
    scene()
  })
}

fn swap_patch(warnings: Str) -> Text {
  var patch = ""
  for (label, from, to) in [("B", "b.md", "a.md"), ("A", "a.md", "b.md")] {
    if warnings.contains("the links in {from} weren't checked") { continue }
    patch.add("--- a/{to}\n+++ b/{to}\n@@ -1 +1 @@\n-[{label}]({from})\n+[{label}]({to})\n")
  }

  patch
}

test "whatever fails, the patch is the same during and after the job" with scenarios {
  set_time_limit(120s)
  with_linked_swap(() => {
    expect run_command("links old new eu") == CommandResult { stdout: swap_patch(warnings: "") }
    _ = simulate(() => run_command("apply old new eu"))

    // If the fault kept a page from being read, the patch leaves it out, and says so.
    during = run_command("links old new eu")
    expect during.stdout == swap_patch(warnings: during.stderr)
    expect run_command("apply old new eu").exit_code == 0
    power_loss()
    after = run_command("links old new eu")
    expect after.stdout == during.stdout and after.stdout == swap_patch(warnings: after.stderr)
  })
}

test "the patch is the same if it's asked for while the job is running" with scenarios {
  set_time_limit(120s)
  (first, second) = each(("apply", "links"), ("links", "apply"))
  with_linked_swap(() => check_concurrent("{first} old new eu", "{second} old new eu"))
}

test "a job that the older program began is finished, but has no patch" with scenarios {
  with_files([("old/a.md", "one\n"), ("new/b.md", "one\n")], "a.md", () => {
    // This was saved just before a.md was moved.
    saved = "85bd07a7667bc7abc904efa104a7667bc7b1c942f4e058202c8b08da5ce60398e1f19af0e5dccc744df2"
      + "74b826abe585eaba68c52543480644612e6d646144622e6d64582025e8ab06c2dad1a7302727905857ec"
      + "62795d5a60a9c02e2c8964997f9081bebc58208adc50a232821cd0473c769690b2419e0cd0cbb17ef98a"
      + "479bede56d28c118ce58208adc50a232821cd0473c769690b2419e0cd0cbb17ef98a479bede56d28c118"
      + "ce83502d412fb6505842457863657074696f6e733a0a2020612e6d64202d3e20622e6d640a0a3120666f"
      + "6c6c6f77696e672c203020666f72207265766965772c20302073746179696e672e0aa203f721383a25a4"
      + "a102610ab815555f7265766965772f312f6d6f76696e672f612e6d6444612e6d64a302b1c9cddb475f72"
      + "6576696577837c0c8a3e354119ed010000495f7265766965772f31837c0c8a3e354119ed010000505f72"
      + "65766965772f312f6d6f76696e67837c0c8a3e354119ed01000060a102610ab81544622e6d64555f7265"
      + "766965772f312f6d6f76696e672f612e6d646063505f7265766965772f312f6d6f76696e67495f726576"
      + "6965772f31475f726576696577495f7265766965772f31"
    write_file("eu/.follow/journal", codec.from_hex(saved) else panic("it's hex"))
    during = run_command("links old new eu")
    expect during.exit_code == 1 and during.stdout == ""
    expect during.stderr.ends_with(no_record.stderr)

    expect run_command("apply old new eu").exit_code == 0
    expect whereabouts() == ["a.md>b.md"]
    expect run_command("links old new eu") == no_record

    expect run_command("apply new old eu").exit_code == 0
    expect run_command("links new old eu") == CommandResult {}
  })
}

fn with_scattered_glossary(scene: fn()) {
  with_trees("guide/start.md=A guide/faq.md=B", "use/start.md=A help/faq.md=B", "", () => {
    write_files("eu", [
      ("guide/start.md", "Ikus [glosategia](glosategia.md#a).\n"),
      ("guide/faq.md", "Ikus [oharrak](oharrak.txt).\n"),
      ("guide/glosategia.md", "# Glosategia\n[Hasiera](start.md)\n"),
      ("guide/oharrak.txt", "Oharrak\n"),
    ])
    scene()
  })
}

const put_glossary = "--put guide/glosategia.md=hiztegia/hitzak.md"

const glossary_report = """
  Exceptions:
    guide/faq.md -> help/faq.md
    guide/start.md -> use/start.md

  Local extras carried along:
    guide/glosategia.md -> hiztegia/hitzak.md

  For review, in _review/1/:
    guide/oharrak.txt: its neighbors scattered

  Links that need a person:
    help/faq.md:1: oharrak.txt

  3 following, 1 for review, 0 staying.
  Links to mend: 2.

  """

const glossary_patch = """
  --- a/hiztegia/hitzak.md
  +++ b/hiztegia/hitzak.md
  @@ -2 +2 @@
  -[Hasiera](start.md)
  +[Hasiera](../use/start.md)
  --- a/use/start.md
  +++ b/use/start.md
  @@ -1 +1 @@
  -Ikus [glosategia](glosategia.md#a).
  +Ikus [glosategia](../hiztegia/hitzak.md#a).

  """

test "an extra goes where it's put, and the links to it and in it are mended" with scenarios {
  with_scattered_glossary(() => {
    operands = "old new eu {put_glossary}"
    expect run_command("plan {operands}") == CommandResult { stdout: glossary_report }
    expect run_command("links {operands}") == CommandResult { stdout: glossary_patch }
    expect run_command("apply {operands}") == CommandResult { stdout: glossary_report }
    expect read_file("eu/hiztegia/hitzak.md") == "# Glosategia\n[Hasiera](start.md)\n"
    expect not has_folder("eu/guide")

    // FROM is gone by now.
    expect run_command("apply {operands}") == CommandResult { stdout: already_followed }
    expect run_command("links {each(operands, "old new eu")}")
      == CommandResult { stdout: glossary_patch }
  })
}

fn with_screenshots(scene: fn()) {
  extras = "guide/leihoa.png guide/menua.png guide/taldea.md"
  with_trees("guide/start.md=A guide/setup.md=B", "use/start.md=A use/setup.md=B", extras, () => {
    write_files("eu", [
      ("guide/start.md", "![Leihoa](leihoa.png) ![Menua](menua.png)\n"),
      ("guide/setup.md", "[Taldea](taldea.md)\n"),
    ])
    scene()
  })
}

test "an extra can be put apart from its neighbors, or where it is" with scenarios {
  with_screenshots(() => {
    puts = "--put guide/leihoa.png=irudiak/leihoa.png --put guide/taldea.md=guide/taldea.md"
    stdout = """
      Folder moves:
        guide/ -> use/

      Exceptions:
        guide/taldea.md stays

      Local extras carried along:
        guide/leihoa.png -> irudiak/leihoa.png
        guide/menua.png -> use/menua.png

      4 following, 0 for review, 1 staying.
      Links to mend: 2.

      """
    expect run_command("plan old new eu {puts}") == CommandResult { stdout }
  })
}

test "only an extra can be put" with scenarios {
  with_screenshots(() => {
    write_files("eu", [(".git/HEAD", "ref"), ("_review/1/unplaced/a", "held")])
    io.make_folders("eu/hutsik") catch e { panic("{e}") }
    for from in [
      "guide/setup.md", "guide/leihoak.png", "guide", "guide/", "hutsik", "hutsik/", ".", ".git",
      ".git/HEAD", "_review/1/unplaced/a", "../eu/guide/menua.png",
    ] {
      puts = "--put guide/taldea.md=taldea.md --put {from}=ezarpenak.md"
      expect_refusal("old new eu {puts}", "{from} is not an extra")
    }
  })
}

test "a --put without both paths, or with the same FROM again, is a wrong command line"
    with scenarios {
  with_screenshots(() => {
    for value in ["", "guide/leihoa.png", "guide/leihoa.png=", "=a.png", "="] {
      expect_wrong_command_line("old new eu --put '{value}'", "--put")
    }

    for again in ["guide/leihoa.png=b.png", "guide/leihoa.png=a.png", "./guide/leihoa.png=b.png"] {
      expect_wrong_command_line("old new eu --put guide/leihoa.png=a.png --put {again}", "twice")
    }
  })
}

test "a TO that isn't a file's path in the translation is a wrong command line" with scenarios {
  with_screenshots(() => {
    for to in ["../new/a.png", "use/../../a.png", "/a.png", "irudiak/", "."] {
      expect_wrong_command_line("old new eu --put guide/leihoa.png={to}", "inside the translation")
    }
  })
}

test "a --put is split at its first =, and its paths are tidied" with scenarios {
  with_trees("a/1=A", "x/1=A", "a/1 a/g", () => {
    expect run_command("apply old new eu --put ./a//g=./y//k=v").exit_code == 0
    expect whereabouts() == ["a/1>x/1", "a/g>y/k=v"]
  })
}

test "an extra that's put in a page's place is held, however that's spelled" with scenarios {
  with_trees("a/1=A", "x/1=A", "a/1 a/g", () => {
    result = run_command("apply old new eu --put a/g={each("x/1", "./x//1")}")
    expect result.stdout.contains("  a/g: something else needs its place, x/1\n")
    expect whereabouts() == ["a/1>x/1", "a/g>_review/1/unplaced/a/g"]
  })
}

test "with some extras put by hand, everything ends where the story says" (
  plot: Plot,
  puts: stories.Puts,
) with scenarios {
  set_time_limit(120s)
  story = stories.tell(plot, puts)
  options = story.puts.map((from, to) => "--put {from}={to}").join(" ")
  with_story(story, () => {
    planned = run_command("plan old new eu {options}")
    expect run_command("apply old new eu {options}") == CommandResult { stdout: planned.stdout }
    expect survey() == last_survey(story)
    expect run_command("apply old new eu {options}").exit_code == 0
    expect survey() == last_survey(story)
  })
}

test "an interrupted job keeps its puts, and refuses any other" with scenarios {
  with_trees("a/1=A", "x/1=A", "a/1 a/g a/h", () => {
    main_host().edit_disk(disk => { disk.denied = ["eu/x"] })
    expect run_command("apply old new eu --put a/g=y/g").stderr.contains("apply again to finish")
    main_host().edit_disk(disk => { disk.denied = [] })
    for (puts, from) in [("a/g=z/g", "a/g"), ("a/h=a/h", "a/h"), ("a/g=y/g --put a/h=y/h", "a/h")] {
      expect_refusal(
        "old new eu --put {puts}",
        "an interrupted job has to be finished first, and it wasn't given this --put for {from}",
      )
    }

    expect run_command("apply old new eu {each("", "--put a/g=y/g")}").exit_code == 0
    expect whereabouts() == ["a/1>x/1", "a/g>y/g", "a/h>x/h"]
  })
}

test "a --put that comes after its job moves nothing, and gets a warning" with scenarios {
  with_trees("a/1=A", "x/1=A", "a/1 a/g", () => {
    expect run_command("apply old new eu {each("", "--put a/g=x/g")}").exit_code == 0
    from = each("a/g", "x/g")
    expect run_command("apply old new eu --put {from}=y/g") == CommandResult {
      stdout: already_followed,
      stderr: "follow: the job is already done, so the --put for {from} wasn't used\n",
    }

    expect whereabouts() == ["a/1>x/1", "a/g>x/g"]
  })
}

test "a --put holds for one job, and the next can have its own" with scenarios {
  with_trees("a/1=A", "x/1=A", "a/1 a/g a/h", () => {
    write_files("newer", pages("y/1=A"))
    expect run_command("apply old new eu --put a/g=x/k").exit_code == 0
    for _ in 0..2 {
      expect run_command("apply new newer eu --put x/h=h").stderr == ""
    }

    expect whereabouts() == ["a/1>y/1", "a/g>y/k", "a/h>h"]
  })
}

test "whatever fails, the same command takes an extra where it was put" with scenarios {
  set_time_limit(120s)
  with_trees("a/1=A", "x/1=A", "a/1 a/g", () => {
    command = "apply old new eu --put a/g=y/k"
    _ = simulate(() => run_command(command))
    expect read_file("eu/x/g") is none
    expect run_command(command).exit_code == 0
    power_loss()
    expect whereabouts() == ["a/1>x/1", "a/g>y/k"]
  })
}

test "of two jobs at once that put an extra in different places, only one is done" with scenarios {
  set_time_limit(120s)
  with_trees("a=A", "a=A", "a g", () => {
    check_concurrent("apply old new eu --put g=h", "apply old new eu --put g=k")
  })
}

test "the help shows --put" with scenarios {
  with_files([], "", () => {
    expect run_command("{each("", "plan", "apply", "links")} --help").stdout
      .contains("--put FROM=TO")
  })
}

test "a --put to an untranslated page's path is held, and the rest follows" with scenarios {
  with_trees(
    "1.md=A 2.md=B",
    "docs/1.md=A docs/2.md=B",
    ".gitignore 1.md hitzak.md nota.txt",
    () => {
      expect run_command("plan old new eu --put hitzak.md=docs/2.md").stdout == """
        Folder moves:
          ./ -> docs/

        Exceptions:
          .gitignore stays

        Local extras carried along:
          nota.txt -> docs/nota.txt

        For review, in _review/1/:
          hitzak.md: something else needs its place, docs/2.md

        2 following, 1 for review, 1 staying.

        """
    },
  )
}

test "links are mended in indented code, in a table's row and in a comment" with scenarios {
  with_trees(
    "index.md=I tour.md=T faq.md=F",
    "index.md=I tour.md=T help/faq.md=F",
    "faq.md",
    () => {
      page = """
            [koskatua](faq.md)

        | ` | a |
        | [taula](faq.md) | ` |

        - zerrenda
          ```
          [kodea](faq.md)
        - [ondoren](faq.md)

        <!-- <a href="faq.md?a=1&amp;b=2">Galderak</a> -->

        """
      write_file("eu/index.md", page)
      expect run_command("links old new eu").stdout == """
        --- a/index.md
        +++ b/index.md
        @@ -1 +1 @@
        -    [koskatua](faq.md)
        +    [koskatua](help/faq.md)
        @@ -4 +4 @@
        -| [taula](faq.md) | ` |
        +| [taula](help/faq.md) | ` |
        @@ -9 +9 @@
        -- [ondoren](faq.md)
        +- [ondoren](help/faq.md)
        @@ -11 +11 @@
        -<!-- <a href="faq.md?a=1&amp;b=2">Galderak</a> -->
        +<!-- <a href="help/faq.md?a=1&amp;b=2">Galderak</a> -->

        """
    },
  )
}
