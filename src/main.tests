// These tests run the real main on a simulated machine.
import server/scenarios { CommandResult, main_host, read_file, run_command, write_file }
import ./names { Move }
import ./samples

// The originals are written as for `samples.pages`. Each translated file holds its first path.
fn with_trees(before: Str, after: Str, translation: Str, scene: fn()) {
  scenarios.run(main, autostart: false, () => {
    write_original("old", before)
    write_original("new", after)
    for path in translation.words() { write_file("eu/{path}", path) }
    scene()
  })
}

fn write_original(top: Str, files: Str) {
  for (path, text) in samples.pages(files) { write_file("{top}/{path}", text) }
}

fn all_files() -> Map<Text, List<u8>> { main_host().edit_disk(disk => copy disk.files) }

// Returns each translated file's contents, which are its first path, and the path that it has now.
fn translated_files() -> List<Move> {
  all_files()
    .filter_map((full_path, contents) => {
      path = try full_path.strip_prefix("eu/")
      if path.starts_with(".follow/") or path.contains("report.txt") { return none }
      Move { from: contents.utf8_lossy(), to: path }
    })
    .sorted_by(file => file.from)
}

fn whereabouts() -> List<Text> { translated_files().map(file => "{file.from}>{file.to}") }

fn has_folder(path: Str) -> Bool { main_host().edit_disk(disk => disk.is_folder(path)) }

fn with_basque_manual(scene: fn()) {
  with_trees(
    "index=I guide/start=A guide/tour=BC guide/faq=D guide/setup=EF guide/fax=G misc/a=H misc/b=J",
    "index=I use/start=A use/tour=BCZ help/faq=D use/linux=E use/mac=F help/a=H legal/b=J",
    "index guide/start guide/tour guide/faq guide/setup guide/fax guide/glosategia guide/irudiak/bat misc/a misc/oharrak",
    scene,
  )
}

const basque_report = """
  Folder moves:
    guide/ -> use/

  Exceptions:
    guide/faq -> help/faq
    misc/a -> help/a

  Local extras carried along:
    guide/glosategia -> use/glosategia
    guide/irudiak/bat -> use/irudiak/bat

  For review, in _review/1/:
    guide/fax: dropped from the original
    guide/setup: split into use/linux, use/mac
    misc/oharrak: its neighbors scattered

  6 following, 3 for review, 1 staying.

  """

test "the plan explains the moves, and makes none" with scenarios {
  with_basque_manual(() => {
    files = all_files()
    expect run_command("plan old new eu") == CommandResult { stdout: basque_report }
    expect all_files() == files
  })
}

test "applying makes the planned moves" with scenarios {
  with_basque_manual(() => {
    expect run_command("apply old new eu") == CommandResult { stdout: basque_report }
    expect whereabouts() == [
      "guide/faq>help/faq",
      "guide/fax>_review/1/dropped/guide/fax",
      "guide/glosategia>use/glosategia",
      "guide/irudiak/bat>use/irudiak/bat",
      "guide/setup>_review/1/split/guide/setup",
      "guide/start>use/start",
      "guide/tour>use/tour",
      "index>index",
      "misc/a>help/a",
      "misc/oharrak>_review/1/unplaced/misc/oharrak",
    ]
    expect read_file("eu/_review/1/report.txt") == basque_report
    expect not ["eu/guide", "eu/misc", "eu/_review/1/moving"].any(folder => has_folder(folder))
  })
}

test "files can swap names, with each other or with folders" with scenarios {
  with_trees("a=A b=B c=C d/index=D", "a=B b=A c/index=C d=D", "a b c d/index", () => {
    expect run_command("apply old new eu").exit_code == 0
    expect whereabouts() == ["a>b", "b>a", "c>c/index", "d/index>d"]
    expect not has_folder("eu/_review")
  })
}

test "what's still under review from last time is left alone" with scenarios {
  with_trees("a=A b=B", "x/a=A", "a b _review/1/dropped/b", () => {
    expect run_command("apply old new eu").exit_code == 0
    expect whereabouts()
      == ["_review/1/dropped/b>_review/1/dropped/b", "a>x/a", "b>_review/2/dropped/b"]
  })
}

test "a repository's own files aren't traced" with scenarios {
  with_trees("a/1=A a/.git/pack=B", "x/1=A", "a/1 a/.git/pack", () => {
    expect run_command("plan old new eu").stdout.contains("  a/.git -> x/.git\n")
  })
}

test "wrong operands are refused" with scenarios {
  with_basque_manual(() => {
    expect run_command("plan old new").exit_code == 2
    expect run_command("plan old nowhere eu")
      == CommandResult { exit_code: 1, stderr: "follow: \"nowhere\": no such file or folder\n" }
    for operands in ["old new old", "old new new/use", "old new ."] {
      expect run_command("plan {operands}") == CommandResult {
        exit_code: 1,
        stderr: "follow: the translation and the original can't be inside one another\n",
      }
    }
  })
}
