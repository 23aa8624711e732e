// These tests run the real main on a simulated machine.
import server/scenarios { CommandResult, run_command, write_file }
import ./samples

// The originals are written as for `samples.pages`. Each translated file holds its first path.
fn with_trees(before: Str, after: Str, translation: Str, scene: fn()) {
  scenarios.run(main, autostart: false, () => {
    write_original("old", before)
    write_original("new", after)
    for path in translation.words() { write_file("eu/{path}", path) }
    scene()
  })
}

fn write_original(top: Str, files: Str) {
  for (path, text) in samples.pages(files) { write_file("{top}/{path}", text) }
}

fn with_basque_manual(scene: fn()) {
  with_trees(
    "index=I guide/start=A guide/tour=BC guide/faq=D guide/setup=EF guide/fax=G misc/a=H misc/b=J",
    "index=I use/start=A use/tour=BCZ help/faq=D use/linux=E use/mac=F help/a=H legal/b=J",
    "index guide/start guide/tour guide/faq guide/setup guide/fax guide/glosategia guide/irudiak/bat misc/a misc/oharrak",
    scene,
  )
}

const basque_report = """
  Folder moves:
    guide/ -> use/

  Exceptions:
    guide/faq -> help/faq
    misc/a -> help/a

  Local extras carried along:
    guide/glosategia -> use/glosategia
    guide/irudiak/bat -> use/irudiak/bat

  For review, in _review/1/:
    guide/fax: dropped from the original
    guide/setup: split into use/linux, use/mac
    misc/oharrak: its neighbors scattered

  6 following, 3 for review, 1 staying.

  """

test "the plan explains the moves" with scenarios {
  with_basque_manual(() => {
    expect run_command("plan old new eu") == CommandResult { stdout: basque_report }
  })
}

test "a repository's own files aren't traced" with scenarios {
  with_trees("a/1=A a/.git/pack=B", "x/1=A", "a/1 a/.git/pack", () => {
    expect run_command("plan old new eu").stdout.contains("  a/.git -> x/.git\n")
  })
}

test "wrong operands are refused" with scenarios {
  with_basque_manual(() => {
    expect run_command("plan old new").exit_code == 2
    expect run_command("plan old nowhere eu")
      == CommandResult { exit_code: 1, stderr: "follow: \"nowhere\": no such file or folder\n" }
    for operands in ["old new old", "old new new/use", "old new ."] {
      expect run_command("plan {operands}") == CommandResult {
        exit_code: 1,
        stderr: "follow: the translation and the original can't be inside one another\n",
      }
    }
  })
}
