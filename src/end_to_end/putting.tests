// Extras that are placed with --put.
import io
import server/scenarios {
  CommandResult, check_concurrent, main_host, power_loss, read_file, run_command,
}
import ../main {
  already_followed, expect_refusal, expect_wrong_command_line, has_folder, last_survey, survey,
  whereabouts, with_files, with_story, with_trees, write_files,
}
import ../samples { pages }
import ../stories { Plot }

fn with_scattered_glossary(scene: fn()) {
  with_trees("guide/start.md=A guide/faq.md=B", "use/start.md=A help/faq.md=B", "", () => {
    write_files("eu", [
      ("guide/start.md", "Ikus [glosategia](glosategia.md#a).\n"),
      ("guide/faq.md", "Ikus [oharrak](oharrak.txt).\n"),
      ("guide/glosategia.md", "# Glosategia\n[Hasiera](start.md)\n"),
      ("guide/oharrak.txt", "Oharrak\n"),
    ])
    scene()
  })
}

const put_glossary = "--put guide/glosategia.md=hiztegia/hitzak.md"

const glossary_report = """
  Exceptions:
    guide/faq.md -> help/faq.md
    guide/start.md -> use/start.md

  Local extras carried along:
    guide/glosategia.md -> hiztegia/hitzak.md

  For review, in _review/1/:
    guide/oharrak.txt: its neighbors scattered

  Links that need a person:
    help/faq.md:1: oharrak.txt

  3 following, 1 for review, 0 staying.
  Links to mend: 2.

  """

const glossary_patch = """
  --- a/hiztegia/hitzak.md
  +++ b/hiztegia/hitzak.md
  @@ -2 +2 @@
  -[Hasiera](start.md)
  +[Hasiera](../use/start.md)
  --- a/use/start.md
  +++ b/use/start.md
  @@ -1 +1 @@
  -Ikus [glosategia](glosategia.md#a).
  +Ikus [glosategia](../hiztegia/hitzak.md#a).

  """

test "an extra goes where it's put, and the links to it and in it are mended" with scenarios {
  with_scattered_glossary(() => {
    operands = "old new eu {put_glossary}"
    expect run_command("plan {operands}") == CommandResult { stdout: glossary_report }
    expect run_command("links {operands}") == CommandResult { stdout: glossary_patch }
    expect run_command("apply {operands}") == CommandResult { stdout: glossary_report }
    expect read_file("eu/hiztegia/hitzak.md") == "# Glosategia\n[Hasiera](start.md)\n"
    expect not has_folder("eu/guide")

    // FROM is gone by now.
    expect run_command("apply {operands}") == CommandResult { stdout: already_followed }
    expect run_command("links {each(operands, "old new eu")}")
      == CommandResult { stdout: glossary_patch }
  })
}

fn with_screenshots(scene: fn()) {
  extras = "guide/leihoa.png guide/menua.png guide/taldea.md"
  with_trees("guide/start.md=A guide/setup.md=B", "use/start.md=A use/setup.md=B", extras, () => {
    write_files("eu", [
      ("guide/start.md", "![Leihoa](leihoa.png) ![Menua](menua.png)\n"),
      ("guide/setup.md", "[Taldea](taldea.md)\n"),
    ])
    scene()
  })
}

test "an extra can be put apart from its neighbors, or where it is" with scenarios {
  with_screenshots(() => {
    puts = "--put guide/leihoa.png=irudiak/leihoa.png --put guide/taldea.md=guide/taldea.md"
    stdout = """
      Folder moves:
        guide/ -> use/

      Exceptions:
        guide/taldea.md stays

      Local extras carried along:
        guide/leihoa.png -> irudiak/leihoa.png
        guide/menua.png -> use/menua.png

      4 following, 0 for review, 1 staying.
      Links to mend: 2.

      """
    expect run_command("plan old new eu {puts}") == CommandResult { stdout }
  })
}

test "a --put to an untranslated page's path is held, and the rest follows" with scenarios {
  with_trees(
    "1.md=A 2.md=B",
    "docs/1.md=A docs/2.md=B",
    ".gitignore 1.md hitzak.md nota.txt",
    () => {
      expect run_command("plan old new eu --put hitzak.md=docs/2.md").stdout == """
        Folder moves:
          ./ -> docs/

        Exceptions:
          .gitignore stays

        Local extras carried along:
          nota.txt -> docs/nota.txt

        For review, in _review/1/:
          hitzak.md: something else needs its place, docs/2.md

        2 following, 1 for review, 1 staying.

        """
    },
  )
}

test "an extra that's put in a page's place is held, however that's spelled" with scenarios {
  with_trees("a/1=A", "x/1=A", "a/1 a/g", () => {
    result = run_command("apply old new eu --put a/g={each("x/1", "./x//1")}")
    expect result.stdout.contains("  a/g: something else needs its place, x/1\n")
    expect whereabouts() == ["a/1>x/1", "a/g>_review/1/unplaced/a/g"]
  })
}

test "with some extras put by hand, everything ends where the story says" (
  plot: Plot,
  puts: stories.Puts,
) with scenarios {
  set_time_limit(120s)
  story = stories.tell(plot, puts)
  options = story.puts.map((from, to) => "--put {from}={to}").join(" ")
  with_story(story, () => {
    planned = run_command("plan old new eu {options}")
    expect run_command("apply old new eu {options}") == CommandResult { stdout: planned.stdout }
    expect survey() == last_survey(story)
    expect run_command("apply old new eu {options}").exit_code == 0
    expect survey() == last_survey(story)
  })
}

test "the help shows --put" with scenarios {
  with_files([], "", () => {
    expect run_command("{each("", "plan", "apply", "links")} --help").stdout
      .contains("--put FROM=TO")
  })
}

test "only an extra can be put" with scenarios {
  with_screenshots(() => {
    write_files("eu", [(".git/HEAD", "ref"), ("_review/1/unplaced/a", "held")])
    io.make_folders("eu/hutsik") catch e { panic("{e}") }
    for from in [
      "guide/setup.md", "guide/leihoak.png", "guide", "guide/", "hutsik", "hutsik/", ".", ".git",
      ".git/HEAD", "_review/1/unplaced/a", "../eu/guide/menua.png",
    ] {
      puts = "--put guide/taldea.md=taldea.md --put {from}=ezarpenak.md"
      expect_refusal("old new eu {puts}", "{from} is not an extra")
    }
  })
}

test "a --put without both paths, or with the same FROM again, is a wrong command line"
    with scenarios {
  with_screenshots(() => {
    for value in ["", "guide/leihoa.png", "guide/leihoa.png=", "=a.png", "="] {
      expect_wrong_command_line("old new eu --put '{value}'", "--put")
    }

    for again in ["guide/leihoa.png=b.png", "guide/leihoa.png=a.png", "./guide/leihoa.png=b.png"] {
      expect_wrong_command_line("old new eu --put guide/leihoa.png=a.png --put {again}", "twice")
    }
  })
}

test "a TO that isn't a file's path in the translation is a wrong command line" with scenarios {
  with_screenshots(() => {
    for to in ["../new/a.png", "use/../../a.png", "/a.png", "irudiak/", "."] {
      expect_wrong_command_line("old new eu --put guide/leihoa.png={to}", "inside the translation")
    }
  })
}

test "a --put is split at its first =, and its paths are tidied" with scenarios {
  with_trees("a/1=A", "x/1=A", "a/1 a/g", () => {
    expect run_command("apply old new eu --put ./a//g=./y//k=v").exit_code == 0
    expect whereabouts() == ["a/1>x/1", "a/g>y/k=v"]
  })
}

test "an interrupted job keeps its puts, and refuses any other" with scenarios {
  with_trees("a/1=A", "x/1=A", "a/1 a/g a/h", () => {
    main_host().edit_disk(disk => { disk.denied = ["eu/x"] })
    expect run_command("apply old new eu --put a/g=y/g").stderr.contains("apply again to finish")
    main_host().edit_disk(disk => { disk.denied = [] })
    for (puts, from) in [("a/g=z/g", "a/g"), ("a/h=a/h", "a/h"), ("a/g=y/g --put a/h=y/h", "a/h")] {
      expect_refusal(
        "old new eu --put {puts}",
        "an interrupted job has to be finished first, and it wasn't given this --put for {from}",
      )
    }

    expect run_command("apply old new eu {each("", "--put a/g=y/g")}").exit_code == 0
    expect whereabouts() == ["a/1>x/1", "a/g>y/g", "a/h>x/h"]
  })
}

test "a --put that comes after its job moves nothing, and gets a warning" with scenarios {
  with_trees("a/1=A", "x/1=A", "a/1 a/g", () => {
    expect run_command("apply old new eu {each("", "--put a/g=x/g")}").exit_code == 0
    from = each("a/g", "x/g")
    expect run_command("apply old new eu --put {from}=y/g") == CommandResult {
      stdout: already_followed,
      stderr: "follow: the job is already done, so the --put for {from} wasn't used\n",
    }

    expect whereabouts() == ["a/1>x/1", "a/g>x/g"]
  })
}

test "a --put holds for one job, and the next can have its own" with scenarios {
  with_trees("a/1=A", "x/1=A", "a/1 a/g a/h", () => {
    write_files("newer", pages("y/1=A"))
    expect run_command("apply old new eu --put a/g=x/k").exit_code == 0
    for _ in 0..2 {
      expect run_command("apply new newer eu --put x/h=h").stderr == ""
    }

    expect whereabouts() == ["a/1>y/1", "a/g>y/k", "a/h>h"]
  })
}

test "whatever fails, the same command takes an extra where it was put" with scenarios {
  set_time_limit(120s)
  with_trees("a/1=A", "x/1=A", "a/1 a/g", () => {
    command = "apply old new eu --put a/g=y/k"
    _ = simulate(() => run_command(command))
    expect read_file("eu/x/g") is none
    expect run_command(command).exit_code == 0
    power_loss()
    expect whereabouts() == ["a/1>x/1", "a/g>y/k"]
  })
}

test "of two jobs at once that put an extra in different places, only one is done" with scenarios {
  set_time_limit(120s)
  with_trees("a=A", "a=A", "a g", () => {
    check_concurrent("apply old new eu --put g=h", "apply old new eu --put g=k")
  })
}
