// The patch, and the links that need a person.
import file_details
import server/scenarios {
  CommandResult, check_concurrent, power_loss, read_file, run_command, write_file,
}
import ../main {
  all_files, apply_jobs, expect_refusal, has_folder, moved_on, no_record, translated_files,
  whereabouts, with_files, with_trees, write_files, write_journal,
}
import ../samples { pages, words }

fn with_linked_manual(scene: fn()) {
  before = "index.md=I guide/start.md=A guide/tour.md=B guide/faq.md=C guide/fax.md=D"
  with_trees(before, "index.md=I use/start.md=A use/tour.md=B help/faq.md=C", "", () => {
    write_files("eu", [
      ("index.md", "# Eskuliburua\n[Hasi](guide/start.md) eta [galderak](guide/faq.md#sarea).\n"),
      (
        "guide/start.md",
        "# Hasi\nIkusi [bisita](./tour.md) eta [faxa](fax.md#bidali).\nItzuli [hasierara](../index.md).\n",
      ),
      ("guide/tour.md", "# Bisita\n![Leihoa](irudiak/leihoa.png)\n"),
      (
        "guide/faq.md",
        "# Galderak\n![Leihoa](irudiak/leihoa.png \"Leihoa\")\n\n[hasi]: start.md\n",
      ),
      ("guide/fax.md", "# Faxa\nIkusi [galderak](faq.md).\n"),
      ("guide/glosategia.md", "# Glosategia\nSarea: ikusi [galderak](faq.md).\n"),
      ("guide/irudiak/leihoa.png", "irudia\n"),
    ])
    scene()
  })
}

const linked_patch = """
  --- a/help/faq.md
  +++ b/help/faq.md
  @@ -2 +2 @@
  -![Leihoa](irudiak/leihoa.png "Leihoa")
  +![Leihoa](../use/irudiak/leihoa.png "Leihoa")
  @@ -4 +4 @@
  -[hasi]: start.md
  +[hasi]: ../use/start.md
  --- a/index.md
  +++ b/index.md
  @@ -2 +2 @@
  -[Hasi](guide/start.md) eta [galderak](guide/faq.md#sarea).
  +[Hasi](use/start.md) eta [galderak](help/faq.md#sarea).
  --- a/use/glosategia.md
  +++ b/use/glosategia.md
  @@ -2 +2 @@
  -Sarea: ikusi [galderak](faq.md).
  +Sarea: ikusi [galderak](../help/faq.md).

  """

test "the patch is the same before and after the job, and no page is changed" with scenarios {
  with_linked_manual(() => {
    (files, contents) = (all_files(), translated_files().map(file => file.from))
    expect run_command("links old new eu") == CommandResult { stdout: linked_patch }
    expect all_files() == files and not has_folder("eu/.follow")

    expect run_command("apply old new eu").exit_code == 0
    expect translated_files().map(file => file.from) == contents

    write_file("eu/index.md", "[Edited since](guide/tour.md)\n")
    expect run_command("apply old new eu").stdout.contains("already followed")
    edited = all_files()
    expect run_command("links {each("old", "new")} new eu")
      == CommandResult { stdout: linked_patch }
    expect all_files() == edited
  })
}

const linked_report = """
  Folder moves:
    guide/ -> use/

  Exceptions:
    guide/faq.md -> help/faq.md

  Local extras carried along:
    guide/glosategia.md -> use/glosategia.md
    guide/irudiak/leihoa.png -> use/irudiak/leihoa.png

  For review, in _review/1/:
    guide/fax.md: dropped from the original

  Links that need a person:
    use/start.md:2: fax.md#bidali

  5 following, 1 for review, 1 staying.
  Links to mend: 5.

  """

test "the report lists the links that need a person, and counts the others" with scenarios {
  with_linked_manual(() => {
    for command in ["plan", "apply"] {
      expect run_command("{command} old new eu") == CommandResult { stdout: linked_report }
    }
  })
}

test "the next job's patch takes the last one's place" with scenarios {
  with_linked_manual(() => {
    write_files("newer", pages("index.md=I use/start.md=A use/tour.md=B help/faq.md=C news.md=N"))
    apply_jobs(["old new", "new newer"])
    expect run_command("links new newer eu") == CommandResult {}
    expect_refusal("old new eu", moved_on)
  })
}

test "a link to what is or would be held needs a person, unless its page is held" with scenarios {
  before = "index.md=I g/a.md=A g/b.md=B g/c.md=CD"
  with_trees(before, "index.md=I x/a.md=A y/b.md=B z/c1.md=C z/c2.md=D", "", () => {
    write_files("eu", [
      ("index.md", "[Glosategia](g/glosategia.md)\n"),
      ("g/a.md", "# A\n[C](c.md#bi) eta [glosategia](./glosategia.md)\n[Hasiera](../index.md)\n"),
      ("g/glosategia.md", "[A](a.md) eta [C](c.md)\n"),
    ])

    expect run_command("links old new eu") == CommandResult {}
    expect run_command("plan old new eu").stdout == """
      Exceptions:
        g/a.md -> x/a.md

      For review, in _review/1/:
        g/glosategia.md: its neighbors scattered

      Links that need a person:
        index.md:1: g/glosategia.md
        x/a.md:2: c.md#bi
        x/a.md:2: ./glosategia.md

      1 following, 1 for review, 1 staying.

      """
  })
}

test "links are listed by their pages' bytes, and are safe to print" with scenarios {
  with_trees("i=I gone=G", "i=I", "i", () => {
    write_files("eu", [
      ("a/b.md", "[](../gone)\n\r\n\n<img src='../gone#\u{1b}'>"),
      ("a.html", "<a href='gone'>"),
    ])

    expect run_command("plan old new eu").stdout.starts_with("""
      Links that need a person:
        a.html:1: gone
        a/b.md:1: ../gone
        a/b.md:4: ../gone#\u{fffd}

      """)
  })
}

test "a job that only moves untranslated pages has a patch too" with scenarios {
  with_trees("i.md=I a=A", "i.md=I b=A", "", () => {
    write_file("eu/i.md", "[](a)\n")
    expect run_command("apply old new eu").exit_code == 0
    expect run_command("links old new eu").stdout.ends_with("-[](a)\n+[](b)\n")
  })
}

test "renumbered chapters, untranslated pages and places outside are all mended" with scenarios {
  before = "ch1/index.md=A ch2/index.md=B about.html=C top.md=T"
  after = "ch1/index.md=P ch2/index.md=A ch3/index.md=B site/about.html=C top.md=T"
  with_trees(before, after, "", () => {
    for path in ["old/key map.md", "new/ref/keys (all).md"] { write_file(path, words("key", 14)) }
    first_chapter = """
      [Hurrengoa](../ch2/index.md)
      `[kodea](../ch2/index.md)`

      ```
      [kodea](../ch2/index.md)
      ```
      [Teklak](../key%20map.md?v=2#ktrl)
      [Webgunea](https://example.org/ch2/index.md) [erroa](/ch2/index.md) [goian](#goian)
      [karpeta](../ch2/) [hautsia](../ez.md)

      """
    write_files("eu", [
      ("ch1/index.md", first_chapter),
      ("ch2/index.md", "[Aurrekoa](../ch1/index.md)"),
      (
        "about.html",
        "<a href=\"ch1/index.md\">Hasi</a> <img src='../logo.png'>\r\n<p>[Hasi](ch1/index.md)</p>\r\n",
      ),
      ("ch1/oharrak.txt", "[Hurrengoa](../ch2/index.md)\n"),
    ])

    expect run_command("links old new eu").stdout == """
      --- a/ch2/index.md
      +++ b/ch2/index.md
      @@ -1 +1 @@
      -[Hurrengoa](../ch2/index.md)
      +[Hurrengoa](../ch3/index.md)
      @@ -7 +7 @@
      -[Teklak](../key%20map.md?v=2#ktrl)
      +[Teklak](../ref/keys%20%28all%29.md?v=2#ktrl)
      --- a/ch3/index.md
      +++ b/ch3/index.md
      @@ -1 +1 @@
      -[Aurrekoa](../ch1/index.md)
      \\ No newline at end of file
      +[Aurrekoa](../ch2/index.md)
      \\ No newline at end of file
      --- a/site/about.html
      +++ b/site/about.html
      @@ -1 +1 @@
      -<a href="ch1/index.md">Hasi</a> <img src='../logo.png'>\r
      +<a href="../ch2/index.md">Hasi</a> <img src='../../logo.png'>\r

      """
  })
}

test "links are mended where CommonMark shows them, and not in its code" with scenarios {
  with_trees("faq.md=F tour=T start=S", "help/faq.md=F tour=T start=S", "faq.md tour", () => {
    write_files("eu", [
      ("a.md", "Ikus [eskuliburuaren\n3. kapitulua](faq.md).\n\nEz da [esteka\n1. hau](faq.md).\n"),
      ("b.md", "<!--\n```\n-->\n\n[Galderak](faq.md)\n\n```\n[kodea](faq.md)\n```\n"),
      ("c.md", "<pre>\n~~~~~~\n</pre>\n\n[Galderak](faq.md)\n"),
      ("d.md", "> <a class=\"oharra\"\n>   href=\"faq.md\">Galderak</a>\n"),
      ("e.md", "- item\n  ```\n  code\n- [Galderak](faq.md)\n"),
    ])
    expect run_command("links old new eu").stdout == """
      --- a/a.md
      +++ b/a.md
      @@ -2 +2 @@
      -3. kapitulua](faq.md).
      +3. kapitulua](help/faq.md).
      --- a/b.md
      +++ b/b.md
      @@ -5 +5 @@
      -[Galderak](faq.md)
      +[Galderak](help/faq.md)
      --- a/c.md
      +++ b/c.md
      @@ -5 +5 @@
      -[Galderak](faq.md)
      +[Galderak](help/faq.md)
      --- a/d.md
      +++ b/d.md
      @@ -2 +2 @@
      ->   href="faq.md">Galderak</a>
      +>   href="help/faq.md">Galderak</a>
      --- a/e.md
      +++ b/e.md
      @@ -4 +4 @@
      -- [Galderak](faq.md)
      +- [Galderak](help/faq.md)

      """
  })
}

test "links are mended in indented code, in a table's row and in a comment" with scenarios {
  with_trees(
    "index.md=I tour.md=T faq.md=F",
    "index.md=I tour.md=T help/faq.md=F",
    "faq.md",
    () => {
      page = """
            [koskatua](faq.md)

        | ` | a |
        | [taula](faq.md) | ` |

        - zerrenda
          ```
          [kodea](faq.md)
        - [ondoren](faq.md)

        <!-- <a href="faq.md?a=1&amp;b=2">Galderak</a> -->

        """
      write_file("eu/index.md", page)
      expect run_command("links old new eu").stdout == """
        --- a/index.md
        +++ b/index.md
        @@ -1 +1 @@
        -    [koskatua](faq.md)
        +    [koskatua](help/faq.md)
        @@ -4 +4 @@
        -| [taula](faq.md) | ` |
        +| [taula](help/faq.md) | ` |
        @@ -9 +9 @@
        -- [ondoren](faq.md)
        +- [ondoren](help/faq.md)
        @@ -11 +11 @@
        -<!-- <a href="faq.md?a=1&amp;b=2">Galderak</a> -->
        +<!-- <a href="help/faq.md?a=1&amp;b=2">Galderak</a> -->

        """
    },
  )
}

test "a page that can't be read still moves, with a warning" with scenarios {
  with_trees("a.md=A b.md=B c.md=C", "x/a.md=A y/b.md=B y/c.md=C", "b.md", () => {
    write_file("eu/a.md", "[](b.md)\n")
    write_file("eu/c.md", [0xff, 0xfe, '[', 0])
    file_details.chmod("eu/b.md", 0) catch e { panic("{e}") }
    stderr = """
      follow: the links in b.md weren't checked: "eu/b.md": access is denied
      follow: the links in c.md weren't checked: it's in UTF-16

      """
    stdout = "--- a/x/a.md\n+++ b/x/a.md\n@@ -1 +1 @@\n-[](b.md)\n+[](../y/b.md)\n"
    expect run_command("links old new eu") == CommandResult { stdout, stderr }
    result = run_command("apply old new eu")
    expect result.exit_code == 0 and result.stderr == stderr
    expect read_file("eu/y/b.md") == "b.md"
    expect run_command("links old new eu") == CommandResult { stdout, stderr }
    expect run_command("apply old new eu").stderr == ""
  })
}

// Each page links to itself, by a name that the other is about to take.
fn with_linked_swap(scene: fn()) {
  with_trees("a.md=A b.md=B", "a.md=B b.md=A", "", () => {
    write_files("eu", [("a.md", "[A](a.md)\n"), ("b.md", "[B](b.md)\n")])
    scene()
  })
}

fn swap_patch(warnings: Str) -> Text {
  var patch = ""
  for (label, from, to) in [("B", "b.md", "a.md"), ("A", "a.md", "b.md")] {
    if warnings.contains("the links in {from} weren't checked") { continue }
    patch.add("--- a/{to}\n+++ b/{to}\n@@ -1 +1 @@\n-[{label}]({from})\n+[{label}]({to})\n")
  }

  patch
}

test "whatever fails, the patch is the same during and after the job" with scenarios {
  set_time_limit(120s)
  with_linked_swap(() => {
    expect run_command("links old new eu") == CommandResult { stdout: swap_patch(warnings: "") }
    _ = simulate(() => run_command("apply old new eu"))

    // If the fault kept a page from being read, the patch leaves it out, and says so.
    during = run_command("links old new eu")
    expect during.stdout == swap_patch(warnings: during.stderr)
    expect run_command("apply old new eu").exit_code == 0
    power_loss()
    after = run_command("links old new eu")
    expect after.stdout == during.stdout and after.stdout == swap_patch(warnings: after.stderr)
  })
}

test "the patch is the same if it's asked for while the job is running" with scenarios {
  set_time_limit(120s)
  (first, second) = each(("apply", "links"), ("links", "apply"))
  with_linked_swap(() => check_concurrent("{first} old new eu", "{second} old new eu"))
}

test "a job that the older program began is finished, but has no patch" with scenarios {
  with_files([("old/a.md", "one\n"), ("new/b.md", "one\n")], "a.md", () => {
    // This was saved just before a.md was moved.
    saved = "85bd07a7667bc7abc904efa104a7667bc7b1c942f4e058202c8b08da5ce60398e1f19af0e5dccc744df2"
      + "74b826abe585eaba68c52543480644612e6d646144622e6d64582025e8ab06c2dad1a7302727905857ec"
      + "62795d5a60a9c02e2c8964997f9081bebc58208adc50a232821cd0473c769690b2419e0cd0cbb17ef98a"
      + "479bede56d28c118ce58208adc50a232821cd0473c769690b2419e0cd0cbb17ef98a479bede56d28c118"
      + "ce83502d412fb6505842457863657074696f6e733a0a2020612e6d64202d3e20622e6d640a0a3120666f"
      + "6c6c6f77696e672c203020666f72207265766965772c20302073746179696e672e0aa203f721383a25a4"
      + "a102610ab815555f7265766965772f312f6d6f76696e672f612e6d6444612e6d64a302b1c9cddb475f72"
      + "6576696577837c0c8a3e354119ed010000495f7265766965772f31837c0c8a3e354119ed010000505f72"
      + "65766965772f312f6d6f76696e67837c0c8a3e354119ed01000060a102610ab81544622e6d64555f7265"
      + "766965772f312f6d6f76696e672f612e6d646063505f7265766965772f312f6d6f76696e67495f726576"
      + "6965772f31475f726576696577495f7265766965772f31"
    write_journal(saved)
    during = run_command("links old new eu")
    expect during.exit_code == 1 and during.stdout == ""
    expect during.stderr.ends_with(no_record.stderr)

    expect run_command("apply old new eu").exit_code == 0
    expect whereabouts() == ["a.md>b.md"]
    expect run_command("links old new eu") == no_record

    expect run_command("apply new old eu").exit_code == 0
    expect run_command("links new old eu") == CommandResult {}
  })
}
