// Which pages follow and which are held, through splits, versions, templates and merges.
import server/scenarios { CommandResult, read_file, run_command, write_file }
import ../main { all_files, whereabouts, with_files, with_trees }
import ../samples { File, words }

test "the report says why each page has no one place to go" with scenarios {
  originals: List<File> = [
    ("old/index.md", words("index", 30)),
    ("new/index.md", words("index", 30)),
    ("old/a.md", words("about", 30)),
    ("new/x/a.md", words("about", 30)),
    ("new/y/a.md", words("about", 30)),
    ("old/cut.md", words("cut", 90)),
    ("new/cut.md", words("fresh", 30)),
    ("new/rest.md", words("cut", 30)),
    ("old/one.md", words("one", 30)),
    ("old/two.md", words("two", 30)),
    ("new/both.md", words("one", 30) + words("two", 30)),
  ]
  with_files(originals, "index.md a.md cut.md one.md two.md", () => {
    expect run_command("plan old new eu").stdout == """
      For review, in _review/1/:
        a.md: no single match, but see x/a.md, y/a.md
        cut.md: part of it went to rest.md
        one.md: merged into both.md
        two.md: merged into both.md

      0 following, 4 for review, 1 staying.

      """
  })
}

test "a page of which only a part lives on is reported with that part" with scenarios {
  with_trees("a=ABC", "a=Z x=A", "a", () => {
    expect run_command("plan old new eu").stdout.contains("  a: part of it went to x\n")
  })
}

// Sentences that are short enough for the weight of their phrases to matter.
const installing =
  "Download the installer from our site and run it as an administrator on every machine.\n"

const settings =
  "Open the settings window, choose a language, and press the green button to save it.\n"

const trouble =
  "When something goes wrong, read the log file first and then write to the mailing list.\n"

const shortcuts =
  "Each keyboard shortcut can be changed, and the defaults suit most people well enough.\n"

test "a translation isn't renamed to a one-page edition" with scenarios {
  var originals: List<File> = [
    ("old/g/a.md", installing + settings + trouble),
    ("old/g/b.md", shortcuts),
    ("new/g/b.md", shortcuts),
    ("new/g/x.md", installing),
    ("new/g/y.md", settings),
    ("new/g/z.md", trouble),
    ("new/all.md", installing + settings + trouble + shortcuts),
  ]
  if each(false, true) {
    originals.push(("old/all.md", shortcuts + installing + settings + trouble))
  }

  with_files(originals, "g/a.md g/b.md", () => {
    expect run_command("plan old new eu").stdout == """
      For review, in _review/1/:
        g/a.md: split into g/x.md, g/y.md, g/z.md

      0 following, 1 for review, 1 staying.

      """
  })
}

test "a stable page that catches up with dev stays, and so does dev's" with scenarios {
  originals: List<File> = [
    ("old/stable/install.md", words("install", 60)),
    ("old/dev/install.md", words("install", 65)),
    ("new/stable/install.md", words("install", 65)),
    ("new/dev/install.md", words("install", each(70, 65))),
  ]
  with_files(originals, "stable/install.md dev/install.md dev/oharrak.txt", () => {
    files = all_files()
    expect run_command("{each("plan", "apply")} old new eu")
      == CommandResult { stdout: "0 following, 0 for review, 3 staying.\n" }
    expect all_files() == files
  })
}

test "versions that each catch up with the next stay, even if the last is split" with scenarios {
  originals: List<File> = [
    ("old/v1/a.md", words("install", 60)),
    ("old/v2/a.md", words("install", 65)),
    ("old/v3/a.md", words("install", 70)),
    ("new/v1/a.md", words("install", 65)),
    ("new/v2/a.md", words("install", 70)),
    ("new/v3/a.md", words("install", 75)),
    ("old/stable/mail.md", words("mail", 80)),
    ("old/dev/mail.md", words("mail", 100)),
    ("new/stable/mail.md", words("mail", 100)),
    ("new/dev/mail.md", words("mail", 40) + words("mail", 100, first: 81)),
    ("new/dev/spam.md", words("mail", 80, first: 41)),
  ]
  with_files(originals, "v1/a.md v2/a.md v3/a.md stable/mail.md dev/mail.md", () => {
    expect run_command("plan old new eu").stdout == """
      For review, in _review/1/:
        dev/mail.md: split into dev/mail.md, dev/spam.md

      0 following, 1 for review, 4 staying.

      """
  })
}

test "an exact swap, and a release made by renaming folders, are followed" with scenarios {
  originals: List<File> = [
    ("old/stable/install.md", words("install", 60)),
    ("old/dev/install.md", words("install", 65)),
    ("new/v1/install.md", words("install", 60)),
    ("new/stable/install.md", words("install", 65)),
    ("old/sync/mac.md", words("sync", 60)),
    ("old/sync/unix.md", words("sync", 65)),
    ("new/sync/mac.md", words("sync", 65)),
    ("new/sync/unix.md", words("sync", 60)),
  ]
  with_files(originals, "stable/install.md dev/install.md sync/mac.md sync/unix.md", () => {
    expect run_command("plan old new eu").stdout == """
      Folder moves:
        dev/ -> stable/
        stable/ -> v1/

      Exceptions:
        sync/mac.md -> sync/unix.md
        sync/unix.md -> sync/mac.md

      4 following, 0 for review, 0 staying.

      """
  })
}

fn command_page(name: Str, line: Int) -> Text {
  """
    # {name}
    This command is part of the standard set, and takes the usual options.
    [Source](../cli.c#L{line}-L{line + 9}) on the web.

    """
}

test "pages from one template stay when only their line numbers shift" with scenarios {
  var originals = List<File>(), translation = ""
  for i, name in "add cat cp cut df du ls mv rm tar".words().list() {
    originals.push(("old/api/{name}.md", command_page(name, 10 * i + 10)))
    originals.push(("new/api/{name}.md", command_page(name, 10 * i + 20)))
    translation.add(" api/{name}.md")
  }

  with_files(originals, translation, () => {
    expect run_command("plan old new eu")
      == CommandResult { stdout: "0 following, 0 for review, 10 staying.\n" }
  })
}

fn chapter_page(title: Str, length: Size) -> Text {
  (menu, body) = (words("menu", 80), words(title.lower_ascii(), length))
  "<title>{title}</title>\n<nav>{menu.trim()}</nav>\n<p>{body.trim()}</p>\n"
}

test "renumbered chapters follow, though they're mostly their template" with scenarios {
  var originals: List<File> = [("new/ch1.html", chapter_page("Preface", 12))]
  for i, title in ["Start", "Mail", "Chat", "Print", "Scan", "Backup"] {
    originals.push(("old/ch{i + 1}.html", chapter_page(title, 12)))
    originals.push(("new/ch{i + 2}.html", chapter_page(title, 13)))
  }

  with_files(originals, "ch1.html ch2.html ch3.html ch4.html ch5.html ch6.html", () => {
    expect run_command("plan old new eu").stdout == """
      Exceptions:
        ch1.html -> ch2.html
        ch2.html -> ch3.html
        ch3.html -> ch4.html
        ch4.html -> ch5.html
        ch5.html -> ch6.html
        ch6.html -> ch7.html

      6 following, 0 for review, 0 staying.

      """
  })
}

// Each page of an API manual has a title of its own, and quotes a line of the source.
data ApiPage { is_html: Bool, old_line: Line, new_line: Line, history: ApiHistory }
type Line = Int where 0 <= it <= 4
type ApiHistory = kept | dropped | renamed | added
type ApiPages = List<ApiPage> where 2 <= it.size <= 8

fn ApiPage.path(self, name: Str) -> Text {
  name + if @is_html { ".html" } else { ".md" }
}

fn ApiPage.text(self, title: Str, line: Line) -> Text {
  heading = if @is_html { "<title>{title}</title>" } else { "# {title}" }
  "{heading}\n{words("template", 60)}{words("line{line}x", 8)}"
}

test "a page that keeps its title and its template is never moved or replaced by a neighbor" (
  api: ApiPages,
) with scenarios {
  with_trees("readme=R", "readme=R", "readme", () => {
    for i, page in api {
      path = page.path("p{i}")
      if page.history is not :added {
        write_file("old/{path}", page.text("f{i}", page.old_line))
        write_file("eu/{path}", path)
      }

      if page.history is not :dropped {
        new_path = if page.history is :renamed { page.path("renamed{i}") } else { copy path }
        write_file("new/{new_path}", page.text("f{i}", page.new_line))
      }
    }

    expect run_command("apply old new eu").exit_code == 0
    for i, page in api {
      if page.history is not :kept { continue }

      // It can only be split if the line that it quoted has gone to another page.
      path = page.path("p{i}")
      has_line_left = page.new_line != page.old_line
        and api.any(other => other.history is not :dropped and other.new_line == page.old_line)
      is_split = has_line_left and read_file("eu/_review/1/split/{path}") == path
      expect read_file("eu/{path}") == if is_split { none } else { path }
    }
  })
}

test "a page that keeps its title is still split if a neighbor gains its text" with scenarios {
  template = words("template", 200)
  originals: List<File> = [
    ("old/a.md", "# a\n" + words("about", 30) + template + words("source", 30)),
    ("new/a.md", "# a\n" + words("about", 30) + template),
    ("old/b.md", "# b\n" + template),
    ("new/b.md", "# b\n" + template + words("source", 30)),
  ]
  with_files(originals, "a.md b.md", () => {
    expect run_command("apply old new eu").exit_code == 0
    expect whereabouts() == ["a.md>_review/1/split/a.md", "b.md>b.md"]
  })
}

test "a small page doesn't replace one that absorbed it and was split or shortened" with scenarios {
  originals: List<File> = [
    ("old/guide/install.md", words("install", 60)),
    ("old/guide/proxy.md", words("proxy", 10)),
    ("new/guide/install.md", words("install", 42) + words("proxy", 10)),
    ("new/guide/upgrade.md", words("install", 60, first: 43)),
    ("old/mail/setup.md", words("mail", 60)),
    ("old/mail/spam.md", words("spam", 10)),
    ("new/mail/setup.md", words("mail", 25) + words("spam", 10)),
  ]
  with_files(originals, "guide/install.md guide/proxy.md mail/setup.md mail/spam.md", () => {
    expect run_command("plan old new eu").stdout == """
      For review, in _review/1/:
        guide/install.md: split into guide/install.md, guide/upgrade.md
        guide/proxy.md: merged into guide/install.md
        mail/spam.md: merged into mail/setup.md

      0 following, 3 for review, 1 staying.

      """
  })
}

test "a small page doesn't replace one that absorbed it and has a copy" with scenarios {
  translation =
    "guide/install.md guide/proxy.md guide/tour.md mail/setup.md mail/spam.md print/setup.md"
  originals: List<File> = [
    ("old/guide/tour.md", words("tour", 20)),
    ("new/guide/tour.md", words("tour", 20)),
    ("old/guide/install.md", words("install", 60)),
    ("old/guide/proxy.md", words("proxy", 10)),
    ("new/guide/install.md", words("install", 60) + words("proxy", 10)),
    ("new/legacy/install.md", words("install", 60)),
    ("old/mail/setup.md", words("mail", 60)),
    ("old/print/setup.md", words("mail", 60)),
    ("old/mail/spam.md", words("spam", 10)),
    ("new/print/setup.md", words("mail", 60)),
    ("new/mail/setup.md", words("mail", 60) + words("spam", 10)),
  ]
  with_files(originals, translation, () => {
    expect run_command("plan old new eu").stdout == """
      For review, in _review/1/:
        guide/proxy.md: merged into guide/install.md
        mail/spam.md: merged into mail/setup.md

      0 following, 2 for review, 4 staying.

      """
  })
}
