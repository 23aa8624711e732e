// What the journal makes of a command that comes after other jobs.
import server/scenarios { CommandResult, read_file, remove_file, run_command, write_file }
import ../main {
  after_swap, all_files, already_followed, apply_jobs, expect_refusal, in_folder, last_survey,
  moved_on, no_record, survey, whereabouts, with_files, with_story, with_swap, with_trees,
  write_files, write_journal,
}
import ../samples { File, pages, paragraph }
import ../stories { Plot }

test "a second run moves nothing" with scenarios {
  with_swap(() => {
    expect run_command("apply old new eu").exit_code == 0
    expect run_command("{each("plan", "apply")} old new eu")
      == CommandResult { stdout: already_followed }
    expect whereabouts() == after_swap
  })
}

test "the next reorganization can't start from the last one's BEFORE" with scenarios {
  with_swap(() => {
    write_files("newer", pages("a=B b=A y/c=C"))
    expect run_command("apply old new eu").exit_code == 0
    expect_refusal("old newer eu", moved_on)
    expect whereabouts() == after_swap
    expect run_command("apply new newer eu").exit_code == 0
    expect read_file("eu/y/g") == "d/g"
  })
}

fn with_shifted_chapters(scene: fn()) {
  with_trees("ch1/index=AB ch2/index=CD", "ch2/index=AB ch3/index=CD", "ch1/index ch2/index", scene)
}

const after_shift: List<Text> = ["ch1/index>ch2/index", "ch2/index>ch3/index"]

test "a second run moves nothing, even if the originals have been touched" with scenarios {
  with_shifted_chapters(() => {
    expect run_command("apply old new eu").exit_code == 0
    old_changes = each("", ".DS_Store=S", "ch1/index=ABY ch2/index=CDZ")
    new_changes = each("", ".DS_Store=S", "ch2/index=ABY ch3/index=CDZ")
    write_files("old", pages(old_changes))
    write_files("new", pages(new_changes))
    if new_changes.is_empty() {
      result = run_command("apply old new eu")
      expect result.exit_code == 0 and result.stdout.contains("already followed")
    } else {
      expect_refusal("old new eu", moved_on)
    }

    expect whereabouts() == after_shift
  })
}

test "the next reorganization is followed, even if the original was edited between" with scenarios {
  with_shifted_chapters(() => {
    expect run_command("apply old new eu").exit_code == 0
    write_files("new", pages(".DS_Store=S ch2/index=ABY"))
    write_files("newer", pages("ch4/index=ABY ch2/index=CD"))
    expect run_command("apply new newer eu").exit_code == 0
    expect whereabouts() == ["ch1/index>ch4/index", "ch2/index>ch2/index"]
  })
}

test "an older command isn't carried out again after a later job" with scenarios {
  with_shifted_chapters(() => {
    write_files("newer", pages("ch2/index=AB end/index=CD"))
    apply_jobs(["old new", "new newer"])
    write_files("old", pages(each("", ".DS_Store=S", "ch1/index=ABY ch2/index=CDZ")))
    expect_refusal("old new eu", moved_on)
    expect whereabouts() == ["ch1/index>ch2/index", "ch2/index>end/index"]
  })
}

test "whatever the story, a stray file doesn't make the job run again" (
  plot: Plot,
  is_in_both: Bool,
) with scenarios {
  set_time_limit(120s)
  story = stories.tell(plot)
  with_story(story, () => {
    expect run_command("apply old new eu").exit_code == 0
    write_file("old/.DS_Store", "one stray")
    if is_in_both { write_file("new/.DS_Store", "another") }
    _ = run_command("apply old new eu")
    expect survey() == last_survey(story)
  })
}

test "an older command that dropped a page doesn't take its replacement away" with scenarios {
  with_trees("1=A 2=B 3=C", "1=A 3=C", each("1 2 3", "1 3"), () => {
    write_files("newer", pages("1=A 2=P"))
    apply_jobs(["old new", "new newer"])
    write_file("eu/2", "the new page")
    write_files("old", pages(each("", ".DS_Store=S", "2=BZ")))
    expect_refusal("old new eu", moved_on)
  })
}

test "a job that moved nothing can be reverted" with scenarios {
  with_trees("a=A b=B", "x/a=A b=B", "a", () => {
    write_files("newer", pages("x/a=A y/b=B"))
    apply_jobs(["old new", "new newer"])
    write_file("eu/y/b", "y/b")
    expect run_command("apply newer new eu").exit_code == 0
    expect whereabouts() == ["a>x/a", "y/b>b"]
  })
}

test "a job that moved nothing isn't repeated on what was translated since" with scenarios {
  with_trees("index=I 1=A 2=B", "index=I 2=A 3=B", "index", () => {
    expect run_command("apply old new eu").exit_code == 0
    write_file("eu/2", "2")
    expect run_command("apply old new eu").stdout.contains("already followed")
    expect whereabouts() == ["2>2", "index>index"]
  })
}

test "a version that the authors went back to can be the next BEFORE" with scenarios {
  with_trees("a=A b=B", "a=A", "a b", () => {
    write_files("newer", pages("x/a=A x/b=B"))
    apply_jobs(["old new", "new old", "old newer"])
    expect whereabouts() == ["a>x/a", "b>_review/1/dropped/b"]
  })
}

test "a BEFORE can be used again if its last AFTER only edited and added" with scenarios {
  with_shifted_chapters(() => {
    expect run_command("apply old new eu").exit_code == 0
    write_files("edited", pages("ch2/index=ABY ch3/index=CD news=N"))
    write_files("newer", pages("ch4/index=ABY ch3/index=CD news=N"))
    for after in ["edited", "newer"] { expect run_command("apply new {after} eu").exit_code == 0 }
    expect whereabouts() == ["ch1/index>ch4/index", "ch2/index>ch3/index"]
  })
}

const guessing_report = """
  Folder moves:
    b/ -> y/

  Matched by name only:
    b/3.md -> y/3.md
    logo.png stays

  2 following, 0 for review, 2 staying.

  """

// The translation mirrors v1, but has followed from v2 to v3 by mistake.
fn with_skipped_version(scene: fn()) {
  versions = in_folder("v1", pages("a/1.md=A b/2.md=B b/3.md=C"))
    + in_folder("v2", pages("x/1.md=A b/2.md=B b/3.md=C"))
    + in_folder("v3", pages("x/1.md=A y/2.md=B y/3.md=P"))
  logos: List<File> = [("v1/logo.png", "\0old"), ("v2/logo.png", "\0old"), ("v3/logo.png", "\0new")]
  with_files(versions + logos, "a/1.md b/2.md b/3.md logo.png", () => {
    expect run_command("apply v2 v3 eu") == CommandResult { stdout: guessing_report }
    scene()
  })
}

test "a job that left a page behind isn't called done" with scenarios {
  with_skipped_version(() => {
    expect_refusal("v1 v3 eu", "a/1.md was left behind, since the last job had another BEFORE")
    expect run_command("apply v2 v3 eu").stdout.contains("already followed")
  })
}

test "what was left behind follows once the journal is removed" with scenarios {
  with_skipped_version(() => {
    remove_file("eu/.follow/journal")
    expect run_command("apply v1 v3 eu").exit_code == 0
    expect whereabouts() == ["a/1.md>x/1.md", "b/2.md>y/2.md", "b/3.md>y/3.md", "logo.png>logo.png"]
  })
}

test "the file that's named as left behind is the first in byte order" with scenarios {
  with_trees("a/1=A", "x/1=A", "a/1", () => {
    expect run_command("apply old new eu").exit_code == 0
    for path in ["b/1", "b 2"] {
      for top in ["old", "eu"] { write_file("{top}/{path}", path) }
    }

    expect_refusal("old new eu", "b 2 was left behind, since the last job had another BEFORE")
  })
}

test "a journal without its last BEFORE still knows the last command" with scenarios {
  originals: List<File> = [
    ("v0/first", "one\n"),
    ("v0/b", "two\n"),
    ("v1/a", "one\n"),
    ("v1/b", "two\n"),
    ("v2/x", "one\n"),
    ("v2/b", "two\n"),
    ("v3/x", "one\n"),
  ]
  with_files(originals, "x b", () => {
    // This was saved after v1 v2 and v2 v3, before b was translated.
    saved = "84bd07a7667bc704efa104a7667bc7b1c942f4e058202c8b08da5ce60398e1f19af0e5dccc744df274b8"
      + "26abe585eaba68c5254348064161614178582038d1c3fea98da06f45c27fb1f17db5536177ac1250d43f"
      + "f26541a697b223a0ac5820192c4f8704fd164098b6637dc4d10b464ec4905f213f30be2f7c0e52ad9d8b"
      + "07e0"
    write_journal(saved)
    expect run_command("apply v2 v3 eu").stdout.contains("already followed")
    expect_refusal("v0 v3 eu", "b was left behind, since the last job had another BEFORE")
    expect run_command("links v2 v3 eu") == no_record
  })
}

test "a journal from before departures were recorded still stops a repeat" with scenarios {
  originals: List<File> = [
    ("old/.DS_Store", "stray"),
    ("old/ch1/index.md", "one\n"),
    ("old/ch2/index.md", "two\n"),
    ("new/ch2/index.md", "one\n"),
    ("new/ch3/index.md", "two\n"),
  ]
  with_files(originals, "ch2/index.md ch3/index.md", () => {
    saved = "83a7667bc704ef58200e8edff3fc94ae4f389a4cb68d621504814594890d61f78d1c3b382e3736545e"
      + "58202ddee97fb7ba094fda89127edb4be3db7729499cbe91351657f12fcd61fe63f8e0"
    write_journal(saved)
    expect run_command("apply old new eu").stdout.contains("already followed")
  })
}

// Two pages share three paths, so that they swap and shift, and a third comes and goes.
type Slot = Int where 0 <= it <= 2
type Gap = Int where 1 <= it <= 2
data Version { first: Slot, gap: Gap, has_notes: Bool }
type Page = a | b | notes
type Event = follow(Version) | translate(Page) | repeat | recall(Slot)
type Events = List<Event> where 3 <= it.size <= 12

fn Version.path_of(self, page: Page) -> Text? {
  match page {
    :a => "{@first}"
    :b => "{(@first + @gap) % 3}"
    :notes => if @has_notes { "notes" } else { none }
  }
}

// Writes the version to a folder of its own, and returns that.
fn Version.check_out(self) -> Text {
  top = "v-{@first}-{@gap}-{@has_notes}"
  for page in Page.all {
    if @path_of(page) is some(path) { write_files(top, pages("{path}={page.name[..1]}")) }
  }

  top
}

fn apply_between(before: Version, after: Version) -> CommandResult {
  run_command("apply {before.check_out()} {after.check_out()} eu")
}

test "whatever its history, the translation mirrors the version that it last followed" (
  first: Version,
  events: Events,
) with scenarios {
  set_time_limit(120s)
  with_files([], ".keep", () => {
    var current = first, jobs = List<(Version, Version)>(), translated = List<Page>()
    for event in events {
      match event {
        :follow(next) => {
          expect apply_between(current, next).exit_code == 0
          jobs.push((current, next))
          translated.retain(page => next.path_of(page) is not none)
          current = next
        }
        :translate(page) => if current.path_of(page) is some(path) and not translated.has(page) {
          write_file("eu/{path}", page.name)
          translated.push(page)
        }
        :repeat => if jobs.last() is some((before, after)) {
          expect apply_between(before, after).exit_code == 0
        }

        // An older command is only a new job if its BEFORE has the pages where they are now.
        :recall(job) => if jobs.get(job) is some((before, after))
            and (before.first, before.gap) != (current.first, current.gap) {
          expect apply_between(before, after).exit_code == Int(after != current)
        }
      }

      expected = translated.filter_map(page => "{page.name}>{try current.path_of(page)}")
      expect whereabouts().filter(line => not line.contains("_review/"))
        == [".keep>.keep"] + expected.sorted()
    }
  })
}

type Versions = List<Version> where 1 <= it.size <= 3

fn Version.paths(self) -> List<Text> { Page.all.filter_map(page => @path_of(page)) }

test "the last AFTER moves nothing, and is only called followed if nothing was left behind" (
  versions: Versions,
  strays: List<Slot>,
  has_stray_notes: Bool,
  claimed: Version,
) with scenarios {
  set_time_limit(120s)
  with_trees("start/a=a start/b=b", "", "start/a", () => {
    var current = versions[0], last_before: Version? = none
    expect run_command("apply old {current.check_out()} eu").exit_code == 0
    for next in versions[1..] {
      expect apply_between(current, next).exit_code == 0
      if next != current { last_before = current }
      current = next
    }

    for slot in strays { write_file("eu/{slot}", "stray") }
    if has_stray_notes { write_file("eu/notes", "stray") }
    for before in versions + [claimed] {
      left = before.paths()
        .filter(path => not current.paths().has(path) and read_file("eu/{path}") is not none)
      operands = "{before.check_out()} {current.check_out()}"
      if before != last_before and left.min() is some(first) {
        expect_refusal(
          "{operands} eu",
          "{first} was left behind, since the last job had another BEFORE",
        )
      } else {
        files = all_files()
        expect run_command("apply {operands} eu").stdout.contains("already followed")
        expect all_files() == files
      }
    }
  })
}

// Pages come and go at two paths. Each has one of a few texts, or none.
type Wording = absent | first | second
type Contents = List<[Wording; 2]> where 3 <= it.size <= 6

fn check_out_contents(wordings: [Wording; 2]) -> Text {
  top = "v-{wordings[0]}-{wordings[1]}"
  write_files(top, pages("index=I"))
  for at, wording in wordings {
    if wording is :absent { continue }
    write_files(top, pages("{at}={paragraph(2 * Int(wording) + at)}"))
  }

  top
}

test "a BEFORE is refused exactly while it has a page that was dropped and hasn't come back" (
  history: Contents,
  is_translated: Bool,
  recalled: Slot,
) with scenarios {
  set_time_limit(120s)
  with_files([], "index", () => {
    var away = List<(Int, Wording)>()
    for job in 1..history.size {
      (before, after) = (history[job - 1], history[job])
      for at, wording in before {
        if wording is :absent { continue }
        if is_translated { write_file("eu/{at}", wording.name) }
        if after[at] is :absent { away.push((at, wording)) }
      }

      away.retain(((at, wording)) => after[at] != wording)
      operands = "{check_out_contents(before)} {check_out_contents(after)}"
      expect run_command("apply {operands} eu").exit_code == 0
    }

    // This AFTER is new, and keeps every page, so that only BEFORE can be at fault.
    before = history[recalled]
    write_files("next", pages("index=I news=N"))
    for at in 0..before.size {
      if read_file("{check_out_contents(before)}/{at}") is some(text) {
        write_file("next/{at}", text)
      }
    }

    operands = "{check_out_contents(before)} next"
    if away.any(((at, wording)) => before[at] == wording) {
      expect_refusal("{operands} eu", moved_on)
    } else {
      expect run_command("apply {operands} eu").exit_code == 0
    }
  })
}
