// What a job prints, and where its files end up.
import file_details
import server/scenarios { CommandResult, read_file, run_command }
import ../legs
import ../main {
  all_files, already_followed, has_folder, last_survey, original_files, survey, whereabouts,
  with_basque_manual, with_story, with_swap, with_trees,
}
import ../names
import ../planning
import ../samples
import ../stories { Plot }
import ../tracing

const basque_report = """
  Folder moves:
    guide/ -> use/

  Exceptions:
    guide/faq -> help/faq
    misc/a -> help/a

  Local extras carried along:
    guide/glosategia -> use/glosategia
    guide/irudiak/bat -> use/irudiak/bat

  For review, in _review/1/:
    guide/fax: dropped from the original
    guide/setup: split into use/linux, use/mac
    misc/oharrak: its neighbors scattered

  6 following, 3 for review, 1 staying.

  """

test "the plan explains the moves, and makes none" with scenarios {
  with_basque_manual(() => {
    files = all_files()
    expect run_command("plan old new eu") == CommandResult { stdout: basque_report }
    expect all_files() == files
  })
}

test "applying makes the planned moves" with scenarios {
  with_basque_manual(() => {
    expect run_command("apply old new eu") == CommandResult { stdout: basque_report }
    expect whereabouts() == [
      "guide/faq>help/faq",
      "guide/fax>_review/1/dropped/guide/fax",
      "guide/glosategia>use/glosategia",
      "guide/irudiak/bat>use/irudiak/bat",
      "guide/setup>_review/1/split/guide/setup",
      "guide/start>use/start",
      "guide/tour>use/tour",
      "index>index",
      "misc/a>help/a",
      "misc/oharrak>_review/1/unplaced/misc/oharrak",
    ]
    expect read_file("eu/_review/1/report.txt") == basque_report
    expect not ["eu/guide", "eu/misc", "eu/_review/1/moving"].any(folder => has_folder(folder))
  })
}

test "extras are carried, kept or held, and a later --put moves none of them" with scenarios {
  before = "index.md=I g/a.md=A g/b.md=B fax/send.md=F"
  after = "index.md=I u/a.md=A u/b.md=B u/terms.md=T news/first.md=N"
  extras = ".gitignore g/terms.md g/oharrak.txt fax/irudia.png news/first.md news/nota.txt"
  with_trees(before, after, "index.md g/a.md {extras}", () => {
    stdout = """
      Folder moves:
        g/ -> u/

      Local extras carried along:
        g/oharrak.txt -> u/oharrak.txt

      For review, in _review/1/:
        fax/irudia.png: its neighbors were all dropped
        g/terms.md: something else needs its place, u/terms.md

      2 following, 2 for review, 4 staying.

      """
    expect run_command("apply old new eu") == CommandResult { stdout }
    expect run_command("apply old new eu --put u/oharrak.txt=oharrak.txt") == CommandResult {
      stdout: already_followed,
      stderr: "follow: the job is already done, so the --put for u/oharrak.txt wasn't used\n",
    }

    expect whereabouts() == [
      ".gitignore>.gitignore",
      "fax/irudia.png>_review/1/unplaced/fax/irudia.png",
      "g/a.md>u/a.md",
      "g/oharrak.txt>u/oharrak.txt",
      "g/terms.md>_review/1/unplaced/g/terms.md",
      "index.md>index.md",
      "news/first.md>news/first.md",
      "news/nota.txt>news/nota.txt",
    ]
  })
}

test "files can swap names, with each other or with folders" with scenarios {
  with_trees("a=A b=B c=C d/index=D", "a=B b=A c/index=C d=D", "a b c d/index", () => {
    expect run_command("apply old new eu").exit_code == 0
    expect whereabouts() == ["a>b", "b>a", "c>c/index", "d/index>d"]
    expect not has_folder("eu/_review")
  })
}

test "what's still under review from last time is left alone" with scenarios {
  with_trees("a=A b=B", "x/a=A", "a b _review/1/dropped/b", () => {
    expect run_command("apply old new eu").exit_code == 0
    expect whereabouts()
      == ["_review/1/dropped/b>_review/1/dropped/b", "a>x/a", "b>_review/2/dropped/b"]
  })
}

test "a repository's own files aren't traced" with scenarios {
  with_trees("a/1=A a/.git/pack=B", "x/1=A", "a/1 a/.git/pack", () => {
    expect run_command("plan old new eu").stdout.contains("  a/.git -> x/.git\n")
  })
}

test "a run with nothing to move leaves no trace" with scenarios {
  with_swap(() => {
    expect run_command("apply old old eu").stdout == "0 following, 0 for review, 5 staying.\n"
    expect not has_folder("eu/.follow")
  })
}

test "the journal's folder is as open to other volunteers as the translation" with scenarios {
  with_swap(() => {
    file_details.chmod("eu", 0o2775) catch e { panic("{e}") }
    expect run_command("apply old new eu").exit_code == 0
    expect file_details.metadata("eu/.follow", follow: false)?.mode == 0o2775

    // Once it exists, it keeps its own mode.
    file_details.chmod("eu/.follow", 0o700) catch e { panic("{e}") }
    expect run_command("apply new old eu").exit_code == 0
    expect file_details.metadata("eu/.follow", follow: false)?.mode == 0o700
  })
}

// With so few names and paragraphs, files and folders clash, and pages repeat, split and merge.
type Name = a | b | c
type Steps = List<Name> where 1 <= it.size <= 3
type Paragraphs = List<Name> where it.size <= 3
type SampleFile { steps: Steps, paragraphs: Paragraphs }

// Leaves out the files that couldn't exist beside the earlier ones.
fn tree_of(files: [SampleFile]) -> Map<Text, Text> {
  var tree: Map<Text, Text> = Map.of_pairs([("readme", "R")])
  for file in files {
    path = file.steps.map(step => step.name).join("/")
    if not tree.any((other, _) => names.is_within(path, other) or names.is_within(other, path)) {
      tree[path] = file.paragraphs.map(paragraph => paragraph.name).join("")
    }
  }

  tree
}

// The files are in the order of a walk, which decides between two equal heirs of a split page.
fn original_of(files: [SampleFile]) -> Text {
  samples.listing(tree_of(files)).words().list().sorted().join(" ")
}

test "whatever the trees, every file arrives where the plan says" (
  before: List<SampleFile>,
  after: List<SampleFile>,
  extras: List<SampleFile>,
) with scenarios {
  entries = tree_of(extras + before).keys().sorted()
  change = tracing.learn(samples.manual(original_of(before)), samples.manual(original_of(after)))
  expected = planning.plan(change, entries)
    .map(placement => "{placement.from}>{legs.final_path(placement, "_review/1")}")
  with_trees(original_of(before), original_of(after), entries.join(" "), () => {
    expect run_command("apply old new eu").stderr == ""
    expect whereabouts() == expected
  })
}

test "every file, link and folder ends where the story says" (plot: Plot) with scenarios {
  set_time_limit(120s)
  story = stories.tell(plot)
  with_story(story, () => {
    (originals, untouched) = (original_files(), survey())
    planned = run_command("plan old new eu")
    expect survey() == untouched and not has_folder("eu/.follow")
    expect run_command("apply old new eu") == CommandResult { stdout: planned.stdout }
    expect survey() == last_survey(story)
    expect original_files() == originals
  })
}
