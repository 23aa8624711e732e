// Jobs that are interrupted, or that overlap with other runs and with people.
import file_details
import io
import sim
import server/scenarios {
  CommandResult, check_concurrent, main_host, power_loss, read_file, remove_file, run_command,
  write_file,
}
import ../main {
  after_swap, has_folder, identity, last_survey, original_files, survey, translated_files,
  whereabouts, with_story, with_swap, with_trees, write_files,
}
import ../names
import ../samples { pages }
import ../stories { Plot, Story }

test "a job that was stopped goes on, even if a waiting file was removed" with scenarios {
  with_trees("a=A b=B", "x/a=A x/b=B", "a b", () => {
    main_host().edit_disk(disk => { disk.denied = ["eu/x"] })
    expect run_command("apply old new eu").stderr.contains("apply again to finish")
    expect whereabouts() == ["a>_review/1/moving/a", "b>_review/1/moving/b"]
    expect run_command("plan old new eu").stderr.contains("an earlier run was interrupted")

    main_host().edit_disk(disk => { disk.denied = [] })
    remove_file("eu/_review/1/moving/a")
    result = run_command("apply old new eu")
    expect result.exit_code == 0 and result.stderr.contains("x/a")
    expect whereabouts() == ["b>x/b"]
  })
}

test "a job that was stopped goes on, even if the originals' folder is gone" with scenarios {
  with_trees("a=A b=B", "x/a=A x/b=B", "a b", () => {
    main_host().edit_disk(disk => { disk.denied = ["eu/x"] })
    expect run_command("apply old new eu").exit_code == 1
    main_host().edit_disk(disk => { disk.denied = [] })
    expect run_command("plan gone/old gone/new eu").exit_code == 0
    expect run_command("apply gone/old gone/new eu").exit_code == 0
    expect whereabouts() == ["a>x/a", "b>x/b"]
  })
}

test "whatever fails, no file is lost, and another run finishes the job" with scenarios {
  set_time_limit(120s)
  with_swap(() => {
    _ = simulate(() => run_command("apply old new eu"))

    // A power cut may leave a file under two names for now.
    expect Set.of(translated_files().map(file => file.from)).keys() == ["a", "b", "d/c", "d/g", "e"]

    expect run_command("apply old new eu").exit_code == 0
    power_loss()
    expect whereabouts() == after_swap
    expect read_file("eu/_review/1/report.txt") is some(text) and text.contains("e: dropped")
    expect not has_folder("eu/d") and not has_folder("eu/_review/1/moving")
  })
}

// Runs `apply` under faults, `tries` times over, and then lets it finish.
fn check_recovery(story: Story, tries: Int = 1, review: Str = "_review/1") {
  report = "{review}/report.txt"
  (originals, plan) = (original_files(), run_command("plan old new eu").stdout)
  files = story.entries().filter(path => not path.ends_with("/"))
  for _ in 0..tries {
    result = simulate(() => run_command("apply old new eu"))
    lines = survey()
    for path in files { expect lines.any(line => line.ends_with(identity(path))) }
    if result.exit_code == 0 { expect lines == last_survey(story) }
  }

  expect run_command("apply old new eu").exit_code == 0
  power_loss()
  expect survey() == last_survey(story)
  is_anything_held = story.endings.any(((_, to)) => names.is_within(to, review))
  expect read_file("eu/{report}") == if is_anything_held { plan } else { none }
  expect original_files() == originals
}

test "whatever fails, a file and a folder can take each other's names" with scenarios {
  set_time_limit(120s)
  story = Story {
    before: "c=A d/index=B",
    after: "c/index=A d=B",
    endings: [("c", "c/index"), ("d/index", "d")],
  }

  with_story(story, () => check_recovery(story))
}

test "whatever fails, links and empty folders arrive" with scenarios {
  set_time_limit(120s)
  story = Story {
    before: "d/link=A e/1=B",
    after: "x/link=A",
    endings: [("d/link", "x/link"), ("d/todo/", "x/todo/"), ("e/", "_review/1/unplaced/e/")],
  }

  with_story(story, () => check_recovery(story))
}

test "whatever fails, an earlier job's review is left alone" with scenarios {
  set_time_limit(120s)
  earlier = Story {
    before: "a=A b=B c=C",
    after: "a=B b=C",
    endings: [("a", "_review/1/dropped/a"), ("b", "a"), ("c", "b")],
  }

  // Like the earlier job, the next one drops a and moves b into its place.
  both = Story {
    before: "a=A b=B c=C",
    after: "a=C",
    endings: [("a", "_review/1/dropped/a"), ("b", "_review/2/dropped/a"), ("c", "a")],
  }

  with_story(earlier, () => {
    report = run_command("apply old new eu").stdout
    for path in ["old/c", "new/b"] { remove_file(path) }
    write_files("old", pages(earlier.after))
    write_files("new", pages(both.after))
    check_recovery(both, review: "_review/2")
    expect read_file("eu/_review/1/report.txt") == report
  })
}

test "whatever fails, and fails again during the recovery, a swap is made once" with scenarios {
  set_time_limit(120s)
  story = Story { before: "a=A b=B", after: "a=B b=A", endings: [("a", "b"), ("b", "a")] }
  with_story(story, () => check_recovery(story, tries: 2))
}

test "whatever the story and whatever fails, the job is finished" (plot: Plot) with scenarios {
  set_time_limit(120s)
  story = stories.tell(plot)
  with_story(story, () => check_recovery(story))
}

test "two commands at once act as if one ran after the other" with scenarios {
  set_time_limit(120s)
  (first, second) = each(("apply", "apply"), ("apply", "plan"), ("plan", "apply"))
  with_trees("a=A b=B", "a=B b=A", "a b", () => {
    check_concurrent("{first} old new eu", "{second} old new eu")
  })
}

// Lets a person step in before each of a run's file operations in turn. Returns none once the run
// is too short to be paused.
fn apply_beside<T: Owned>(person: concurrent fn() -> T) -> (CommandResult, T)? {
  operation = each(1..=300)
  (result, answer) =
    sim.pause_at_file_operation(operation, 1m, () => run_command("apply old new eu"), _ => person())
  if operation == 300 { expect answer is none }
  (result, try answer)
}

test "a file that someone saves meanwhile is never overwritten" with scenarios {
  set_time_limit(120s)
  with_trees("a=A", "x=A", "a", () => {
    (_, has_saved) = apply_beside(() => {
      if read_file("eu/x") is not none { return false }
      write_file("eu/x", "draft")
      true
    }) else return

    if has_saved {
      expect translated_files().map(file => file.from) == ["a", "draft"]
    }
  })
}

// Saves a private file in place of a folder, unless that's missing or has something in it.
fn replace_empty_folder(path: Path) -> Bool {
  if io.stat(path)?.kind != :folder or not io.remove_folder_if_empty(path) { return false }
  io.save_private(path, "draft")
  true
}

test "a file that someone puts in a new folder's place keeps its mode" with scenarios {
  set_time_limit(120s)
  with_trees("d/a=A", "x/a=A", "d/a", () => {
    (_, has_replaced) =
      apply_beside(() => replace_empty_folder("eu/x") catch e { panic("{e}") }) else return
    if has_replaced {
      expect file_details.metadata("eu/x", follow: false)?.mode == 0o600
    }
  })
}
