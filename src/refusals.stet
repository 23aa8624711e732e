// The reasons for refusing a command, in the order in which `jobs.next_journal` looks for them.
import error
import io
import system
import ./journal { Journal }
import ./manuals { Manual }
import ./obstacles
import ./planning { Puts }
import ./repeats
import ./tracing { Reorganization }
import ./trees { Translation, Trees }

// An interrupted job's plan could carry an extra somewhere else than a new put says.
pub fn check_no_new_puts(interrupted: Journal, puts: Puts) {
  from = copy interrupted.unplanned(puts).first() else return
  fail error.other(
    "an interrupted job has to be finished first, and it wasn't given this --put for {system.unquoted_line(from)}"
  )
}

// Otherwise, moving the translation's files could move the original's.
pub fn check_apart(paths: Trees) {
  if overlap(paths.translation, paths.before) or overlap(paths.translation, paths.after) {
    fail error.other("the translation and the original can't be inside one another")
  }
}

fn overlap(first: Path, second: Path) -> Bool {
  io.is_within(first, second) or io.is_within(second, first)
}

// The last job led to this AFTER, but it may have been given the wrong BEFORE.
pub fn check_nothing_left_behind(last: Journal, before: Manual, after: Manual, top: io.Folder) {
  if (last.last_before else last.outdated_before) == before.digest() { return }
  path = repeats.left_behind(before, after, trees.read_translation(top).entries) else return

  // An older journal has no BEFORE for a job that only dropped untranslated pages.
  if last.last_before is none
      and repeats.departures(tracing.learn(before, after), before, after)
        .all(page => page.is_drop()) {
    return
  }

  fail error.other(
    "{system.unquoted_line(path)} was left behind, since the last job had another BEFORE"
  )
}

pub fn check_not_outdated(last: Journal, before: Manual, change: Reorganization) {
  if (last.outdated_before == before.digest() and last.outdated_before != last.after)
      or repeats.is_stale(last.departures, before, change) {
    fail error.other(
      "the translation has moved on from BEFORE, so use the last run's AFTER in its place"
    )
  }
}

pub fn check_puts(puts: Puts, change: Reorganization, translation: Translation, top: io.Folder) {
  for from, to in puts {
    if translation.kinds.get(from) is none | some(:folder) or change.fates.has(from) {
      fail error.other("{system.unquoted_line(from)} is not an extra")
    }

    obstacles.check_names(top, to)
  }
}

// Refuses folders that are plainly wrong.
pub fn check_related(paths: Trees, change: Reorganization, top: io.Folder) {
  if not change.shares_contents { fail error.other("AFTER has none of BEFORE's contents") }
  if not trees.may_mirror(top, paths.before, paths.after) {
    fail error.other("TRANSLATION doesn't mirror BEFORE")
  }
}
