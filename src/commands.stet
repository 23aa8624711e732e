// Each command returns what to print.
import error
import io
import system
import ./journal { Job, Journal, Patch }
import ./legs
import ./manuals { Manual }
import ./obstacles
import ./pages
import ./planning { Puts }
import ./repeats
import ./report
import ./tracing { Reorganization }
import ./trees

pub data Trees { before: Path, after: Path, translation: Path }

// A failure after the moves had begun.
pub data Interrupted { cause: io.Error }

pub Interrupted is Shown {
  fn text(self) -> LogLine {
    "{@cause}. Nothing is lost: mend that, and apply again to finish"
  }
}

const already_followed = "The translation has already followed this reorganization.\n"

pub fn plan(paths: Trees, puts: Puts) -> Text {
  claim never uses files except [files.read, io.Folder.lock]

  top = io.Folder.open_to_read(paths.translation)
  _lock = top.lock(shared: true)
  next = next_journal(paths, puts, top)
  job = next.unfinished else return already_followed
  warn_of_unread_pages(next)
  job.report
}

pub fn links(paths: Trees, puts: Puts) -> List<u8> {
  claim never uses files except [files.read, io.Folder.lock]
  claim if succeeds {
    last next_journal returned next and next.patch is some(patch) and result == patch.text
  }

  top = io.Folder.open_to_read(paths.translation)
  _lock = top.lock(shared: true)
  next = next_journal(paths, puts, top)
  patch = next.patch else fail error.other("no record of this job's links")
  warn_of_unread_pages(next)
  patch.text
}

pub fn apply(paths: Trees, puts: Puts) -> Text {
  claim before Journal.finish(finished, _) { last next_journal returned next and finished == next }

  // So a command that's refused changes nothing.
  claim never uses files except [files.read, io.Folder.open_to_edit, io.Folder.lock, Journal.finish]

  top = io.Folder.open_to_edit(paths.translation)
  _lock = top.lock()
  next = next_journal(paths, puts, top)
  if next.unfinished is not none { warn_of_unread_pages(next) }

  // Until something has moved, there's nothing that a later run needs to know.
  if next.unfinished is some(job)
      and job.legs.is_empty()
      and next.departures.is_empty()
      and not top.exists(journal.path) {
    return job.report
  }

  vanished = next.finish(top) catch io.Error(cause) { fail Interrupted { cause } }
  for path in vanished {
    Log.line("follow: the file for {path} had been removed or moved by hand")
  }

  next.unfinished?.report else already_followed
}

fn warn_of_unread_pages(next: Journal) {
  patch = next.patch else return
  for warning in patch.warnings { Log.line("follow: {system.unquoted_line(warning)}") }
}

// A half-moved tree mirrors neither original, so an interrupted job is never planned afresh.
fn next_journal(paths: Trees, puts: Puts, top: io.Folder) -> Journal {
  claim before new_job(_, _, _, _) { Trees.check_apart(paths) returned _ }

  // After an earlier job, a new one is only planned if that one is finished, AFTER is another
  // version, and the translation hasn't left BEFORE behind.
  claim before new_job(_, _, _, _) {
    last journal.load returned saved
      and if saved is some(earlier) {
        earlier.unfinished is none
          and (any trees.read_original(path) returned manual {
            path == paths.before
              and (manual.digest() != earlier.outdated_before or manual.digest() == earlier.after)
          })
          and (any trees.read_original(path) returned manual {
            path == paths.after and manual.digest() != earlier.after
          })
          and repeats.is_stale(earlier.departures) returned false
      } else {
        true
      }
  }

  claim if succeeds {
    last journal.load returned saved
      and if saved is some(earlier) and earlier.unfinished is not none {
        result == earlier
      } else {
        true
      }
  }

  // Until the next job, the patch is the saved one, whatever has become of the pages.
  claim if succeeds and new_job never called {
    last journal.load returned saved and saved is some(earlier) and result.patch == earlier.patch
  }

  // A new job is learned from BEFORE and AFTER, in that order, and is recorded with that AFTER.
  claim before new_job(learned, _, _, _) { last tracing.learn returned found and found == learned }
  claim before tracing.learn(older, newer) {
    (any trees.read_original(path) returned manual { path == paths.before and manual == older })
      and (any trees.read_original(path) returned manual {
        path == paths.after and manual == newer
      })
  }

  claim if succeeds {
    new_job never called
      or ((last new_job returned (job, patch)
          and result.unfinished == job
          and result.patch == patch)
        and (any trees.read_original(path) returned manual {
          path == paths.after and result.after == manual.digest()
        }))
  }

  // A new job is planned with the puts that were given, and no job goes on against one of them.
  claim before new_job(_, planned, _, _) { planned == puts }
  claim if succeeds { new_job never called or result.puts == puts }
  claim if succeeds and result.unfinished is not none {
    every from, to in puts { result.puts.get(from) == to }
  }

  // No job is taken on for folders that are plainly wrong.
  claim if succeeds {
    new_job never called
      or ((last tracing.learn returned change and change.shares_contents)
        and last trees.may_mirror returned true)
  }

  saved = journal.load(top)
  if saved is some(last) and last.unfinished is not none {
    // Its plan could carry that extra somewhere else.
    if last.unplanned(puts).first() is some(from) {
      fail error.other(
        "an interrupted job has to be finished first, and it wasn't given this --put for {system.unquoted_line(from)}"
      )
    }

    Log.line(
      "follow: an earlier run was interrupted, so this is its plan, and the originals weren't read"
    )
    return last
  }

  before = trees.read_original(paths.before)
  after = trees.read_original(paths.after)
  paths.check_apart()
  if saved is some(last) and last.after == after.digest() {
    check_followed(last, before, after, top)
    for from in last.unplanned(puts) {
      Log.line(
        "follow: the job is already done, so the --put for {system.unquoted_line(from)} wasn't used"
      )
    }

    return last
  }

  change = tracing.learn(before, after)
  if saved is some(last)
      and ((last.outdated_before == before.digest() and last.outdated_before != last.after)
        or repeats.is_stale(last.departures, before, change)) {
    fail error.other(
      "the translation has moved on from BEFORE, so use the last run's AFTER in its place"
    )
  }

  (job, patch) = new_job(change, puts, top, paths)
  departures = repeats.departures(change, before, after)
  some(last) = saved else return Journal {
    outdated_before: before.digest(),
    after: after.digest(),
    unfinished: job,
    departures,
    last_before: before.digest(),
    patch,
    puts,
  }

  // If nothing moves, the translation still mirrors this BEFORE, which may be used again. So may
  // the one before it once its dropped pages are back, which only the departures can tell.
  is_idle = job.legs.is_empty() and departures.is_empty()
  earlier = if repeats.restores_a_drop(last.departures, after) {
    none
  } else {
    last.outdated_before
  }

  Journal {
    outdated_before: if is_idle { earlier } else { before.digest() },
    after: after.digest(),
    unfinished: job,
    departures: repeats.still_away(last.departures, after) + departures,
    last_before: before.digest(),
    patch,
    puts,
  }
}

// The last job led to this AFTER, but it may have been given the wrong BEFORE.
fn check_followed(last: Journal, before: Manual, after: Manual, top: io.Folder) {
  if (last.last_before else last.outdated_before) == before.digest() { return }
  path = repeats.left_behind(before, after, trees.read_translation(top).entries) else return

  // An older journal has no BEFORE for a job that only dropped untranslated pages.
  if last.last_before is none
      and repeats.departures(tracing.learn(before, after), before, after)
        .all(page => page.is_drop()) {
    return
  }

  fail error.other(
    "{system.unquoted_line(path)} was left behind, since the last job had another BEFORE"
  )
}

// Returns the job and its patch. No page is read for a job that's refused.
fn new_job(change: Reorganization, puts: Puts, top: io.Folder, paths: Trees) -> (Job, Patch) {
  claim if succeeds {
    any trees.read_translation(_) returned found {
      result.0.legs
        == legs.route(planning.plan(change, found.entries, puts), found.folders, found.review)
    }
  }

  trees.Translation { entries, kinds, folders, review } = trees.read_translation(top)
  for from, to in puts {
    if kinds.get(from) is none | some(:folder) or change.fates.has(from) {
      fail error.other("{system.unquoted_line(from)} is not an extra")
    }

    obstacles.check_names(top, to)
  }

  placements = planning.plan(change, entries, puts)
  route = legs.route(placements, folders, review)
  obstacles.check(top, paths.translation, folders, route)
  if not change.shares_contents { fail error.other("AFTER has none of BEFORE's contents") }
  if not trees.may_mirror(top, paths.before, paths.after) {
    fail error.other("TRANSLATION doesn't mirror BEFORE")
  }

  (mending, warnings) = pages.mend_links(top, paths.translation, kinds, change, placements)
  job = Job { report: report.describe(change, placements, review, mending), legs: route, review }
  (job, Patch { text: mending.patch, warnings })
}

// Otherwise, moving the translation's files could move the original's.
fn Trees.check_apart(self) {
  if overlap(@translation, @before) or overlap(@translation, @after) {
    fail error.other("the translation and the original can't be inside one another")
  }
}

fn overlap(first: Path, second: Path) -> Bool {
  io.is_within(first, second) or io.is_within(second, first)
}
