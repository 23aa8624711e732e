// Decides whether a command resumes a job, repeats a finished one, starts a new one or is refused.
import io
import system
import ./journal { Job, Journal, Patch }
import ./legs { Leg }
import ./manuals { Manual }
import ./obstacles
import ./pages
import ./planning { Placement, Puts }
import ./refusals
import ./repeats
import ./report
import ./tracing { Reorganization }
import ./trees { Translation, Trees }

part jobs_rules

// A command with several faults is refused for the first, so keep the checks in this order.
pub fn next_journal(paths: Trees, puts: Puts, top: io.Folder) -> Journal {
  claim before tracing.learn(older, newer) { were_read(paths, older, newer) }
  claim before Plan.new(change, found, given) { were_found(change, found) and given == puts }
  claim before Plan.new(_, _, _) { may_plan(paths) }
  claim before Plan.first_journal(plan, _, _, _, _) {
    last Plan.new returned made and made.route == plan.route
  }

  claim if succeeds and Plan.new never called { is_last_job(result, puts) }
  claim if succeeds { Plan.new never called or may_take_on_job() }
  claim if succeeds { Plan.new never called or is_new_job(result, paths, puts) }

  // A half-moved tree mirrors neither original, so an interrupted job is never planned afresh.
  saved = journal.load(top)
  if saved is some(last) and last.unfinished is not none {
    refusals.check_no_new_puts(last, puts)
    warn_of_resuming()
    return last
  }

  before = trees.read_original(paths.before)
  after = trees.read_original(paths.after)
  refusals.check_apart(paths)
  if saved is some(last) and last.after == after.digest() {
    refusals.check_nothing_left_behind(last, before, after, top)
    warn_of_late_puts(last, puts)
    return last
  }

  change = tracing.learn(before, after)
  if saved is some(last) { refusals.check_not_outdated(last, before, change) }

  translation = trees.read_translation(top)
  refusals.check_puts(puts, change, translation, top)
  plan = Plan(change, translation, puts)
  obstacles.check(top, paths.translation, translation.folders, plan.route)
  refusals.check_related(paths, change, top)

  next = plan.first_journal(before, after, top, paths.translation)
  if saved is some(last) { next.succeeding(last, after) } else { next }
}

fn warn_of_resuming() {
  Log.line(
    "follow: an earlier run was interrupted, so this is its plan, and the originals weren't read"
  )
}

fn warn_of_late_puts(last: Journal, puts: Puts) {
  for from in last.unplanned(puts) {
    Log.line(
      "follow: the job is already done, so the --put for {system.unquoted_line(from)} wasn't used"
    )
  }
}

// A new job's moves, and what they were planned from.
type Plan {
  change: read Reorganization,
  translation: read Translation,
  puts: read Puts,
  placements: List<Placement>,
  route: List<Leg>,
}

fn Plan.new(change: Reorganization, translation: Translation, puts: Puts) -> Plan {
  spec planned = planning.plan(change, translation.entries, puts)
  claim result.route == legs.route(planned, translation.folders, translation.review)

  placements = planning.plan(change, translation.entries, puts)
  route = legs.route(placements, translation.folders, translation.review)
  Plan { change, translation, puts, placements, route }
}

// Returns the journal as it would be if there had been no earlier job. This reads every page, so
// it's left until the job can't be refused.
fn Plan.first_journal(
  self,
  before: Manual,
  after: Manual,
  top: io.Folder,
  top_path: Path,
) -> Journal {
  claim if succeeds { result.unfinished is some(job) and job.legs == @route }

  (mending, warnings) = pages.mend_links(top, top_path, @translation.kinds, @change, @placements)
  review = @translation.review
  job = Job { report: report.describe(@change, @placements, review, mending), legs: @route, review }
  Journal {
    outdated_before: before.digest(),
    after: after.digest(),
    unfinished: job,
    departures: repeats.departures(@change, before, after),
    last_before: before.digest(),
    patch: Patch { text: mending.patch, warnings },
    puts: @puts,
  }
}
