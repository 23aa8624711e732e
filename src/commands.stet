// Each command returns what to print.
import error
import io
import ./legs { Leg }
import ./manuals { Manual }
import ./mover
import ./planning
import ./report
import ./tracing
import ./trees

pub data Trees { before: Path, after: Path, translation: Path }

type Proposal { report: Text, review: Text, legs: List<Leg> }

pub fn plan(paths: Trees) -> Text {
  paths.check_apart()
  top = io.Folder.open_to_read(paths.translation)
  _lock = top.lock(shared: true)
  propose(trees.read_original(paths.before), trees.read_original(paths.after), top).report
}

pub fn apply(paths: Trees) -> Text {
  paths.check_apart()
  top = io.Folder.open_to_edit(paths.translation)
  _lock = top.lock()
  proposal = propose(trees.read_original(paths.before), trees.read_original(paths.after), top)
  for leg in proposal.legs { _ = mover.travel(top, leg) }
  if top.exists(proposal.review) {
    top.save_new("{proposal.review}/report.txt", proposal.report)
  }

  proposal.report
}

fn propose(before: Manual, after: Manual, top: io.Folder) -> Proposal {
  change = tracing.learn(before, after)
  trees.Translation { entries, folders, review } = trees.read_translation(top)
  placements = planning.plan(change, entries)
  Proposal {
    report: report.describe(change.folder_moves, placements, review),
    legs: legs.route(placements, folders, review),
    review,
  }
}

// Otherwise, moving the translation's files could move the original's.
fn Trees.check_apart(self) {
  if overlap(@translation, @before) or overlap(@translation, @after) {
    fail error.other("the translation and the original can't be inside one another")
  }
}

fn overlap(first: Path, second: Path) -> Bool {
  io.is_within(first, second) or io.is_within(second, first)
}
