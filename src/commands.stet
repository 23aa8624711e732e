// Each command returns what to print.
import error
import io
import ./planning
import ./report
import ./tracing
import ./trees

pub data Trees { before: Path, after: Path, translation: Path }

pub fn plan(paths: Trees) -> Text {
  paths.check_apart()
  top = io.Folder.open_to_read(paths.translation)
  change = tracing.learn(trees.read_original(paths.before), trees.read_original(paths.after))
  translation = trees.read_translation(top)
  report.describe(
    change.folder_moves,
    planning.plan(change, translation.entries),
    translation.review,
  )
}

// Otherwise, moving the translation's files could move the original's.
fn Trees.check_apart(self) {
  if overlap(@translation, @before) or overlap(@translation, @after) {
    fail error.other("the translation and the original can't be inside one another")
  }
}

fn overlap(first: Path, second: Path) -> Bool {
  io.is_within(first, second) or io.is_within(second, first)
}
