// Each command returns what to print.
import error
import io
import system
import ./jobs { next_journal }
import ./journal { Journal }
import ./planning { Puts }
import ./trees { Trees }

// A failure after the moves had begun.
pub data Interrupted { cause: io.Error }

pub Interrupted is Shown {
  fn text(self) -> LogLine {
    "{@cause}. Nothing is lost: mend that, and apply again to finish"
  }
}

const already_followed = "The translation has already followed this reorganization.\n"

pub fn plan(paths: Trees, puts: Puts) -> Text {
  claim never uses files except [files.read, io.Folder.lock]

  top = io.Folder.open_to_read(paths.translation)
  _lock = top.lock(shared: true)
  next = next_journal(paths, puts, top)
  job = next.unfinished else return already_followed
  warn_of_unread_pages(next)
  job.report
}

pub fn links(paths: Trees, puts: Puts) -> List<u8> {
  claim never uses files except [files.read, io.Folder.lock]
  claim if succeeds {
    last next_journal returned next and next.patch is some(patch) and result == patch.text
  }

  top = io.Folder.open_to_read(paths.translation)
  _lock = top.lock(shared: true)
  next = next_journal(paths, puts, top)
  patch = next.patch else fail error.other("no record of this job's links")
  warn_of_unread_pages(next)
  patch.text
}

pub fn apply(paths: Trees, puts: Puts) -> Text {
  claim before Journal.finish(finished, _) { last next_journal returned next and finished == next }

  // So a command that's refused changes nothing.
  claim never uses files except [files.read, io.Folder.open_to_edit, io.Folder.lock, Journal.finish]

  top = io.Folder.open_to_edit(paths.translation)
  _lock = top.lock()
  next = next_journal(paths, puts, top)
  if next.unfinished is not none { warn_of_unread_pages(next) }

  // Until something has moved, there's nothing that a later run needs to know.
  if next.unfinished is some(job) and next.is_idle() and not top.exists(journal.path) {
    return job.report
  }

  vanished = next.finish(top) catch io.Error(cause) { fail Interrupted { cause } }
  for path in vanished {
    Log.line("follow: the file for {path} had been removed or moved by hand")
  }

  next.unfinished?.report else already_followed
}

fn warn_of_unread_pages(next: Journal) {
  patch = next.patch else return
  for warning in patch.warnings { Log.line("follow: {system.unquoted_line(warning)}") }
}
