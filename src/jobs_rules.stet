// The terms of `next_journal`'s claims. Each is about the calls that it has made so far.
part of jobs

// The two versions are BEFORE and AFTER, in that order.
spec fn were_read(paths: Trees, older: Manual, newer: Manual) -> Bool {
  (any trees.read_original(path) returned manual { path == paths.before and manual == older })
    and (any trees.read_original(path) returned manual { path == paths.after and manual == newer })
}

// The reorganization is the one that was learned, and the translation is as it was listed.
spec fn were_found(change: Reorganization, translation: Translation) -> Bool {
  (last tracing.learn returned learned and learned == change)
    and (last trees.read_translation returned listed and identical(listed, translation))
}

// A job is only planned for folders that are apart, and if it may follow the last one.
spec fn may_plan(paths: Trees) -> Bool {
  refusals.check_apart(paths) returned _
    and last journal.load returned saved
    and if saved is some(earlier) { may_follow(earlier, paths) } else { true }
}

// The earlier job is finished, AFTER is another version, and the translation hasn't left BEFORE
// behind.
spec fn may_follow(earlier: Journal, paths: Trees) -> Bool {
  earlier.unfinished is none
    and (any trees.read_original(path) returned manual {
      path == paths.before
        and (manual.digest() != earlier.outdated_before or manual.digest() == earlier.after)
    })
    and (any trees.read_original(path) returned manual {
      path == paths.after and manual.digest() != earlier.after
    })
    and repeats.is_stale(earlier.departures) returned false
}

// Until the next job, the journal is the saved one, whatever has become of the pages. If its job is
// unfinished, that doesn't go on against one of the puts that were given.
spec fn is_last_job(next: Journal, puts: Puts) -> Bool {
  (last journal.load returned saved and saved == next)
    and (next.unfinished is none or every from, to in puts { next.puts.get(from) == to })
}

// A new job never replaces an unfinished one, and isn't taken on for folders that are plainly
// wrong.
spec fn may_take_on_job() -> Bool {
  (last journal.load returned saved and saved?.unfinished is none)
    and (last tracing.learn returned change and change.shares_contents)
    and last trees.may_mirror returned true
}

// A new job is recorded with its patch, and with the AFTER and the puts that were given.
spec fn is_new_job(next: Journal, paths: Trees, puts: Puts) -> Bool {
  (last Plan.first_journal returned first
      and next.unfinished == first.unfinished
      and next.patch == first.patch)
    and next.patch is not none
    and (any trees.read_original(path) returned manual {
      path == paths.after and next.after == manual.digest()
    })
    and next.puts == puts
}
