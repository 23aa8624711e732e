// The record by which an interrupted job is finished, and a finished one is never repeated.
import bytes { Bytes }
import error
import io
import ./fingerprints { Digest }
import ./legs { Leg, NewFolder }
import ./manuals { Manual }
import ./mover
import ./names
import ./planning { Puts }
import ./repeats { Departure }
import ./trees

pub const path = ".follow/journal"

// `legs` are those that aren't known to be finished.
pub data Job { report: Text, review: Text, legs: List<Leg> }

// `warnings` name the pages that couldn't be read, and so aren't in the patch.
pub data Patch { text: List<u8>, warnings: List<Text> }

// A journal that an older version wrote may lack the fields that have defaults.
pub data Journal {
  // The BEFORE of the last job that moved or dropped anything, until a dropped page is restored.
  outdated_before: Digest?,
  // The version of the original that was last followed.
  after: Digest,
  unfinished: Job?,
  // The pages that any job so far has moved or dropped.
  departures: List<Departure> = [],
  // The very last job's BEFORE, whether or not it moved anything, and that job's patch and puts.
  last_before: Digest? = none,
  patch: Patch? = none,
  puts: Puts = Map(),
}

pub Journal is Bytes {
  is_saved = true
  outdated_before as "before"
}

pub fn load(top: io.Folder) -> Journal? {
  saved = top.read(path) catch io.Error { reason: :missing, .. } { return none }
  bytes.try_decode<Journal>(saved)
    else fail error.other("the translation's .follow/journal is damaged")
}

// Adds what the earlier jobs left to the journal of a new one, which leads to `after`.
pub fn Journal.succeeding(take self, last: Journal, after: Manual) -> Journal {
  claim result.after == old @after and result.unfinished == old @unfinished
  claim result.patch == old @patch and identical(result.puts, old @puts)

  // If nothing moves, the translation still mirrors this BEFORE, which may be used again. So may
  // the one before it once its dropped pages are back, which only the departures can tell.
  if @is_idle() {
    is_restored = repeats.restores_a_drop(last.departures, after)
    @outdated_before = if is_restored { none } else { last.outdated_before }
  }

  @departures = repeats.still_away(last.departures, after) + @departures
  self
}

// Whether there's a job that moves no file, and no page of the original has moved or been dropped.
pub fn Journal.is_idle(self) -> Bool {
  @unfinished is some(job) and job.legs.is_empty() and @departures.is_empty()
}

// Returns the FROM of each of these puts that the last job wasn't planned with.
pub fn Journal.unplanned(self, puts: Puts) -> List<Text> {
  puts.filter_map((from, to) => if @puts.get(from) == to { none } else { copy from })
}

// Does what's left, and returns the new paths of the files that somebody else removed meanwhile.
//
// Each leg is recorded before it starts, even if it was read from the disk, where a killed run may
// not have synced it. To repeat the first leg after the second had begun would undo a swap.
pub fn Journal.finish(self, top: io.Folder) -> List<Text> {
  // The legs are made in order, each just after a record that it's the next.
  claim before mover.travel(_, leg) {
    @unfinished is some(job)
      and job.legs.get(mover.travel.calls.size) == leg
      and last Journal.save(_, _, recorded) returned _
      and recorded is some(rest)
      and rest.legs.first() == leg
  }

  // A record leaves out exactly the legs that have been made.
  claim before Journal.save(_, _, recorded) {
    mover.travel never failed
      and mover.travel.calls.size <= legs_of(@unfinished).size
      and legs_of(recorded) == legs_of(@unfinished)[mover.travel.calls.size..]
  }

  // Every record has the job's patch and its puts.
  claim before bytes.encode<Journal>(record) { record.patch == @patch }
  claim before bytes.encode<Journal>(record) { record.puts == @puts }

  claim if succeeds {
    last Journal.save(_, _, recorded) returned _ and recorded is none
  }

  prepare_folder(top)
  var vanished = List<Text>()
  if @unfinished is some(job) {
    for at, leg in job.legs {
      @save(top, Job { ..job, legs: copy job.legs[at..] })
      vanished = mover.travel(top, leg).map(move => move.to)
    }

    leave_report(top, job)
  }

  @save(top, none)
  vanished
}

// Whoever may change the translation has to be able to save the journal. Until there is one, the
// folder may be one that a killed run left half made.
fn prepare_folder(top: io.Folder) {
  if not top.exists(path) {
    var access = trees.access_to(top, "")
    access.mode |= 0o700
    mover.make_folder(top, NewFolder { path: names.journal_folder, access })
  }

  top.sync("")
}

spec fn legs_of(job: Job?) -> [Leg] {
  if job is some(found) { found.legs } else { [] }
}

fn Journal.save(self, top: io.Folder, take unfinished: Job?) {
  top.save(path, bytes.encode(Journal { ..self, unfinished }))
}

// The review folder is gone by now, unless something is held in it.
fn leave_report(top: io.Folder, job: Job) {
  if not top.exists(job.review) { return }
  top.save_new("{job.review}/report.txt", job.report) catch io.Error { reason: :exists, .. } {
    top.sync(job.review)
  }
}
