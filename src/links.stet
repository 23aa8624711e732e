// Decides what becomes of each link in a page, once the files have moved.
import system
import ./formats { Format }
import ./markdown
import ./names { Move }
import ./patches { Edit }
import ./places { Place }
import ./planning { Placement }
import ./spans { Span }
import ./tags
import ./targets { Target }
import ./tracing { Fate }

// All that a link may name. `top` is the translation's absolute path, and `files` are its entries
// apart from folders.
pub type Layout { top: List<Text>, files: Map<Text, Placement>, fates: Map<Text, Fate> }

pub fn Layout.new(top: Str, files: [Placement], take fates: Map<Text, Fate>) -> Layout {
  Layout { top: places.split(top), files: Map.of(files, file => (file.from, file)), fates }
}

// Where a link should lead after the job.
type Goal = place(Place) | review | unknown

fn Layout.goal(self, folder: [Text], target: Target) -> Goal {
  spec before = places.follow(@top, folder, target.steps)
  spec named = before.names.join("/")
  claim if before.is_outside() {
    result == :place(before)
  } else if not target.may_be_file() {
    result is :unknown
  } else if @files.get(named) is some(file) {
    is_sent_to(result, file.destination())
  } else if @fates.get(named) is some(fate) {
    is_sent_to(result, if fate is :traced(to) { to } else { none })
  } else {
    result is :unknown
  }

  place = places.follow(@top, folder, target.steps)
  if place.is_outside() { return :place(place) }

  if not target.may_be_file() { return :unknown }

  path = place.names.join("/")
  if @files.get(path) is some(placement) {
    to = placement.destination() else return :review
    return :place(Place { names: places.split(to) })
  }

  match @fates.get(path) {
    some(:traced(to)) => :place(Place { names: places.split(to) })
    some(_) => :review
    none => :unknown
  }
}

// `to` is none for a file that's held.
spec fn is_sent_to(goal: Goal, to: Text?) -> Bool {
  path = to else return goal is :review
  goal is :place(place) and place.climbs == 0 and place.names == places.split(path)
}

type Verdict = leave | ask | reroute(steps: List<Text>)

fn Layout.judge(self, old_folder: [Text], new_folder: [Text], target: Target) -> Verdict {
  claim (result is :ask) == (@goal(old_folder, target) is :review)

  // A link is changed exactly if it would lead to the wrong place.
  claim (result is :reroute(_))
    == (@goal(old_folder, target) is :place(goal)
      and not places.leads(@top, new_folder, target.steps, goal))

  // It's never changed to lead to another.
  claim if result is :reroute(steps)
      and @goal(old_folder, target) is :place(goal)
      and places.is_plain(@top, goal) {
    places.leads(@top, new_folder, steps, goal)
  }

  match @goal(old_folder, target) {
    :unknown => :leave
    :review => :ask
    :place(goal) if places.follow(@top, new_folder, target.steps) == goal => :leave
    :place(goal) => :reroute(places.route(new_folder, goal))
  }
}

// A link that needs a person. `page` is its page's new path.
pub data Doubt { page: Text, line: Int, target: Text }

// `count` is how many links the patch mends.
pub data Mending { patch: List<u8> = [], count: Int = 0, doubts: List<Doubt> = [] }

pub fn Layout.mend(self, page: Move, format: Format, contents: [u8]) -> Mending {
  found = match format {
    :markdown => markdown.targets(contents)
    :html => tags.targets(contents)
  }

  old_folder = places.split(names.parent(page.from))
  new_folder = places.split(names.parent(page.to))
  var edits = List<Edit>(), doubts = List<Doubt>(), line = 1, counted = 0
  for span in found {
    written = contents[span.start..span.end]
    target = targets.read(written, format) else continue
    match @judge(old_folder, new_folder, target) {
      :leave => {}
      :ask => {
        line += contents[counted..span.start].count(byte => byte == '\n')
        counted = span.start
        doubts.push(Doubt { page: page.to, line, target: system.decode_file_name(written) })
      }
      :reroute(steps) => edits.push(Edit {
        span: Span { ..span, end: span.start + target.size },
        replacement: target.respell(steps),
      })
    }
  }

  Mending { patch: patches.write(page.to, contents, edits), count: edits.size, doubts }
}
