// What it means for a path to lead to a place, and why a route does.
part of places

spec data Position { climbs: Int, names: [Text] }

spec fn after_step(top: [Text], here: Position, step: Text) -> Position {
  if step is "" | "." { return here }
  if step == ".." {
    if here.names.is_empty() { return Position { climbs: here.climbs + 1, names: [] } }
    return Position { climbs: here.climbs, names: here.names[..here.names.size - 1] }
  }

  if here.names.is_empty() and comes_back(top, here.climbs, step) {
    return Position { climbs: here.climbs - 1, names: [] }
  }

  Position { climbs: here.climbs, names: here.names + [step] }
}

spec fn comes_back(top: [Text], climbs: Int, step: Text) -> Bool {
  0 < climbs <= top.size and top[top.size - climbs] == step
}

spec fn after_steps(top: [Text], folder: [Text], steps: [Text]) -> Position {
  last = steps.last() else return Position { climbs: 0, names: folder }
  after_step(top, after_steps(top, folder, steps[..steps.size - 1]), last)
}

pub spec fn leads(top: [Text], folder: [Text], steps: [Text], place: Place) -> Bool {
  end = after_steps(top, folder, steps)
  end.climbs == place.climbs and end.names == place.names
}

// A listed path has no name that's empty, `.` or `..`.
pub spec fn are_names(path: [Text]) -> Bool {
  every name in path { name is not "" | "." | ".." }
}

// A place that's written without a detour.
pub spec fn is_plain(top: [Text], place: Place) -> Bool {
  are_names(place.names)
    and (place.names.is_empty() or not comes_back(top, place.climbs, place.names[0]))
}

// Steps that climb `ups` times, and then only go down.
proof fn up_and_down(top: [Text], folder: [Text], steps: [Text], ups: Int, down: [Text]) {
  require ups >= 0 and steps.size == ups + down.size and steps[ups..] == down
  require every i in 0..ups { steps[i] == ".." }
  require are_names(down)
  require down.is_empty() or not comes_back(top, ups - folder.size, down[0])
  claim after_steps(top, folder, steps).climbs == max(ups - folder.size, 0)
  claim after_steps(top, folder, steps).names == folder[..max(folder.size - ups, 0)] + down

  if not down.is_empty() {
    up_and_down(top, folder, steps[..steps.size - 1], ups, down[..down.size - 1])
  } else if ups > 0 {
    up_and_down(top, folder, steps[..steps.size - 1], ups - 1, down)
  }
}
