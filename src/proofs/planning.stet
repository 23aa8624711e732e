// What holds between the stages of a plan.
part of planning

spec fn HeadStart.is_for(self, change: Reorganization, entries: [Text]) -> Bool {
  (every path: Text { @files.has(path) == is_early(change, entries, path) })
    and every folder: Text {
      @folders.has(folder)
        == (not change.old_folders.has(folder)
          and any file in entries { is_below(file, folder) and is_early(change, entries, file) })
    }
}

spec fn respects_pages(change: Reorganization, entries: [Text], placement: Placement) -> Bool {
  match placement.outcome {
    :carried(to) => not meets_page(change, entries, placement.from, to)
    :kept => not meets_page(change, entries, placement.from, placement.from)
    :held(:blocked(to)) => meets_page(change, entries, placement.from, to)
    else => true
  }
}

spec fn is_settled(contenders: [Placement], at: Int, settled: Placement) -> Bool {
  contender = contenders.get(at) else return false
  if contender.outcome is :carried(to)
      and to != contender.from
      and (names.is_reserved(to) or has_rival(contenders, at, to)) {
    settled.from == contender.from and settled.outcome is :held(:blocked(wanted)) and wanted == to
  } else {
    settled == contender
  }
}

spec fn has_rival(placements: [Placement], at: Int, path: Str) -> Bool {
  any i, rival in placements {
    i != at and rival.destination() is some(to) and clash(path, to)
  }
}

proof fn rivals_are_counted(placements: [Placement], paths: [Text], at: Int, path: Str) {
  require paths == placements.filter_map(placement => placement.destination())
  require 0 <= at < placements.size and placements[at].destination() == path
  claim has_rival(placements, at, path)
    == ((not names.is_empty_folder(path) and paths.count_of(path) > 1)
      or any other in paths { is_below(path, other) or is_below(other, path) })

  destinations_are_counted(placements, path)
}

proof fn destinations_are_counted(placements: [Placement], path: Str) {
  claim placements.filter_map(placement => placement.destination()).count_of(path)
    == placements.count(placement => placement.destination() == path)
}
