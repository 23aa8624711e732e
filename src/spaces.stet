// The names that some entries take up.
import ./names { clash, is_below }

// `counts` says how many of the entries want each name.
pub type Space {
  pub readonly paths: ProofOnly<List<Text>>,
  counts: Map<Text, Int>,
  folders: Set<Text>,
}
  claim every path: Text { @counts.has(path) == @paths.has(path) }
  claim every path: Text { (@counts.get(path) else 0) == @paths.count_of(path) }
  claim every folder: Text {
    @folders.has(folder) == any path in @paths { is_below(path, folder) }
  }

pub fn Space.new(paths: [Text]) -> Space {
  claim result.paths == paths

  var counts = Map<Text, Int>()
  for at, path in paths {
    invariant every name: Text { counts.has(name) == paths[..at].has(name) }

    counts.increment(path)
  }

  Space { paths: proof_only(paths), counts, folders: names.folders_of(paths) }
}

pub spec fn Space.has_clash(self, path: Str) -> Bool {
  any other in @paths { clash(path, other) }
}

// `own_claims` is how many of the entries are the one that's asking.
pub fn Space.is_taken(self, path: Str, own_claims: Int = 0) -> Bool {
  claim if own_claims == 0 { result == @has_clash(path) }
  claim result
    == ((not names.is_empty_folder(path) and @paths.count_of(path) > own_claims)
      or any other in @paths { is_below(path, other) or is_below(other, path) })

  (not names.is_empty_folder(path) and (@counts.get(path) else 0) > own_claims)
    or @folders.has(path)
    or names.ancestors(path).any(folder => @counts.has(folder))
}
