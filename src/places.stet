// Where a relative path leads, going by its names alone, as a browser does. Paths are lists of
// names here. `top` is the translation's own absolute path, by which a link may come back into it.

part proofs/places

// `climbs` folders up from the translation's top, and then down through `names`.
pub data Place { climbs: Size = 0, names: List<Text> }

pub fn Place.is_outside(self) -> Bool { @climbs > 0 }

pub fn split(path: Str) -> List<Text> {
  path.split('/').filter(name => not name.is_empty()).map(name => "{name}")
}

pub fn is_name(step: Str) -> Bool { step is not "" | "." | ".." }

// Returns where the steps lead from a folder of the translation.
pub fn follow(top: [Text], folder: [Text], steps: [Text]) -> Place {
  claim leads(top, folder, steps, result)
  claim if are_names(folder) { is_plain(top, result) }

  var place = Place { names: folder }
  for step in steps {
    if step == ".." {
      if place.names.pop() is none { place.climbs += 1 }
    } else if is_name(step) {
      if place.names.is_empty() and top.get(top.size - place.climbs) == step {
        place.climbs -= 1
      } else {
        place.names.push(step)
      }
    }
  }

  place
}

// Returns the fewest steps from a folder of the translation to a file in it, or a place outside.
pub fn route(folder: [Text], place: Place) -> List<Text> {
  claim every top: List<Text> {
    if is_plain(top, place) { leads(top, folder, result, place) }
  }

  shared = if place.is_outside() {
    0
  } else {
    folder.common_prefix(place.names[..place.names.size - 1]).size
  }

  ups = folder.size - shared + place.climbs
  steps = List.filled<Text>(ups, "..") + place.names[shared..]
  prove every top: List<Text> {
    if is_plain(top, place) { leads(top, folder, steps, place) }
  } by {
    if is_plain(top, place) { up_and_down(top, folder, steps, ups, place.names[shared..]) }
  }

  steps
}
