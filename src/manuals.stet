// One version of the original.
import sha256
import ./fingerprints { Digest, Fingerprint }

// What one file holds, or several identical ones.
pub data Content { paths: List<Text>, fingerprint: Fingerprint }

// A position is that of a content in `contents`.
pub type Manual {
  pub readonly contents: List<Content> = [],
  pub readonly titles: Map<Text, Text> = Map(),
  positions: Map<Digest, Size> = Map(),
  positions_by_path: Map<Text, Size> = Map(),
}

pub fn Manual.new() -> Manual { Manual {} }

pub fn Manual.add(edit self, path: Str, take fingerprint: Fingerprint, take title: Text? = none) {
  position: Size = @positions.get_or_insert(fingerprint.digest, @contents.size)
  if position == @contents.size { @contents.push(Content { paths: [], fingerprint }) }
  @contents[position].paths.push(path)
  @positions_by_path[path] = position
  if title is some(text) { @titles[path] = text }
}

pub fn Manual.position_at(self, path: Str) -> Size? { @positions_by_path.get(path) }

// The content may be from another version.
pub fn Manual.position_of(self, content: Content) -> Size? {
  @positions.get(content.fingerprint.digest)
}

pub fn Manual.paths(self) -> List<Text> { @contents.flat_map(content => content.paths) }

pub fn Manual.digests(self) -> Map<Text, Digest> {
  var digests = Map<Text, Digest>()
  for content in @contents {
    for path in content.paths { digests[path] = content.fingerprint.digest }
  }

  digests
}

// Returns the files that hold exactly this content, which may be from another version.
pub fn Manual.copies_of(self, content: Content) -> List<Text> {
  position = @position_of(content) else return []
  @contents[position].paths
}

// Identifies this version wherever it's kept, as long as its files are added in the same order.
pub fn Manual.digest(self) -> Digest {
  var hash = sha256.Sha256.new()
  for content in @contents {
    for path in content.paths { hash.add(concat([content.fingerprint.digest, path, [0]])) }
  }

  hash.digest()
}
