// One version of the original.
import sha256
import ./fingerprints { Digest, Fingerprint }

// What one file holds, or several identical ones.
pub data Content { paths: List<Text>, fingerprint: Fingerprint }

pub type Manual { pub readonly contents: List<Content>, positions: Map<Digest, Size> }

pub fn Manual.new() -> Manual { Manual { contents: [], positions: Map() } }

pub fn Manual.add(edit self, path: Str, take fingerprint: Fingerprint) {
  if @positions.get(fingerprint.digest) is some(position) {
    @contents[position].paths.push(path)
  } else {
    @positions[fingerprint.digest] = @contents.size
    @contents.push(Content { paths: [path], fingerprint })
  }
}

pub fn Manual.paths(self) -> List<Text> { @contents.flat_map(content => content.paths) }

pub fn Manual.digests(self) -> Map<Text, Digest> {
  var digests = Map<Text, Digest>()
  for content in @contents {
    for path in content.paths { digests[path] = content.fingerprint.digest }
  }

  digests
}

// Returns the files that hold exactly this content, which may be from another version.
pub fn Manual.copies_of(self, content: Content) -> List<Text> {
  position = @positions.get(content.fingerprint.digest) else return []
  @contents[position].paths
}

// Identifies this version wherever it's kept, as long as its files are added in the same order.
pub fn Manual.digest(self) -> Digest {
  var hash = sha256.Sha256.new()
  for content in @contents {
    for path in content.paths { hash.add(concat([content.fingerprint.digest, path, [0]])) }
  }

  hash.digest()
}
