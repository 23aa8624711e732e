// Finds the contents of one version that have a phrase. A content is named by its position there.
import parallel
import ../fingerprints { Phrase }
import ../manuals { Content, Manual }

pub data Occurrence { phrase: Phrase, content: Size }

// The occurrences are sorted. Phrases are spread evenly, so each bucket of `width` consecutive ones
// has only a few, and `starts` says where each bucket begins.
pub type PhraseIndex {
  pub readonly contents: [Content],
  occurrences: List<Occurrence>,
  width: Int,
  starts: List<Size>,
}

const occurrences_per_bucket = 4

pub fn PhraseIndex.new(manual: Manual) -> PhraseIndex {
  var occurrences = List<Occurrence>()
  occurrences.reserve(manual.contents.sum(content => content.fingerprint.phrases.size))
  for position, content in manual.contents {
    for phrase in content.fingerprint.phrases {
      occurrences.push(Occurrence { phrase, content: position })
    }
  }

  parallel.sort_by_int(edit occurrences, occurrence => occurrence.phrase)
  PhraseIndex.of_sorted(manual.contents, occurrences)
}

fn PhraseIndex.of_sorted(contents: [Content], take occurrences: List<Occurrence>) -> PhraseIndex {
  width = Int.max_value() / (occurrences.size / occurrences_per_bucket + 1)
  var starts = List<Size>()
  for at, occurrence in occurrences { starts.grow_to(occurrence.phrase / width + 1, at) }
  starts.grow_to(Int.max_value() / width + 2, occurrences.size)
  PhraseIndex { contents, occurrences, width, starts }
}

pub fn PhraseIndex.find(self, phrase: Phrase) -> [Occurrence] {
  bucket = @occurrences[@starts[phrase / @width]..@starts[phrase / @width + 1]]
  rest = bucket[bucket.partition_point(other => other.phrase < phrase)..]
  rest[..rest.partition_point(other => other.phrase == phrase)]
}

// Returns an index of just these phrases, which are sorted, as if some contents didn't exist.
pub fn PhraseIndex.without(self, left_out: [Size], phrases: [Phrase]) -> PhraseIndex {
  var occurrences = List<Occurrence>()
  for phrase in phrases { occurrences.extend(@find(phrase)) }
  occurrences.retain(occurrence => not left_out.has(occurrence.content))
  PhraseIndex.of_sorted(@contents, occurrences)
}

pub fn PhraseIndex.length(self, content: Size) -> Size {
  @contents[content].fingerprint.phrases.size
}

pub fn PhraseIndex.paths_of(self, contents: [Size]) -> List<Text> {
  contents.flat_map(content => @contents[content].paths).sorted()
}

pub fn PhraseIndex.files_with(self, phrase: Phrase) -> Int {
  @find(phrase).sum(holder => @contents[holder.content].paths.size)
}

pub fn PhraseIndex.distinct_phrases(self) -> Int {
  var count = 0
  for at, occurrence in @occurrences {
    if at == 0 or occurrence.phrase != @occurrences[at - 1].phrase { count += 1 }
  }

  count
}
