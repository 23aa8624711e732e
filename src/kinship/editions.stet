// Sees past one-page editions, such as all.md. One has all of a page's text, so it would pass for
// the heir of a page that was split.
import ../fingerprints { Phrase }
import ../manuals { Content }
import ./evidence { Evidence }
import ./legacies { Split }
import ./passages { Passage, full_weight, least_evidence, phrase_weight }
import ./phrase_index { PhraseIndex }

// The contents that have more than half of their version's phrases. Only these can be editions.
pub type Giants { before: Set<Size>, after: Set<Size> }

pub fn Giants.new(evidence: Evidence) -> Giants {
  Giants { before: giants_in(evidence.before), after: giants_in(evidence.after) }
}

fn giants_in(version: PhraseIndex) -> Set<Size> {
  distinct = version.distinct_phrases()
  var giants = Set<Size>()
  for content in 0..version.contents.size {
    if 2 * version.length(content) > distinct { giants.add(content) }
  }

  giants
}

// Returns the split that shows in an old content once the editions are left out of both versions.
// Returns none if there are no editions of its text.
pub fn split_behind(evidence: Evidence, giants: Giants, source: Size) -> Split? {
  if giants.before.is_empty() and giants.after.is_empty() { return none }
  if giants.before.has(source) and is_compilation(evidence.before, source) { return none }

  text = evidence.text_of(source)
  old_editions = editions(evidence, evidence.before, giants.before, text)
  new_editions = editions(evidence, evidence.after, giants.after, text)
  if old_editions.is_empty() and new_editions.is_empty() { return none }

  phrases = text.telling_phrases()
  plain = Evidence {
    before: evidence.before.without(old_editions, phrases),
    after: evidence.after.without(new_editions, phrases),
    is_fresh: evidence.is_fresh,
  }

  if legacies.of(plain, Passage(phrases, plain.before)) is :split(split) { split } else { none }
}

// Shorter files have more than four fifths of an edition's text.
fn is_nearly_all_repeated(unrepeated: Int, whole: Int) -> Bool { 5 * unrepeated < whole }

// Whether a content has hardly any text but that of shorter files.
fn is_compilation(version: PhraseIndex, content: Size) -> Bool {
  own = version.contents[content].fingerprint.phrases.count(phrase => {
    version.find(phrase).all(holder => version.length(holder.content) >= version.length(content))
  })

  is_nearly_all_repeated(own, version.length(content))
}

// An edition is a giant that has most of what its version has of this text, though shorter files
// have nearly all of that too. Unlike an edited page that's quoted, it also has other pages' text.
fn editions(
  evidence: Evidence,
  version: PhraseIndex,
  giants: Set<Size>,
  text: Passage,
) -> List<Size> {
  if giants.is_empty() { return [] }
  (shares, unrepeated) = (text.shares_in(version), text.unrepeated_in(version))
  present = unrepeated.values().sum()
  shares.keys().filter(content => {
    giants.has(content)
      and 2 * shares[content] > present
      and is_nearly_all_repeated(unrepeated.get(content) else 0, shares[content])
      and has_other_text(evidence, version.contents[content], Set.of(text.telling_phrases()))
  })
}

// Whether a content has text besides these phrases that a few other files have, in either version.
fn has_other_text(evidence: Evidence, content: Content, phrases: Set<Phrase>) -> Bool {
  var shared = 0
  for phrase in content.fingerprint.phrases {
    holders = evidence.before.find(phrase).size + evidence.after.find(phrase).size
    if holders > 1 and phrase_weight(holders) > 0 and not phrases.has(phrase) {
      shared += full_weight
    }

    if shared >= least_evidence { return true }
  }

  false
}
