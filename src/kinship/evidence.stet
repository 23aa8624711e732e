// Both versions of the original, indexed by their phrases.
import ../fingerprints { Fingerprint }
import ./passages { Passage, Shares, least_evidence }
import ./phrase_index { PhraseIndex }

// A new content is fresh if no old file had it. Only those can have inherited edited text.
pub data Evidence { before: PhraseIndex, after: PhraseIndex, is_fresh: [Bool] }

pub fn Evidence.text_of(self, source: Size) -> Passage {
  Passage(@before.contents[source].fingerprint.phrases, @before)
}

// Returns the fresh contents that have too much of some text for a coincidence.
pub fn Evidence.takers_of(self, text: Passage) -> Shares {
  var shares = text.shares_in(@after)
  shares.retain((content, share) => @is_fresh[content] and share >= least_evidence)
  shares
}

// Whether a new file has half of an old one's text. It needn't be fresh.
pub fn Evidence.is_recognized(self, older: Fingerprint, newer: Fingerprint) -> Bool {
  if older.digest == newer.digest { return true }
  text = Passage(older.phrases, @before)
  text.weight > 0 and 2 * text.only(clue => newer.has(clue.phrase)).weight >= text.weight
}
