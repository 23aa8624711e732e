// What's kept of a file's contents: enough to know it again, even after it has been edited.
import fnv
import sha256
import splitmix

pub type Digest = [u8; 32]

// A hash of three words in a row. Punctuation, spacing and ASCII case don't count, so a phrase
// survives rewrapping and most changes of markup.
pub type Phrase = Int where it >= 0

// The phrases are sorted and distinct. A binary file has none.
pub data Fingerprint { digest: Digest, phrases: List<Phrase> }

pub fn Fingerprint.has(self, phrase: Phrase) -> Bool {
  @phrases.get(@phrases.partition_point(other => other < phrase)) == phrase
}

pub const empty_digest: Digest = sha256.sha256([])

// The first byte of U+3000 and all later characters. Chinese and Japanese have no spaces between
// words, so each of these characters begins a word.
const first_unspaced_byte = 0xe3

// Takes a file a piece at a time, so that a large video never has to fit in memory.
pub type Fingerprinter {
  hash: sha256.Sha256,
  is_binary: Bool = false,
  words: List<u64> = [],
  is_in_word: Bool = false,
}

pub fn Fingerprinter.new() -> Fingerprinter { Fingerprinter { hash: sha256.Sha256.new() } }

pub fn Fingerprinter.add(edit self, piece: [u8]) {
  @hash.add(piece)
  if @is_binary or piece.has(0) {
    @is_binary = true
    @words.clear()
    return
  }

  for byte in piece {
    is_word_byte = byte.is_letter() or byte.is_digit() or byte >= 0x80
    if is_word_byte {
      if not @is_in_word or byte >= first_unspaced_byte { @words.push(fnv.hash_64([])) }
      edit word = @words[@words.size - 1]
      word = fnv.hash_64([byte.lower_ascii()], word)
    }

    @is_in_word = is_word_byte
  }
}

pub fn Fingerprinter.finish(self) -> Fingerprint {
  var phrases = List<Phrase>()
  for last in 2..@words.size {
    mixed = splitmix.mix(splitmix.mix(@words[last - 2]) ^ @words[last - 1]) ^ @words[last]
    phrases.push(Int(mixed >> 1))
  }

  phrases.sort()
  phrases.dedup()
  Fingerprint { digest: @hash.digest(), phrases }
}

pub fn of(contents: [u8]) -> Fingerprint {
  var fingerprinter = Fingerprinter.new()
  fingerprinter.add(contents)
  fingerprinter.finish()
}
