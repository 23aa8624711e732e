// Weighs text by how much it says about the old page that it came from.
import ../fingerprints { Phrase }
import ./phrase_index { PhraseIndex }

// A phrase that only one old page had weighs this much.
pub const full_weight = 256

// Less text in common than this may be a coincidence.
pub const least_evidence = 3 * full_weight

// A phrase says less about a page the more pages had it, and a common footer says nothing.
pub fn phrase_weight(pages: Size) -> Int {
  if pages == 0 { 0 } else { full_weight / pages / pages }
}

pub data Clue { phrase: Phrase, weight: Int }

// Some text, with the weight of each of its phrases and of the whole.
pub type Passage { phrases: [Phrase], weights: List<u16>, pub readonly weight: Int }

pub fn Passage.new(phrases: [Phrase], old_version: PhraseIndex) -> Passage {
  Passage.weighed_by(phrases, at => phrase_weight(old_version.find(phrases[at]).size))
}

// A phrase that weighed nothing still does.
pub fn Passage.reweighed(self, new_weight: fn(Clue) -> Int) -> Passage {
  Passage.weighed_by(@phrases, at => if @clue(at) is some(clue) { new_weight(clue) } else { 0 })
}

fn Passage.weighed_by(phrases: [Phrase], weight_at: fn(Size) -> Int) -> Passage {
  weights = List.filled_by(phrases.size, at => u16(weight_at(at)))
  Passage { phrases, weight: weights.sum(weight => Int(weight)), weights }
}

// A phrase that weighs nothing is no clue. Visiting every page for each footer would take quadratic
// time.
fn Passage.clue(self, at: Size) -> Clue? {
  if @weights[at] == 0 { none } else { Clue { phrase: @phrases[at], weight: @weights[at] } }
}

fn Passage.each_clue(self, visit: fn(Clue)) {
  for at in 0..@phrases.size {
    if @clue(at) is some(clue) { visit(clue) }
  }
}

pub fn Passage.telling_phrases(self) -> List<Phrase> {
  var phrases = List<Phrase>()
  @each_clue(clue => phrases.push(clue.phrase))
  phrases
}

pub fn Passage.only(self, is_kept: fn(Clue) -> Bool) -> Passage {
  @reweighed(clue => if is_kept(clue) { clue.weight } else { 0 })
}

// How much of a passage's weight each of some contents has.
pub type Shares = Map<Size, Int>

pub fn Passage.shares_in(self, version: PhraseIndex) -> Shares {
  var shares = Shares()
  @each_clue(clue => {
    for holder in version.find(clue.phrase) {
      shares.get_or_insert(holder.content, 0) += clue.weight
    }
  })

  shares
}

// Gives each phrase only to the shortest content that has it, so that a file which just gathers
// others gets nothing.
pub fn Passage.unrepeated_in(self, version: PhraseIndex) -> Shares {
  var shares = Shares()
  @each_clue(clue => {
    holders = version.find(clue.phrase)
    shortest = holders.min_by(holder => version.length(holder.content)) else return
    shares.get_or_insert(shortest.content, 0) += clue.weight
  })

  shares
}
