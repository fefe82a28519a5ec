// Ranks the words that have a given number of electrons, with one lookup for a word's low bits and
// another for the rest. Ranking takes a step for each electron, and fills these tables.
import ./bits { Count, Word }
import ./ranking { Ranking }
import ./symmetry { Label }

const low_bits = 12
const low_words = 1 << low_bits

// A larger table would miss the cache, and be no faster than Ranking.
const max_high_items = 1 << 16

// `high[high_bits * labels + label]` is for the words whose low bits have that label.
pub type Numbering { labels: Labels, low: [Low; low_words], high: List<High> }

type Labels = Int where 1 <= it <= 256

data Low { rank: u16 = 0, label: Label = 0, electrons: u8 = 255 }

// `label` is the whole word's, and `electrons` is how many its low bits must have.
data High { rank: u32 = 0, label: Label = 0, electrons: u8 = 254 }

// Returns none if the tables would be too large, or not worth making for this many lookups.
pub fn Numbering.new(ranking: Ranking, electrons: Count, lookups: Int) -> Numbering? {
  orbitals = ranking.orbitals
  labels = orbitals.label_limit()
  high_words = 1 << max(orbitals.size - low_bits, 0)
  if high_words > min(max_high_items, lookups) / labels { return none }

  var low = [Low {}; low_words]
  for word in 0..1 << min(orbitals.size, low_bits) {
    (label, rank) = ranking.rank(Word(word))
    low[word] = Low { rank: u16(rank), label, electrons: u8(word.count_ones()) }
  }

  high = List.filled_by(high_words * labels, at => {
    word = Word(at / labels) << low_bits
    below = electrons - word.count_ones()
    if not 0 <= below <= low_bits { return High {} }
    (label, rank) = ranking.rank_above(word, below, Label(at % labels))
    High { rank: u32(rank), label, electrons: u8(below) }
  })

  Numbering { labels, low, high }
}

// Returns a word's label and its rank, or none if it has another number of electrons or doesn't fit
// in the orbitals.
pub inline fn Numbering.rank(self, word: Word) -> (Label, Int)? {
  low = @low[Int(word % low_words)]
  high = try @high.get(Int(word >> low_bits) * @labels + low.label)
  if low.electrons != high.electrons { return none }
  (high.label, Int(low.rank) + high.rank)
}
