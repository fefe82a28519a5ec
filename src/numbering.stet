// Finds an arrangement's index with two lookups for each word: one for its low bits, and one for
// the rest. Ranking takes a step for each electron, and fills these tables.
import ./bits { Count, Word }
import ./moves { Arrangement }
import ./ranking { Ranking, fits, is_split, rank_added, rank_below, ways }
import ./space { Block }
import ./symmetry { Label, Orbitals }

part proofs/numbering

const low_bits = 12
const low_words = 1 << low_bits

// A larger table would miss the cache, and be no faster than Ranking.
const max_high_items = 1 << 16

// `ups[high_bits * labels + label]` is for the up words whose low bits have that label, and `downs`
// is the same for the down words. Both are empty if the tables aren't worth making.
pub type Numbering { labels: Labels, low: [Low; low_words], ups: List<High>, downs: List<High> }

type Labels = Int where 1 <= it <= 256

// An item that stands for no word has a number of electrons that nothing matches.
data Low { rank: u16 = 0, label: Label = 0, electrons: u8 = 255 }

// `label` is the whole word's, and `electrons` is how many its low bits must have. For an up word,
// `start` is the first index of row `rank` in a block that has this many `columns`.
data High {
  start: Size = 0,
  columns: u32 = 0,
  rank: u32 = 0,
  label: Label = 0,
  electrons: u8 = 254,
}

pub fn Numbering.new(
  ranking: Ranking,
  up: Count,
  down: Count,
  blocks: [Block],
  size: Int,
) -> Numbering {
  claim result.is_right(ranking.orbitals, up, down, blocks)

  orbitals = ranking.orbitals
  labels = orbitals.label_limit()
  high_items = (1 << max(orbitals.size - low_bits, 0)) * labels
  var low = [Low {}; low_words]
  low_items = 1 << min(orbitals.size, low_bits)
  if high_items > max_high_items or low_items + high_items > size {
    return Numbering { labels, low, ups: [], downs: [] }
  }

  for word in 0..low_items {
    invariant every at, item in low { item.is_right(orbitals, Word(at)) }

    (label, rank) = ranking.rank(Word(word))
    low[word] = Low { rank: u16(rank), label, electrons: u8(word.count_ones()) }
  }

  ups = List.filled_by(high_items, at => {
    high = High.new(ranking, up, at / labels, Label(at % labels))
    block = blocks[high.label]
    High { ..high, start: block.start + high.rank * block.columns, columns: u32(block.columns) }
  })

  downs = List.filled_by(high_items, at => High.new(ranking, down, at / labels, Label(at % labels)))
  Numbering { labels, low, ups, downs }
}

fn High.new(ranking: Ranking, electrons: Count, high_bits: Size, low_label: Label) -> High {
  claim result.is_right(ranking.orbitals, electrons, Word(high_bits) << low_bits, low_label)

  top = Word(high_bits) << low_bits
  below = electrons - top.count_ones()
  if not 0 <= below <= low_bits { return High {} }
  (label, rank) = ranking.rank_above(top, below, low_label)
  High { rank: u32(rank), label, electrons: u8(below) }
}

// Returns none if the arrangement doesn't have the space's counts and `label`, or isn't in the
// tables.
pub inline fn Numbering.index_of(self, arrangement: Arrangement, label: Label) -> Int? {
  (up_low, down_low) =
    (@low[Int(arrangement.up % low_words)], @low[Int(arrangement.down % low_words)])
  up = try @ups.get(Int(arrangement.up >> low_bits) * @labels + up_low.label)
  if up.electrons != up_low.electrons { return none }
  row_start = up.start + Int(up_low.rank) * up.columns
  down = try @downs.get(Int(arrangement.down >> low_bits) * @labels + down_low.label)
  if down.electrons != down_low.electrons or down.label != up.label ^ label { return none }
  row_start + down_low.rank + down.rank
}

pub inline fn Numbering.row_of(self, word: Word) -> Int? {
  low = @low[Int(word % low_words)]
  high = try @ups.get(Int(word >> low_bits) * @labels + low.label)
  if high.electrons == low.electrons { Int(low.rank) + high.rank } else { none }
}
