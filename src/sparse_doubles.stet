// Applies a short list of one spin's doubles, by following each one by itself. A tile takes as long
// for a few weights as for all of them, and this takes no time for a double that isn't listed.
import masks
import ./bits { Word }
import ./moves { Hop }
import ./same_spin { each_band }
import ./signs { sign_of_passing }
import ./space { Space }
import ./conditional_weights { ConditionalWeight, ConditionalWeights }
import ./symmetry { Label }
import ./tiles { panel_width }

// Jumps are tested this many at a time, with a bit of a word for each.
const jumps_at_once = 64

pub data Double { first: Hop, second: Hop, weight: F64 }

// The doubles' spin is the up spin of `space`.
pub type SparseDoubles { space: Space, jumps: List<Jump>, jump_masks: List<JumpMasks> }

// The doubles that change the orbitals in `ends`, and fill those in `to`. They differ only in their
// stays, which are the conditions of their weights. The sign flips for each electron of the word
// that they lead to that's in `passed`.
type Jump {
  ends: Word,
  to: Word,
  passed: Word,
  weights: ConditionalWeights = ConditionalWeights {},
}

// Some jumps' masks, side by side so that vectors can test them. No word matches an unused pair.
data JumpMasks {
  ends: [Word; jumps_at_once] = [0; jumps_at_once],
  to: [Word; jumps_at_once] = [1; jumps_at_once],
}

// Returns none if there are no doubles.
pub fn SparseDoubles.new(space: Space, doubles: [Double]) -> SparseDoubles? {
  if doubles.is_empty() { return none }
  var jumps = Map<(Word, Word), Jump>()
  for Double { first, second, weight } in doubles {
    ends = ends_of(first) | ends_of(second)
    occupied = bits.only(first.to) | bits.only(second.to)
    passed = bits.between(first.from, first.to) ^ bits.between(second.from, second.to)
    to = occupied & ends
    edit jump = jumps.get_or_insert((ends, to), Jump { ends, to, passed })

    // The first hop passes the second's electron where that starts, and not where it ends.
    sign = sign_of_passing(ends_of(second) & bits.between(first.from, first.to))
    jump.weights.items.push(ConditionalWeight { occupied: occupied & ~ends, weight: sign * weight })
  }

  SparseDoubles { space, jumps: jumps.values(), jump_masks: masks_of(jumps.values()) }
}

fn masks_of(jumps: [Jump]) -> List<JumpMasks> {
  jumps.chunks(jumps_at_once).map(chunk => {
    var chunk_masks = JumpMasks {}
    for at, jump in chunk {
      (chunk_masks.ends[at], chunk_masks.to[at]) = (jump.ends, jump.to)
    }

    chunk_masks
  })
}

// A stay has none.
fn ends_of(hop: Hop) -> Word { bits.only(hop.from) ^ bits.only(hop.to) }

// `input` has a row of `width` amplitudes for each word that has the label. This adds to `output`,
// which has some of those rows, from `first_row` on.
pub simd fn SparseDoubles.add_between_rows(
  self,
  label: Label,
  first_row: Size,
  width: Size,
  input: [F64],
  edit output: [F64],
) {
  claim never allocates

  @space.each_row(label, first_row, output.size / width, (row, word) => {
    @each_source(word, (source, weight) => {
      amplitudes = input.chunk(source, width)
      for column, edit item in output.chunk(row, width) { item += weight * amplitudes[column] }
    })
  })
}

// Adds to some whole rows of the output, for a spin that picks the column. `input` has the same
// rows, and `label` is that of the columns' words. In a panel, each of those words has a row.
pub fn SparseDoubles.add_within_rows(
  self,
  label: Label,
  columns: Size,
  input: [F64],
  edit output: [F64],
) {
  // Unlike the tiles' weights, these aren't too large, so the sums need no dividing.
  each_band(columns, divisor: 1.0, input, edit output, (panel, edit sums) => {
    @add_between_rows(label, 0, panel_width, panel, edit sums)
  })
}

// Visits each row that leads to a word, with its doubles' total weight times their sign.
inline fn SparseDoubles.each_source(self, word: Word, visit: fn(Size, F64)) {
  for number, chunk_masks in @jump_masks {
    // Nothing could predict which jumps lead to a word, so they're picked without a branch.
    found = masks.bitmask_x64(at => word & chunk_masks.ends[at] == chunk_masks.to[at])
    for at in bits.ascending(found) {
      jump = @jumps[number * jumps_at_once + at]
      weight = jump.weights.total(word)
      if weight == 0.0 { continue }
      sign = sign_of_passing(word & jump.passed)
      visit(@space.row_of(word ^ jump.ends), sign * weight)
    }
  }
}
