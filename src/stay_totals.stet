// Applies the moves in which just electrons of a nearly full spin take part, and they all stay.
//
// That spin's other moves are made by its holes. To treat these so would mean adding up all of
// their weights and taking back those of the empty orbitals, and an enormous one would swamp the
// rest.
import ./bits { Count }
import ./moves { Hop, Move, Spin }
import ./same_spin_weights { is_nearly_full }
import ./space { Space }
import ./conditional_weights { ConditionalWeight, ConditionalWeights }
import ./symmetry { Label, Orbitals }

// `column_totals[label][column]` is the total of the column's stays, for each of a space's blocks.
pub type StayTotals { row_stays: ConditionalWeights, column_totals: List<List<F64>> }

// Returns none if no such move has a weight.
pub fn StayTotals.new(
  space: Space,
  row_spin: Spin,
  column_spin: Spin,
  weight: fn(Move) -> F64,
) -> StayTotals? {
  row_stays = stays_of(space.ranking.orbitals, space.up, row_spin, weight)
  column_stays = stays_of(space.ranking.orbitals, space.down, column_spin, weight)
  if row_stays.items.is_empty() and column_stays.items.is_empty() { return none }
  var column_totals = List.filled(space.blocks.size, List<F64>())
  for label, edit totals in column_totals {
    if space.blocks[label].is_empty() { continue }
    space.ranking.each(space.down, Label(label) ^ space.label, word => {
      totals.push(column_stays.total(word))
    })
  }

  StayTotals { row_stays, column_totals }
}

// One spin's stays and pairs of stays, apart from those that have no weight.
fn stays_of(
  orbitals: Orbitals,
  electrons: Count,
  spin: Spin,
  weight: fn(Move) -> F64,
) -> ConditionalWeights {
  if not is_nearly_full(orbitals, electrons) { return ConditionalWeights {} }
  var items = List<ConditionalWeight>()
  for high in 0..orbitals.size {
    for low in 0..=high {
      (first, second) = (Hop { spin, from: low, to: low }, Hop { spin, from: high, to: high })
      move: Move = if low == high { :single(first) } else { :double(first, second) }
      items.push(ConditionalWeight {
        occupied: bits.only(low) | bits.only(high),
        weight: weight(move),
      })
    }
  }

  ConditionalWeights { items: items.filter(stay => stay.weight != 0.0) }
}

// Adds to `output`, which holds whole rows of one block, from `first_row` on. `input` has the same
// rows.
pub fn StayTotals.add(
  self,
  space: Space,
  label: Label,
  first_row: Size,
  input: [F64],
  edit output: [F64],
) {
  claim never allocates

  totals = @column_totals[label]
  for row in 0..output.size / totals.size {
    row_total = @row_stays.total(space.ranking.word_at(space.up, label, first_row + row))
    amplitudes = input.chunk(row, totals.size)
    for column, edit item in output.chunk(row, totals.size) {
      item += (row_total + totals[column]) * amplitudes[column]
    }
  }
}
