// Applies the moves in which just electrons of a nearly full spin take part, and they all stay.
// Each amplitude is multiplied by the total weight of those that its row and its column can make.
import ./conditional_weights { ConditionalWeights }
import ./space { Space }
import ./symmetry { Label }

// `column_totals[label][column]` is the total of the column's stays, for each of a space's blocks.
pub type StayTotals { row_stays: ConditionalWeights, column_totals: List<List<F64>> }

// Returns none if no such move has a weight.
pub fn StayTotals.new(
  space: Space,
  take row_stays: ConditionalWeights,
  column_stays: ConditionalWeights,
) -> StayTotals? {
  if row_stays.items.is_empty() and column_stays.items.is_empty() { return none }
  var column_totals = List.filled(space.blocks.size, List<F64>())
  for label, edit totals in column_totals {
    if space.blocks[label].is_empty() { continue }
    space.ranking.each(space.down, Label(label) ^ space.label, word => {
      totals.push(column_stays.total(word))
    })
  }

  StayTotals { row_stays, column_totals }
}

// Adds to `output`, which holds whole rows of one block, from `first_row` on. `input` has the same
// rows.
pub fn StayTotals.add(
  self,
  space: Space,
  label: Label,
  first_row: Size,
  input: [F64],
  edit output: [F64],
) {
  claim never allocates

  totals = @column_totals[label]
  space.each_row(label, first_row, output.size / totals.size, (row, word) => {
    row_total = @row_stays.total(word)
    amplitudes = input.chunk(row, totals.size)
    for column, edit item in output.chunk(row, totals.size) {
      item += (row_total + totals[column]) * amplitudes[column]
    }
  })
}
