// Moves between the rows of a block that has few columns. A list of its tiles would be too large
// for the little use that it gets, so each tile is made when it's needed, and applied to whole
// rows.
part of same_spin

// A tile whose targets are just the rows that a job owns, numbered from the first of those.
type OwnedTile {
  table: Label = 0,
  sources: List<Member>,
  targets: List<Member>,
  source_count: Size = 0,
  target_count: Size = 0,
}

// Overwrites `output`, which holds whole rows of a block from `first_row` on. `input` is that
// block.
pub fn move_in_place(
  space: Space,
  weights: Weights,
  label: Label,
  first_row: Size,
  input: [F64],
  edit output: [F64],
) {
  var slots = slots_for(weights)
  members = List.filled(slots.size, Member.new(0, 0, 0))
  var pair = [
    OwnedTile { sources: members, targets: members },
    OwnedTile { sources: members, targets: members },
  ]
  sweep(space, weights, label, first_row, input, edit output, edit slots, edit pair)
}

simd fn sweep(
  space: Space,
  weights: Weights,
  label: Label,
  first_row: Size,
  input: [F64],
  edit output: [F64],
  edit slots: [u16],
  edit pair: [OwnedTile; 2],
) {
  claim never allocates

  columns = space.blocks[label].columns
  rows = output.size / columns
  output.fill(0.0)

  // Each tile waits for the next one, while its rows are fetched.
  var waiting = 0
  each_core(space, weights, label, (core, table) => {
    count = find_slots(weights, core, table, edit slots)
    edit tile = pair[1 - waiting]
    tile.set(space, weights, core, table, slots[..count], first_row, rows)
    if tile.target_count == 0 { return }
    prefetch_rows(tile.sources[..count], columns, input)
    prefetch_rows(tile.targets[..tile.target_count], columns, output)
    pair[waiting].add(weights, columns, input, edit output)
    waiting = 1 - waiting
  })

  pair[waiting].add(weights, columns, input, edit output)
  for edit amplitude in output { amplitude /= weights.divisor }
}

simd fn OwnedTile.set(
  edit self,
  space: Space,
  weights: Weights,
  core: Word,
  table: Label,
  slots: [u16],
  first_row: Size,
  rows: Size,
) {
  edit sources = @sources[..slots.size]
  edit targets = @targets[..]
  var owned = 0
  for at, slot in slots {
    member = member_of(space, weights, core, table, slot)
    sources[at] = member
    if first_row <= member.row() < first_row + rows {
      targets[owned] = member.counted_from(first_row)
      owned += 1
    }
  }

  (@table, @source_count, @target_count) = (table, slots.size, owned)
}

inline fn prefetch_rows(members: [Member], columns: Size, amplitudes: [F64]) {
  for member in members {
    panels.prefetch_row(amplitudes, member.row() * columns, columns)
  }
}

fn OwnedTile.add(self, weights: Weights, columns: Size, input: [F64], edit output: [F64]) {
  match columns {
    1 => @add_span<1, 1>(weights, columns, 0, input, edit output)
    2 => @add_span<2, 1>(weights, columns, 0, input, edit output)
    3 => @add_span<3, 1>(weights, columns, 0, input, edit output)
    4..=8 => @add_span<2, 4>(weights, columns, 0, input, edit output)
    else => {
      var first = 0
      while first < columns {
        // No span may be left with only one vector.
        if (columns - first).ceil_div(lanes) is 2 | 4 {
          @add_span<2, lanes>(weights, columns, first, input, edit output)
          first += 2 * lanes
        } else {
          @add_span<max_depth, lanes>(weights, columns, first, input, edit output)
          first += max_depth * lanes
        }
      }
    }
  }
}

// It's `internal` because the prover reports a private kernel like this as unused.
internal simd fn OwnedTile.add_span<depth, width>(
  self,
  weights: Weights,
  columns: Size,
  first: Size,
  input: [F64],
  edit output: [F64],
) {
  overlap = max(first + depth * width - columns, 0)
  tiles.add<depth, width>(
    Span<width>.new(columns, last: (depth - 1) * width - overlap, overlap: overlap),
    weights.tables[@table].items,
    u16(weights.tables[@table].places.size),
    @targets[..@target_count],
    @sources[..@source_count],
    input[first..],
    edit output[first..],
  )
}
