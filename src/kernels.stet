// The kernels that an operator is made of, which of them suit a space, and the order they run in.
import ./headroom
import ./jobs { each_job, job_rows }
import ./mixed_spin { MixedSpin }
import ./moves { Hop, Move, Spin }
import ./same_spin { ListedTiles }
import ./same_spin_weights { Particles, SpinWeights, Weights }
import ./space { Space }
import ./sparse_doubles { SparseDoubles }
import ./stay_totals { StayTotals }
import ./symmetry { Label }
import ./tall_mixed_spin { TallMixedSpin }

// Moving rows in place takes this many jobs in all, or one for each block. It's kept low because
// each of them looks at all of its block's tiles.
const in_place_jobs = 4

// The choices that depend on a space's size. They're made apart from the rest, so that tests can
// try each of them on a small space. The rows' tiles are listed if they have at most
// `listing_limit` members for each row. The tall method needs an electron of each spin. A spin's
// doubles are followed one at a time if no more have a weight than its item of `sparse_limits`.
pub data Methods { swaps_spins: Bool, listing_limit: Int, is_tall: Bool, sparse_limits: [Int; 2] }

// Each move is applied by one of these. `rows` has those of the spin that picks the row, and
// `columns` those of the other, apart from any that are in `stay_totals`.
pub data Kernels {
  rows: SpinMoves<RowTiles>,
  columns: SpinMoves<ListedTiles>,
  stay_totals: StayTotals?,
  mixed: Mixed,
}

// Either field is none if no weight goes to it.
pub data SpinMoves<Tiling: Owned> { tiles: Tiling?, sparse: SparseDoubles? }

// The rows' tiles are either listed once, or made each time that they're applied.
pub type RowTiles = listed(ListedTiles) | in_place(Weights)

// The two ways to apply the doubles that move an electron of each spin.
pub type Mixed = general(MixedSpin) | tall(TallMixedSpin)

pub fn Methods.fastest(space: Space) -> Methods {
  swapped = space.with_spins_swapped()
  swaps_spins = swapped.row_count() / 4 > space.row_count()
  by_rows = if swaps_spins { swapped } else { space }
  Methods {
    swaps_spins,
    listing_limit: same_spin.listing_limit(by_rows),
    is_tall: tall_mixed_spin.suits(by_rows),
    sparse_limits: [
      Particles.new(space, :up).sparse_limit(),
      Particles.new(swapped, :down).sparse_limit(),
    ],
  }
}

// The caller's spins that pick the row and the column.
fn Methods.spins(self) -> (Spin, Spin) {
  if @swaps_spins { (:down, :up) } else { (:up, :down) }
}

// If the methods swap the spins, `space` already has them swapped, but `weight` is still asked
// about the caller's spins. Its answers must have been shrunk, as headroom.stet explains.
pub fn Kernels.new(methods: Methods, space: Space, weight: fn(Move) -> F64) -> Kernels {
  (row_spin, column_spin) = methods.spins()
  swapped = space.with_spins_swapped()
  (rows, columns) = (Particles.new(space, row_spin), Particles.new(swapped, column_spin))
  row_weights = rows.weigh(methods.sparse_limits[Int(row_spin)], weight)
  column_weights = columns.weigh(methods.sparse_limits[Int(column_spin)], weight)
  Kernels {
    rows: row_moves(space, row_weights, methods.listing_limit),
    columns: column_moves(swapped, column_weights),
    stay_totals: StayTotals.new(
      space,
      rows.weigh_totaled_stays(weight),
      columns.weigh_totaled_stays(weight),
    ),
    mixed: Mixed.new(space, methods.is_tall, (row, column) => {
      (up, down) = if row_spin is :up { (row, column) } else { (column, row) }
      weight(:double(Hop { ..up, spin: :up }, Hop { ..down, spin: :down }))
    }),
  }
}

fn row_moves(space: Space, take weights: SpinWeights, listing_limit: Int) -> SpinMoves<RowTiles> {
  sparse = SparseDoubles.new(space, weights.sparse)
  tiled = take weights.tiled else return SpinMoves { tiles: none, sparse }
  is_listed = same_spin.members_per_row(tiled) <= listing_limit
  tiles: RowTiles = if is_listed {
    :listed(ListedTiles.new(space, tiled))
  } else {
    :in_place(tiled)
  }

  SpinMoves { tiles, sparse }
}

fn column_moves(swapped: Space, take weights: SpinWeights) -> SpinMoves<ListedTiles> {
  sparse = SparseDoubles.new(swapped, weights.sparse)
  tiled = take weights.tiled else return SpinMoves { tiles: none, sparse }
  SpinMoves { tiles: ListedTiles.new(swapped, tiled), sparse }
}

fn Mixed.new(space: Space, is_tall: Bool, weight: fn(Hop, Hop) -> F64) -> Mixed {
  if is_tall {
    :tall(TallMixedSpin.new(space, weight))
  } else {
    :general(MixedSpin.new(space, weight))
  }
}

// Overwrites `output`. The order of these steps matters:
// - The rows' tiles come first, because they overwrite what's there, and the other kernels add to
//   it.
// - Restoring comes last, because every kernel's weights are shrunk. It's done as each job ends,
//   while its rows are in the cache. So the tall method, which has jobs of its own, must come
//   before.
pub fn Kernels.multiply(self, space: Space, input: [F64], edit output: [F64]) {
  match @rows.tiles {
    none => each_job(space, job_rows, edit output, (_, _, edit rows) => rows.fill(0.0))
    some(:listed(tiles)) => tiles.move_between_rows(space, input, edit output)
    some(:in_place(weights)) => move_rows_in_place(space, weights, input, edit output)
  }

  if @mixed is :tall(mixed) { mixed.add(space, input, edit output) }
  each_job(space, job_rows, edit output, (label, first_row, edit rows) => {
    @add_the_rest(space, label, first_row, input, edit rows)
    headroom.restore(edit rows)
  })
}

fn move_rows_in_place(space: Space, weights: Weights, input: [F64], edit output: [F64]) {
  each_job(
    space,
    space.row_count() / in_place_jobs + 1,
    edit output,
    (label, first_row, edit rows) => {
      block = space.blocks[label]
      same_spin.move_in_place(
        space,
        weights,
        label,
        first_row,
        input[block.start..block.end()],
        edit rows,
      )
    },
  )
}

// Runs the remaining kernels for `rows`, which are whole rows of one block, from `first_row` on.
fn Kernels.add_the_rest(
  self,
  space: Space,
  label: Label,
  first_row: Size,
  input: [F64],
  edit rows: [F64],
) {
  (block, column_label) = (space.blocks[label], label ^ space.label)
  same_block = input[block.start..block.end()]
  same_rows = same_block[first_row * block.columns..][..rows.size]
  if @columns.tiles is some(tiles) {
    tiles.add_within_rows(column_label, block.columns, same_rows, edit rows)
  }

  if @rows.sparse is some(doubles) {
    doubles.add_between_rows(label, first_row, block.columns, same_block, edit rows)
  }

  if @columns.sparse is some(doubles) {
    doubles.add_within_rows(column_label, block.columns, same_rows, edit rows)
  }

  if @stay_totals is some(totals) { totals.add(space, label, first_row, same_rows, edit rows) }
  if @mixed is :general(mixed) { mixed.add(space, label, first_row, input, edit rows) }
}
