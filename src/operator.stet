// Applies weighted moves to a vector that has an amplitude for each arrangement of a space.
//
// A vector is a list of blocks, in which an up word picks the row and a down word the column. The
// kernels keep tables for the columns, so if there are far more of those than rows, the vector is
// transposed, and they run on a space whose spins are swapped.
import arrays
import parallel
import ./stay_totals { StayTotals }
import ./headroom
import ./mixed_spin { MixedSpin }
import ./moves { Hop, Move, Spin }
import ./same_spin { Tiles }
import ./same_spin_weights { Particles, Weights }
import ./space { Space }
import ./sparse_doubles { SparseDoubles }
import ./symmetry { Label }
import ./tall_mixed_spin { TallMixedSpin }
import ./tiles { panel_width }

// Most jobs have this many rows. A job has its own scratch space and writes only its own rows, so
// the result doesn't depend on the number of cores.
const job_rows = 2 * panel_width

// Moving rows in place takes this many jobs in all, or one for each block. It's kept low because
// each of them looks at all of its block's tiles.
const in_place_jobs = 4

// This many rows are transposed at a time, so that the lines being read stay in the cache.
const band_rows = 32

// If `original` is set, it's the caller's space, and `space` has its spins swapped. `row_tiles` and
// `column_tiles` have an item for each block, but `row_tiles` is empty if rows are moved in place.
pub type Operator {
  space: Space,
  original: Space?,
  row_weights: Weights?,
  row_tiles: List<Tiles>,
  row_doubles: SparseDoubles?,
  column_weights: Weights?,
  column_tiles: List<Tiles>,
  column_doubles: SparseDoubles?,
  stay_totals: StayTotals?,
  mixed: Mixed,
}

// The two ways to apply the doubles that move an electron of each spin.
type Mixed = general(MixedSpin) | tall(TallMixedSpin)

// The choices that depend on a space's size. They're made apart from the rest, so that tests can
// try each of them on a small space. The rows' tiles are listed if they have at most
// `listing_limit` members for each row. The tall method needs an electron of each spin. A spin's
// doubles are followed one at a time if no more have a weight than its item of `sparse_limits`.
pub data Methods { swaps_spins: Bool, listing_limit: Int, is_tall: Bool, sparse_limits: [Int; 2] }

pub data WrongSize { expected: Int, input: Size, output: Size }

pub WrongSize is Shown {
  fn text(self) -> Text {
    "the space has {@expected} arrangements, but the input has {@input} and the output {@output}"
  }
}

// Asks for the weight of each move, in the form that `Orbitals.each_move` gives it, and keeps the
// answers. It asks at most once about a move, and never about one that changes the label.
pub fn Operator.new(space: Space, weight: fn(Move) -> F64) -> Operator {
  Operator.with_stays(space, move => if move.has_stay() { 0.0 } else { weight(move) })
}

// Like `new`, but it also asks about the singles and doubles in which electrons stay where they
// are. That's how a Hamiltonian gets its diagonal, and how the other electrons bear on one that
// hops. Of two hops of one spin, the first has the lower `from`.
pub fn Operator.with_stays(space: Space, weight: fn(Move) -> F64) -> Operator {
  Operator.using(Methods.fastest(space), space, weight)
}

pub fn Methods.fastest(space: Space) -> Methods {
  swapped = space.with_spins_swapped()
  swaps_spins = swapped.row_count() / 4 > space.row_count()
  by_rows = if swaps_spins { swapped } else { space }
  Methods {
    swaps_spins,
    listing_limit: same_spin.listing_limit(by_rows),
    is_tall: tall_mixed_spin.suits(by_rows),
    sparse_limits: arrays.map(Spin.all, spin => Particles.new(space, spin).sparse_limit()),
  }
}

fn Operator.using(methods: Methods, space: Space, weight: fn(Move) -> F64) -> Operator {
  Operator.of_shrunk_weights(methods, space, move => headroom.shrunk(weight(move)))
}

fn Operator.of_shrunk_weights(methods: Methods, given: Space, weight: fn(Move) -> F64) -> Operator {
  space = if methods.swaps_spins { given.with_spins_swapped() } else { given }
  original: Space? = if methods.swaps_spins { given } else { none }
  (row_spin, column_spin): (Spin, Spin) = if methods.swaps_spins {
    (:down, :up)
  } else {
    (:up, :down)
  }

  (row_particles, column_particles) =
    (Particles.new(given, row_spin), Particles.new(given, column_spin))
  rows = row_particles.weigh(methods.sparse_limits[Int(row_spin)], weight)
  columns = column_particles.weigh(methods.sparse_limits[Int(column_spin)], weight)
  (row_weights, column_weights) = (take rows.tiled, take columns.tiled)
  row_doubles = SparseDoubles.new(space, rows.sparse)
  column_doubles = SparseDoubles.new(space.with_spins_swapped(), columns.sparse)
  var row_tiles = List<Tiles>(), column_tiles = List<Tiles>()
  if row_weights is some(weights) and same_spin.members_per_row(weights) <= methods.listing_limit {
    row_tiles = same_spin.list_tiles(space, weights)
  }

  if column_weights is some(weights) {
    column_tiles = same_spin.list_tiles(space.with_spins_swapped(), weights)
  }

  stay_totals = StayTotals.new(
    space,
    row_particles.weigh_totaled_stays(weight),
    column_particles.weigh_totaled_stays(weight),
  )
  mixed = Mixed.new(space, methods.is_tall, (row, column) => {
    (up, down) = if row_spin is :up { (row, column) } else { (column, row) }
    weight(:double(Hop { ..up, spin: :up }, Hop { ..down, spin: :down }))
  })

  Operator {
    space,
    original,
    row_weights,
    row_tiles,
    row_doubles,
    column_weights,
    column_tiles,
    column_doubles,
    stay_totals,
    mixed,
  }
}

fn Mixed.new(space: Space, is_tall: Bool, weight: fn(Hop, Hop) -> F64) -> Mixed {
  if is_tall {
    :tall(TallMixedSpin.new(space, weight))
  } else {
    :general(MixedSpin.new(space, weight))
  }
}

// Sets each arrangement's item of `output` to a sum over the moves that lead to it: the move's
// weight, times its sign, times the item of `input` for the arrangement that it starts from.
pub fn Operator.apply(self, input: [F64], edit output: [F64]) fails WrongSize {
  claim fails == (input.size != @space.size or output.size != @space.size)
  claim if fails { identical(output, old output) }

  size = @space.size
  if input.size != size or output.size != size {
    fail WrongSize { expected: size, input: input.size, output: output.size }
  }

  original = @original else return @multiply(input, edit output)

  // The output holds the transposed input for a while, which saves a vector's worth of memory.
  var transposed_sums = List.filled(size, 0.0)
  transpose(original, input, @space, edit output)
  @multiply(output, edit transposed_sums)
  transpose(@space, transposed_sums, original, edit output)
}

fn Operator.multiply(self, input: [F64], edit output: [F64]) {
  @move_between_rows(input, edit output)
  if @mixed is :tall(mixed) { mixed.add(@space, input, edit output) }
  each_job(@space, job_rows, edit output, (label, first_row, edit rows) => {
    block = @space.blocks[label]
    same_rows = input[block.start + first_row * block.columns..][..rows.size]
    if @column_weights is some(weights) {
      @column_tiles[label ^ @space.label].move_within_rows(
        weights,
        block.columns,
        same_rows,
        edit rows,
      )
    }

    if @row_doubles is some(doubles) {
      doubles.add(label, first_row, block.columns, input[block.start..block.end()], edit rows)
    }

    if @column_doubles is some(doubles) {
      same_spin.each_band(block.columns, 1.0, same_rows, edit rows, (panel, edit sums) => {
        doubles.add(label ^ @space.label, 0, panel_width, panel, edit sums)
      })
    }

    if @stay_totals is some(totals) { totals.add(@space, label, first_row, same_rows, edit rows) }
    if @mixed is :general(mixed) { mixed.add(@space, label, first_row, input, edit rows) }
    headroom.restore(edit rows)
  })
}

// This overwrites the output, so it has to come first.
fn Operator.move_between_rows(self, input: [F64], edit output: [F64]) {
  weights = @row_weights
    else return each_job(@space, job_rows, edit output, (_, _, edit rows) => rows.fill(0.0))
  if @row_tiles.is_empty() {
    each_job(
      @space,
      @space.row_count() / in_place_jobs + 1,
      edit output,
      (label, first_row, edit rows) => {
        block = @space.blocks[label]
        same_spin.move_in_place(
          @space,
          weights,
          label,
          first_row,
          input[block.start..block.end()],
          edit rows,
        )
      },
    )

    return
  }

  for label, block in @space.blocks {
    if block.is_empty() { continue }
    (start, end) = (block.start, block.end())
    @row_tiles[label].move_between_rows(
      weights,
      block.columns,
      input[start..end],
      edit output[start..end],
    )
  }
}

// Calls `work` on all cores, with about `rows` whole rows of a block, its up label and the first
// row's number.
inline fn each_job(
  space: Space,
  rows: Size,
  edit vector: [F64],
  work: pure fn(Label, Size, edit [F64]),
) {
  var jobs = List<(Label, Size)>(), bounds: List<Int> = [0]
  for label, block in space.blocks {
    if block.is_empty() { continue }
    step = block.rows.ceil_div(max((block.rows + rows / 2) / rows, 1)).round_up(panel_width)
    for first_row in 0..block.rows by step {
      jobs.push((Label(label), first_row))
      bounds.push(block.start + min(first_row + step, block.rows) * block.columns)
    }
  }

  parallel.parts(edit vector, bounds, (at, edit part) => work(jobs[at].0, jobs[at].1, edit part))
}

fn transpose(from: Space, input: [F64], to: Space, edit output: [F64]) {
  each_job(to, job_rows, edit output, (label, first_row, edit rows) => {
    block = from.blocks[label ^ from.label]
    copy_columns(input[block.start..block.end()], block.columns, first_row, edit rows)
  })
}

// Fills each row of `output` from a column of `block`, from `first_column` on.
fn copy_columns(block: [F64], width: Size, first_column: Size, edit output: [F64]) {
  claim never allocates

  height = block.size / width
  for top in 0..height by band_rows {
    for column in 0..output.size / height {
      for row in top..min(top + band_rows, height) {
        output[column * height + row] = block[row * width + first_column + column]
      }
    }
  }
}
