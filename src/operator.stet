// Applies weighted moves to a vector that has an amplitude for each arrangement of a space.
//
// The kernels work on whole rows, which suits the moves of up electrons. For the down electrons,
// the vector is transposed, and the same kernels run on a space whose spins are swapped.
import ./mixed_spin { MixedSpin }
import ./moves { Move, Spin }
import ./same_spin { SameSpin }
import ./space { Space }
import ./symmetry { Label }

// Each block is cut into about this many jobs for the cores to share. A job has its own scratch
// space and writes only its own rows, so the result doesn't depend on the number of cores.
const jobs_per_block = 32

// The mixed moves have jobs of this many rows.
const job_rows = 96

// This many rows are transposed at a time, so that the lines being read stay in the cache.
const band_rows = 32

pub type Operator { up: Side, down: Side }

// The moves that are applied while one of the spins picks the row.
type Side { space: Space, same_spin: SameSpin, mixed_spin: MixedSpin? }

pub data WrongSize { expected: Int, input: Size, output: Size }

pub WrongSize is Shown {
  fn text(self) -> Text {
    "the space has {@expected} arrangements, but the input has {@input} and the output {@output}"
  }
}

// Asks for the weight of each move, in the form that `Orbitals.each_move` gives it, and keeps the
// answers. It asks at most once about a move, and never about one that changes the label.
pub fn Operator.new(space: Space, weight: fn(Move) -> F64) -> Operator {
  Operator.with_stays(space, move => if move.has_stay() { 0.0 } else { weight(move) })
}

// Like `new`, but it also asks about the singles and doubles in which electrons stay where they
// are. That's how a Hamiltonian gets its diagonal, and how the other electrons bear on one that
// hops. Of two hops of one spin, the first has the lower `from`.
pub fn Operator.with_stays(space: Space, weight: fn(Move) -> F64) -> Operator {
  var up = Side.new(space, :up, weight), down = Side.new(space.with_spins_swapped(), :down, weight)
  if space.up > 0 and space.down > 0 {
    // Either side could do the mixed moves. They need a list of each column's hops, so they go to
    // the side with fewer columns.
    if up.column_count() <= down.column_count() {
      up.mixed_spin = MixedSpin.new(up.space, :up, weight)
    } else {
      down.mixed_spin = MixedSpin.new(down.space, :down, weight)
    }
  }

  Operator { up, down }
}

// Sets each arrangement's item of `output` to a sum over the moves that lead to it: the move's
// weight, times its sign, times the item of `input` for the arrangement that it starts from.
pub fn Operator.apply(self, input: [F64], edit output: [F64]) fails WrongSize {
  claim fails == (input.size != @up.space.size or output.size != @up.space.size)
  claim if fails { identical(output, old output) }

  size = @up.space.size
  if input.size != size or output.size != size {
    fail WrongSize { expected: size, input: input.size, output: output.size }
  }

  // The output holds the transposed input for a while, which saves a vector's worth of memory.
  var transposed_sums = List.filled(size, 0.0)
  transpose(@up.space, input, @down.space, edit output)
  @down.add(output, edit transposed_sums)
  transpose(@down.space, transposed_sums, @up.space, edit output)
  @up.add(input, edit output)
}

fn Side.new(space: Space, spin: Spin, weight: fn(Move) -> F64) -> Side {
  Side { space, same_spin: SameSpin.new(space, spin, weight), mixed_spin: none }
}

fn Side.column_count(self) -> Int {
  @space.blocks.sum(block => if block.is_empty() { 0 } else { block.columns })
}

fn Side.add(self, input: [F64], edit output: [F64]) {
  each_job(@space, edit output, (label, first_row, edit rows) => {
    @same_spin.add(@space, label, first_row, input, edit rows)
  })

  mixed = @mixed_spin else return
  for label, block in @space.blocks {
    if block.is_empty() { continue }
    output[block.start..block.end()].parallel_chunks(
      job_rows * block.columns,
      (start, edit rows) => {
        mixed.add(@space, Label(label), start / block.columns, input, edit rows)
      },
    )
  }
}

// Calls `work` on all cores, with some whole rows of a block, its up label and the first row's
// number.
inline fn each_job(space: Space, edit vector: [F64], work: pure fn(Label, Int, edit [F64])) {
  for label, block in space.blocks {
    if block.is_empty() { continue }
    job_size = block.rows.ceil_div(jobs_per_block) * block.columns
    vector[block.start..block.end()].parallel_chunks(job_size, (start, edit rows) => {
      work(Label(label), start / block.columns, edit rows)
    })
  }
}

fn transpose(from: Space, input: [F64], to: Space, edit output: [F64]) {
  each_job(to, edit output, (label, first_row, edit rows) => {
    block = from.blocks[label ^ from.label]
    copy_columns(input[block.start..block.end()], block.columns, first_row, edit rows)
  })
}

// Fills each row of `output` from a column of `block`, from `first_column` on.
fn copy_columns(block: [F64], width: Size, first_column: Size, edit output: [F64]) {
  claim never allocates

  height = block.size / width
  for top in 0..height by band_rows {
    for column in 0..output.size / height {
      for row in top..min(top + band_rows, height) {
        output[column * height + row] = block[row * width + first_column + column]
      }
    }
  }
}
