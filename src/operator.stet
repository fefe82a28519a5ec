// Applies weighted moves to a vector that has an amplitude for each arrangement of a space.
//
// A vector is a list of blocks, in which an up word picks the row and a down word the column. The
// kernels keep tables for the columns, so if there are far more of those than rows, the vector is
// transposed, and they run on a space whose spins are swapped.
import ./headroom
import ./jobs { each_job, job_rows }
import ./kernels { Kernels, Methods }
import ./moves { Move }
import ./space { Space }

// This many rows are transposed at a time, so that the lines being read stay in the cache.
const band_rows = 32

// If `original` is set, it's the caller's space, and `space` has its spins swapped.
pub type Operator { space: Space, original: Space?, kernels: Kernels }

pub data WrongSize { expected: Int, input: Size, output: Size }

pub WrongSize is Shown {
  fn text(self) -> Text {
    "the space has {@expected} arrangements, but the input has {@input} and the output {@output}"
  }
}

// Asks for the weight of each move, in the form that `Orbitals.each_move` gives it, and keeps the
// answers. It asks at most once about a move, and never about one that changes the label.
pub fn Operator.new(space: Space, weight: fn(Move) -> F64) -> Operator {
  Operator.using(Methods.fastest(space), space, move => if move.has_stay() {
    0.0
  } else {
    weight(move)
  })
}

// Like `new`, but it also asks about the singles and doubles in which electrons stay where they
// are. That's how a Hamiltonian gets its diagonal, and how the other electrons bear on one that
// hops. Of two hops of one spin, the first has the lower `from`.
pub fn Operator.with_stays(space: Space, weight: fn(Move) -> F64) -> Operator {
  Operator.using(Methods.fastest(space), space, weight)
}

internal fn Operator.using(methods: Methods, given: Space, weight: fn(Move) -> F64) -> Operator {
  space = if methods.swaps_spins { given.with_spins_swapped() } else { given }
  original: Space? = if methods.swaps_spins { given } else { none }
  kernels = Kernels.new(methods, space, move => headroom.shrunk(weight(move)))
  Operator { space, original, kernels }
}

// Sets each arrangement's item of `output` to a sum over the moves that lead to it: the move's
// weight, times its sign, times the item of `input` for the arrangement that it starts from.
pub fn Operator.apply(self, input: [F64], edit output: [F64]) fails WrongSize {
  claim fails == (input.size != @space.size or output.size != @space.size)
  claim if fails { identical(output, old output) }

  size = @space.size
  if input.size != size or output.size != size {
    fail WrongSize { expected: size, input: input.size, output: output.size }
  }

  original = @original else return @kernels.multiply(@space, input, edit output)

  // The output holds the transposed input for a while, which saves a vector's worth of memory.
  var transposed_sums = List.filled(size, 0.0)
  transpose(original, input, @space, edit output)
  @kernels.multiply(@space, output, edit transposed_sums)
  transpose(@space, transposed_sums, original, edit output)
}

fn transpose(from: Space, input: [F64], to: Space, edit output: [F64]) {
  each_job(to, job_rows, edit output, (label, first_row, edit rows) => {
    block = from.blocks[label ^ from.label]
    transpose_columns(input[block.start..block.end()], block.columns, first_row, edit rows)
  })
}

// Fills each row of `output` from a column of `block`, from `first_column` on.
fn transpose_columns(block: [F64], width: Size, first_column: Size, edit output: [F64]) {
  claim never allocates

  height = block.size / width
  for top in 0..height by band_rows {
    for column in 0..output.size / height {
      for row in top..min(top + band_rows, height) {
        output[column * height + row] = block[row * width + first_column + column]
      }
    }
  }
}
