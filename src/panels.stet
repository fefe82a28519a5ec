// A panel holds several rows of a block side by side. It has an item for each column, with a row in
// each lane. A move of the columns' spin does the same to every row, so it works on whole vectors.
import cpu/simd512

// This many floats fill the widest vector.
pub const lanes = 8

pub type Vector = [F64; lanes]

// Where each lane's row starts in a list of amplitudes.
pub type Starts = [Size; lanes]

type Square = [Vector; lanes]

// Visits the first `count` columns of some rows. It may visit one twice.
pub inline fn each_column(starts: Starts, count: Size, amplitudes: [F64], visit: fn(Size, Vector)) {
  simd512.enable()
  if count < lanes {
    for column in 0..count {
      var vector = [0.0; lanes]
      for lane in 0..lanes { vector[lane] = amplitudes[starts[lane] + column] }
      visit(column, vector)
    }

    return
  }

  for square in 0..count / lanes { read_square(starts, square * lanes, amplitudes, visit) }
  if count % lanes != 0 { read_square(starts, count - lanes, amplitudes, visit) }
}

inline fn read_square(starts: Starts, first: Size, amplitudes: [F64], visit: fn(Size, Vector)) {
  var rows = [[0.0; lanes]; lanes]
  for lane in 0..lanes {
    row = amplitudes[starts[lane] + first..starts[lane] + first + lanes]
    for column in 0..lanes { rows[lane][column] = row[column] }
  }

  columns = transposed(rows)
  for column in 0..lanes { visit(first + column, columns[column]) }
}

// Adds a vector to each of the first `count` columns of some rows. Only the first `used` lanes have
// a row.
pub inline fn add_columns(
  starts: Starts,
  used: Size,
  count: Size,
  edit amplitudes: [F64],
  vector_at: fn(Size) -> Vector,
) {
  simd512.enable()
  if count < lanes {
    for column in 0..count {
      vector = vector_at(column)
      for lane in 0..used { amplitudes[starts[lane] + column] += vector[lane] }
    }

    return
  }

  // The last square overlaps the one before it, and adds nothing there.
  if count % lanes != 0 {
    add_square(starts, used, count - lanes, lanes - count % lanes, edit amplitudes, vector_at)
  }

  for square in 0..count / lanes {
    add_square(starts, used, square * lanes, 0, edit amplitudes, vector_at)
  }
}

inline fn add_square(
  starts: Starts,
  used: Size,
  first: Size,
  skipped: Size,
  edit amplitudes: [F64],
  vector_at: fn(Size) -> Vector,
) {
  var columns = [[0.0; lanes]; lanes]
  for column in 0..lanes {
    if column >= skipped { columns[column] = vector_at(first + column) }
  }

  rows = transposed(columns)
  for lane in 0..lanes {
    if lane >= used { continue }
    edit row = amplitudes[starts[lane] + first..starts[lane] + first + lanes]
    for column in 0..lanes { row[column] += rows[lane][column] }
  }
}

// The processor fetches the rest of a long row by itself, once it's being read.
pub inline fn prefetch_row(amplitudes: [F64], start: Size, columns: Size) {
  for line in 0..8 {
    if line * lanes >= columns + lanes - 1 { return }
    amplitudes.prefetch(start + line * lanes)
  }
}

// Three perfect shuffles transpose a square, and each takes one instruction for each row.
inline fn transposed(square: Square) -> Square { shuffled(shuffled(shuffled(square))) }

inline fn shuffled(square: Square) -> Square {
  half = lanes / 2
  var mixed = [[0.0; lanes]; lanes]
  for row in 0..lanes {
    for lane in 0..lanes {
      at = row % 2 * half + lane / 2
      mixed[row][lane] = if lane % 2 == 0 {
        square[row / 2][at]
      } else {
        square[row / 2 + half][at]
      }
    }
  }

  mixed
}
