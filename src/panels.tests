test "columns that are read and added back double the rows that are used, and touch nothing else" {
  (count, used) = (each(1, 7, 8, 9, 23), each(1, 8))
  var starts = [Size(0); lanes], panel = List.filled(count, [0.0; lanes])
  for lane in 0..lanes { starts[lane] = 30 * lane }
  before = List.filled_by(30 * lanes, at => F64(at + 1))
  each_column(starts, count, before, (column, vector) => { panel[column] = vector })
  expect panel[count - 1][2] == F64(60 + count)

  var amplitudes = copy before
  add_columns(starts, used, count, edit amplitudes, column => panel[column])
  for at, amplitude in amplitudes {
    expect amplitude == before[at] * if at / 30 < used and at % 30 < count { 2.0 } else { 1.0 }
  }
}
