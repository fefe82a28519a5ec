// What an operator allocates, and then the small spaces on which it could easily be slow. Those
// tests fail by running out of time. The scripts in test/ time an optimized build.
import sim
import ./operator { Operator }
import ./operator_helpers { applied, expect_plain_result }
import ./plain { up }
import ./plain_operator { plain_applied }
import ./samples { scrambled_weight }
import ./space { Space }
import ./symmetry { Label, Orbitals }
import ./tall_mixed_spin { TallMixedSpin }

// Just one hop of each spin has weights, so that a large space is quick.
fn bytes_per_amplitude(orbital_count: Size, ups: Size, downs: Size, label_count: Size) -> F64 {
  labels = List.filled_by(orbital_count, orbital => Label(orbital % label_count))
  space = Space.new(Orbitals.labeled(labels), ups, downs)
  operator = Operator.new(space, move => {
    F64(Int(plain.hops_of(move).all(hop => hop.from == 0 and hop.to == 2)))
  })

  input = List.filled(space.size, 1.0)
  var output = List.filled(space.size, 0.0)
  F64(sim.bytes_allocated(() => operator.apply(input, edit output))) / F64(space.size)
}

// The down spin is full, so each row has one column.
fn bytes_per_tall_row(orbital_count: Size) -> Int {
  space = Space.new(Orbitals.unlabeled(orbital_count), orbital_count / 2, orbital_count)
  tall = TallMixedSpin.new(space, (row, _) => F64(Int(row == up(0, 1))))
  input = List.filled(space.size, 1.0)
  var output = List.filled(space.size, 0.0)
  sim.bytes_allocated(() => tall.add(space, input, edit output)) / space.size
}

// A matrix has hundreds of items for each arrangement, so even a small part of one would show.
test "making an operator for a large space allocates less than half of a vector" {
  (orbital_count, ups, downs, label_count) = each(
    (14, 7, 7, 1),
    (16, 8, 8, 8),
    (20, 15, 15, 2),
    (23, 4, 4, 4),
    (24, 12, 0, 1),
    (24, 0, 12, 1),
    (22, 11, 2, 4),
    (22, 2, 11, 4),
    (30, 21, 30, 1),
  )
  labels = List.filled_by(orbital_count, orbital => Label(orbital % label_count))
  space = Space.new(Orbitals.labeled(labels), ups, downs)
  expect sim.bytes_allocated(() => { _ = Operator.with_stays(space, _ => 1.0) }) < 4 * space.size
}

// This counts what's freed again too, so it shows if each job lists something for the whole space.
test "all that apply allocates grows no faster than the space, whatever its shape" {
  set_time_limit(120s)
  (small, large) = each(
    ((10, 5, 5), (12, 6, 6)),
    ((14, 7, 2), (17, 8, 2)),
    ((16, 8, 0), (20, 10, 0)),
    ((16, 1, 13), (24, 1, 20)),
    ((20, 10, 20), (23, 11, 23)),
    ((20, 20, 10), (23, 23, 12)),
  )

  label_count = each(1, 2)
  expect bytes_per_amplitude(large.0, large.1, large.2, label_count)
    <= 1.5 * bytes_per_amplitude(small.0, small.1, small.2, label_count)
}

test "the method for tall blocks lists no more for each row when there are more rows" {
  expect bytes_per_tall_row(23) <= bytes_per_tall_row(20)
}

// Eight orbitals have a bit of the label each, so the label says whether they're full or empty.
test "a space that its label keeps small is quick, however many words have other labels" {
  labels =
    List.filled_by(48, orbital => Label(if orbital % 6 == 1 { 1 << (orbital / 6) } else { 0 }))
  (ups, downs, label) = each((10, 0, 255), (0, 10, 255), (38, 0, 0))
  space = Space.new(Orbitals.labeled(labels), ups, downs, Label(label))
  expect space.size == 40 * 39 / 2

  var input = List.filled(space.size, 0.0)
  (input[0], input[100], input[779]) = (1.0, 2.0, 3.0)
  expect_plain_result(space, input, move => scrambled_weight(move, 9))
}

test "an operator is quick to make when both spins are nearly full and there are many labels" {
  space =
    Space.new(Orbitals.labeled(List.filled_by(64, orbital => Label(orbital))), 62, 62, label: 1)
  var input = List.filled(space.size, 0.0)
  input[space.size / 3] = 1.0
  expect applied(Operator.new(space, move => scrambled_weight(move, 10)), input)
    == plain_applied(space, input, false, move => scrambled_weight(move, 10))
}

test "a space that has many short rows is quick, however many labels they're spread over" {
  labels = List.filled_by(20, orbital => Label(orbital * 37 % 256))
  space = Space.new(Orbitals.labeled(labels), 10, 2)
  var input = List.filled(space.size, 0.0)
  input[space.size / 3] = 1.0
  expect applied(Operator.with_stays(space, move => scrambled_weight(move, 11)), input)
    == plain_applied(space, input, true, move => scrambled_weight(move, 11))
}
