// An operator's exact answers, for whole numbers. Its other rules are tested in
// operator_asking.tests, operator_rounding.tests, operator_overflow.tests and operator_cost.tests.
import ./moves { Hop }
import ./operator_helpers {
  all_methods, any_filling, applied, expect_plain_result, expect_plain_result_by_all_methods,
}
import ./plain { up }
import ./plain_operator { plain_applied }
import ./samples { scrambled_vector, scrambled_weight, space_of, thin_vector }
import ./symmetry { Label, Orbitals }
import ./tall_mixed_spin { TallMixedSpin }

test "an amplitude goes the way that its move does, and takes the move's sign" {
  space = Space.new(Orbitals.unlabeled(3), 2, 0)  // Its words are 011, 101 and 110.
  operator = Operator.new(space, move => if move == :single(up(0, 2)) { 2.0 } else { 0.0 })
  expect applied(operator, [1.0, 10.0, 100.0]) == [0.0, 0.0, -2.0]
}

test "stays count each electron once, and each pair of electrons once" {
  space = Space.new(Orbitals.unlabeled(4), 3, 2)
  operator = Operator.with_stays(space, move => match move {
    :single(hop) if hop.is_stay() => 100.0
    :double(first, second) if first.is_stay() and second.is_stay() => 1.0
    else => 0.0
  })

  input = scrambled_vector(space.size)
  expect applied(operator, input) == input.map(amplitude => 510.0 * amplitude)
}

test "a vector of the wrong size is refused" {
  operator = Operator.new(Space.new(Orbitals.unlabeled(2), 1, 0), _ => 1.0)
  var output = [7.0, 7.0]
  expect operator.apply([1.0], edit output) fails WrongSize { expected: 2, input: 1, output: 2 }
  expect operator.apply([1.0, 1.0], edit output[..1]) fails WrongSize { .. }
}

test "every space of up to 5 orbitals gives the plain version's result" {
  labels: List<Label> = each([], [0], [0, 0, 0, 0, 0], [0, 1, 2, 3, 1], [1, 1, 1])
  (ups, downs) = (each(0..=labels.size), each(0..=labels.size))
  space = Space.new(Orbitals.labeled(labels), ups, downs, Label(each(0..=4)))
  expect_plain_result(space, scrambled_vector(space.size), move => scrambled_weight(move, 1))
}

test "any labels give the plain version's result" (
  drawn: [Label; 6],
  ups: u8,
  downs: u8,
  seed: u64,
) {
  // With just eight labels, many moves pass the filter.
  space = space_of(drawn.map(label => label & 0b1011), ups % 64, downs % 64)
  expect_plain_result(space, scrambled_vector(space.size), move => scrambled_weight(move, seed))
}

test "wide rows, long jobs and wide labels give the plain version's result" {
  space = match each(0..7) {
    0 => Space.new(Orbitals.unlabeled(9), 4, 3)
    1 => Space.new(Orbitals.labeled([0, 1, 0, 0, 1, 1, 0, 1, 0, 0]), 3, 5, label: 1)
    2 => Space.new(Orbitals.unlabeled(13), 6, 1)
    3 => Space.new(Orbitals.unlabeled(13), 0, 7)
    4 => Space.new(Orbitals.unlabeled(10), 7, 3)  // Its holes are moved, in panels.
    5 => Space.new(Orbitals.labeled([0, 1, 0, 0, 1, 2, 0]), 5, 6, label: 2)
    else => Space.new(Orbitals.labeled([255, 128, 127, 0, 128, 255]), 3, 2, label: 127)
  }

  input = thin_vector(space.size)
  expect_plain_result(space, input, move => scrambled_weight(move, 2))
  expect_plain_result_by_all_methods(space, input, move => scrambled_weight(move, 2))
}

test "an operator uses the methods that it's given" {
  space = Space.new(Orbitals.unlabeled(4), 2, 2)
  methods = all_methods(space)[each(0..16)]
  operator = Operator.using(methods, space, _ => 1.0)
  expect (operator.original is not none) == methods.swaps_spins
  Kernels { rows, columns, mixed, .. } = operator.kernels
  expect rows.tiles is some(tiles) and (tiles is :in_place(_)) == (methods.listing_limit == 0)
  expect (mixed is :tall(_)) == methods.is_tall
  expect (rows.sparse is none) == (methods.sparse_limits[0] == 0)
  expect (columns.sparse is none) == (methods.sparse_limits[1] == 0)
}

test "every method gives the plain version's result, however full each spin is" {
  space = any_filling(each([0, 0, 0, 0, 0, 0, 0], [0, 1, 2, 0, 1, 0, 5]))
  input = scrambled_vector(space.size)
  expect_plain_result_by_all_methods(space, input, move => scrambled_weight(move, 5))
}

// An operator only chooses this method for spaces that are too large for the plain version.
test "the method for tall blocks gives the plain version's result" {
  space = match each(0..3) {
    0 => Space.new(Orbitals.unlabeled(11), 5, 1)
    1 => Space.new(Orbitals.labeled([0, 1, 2, 0, 1, 0, 3, 1, 0]), 4, 2, label: 3)
    else => Space.new(Orbitals.labeled([0, 1, 0]), 3, 1)
  }

  input = thin_vector(space.size)
  var output = List.filled(space.size, 0.0)
  tall = TallMixedSpin.new(space, (row, column) => {
    scrambled_weight(:double(row, Hop { ..column, spin: :down }), 4)
  })

  tall.add(space, input, edit output)
  expect output == plain_applied(space, input, true, move => {
    if move is :double(first, second) and first.spin != second.spin {
      scrambled_weight(move, 4)
    } else {
      0.0
    }
  })
}

// A method skips its work for each kind of move that has no weight.
data Kinds {
  up_singles: Bool,
  down_singles: Bool,
  up_doubles: Bool,
  down_doubles: Bool,
  mixed: Bool,
}

fn Kinds.has(self, move: Move) -> Bool {
  match move {
    :single(hop) => if hop.spin is :up { @up_singles } else { @down_singles }
    :double(first, second) if first.spin != second.spin => @mixed
    :double(first, _) => if first.spin is :up { @up_doubles } else { @down_doubles }
  }
}

test "every method gives the plain version's result, whichever moves have weights" (
  drawn: [Label; 7],
  ups: u8,
  downs: u8,
  skipped: Kinds,
  is_sparse: Bool,
  seed: u64,
) {
  space = space_of(drawn.map(label => label & 0b101), ups % 128, downs % 128)
  expect_plain_result_by_all_methods(space, scrambled_vector(space.size), move => {
    weight = scrambled_weight(move, seed)
    if skipped.has(move) or (is_sparse and weight < 96.0) { 0.0 } else { weight }
  })
}

test "a hop with no weight is skipped, and the others aren't disturbed" (seed: u64) {
  space = Space.new(Orbitals.unlabeled(5), each(1, 3), 2)
  expect_plain_result(space, scrambled_vector(space.size), move => {
    weight = scrambled_weight(move, seed)
    if weight > 92.0 { weight } else { 0.0 }
  })
}

test "if just a few stays and hops have weights, the others are skipped" {
  space = Space.new(Orbitals.unlabeled(6), 3, 2)
  expect_plain_result(space, scrambled_vector(space.size), move => {
    is_weighed = match move {
      :single(hop) => (hop.from - hop.to).abs() == 1
      :double(first, second) => first.spin != second.spin and second.is_stay() and first.to < 3
    }

    if is_weighed { scrambled_weight(move, 3) } else { 0.0 }
  })
}
