// An item overflows only if the sizes of its own weights, or of its own terms, add up to infinity.
import random
import ./moves { Arrangement, Hop, Spin }
import ./operator { Operator }
import ./operator_helpers {
  Comparison, all_methods, applied, expect_close, expect_plain_result_by_all_methods,
}
import ./plain { up }
import ./samples { fractional_weight, is_picked, vector_of }
import ./space { Space }
import ./symmetry { Orbitals }

const lowest_three = Arrangement { up: 0b111, down: 0b111 }

// Each spin may be anything from empty to full, or one spin has three holes.
fn drawn_space(edit rng: random.Rng) -> Space {
  if rng.below(8) == 0 { return Space.new(Orbitals.unlabeled(10), 7, 0) }
  size = 3 + rng.below(5)
  downs = if size <= 5 { rng.below(size + 1) } else { [0, 1, size][rng.below(3)] }
  Space.new(Orbitals.unlabeled(size), rng.below(size + 1), downs)
}

test "one weight of 1e308 leaves every item finite and right" {
  space = Space.new(Orbitals.unlabeled(6), 3, 3)
  operator = Operator.with_stays(space, move => if move == :double(up(0, 3), up(1, 4)) {
    1e308
  } else {
    1.0
  })

  output = applied(operator, vector_of(space, [(lowest_three, 1.0)]))
  expect_close([output[try space.index_of(Arrangement { up: 0b11100, down: 0b111 })]], [1e308])
  expect output[try space.index_of(lowest_three)] == 21.0
  expect [6.0, 1.0, 0.0].map(size => output.count(item => item.abs() == size)) == [18, 98, 282]
}

// Weights that share a hop may be added up before it's known which items that hop leads to.
test "weights near the largest float overflow only the items that they add up in" (seed: Int) {
  set_time_limit(120s)
  var rng = random.new(seed)
  (space, salt) = (drawn_space(edit rng), u64.wrap(seed))
  size = space.ranking.orbitals.size
  hop = Hop { spin: Spin.all[rng.below(2)], from: rng.below(size), to: rng.below(size) }
  (shares_hop, share) = each((true, 64 + rng.below(192)), (false, 1 + rng.below(16)))
  input = List.filled_by(space.size, _ => F64(rng.below(3) - 1) * rng.float())
  comparison = Comparison.new(space, input, move => {
    is_huge = is_picked(move, u8(share), ~salt) and (not shares_hop or plain.hops_of(move).has(hop))
    fractional_weight(move, salt) * if is_huge { F64.max_value() } else { 1.0 }
  })

  comparison.expect_within_rounding()
}

test "a hop whose stays of the other spin overflow spoils only the items that it leads to" {
  (orbital_count, ups, downs) = each((6, 3, 3), (7, 2, 3), (9, 9, 4))
  space = Space.new(Orbitals.unlabeled(orbital_count), ups, downs)
  hop = Hop { spin: :down, from: each(0, 4), to: each(0, 5) }
  comparison = Comparison.new(space, List.filled(space.size, 1.0), move => match move {
    :double(stay, other) if stay.spin is :up and stay.is_stay() and other == hop => 1e308
    else => 1.0
  })

  comparison.expect_within_rounding()
  expect 0 < comparison.count_that_may_overflow() < space.size
}

test "one amplitude of 1e308 leaves every item finite and right" {
  space = Space.new(Orbitals.unlabeled(6), 3, 3)
  output = applied(Operator.new(space, _ => 1.0), vector_of(space, [(lowest_three, 1e308)]))
  expect [1e308, -1e308, 0.0].map(value => output.count(item => item == value)) == [69, 48, 283]
}

test "amplitudes near the largest float overflow only the items that they add up in" (seed: Int) {
  set_time_limit(120s)
  var rng = random.new(seed)
  (space, salt) = (drawn_space(edit rng), u64.wrap(seed))
  var input = List.filled_by(space.size, _ => rng.float() - 0.5)
  for _ in 0..=rng.below(3) {
    input[rng.below(space.size)] = (2.0 * rng.float() - 1.0) * F64.max_value()
  }

  zero_share = u8(rng.below(256))
  comparison = Comparison.new(space, input, move => {
    if is_picked(move, zero_share, ~salt) { 0.0 } else { fractional_weight(move, salt) }
  })

  comparison.expect_within_rounding()
}

// With 64 electrons, a single is counted 63 times. With 5 holes, the stays in the other 4 are added
// and taken back.
test "a huge amplitude is carried by a single, however many times that's counted" {
  (orbital_count, ups, to) = each((64, 64, 0), (12, 8, 8), (16, 11, 11))
  (space, stay_weight) = (Space.new(Orbitals.unlabeled(orbital_count), ups, 0), each(0.0, 1.0, 2.0))
  var input = List.filled(space.size, 0.0)
  input[0] = (2.0).powi(1023)
  expect_plain_result_by_all_methods(space, input, move => match move {
    :single(hop) if hop == up(0, to) => 1.5
    :double(hop, stay) if hop == up(0, to) and stay.is_stay() and stay.to > ups => stay_weight
    :double(a, b) if a == up(0, 2) and b == up(1, 3) => 1.0  // This only brings in the doubles.
    else => 0.0
  })
}

test "an item that's the largest float isn't rounded up to infinity, but twice that overflows" {
  space = Space.new(Orbitals.unlabeled(7), 5, 0)
  (start, end) = (Arrangement { up: 0b001_1111, down: 0 }, Arrangement { up: 0b011_1110, down: 0 })
  (largest, penalty) = (each(1.0, -1.0) * F64.max_value(), 0.1 * F64(each(0..100)))
  operator = Operator.with_stays(space, move => {
    if move == :single(up(0, 5)) { return 2.0 }
    if move == :double(up(0, 5), up(6, 6)) { penalty } else { 0.0 }
  })

  expect_close(
    applied(operator, vector_of(space, [(start, largest / 2.0)])),
    vector_of(space, [(end, largest)]),
  )

  expect applied(operator, vector_of(space, [(start, largest)]))
    == vector_of(space, [(end, 2.0 * largest)])
}

test "weights and amplitudes that aren't finite aren't refused" {
  (space, number) = (Space.new(Orbitals.unlabeled(10), 7, 1), each(F64.nan(), F64.infinity()))
  for methods in all_methods(space) {
    operator =
      Operator.using(methods, space, move => if is_picked(move, 64, 1) { number } else { 1.0 })
    for amplitude in [1.0, number] {
      expect not applied(operator, List.filled(space.size, amplitude)).any(item => item.is_finite())
    }
  }
}
