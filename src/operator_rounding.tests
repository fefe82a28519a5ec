// An item's rounding is relative to its own terms, however large the other weights are.
import random
import ./moves { Arrangement, Hop, Move, Spin }
import ./operator { Operator }
import ./operator_helpers { Comparison, any_filling, applied, expect_close }
import ./samples { fractional_weight, is_picked, scrambled_weight, vector_of }
import ./space { Space }
import ./symmetry { Orbitals }

// The amplitudes span 40 powers of ten, so this shows if a large one reaches the wrong item and is
// then taken out again.
fn expect_rounded_result(space: Space, weight: fn(Move) -> F64) {
  var rng = random.new(space.size)
  input = List.filled_by(space.size, _ => (rng.float() - 0.5) * (10.0).powi(rng.below(41) - 20))
  comparison = Comparison.new(space, input, weight)
  comparison.expect_within_rounding()
  expect comparison.count_that_may_overflow() == 0
}

// For each spin, the hop from 0 to `to` has 0.3, and has `penalty` beside a stay just above `to`.
fn penalized_hop(space: Space, to: Int, penalty: F64) -> Operator {
  var weights = Map<Move, F64>()
  for spin in Spin.all {
    hop = Hop { spin, from: 0, to }
    weights[:single(hop)] = 0.3
    weights[:double(hop, Hop { spin, from: to + 1, to: to + 1 })] = penalty
  }

  Operator.with_stays(space, move => weights.get(move) else 0.0)
}

test "with fractional weights, every method is within rounding of the plain version" {
  space = any_filling(each([0, 0, 0, 0, 0, 0, 0], [0, 1, 2, 0, 1, 0, 5]))
  expect_rounded_result(space, move => fractional_weight(move, 6))
}

test "an enormous weight costs no precision where its move doesn't lead" {
  space = any_filling(each([0, 0, 0, 0, 0, 0, 0], [0, 1, 2, 0, 1, 0, 5]))

  // The weights of one kind could hide a loss in another, so each kind also gets a run to itself.
  for (weighs_stays, weighs_others) in [(false, true), (true, false), (true, true)] {
    expect_rounded_result(space, move => {
      is_weighed = if move.has_stay() { weighs_stays } else { weighs_others }
      if not is_weighed { return 0.0 }
      fractional_weight(move, 7) * (1.5).pow(scrambled_weight(move, 8))
    })
  }
}

test "rounding is relative to an item's own terms, however many weights are larger and by how much" (
  larger_share: u8,
  zero_share: u8,
  seed: u64,
) {
  set_time_limit(120s)
  var rng = random.new(Int(seed >> 1))
  shapes = [(5, 3, 2), (7, 5, 0), (7, 1, 6), (10, 0, 7), (11, 8, 0)]
  (orbital_count, ups, downs) = shapes[rng.below(shapes.size)]
  factor = (2.0).powi(rng.below(each(12, 900)))
  expect_rounded_result(Space.new(Orbitals.unlabeled(orbital_count), ups, downs), move => {
    if is_picked(move, zero_share, seed ^ 1) { return 0.0 }
    fractional_weight(move, seed) * if is_picked(move, larger_share, ~seed) { factor } else { 1.0 }
  })
}

test "an enormous penalty on an orbital leaves the energy alone where it's empty" {
  space = Space.new(Orbitals.unlabeled(4), 3, 0)  // Only its first word leaves orbital 3 empty.
  operator = Operator.with_stays(space, move => match move {
    :single(hop) if hop.is_stay() => if hop.from == 3 { 1e20 } else { 0.25 }
    else => 0.0
  })

  expect applied(operator, [1.0, 1.0, 0.0, 0.0]) == [0.75, 1e20, 0.0, 0.0]
}

test "a penalty on a hop beside a stay counts only where the stay's orbital is occupied" {
  space = Space.new(Orbitals.unlabeled(7), 5, 0)
  penalty = each(1e6, 1e12, 1e16, 1e308)
  (start, end, item) = each((0b001_1111, 0b011_1110, 0.3), (0b100_1111, 0b110_1110, -0.3 - penalty))
  input = vector_of(space, [(Arrangement { up: u64(start), down: 0 }, 1.0)])
  expect_close(
    applied(penalized_hop(space, 5, penalty), input),
    vector_of(space, [(Arrangement { up: u64(end), down: 0 }, item)]),
  )
}

test "a penalty on an empty orbital leaves a hop alone when both spins are nearly full" {
  space = Space.new(Orbitals.unlabeled(10), 7, 7)
  (start, end) = (u64(0b00_0111_1111), u64(0b01_0111_1110))
  input = vector_of(space, [(Arrangement { up: start, down: start }, 1.0)])
  ends = [Arrangement { up: end, down: start }, Arrangement { up: start, down: end }]
  expect_close(
    applied(penalized_hop(space, 8, 1e16), input),
    vector_of(space, ends.map(arrangement => (arrangement, 0.3))),
  )
}
