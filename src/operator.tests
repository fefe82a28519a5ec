import random
import sim
import ./moves { Arrangement, Hop, Spin }
import ./plain { up }
import ./plain_operator { each_plain_term, plain_applied }
import ./samples { scrambled_vector, scrambled_weight, space_of, thin_vector, vector_of }
import ./symmetry { Label, Orbitals }
import ./tall_mixed_spin { TallMixedSpin }

fn applied(operator: Operator, input: [F64]) -> List<F64> {
  var output = List.filled(input.size, 0.0 / 0.0)  // None of this may be left, or added to.
  operator.apply(input, edit output)
  output
}

fn expect_plain_result(space: Space, input: [F64], weight: fn(Move) -> F64) {
  expect applied(Operator.new(space, weight), input) == plain_applied(space, input, false, weight)
  expect applied(Operator.with_stays(space, weight), input)
    == plain_applied(space, input, true, weight)
}

test "an amplitude goes the way that its move does, and takes the move's sign" {
  space = Space.new(Orbitals.unlabeled(3), 2, 0)  // Its words are 011, 101 and 110.
  operator = Operator.new(space, move => if move == :single(up(0, 2)) { 2.0 } else { 0.0 })
  expect applied(operator, [1.0, 10.0, 100.0]) == [0.0, 0.0, -2.0]
}

test "every space of up to 5 orbitals gives the plain version's result" {
  labels: List<Label> = each([], [0], [0, 0, 0, 0, 0], [0, 1, 2, 3, 1], [1, 1, 1])
  (ups, downs) = (each(0..=labels.size), each(0..=labels.size))
  space = Space.new(Orbitals.labeled(labels), ups, downs, Label(each(0..=4)))
  expect_plain_result(space, scrambled_vector(space.size), move => scrambled_weight(move, 1))
}

test "any labels give the plain version's result" (
  drawn: [Label; 6],
  ups: u8,
  downs: u8,
  seed: u64,
) {
  // With just eight labels, many moves pass the filter.
  space = space_of(drawn.map(label => label & 0b1011), ups % 64, downs % 64)
  expect_plain_result(space, scrambled_vector(space.size), move => scrambled_weight(move, seed))
}

test "wide rows, long jobs and wide labels give the plain version's result" {
  space = match each(0..7) {
    0 => Space.new(Orbitals.unlabeled(9), 4, 3)
    1 => Space.new(Orbitals.labeled([0, 1, 0, 0, 1, 1, 0, 1, 0, 0]), 3, 5, label: 1)
    2 => Space.new(Orbitals.unlabeled(13), 6, 1)
    3 => Space.new(Orbitals.unlabeled(13), 0, 7)
    4 => Space.new(Orbitals.unlabeled(10), 7, 3)  // Its holes are moved, in panels.
    5 => Space.new(Orbitals.labeled([0, 1, 0, 0, 1, 2, 0]), 5, 6, label: 2)
    else => Space.new(Orbitals.labeled([255, 128, 127, 0, 128, 255]), 3, 2, label: 127)
  }

  input = thin_vector(space.size)
  expect_plain_result(space, input, move => scrambled_weight(move, 2))
  expect_plain_result_by_all_methods(space, input, move => scrambled_weight(move, 2))
}

// An operator only chooses this method for spaces that are too large for the plain version.
test "the method for tall blocks gives the plain version's result" {
  space = match each(0..3) {
    0 => Space.new(Orbitals.unlabeled(11), 5, 1)
    1 => Space.new(Orbitals.labeled([0, 1, 2, 0, 1, 0, 3, 1, 0]), 4, 2, label: 3)
    else => Space.new(Orbitals.labeled([0, 1, 0]), 3, 1)
  }

  input = thin_vector(space.size)
  var output = List.filled(space.size, 0.0)
  tall = TallMixedSpin.new(space, (row, column) => {
    scrambled_weight(:double(row, Hop { ..column, spin: :down }), 4)
  })

  tall.add(space, input, edit output)
  expect output == plain_applied(space, input, true, move => {
    if move is :double(first, second) and first.spin != second.spin {
      scrambled_weight(move, 4)
    } else {
      0.0
    }
  })
}

// Each choice of methods that can work on a space.
fn all_methods(space: Space) -> List<Methods> {
  var all = List<Methods>()
  for swaps_spins in [false, true] {
    for listing_limit in [0, Int.max_value()] {
      for is_tall in [false, true] {
        for limit in [0, Int.max_value()] {
          all.push(Methods { swaps_spins, listing_limit, is_tall, sparse_limits: [limit, limit] })
        }
      }
    }
  }

  all.filter(methods => not methods.is_tall or (space.up > 0 and space.down > 0))
}

// Each spin is empty, has one electron, is about half full, has two holes or one, or is full.
fn any_filling(labels: [Label; 7]) -> Space {
  (ups, downs) = (each(0, 1, 3, 5, 6, 7), each(0, 1, 2, 5, 6, 7))
  space_of(labels, (u64(1) << ups) - 1, (u64(1) << downs) - 1)
}

test "an operator uses the methods that it's given" {
  space = Space.new(Orbitals.unlabeled(4), 2, 2)
  methods = all_methods(space)[each(0..16)]
  operator = Operator.using(methods, space, _ => 1.0)
  expect (operator.original is not none) == methods.swaps_spins
  Kernels { rows, columns, mixed, .. } = operator.kernels
  expect rows.tiles is some(tiles) and (tiles is :in_place(_)) == (methods.listing_limit == 0)
  expect (mixed is :tall(_)) == methods.is_tall
  expect (rows.sparse is none) == (methods.sparse_limits[0] == 0)
  expect (columns.sparse is none) == (methods.sparse_limits[1] == 0)
}

fn expect_plain_result_by_all_methods(space: Space, input: [F64], weight: fn(Move) -> F64) {
  expected = plain_applied(space, input, true, weight)
  for methods in all_methods(space) {
    expect applied(Operator.using(methods, space, weight), input) == expected
  }
}

test "every method gives the plain version's result, however full each spin is" {
  space = any_filling(each([0, 0, 0, 0, 0, 0, 0], [0, 1, 2, 0, 1, 0, 5]))
  input = scrambled_vector(space.size)
  expect_plain_result_by_all_methods(space, input, move => scrambled_weight(move, 5))
}

// A method skips its work for each kind of move that has no weight.
data Kinds {
  up_singles: Bool,
  down_singles: Bool,
  up_doubles: Bool,
  down_doubles: Bool,
  mixed: Bool,
}

fn Kinds.has(self, move: Move) -> Bool {
  match move {
    :single(hop) => if hop.spin is :up { @up_singles } else { @down_singles }
    :double(first, second) if first.spin != second.spin => @mixed
    :double(first, _) => if first.spin is :up { @up_doubles } else { @down_doubles }
  }
}

test "every method gives the plain version's result, whichever moves have weights" (
  drawn: [Label; 7],
  ups: u8,
  downs: u8,
  skipped: Kinds,
  is_sparse: Bool,
  seed: u64,
) {
  space = space_of(drawn.map(label => label & 0b101), ups % 128, downs % 128)
  expect_plain_result_by_all_methods(space, scrambled_vector(space.size), move => {
    weight = scrambled_weight(move, seed)
    if skipped.has(move) or (is_sparse and weight < 96.0) { 0.0 } else { weight }
  })
}

test "a vector of the wrong size is refused" {
  operator = Operator.new(Space.new(Orbitals.unlabeled(2), 1, 0), _ => 1.0)
  var output = [7.0, 7.0]
  expect operator.apply([1.0], edit output) fails WrongSize { expected: 2, input: 1, output: 2 }
  expect operator.apply([1.0, 1.0], edit output[..1]) fails WrongSize { .. }
}

test "a hop with no weight is skipped, and the others aren't disturbed" (seed: u64) {
  space = Space.new(Orbitals.unlabeled(5), each(1, 3), 2)
  expect_plain_result(space, scrambled_vector(space.size), move => {
    weight = scrambled_weight(move, seed)
    if weight > 92.0 { weight } else { 0.0 }
  })
}

test "if just a few stays and hops have weights, the others are skipped" {
  space = Space.new(Orbitals.unlabeled(6), 3, 2)
  expect_plain_result(space, scrambled_vector(space.size), move => {
    is_weighed = match move {
      :single(hop) => (hop.from - hop.to).abs() == 1
      :double(first, second) => first.spin != second.spin and second.is_stay() and first.to < 3
    }

    if is_weighed { scrambled_weight(move, 3) } else { 0.0 }
  })
}

test "a weight is asked for once, and only if its move keeps the label" {
  labels: [Label; 5] = [0, 1, 2, 3, 1]
  var asked = List<Move>()
  _ = Operator.with_stays(Space.new(Orbitals.labeled(labels), 3, 2), move => {
    asked.push(move)
    1.0
  })

  expect_fair_questions(labels, asked)
}

// The one form in which the notes say that a move is weighed.
fn is_in_standard_form(move: Move) -> Bool {
  :double(a, b) = move else return true
  if a.spin != b.spin { return a.spin is :up }
  shares_a_slot = a.to == b.to or a.to == b.from or a.from == b.to
  a.from < b.from and not shares_a_slot and (a.to < b.to or a.from == a.to or b.from == b.to)
}

fn expect_fair_questions(labels: [Label], asked: [Move]) {
  expect Set.of(asked).size == asked.size
  for move in asked {
    var change: Label = 0
    for hop in plain.hops_of(move) { change ^= labels[hop.from] ^ labels[hop.to] }
    expect change == 0 and is_in_standard_form(move)
  }
}

test "every method asks for a weight at most once, and never if its move changes the label" {
  labels: [Label; 7] = each([0, 0, 0, 0, 0, 0, 0], [0, 1, 2, 0, 1, 0, 5], [3, 3, 16, 3, 3, 3, 3])
  (space, answer) = (any_filling(labels), each(1.0, 0.0))
  for methods in all_methods(space) {
    var asked = List<Move>()
    _ = Operator.using(methods, space, move => {
      asked.push(move)
      answer
    })

    expect asked.is_empty() == (space.up + space.down == 0)
    expect_fair_questions(labels, asked)
  }
}

test "a large space's operator asks in the same way, and about stays only if it's told to" {
  (orbital_count, ups, downs) = each((19, 9, 1), (19, 1, 9), (24, 22, 2), (24, 1, 21))
  labels = List.filled_by(orbital_count, orbital => Label(orbital % 3))
  space = Space.new(Orbitals.labeled(labels), ups, downs)
  var asked = List<Move>(), asked_with_stays = List<Move>()
  _ = Operator.new(space, move => {
    asked.push(move)
    1.0
  })

  _ = Operator.with_stays(space, move => {
    asked_with_stays.push(move)
    1.0
  })

  expect_fair_questions(labels, asked_with_stays)
  moving = asked_with_stays.filter(move => plain.hops_of(move).all(hop => hop.from != hop.to))
  expect asked.size == moving.size and Set.of(asked) == Set.of(moving)
}

test "stays count each electron once, and each pair of electrons once" {
  space = Space.new(Orbitals.unlabeled(4), 3, 2)
  operator = Operator.with_stays(space, move => match move {
    :single(hop) if hop.is_stay() => 100.0
    :double(first, second) if first.is_stay() and second.is_stay() => 1.0
    else => 0.0
  })

  input = scrambled_vector(space.size)
  expect applied(operator, input) == input.map(amplitude => 510.0 * amplitude)
}

// It has either sign, a size from 0.5 to 1, and digits all the way down.
fn fractional_weight(move: Move, seed: u64) -> F64 {
  whole = scrambled_weight(move, seed)
  (0.75 + 0.25 * (whole + 0.1).sin()) * if whole < 0.0 { -1.0 } else { 1.0 }
}

// The amplitudes span 40 powers of ten, so this shows if a large one reaches the wrong item and is
// then taken out again.
fn expect_rounded_result(space: Space, weight: fn(Move) -> F64) {
  var rng = random.new(space.size)
  input = List.filled_by(space.size, _ => (rng.float() - 0.5) * (10.0).powi(rng.below(41) - 20))
  comparison = Comparison.new(space, input, weight)
  comparison.expect_within_rounding()
  expect comparison.count_that_may_overflow() == 0
}

// What the plain version adds up for one item of the output.
data PlainItem { sum: F64 = 0.0, term_sizes: F64 = 0.0, weight_sizes: F64 = 0.0 }

fn PlainItem.may_overflow(self) -> Bool { not max(@term_sizes, @weight_sizes).is_finite() }

// The plain version's items, beside each method's output.
type Comparison { items: List<PlainItem>, outputs: List<List<F64>> }

fn Comparison.new(space: Space, input: [F64], weight: fn(Move) -> F64) -> Comparison {
  var items = List.filled(space.size, PlainItem {})
  each_plain_term(space, input, true, weight, (target, term) => {
    items[target].sum += term
    items[target].term_sizes += term.abs()
  })

  each_plain_term(space, List.filled(space.size, 1.0), true, weight, (target, term) => {
    items[target].weight_sizes += term.abs()
  })

  outputs =
    all_methods(space).map(methods => applied(Operator.using(methods, space, weight), input))
  Comparison { items, outputs }
}

// Unless it may overflow, each item may be off by a little of the terms that were added up for it,
// and by nothing else.
fn Comparison.expect_within_rounding(self) {
  for output in @outputs {
    for at, item in @items {
      if item.may_overflow() { continue }
      expect (output[at] - item.sum).abs() <= 16.0 * F64.epsilon() * item.term_sizes
    }
  }
}

fn Comparison.count_that_may_overflow(self) -> Size { @items.count(item => item.may_overflow()) }

test "with fractional weights, every method is within rounding of the plain version" {
  space = any_filling(each([0, 0, 0, 0, 0, 0, 0], [0, 1, 2, 0, 1, 0, 5]))
  expect_rounded_result(space, move => fractional_weight(move, 6))
}

test "an enormous weight costs no precision where its move doesn't lead" {
  space = any_filling(each([0, 0, 0, 0, 0, 0, 0], [0, 1, 2, 0, 1, 0, 5]))

  // The weights of one kind could hide a loss in another, so each kind also gets a run to itself.
  for (weighs_stays, weighs_others) in [(false, true), (true, false), (true, true)] {
    expect_rounded_result(space, move => {
      is_weighed = if move.has_stay() { weighs_stays } else { weighs_others }
      if not is_weighed { return 0.0 }
      fractional_weight(move, 7) * (1.5).pow(scrambled_weight(move, 8))
    })
  }
}

// About this many of every 256 moves are picked.
fn is_picked(move: Move, share: u8, seed: u64) -> Bool {
  (scrambled_weight(move, seed) + 100.0) / 201.0 < F64(share) / 256.0
}

test "rounding is relative to an item's own terms, however many weights are larger and by how much" (
  larger_share: u8,
  zero_share: u8,
  seed: u64,
) {
  set_time_limit(120s)
  var rng = random.new(Int(seed >> 1))
  shapes = [(5, 3, 2), (7, 5, 0), (7, 1, 6), (10, 0, 7), (11, 8, 0)]
  (orbital_count, ups, downs) = shapes[rng.below(shapes.size)]
  factor = (2.0).powi(rng.below(each(12, 900)))
  expect_rounded_result(Space.new(Orbitals.unlabeled(orbital_count), ups, downs), move => {
    if is_picked(move, zero_share, seed ^ 1) { return 0.0 }
    fractional_weight(move, seed) * if is_picked(move, larger_share, ~seed) { factor } else { 1.0 }
  })
}

fn expect_close(output: [F64], expected: [F64]) {
  for at, item in output {
    expect (item - expected[at]).abs() <= 4.0 * F64.epsilon() * expected[at].abs()
  }
}

// For each spin, the hop from 0 to `to` has 0.3, and has `penalty` beside a stay just above `to`.
fn penalized_hop(space: Space, to: Int, penalty: F64) -> Operator {
  var weights = Map<Move, F64>()
  for spin in Spin.all {
    hop = Hop { spin, from: 0, to }
    weights[:single(hop)] = 0.3
    weights[:double(hop, Hop { spin, from: to + 1, to: to + 1 })] = penalty
  }

  Operator.with_stays(space, move => weights.get(move) else 0.0)
}

test "a penalty on a hop beside a stay counts only where the stay's orbital is occupied" {
  space = Space.new(Orbitals.unlabeled(7), 5, 0)
  penalty = each(1e6, 1e12, 1e16, 1e308)
  (start, end, item) = each((0b001_1111, 0b011_1110, 0.3), (0b100_1111, 0b110_1110, -0.3 - penalty))
  input = vector_of(space, [(Arrangement { up: u64(start), down: 0 }, 1.0)])
  expect_close(
    applied(penalized_hop(space, 5, penalty), input),
    vector_of(space, [(Arrangement { up: u64(end), down: 0 }, item)]),
  )
}

test "a penalty on an empty orbital leaves a hop alone when both spins are nearly full" {
  space = Space.new(Orbitals.unlabeled(10), 7, 7)
  (start, end) = (u64(0b00_0111_1111), u64(0b01_0111_1110))
  input = vector_of(space, [(Arrangement { up: start, down: start }, 1.0)])
  ends = [Arrangement { up: end, down: start }, Arrangement { up: start, down: end }]
  expect_close(
    applied(penalized_hop(space, 8, 1e16), input),
    vector_of(space, ends.map(arrangement => (arrangement, 0.3))),
  )
}

// Eight orbitals have a bit of the label each, so the label says whether they're full or empty.
test "a space that its label keeps small is quick, however many words have other labels" {
  labels =
    List.filled_by(48, orbital => Label(if orbital % 6 == 1 { 1 << (orbital / 6) } else { 0 }))
  (ups, downs, label) = each((10, 0, 255), (0, 10, 255), (38, 0, 0))
  space = Space.new(Orbitals.labeled(labels), ups, downs, Label(label))
  expect space.size == 40 * 39 / 2

  var input = List.filled(space.size, 0.0)
  (input[0], input[100], input[779]) = (1.0, 2.0, 3.0)
  expect_plain_result(space, input, move => scrambled_weight(move, 9))
}

test "an operator is quick to make when both spins are nearly full and there are many labels" {
  space =
    Space.new(Orbitals.labeled(List.filled_by(64, orbital => Label(orbital))), 62, 62, label: 1)
  var input = List.filled(space.size, 0.0)
  input[space.size / 3] = 1.0
  expect applied(Operator.new(space, move => scrambled_weight(move, 10)), input)
    == plain_applied(space, input, false, move => scrambled_weight(move, 10))
}

test "a space that has many short rows is quick, however many labels they're spread over" {
  labels = List.filled_by(20, orbital => Label(orbital * 37 % 256))
  space = Space.new(Orbitals.labeled(labels), 10, 2)
  var input = List.filled(space.size, 0.0)
  input[space.size / 3] = 1.0
  expect applied(Operator.with_stays(space, move => scrambled_weight(move, 11)), input)
    == plain_applied(space, input, true, move => scrambled_weight(move, 11))
}

// The down spin is full, so each row has one column.
fn bytes_per_tall_row(orbital_count: Size) -> Int {
  space = Space.new(Orbitals.unlabeled(orbital_count), orbital_count / 2, orbital_count)
  tall = TallMixedSpin.new(space, (row, _) => F64(Int(row == up(0, 1))))
  input = List.filled(space.size, 1.0)
  var output = List.filled(space.size, 0.0)
  sim.bytes_allocated(() => tall.add(space, input, edit output)) / space.size
}

test "the method for tall blocks lists no more for each row when there are more rows" {
  expect bytes_per_tall_row(23) <= bytes_per_tall_row(20)
}

// Just one hop of each spin has weights, so that a large space is quick.
fn bytes_per_amplitude(orbital_count: Size, ups: Size, downs: Size, label_count: Size) -> F64 {
  labels = List.filled_by(orbital_count, orbital => Label(orbital % label_count))
  space = Space.new(Orbitals.labeled(labels), ups, downs)
  operator = Operator.new(space, move => {
    F64(Int(plain.hops_of(move).all(hop => hop.from == 0 and hop.to == 2)))
  })

  input = List.filled(space.size, 1.0)
  var output = List.filled(space.size, 0.0)
  F64(sim.bytes_allocated(() => operator.apply(input, edit output))) / F64(space.size)
}

// This counts what's freed again too, so it shows if each job lists something for the whole space.
test "all that apply allocates grows no faster than the space, whatever its shape" {
  set_time_limit(120s)
  (small, large) = each(
    ((10, 5, 5), (12, 6, 6)),
    ((14, 7, 2), (17, 8, 2)),
    ((16, 8, 0), (20, 10, 0)),
    ((16, 1, 13), (24, 1, 20)),
    ((20, 10, 20), (23, 11, 23)),
    ((20, 20, 10), (23, 23, 12)),
  )

  label_count = each(1, 2)
  expect bytes_per_amplitude(large.0, large.1, large.2, label_count)
    <= 1.5 * bytes_per_amplitude(small.0, small.1, small.2, label_count)
}

test "an enormous penalty on an orbital leaves the energy alone where it's empty" {
  space = Space.new(Orbitals.unlabeled(4), 3, 0)  // Only its first word leaves orbital 3 empty.
  operator = Operator.with_stays(space, move => match move {
    :single(hop) if hop.is_stay() => if hop.from == 3 { 1e20 } else { 0.25 }
    else => 0.0
  })

  expect applied(operator, [1.0, 1.0, 0.0, 0.0]) == [0.75, 1e20, 0.0, 0.0]
}

// A matrix has hundreds of items for each arrangement, so even a small part of one would show.
test "making an operator for a large space allocates less than half of a vector" {
  (orbital_count, ups, downs, label_count) = each(
    (14, 7, 7, 1),
    (16, 8, 8, 8),
    (20, 15, 15, 2),
    (23, 4, 4, 4),
    (24, 12, 0, 1),
    (24, 0, 12, 1),
    (22, 11, 2, 4),
    (22, 2, 11, 4),
    (30, 21, 30, 1),
  )
  labels = List.filled_by(orbital_count, orbital => Label(orbital % label_count))
  space = Space.new(Orbitals.labeled(labels), ups, downs)
  expect sim.bytes_allocated(() => { _ = Operator.with_stays(space, _ => 1.0) }) < 4 * space.size
}

const lowest_three = Arrangement { up: 0b111, down: 0b111 }

test "one weight of 1e308 leaves every item finite and right" {
  space = Space.new(Orbitals.unlabeled(6), 3, 3)
  operator = Operator.with_stays(space, move => if move == :double(up(0, 3), up(1, 4)) {
    1e308
  } else {
    1.0
  })

  output = applied(operator, vector_of(space, [(lowest_three, 1.0)]))
  expect_close([output[try space.index_of(Arrangement { up: 0b11100, down: 0b111 })]], [1e308])
  expect output[try space.index_of(lowest_three)] == 21.0
  expect [6.0, 1.0, 0.0].map(size => output.count(item => item.abs() == size)) == [18, 98, 282]
}

test "one amplitude of 1e308 leaves every item finite and right" {
  space = Space.new(Orbitals.unlabeled(6), 3, 3)
  output = applied(Operator.new(space, _ => 1.0), vector_of(space, [(lowest_three, 1e308)]))
  expect [1e308, -1e308, 0.0].map(value => output.count(item => item == value)) == [69, 48, 283]
}

// Each spin may be anything from empty to full, or one spin has three holes.
fn drawn_space(edit rng: random.Rng) -> Space {
  if rng.below(8) == 0 { return Space.new(Orbitals.unlabeled(10), 7, 0) }
  size = 3 + rng.below(5)
  downs = if size <= 5 { rng.below(size + 1) } else { [0, 1, size][rng.below(3)] }
  Space.new(Orbitals.unlabeled(size), rng.below(size + 1), downs)
}

// Weights that share a hop may be added up before it's known which items that hop leads to.
test "weights near the largest float overflow only the items that they add up in" (seed: Int) {
  set_time_limit(120s)
  var rng = random.new(seed)
  (space, salt) = (drawn_space(edit rng), u64.wrap(seed))
  size = space.ranking.orbitals.size
  hop = Hop { spin: Spin.all[rng.below(2)], from: rng.below(size), to: rng.below(size) }
  (shares_hop, share) = each((true, 64 + rng.below(192)), (false, 1 + rng.below(16)))
  input = List.filled_by(space.size, _ => F64(rng.below(3) - 1) * rng.float())
  comparison = Comparison.new(space, input, move => {
    is_huge = is_picked(move, u8(share), ~salt) and (not shares_hop or plain.hops_of(move).has(hop))
    fractional_weight(move, salt) * if is_huge { F64.max_value() } else { 1.0 }
  })

  comparison.expect_within_rounding()
}

test "a hop whose stays of the other spin overflow spoils only the items that it leads to" {
  (orbital_count, ups, downs) = each((6, 3, 3), (7, 2, 3), (9, 9, 4))
  space = Space.new(Orbitals.unlabeled(orbital_count), ups, downs)
  hop = Hop { spin: :down, from: each(0, 4), to: each(0, 5) }
  comparison = Comparison.new(space, List.filled(space.size, 1.0), move => match move {
    :double(stay, other) if stay.spin is :up and stay.is_stay() and other == hop => 1e308
    else => 1.0
  })

  comparison.expect_within_rounding()
  expect 0 < comparison.count_that_may_overflow() < space.size
}

test "amplitudes near the largest float overflow only the items that they add up in" (seed: Int) {
  set_time_limit(120s)
  var rng = random.new(seed)
  (space, salt) = (drawn_space(edit rng), u64.wrap(seed))
  var input = List.filled_by(space.size, _ => rng.float() - 0.5)
  for _ in 0..=rng.below(3) {
    input[rng.below(space.size)] = (2.0 * rng.float() - 1.0) * F64.max_value()
  }

  zero_share = u8(rng.below(256))
  comparison = Comparison.new(space, input, move => {
    if is_picked(move, zero_share, ~salt) { 0.0 } else { fractional_weight(move, salt) }
  })

  comparison.expect_within_rounding()
}

// With 64 electrons, a single is counted 63 times. With 5 holes, the stays in the other 4 are added
// and taken back.
test "a huge amplitude is carried by a single, however many times that's counted" {
  (orbital_count, ups, to) = each((64, 64, 0), (12, 8, 8), (16, 11, 11))
  (space, stay_weight) = (Space.new(Orbitals.unlabeled(orbital_count), ups, 0), each(0.0, 1.0, 2.0))
  var input = List.filled(space.size, 0.0)
  input[0] = (2.0).powi(1023)
  expect_plain_result_by_all_methods(space, input, move => match move {
    :single(hop) if hop == up(0, to) => 1.5
    :double(hop, stay) if hop == up(0, to) and stay.is_stay() and stay.to > ups => stay_weight
    :double(a, b) if a == up(0, 2) and b == up(1, 3) => 1.0  // This only brings in the doubles.
    else => 0.0
  })
}

test "an item that's the largest float isn't rounded up to infinity, but twice that overflows" {
  space = Space.new(Orbitals.unlabeled(7), 5, 0)
  (start, end) = (Arrangement { up: 0b001_1111, down: 0 }, Arrangement { up: 0b011_1110, down: 0 })
  (largest, penalty) = (each(1.0, -1.0) * F64.max_value(), 0.1 * F64(each(0..100)))
  operator = Operator.with_stays(space, move => {
    if move == :single(up(0, 5)) { return 2.0 }
    if move == :double(up(0, 5), up(6, 6)) { penalty } else { 0.0 }
  })

  expect_close(
    applied(operator, vector_of(space, [(start, largest / 2.0)])),
    vector_of(space, [(end, largest)]),
  )

  expect applied(operator, vector_of(space, [(start, largest)]))
    == vector_of(space, [(end, 2.0 * largest)])
}

test "weights and amplitudes that aren't finite aren't refused" {
  (space, number) = (Space.new(Orbitals.unlabeled(10), 7, 1), each(F64.nan(), F64.infinity()))
  for methods in all_methods(space) {
    operator =
      Operator.using(methods, space, move => if is_picked(move, 64, 1) { number } else { 1.0 })
    for amplitude in [1.0, number] {
      expect not applied(operator, List.filled(space.size, amplitude)).any(item => item.is_finite())
    }
  }
}
