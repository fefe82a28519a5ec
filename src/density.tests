import math
import sim
import tasks
import ./operator { Operator }
import ./plain { down, up }
import ./plain_density { amplitudes_of, plain_element, plain_densities, plain_density }
import ./samples {
  all_hops, scrambled_vector, scrambled_weight, space_of, thin_vector, without_labels,
}
import ./symmetry { Label, Orbitals }

// A bra and a ket.
data Pair { bra_space: Space, bra: List<F64>, ket_space: Space, ket: List<F64> }

fn Pair.within(space: Space, bra: [F64], ket: [F64]) -> Pair {
  Pair { bra_space: space, bra: copy bra, ket_space: space, ket: copy ket }
}

// The amplitudes are whole numbers, so sums are exact in any order.
fn Pair.scrambled(ket_space: Space, bra_label: Label) -> Pair {
  bra_space = Space.new(ket_space.ranking.orbitals, ket_space.up, ket_space.down, bra_label)
  bra = scrambled_vector(bra_space.size + 1)[1..]
  Pair { bra_space, bra: copy bra, ket_space, ket: scrambled_vector(ket_space.size) }
}

fn Pair.singles(self) -> SingleDensities { SingleDensities.new(@bra_space, @bra, @ket_space, @ket) }

fn Pair.densities(self) -> Densities { Densities.new(@bra_space, @bra, @ket_space, @ket) }

fn counting(size: Size) -> List<F64> { List.filled_by(size, at => F64(at + 1)) }

fn unlabeled(orbitals: Size, ups: Size, downs: Size) -> Space {
  Space.new(Orbitals.unlabeled(orbitals), ups, downs)
}

const two_pairs = [4.0, 0.0, 0.0, -3.0]

test "a state's own densities aren't normalized" {
  found = Pair.within(unlabeled(2, 1, 1), two_pairs, two_pairs).densities()
  expect [up(0, 0), up(1, 1), up(0, 1)].map(hop => found.of(:single(hop))) == [16.0, 9.0, 0.0]
  expect found.of(:double(up(0, 1), down(0, 1))) == -12.0
  expect found.of(:double(down(0, 1), up(0, 1))) == -12.0
  expect found.one(0, 0) == 32.0 and found.one(1, 1) == 18.0
  expect found.two(0, 0, 0, 0) == 32.0 and found.two(1, 0, 1, 0) == -24.0
}

test "a move goes from the ket to the bra, and takes its sign" {
  found = Pair.within(unlabeled(4, 2, 0), [2.0, -1.0, 5.0, 3.0, 1.0, 7.0], counting(6)).densities()
  expect found.of(:single(up(0, 2))) == 23.0 and found.of(:single(up(2, 0))) == 12.0
  expect found.of(:double(up(0, 2), up(1, 3))) == 7.0
  expect found.of(:double(up(0, 3), up(1, 2))) == -7.0
  expect found.of(:double(up(0, 2), up(1, 1))) == -5.0
  expect found.of(:double(up(0, 1), up(1, 2))) == 0.0
  expect found.of(:single(down(0, 0))) == 0.0 and found.of(:single(up(0, 9))) == 0.0
  expect found.two(2, 0, 1, 1) == -5.0 and found.two(1, 0, 2, 1) == 5.0
}

test "between two labels, just the moves that turn one into the other have a density" {
  orbitals = Orbitals.labeled([0, 1, 0, 1])
  pair = Pair {
    bra_space: Space.new(orbitals, 2, 1, label: 1),
    bra: [3.0, 1.0, 4.0, 1.0, 5.0, 9.0, 2.0, 6.0, 5.0, 3.0, 5.0, 8.0],
    ket_space: Space.new(orbitals, 2, 1),
    ket: counting(12),
  }

  found = pair.densities()
  expect [up(0, 1), up(1, 0), down(0, 3), up(0, 2), up(0, 0)].map(hop => found.of(:single(hop)))
    == [60.0, 56.0, 4.0, 0.0, 0.0]
  expect found.of(:double(up(0, 2), down(1, 0))) == 35.0
  expect found.one(1, 0) == 75.0
  expect pair.singles() == found.singles
}

test "nearly full spins have densities for their stays" {
  found = Pair.within(unlabeled(7, 5, 6), counting(147), counting(147)).densities()
  expect found.of(:single(up(6, 6))) == 1_044_085.0 and found.of(:single(up(4, 5))) == 164_850.0
  expect found.of(:double(up(4, 5), up(6, 6))) == 164_514.0
  expect found.of(:double(up(0, 6), down(3, 3))) == 70_130.0
  expect List.filled_by(7, p => found.one(p, p)).sum() == 11_766_370.0
  expect List.filled_by(49, at => found.two(at / 7, at / 7, at % 7, at % 7)).sum() == 117_663_700.0
}

test "the highest of 64 orbitals has densities" {
  found = Pair.within(unlabeled(64, 1, 1), List.filled(4096, 1.0), counting(4096)).densities()
  expect found.of(:single(up(63, 0))) == 260_128.0
  expect found.of(:double(up(63, 0), down(0, 63))) == 4033.0
}

test "an orbital outside the space has 0, and a number that isn't from 0 to 63 panics" {
  sim.allow_panics(1)
  (number, expected): (Int, F64?) = each((2, some(0.0)), (63, some(0.0)), (64, none), (-1, none))
  density: F64? = tasks.isolated(() => {
    Pair.within(unlabeled(2, 1, 1), counting(4), counting(4)).densities().one(number, 0)
  }) catch _ {
    none
  }

  expect density == expected
}

fn Pair.expect_refusal(self, expected: DensityError, message: Str) {
  var refusals = List<DensityError>()
  _ = @singles() catch e { refusals.push(e) }
  _ = @densities() catch e { refusals.push(e) }
  expect refusals == [expected, expected]
  expect "{expected}" == message
}

fn with_bra(bra_space: Space, size: Size) -> Pair {
  Pair { bra_space, bra: counting(size), ket_space: unlabeled(2, 1, 1), ket: copy two_pairs[..] }
}

test "spaces that don't match, and vectors of the wrong size, are refused" {
  with_bra(unlabeled(2, 1, 1), 3).expect_refusal(
    :bra_size(SizeMismatch { expected: 4, given: 3 }),
    "the bra's space has 4 arrangements, but the bra has 3",
  )
  with_bra(unlabeled(2, 2, 0), 1).expect_refusal(
    :electron_counts(:up, CountMismatch { bra: 2, ket: 1 }),
    "the bra has 2 up electrons, but the ket has 1",
  )
  with_bra(unlabeled(2, 1, 0), 2).expect_refusal(
    :electron_counts(:down, CountMismatch { bra: 0, ket: 1 }),
    "the bra has 0 down electrons, but the ket has 1",
  )
  with_bra(unlabeled(3, 1, 1), 9).expect_refusal(
    :orbital_counts(CountMismatch { bra: 3, ket: 2 }),
    "the bra has 3 orbitals, but the ket has 2",
  )
  with_bra(Space.new(Orbitals.labeled([0, 1]), 1, 1), 2)
    .expect_refusal(:orbital_labels(1), "the bra and the ket give orbital 1 different labels")

  // An empty bra doesn't excuse the ket.
  empty = Space.new(Orbitals.unlabeled(2), 1, 1, label: 1)
  Pair { ..with_bra(empty, 0), ket: counting(5) }.expect_refusal(
    :ket_size(SizeMismatch { expected: 4, given: 5 }),
    "the ket's space has 4 arrangements, but the ket has 5",
  )
}

// Looks up each single, and each double in the form that an operator weighs it. If there are many
// orbitals, it leaves out the doubles that should have 0.
fn Pair.expect_plain_densities(self) {
  expected = plain_densities(@bra_space, @bra, @ket_space, @ket)
  (singles, found) = (@singles(), @densities())
  for move, density in expected { expect found.of(move) == density }
  orbital_count = @ket_space.ranking.orbitals.size
  for hop in all_hops(min(orbital_count + 1, 64)) {
    expect singles.of(hop) == (expected.get(:single(hop)) else 0.0)
    expect found.of(:single(hop)) == singles.of(hop)
  }

  if orbital_count > 10 { return }
  hops = all_hops(orbital_count + 1)
  for first in hops {
    for second in hops {
      move: Move = :double(first, second)
      if is_weighed_form(first, second) and not expected.has(move) { expect found.of(move) == 0.0 }
    }
  }
}

fn is_weighed_form(a: Hop, b: Hop) -> Bool {
  if a.spin != b.spin { return a.spin is :up }
  a.from < b.from and (a.to < b.to or a.is_stay() or b.is_stay())
}

test "if either space is empty, every density is 0" {
  (bra_label, ket_label): (Label, Label) = each((1, 0), (0, 1), (1, 1), (255, 0), (0, 255))
  Pair.scrambled(Space.new(Orbitals.unlabeled(2), 1, 1, ket_label), bra_label)
    .expect_plain_densities()
}

test "every pair of spaces of up to 5 orbitals has the plain version's densities" {
  labels: List<Label> = each([], [0], [0, 0, 0, 0, 0], [0, 1, 2, 3, 1], [1, 1, 1])
  (ups, downs) = (each(0..=labels.size), each(0..=labels.size))
  space = Space.new(Orbitals.labeled(labels), ups, downs, Label(each(0, 1, 3)))
  Pair.scrambled(space, Label(each(0..3))).expect_plain_densities()
}

// The two labels differ by what some hop changes.
fn drawn_pair(drawn: [Label; 6], ups: u8, downs: u8, from: u8, to: u8) -> Pair {
  labels = drawn.map(label => label & 0b1000_0011)
  space = space_of(labels, ups % 64, downs % 64)
  Pair.scrambled(space, space.label ^ labels[from % 6] ^ labels[to % 6])
}

test "any labels give the plain version's densities" (
  drawn: [Label; 6],
  ups: u8,
  downs: u8,
  from: u8,
  to: u8,
) {
  drawn_pair(drawn, ups, downs, from, to).expect_plain_densities()
}

test "each width of strip, and several batches, give the plain version's densities" {
  (labels, ups, downs): (List<Label>, Size, Size) = match each(0..7) {
    0 => (List.filled(9, Label(0)), 4, 3)
    1 => (List.filled(7, Label(0)), 2, 3)
    2 => ([0, 1, 0, 0, 1, 1, 0, 1, 0, 0], 3, 5)
    3 => (List.filled(15, Label(0)), 0, 7)
    4 => (List.filled(20, Label(0)), 4, 1)
    5 => (List.filled(20, Label(0)), 1, 4)
    else => (List.filled_by(64, orbital => Label(orbital * 37 % 256)), 63, 2)
  }

  space = space_of(labels, (u64(1) << ups) - 1, (u64(1) << downs) - 1)
  var pair = Pair.scrambled(space, space.label ^ labels[1])
  pair.ket = thin_vector(pair.ket.size)
  pair.expect_plain_densities()
}

test "a double in any form has the density that making it in that form gives" {
  labels: [Label; 4] = each([0, 0, 0, 0], [0, 1, 0, 2])
  space = Space.new(Orbitals.labeled(labels), each(0..=4), each(1, 2, 3))
  pair = Pair.scrambled(space, labels[1])
  (bra, ket) = (amplitudes_of(pair.bra_space, pair.bra), amplitudes_of(space, pair.ket))
  (found, hops) = (pair.densities(), all_hops(5))
  for first in hops {
    for second in hops {
      move: Move = :double(first, second)
      expect found.of(move) == plain_density(bra, ket, move)
    }
  }
}

test "a move that can't be made has exactly 0, even if no amplitude is a number" {
  space = unlabeled(5, each(0, 1, 2, 4, 5), each(0, 2, 5))
  (ones, spoiled) = (List.filled(space.size, 1.0), List.filled(space.size, 0.0 / 0.0))
  (starts, found) =
    (amplitudes_of(space, ones).keys(), Pair.within(space, spoiled, spoiled).densities())
  hops = all_hops(5)
  for first in hops {
    for move in [Move.single(first)] + hops.map(second => Move.double(first, second)) {
      can_be_made = starts.any(start => start.after(move) is not none)
      expect if can_be_made { found.of(move).is_nan() } else { found.of(move).bits() == 0 }
    }
  }
}

test "a bra's product with an applied operator is the sum of weight times density" (
  drawn: [Label; 7],
  ups: u8,
  downs: u8,
  seed: u64,
) {
  space = space_of(drawn.map(label => label & 0b101), ups % 128, downs % 128)
  pair = Pair.scrambled(space, space.label)
  found = pair.densities()
  var total = 0.0, applied = List.filled(space.size, 0.0)
  weighted = Operator.with_stays(space, move => {
    total += scrambled_weight(move, seed) * found.of(move)
    scrambled_weight(move, seed)
  })

  weighted.apply(pair.ket, edit applied)
  expect math.dot(pair.bra, applied) == total
}

test "leaving out the labels changes no density" (
  drawn: [Label; 6],
  ups: u8,
  downs: u8,
  from: u8,
  to: u8,
) {
  pair = drawn_pair(drawn, ups, downs, from, to)
  (whole, bra) = without_labels(pair.bra_space, pair.bra)
  (_, ket) = without_labels(pair.ket_space, pair.ket)
  (found, expected, hops) =
    (pair.densities(), Pair.within(whole, bra, ket).densities(), all_hops(6))
  expect found.singles == expected.singles
  for first in hops {
    for second in hops {
      expect found.of(:double(first, second)) == expected.of(:double(first, second))
    }
  }
}

// Eight orbitals have a bit of the label each, so the label says whether they're full or empty.
test "a ket with far fewer words than the bra gives the plain version's densities, and so does the reverse" {
  labels = List.filled_by(44, orbital => Label(if orbital < 8 { 1 << orbital } else { 0 }))
  (few, many) = (Label(0b1111), Label(0b0011))
  (ket_label, bra_label) = each((few, many), (many, few))
  (ups, downs) = each((4, 1), (1, 4))
  var pair = Pair.scrambled(Space.new(Orbitals.labeled(labels), ups, downs, ket_label), bra_label)
  pair.ket = thin_vector(pair.ket.size)
  pair.expect_plain_densities()
}

test "the sums over spin are what the textbook's operators give, whichever orbitals are equal" {
  labels: [Label; 4] = each([0, 0, 0, 0], [0, 1, 0, 2])
  space = Space.new(Orbitals.labeled(labels), each(0..=4), each(0, 2, 3))
  pair = Pair.scrambled(space, labels[1])
  (bra, ket) = (amplitudes_of(pair.bra_space, pair.bra), amplitudes_of(space, pair.ket))
  found = pair.densities()
  for at in 0..5.pow(4) {
    (p, q, r, s) = (at % 5, at / 5 % 5, at / 25 % 5, at / 125)
    var one = 0.0, two = 0.0
    for first in [0, 64] {
      one += plain_element(bra, ket, [first + q], [first + p])
      for second in [0, 64] {
        two += plain_element(bra, ket, [first + q, second + s], [second + r, first + p])
      }
    }

    expect found.one(p, q) == one and found.two(p, q, r, s) == two
  }
}
