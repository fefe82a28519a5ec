import ./plain { down, up }
import ./plain_density { all_hops, plain_densities, space_of }
import ./plain_operator { scrambled_vector }
import ./symmetry { Label, Orbitals }

// A bra and a ket.
data Pair { bra_space: Space, bra: List<F64>, ket_space: Space, ket: List<F64> }

fn Pair.within(space: Space, bra: [F64], ket: [F64]) -> Pair {
  Pair { bra_space: space, bra: copy bra, ket_space: space, ket: copy ket }
}

// The amplitudes are whole numbers, so sums are exact in any order.
fn Pair.scrambled(ket_space: Space, bra_label: Label) -> Pair {
  bra_space = Space.new(ket_space.ranking.orbitals, ket_space.up, ket_space.down, bra_label)
  bra = scrambled_vector(bra_space.size + 1)[1..]
  Pair { bra_space, bra: copy bra, ket_space, ket: scrambled_vector(ket_space.size) }
}

fn Pair.singles(self) -> SingleDensities { SingleDensities.new(@bra_space, @bra, @ket_space, @ket) }

fn counting(size: Size) -> List<F64> { List.filled_by(size, at => F64(at + 1)) }

fn unlabeled(orbitals: Size, ups: Size, downs: Size) -> Space {
  Space.new(Orbitals.unlabeled(orbitals), ups, downs)
}

const two_pairs = [4.0, 0.0, 0.0, -3.0]

test "a state's own densities aren't normalized" {
  found = Pair.within(unlabeled(2, 1, 1), two_pairs, two_pairs).singles()
  expect [up(0, 0), up(1, 1), up(0, 1)].map(hop => found.of(hop)) == [16.0, 9.0, 0.0]
  expect found.one(0, 0) == 32.0 and found.one(1, 1) == 18.0
}

test "a move goes from the ket to the bra, and takes its sign" {
  found = Pair.within(unlabeled(4, 2, 0), [2.0, -1.0, 5.0, 3.0, 1.0, 7.0], counting(6)).singles()
  expect found.of(up(0, 2)) == 23.0 and found.of(up(2, 0)) == 12.0
  expect found.of(down(0, 0)) == 0.0 and found.of(up(0, 9)) == 0.0
}

test "between two labels, just the moves that turn one into the other have a density" {
  orbitals = Orbitals.labeled([0, 1, 0, 1])
  pair = Pair {
    bra_space: Space.new(orbitals, 2, 1, label: 1),
    bra: [3.0, 1.0, 4.0, 1.0, 5.0, 9.0, 2.0, 6.0, 5.0, 3.0, 5.0, 8.0],
    ket_space: Space.new(orbitals, 2, 1),
    ket: counting(12),
  }

  found = pair.singles()
  expect [up(0, 1), up(1, 0), down(0, 3), up(0, 2), up(0, 0)].map(hop => found.of(hop))
    == [60.0, 56.0, 4.0, 0.0, 0.0]
  expect found.one(1, 0) == 75.0
}

test "nearly full spins have densities for their stays" {
  found = Pair.within(unlabeled(7, 5, 6), counting(147), counting(147)).singles()
  expect found.of(up(6, 6)) == 1_044_085.0 and found.of(up(4, 5)) == 164_850.0
  expect List.filled_by(7, p => found.one(p, p)).sum() == 11_766_370.0
}

test "the highest of 64 orbitals has densities" {
  found = Pair.within(unlabeled(64, 1, 1), List.filled(4096, 1.0), counting(4096)).singles()
  expect found.of(up(63, 0)) == 260_128.0
}

fn Pair.expect_refusal(self, expected: DensityError, message: Str) {
  var refusals = List<DensityError>()
  _ = @singles() catch e { refusals.push(e) }
  expect refusals == [expected]
  expect "{expected}" == message
}

fn with_bra(bra_space: Space, size: Size) -> Pair {
  Pair { bra_space, bra: counting(size), ket_space: unlabeled(2, 1, 1), ket: copy two_pairs[..] }
}

test "spaces that don't match, and vectors of the wrong size, are refused" {
  with_bra(unlabeled(2, 1, 1), 3).expect_refusal(
    :bra_size(SizeMismatch { expected: 4, given: 3 }),
    "the bra's space has 4 arrangements, but the bra has 3",
  )
  with_bra(unlabeled(2, 2, 0), 1).expect_refusal(
    :electron_counts(:up, CountMismatch { bra: 2, ket: 1 }),
    "the bra has 2 up electrons, but the ket has 1",
  )
  with_bra(unlabeled(2, 1, 0), 2).expect_refusal(
    :electron_counts(:down, CountMismatch { bra: 0, ket: 1 }),
    "the bra has 0 down electrons, but the ket has 1",
  )
  with_bra(unlabeled(3, 1, 1), 9).expect_refusal(
    :orbital_counts(CountMismatch { bra: 3, ket: 2 }),
    "the bra has 3 orbitals, but the ket has 2",
  )
  with_bra(Space.new(Orbitals.labeled([0, 1]), 1, 1), 2)
    .expect_refusal(:orbital_labels(1), "the bra and the ket give orbital 1 different labels")

  // An empty bra doesn't excuse the ket.
  empty = Space.new(Orbitals.unlabeled(2), 1, 1, label: 1)
  Pair { ..with_bra(empty, 0), ket: counting(5) }.expect_refusal(
    :ket_size(SizeMismatch { expected: 4, given: 5 }),
    "the ket's space has 4 arrangements, but the ket has 5",
  )
}

// Looks up each move, including those that name the first orbital outside the space.
fn Pair.expect_plain_densities(self) {
  expected = plain_densities(@bra_space, @bra, @ket_space, @ket)
  singles = @singles()
  for hop in all_hops(min(@ket_space.ranking.orbitals.size + 1, 64)) {
    expect singles.of(hop) == (expected.get(:single(hop)) else 0.0)
  }
}

test "if either space is empty, every density is 0" {
  (bra_label, ket_label): (Label, Label) = each((1, 0), (0, 1), (1, 1), (255, 0), (0, 255))
  Pair.scrambled(Space.new(Orbitals.unlabeled(2), 1, 1, ket_label), bra_label)
    .expect_plain_densities()
}

test "every pair of spaces of up to 5 orbitals has the plain version's densities" {
  labels: List<Label> = each([], [0], [0, 0, 0, 0, 0], [0, 1, 2, 3, 1], [1, 1, 1])
  (ups, downs) = (each(0..=labels.size), each(0..=labels.size))
  space = Space.new(Orbitals.labeled(labels), ups, downs, Label(each(0, 1, 3)))
  Pair.scrambled(space, Label(each(0..3))).expect_plain_densities()
}

// The two labels differ by what some hop changes.
fn drawn_pair(drawn: [Label; 6], ups: u8, downs: u8, from: u8, to: u8) -> Pair {
  labels = drawn.map(label => label & 0b1000_0011)
  space = space_of(labels, ups % 64, downs % 64)
  Pair.scrambled(space, space.label ^ labels[from % 6] ^ labels[to % 6])
}

test "any labels give the plain version's densities" (
  drawn: [Label; 6],
  ups: u8,
  downs: u8,
  from: u8,
  to: u8,
) {
  drawn_pair(drawn, ups, downs, from, to).expect_plain_densities()
}

// The plain version is slow, so only a dozen of the ket's amplitudes aren't zero.
test "each width of strip, and several batches, give the plain version's densities" {
  (labels, ups, downs): (List<Label>, Size, Size) = match each(0..7) {
    0 => (List.filled(9, Label(0)), 4, 3)
    1 => (List.filled(7, Label(0)), 2, 3)
    2 => ([0, 1, 0, 0, 1, 1, 0, 1, 0, 0], 3, 5)
    3 => (List.filled(15, Label(0)), 0, 7)
    4 => (List.filled(20, Label(0)), 4, 1)
    5 => (List.filled(20, Label(0)), 1, 4)
    else => (List.filled_by(64, orbital => Label(orbital * 37 % 256)), 63, 2)
  }

  space = space_of(labels, (u64(1) << ups) - 1, (u64(1) << downs) - 1)
  var pair = Pair.scrambled(space, space.label ^ labels[1])
  pair.ket.fill(0.0)
  for step in 0..12 { pair.ket[(space.size - 1) * step / 11] = F64(step + 1) }
  pair.expect_plain_densities()
}
