import math
import ./plain { down, up }
import ./plain_density { amplitudes_of, plain_density }
import ./samples { scrambled_vector, space_of, without_labels }
import ./symmetry { Orbitals }

fn two_in_two() -> Space { Space.new(Orbitals.unlabeled(2), 1, 1) }

test "a singlet has 0, a triplet has 2, and an even mixture has 1" {
  expect spin_squared(two_in_two(), [4.0, 0.0, 0.0, -3.0]) == 0.0
  expect spin_squared(two_in_two(), [0.0, 1.0, 1.0, 0.0]) == 0.0
  expect spin_squared(two_in_two(), [0.0, 1.0, -1.0, 0.0]) == 2.0
  expect spin_squared(two_in_two(), [0.0, 5.0, 0.0, 0.0]) == 1.0
}

test "three electrons of one spin are a quartet" {
  (ups, downs) = each((0, 3), (3, 0))
  expect spin_squared(Space.new(Orbitals.unlabeled(3), ups, downs), [2.0]) == 3.75
}

test "a vector of the wrong size, or with only zeros, is refused" {
  expect spin_squared(two_in_two(), [0.0, 0.0, -0.0, 0.0]) fails :all_zero
  expect spin_squared(two_in_two(), [1.0]) fails :wrong_size(SizeMismatch { expected: 4, given: 1 })
  expect spin_squared(Space.new(Orbitals.unlabeled(2), 1, 1, label: 1), []) fails :all_zero
}

test "the spin is the same however large or small the amplitudes are" {
  size = each(5e-324, 1e-200, 1e200, F64.max_value())
  expect spin_squared(two_in_two(), [0.0, size, -size, 0.0]) == 2.0
}

// This is the textbook's sum over the moves in which an up and a down electron change places.
fn plain_spin(space: Space, vector: [F64]) -> F64 {
  (amplitudes, count) = (amplitudes_of(space, vector), space.ranking.orbitals.size)
  var exchanged = 0.0
  for p in 0..count {
    for q in 0..count {
      exchanged += plain_density(amplitudes, amplitudes, :double(up(p, q), down(q, p)))
    }
  }

  projection = F64(space.up - space.down) / 2.0
  projection * (projection + 1.0) + F64(space.down) - exchanged / math.dot(vector, vector)
}

fn expect_plain_spin(space: Space) {
  vector = scrambled_vector(space.size)
  expect (spin_squared(space, vector) - plain_spin(space, vector)).abs() < 1e-13
}

test "every filling of 5 orbitals has the plain version's spin" {
  expect_plain_spin(Space.new(Orbitals.unlabeled(5), each(0..=5), each(0..=5)))
}

test "any labels give the plain version's spin, and so does leaving them out" (
  drawn: [Label; 6],
  ups: u8,
  downs: u8,
) {
  space = space_of(drawn.map(label => label & 0b1011), ups % 64, downs % 64)
  expect_plain_spin(space)
  vector = scrambled_vector(space.size)
  (whole, padded) = without_labels(space, vector)
  expect (spin_squared(space, vector) - spin_squared(whole, padded)).abs() < 1e-13
}

test "the highest orbital's electrons can be flipped" {
  labels = List.filled_by(64, orbital => Label(orbital % 32))
  (low, high) = (u64(1) << 31, u64(1) << 63)
  expect_plain_spin(
    if each(false, true) { space_of(labels, ~low, ~high) } else { space_of(labels, low, high) }
  )
}
