import ./plain

const start = Arrangement { up: 0b11, down: 0b11 }

fn occupying(up: [Int], down: [Int]) -> Arrangement {
  plain.arrangement_of(up + down.map(orbital => 64 + orbital))
}

fn outcome(up: [Int], down: [Int], sign: Sign) -> Outcome {
  Outcome { arrangement: occupying(up, down), sign }
}

test "a single empties one numbered slot and fills another" {
  expect start.after_excitation(:single(0, 4)) == outcome([1, 2], [0, 1], :minus)
  expect start.after_excitation(:single(2, 4)) == outcome([0, 2], [0, 1], :plus)
  expect start.after_excitation(:single(1, 7)) == outcome([0, 1], [1, 3], :minus)
}

test "exchanging either pair of numbers flips the sign" {
  expect start.after_excitation(:double(0, 2, 4, 6)) == outcome([2, 3], [0, 1], :plus)
  expect start.after_excitation(:double(0, 2, 6, 4)) == outcome([2, 3], [0, 1], :minus)
  expect start.after_excitation(:double(2, 0, 6, 4)) == outcome([2, 3], [0, 1], :plus)
}

test "the numbers of the two spins can come in either order" {
  expect start.after_excitation(:double(0, 3, 4, 5)) == outcome([1, 2], [0, 2], :minus)
  expect start.after_excitation(:double(3, 0, 5, 4)) == outcome([1, 2], [0, 2], :minus)
  expect start.after_excitation(:double(1, 2, 4, 5)) == outcome([0, 2], [1, 2], :plus)
  expect start.after_excitation(:double(1, 2, 5, 4)) == outcome([0, 2], [1, 2], :minus)
  expect occupying([0, 2], [1, 2]).after_excitation(:double(4, 5, 1, 2))
    == Outcome { arrangement: start, sign: :plus }
}

test "the sign follows the package's order of slots, and not that of the numbers" {
  expect occupying([0], [0, 1, 2]).after_excitation(:single(0, 6)) == outcome([3], [0, 1, 2], :plus)
}

test "the numbers reach the last orbital" {
  before = occupying([0, 5], [1, 2, 63])
  expect before.after_excitation(:single(127, 1)) == outcome([0, 5], [0, 1, 2], :plus)
  expect before.after_excitation(:double(0, 127, 126, 1)) == outcome([5, 63], [0, 1, 2], :minus)
}

test "numbers that need a missing electron or a taken slot have no answer" {
  expect start.after_excitation(each(:single(4, 6), :single(0, 2))) is none
}

test "a number that appears twice has no answer" {
  expect start.after_excitation(:single(0, 0)) is none
  expect start.after_excitation(:double(0, 0, 4, 6)) is none
  expect start.after_excitation(:double(0, 2, 4, 4)) is none
  expect start.after_excitation(:double(0, 2, 2, 4)) is none
}

test "a number outside 0 to 127 has no answer" {
  bad = each(Int.min_value(), -2, -1, 128, 129, 132, 256, 260, Int.max_value())
  expect start.after_excitation(each(:single(each(0, 1), bad), :single(bad, each(4, 5)))) is none

  var numbers = [0, 1, 4, 5]
  numbers[each(0..4)] = bad
  expect start.after_excitation(:double(numbers[0], numbers[1], numbers[2], numbers[3])) is none
}

test "numbers that would change a spin's electron count have no answer" {
  expect start.after_excitation(each(:single(0, 5), :single(1, 4))) is none
  expect start.after_excitation(:double(0, 2, 4, 5)) is none
  expect start.after_excitation(:double(0, 1, 4, 6)) is none
  expect start.after_excitation(:double(0, 2, 5, 7)) is none
}

test "all numbers in four orbitals do what the plain version's do" (up: u8, down: u8) {
  before = Arrangement { up: up % 16, down: down % 16 }
  for i in -1..8 {
    for a in -1..8 {
      expect before.after_excitation(:single(i, a)) == plain.after_numbers(before, [i], [a])
      for j in -1..8 {
        for b in -1..8 {
          expect before.after_excitation(:double(i, j, a, b))
            == plain.after_numbers(before, [i, j], [a, b])
        }
      }
    }
  }
}

type Number = Int where 0 <= it < 128

// Most random moves can't be made, so this clears the way for one.
fn ready_for(others: Arrangement, emptied: [Int], filled: [Int]) -> Arrangement {
  var slots = plain.slots_of(others)
  for number in filled { slots.retain(slot => slot != plain.numbered_slot(number)) }
  for number in emptied { _ = slots.push_unique(plain.numbered_slot(number)) }
  plain.arrangement_of(slots)
}

test "numbers in 64 orbitals do what the plain version's do" (
  others: Arrangement,
  i: Number,
  j: Number,
  a: Number,
  b: Number,
) {
  before = ready_for(others, [i, j], [a, b])
  expect before.after_excitation(:single(i, a)) == plain.after_numbers(before, [i], [a])
  expect before.after_excitation(:double(i, j, a, b)) == plain.after_numbers(before, [i, j], [a, b])
}
