import ./plain { down, up }

const start = Arrangement { up: 0b00111, down: 0b00011 }

fn outcome(up_word: Word, down_word: Word, sign: Sign) -> Outcome {
  Outcome { arrangement: Arrangement { up: up_word, down: down_word }, sign }
}

test "the sign flips for each electron of the same spin that's passed" {
  expect start.after(:single(up(2, 3))) == outcome(0b01011, 0b00011, :plus)
  expect start.after(:single(up(1, 3))) == outcome(0b01101, 0b00011, :minus)
  expect start.after(:single(up(0, 3))) == outcome(0b01110, 0b00011, :plus)
  expect start.after(:single(down(1, 4))) == outcome(0b00111, 0b10001, :plus)
  expect Sign.plus.factor() == 1.0 and Sign.minus.factor() == -1.0
}

test "a double's second electron passes the first where it landed" {
  expect start.after(:double(up(1, 3), up(2, 4))) == outcome(0b11001, 0b00011, :plus)
  expect start.after(:double(up(2, 3), up(1, 4))) == outcome(0b11001, 0b00011, :minus)
}

test "a hop can cross the whole word" {
  crowded = Arrangement { up: 0x7fff_ffff_ffff_fffd, down: 0 }
  expect crowded.after(:single(up(0, 63))) == outcome(0xffff_ffff_ffff_fffc, 0, :minus)
}

test "a stay needs its electron, and changes nothing" {
  expect start.after(:single(up(2, 2))) == Outcome { arrangement: start, sign: :plus }
  expect start.after(:single(down(2, 2))) is none
  expect start.after(:double(up(1, 3), up(2, 2))) == start.after(:single(up(1, 3)))
}

test "a move that can't be made leads nowhere" {
  expect start.after(:single(up(3, 4))) is none
  expect start.after(:single(up(0, 1))) is none
  expect start.after(:double(up(0, 3), each(up(0, 4), up(1, 3), up(3, 4), up(1, 0), up(0, 0))))
    is none
}

test "any move does what the plain version's does" (before: Arrangement, move: Move) {
  expect before.after(move) == plain.after(before, move)
}

// Most random moves can't be made, so this one clears the way first.
test "a possible move does what the plain version's does" (others: Arrangement, move: Move) {
  var slots = plain.slots_of(others)
  for hop in plain.hops_of(move) {
    first = if hop.spin is :up { 0 } else { 64 }
    slots.retain(slot => slot != first + hop.to)
    _ = slots.push_unique(first + hop.from)
  }

  before = plain.arrangement_of(slots)
  expect before.after(move) == plain.after(before, move)
}
