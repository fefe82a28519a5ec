part of bits

pub proof fn flipping_changes_the_count(word: Word, orbital: Orbital) {
  claim (word ^ only(orbital)).count_ones()
    == word.count_ones() + if has(word, orbital) { -1 } else { 1 } by bits
}

proof fn moving_keeps_the_count(word: Word, from: Orbital, to: Orbital) {
  require can_move(word, from, to)
  claim (word ^ only(from) ^ only(to)).count_ones() == word.count_ones()

  flipping_changes_the_count(word, from)             // This takes one away.
  flipping_changes_the_count(word ^ only(from), to)  // This puts back the one that was taken.
  prove not has(word ^ only(from), to) by bits
}

// Whether `top` has all of a word's orbitals from its own lowest one up, and no others.
spec fn is_top_of(word: Word, top: Word) -> Bool {
  opaque

  top == word & ~below(top.trailing_zeros())
}

proof fn the_next_orbital_follows(word: Word, top: Word) {
  require is_top_of(word, top), top != 0

  spec rest = top & (top - 1)
  spec lowest = top.trailing_zeros()
  claim is_top_of(word, rest) and has_bit(word, lowest) and lowest < rest.trailing_zeros()
  claim every at in 0..64 {
    not (lowest < at < rest.trailing_zeros() and has_bit(word, at))
  }

  prove top == word & ~below(lowest)
  prove rest == word & ~below(rest.trailing_zeros()) by bits
  prove has_bit(word, lowest) and lowest < rest.trailing_zeros() by bits
  prove every at in 0..64 {
    not (lowest < at < rest.trailing_zeros() and has_bit(word, at))
  } by bits
}

pub proof fn ones_are_counted(word: Word, end: Count) {
  claim (word & below(end)).count_ones() == range_list(0, end).count(at => has_bit(word, at))

  if end > 0 {
    ones_are_counted(word, end - 1)
    prove (word & below(end)).count_ones()
      == (word & below(end - 1)).count_ones() + Int(has_bit(word, end - 1)) by bits
  }
}

pub proof fn passing_counts_the_occupied(word: Word, from: Orbital, to: Orbital) {
  claim passes_odd(word, from, to)
    == (range_list(0, 64).count(at => has_bit(word, at) and is_between(at, from, to)) % 2 == 1)

  passed = word & between(from, to)

  ones_are_counted(passed, 64)
  prove passed & below(64) == passed by bits
  count_same(
    range_list(0, 64),
    at => has_bit(passed, at),
    at => has_bit(word, at) and is_between(at, from, to),
  )
}

pub proof fn passing_has_no_direction(word: Word, a: Orbital, b: Orbital) {
  claim passes_odd(word, a, b) == passes_odd(word, b, a)

  prove between(a, b) == between(b, a) by bits
}

proof fn flipping_changes_the_parity(word: Word, orbital: Orbital, mask: Word) {
  claim (((word ^ only(orbital)) & mask).count_ones() & 1 == 1)
    == (((word & mask).count_ones() & 1 == 1) != has_bit(mask, orbital)) by bits
}

// One hop flips the sign of another, from `a` to `b`, if just one of its ends is between those two.
pub proof fn crossing_flips_the_sign(
  word: Word,
  from: Orbital,
  to: Orbital,
  a: Orbital,
  b: Orbital,
) {
  claim passes_odd(moved(word, from, to), a, b)
    == (passes_odd(word, a, b) != (is_between(from, a, b) != is_between(to, a, b)))

  flipping_changes_the_parity(word, from, between(a, b))
  flipping_changes_the_parity(word ^ only(from), to, between(a, b))
}

pub proof fn flipping_changes_the_count_below(word: Word, orbital: Orbital, end: Orbital) {
  claim (count_below(word ^ only(orbital), end) % 2 != count_below(word, end) % 2)
    == (orbital < end)

  flipping_changes_the_parity(word, orbital, below(end))
}

pub proof fn passing_is_counting_below_both_ends(word: Word, a: Orbital, b: Orbital) {
  require a != b
  claim passes_odd(word, a, b)
    == ((count_below(word, a) + count_below(word, b) + Int(has(word, min(a, b)))) % 2 == 1) by bits
}
