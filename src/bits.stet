// The electrons of one spin as the bits of a word, and the masks that work on them.

part proofs/bits

pub const max_orbitals = 64

pub type Orbital = Int where 0 <= it < max_orbitals

// A number of orbitals, or of electrons of one spin.
pub type Count = Int where 0 <= it <= max_orbitals

// A set of orbitals, in which orbital 0 is the lowest bit.
pub type Word = u64

pub inline fn only(orbital: Orbital) -> Word { u64(1) << orbital }

pub inline fn has(word: Word, orbital: Orbital) -> Bool {
  claim result == has_bit(word, orbital)

  word & only(orbital) != 0
}

pub inline fn below(end: Count) -> Word {
  claim every orbital in 0..64 { has_bit(result, orbital) == (orbital < end) } by bits

  if end == max_orbitals { u64.max_value() } else { only(end) - 1 }
}

pub inline fn above(orbital: Orbital) -> Word { ~u64(1) <<% orbital }

pub inline fn count_below(word: Word, orbital: Orbital) -> Count {
  (word & (only(orbital) - 1)).count_ones()
}

// Neither end is included, and they may come in either order.
pub inline fn between(a: Orbital, b: Orbital) -> Word {
  claim every orbital in 0..64 { has_bit(result, orbital) == is_between(orbital, a, b) } by bits

  ((only(a) - 1) ^ (only(b) - 1)) & ~(only(a) | only(b))
}

// Whether there's an electron in `from` that can go to `to`, or stay if they're the same.
pub inline fn can_move(word: Word, from: Orbital, to: Orbital) -> Bool {
  has(word, from) and (from == to or not has(word, to))
}

pub inline fn moved(word: Word, from: Orbital, to: Orbital) -> Word {
  claim every orbital in 0..64 {
    has_bit(result, orbital) == (has_bit(word, orbital) != ((orbital == from) != (orbital == to)))
  } by bits

  claim if can_move(word, from, to) { result.count_ones() == word.count_ones() } by {
    moving_keeps_the_count(word, from, to)
  }

  word ^ only(from) ^ only(to)
}

// Whether an electron passes an odd number of others on its way between two orbitals.
pub inline fn passes_odd(word: Word, from: Orbital, to: Orbital) -> Bool {
  (word & between(from, to)).count_ones() & 1 == 1
}

// Iterates over a word's orbitals, from the lowest up.
pub type Ascending { pub readonly word: ProofOnly<Word>, remaining: Word }
  claim is_top_of(@word, @remaining)

pub inline fn ascending(word: Word) -> Ascending {
  claim result.word == word and has_none(word, 0, result.upcoming())

  Ascending { word: proof_only(word), remaining: word }
}

pub Ascending is Iterator {
  inline fn next(edit self) -> Orbital? {
    claim @word == old @word
    claim if result is some(orbital) {
      orbital == (old self).upcoming()
        and has_bit(@word, orbital)
        and orbital < @upcoming()
        and has_none(@word, orbital + 1, @upcoming())
    } else {
      (old self).upcoming() == max_orbitals and @upcoming() == max_orbitals
    }

    if @remaining == 0 { return none }
    proof the_next_orbital_follows(@word, @remaining)
    orbital = @remaining.trailing_zeros()
    @remaining &= @remaining - 1
    orbital
  }
}

// The orbital that comes next, or 64 after the last.
pub spec fn Ascending.upcoming(self) -> Count { @remaining.trailing_zeros() }

pub inline fn each_orbital<E>(word: Word, visit: fn(Orbital) fails E) fails E {
  for orbital in ascending(word) { visit(orbital) }
}

// Visits the words that have `count` of the orbitals below `end`, in order.
pub inline fn each_word<E>(end: Count, count: Count, visit: fn(Word) fails E) fails E {
  require count <= end

  var word = below(count)
  last = below(end) & ~below(end - count)
  loop {
    visit(word)
    if word == last { return }

    // The top of the lowest run of ones moves up, and the rest of that run drops to the bottom.
    carried = word + only(word.trailing_zeros())
    word = carried | (((word ^ carried) >> word.trailing_zeros()) >> 2)
  }
}

pub spec fn is_between(orbital: Int, a: Int, b: Int) -> Bool { a < orbital < b or b < orbital < a }

pub spec fn has_none(word: Word, start: Int, end: Int) -> Bool {
  every at in 0..64 { not (start <= at < end and has_bit(word, at)) }
}
