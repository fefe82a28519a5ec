// Moves that are given by spin-orbital numbers, and made by pairing those into hops.
part of moves

// Number 2p is the up slot of orbital p, and 2p + 1 is its down slot. `:single(i, a)` empties i and
// fills a. `:double(i, j, a, b)` empties i and j, and fills a and b. Neither pair need be sorted.
pub type Excitation = single(Int, Int) | double(Int, Int, Int, Int)

// Makes a move from its numbers. The sign is that of c†(a) c(i), or of c†(a) c†(b) c(j) c(i), with
// all the up slots before all the down slots, and not in the order of the numbers.
//
// Returns none if a slot to be emptied is empty or one to be filled is occupied, if a number
// appears twice or is outside 0 to 127, or if a spin's electron count would change.
pub fn Arrangement.after_excitation(self, excitation: Excitation) -> Outcome? {
  claim never allocates
  claim never panics

  match excitation {
    :single(i, a) => @after(:single(try hop_between(i, a)))
    :double(i, j, a, b) => {
      if hop_between(i, a) is some(first) { return @after(:double(first, try hop_between(j, b))) }

      // The spins may pair up the other way. Exchanging a and b flips the sign.
      exchanged = try @after(:double(try hop_between(i, b), try hop_between(j, a)))
      Outcome { ..exchanged, sign: exchanged.sign.times(:minus) }
    }
  }
}

// Returns none unless the numbers name two different slots of one spin.
fn hop_between(from: Int, to: Int) -> Hop? {
  if from == to or from.floor_mod(2) != to.floor_mod(2) { return none }
  Hop {
    spin: if from.floor_mod(2) == 0 { :up } else { :down },
    from: try Orbital.of(from.floor_div(2)),
    to: try Orbital.of(to.floor_div(2)),
  }
}
