// Spaces, vectors and weights for the tests to try.
import random
import ./moves { Arrangement, Hop, Move }
import ./plain
import ./plain_density { amplitudes_of }
import ./space { Space }
import ./symmetry { Label, Orbitals }

// The space that has this arrangement.
pub fn space_of(labels: [Label], up: u64, down: u64) -> Space {
  label = plain.label_of(labels, Arrangement { up, down })
  Space.new(Orbitals.labeled(labels), up.count_ones(), down.count_ones(), label)
}

// The same state in unlabeled orbitals, with 0 for the other arrangements.
pub fn without_labels(space: Space, vector: [F64]) -> (Space, List<F64>) {
  whole = Space.new(Orbitals.unlabeled(space.ranking.orbitals.size), space.up, space.down)
  amplitudes = amplitudes_of(space, vector)
  var padded = List<F64>()
  whole.each((_, arrangement) => padded.push(amplitudes.get(arrangement) else 0.0))
  (whole, padded)
}

// Each hop and stay among the first `count` orbitals.
pub fn all_hops(count: Size) -> List<Hop> {
  var hops = List<Hop>()
  for from in 0..count {
    for to in 0..count { hops.extend([plain.up(from, to), plain.down(from, to)]) }
  }

  hops
}

// Weights and amplitudes are small whole numbers, so sums are exact in any order. A move and its
// reverse get unrelated weights, and so do two ways of writing one move.
pub fn scrambled_weight(move: Move, seed: u64) -> F64 {
  var hash = seed
  for hop in plain.hops_of(move) {
    hash = (hash +% u64(1 + Int(hop.spin) + 2 * hop.from + 128 * hop.to)) *% 0x9e37_79b9_7f4a_7c15
    hash ^= hash >> 32
  }

  F64(Int(hash % 201) - 100)
}

// It has either sign, a size from 0.5 to 1, and digits all the way down.
pub fn fractional_weight(move: Move, seed: u64) -> F64 {
  whole = scrambled_weight(move, seed)
  (0.75 + 0.25 * (whole + 0.1).sin()) * if whole < 0.0 { -1.0 } else { 1.0 }
}

// About this many of every 256 moves are picked.
pub fn is_picked(move: Move, share: u8, seed: u64) -> Bool {
  (scrambled_weight(move, seed) + 100.0) / 201.0 < F64(share) / 256.0
}

pub fn scrambled_vector(size: Size) -> List<F64> {
  var rng = random.new(size)
  List.filled_by(size, _ => F64(rng.below(2001) - 1000))
}

// The plain versions are slow, and skip zeros. So this has just a dozen other amplitudes, which are
// spread from its first item to its last.
pub fn thin_vector(size: Size) -> List<F64> {
  var vector = List.filled(size, 0.0)
  for step in 0..12 { vector[(size - 1) * step / 11] = F64(step + 1) }
  vector
}

// A vector that's 0 except at these arrangements.
pub fn vector_of(space: Space, items: [(Arrangement, F64)]) -> List<F64> {
  var vector = List.filled(space.size, 0.0)
  for (arrangement, item) in items {
    vector[space.index_of(arrangement) else panic("it's in the space")] = item
  }

  vector
}
