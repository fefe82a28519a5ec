// The plain version of an operator, and numbers to try it on.
import random
import ./moves { Arrangement, Move }
import ./plain
import ./space { Space }

// Weights and amplitudes are small whole numbers, so sums are exact in any order. A move and its
// reverse get unrelated weights, and so do two ways of writing one move.
pub fn scrambled_weight(move: Move, seed: u64) -> F64 {
  var hash = seed
  for hop in plain.hops_of(move) {
    hash = (hash +% u64(1 + Int(hop.spin) + 2 * hop.from + 128 * hop.to)) *% 0x9e37_79b9_7f4a_7c15
    hash ^= hash >> 32
  }

  F64(Int(hash % 201) - 100)
}

pub fn scrambled_vector(size: Size) -> List<F64> {
  var rng = random.new(size)
  List.filled_by(size, _ => F64(rng.below(2001) - 1000))
}

// Sends each amplitude along each of the plain version's moves, and visits the index that it
// reaches and what it adds there.
pub fn each_plain_term(
  space: Space,
  input: [F64],
  has_stays: Bool,
  weight: fn(Move) -> F64,
  visit: fn(Int, F64),
) {
  var indexes = Map<Arrangement, Int>()
  space.each((index, arrangement) => { indexes[arrangement] = index })
  for start, source in indexes {
    if input[source] == 0.0 { continue }
    for (move, end) in plain.moves_from(space.ranking.orbitals.size, start, has_stays) {
      target = indexes.get(end.arrangement) else continue
      visit(target, weight(move) * input[source] * if end.sign is :plus { 1.0 } else { -1.0 })
    }
  }
}

pub fn plain_applied(
  space: Space,
  input: [F64],
  has_stays: Bool,
  weight: fn(Move) -> F64,
) -> List<F64> {
  var output = List.filled(input.size, 0.0)
  each_plain_term(space, input, has_stays, weight, (target, term) => { output[target] += term })
  output
}
