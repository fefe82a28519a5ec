// The plain version of an operator.
import ./moves { Arrangement, Move }
import ./plain
import ./space { Space }

// Sends each amplitude along each of the plain version's moves, and visits the index that it
// reaches and what it adds there.
pub fn each_plain_term(
  space: Space,
  input: [F64],
  has_stays: Bool,
  weight: fn(Move) -> F64,
  visit: fn(Int, F64),
) {
  var indexes = Map<Arrangement, Int>()
  space.each((index, arrangement) => { indexes[arrangement] = index })
  for start, source in indexes {
    if input[source] == 0.0 { continue }
    for (move, end) in plain.moves_from(space.ranking.orbitals.size, start, has_stays) {
      target = indexes.get(end.arrangement) else continue
      visit(target, weight(move) * input[source] * if end.sign is :plus { 1.0 } else { -1.0 })
    }
  }
}

pub fn plain_applied(
  space: Space,
  input: [F64],
  has_stays: Bool,
  weight: fn(Move) -> F64,
) -> List<F64> {
  var output = List.filled(input.size, 0.0)
  each_plain_term(space, input, has_stays, weight, (target, term) => { output[target] += term })
  output
}
