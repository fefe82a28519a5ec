// The plain version of the densities.
import ./moves { Arrangement, Move }
import ./plain
import ./space { Space }

pub fn amplitudes_of(space: Space, vector: [F64]) -> Map<Arrangement, F64> {
  var amplitudes = Map<Arrangement, F64>()
  space.each((index, arrangement) => {
    if vector[index] != 0.0 { amplitudes[arrangement] = vector[index] }
  })

  amplitudes
}

// Follows one move from each of the ket's arrangements.
pub fn plain_density(bra: Map<Arrangement, F64>, ket: Map<Arrangement, F64>, move: Move) -> F64 {
  var total = 0.0
  for start, amplitude in ket {
    end = plain.after(start, move) else continue
    reached = bra.get(end.arrangement) else continue
    total += amplitude * reached * if end.sign is :plus { 1.0 } else { -1.0 }
  }

  total
}

// Takes an electron out of each slot of `emptied` in turn, and then puts one in each of `filled`.
pub fn plain_element(
  bra: Map<Arrangement, F64>,
  ket: Map<Arrangement, F64>,
  emptied: [Int],
  filled: [Int],
) -> F64 {
  var total = 0.0
  for start, amplitude in ket {
    var slots = plain.slots_of(start), term = amplitude
    for step, slot in emptied + filled {
      (at, is_emptied) = (slots.count(other => other < slot), step < emptied.size)
      if slots.has(slot) != is_emptied {
        term = 0.0
        break
      }

      if is_emptied { _ = slots.remove(at) } else { slots.insert(at, slot) }
      if at % 2 == 1 { term = -term }
    }

    total += term * (bra.get(plain.arrangement_of(slots)) else 0.0)
  }

  total
}

// The density of each move that leads somewhere in the bra, in the form that an operator weighs it.
pub fn plain_densities(
  bra_space: Space,
  bra: [F64],
  ket_space: Space,
  ket: [F64],
) -> Map<Move, F64> {
  ends = amplitudes_of(bra_space, bra)
  var densities = Map<Move, F64>()
  for start, amplitude in amplitudes_of(ket_space, ket) {
    for (move, end) in plain.moves_from(ket_space.ranking.orbitals.size, start, has_stays: true) {
      reached = ends.get(end.arrangement) else continue
      densities.get_or_insert(move, 0.0) += amplitude * reached
        * if end.sign is :plus { 1.0 } else { -1.0 }
    }
  }

  densities
}
