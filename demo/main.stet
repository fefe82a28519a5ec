// Finds the lowest state of each symmetry for benzene's six pi electrons, in the Hubbard model.
import electrons { Label, Move, Operator, Orbital, Orbitals, Space, spin_squared }
import math { tau }
import random

const atoms = 6

// What it costs two electrons to share an atom, in units of the energy of a hop between neighbors.
const repulsion = 4.0

// The orbitals are standing waves around the ring. Bit 0 of a label says that a wave is odd in a
// mirror through two atoms, and bit 1 that it's odd under a half turn.
data Wave { periods: Int, is_sine: Bool = false }

const waves = [
  Wave { periods: 0 },
  Wave { periods: 1 },
  Wave { periods: 1, is_sine: true },
  Wave { periods: 2 },
  Wave { periods: 2, is_sine: true },
  Wave { periods: 3 },
]

data State { energy: F64, amplitudes: List<F64> }

fn main() {
  for label in 0..4 {
    space = space_with(Label(label))
    state = lowest_state(space)
    (energy, spin) = (state.energy.to_fixed(6), spin_squared(space, state.amplitudes).to_fixed(6))
    Console.print("label {label}: {space.size} arrangements, lowest energy {energy}, S² {spin}")
  }
}

fn space_with(label: Label) -> Space {
  orbitals = Orbitals.labeled(waves.map(wave => Label(Int(wave.is_sine) + wave.periods % 2 * 2)))
  Space.new(orbitals, up: 3, down: 3, label: label)
}

// These are the Slater-Condon rules. They're the same for any molecule: only the integrals differ.
fn weight_of(move: Move) -> F64 {
  match move {
    :single(hop) => one_electron(hop.to, hop.from)
    :double(a, b) => {
      exchange = if a.spin == b.spin { two_electron(a.to, b.from, b.to, a.from) } else { 0.0 }
      two_electron(a.to, a.from, b.to, b.from) - exchange
    }
  }
}

fn one_electron(p: Orbital, q: Orbital) -> F64 {
  if p == q { -2.0 * (tau * F64(waves[p].periods) / F64(atoms)).cos() } else { 0.0 }
}

// The integral that chemists write as (pq|rs).
fn two_electron(p: Orbital, q: Orbital, r: Orbital, s: Orbital) -> F64 {
  var overlap = 0.0
  for atom in 0..atoms {
    overlap += waves[p].at(atom) * waves[q].at(atom) * waves[r].at(atom) * waves[s].at(atom)
  }

  repulsion * overlap
}

fn Wave.at(self, atom: Int) -> F64 {
  angle = tau * F64(@periods * atom) / F64(atoms)
  mean_square = if 2 * @periods % atoms == 0 { 1.0 } else { 0.5 }
  (if @is_sine { angle.sin() } else { angle.cos() }) / (mean_square * F64(atoms)).sqrt()
}

// Steps downhill from a random state until it's an eigenvector. A real program would use Davidson's
// method, which needs far fewer steps and calls `apply` in the same way.
fn lowest_state(space: Space) -> State {
  hamiltonian = Operator.with_stays(space, weight_of)
  step = 0.05  // This has to be less than 2 over the spread of the energies.
  var rng = random.new(1), applied = List.filled(space.size, 0.0)
  var state = List.filled_by(space.size, _ => rng.normal())
  loop {
    length = math.dot(state, state).sqrt()
    for edit amplitude in state { amplitude /= length }
    hamiltonian.apply(state, edit applied)
    energy = math.dot(state, applied)
    variance = math.dot(applied, applied) - energy * energy
    if variance < 1e-12 { return State { energy, amplitudes: state } }
    for at, edit amplitude in state { amplitude -= step * (applied[at] - energy * amplitude) }
  }
}
