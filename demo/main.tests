import electrons { Densities }
import system { FakeLog, FakeStdout }

// These energies were worked out separately, from a stored matrix whose orbitals are the atoms.
// That has no doubles and no labels, so it checks the package's conventions as well as its
// arithmetic.
test "it finds the energies and spins of the six-site Hubbard ring" {
  var stdout = FakeStdout.new()
  code = with Console = edit stdout, Log = FakeLog.new() { main() }
  expect code == 0
  expect stdout.out.utf8_lossy().lines() == [
    "label 0: 104 arrangements, lowest energy -3.668706, S² 0.000000",
    "label 1: 96 arrangements, lowest energy -2.092754, S² 2.000000",
    "label 2: 104 arrangements, lowest energy -2.898381, S² 2.000000",
    "label 3: 96 arrangements, lowest energy -2.516377, S² 0.000000",
  ]
}

test "each state's densities give its energy" {
  space = space_with(Label(each(0..4)))
  state = lowest_state(space)
  densities = Densities.new(space, state.amplitudes, space, state.amplitudes)
  var energy = 0.0
  for p in 0..waves.size {
    for q in 0..waves.size {
      energy += one_electron(p, q) * densities.one(p, q)
      for r in 0..waves.size {
        for s in 0..waves.size {
          energy += 0.5 * two_electron(p, q, r, s) * densities.two(p, q, r, s)
        }
      }
    }
  }

  expect (energy - state.energy).abs() < 1e-12
}
