// Arrangements of electrons in orbitals, stored as one word of bits for each spin.

pub module

import ./src/bits
import ./src/density
import ./src/moves
import ./src/operator
import ./src/space
import ./src/symmetry
import ./src/total_spin

// An arrangement, and the moves that it can make.
pub type Count = bits.Count
pub type Orbital = bits.Orbital
pub type Spin = moves.Spin
pub type Arrangement = moves.Arrangement
pub type Hop = moves.Hop
pub type Move = moves.Move
pub type Sign = moves.Sign
pub type Outcome = moves.Outcome

// An excitation is a move that's given by spin-orbital numbers, such as "1, 2 to 4, 5".
pub type Excitation = moves.Excitation

// Orbitals have symmetry labels, and generate the moves that keep an arrangement's label.
pub type Label = symmetry.Label
pub type Orbitals = symmetry.Orbitals
pub type TooManyOrbitals = symmetry.TooManyOrbitals

// A space lists arrangements, and converts them to and from dense indexes.
pub type Space = space.Space
pub type SpaceError = space.SpaceError

// An operator applies weighted moves to a vector that has an item for each index of a space.
pub type Operator = operator.Operator
pub type WrongSize = operator.WrongSize

// Densities say how much each move takes one vector, the ket, to another, the bra.
pub type Densities = density.Densities
pub type SingleDensities = density.SingleDensities
pub type DensityError = density.DensityError
pub type CountMismatch = density.CountMismatch
pub type SizeMismatch = total_spin.SizeMismatch

pub type SpinError = total_spin.SpinError

// The expectation of S², divided by the vector's squared length. It's 0 for a singlet, and 2 for a
// triplet.
pub fn spin_squared(space: Space, vector: [F64]) -> F64 fails SpinError {
  total_spin.spin_squared(space, vector)
}
