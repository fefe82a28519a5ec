// Arrangements of electrons in orbitals, stored as one word of bits for each spin.

pub module

import ./src/bits
import ./src/moves
import ./src/operator
import ./src/space
import ./src/symmetry

pub type Count = bits.Count

pub type Orbital = bits.Orbital
pub type Spin = moves.Spin
pub type Arrangement = moves.Arrangement
pub type Hop = moves.Hop
pub type Move = moves.Move
pub type Sign = moves.Sign
pub type Outcome = moves.Outcome
pub type Label = symmetry.Label
pub type Orbitals = symmetry.Orbitals
pub type TooManyOrbitals = symmetry.TooManyOrbitals
pub type Space = space.Space
pub type SpaceError = space.SpaceError
pub type Operator = operator.Operator
pub type WrongSize = operator.WrongSize
