// How the kernels turn a count of flips into a sign, as a number to multiply by.
import ./bits { Word }

// Nothing could predict a sign, so it's looked up without a branch.
const signs = [1.0, -1.0]

pub inline fn sign_of(flips: Size) -> F64 { signs[flips % 2] }

// The sign flips for each electron in `passed`.
pub inline fn sign_of_passing(passed: Word) -> F64 { sign_of(passed.count_ones()) }
