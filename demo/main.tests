import system { FakeLog, FakeStdout }

// These energies were worked out separately, from a stored matrix whose orbitals are the atoms.
// That has no doubles and no labels, so it checks the package's conventions as well as its
// arithmetic.
test "it finds the energies of the six-site Hubbard ring" {
  var stdout = FakeStdout.new()
  code = with Console = edit stdout, Log = FakeLog.new() { main() }
  expect code == 0
  expect stdout.out.utf8_lossy().lines() == [
    "label 0: 104 arrangements, lowest energy -3.668706",
    "label 1: 96 arrangements, lowest energy -2.092754",
    "label 2: 104 arrangements, lowest energy -2.898381",
    "label 3: 96 arrangements, lowest energy -2.516377",
  ]
}
