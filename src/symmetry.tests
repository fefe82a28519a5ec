import ./plain

test "a full orbital adds nothing to the label" {
  orbitals = Orbitals.labeled([1, 2, 4])
  expect orbitals.label_of(Arrangement { up: 0b011, down: 0b110 }) == 5
}

test "there can be from 0 to 64 orbitals" {
  full = Arrangement { up: u64.max_value(), down: u64.max_value() }
  expect Orbitals.unlabeled(64).can_hold(full)
  expect not Orbitals.unlabeled(63).can_hold(full)
  expect Orbitals.unlabeled(0).can_hold(Arrangement { up: 0, down: 0 })
  expect not Orbitals.unlabeled(0).can_hold(Arrangement { up: 0, down: 1 })
  expect Orbitals.unlabeled(65) fails TooManyOrbitals { count: 65 }
  expect Orbitals.labeled([0; 65]) fails TooManyOrbitals { count: 65 }
}

test "the label is the plain version's" (labels: [Label; 64], arrangement: Arrangement) {
  expect Orbitals.labeled(labels).label_of(arrangement) == plain.label_of(labels, arrangement)
}
