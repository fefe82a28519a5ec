import ./double_table { Couple }
import ./moves { Spin }
import ./space { Space }
import ./symmetry { Orbitals }

test "two electrons of either spin keep their order, even if one takes the other's place" {
  (spin, ups, downs): (Spin, Size, Size) = each((:up, 2, 0), (:down, 0, 2))
  space = Space.new(Orbitals.unlabeled(4), ups, downs)
  (bra, ket) = ([2.0, -1.0, 5.0, 3.0, 1.0, 7.0], [1.0, 2.0, 3.0, 4.0, 5.0, 6.0])
  table = doubles(View.new(space, bra, spin), View.new(space, ket, spin))
  lowest = Couple { first: 0, second: 1 }
  expect table.get(lowest, lowest) == 2.0
  expect table.get(lowest, Couple { first: 1, second: 2 }) == 5.0
  expect table.get(lowest, Couple { first: 2, second: 3 }) == 7.0
}

test "a double's sign flips for an electron that it passes" {
  space = Space.new(Orbitals.unlabeled(5), 3, 0)  // Its words run from 00111 to 11100.
  var bra = List.filled(10, 0.0), ket = List.filled(10, 0.0)
  (ket[0], bra[9]) = (2.0, 3.0)
  table = doubles(View.new(space, bra, :up), View.new(space, ket, :up))
  expect table.get(Couple { first: 0, second: 1 }, Couple { first: 3, second: 4 }) == 6.0
  expect table.get(Couple { first: 0, second: 2 }, Couple { first: 3, second: 4 }) == 0.0
  bra[8] = 5.0  // This is 11010.
  again = doubles(View.new(space, bra, :up), View.new(space, ket, :up))
  expect again.get(Couple { first: 0, second: 2 }, Couple { first: 3, second: 4 }) == -10.0
}
