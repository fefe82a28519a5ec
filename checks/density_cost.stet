// Checks what densities and spin cost beside applying an operator, on two large spaces. Run it
// on one core.
import electrons { Densities, Label, Operator, Orbitals, SingleDensities, Space, spin_squared }
import ./timing { seconds_of }

fn main() {
  check(Space.new(Orbitals.unlabeled(14), 7, 7))
  check(Space.new(Orbitals.labeled(List.filled_by(16, orbital => Label(orbital % 8))), 8, 8))
}

fn check(space: Space) {
  vector = List.filled(space.size, 1.0)
  operator = Operator.with_stays(space, _ => 1.0)
  var output = copy vector
  unit = seconds_of(() => operator.apply(vector, edit output))
  expect_within("the spin", 3.0, seconds_of(() => { _ = spin_squared(space, vector) }) / unit)
  singles = seconds_of(() => { _ = SingleDensities.new(space, vector, space, vector) })
  expect_within("the singles", 3.0, singles / unit)
  all = seconds_of(() => { _ = Densities.new(space, vector, space, vector) })
  expect_within("all the densities", 10.0, all / unit)
}

fn expect_within(name: Str, limit: F64, ratio: F64) {
  Console.print("{name} took {ratio.to_fixed(2)} times as long as apply")
  if ratio > limit { panic("that's too slow") }
}
