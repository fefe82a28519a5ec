// Applies operators on real threads, to spaces that are too large for the plain version. Some of
// the output's items are then worked out again, a move at a time.
import electrons { Hop, Label, Move, Operator, Orbitals, Space }
import random

fn main() {
  check(orbital_count: 12, up: 6, down: 6, label_count: 1)
  check(orbital_count: 14, up: 6, down: 7, label_count: 8)
  check(orbital_count: 18, up: 0, down: 9, label_count: 2)
  check(orbital_count: 64, up: 2, down: 1, label_count: 1)
  check(orbital_count: 64, up: 63, down: 62, label_count: 64)
  check(orbital_count: 33, up: 3, down: 1, label_count: 1)  // Each job has several batches of rows.
}

fn check(orbital_count: Size, up: Size, down: Size, label_count: Size) {
  orbitals =
    Orbitals.labeled(List.filled_by(orbital_count, orbital => Label(orbital % label_count)))
  space = Space.new(orbitals, up, down, label: Label(label_count - 1))
  var rng = random.new(1), output = List.filled(space.size, 0.0)
  input = List.filled_by(space.size, _ => F64(rng.below(2001) - 1000))
  Operator.new(space, weight_of).apply(input, edit output)

  for index in [0, space.size - 1] + List.filled_by(200, _ => rng.below(space.size)) {
    var expected = 0.0
    target = space.arrangement_at(index) else panic("the index is in range")
    orbitals.each_move(target, (move, end) => {
      source = space.index_of(end.arrangement) else panic("a move left the space")
      expected += weight_of(move.reversed()) * end.sign.factor() * input[source]
    })

    // The numbers are whole and small, so nothing was rounded.
    if output[index] != expected {
      panic(
        "with {up} and {down} in {orbital_count}, item {index} is {output[index]}, not {expected}"
      )
    }
  }
}

fn weight_of(move: Move) -> F64 {
  match move {
    :single(hop) => F64(code_of(hop) % 101 - 50)
    :double(first, second) => F64(code_of(first) * (code_of(second) + 7) % 211 - 105)
  }
}

fn code_of(hop: Hop) -> Int { 1 + Int(hop.spin) + 2 * hop.from + 128 * hop.to }
