// Applies operators on real threads, to spaces that are too large for the plain version. Some of
// the output's items are then worked out again, a move at a time. An argument multiplies the number
// and the size of the generated spaces.
import electrons { Hop, Label, Move, Operator, Orbitals, Space, Spin }
import random

fn main() {
  check(orbital_count: 12, up: 6, down: 6, label_count: 1)
  check(orbital_count: 14, up: 6, down: 7, label_count: 8)
  check(orbital_count: 18, up: 0, down: 9, label_count: 2)
  check(orbital_count: 64, up: 2, down: 1, label_count: 1)
  check(orbital_count: 64, up: 63, down: 62, label_count: 64)
  check(orbital_count: 33, up: 3, down: 1, label_count: 1)
  check(orbital_count: 16, up: 8, down: 2, label_count: 4)
  check(orbital_count: 19, up: 9, down: 1, label_count: 4)  // Its blocks are tall.
  check(orbital_count: 16, up: 2, down: 9, label_count: 3)

  // The operator chooses its methods by a space's shape, so these have all kinds of shapes.
  effort = Env.args().first()?.to_int() else 1
  var rng = random.new(2), checked = 0
  while checked < 60 * effort {
    label_count = 1 << rng.below(4)
    labels = List.filled_by(
      4 + rng.below(17),
      _ => Label(min(rng.below(label_count), rng.below(label_count))),
    )
    orbitals = Orbitals.labeled(labels)
    space = Space.new(
      orbitals,
      rng.below(labels.size + 1),
      rng.below(labels.size + 1),
      Label(rng.below(label_count)),
    )
    if not 1 <= space.size <= 50_000 * effort { continue }
    check_space(orbitals, space, sample_size: 30)
    checked += 1
  }
}

fn check(orbital_count: Size, up: Size, down: Size, label_count: Size) {
  orbitals =
    Orbitals.labeled(List.filled_by(orbital_count, orbital => Label(orbital % label_count)))
  check_space(
    orbitals,
    Space.new(orbitals, up, down, label: Label(label_count - 1)),
    sample_size: 200,
  )
}

fn check_space(orbitals: Orbitals, space: Space, sample_size: Size) {
  var rng = random.new(1), output = List.filled(space.size, 0.0)
  input = List.filled_by(space.size, _ => F64(rng.below(2001) - 1000))
  for has_stays in [false, true] {
    operator = if has_stays {
      Operator.with_stays(space, weight_of)
    } else {
      Operator.new(space, weight_of)
    }

    operator.apply(input, edit output)
    for index in [0, space.size - 1] + List.filled_by(sample_size, _ => rng.below(space.size)) {
      // The numbers are whole and small, so nothing was rounded.
      expected = item_by_moves(orbitals, space, input, index, has_stays)
      if output[index] != expected {
        shape = "{space.up} and {space.down} in {orbitals.size}"
        panic("with {shape}, item {index} is {output[index]}, not {expected}")
      }
    }
  }
}

fn item_by_moves(
  orbitals: Orbitals,
  space: Space,
  input: [F64],
  index: Int,
  has_stays: Bool,
) -> F64 {
  target = space.arrangement_at(index) else panic("the index is in range")
  var total = 0.0, stays = List<Hop>()
  for spin in Spin.all {
    for orbital in 0..orbitals.size {
      stay = Hop { spin, from: orbital, to: orbital }
      if has_stays and target.after(:single(stay)) is not none { stays.push(stay) }
    }
  }

  for at, stay in stays { total += weight_beside(stay, stays[at + 1..]) * input[index] }
  orbitals.each_move(target, (move, end) => {
    source = space.index_of(end.arrangement) else panic("a move left the space")
    weight = if move.reversed() is :single(hop) {
      weight_beside(hop, stays)
    } else {
      weight_of(move.reversed())
    }

    total += weight * end.sign.factor() * input[source]
  })

  total
}

// A hop's own weight, and that of its double with each other electron's stay.
fn weight_beside(hop: Hop, stays: [Hop]) -> F64 {
  var total = weight_of(:single(hop))
  for stay in stays {
    if stay.spin == hop.spin and stay.to == hop.to { continue }
    is_first = (Int(hop.spin), hop.from) < (Int(stay.spin), stay.from)
    total += weight_of(if is_first { :double(hop, stay) } else { :double(stay, hop) })
  }

  total
}

fn weight_of(move: Move) -> F64 {
  match move {
    :single(hop) => F64(code_of(hop) % 101 - 50)
    :double(first, second) => F64(code_of(first) * (code_of(second) + 7) % 211 - 105)
  }
}

fn code_of(hop: Hop) -> Int { 1 + Int(hop.spin) + 2 * hop.from + 128 * hop.to }
