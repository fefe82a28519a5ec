// Cases that use the package as its callers do, by its public names and its errors' texts.
import sim
import tasks

// The two-electron integral (pq|rs) of a hydrogen molecule.
fn repulsion(p: Orbital, q: Orbital, r: Orbital, s: Orbital) -> F64 {
  match (p, q, r, s) {
    (0, 0, 0, 0) => 0.6746
    (1, 1, 1, 1) => 0.6975
    (0, 0, 1, 1) | (1, 1, 0, 0) => 0.6636
    else => if p != q and r != s { 0.1813 } else { 0.0 }
  }
}

fn hydrogen_weight(move: Move) -> F64 {
  match move {
    :single(a) => if a.is_stay() { [-1.2528, -0.4756][a.from] } else { 0.0 }
    :double(a, b) => {
      exchange = if a.spin == b.spin { repulsion(a.to, b.from, b.to, a.from) } else { 0.0 }
      repulsion(a.to, a.from, b.to, b.from) - exchange
    }
  }
}

fn hydrogen_space(label: Label) -> Space { Space.new(Orbitals.labeled([0, 1]), 1, 1, label) }

fn expect_hydrogen_result(label: Label, input: [F64], expected: [F64]) {
  var output = [0.0, 0.0]
  Operator.with_stays(hydrogen_space(label), hydrogen_weight).apply(input, edit output)
  for at, item in output { expect (item - expected[at]).abs() < 1e-14 }
}

test "a hydrogen molecule's Hamiltonian mixes the two arrangements that share an orbital" {
  expect_hydrogen_result(0, [1.0, 0.0], [-1.831, 0.1813])
  expect_hydrogen_result(0, [0.0, 1.0], [0.1813, -0.2537])
}

test "a hydrogen molecule's other label has a singlet and a triplet" {
  (state, energy, spin) = each(([1.0, 1.0], -0.8835, 0.0), ([1.0, -1.0], -1.2461, 2.0))
  expect_hydrogen_result(1, state, state.map(amplitude => energy * amplitude))
  expect spin_squared(hydrogen_space(1), state) == spin
}

test "an infinite amplitude spoils only the densities of the moves that start or end at it" {
  space = Space.new(Orbitals.unlabeled(3), 1, 1)
  state = [1.0, 2.0, 3.0, 4.0, 5.0, 6.0, 7.0, 8.0, F64.infinity()]
  densities = Densities.new(space, state, space, state)
  (far_up, near_down) = (Hop { spin: :up, from: 0, to: 2 }, Hop { spin: :down, from: 0, to: 1 })
  for singles in [densities.singles, SingleDensities.new(space, state, space, state)] {
    expect singles.of(Hop { spin: :up, from: 0, to: 1 }) == 32.0
    expect singles.of(near_down) == 78.0 and singles.one(1, 0) == 110.0
    expect singles.of(Hop { spin: :up, from: 0, to: 0 }) == 14.0
    expect not singles.of(far_up).is_finite()
  }

  expect densities.of(:double(far_up, near_down)) == 8.0
}

const past_the_last_orbital = Arrangement { up: 0b1_0001, down: 0b1 }

test "label_of panics if an electron is past the last orbital" {
  sim.allow_panics(1)
  orbitals = Orbitals.unlabeled(4)
  expect tasks.isolated(() => orbitals.label_of(past_the_last_orbital)) fails tasks.StopReport {
    ..,
  }
}

data Visited {}

// A visit would end the call with a failure, and not with a panic.
test "each_move panics before it visits any move if an electron is past the last orbital" {
  sim.allow_panics(1)
  orbitals = Orbitals.unlabeled(4)
  expect tasks.isolated(() => {
    orbitals.each_move(past_the_last_orbital, (_, _) => fail Visited {}) catch Visited(_) {}
  }) fails tasks.StopReport { reason: :panic, .. }
}

fn text_of_failure<E: Shown>(work: fn() fails E) -> Text? {
  work() catch e { return "{e}" }
  none
}

test "orbitals and spaces that can't be made say why" {
  expect text_of_failure(() => { _ = Orbitals.unlabeled(65) })
    == "a word holds 64 orbitals, and there are 65"
  (three, most) = (Orbitals.unlabeled(3), Orbitals.unlabeled(64))
  expect text_of_failure(() => { _ = Space.new(three, 4, 0) })
    == "there are more electrons of one spin than orbitals"
  expect text_of_failure(() => { _ = Space.new(most, 32, 32) })
    == "there are more arrangements than an Int can count"
}

test "a vector that's refused says why, and leaves the output alone" {
  space = Space.new(Orbitals.unlabeled(2), 1, 1)
  var output = [7.0; 4]
  expect text_of_failure(() => Operator.new(space, _ => 1.0).apply([1.0, 2.0, 3.0], edit output))
    == "the space has 4 arrangements, but the input has 3 and the output 4"
  expect output == [7.0; 4]
  expect text_of_failure(() => { _ = spin_squared(space, [1.0, 2.0, 3.0]) })
    == "the space has 4 arrangements, but the vector has 3"
  expect text_of_failure(() => { _ = spin_squared(space, [0.0; 4]) })
    == "a vector with no amplitude other than 0 has no spin"
}
