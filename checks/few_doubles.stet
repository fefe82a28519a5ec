// few_doubles quick | few_doubles large
//
// Checks that a chain with a few weighted doubles takes at most three times as long to apply as its
// hops between neighbors do alone. Run it on one core.
import electrons { Hop, Move, Operator, Orbitals, Space, Spin }
import random
import ./timing { seconds_of }

const max_slowdown = 3.0
const drawn_count = 27

// What an operator makes of an input of ones.
data Run { first_item: F64, sum: F64, seconds: F64 }

fn main() {
  match Env.args().first()?.text() else "" {
    "quick" => {
      for spin in Spin.all {
        check_known_answers(spin)
        check_drawn_doubles(24, 12, spin)
      }

      // One spin is nearly full, and the other has too many orbitals for a space's tables.
      check_drawn_doubles(24, 17, :down)
      check_drawn_doubles(32, 6, :up)
    }
    "large" => {
      for spin in Spin.all { check_drawn_doubles(28, 14, spin) }
    }
    else => panic("say quick or large")
  }
}

fn check_known_answers(spin: Spin) {
  space = space_of(24, 12, spin)
  alone = run_chain(space, [])
  alone.expect_answers(-1.0, -32_449_872.0)

  repelling = run_chain(space, pairs_moving_by(0, 24, spin))
  repelling.expect_answers(10.0, -17_577_014.0)
  repelling.expect_quick("the repulsion", alone)

  hopping = run_chain(space, pairs_moving_by(2, 24, spin))
  hopping.expect_answers(-1.0, -28_569_996.0)
  hopping.expect_quick("pairs that hop", alone)
}

fn check_drawn_doubles(orbital_count: Size, electrons: Size, spin: Spin) {
  Console.print("{electrons} {spin} electrons in {orbital_count} orbitals")
  space = space_of(orbital_count, electrons, spin)
  alone = run_chain(space, [])
  for stays in 0..=2 {
    doubles = drawn_doubles(stays, orbital_count, spin)
    run_chain(space, doubles).expect_quick("{stays} of each double's hops staying", alone)
  }
}

fn space_of(orbital_count: Size, electrons: Size, spin: Spin) -> Space {
  (up, down) = if spin is :up { (electrons, 0) } else { (0, electrons) }
  Space.new(Orbitals.unlabeled(orbital_count), up, down)
}

// Each has this many stays, and is in the form that's weighed.
fn drawn_doubles(stays: Size, orbital_count: Size, spin: Spin) -> List<Move> {
  var rng = random.new(2 * orbital_count + Int(spin)), doubles = List<Move>()
  var order = List.filled_by(orbital_count, orbital => orbital)
  while doubles.size < drawn_count {
    rng.shuffle(edit order)
    a = Hop { spin, from: order[0], to: order[if stays > 0 { 0 } else { 2 }] }
    b = Hop { spin, from: order[1], to: order[if stays > 1 { 1 } else { 3 }] }
    (first, second) = if a.from < b.from { (a, b) } else { (b, a) }
    if stays > 0 or first.to < second.to { doubles.push_unique(:double(first, second)) }
  }

  doubles
}

// The doubles in which two neighbors both go this far.
fn pairs_moving_by(distance: Size, orbital_count: Size, spin: Spin) -> List<Move> {
  List.filled_by(
    orbital_count - 1 - distance,
    from => Move.double(
      Hop { spin, from, to: from + distance },
      Hop { spin, from: from + 1, to: from + 1 + distance },
    ),
  )
}

// Each hop between neighbors has the weight -1, and each of the doubles has 1.
fn run_chain(space: Space, doubles: [Move]) -> Run {
  operator = Operator.with_stays(space, move => match move {
    :single(hop) => if (hop.from - hop.to).abs() == 1 { -1.0 } else { 0.0 }
    :double(_, _) => if doubles.has(move) { 1.0 } else { 0.0 }
  })

  input = List.filled(space.size, 1.0)
  var output = List.filled(space.size, F64.nan())
  seconds = seconds_of(() => operator.apply(input, edit output))
  Run { first_item: output[0], sum: output.sum(), seconds }
}

fn Run.expect_answers(self, first_item: F64, sum: F64) {
  if @first_item == first_item and @sum == sum { return }
  Log.line("the first item and the sum are {@first_item} and {@sum}, not {first_item} and {sum}")
  panic("that's wrong")
}

fn Run.expect_quick(self, name: Str, alone: Run) {
  slowdown = @seconds / alone.seconds
  Console.print("with {name}, it took {slowdown.to_fixed(2)} times as long")
  if slowdown > max_slowdown { panic("that's too slow") }
}
