// Checks that a chain with a few weighted doubles takes at most three times as long to apply as its
// hops between neighbors do alone. It uses this thread's CPU clock, so run it on one core.
import cores
import electrons { Hop, Move, Operator, Orbitals, Space, Spin }
import unix { Process }

const max_slowdown = 3.0

// What an operator makes of an input of ones.
data Run { first_item: F64, sum: F64, seconds: F64 }

fn main() {
  if cores.count() != 1 { panic("set STET_CORES to 1") }
  for spin in Spin.all { check_known_answers(spin) }
}

fn check_known_answers(spin: Spin) {
  space = half_filled(24, spin)
  alone = run_chain(space, [])
  alone.expect_answers(-1.0, -32_449_872.0)

  repelling = run_chain(space, pairs_moving_by(0, 24, spin))
  repelling.expect_answers(10.0, -17_577_014.0)
  repelling.expect_quick("the repulsion", alone)

  hopping = run_chain(space, pairs_moving_by(2, 24, spin))
  hopping.expect_answers(-1.0, -28_569_996.0)
  hopping.expect_quick("pairs that hop", alone)
}

fn half_filled(orbital_count: Size, spin: Spin) -> Space {
  (up, down) = if spin is :up { (orbital_count / 2, 0) } else { (0, orbital_count / 2) }
  Space.new(Orbitals.unlabeled(orbital_count), up, down)
}

// The doubles in which two neighbors both go this far.
fn pairs_moving_by(distance: Size, orbital_count: Size, spin: Spin) -> List<Move> {
  List.filled_by(
    orbital_count - 1 - distance,
    from => Move.double(
      Hop { spin, from, to: from + distance },
      Hop { spin, from: from + 1, to: from + 1 + distance },
    ),
  )
}

// Each hop between neighbors has the weight -1, and each of the doubles has 1.
fn run_chain(space: Space, doubles: [Move]) -> Run {
  operator = Operator.with_stays(space, move => match move {
    :single(hop) => if (hop.from - hop.to).abs() == 1 { -1.0 } else { 0.0 }
    :double(_, _) => if doubles.has(move) { 1.0 } else { 0.0 }
  })

  input = List.filled(space.size, 1.0)
  var output = List.filled(space.size, F64.nan())
  start = Process.read_clock(:thread)
  operator.apply(input, edit output)
  seconds = F64(Process.read_clock(:thread) - start) / 1e9
  Run { first_item: output[0], sum: output.sum(), seconds }
}

fn Run.expect_answers(self, first_item: F64, sum: F64) {
  if @first_item == first_item and @sum == sum { return }
  Log.line("the first item and the sum are {@first_item} and {@sum}, not {first_item} and {sum}")
  panic("that's wrong")
}

fn Run.expect_quick(self, name: Str, alone: Run) {
  slowdown = @seconds / alone.seconds
  Console.print("with {name}, it took {slowdown.to_fixed(2)} times as long")
  if slowdown > max_slowdown { panic("that's too slow") }
}
