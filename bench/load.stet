// load [SPACE…]
//
// Times the work of a configuration interaction program on four spaces, or on those whose numbers
// are given. The answers go to standard output and the times to standard error, so that
// `stet profile` can compare two builds.
import electrons { Label, Move, Operator, Orbital, Orbitals, Space }
import math
import random

const vector_count = 10
const sample_size = 20_000

data Problem { labels: List<Label>, up: Size, down: Size }

const problems: List<Problem> = [
  Problem { labels: List.filled(14, Label(0)), up: 7, down: 7 },
  Problem { labels: [0, 4, 0, 1, 2, 5, 6, 4, 0, 1, 2, 3, 0, 5, 4, 7], up: 8, down: 8 },
  Problem {
    labels: [0, 2, 0, 1, 0, 2, 2, 0, 0, 1, 2, 0, 3, 1, 0, 2, 0, 2, 1, 3, 0, 0, 2],
    up: 4,
    down: 4,
  },
  Problem { labels: List.filled_by(20, orbital => Label(orbital % 4)), up: 10, down: 2 },
]

fn main() {
  chosen = Env.args().filter_map(argument => argument.to_int())
  for at, problem in problems {
    if not chosen.is_empty() and not chosen.has(at + 1) { continue }
    orbitals = Orbitals.labeled(problem.labels)
    space = Space.new(orbitals, problem.up, problem.down)
    Console.print("space {at + 1} has {space.size.with_commas()} arrangements")
    Console.print("  listed {timed("list", () => list_arrangements(space))}")
    hamiltonian = timed("weigh", () => Operator.with_stays(space, weight_of))
    Console.print("  energy {timed("apply", () => iterate(hamiltonian, space.size)).to_fixed(6)}")
    Console.print("  reached {timed("moves", () => follow_moves(orbitals, space))}")
  }
}

fn timed<T: Owned>(name: Str, work: fn() -> T) -> T {
  start = Clock.monotonic()
  answer = work()
  Log.line("  {name} took {(Clock.monotonic() - start).ms()} ms")
  answer
}

fn list_arrangements(space: Space) -> u64 {
  var checksum: u64 = 0
  space.each((index, found) => { checksum +%= (found.up *% u64(index)) ^ found.down })
  checksum
}

// Takes steps of the power method, and returns the last estimate of the eigenvalue.
fn iterate(hamiltonian: Operator, size: Size) -> F64 {
  var rng = random.new(1), applied = List.filled(size, 0.0), energy = 0.0
  var state = List.filled_by(size, _ => rng.float() - 0.5)
  for _ in 0..vector_count {
    hamiltonian.apply(state, edit applied) catch _ { panic("the vectors have the space's size") }
    energy = math.dot(state, applied)
    scale = 1.0 / math.dot(applied, applied).sqrt()
    for at, edit amplitude in state { amplitude = scale * applied[at] }
  }

  energy
}

fn follow_moves(orbitals: Orbitals, space: Space) -> Int {
  var rng = random.new(2), checksum = 0
  for _ in 0..sample_size {
    start = space.arrangement_at(rng.below(space.size)) else panic("the index is in range")
    orbitals.each_move(start, (_, end) => {
      index = space.index_of(end.arrangement) else panic("a move left the space")
      checksum += 2 * index + Int(end.sign)
    })
  }

  checksum
}

// The Slater-Condon rules, on made-up integrals that have the symmetries of real ones.
fn weight_of(move: Move) -> F64 {
  match move {
    :single(hop) => pair_code(hop.to, hop.from).sin()
    :double(a, b) => {
      exchange = if a.spin == b.spin { two_electron(a.to, b.from, b.to, a.from) } else { 0.0 }
      two_electron(a.to, a.from, b.to, b.from) - exchange
    }
  }
}

fn two_electron(p: Orbital, q: Orbital, r: Orbital, s: Orbital) -> F64 {
  0.1 * (pair_code(p, q) * pair_code(r, s)).sin()
}

fn pair_code(p: Orbital, q: Orbital) -> F64 { F64(2 + 64 * max(p, q) + min(p, q)).ln() }
