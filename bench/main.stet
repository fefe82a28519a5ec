// bench ORBITALS UP DOWN LABELS
//
// Times the package on one space, whose orbitals take the labels from 0 to LABELS - 1 in turn.
import electrons {
  Densities, Hop, Label, Move, Operator, Orbitals, SingleDensities, Space, spin_squared,
}
import math
import random

// Moves are generated from about this many arrangements, since a large space has far too many.
const sample_size = 10_000

fn main() -> u8 {
  numbers = Env.args().map(argument => argument.to_int().map(number => Size.of(number)) else none)
  [some(orbital_count), some(up), some(down), some(label_count)] = numbers else return usage()
  if orbital_count > 64 or not 1 <= label_count <= 256 { return usage() }
  orbitals =
    Orbitals.labeled(List.filled_by(orbital_count, orbital => Label(orbital % label_count)))
  space = Space.new(orbitals, up, down)
  Console.print("{space.size.with_commas()} arrangements")
  if space.size == 0 { return 0 }
  time_indexes(space)
  time_moves(orbitals, space)
  time_operator(space)
  time_densities(space)
  0
}

fn usage() -> u8 {
  Log.line("usage: bench ORBITALS UP DOWN LABELS, with up to 64 orbitals and 1 to 256 labels")
  2
}

// `work` returns how many things it did.
fn timed(name: Str, work: fn() -> Int) {
  start = Clock.monotonic()
  count = work()
  seconds = (Clock.monotonic() - start).float_seconds()
  each = if count > 1 { ", {(seconds * 1e9 / F64(count)).to_fixed(1)} ns each" } else { "" }
  Console.print("{name.pad_end(16)}{seconds.to_fixed(3)} s{each}")
}

fn time_indexes(space: Space) {
  var checksum: u64 = 0
  timed("each", () => {
    space.each((_, arrangement) => { checksum +%= arrangement.up ^ arrangement.down })
    space.size
  })

  timed("index_of", () => {
    space.each((index, arrangement) => {
      if space.index_of(arrangement) != index { panic("an arrangement has the wrong index") }
    })

    space.size
  })

  timed("arrangement_at", () => {
    space.each((index, arrangement) => {
      if space.arrangement_at(index) != arrangement { panic("an index has the wrong arrangement") }
    })

    space.size
  })

  Console.print("checksum        {checksum}")
}

fn time_moves(orbitals: Orbitals, space: Space) {
  var checksum: u64 = 0
  timed("each_move", () => {
    var count = 0
    for index in 0..space.size by space.size.ceil_div(sample_size) {
      start = space.arrangement_at(index) else panic("the index is in range")
      orbitals.each_move(start, (_, end) => {
        checksum +%= end.arrangement.up ^ end.arrangement.down ^ u64(Int(end.sign))
        count += 1
      })
    }

    count
  })

  Console.print("checksum        {checksum}")
}

// A move and its reverse have the same weight, so the matrix is symmetric unless a sign or an index
// is wrong. That can be checked at any size.
fn time_operator(space: Space) {
  start = Clock.monotonic()
  operator = Operator.with_stays(space, symmetric_weight)
  Console.print("with_stays      {(Clock.monotonic() - start).float_seconds().to_fixed(3)} s")

  var rng = random.new(1), output = List.filled(space.size, 0.0), products = List<F64>()
  vectors = List.filled_by(2, _ => List.filled_by(space.size, _ => F64(rng.below(7) - 3)))
  for at, input in vectors {
    timed("apply", () => {
      operator.apply(input, edit output) catch _ { panic("the vectors have the space's size") }
      space.size
    })

    products.push(math.dot(vectors[1 - at], output))
  }

  // The numbers are whole and small, so nothing was rounded.
  if products[0] != products[1] { panic("the matrix isn't symmetric") }
  Console.print("symmetric       {products[0]}")
}

fn time_densities(space: Space) {
  var rng = random.new(1)
  state = List.filled_by(space.size, _ => 1.0 + rng.float())
  timed("spin_squared", () => {
    _ = spin_squared(space, state) catch _ { panic("the state has a spin") }
    space.size
  })

  timed("singles", () => {
    _ = SingleDensities.new(space, state, space, state) catch _ { panic("the spaces match") }
    space.size
  })

  timed("densities", () => {
    _ = Densities.new(space, state, space, state) catch _ { panic("the spaces match") }
    space.size
  })
}

fn symmetric_weight(move: Move) -> F64 {
  match move {
    :single(hop) => F64(1 + code_of(hop) % 7)
    :double(first, second) => F64(1 + code_of(first) * code_of(second) % 11)
  }
}

fn code_of(hop: Hop) -> Int { (hop.from + 1) * (hop.to + 1) + Int(hop.spin) }
