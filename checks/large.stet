// large check [EFFORT] | large bits | large densities | large density-bits
//
// Applies operators on real threads, to spaces that are too large for the plain version. `check`
// works out every item of the output again, a move at a time. EFFORT multiplies the number and the
// size of the generated spaces. `bits` prints a hash of each output, for comparing two runs.
// The other two do the same for densities and spin.
import cores
import electrons { Densities, Hop, Label, Move, Operator, Orbitals, Space, Spin, spin_squared }
import math
import parallel
import random
import /src/kernels { Methods }
import /src/same_spin_weights { pairs_among }

part large_densities

// Whole numbers are small, so that nothing is rounded and the answers are exact.
type Numbers = whole | fractional

// If it's sparse, a double of one spin has a weight only if it keeps to `sparse_orbitals`.
data Weighting { numbers: Numbers, is_sparse: Bool = false }

const weightings = [
  Weighting { numbers: :whole },
  Weighting { numbers: :fractional },
  Weighting { numbers: :fractional, is_sparse: true },
]

const sparse_orbitals = [1, 3, 9, 11]

// A double goes from any pair of those orbitals to any pair.
const sparse_double_count = pairs_among(sparse_orbitals.size).pow(2)

// With a sparse weighting, only one in this many items is checked, which keeps the script short.
const sparse_step = 23

// Each unit of effort draws this many spaces, and lets each have this many more arrangements.
const drawn_spaces = 60
const max_drawn_size = 50_000

// An item of the output, and the sum of the sizes of its terms.
data Sum { value: F64 = 0.0, size: F64 = 0.0 }

fn main() {
  match Env.args().first()?.text() else "" {
    "check" => {
      expect_each_method()
      each_space(Env.args().get(1)?.to_int() else 1, (orbitals, space) => check(orbitals, space))
    }
    "bits" => {
      Console.print("{cores.count()} cores")
      each_space(1, (_, space) => Console.print(hash_of_output(space).hex(16)))
    }
    "densities" => each_space(1, (orbitals, space) => check_densities(orbitals, space))
    "density-bits" => {
      Console.print("{cores.count()} cores")
      each_space(1, (_, space) => Console.print(hash_of_densities(space).hex(16)))
    }
    else => panic("say check, bits, densities or density-bits")
  }
}

// An optimized build leaves the values out of a panic's message.
fn stop(reason: Str) -> never {
  Log.line("{reason}")
  panic("a check failed")
}

data Shape { orbital_count: Size, up: Size, down: Size, label_count: Size }

const shapes = [
  Shape { orbital_count: 12, up: 6, down: 6, label_count: 1 },
  Shape { orbital_count: 14, up: 6, down: 7, label_count: 8 },
  Shape { orbital_count: 18, up: 0, down: 9, label_count: 2 },
  Shape { orbital_count: 64, up: 2, down: 1, label_count: 1 },
  Shape { orbital_count: 64, up: 63, down: 62, label_count: 64 },
  Shape { orbital_count: 33, up: 3, down: 1, label_count: 1 },
  Shape { orbital_count: 16, up: 8, down: 2, label_count: 4 },
  Shape { orbital_count: 19, up: 9, down: 1, label_count: 4 },
  Shape { orbital_count: 19, up: 1, down: 9, label_count: 6 },
  Shape { orbital_count: 16, up: 2, down: 9, label_count: 3 },
]

fn Shape.orbitals(self) -> Orbitals {
  Orbitals.labeled(List.filled_by(@orbital_count, orbital => Label(orbital % @label_count)))
}

fn Shape.space(self) -> Space {
  Space.new(@orbitals(), @up, @down, label: Label(@label_count - 1))
}

// The ways of applying an operator that the shapes have to reach.
type Method = general | general_swapped | tall | tall_swapped | in_place | listed | sparse

fn Shape.reaches(self, method: Method) -> Bool {
  methods = Methods.fastest(@space())
  match method {
    :general => not methods.is_tall and not methods.swaps_spins
    :general_swapped => not methods.is_tall and methods.swaps_spins
    :tall => methods.is_tall and not methods.swaps_spins
    :tall_swapped => methods.is_tall and methods.swaps_spins
    :in_place => methods.listing_limit == 0
    :listed => methods.listing_limit >= max(@up, @down).pow(2)
    :sparse => methods.sparse_limits.all(limit => limit >= sparse_double_count)
  }
}

// If this fails after a threshold has moved, add a shape that's past the new one.
fn expect_each_method() {
  for method in Method.all {
    if not shapes.any(shape => shape.reaches(method)) {
      stop("no shape reaches the method {method.name}")
    }
  }
}

fn each_space(effort: Int, visit: fn(Orbitals, Space)) {
  for shape in shapes { visit(shape.orbitals(), shape.space()) }

  // The operator chooses its methods by a space's shape, so these have all kinds of shapes.
  var rng = random.new(2), checked = 0
  while checked < drawn_spaces * effort {
    label_count = 1 << rng.below(4)
    labels = List.filled_by(
      4 + rng.below(17),
      _ => Label(min(rng.below(label_count), rng.below(label_count))),
    )
    orbitals = Orbitals.labeled(labels)
    space = Space.new(
      orbitals,
      rng.below(labels.size + 1),
      rng.below(labels.size + 1),
      Label(rng.below(label_count)),
    )
    if not 1 <= space.size <= max_drawn_size * effort { continue }
    visit(orbitals, space)
    checked += 1
  }
}

fn hash_of_output(space: Space) -> u64 {
  hash_of(weightings.flat_map(weighting => applied(space, weighting, has_stays: true)))
}

fn hash_of(items: [F64]) -> u64 {
  var hash: u64 = 0
  for item in items {
    hash = (hash ^ item.bits()) *% 0x9e37_79b9_7f4a_7c15
    hash ^= hash >> 32
  }

  hash
}

fn applied(space: Space, weighting: Weighting, has_stays: Bool) -> List<F64> {
  weighted = if has_stays {
    Operator.with_stays(space, move => weighting.weight_of(move))
  } else {
    Operator.new(space, move => weighting.weight_of(move))
  }

  var output = List.filled(space.size, 0.0 / 0.0)
  weighted.apply(weighting.numbers.vector(space.size), edit output) catch _ {
    panic("the vectors have the space's size")
  }

  output
}

fn check(orbitals: Orbitals, space: Space) {
  for weighting in weightings {
    input = weighting.numbers.vector(space.size)
    step = if weighting.is_sparse { sparse_step } else { 1 }
    expected = parallel.filled_by(space.size.ceil_div(step), at => {
      sums_by_moves(orbitals, space, weighting, input, at * step)
    })

    rounding = if weighting.numbers is :whole { 0.0 } else { 16.0 * F64.epsilon() }
    for has_stays in [false, true] {
      output = applied(space, weighting, has_stays)
      for index in 0..space.size by step {
        (item, sum) = (output[index], expected[index / step][Int(has_stays)])
        if not (item - sum.value).abs() <= rounding * sum.size {
          shape = "{space.up} and {space.down} in {orbitals.size}"
          stop("with {shape}, item {index} is {item}, not {sum.value}")
        }
      }
    }
  }
}

// Returns an item of the output without the stays, and then with them.
fn sums_by_moves(
  orbitals: Orbitals,
  space: Space,
  weighting: Weighting,
  input: [F64],
  index: Int,
) -> [Sum; 2] {
  target = space.arrangement_at(index) else panic("the index is in range")
  var moving = Sum {}, staying = Sum {}, stays = List<Hop>()
  for spin in Spin.all {
    for orbital in 0..orbitals.size {
      stay = Hop { spin, from: orbital, to: orbital }
      if target.after(:single(stay)) is not none { stays.push(stay) }
    }
  }

  for at, stay in stays {
    staying.add(weighting.weight_of(:single(stay)) * input[index])
    staying.add_beside(weighting, stay, stays[at + 1..], input[index])
  }

  orbitals.each_move(target, (move, end) => {
    source = space.index_of(end.arrangement) else panic("a move left the space")
    amplitude = end.sign.factor() * input[source]
    moving.add(weighting.weight_of(move.reversed()) * amplitude)
    if move.reversed() is :single(hop) { staying.add_beside(weighting, hop, stays, amplitude) }
  })

  [moving, Sum { value: moving.value + staying.value, size: moving.size + staying.size }]
}

inline fn Sum.add(edit self, term: F64) {
  @value += term
  @size += term.abs()
}

// Adds a term for a hop's double with each other electron's stay.
fn Sum.add_beside(edit self, weighting: Weighting, hop: Hop, stays: [Hop], amplitude: F64) {
  for stay in stays {
    if stay.spin == hop.spin and stay.to == hop.to { continue }
    is_first = (Int(hop.spin), hop.from) < (Int(stay.spin), stay.from)
    @add(
      weighting.weight_of(if is_first { :double(hop, stay) } else { :double(stay, hop) })
        * amplitude
    )
  }
}

fn Numbers.vector(self, size: Size) -> List<F64> {
  var rng = random.new(1)
  List.filled_by(size, _ => if self is :whole {
    F64(rng.below(2001) - 1000)
  } else {
    rng.float() - 0.5
  })
}

inline fn Weighting.weight_of(self, move: Move) -> F64 {
  if @is_sparse and move is :double(a, b) and a.spin == b.spin {
    if not [a.from, a.to, b.from, b.to].all(orbital => sparse_orbitals.has(orbital)) { return 0.0 }
  }

  @numbers.weight_of(move)
}

inline fn Numbers.weight_of(self, move: Move) -> F64 {
  whole = match move {
    :single(hop) => F64(code_of(hop) % 101 - 50)
    :double(first, second) => F64(code_of(first) * (code_of(second) + 7) % 211 - 105)
  }

  if self is :whole { whole } else { 0.013 * whole + 0.007 }
}

fn code_of(hop: Hop) -> Int { 1 + Int(hop.spin) + 2 * hop.from + 128 * hop.to }
