// time operator | time densities
//
// Checks that making and applying an operator, or working out densities and spin, is never far
// slower than following each move by itself, whatever the labels are. Both are timed here, so it
// doesn't matter how fast the machine is. Run it on one core.
import electrons {
  Arrangement, Densities, Label, Operator, Orbitals, Space, SpaceError, spin_squared,
}
import random { Rng }
import ./timing { seconds_of }

const drawn_spaces = 300
const max_drawn_size = 100_000
const max_even_size = 200_000
const max_bra_size = 10_000_000
const max_slowdown = 10.0

// The time that all of a space's moves take is worked out from about this many arrangements.
const sample_size = 500

type Work = operator | densities

// `allowance` is the time that any space gets, on top of that of its moves.
data Trial { work: Work, allowance: F64 }

fn main() {
  work = Work.from_name(Env.args().first()?.text() else "") else panic("say operator or densities")

  // However small a space is, it takes a table of weights or densities. This allows for that.
  unlabeled = Orbitals.unlabeled(10)
  trial = Trial { work, allowance: seconds_by_moves(unlabeled, Space.new(unlabeled, 4, 4)) }
  check_drawn_spaces(trial)

  // Each spin is nearly empty or nearly full, in the most orbitals that there can be.
  edges = [0, 1, 2, 62, 63, 64]
  check_even_spaces(64, edges, edges, trial)

  // One spin has very many words, and the other has few.
  check_even_spaces(21, [10], [0, 1, 20, 21], trial)
  check_even_spaces(20, [1, 2], [10], trial)
}

// Checks each pair of counts, in orbitals that take their labels in turn from a few or from many.
fn check_even_spaces(orbital_count: Size, ups: [Int], downs: [Int], trial: Trial) {
  for label_count in [8, 64, 256] {
    labels = List.filled_by(orbital_count, orbital => Label(orbital * 37 % label_count))
    for up in ups {
      for down in downs {
        space = space_of(labels, Arrangement { up: lowest(up), down: lowest(down) })
        if space.size <= max_even_size { check(labels, space, trial) }
      }
    }
  }
}

fn lowest(count: Int) -> u64 {
  if count == 0 { 0 } else { u64.max_value() >> (64 - count) }
}

fn check_drawn_spaces(trial: Trial) {
  var rng = random.new(1), checked = 0
  while checked < drawn_spaces {
    labels = drawn_labels(edit rng, 8 + rng.below(57))
    var words = [drawn_word(edit rng, labels), drawn_word(edit rng, labels)]
    if rng.below(4) == 0 { words[rng.below(2)] = 0 }
    member = Arrangement { up: words[0], down: words[1] }
    space = space_of(labels, member) catch SpaceError.too_many_arrangements { continue }
    if space.size > max_drawn_size { continue }
    check(labels, space, trial)
    checked += 1
  }
}

fn space_of(labels: [Label], member: Arrangement) -> Space {
  orbitals = Orbitals.labeled(labels)
  Space.new(orbitals, member.up.count_ones(), member.down.count_ones(), orbitals.label_of(member))
}

fn check(labels: [Label], space: Space, trial: Trial) {
  by_moves = seconds_by_moves(Orbitals.labeled(labels), space)
  seconds = match trial.work {
    :operator => seconds_by_operator(space)
    :densities => seconds_by_densities(labels, space)
  }

  slowdown = seconds / (by_moves + trial.allowance)
  if slowdown <= max_slowdown { return }
  Log.line("with the labels {labels.map(label => Int(label))}")
  Log.line("and {space.up} and {space.down} electrons whose label is {space.label},")
  Log.line("{space.size} arrangements had a slowdown of {slowdown.round()}")
  panic("that's too slow")
}

// Either all of the orbitals get a label, or just as many as a label has bits.
fn drawn_labels(edit rng: Rng, count: Size) -> List<Label> {
  var labels = List.filled(count, Label(0))
  limit = if rng.below(2) == 0 { 256 } else { 1 << rng.below(8) }
  labeled = if rng.below(2) == 0 { count } else { 8 }
  for edit label in labels[..labeled] { label = Label(rng.below(limit)) }
  rng.shuffle(edit labels)
  labels
}

// A word that's close to having just the labeled orbitals has a label that few others do.
fn drawn_word(edit rng: Rng, labels: [Label]) -> u64 {
  (kind, is_inverted) = (rng.below(3), rng.below(2) == 0)
  var word: u64 = 0
  for orbital, label in labels {
    is_chosen = match kind {
      0 => false
      1 => label != 0
      else => rng.below(2) == 0
    }

    if is_chosen != is_inverted { word |= u64(1) << orbital }
  }

  for _ in 0..rng.below(5) { word ^= u64(1) << rng.below(labels.size) }
  word
}

fn seconds_by_operator(space: Space) -> F64 {
  input = List.filled(space.size, 1.0)
  var output = List.filled(space.size, 0.0)
  seconds_of(() => {
    Operator.with_stays(space, _ => 1.0).apply(input, edit output) catch _ {
      panic("the vectors have the space's size")
    }
  })
}

// Returns the longer of the times with two bras: the ket itself, and one that has another label,
// and may be far larger.
fn seconds_by_densities(labels: [Label], space: Space) -> F64 {
  ket = List.filled(space.size, 1.0)
  own = seconds_of(() => {
    _ = Densities.new(space, ket, space, ket) catch _ { panic("the spaces match") }
    _ = spin_squared(space, ket) catch _ { panic("the vector has a spin") }
  })

  change = (labels.first_where(label => label != 0) else 0) ^ (labels.last() else 0)
  other = Space.new(Orbitals.labeled(labels), space.up, space.down, space.label ^ change) catch _ {
    return own
  }

  if change == 0 or other.size > max_bra_size { return own }
  bra = List.filled(other.size, 1.0)
  max(own, seconds_of(() => {
    _ = Densities.new(other, bra, space, ket) catch _ { panic("the spaces match") }
  }))
}

fn seconds_by_moves(orbitals: Orbitals, space: Space) -> F64 {
  step = space.size.ceil_div(sample_size)
  F64(step) * seconds_of(() => {
    for index in 0..space.size by step {
      start = space.arrangement_at(index) else panic("the index is in range")
      orbitals.each_move(start, (_, end) => {
        if space.index_of(end.arrangement) is none { panic("a move left the space") }
      })
    }
  })
}
