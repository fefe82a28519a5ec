import random
import ./plain

test "a full orbital adds nothing to the label" {
  orbitals = Orbitals.labeled([1, 2, 4])
  expect orbitals.label_of(Arrangement { up: 0b011, down: 0b110 }) == 5
}

test "there can be from 0 to 64 orbitals" {
  full = Arrangement { up: u64.max_value(), down: u64.max_value() }
  expect Orbitals.unlabeled(64).can_hold(full)
  expect not Orbitals.unlabeled(63).can_hold(full)
  expect Orbitals.unlabeled(0).can_hold(Arrangement { up: 0, down: 0 })
  expect not Orbitals.unlabeled(0).can_hold(Arrangement { up: 0, down: 1 })
  expect Orbitals.unlabeled(65) fails TooManyOrbitals { count: 65 }
  expect Orbitals.labeled([0; 65]) fails TooManyOrbitals { count: 65 }
}

test "the label is the plain version's" (labels: [Label; 64], arrangement: Arrangement) {
  expect Orbitals.labeled(labels).label_of(arrangement) == plain.label_of(labels, arrangement)
}

fn moves_from(orbitals: Orbitals, start: Arrangement) -> List<(Move, Outcome)> {
  var found = List<(Move, Outcome)>()
  orbitals.each_move(start, (move, outcome) => found.push((move, outcome)))
  found
}

fn expect_plain_moves(labels: [Label], start: Arrangement) {
  found = moves_from(Orbitals.labeled(labels), start)
  expected = plain.moves_from(labels.size, start).filter(((_, outcome)) => {
    plain.label_of(labels, outcome.arrangement) == plain.label_of(labels, start)
  })

  expect Set.of(found) == Set.of(expected)
  expect Set.of(found.map(((_, outcome)) => outcome.arrangement)).size == found.size
}

test "each arrangement of 5 orbitals has just the moves that keep its label" {
  labels: [Label; 5] = each([0, 0, 0, 0, 0], [0, 1, 2, 3, 1], [255, 128, 127, 0, 128])
  up = each(0..32)
  for down in 0..32 {
    expect_plain_moves(labels, Arrangement { up: u64(up), down: u64(down) })
  }
}

test "the moves are the plain version's, whatever the labels" (
  labels: [Label; 8],
  up: u8,
  down: u8,
) {
  // With just four labels, many moves pass the filter.
  expect_plain_moves(labels.map(label => label & 0x81), Arrangement { up, down })
}

test "moves reach both ends of the word" {
  start = Arrangement { up: (1 << 63) | (1 << 31), down: 1 }
  expect_plain_moves(List.filled_by(64, orbital => Label(orbital % 7)), start)
}

test "half of 64 orbitals have as many moves as there are ways to choose them" {
  var count = 0
  start = Arrangement { up: 0xffff_ffff, down: 0xaaaa_aaaa_aaaa_aaaa }
  Orbitals.unlabeled(64).each_move(start, (_, _) => { count += 1 })
  (hops, pairs) = (32 * 32, 32 * 31 / 2)
  expect count == 2 * hops + 2 * pairs * pairs + hops * hops
}

// How many moves keep the label. It counts sets of orbitals by their labels, and lists no move.
fn count_by_labels(labels: [Label; 64], start: Arrangement) -> Int {
  var count = 0, hops = [[0; 256]; 2]
  for spin, word in [start.up, start.down] {
    (full, empty) = (labels_in(labels, word), labels_in(labels, ~word))
    for from in full {
      for to in empty { hops[spin][from ^ to] += 1 }
    }

    (lifted, dropped) = (pairs_by_label(full), pairs_by_label(empty))
    count += hops[spin][0]
    for label in 0..256 { count += lifted[label] * dropped[label] }
  }

  for change in 0..256 { count += hops[0][change] * hops[1][change] }
  count
}

fn labels_in(labels: [Label], word: Word) -> List<Label> {
  plain.slots_of(Arrangement { up: word, down: 0 }).map(orbital => labels[orbital])
}

fn pairs_by_label(labels: [Label]) -> [Int; 256] {
  var counts = [0; 256]
  for at, first in labels {
    for second in labels[..at] { counts[first ^ second] += 1 }
  }

  counts
}

// There are up to 1.5 million moves, so the plain version checks only some, and `after` the rest.
test "the moves are right when the lists of hops are at their fullest" {
  set_time_limit(120s)
  label_count = each(1, 2, 8, 256)
  var rng = random.new(label_count), labels = [Label(0); 64]
  for edit label in labels { label = Label(rng.below(label_count)) }
  start = Arrangement { up: 0x9c3a_56e1_0f72_d48b, down: 0x6b15_e8c6_3d90_a72e }
  expect start.up.count_ones() == 32 and start.down.count_ones() == 32

  orbitals = Orbitals.labeled(labels)
  start_label = plain.label_of(labels, start)
  var reached = Set<Arrangement>(), count = 0
  orbitals.each_move(start, (move, end) => {
    expect start.after(move) == end and not move.has_stay()
    expect orbitals.label_of(end.arrangement) == start_label
    if count % 101 == 0 { expect plain.after(start, move) == end }
    reached.add(end.arrangement)
    count += 1
  })

  expect reached.size == count and count == count_by_labels(labels, start)
}

data Enough {}

test "each_move stops at its closure's first failure" {
  var count = 0
  expect Orbitals.unlabeled(4).each_move(Arrangement { up: 3, down: 3 }, (_, _) => {
    count += 1
    if count == 2 { fail Enough {} }
  }) fails Enough {}

  expect count == 2
}
