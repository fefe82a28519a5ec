// The plain version that the tests compare the package with. It keeps the occupied slots in a
// sorted list, and takes electrons out and puts them in one at a time, as a textbook's annihilation
// and creation operators do. It uses the package's types, and none of its functions.
import ./moves { Arrangement, Hop, Move, Outcome }

pub fn up(from: Int, to: Int) -> Hop { Hop { spin: :up, from, to } }
pub fn down(from: Int, to: Int) -> Hop { Hop { spin: :down, from, to } }

// The up slots are 0 to 63, and the down slots are 64 to 127.
pub fn slots_of(arrangement: Arrangement) -> List<Int> {
  var slots = List<Int>()
  for (first, word) in [(0, arrangement.up), (64, arrangement.down)] {
    for orbital in 0..word.bit_width() {
      if (word >> orbital) % 2 == 1 { slots.push(first + orbital) }
    }
  }

  slots
}

pub fn arrangement_of(slots: [Int]) -> Arrangement {
  var words = [u64(0); 2]
  for slot in slots { words[slot / 64] += u64(1) << (slot % 64) }
  Arrangement { up: words[0], down: words[1] }
}

pub fn hops_of(move: Move) -> List<Hop> {
  match move {
    :single(hop) => [hop]
    :double(first, second) => [first, second]
  }
}

pub fn after(start: Arrangement, move: Move) -> Outcome? {
  var slots = slots_of(start), swaps = 0
  hops = hops_of(move)
  for hop in hops {
    at = try slots.find(first_slot(hop) + hop.from)
    _ = slots.remove(at)
    swaps += at
  }

  for hop in reverse hops {
    slot = first_slot(hop) + hop.to
    if slots.has(slot) or (hop.from != hop.to and slots_of(start).has(slot)) { return none }
    at = slots.count(other => other < slot)
    slots.insert(at, slot)
    swaps += at
  }

  Outcome { arrangement: arrangement_of(slots), sign: if swaps % 2 == 0 { :plus } else { :minus } }
}

fn first_slot(hop: Hop) -> Int {
  if hop.spin is :up { 0 } else { 64 }
}

// The slot that a spin-orbital number names.
pub fn numbered_slot(number: Int) -> Int { number % 2 * 64 + number / 2 }

// Takes the steps of c†(a) c†(b) c(j) c(i) from the right, given the numbers [i, j] and [a, b].
pub fn after_numbers(start: Arrangement, emptied: [Int], filled: [Int]) -> Outcome? {
  numbers = emptied + filled
  for number in numbers {
    if number < 0 or number > 127 or numbers.count(other => other == number) > 1 { return none }
  }

  var slots = slots_of(start), swaps = 0
  up_count = slots.count(slot => slot < 64)
  for number in emptied {
    at = try slots.find(numbered_slot(number))
    _ = slots.remove(at)
    swaps += at
  }

  for number in reverse filled {
    slot = numbered_slot(number)
    if slots.has(slot) { return none }
    at = slots.count(other => other < slot)
    slots.insert(at, slot)
    swaps += at
  }

  if slots.count(slot => slot < 64) != up_count { return none }
  Outcome { arrangement: arrangement_of(slots), sign: if swaps % 2 == 0 { :plus } else { :minus } }
}

pub fn label_of(labels: [u8], arrangement: Arrangement) -> u8 {
  var label: u8 = 0
  for slot in slots_of(arrangement) { label ^= labels[slot % 64] }
  label
}

// Every move of one or two electrons, with no regard to symmetry.
pub fn moves_from(
  orbital_count: Int,
  start: Arrangement,
  has_stays: Bool = false,
) -> List<(Move, Outcome)> {
  var hops = List<Hop>(), candidates = List<Move>()
  slots = slots_of(start)
  for slot in slots {
    for to in 0..orbital_count {
      hop = if slot < 64 { up(slot, to) } else { down(slot - 64, to) }
      if not slots.has(first_slot(hop) + to) or (has_stays and to == hop.from) { hops.push(hop) }
    }
  }

  for at, first in hops {
    candidates.push(:single(first))
    for second in hops[at + 1..] {
      // Two electrons of one spin that swap their destinations make the same move.
      is_staying = first.from == first.to or second.from == second.to
      if first.spin != second.spin or is_staying or first.to < second.to {
        candidates.push(:double(first, second))
      }
    }
  }

  candidates.filter_map(move => after(start, move).map(outcome => (move, outcome)))
}
