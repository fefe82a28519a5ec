// The package's rules that compare several calls. This file is only here for its proofs.
import ./bits
import ./density { Densities }
import ./moves { Arrangement, Excitation, Hop, Move, Outcome, Sign, Spin }
import ./space as spaces { Space }
import ./symmetry { Label, Orbitals }

part excitation_laws, generating_laws

pub proof fn a_move_keeps_the_electron_counts(start: Arrangement, move: Move) {
  claim if start.after(move) is some(end) {
    end.arrangement.up.count_ones() == start.up.count_ones()
      and end.arrangement.down.count_ones() == start.down.count_ones()
  }
}

pub proof fn the_sign_flips_for_each_electron_passed(start: Arrangement, hop: Hop) {
  spec own_spin = if hop.spin is :up { start.up } else { start.down }
  spec passed =
    range_list(0, 64).count(at => has_bit(own_spin, at) and bits.is_between(at, hop.from, hop.to))
  claim if start.after(:single(hop)) is some(end) { (end.sign == :minus) == (passed % 2 == 1) }

  bits.passing_counts_the_occupied(own_spin, hop.from, hop.to)
}

pub proof fn a_single_needs_just_an_electron_and_a_free_slot(start: Arrangement, hop: Hop) {
  spec own_spin = if hop.spin is :up { start.up } else { start.down }
  claim (start.after(:single(hop)) is not none)
    == (has_bit(own_spin, hop.from) and (hop.to == hop.from or not has_bit(own_spin, hop.to)))
}

pub proof fn a_single_moves_just_its_own_electron(start: Arrangement, hop: Hop) {
  claim if start.after(:single(hop)) is some(end) {
    match hop.spin {
      :up => is_after(hop, start.up, end.arrangement.up) and end.arrangement.down == start.down
      :down => is_after(hop, start.down, end.arrangement.down) and end.arrangement.up == start.up
    }
  }
}

spec fn is_after(hop: Hop, before: u64, after: u64) -> Bool {
  every at in 0..64 {
    has_bit(after, at) == (at == hop.to or (at != hop.from and has_bit(before, at)))
  }
}

pub proof fn a_double_needs_just_two_singles_that_share_no_slot(
  start: Arrangement,
  first: Hop,
  second: Hop,
) {
  spec share_an_orbital = first.from == second.from
    or first.from == second.to
    or first.to == second.from
    or first.to == second.to
  claim (start.after(:double(first, second)) is not none)
    == (start.after(:single(first)) is not none
      and start.after(:single(second)) is not none
      and not (first.spin == second.spin and share_an_orbital))
}

pub proof fn a_double_is_the_same_in_either_order(start: Arrangement, first: Hop, second: Hop) {
  claim start.after(:double(first, second)) == start.after(:double(second, first))

  if start.after(:double(first, second)) is not none { hops_commute(start, first, second) }
}

pub proof fn a_double_is_two_singles(start: Arrangement, first: Hop, second: Hop) {
  claim if start.after(:double(first, second)) is some(both) {
    start.after(:single(first)) is some(middle)
      and middle.arrangement.after(:single(second)) is some(end)
      and both.arrangement == end.arrangement
      and (both.sign == :plus) == (middle.sign == end.sign)
  }
}

pub proof fn signs_multiply_as_their_factors_do(a: Sign, b: Sign) {
  claim Sign.plus.factor() == 1.0 and Sign.minus.factor() == -1.0
  claim a.times(b).factor() == a.factor() * b.factor()
}

pub proof fn the_reverse_undoes_a_move(start: Arrangement, move: Move) {
  claim if start.after(move) is some(there) {
    there.arrangement.after(move.reversed()) is some(back)
      and back.arrangement == start
      and there.sign == back.sign
      and there.sign.times(back.sign) == :plus
  }

  match move {
    :single(hop) => the_reverse_undoes_a_hop(start, hop)
    :double(first, second) => if start.after(move) is some(there) {
      middle = start.after_hop(second).arrangement
      hops_commute(start, first, second)
      the_reverse_undoes_a_hop(middle, first)
      the_reverse_undoes_a_hop(start, second)
      prove there.arrangement.allows(first.reversed())
      prove there.arrangement.allows(second.reversed())
    }
  }
}

pub proof fn the_filter_drops_a_single_just_if_it_changes_the_label(
  orbitals: Orbitals,
  start: Arrangement,
  hop: Hop,
) {
  claim if start.after(:single(hop)) is some(end) and hop.to < orbitals.size {
    has_bit(orbitals.destinations(hop.from, 0), hop.to)
      == (orbitals.total_label(end.arrangement) == orbitals.total_label(start))
  }

  symmetry.hopping_changes_the_label(orbitals, start, hop)
  changes_cancel(orbitals.total_label(start), 0, orbitals.label(hop.from), orbitals.label(hop.to))
}

pub proof fn the_filter_drops_a_double_just_if_it_changes_the_label(
  orbitals: Orbitals,
  start: Arrangement,
  first: Hop,
  second: Hop,
) {
  claim if start.after(:double(first, second)) is some(end) and second.to < orbitals.size {
    has_bit(orbitals.destinations(second.from, orbitals.change_of(first)), second.to)
      == (orbitals.total_label(end.arrangement) == orbitals.total_label(start))
  }

  middle = start.after_hop(first).arrangement

  // Each hop XORs its change into the label, so the label is kept just if the two cancel.
  symmetry.hopping_changes_the_label(orbitals, start, first)
  symmetry.hopping_changes_the_label(orbitals, middle, second)
  (from, to) = (orbitals.label(second.from), orbitals.label(second.to))
  changes_cancel(orbitals.total_label(start), orbitals.change_of(first), from, to)
}

pub proof fn indexing_undoes_unindexing(space: Space, index: Int) {
  require 0 <= index < space.size
  claim space.arrangement_at(index) is some(found) and space.index_of(found) == index
}

pub proof fn unindexing_undoes_indexing(space: Space, arrangement: Arrangement) {
  require space.has(arrangement)
  claim space.index_of(arrangement) is some(index) and space.arrangement_at(index) == arrangement

  if space.index_of(arrangement) is some(index) {
    spaces.an_index_is_inside_its_block(space, index, arrangement)
    if space.arrangement_at(index) is some(found) {
      spaces.no_index_is_shared(space, index, arrangement, found)
    }
  }
}

pub proof fn indexes_go_by_up_label_then_up_word_then_down_word(
  space: Space,
  a: Arrangement,
  b: Arrangement,
) {
  spec a_label = space.ranking.orbitals.label_below(a.up, 64)
  spec b_label = space.ranking.orbitals.label_below(b.up, 64)
  claim if space.index_of(a) is some(a_index) and space.index_of(b) is some(b_index) {
    (a_index < b_index) == ((a_label, a.up, a.down) < (b_label, b.up, b.down))
  }

  if space.index_of(a) is some(a_index) and space.index_of(b) is some(b_index) {
    spaces.indexes_are_in_order(space, a_index, a, b_index, b)
    spaces.indexes_are_in_order(space, b_index, b, a_index, a)
  }
}

proof fn changes_cancel(label: Label, change: Label, from: Label, to: Label) {
  claim (label ^ (from ^ to) == label) == (to == from) by bits
  claim ((label ^ change) ^ (from ^ to) == label) == (to == from ^ change) by bits
}

proof fn the_reverse_undoes_a_hop(start: Arrangement, hop: Hop) {
  spec there = start.after_hop(hop)
  spec back = there.arrangement.after_hop(hop.reversed())
  claim back.arrangement == start and back.sign == there.sign

  word = start.word(hop.spin)
  prove bits.moved(bits.moved(word, hop.from, hop.to), hop.to, hop.from) == word by bits
  bits.crossing_flips_the_sign(word, hop.from, hop.to, hop.to, hop.from)
  bits.passing_has_no_direction(word, hop.from, hop.to)
}

proof fn hops_commute(start: Arrangement, a: Hop, b: Hop) {
  require start.after(:double(a, b)) is not none
  claim start.after_hop(a).then(b) == start.after_hop(b).then(a)

  if a.spin == b.spin {
    word = start.word(a.spin)
    prove bits.moved(bits.moved(word, a.from, a.to), b.from, b.to)
      == bits.moved(bits.moved(word, b.from, b.to), a.from, a.to) by bits
    bits.crossing_flips_the_sign(word, a.from, a.to, b.from, b.to)
    bits.crossing_flips_the_sign(word, b.from, b.to, a.from, a.to)
  }
}

// The two walks take closures, so what they allocate is claimed of a function that calls them.
pub fn count_all_moves(space: Space) -> Int {
  claim never allocates

  var count = 0
  space.each((_, start) => space.ranking.orbitals.each_move(start, (_, _) => { count += 1 }))
  count
}

// `each` visits every index once, in order, and with the arrangement that `index_of` gives it to.
pub fn each_agrees_with_index_of(space: Space) -> Bool {
  claim result
  claim never panics
  claim terminates

  var count = 0, is_right = true
  space.each((index, arrangement) => {
    invariant is_right and count == index

    if index != count or space.index_of(arrangement) != index { is_right = false }
    count += 1
  })

  is_right and count == space.size
}

pub proof fn a_double_has_one_density_in_either_order(
  densities: Densities,
  first: Hop,
  second: Hop,
) {
  claim identical(densities.of(:double(first, second)), densities.of(:double(second, first)))
}

pub proof fn a_double_whose_hops_share_a_slot_has_no_density(
  densities: Densities,
  first: Hop,
  second: Hop,
) {
  spec share_an_orbital = first.from == second.from
    or first.from == second.to
    or first.to == second.from
    or first.to == second.to
  claim if first.spin == second.spin and share_an_orbital {
    densities.of(:double(first, second)) == 0.0
  }
}
