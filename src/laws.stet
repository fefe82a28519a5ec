// The package's rules that compare several calls. This file is only here for its proofs.
import ./bits
import ./moves { Arrangement, Hop, Move }

pub proof fn a_move_keeps_the_electron_counts(start: Arrangement, move: Move) {
  claim if start.after(move) is some(end) {
    end.arrangement.up.count_ones() == start.up.count_ones()
      and end.arrangement.down.count_ones() == start.down.count_ones()
  }
}

pub proof fn the_sign_flips_for_each_electron_passed(start: Arrangement, hop: Hop) {
  spec own_spin = if hop.spin is :up { start.up } else { start.down }
  spec passed =
    range_list(0, 64).count(at => has_bit(own_spin, at) and bits.is_between(at, hop.from, hop.to))
  claim if start.after(:single(hop)) is some(end) { (end.sign == :minus) == (passed % 2 == 1) }

  bits.passing_counts_the_occupied(own_spin, hop.from, hop.to)
}

pub proof fn the_reverse_undoes_a_move(start: Arrangement, move: Move) {
  claim if start.after(move) is some(there) {
    there.arrangement.after(move.reversed()) is some(back)
      and back.arrangement == start
      and there.sign == back.sign
      and there.sign.times(back.sign) == :plus
  }

  match move {
    :single(hop) => the_reverse_undoes_a_hop(start, hop)
    :double(first, second) => if start.after(move) is some(there) {
      middle = start.after_hop(second).arrangement
      hops_commute(start, first, second)
      the_reverse_undoes_a_hop(middle, first)
      the_reverse_undoes_a_hop(start, second)
      prove there.arrangement.allows(first.reversed())
      prove there.arrangement.allows(second.reversed())
    }
  }
}

proof fn the_reverse_undoes_a_hop(start: Arrangement, hop: Hop) {
  spec there = start.after_hop(hop)
  spec back = there.arrangement.after_hop(hop.reversed())
  claim back.arrangement == start and back.sign == there.sign

  word = start.word(hop.spin)
  prove bits.moved(bits.moved(word, hop.from, hop.to), hop.to, hop.from) == word by bits
  bits.crossing_flips_the_sign(word, hop.from, hop.to, hop.to, hop.from)
  bits.passing_has_no_direction(word, hop.from, hop.to)
}

proof fn hops_commute(start: Arrangement, a: Hop, b: Hop) {
  require start.after(:double(a, b)) is not none
  claim start.after_hop(a).then(b) == start.after_hop(b).then(a)

  if a.spin == b.spin {
    word = start.word(a.spin)
    prove bits.moved(bits.moved(word, a.from, a.to), b.from, b.to)
      == bits.moved(bits.moved(word, b.from, b.to), a.from, a.to) by bits
    bits.crossing_flips_the_sign(word, a.from, a.to, b.from, b.to)
    bits.crossing_flips_the_sign(word, b.from, b.to, a.from, a.to)
  }
}
