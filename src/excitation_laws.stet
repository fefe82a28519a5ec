// The rules for making a move from spin-orbital numbers.
part of laws

pub proof fn a_move_without_a_stay_is_the_same_by_its_numbers(start: Arrangement, move: Move) {
  claim match move {
    :single(hop) => hop.from == hop.to
      or start.after(move) == start.after_excitation(:single(emptied_by(hop), filled_by(hop)))
    :double(first, second) => first.from == first.to
      or second.from == second.to
      or start.after(move) == start.after_excitation(
        :double(emptied_by(first), emptied_by(second), filled_by(first), filled_by(second))
      )
  }
}

spec fn emptied_by(hop: Hop) -> Int {
  2 * hop.from + if hop.spin is :up { 0 } else { 1 }
}

spec fn filled_by(hop: Hop) -> Int {
  2 * hop.to + if hop.spin is :up { 0 } else { 1 }
}

pub proof fn an_excitation_needs_just_electrons_and_free_slots_of_their_spins(
  start: Arrangement,
  excitation: Excitation,
) {
  claim (start.after_excitation(excitation) is not none) == match excitation {
    :single(i, a) => is_occupied(start, i) and is_free(start, a) and i % 2 == a % 2
    :double(i, j, a, b) => is_occupied(start, i)
      and is_occupied(start, j)
      and is_free(start, a)
      and is_free(start, b)
      and i != j
      and a != b
      and i % 2 + j % 2 == a % 2 + b % 2
  }
}

spec fn is_occupied(start: Arrangement, number: Int) -> Bool {
  0 <= number <= 127 and has_bit(if number % 2 == 0 { start.up } else { start.down }, number / 2)
}

spec fn is_free(start: Arrangement, number: Int) -> Bool {
  0 <= number <= 127 and not is_occupied(start, number)
}

pub proof fn an_excitation_keeps_the_electron_counts(start: Arrangement, excitation: Excitation) {
  claim if start.after_excitation(excitation) is some(end) {
    end.arrangement.up.count_ones() == start.up.count_ones()
      and end.arrangement.down.count_ones() == start.down.count_ones()
  }
}

pub proof fn an_excitation_takes_its_steps_in_turn(start: Arrangement, excitation: Excitation) {
  spec before = Outcome { arrangement: start, sign: :plus }
  claim if start.after_excitation(excitation) is some(end) {
    end == match excitation {
      :single(i, a) => step(step(before, i), a)
      :double(i, j, a, b) => step(step(step(step(before, i), j), b), a)
    }
  }

  an_excitation_needs_just_electrons_and_free_slots_of_their_spins(start, excitation)
  if start.after_excitation(excitation) is not none {
    match excitation {
      :single(i, a) => a_hop_is_two_steps(before, i, a)
      :double(i, j, a, b) => {
        // The steps are put in the order of the hops that the numbers pair into.
        (from_i, from_j) = if i % 2 == a % 2 { (a, b) } else { (b, a) }
        a_hop_is_two_steps(before, i, from_i)
        a_hop_is_two_steps(step(step(before, i), from_i), j, from_j)
        exchanging_steps_flips_the_sign(step(before, i), j, from_i)
        exchanging_steps_flips_the_sign(step(step(before, i), j), a, b)
      }
    }
  }
}

type Number = Int where 0 <= it <= 127

// Empties or fills a slot, and flips the sign for each electron that's in an earlier one.
spec fn step(before: Outcome, number: Number) -> Outcome {
  Arrangement { up, down } = before.arrangement
  orbital = number / 2
  (arrangement, earlier) = if number % 2 == 0 {
    (Arrangement { up: up ^ bits.only(orbital), down }, Int(bits.count_below(up, orbital)))
  } else {
    (
      Arrangement { up, down: down ^ bits.only(orbital) },
      up.count_ones() + bits.count_below(down, orbital),
    )
  }

  Outcome {
    arrangement,
    sign: if earlier % 2 == 0 { before.sign } else { before.sign.times(:minus) },
  }
}

spec fn hop_of(from: Number, to: Number) -> Hop {
  Hop { spin: if from % 2 == 0 { :up } else { :down }, from: from / 2, to: to / 2 }
}

proof fn a_hop_is_two_steps(before: Outcome, from: Number, to: Number) {
  require is_occupied(before.arrangement, from), is_free(before.arrangement, to), from % 2 == to % 2
  claim before.then(hop_of(from, to)) == step(step(before, from), to)

  hop = hop_of(from, to)
  word = before.arrangement.word(hop.spin)
  bits.passing_is_counting_below_both_ends(word, hop.from, hop.to)
  bits.flipping_changes_the_count_below(word, hop.from, hop.to)
}

proof fn exchanging_steps_flips_the_sign(before: Outcome, a: Number, b: Number) {
  require a != b

  spec a_first = step(step(before, a), b)
  spec b_first = step(step(before, b), a)
  claim a_first.arrangement == b_first.arrangement and a_first.sign != b_first.sign

  word = before.arrangement.word(hop_of(a, b).spin)
  bits.flipping_changes_the_count_below(word, a / 2, b / 2)
  bits.flipping_changes_the_count_below(word, b / 2, a / 2)
  bits.flipping_changes_the_count(before.arrangement.up, a / 2)
  bits.flipping_changes_the_count(before.arrangement.up, b / 2)
}

pub proof fn the_reverse_undoes_an_excitation(start: Arrangement, excitation: Excitation) {
  spec reversed = match excitation {
    :single(i, a) => Excitation.single(a, i)
    :double(i, j, a, b) => Excitation.double(a, b, i, j)
  }

  claim if start.after_excitation(excitation) is some(there) {
    there.arrangement.after_excitation(reversed) == Outcome { arrangement: start, sign: there.sign }
  }

  if start.after_excitation(excitation) is not none {
    match excitation {
      :single(i, a) => the_reverse_undoes_a_move(start, :single(hop_of(i, a)))
      :double(i, j, a, b) => if i % 2 == a % 2 {
        the_reverse_undoes_a_move(start, :double(hop_of(i, a), hop_of(j, b)))
      } else {
        a_double_is_the_same_in_either_order(start, hop_of(i, b), hop_of(j, a))
        the_reverse_undoes_a_move(start, :double(hop_of(j, a), hop_of(i, b)))
      }
    }
  }
}
