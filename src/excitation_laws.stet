// The rules for making a move from spin-orbital numbers.
part of laws

pub proof fn a_move_without_a_stay_is_the_same_by_its_numbers(start: Arrangement, move: Move) {
  claim match move {
    :single(hop) => hop.from == hop.to
      or start.after(move) == start.after_excitation(:single(emptied_by(hop), filled_by(hop)))
    :double(first, second) => first.from == first.to
      or second.from == second.to
      or start.after(move) == start.after_excitation(
        :double(emptied_by(first), emptied_by(second), filled_by(first), filled_by(second))
      )
  }
}

spec fn emptied_by(hop: Hop) -> Int {
  2 * hop.from + if hop.spin is :up { 0 } else { 1 }
}

spec fn filled_by(hop: Hop) -> Int {
  2 * hop.to + if hop.spin is :up { 0 } else { 1 }
}

pub proof fn an_excitation_needs_just_electrons_and_free_slots_of_their_spins(
  start: Arrangement,
  excitation: Excitation,
) {
  claim (start.after_excitation(excitation) is not none) == match excitation {
    :single(i, a) => is_occupied(start, i) and is_free(start, a) and i % 2 == a % 2
    :double(i, j, a, b) => is_occupied(start, i)
      and is_occupied(start, j)
      and is_free(start, a)
      and is_free(start, b)
      and i != j
      and a != b
      and i % 2 + j % 2 == a % 2 + b % 2
  }
}

spec fn is_occupied(start: Arrangement, number: Int) -> Bool {
  0 <= number <= 127 and has_bit(if number % 2 == 0 { start.up } else { start.down }, number / 2)
}

spec fn is_free(start: Arrangement, number: Int) -> Bool {
  0 <= number <= 127 and not is_occupied(start, number)
}

pub proof fn an_excitation_keeps_the_electron_counts(start: Arrangement, excitation: Excitation) {
  claim if start.after_excitation(excitation) is some(end) {
    end.arrangement.up.count_ones() == start.up.count_ones()
      and end.arrangement.down.count_ones() == start.down.count_ones()
  }
}
