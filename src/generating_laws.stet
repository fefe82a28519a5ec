// Says which moves `each_move` visits, in terms of `after` and labels alone.
part of laws

// Whatever `each_move` gives its caller is what `after` gives for that move.
pub fn each_move_agrees_with_after(orbitals: Orbitals, start: Arrangement) -> Bool {
  require orbitals.can_hold(start)
  claim result
  claim terminates

  var is_right = true
  orbitals.each_move(start, (move, end) => {
    // Each call keeps this, since `Tally.offer` only passes on what `after` gives.
    invariant is_right

    if start.after(move) != end { is_right = false }
  })

  is_right
}

// `each_move` visits once each move that it `generates`, and no other (generating.stet).
pub proof fn a_move_is_omitted_just_if_it_changes_the_label(
  orbitals: Orbitals,
  start: Arrangement,
  move: Move,
) {
  require orbitals.can_hold(start)
  claim orbitals.generates(start, move)
    == (is_standard(move) and keeps_the_label(orbitals, start, move))

  if is_standard(move) and start.after(move) is some(end) {
    the_end_fits_if_the_hops_do(orbitals, start, move, end.arrangement)
  }

  match move {
    :single(hop) => the_filter_drops_a_single_just_if_it_changes_the_label(orbitals, start, hop)
    :double(first, second) =>
      the_filter_drops_a_double_just_if_it_changes_the_label(orbitals, start, first, second)
  }
}

spec fn keeps_the_label(orbitals: Orbitals, start: Arrangement, move: Move) -> Bool {
  start.after(move) is some(end)
    and orbitals.can_hold(end.arrangement)
    and orbitals.total_label(end.arrangement) == orbitals.total_label(start)
}

// A double can be written in up to four ways, and this is the one that's generated.
spec fn is_standard(move: Move) -> Bool {
  match move {
    :single(hop) => hop.from != hop.to
    :double(a, b) => a.from != a.to
      and b.from != b.to
      and if a.spin == b.spin { a.from < b.from and a.to < b.to } else { a.spin is :up }
  }
}

spec fn standard_form(move: Move) -> Move {
  :double(a, b) = move else return move
  if a.spin != b.spin {
    return if a.spin is :up { move } else { :double(b, a) }
  }

  :double(
    Hop { ..a, from: min(a.from, b.from), to: min(a.to, b.to) },
    Hop { ..a, from: max(a.from, b.from), to: max(a.to, b.to) },
  )
}

pub proof fn a_standard_move_leads_wherever_any_does(start: Arrangement, move: Move) {
  claim if start.after(move) is some(end) and not has_hop(move, hop => hop.from == hop.to) {
    is_standard(standard_form(move))
      and start.after(standard_form(move)) is some(same)
      and same.arrangement == end.arrangement
  }

  if move is :double(a, b) and a.spin == b.spin {
    word = start.word(a.spin)
    end = bits.moved(bits.moved(word, a.from, a.to), b.from, b.to)
    prove bits.moved(bits.moved(word, b.from, b.to), a.from, a.to) == end by bits
    prove bits.moved(bits.moved(word, a.from, b.to), b.from, a.to) == end by bits
    prove bits.moved(bits.moved(word, b.from, a.to), a.from, b.to) == end by bits
  }
}

pub proof fn no_two_standard_moves_lead_to_one_arrangement(start: Arrangement, a: Move, b: Move) {
  require is_standard(a), is_standard(b)
  claim if start.after(a) is some(a_end)
      and start.after(b) is some(b_end)
      and a_end.arrangement == b_end.arrangement {
    a == b
  }

  if start.after(a) is some(a_end)
      and start.after(b) is some(b_end)
      and a_end.arrangement == b_end.arrangement {
    the_end_shows_the_hops(start, a, a_end.arrangement)
    the_end_shows_the_hops(start, b, a_end.arrangement)
  }
}

spec fn has_hop(move: Move, test: fn(Hop) -> Bool) -> Bool {
  match move {
    :single(hop) => test(hop)
    :double(first, second) => test(first) or test(second)
  }
}

proof fn the_end_shows_the_hops(start: Arrangement, move: Move, end: Arrangement) {
  require is_standard(move), start.after(move) is some(outcome) and outcome.arrangement == end
  claim every spin: Spin {
    every at in 0..64 {
      (was_full, is_full) = (has_bit(start.word(spin), at), has_bit(end.word(spin), at))
      (was_full and not is_full) == has_hop(move, hop => hop.spin == spin and hop.from == at)
        and (is_full and not was_full) == has_hop(move, hop => hop.spin == spin and hop.to == at)
    }
  }
}

proof fn the_end_fits_if_the_hops_do(
  orbitals: Orbitals,
  start: Arrangement,
  move: Move,
  end: Arrangement,
) {
  require orbitals.can_hold(start), is_standard(move)
  require start.after(move) is some(outcome) and outcome.arrangement == end
  claim orbitals.can_hold(end) == not has_hop(move, hop => hop.to >= orbitals.size)

  spaces.holding_is_fitting(orbitals, start)
  spaces.holding_is_fitting(orbitals, end)
  the_end_shows_the_hops(start, move, end)
}
