// Generates the moves that an arrangement can make.
part of symmetry

// Calls `visit` once with each move of one or two electrons that keeps the label, and where it
// leads. It stops at the first call that fails.
//
// No hop is a stay. A double's first hop is its up one, or if both have one spin, the one with the
// lower `from` and the lower `to`. So no two of the moves lead to the same arrangement.
pub inline fn Orbitals.each_move<E>(self, start: Arrangement, visit: fn(Move, Outcome) fails E)
    fails E {
  require @can_hold(start)

  @each_move_of_spin(start, :up, visit)
  @each_move_of_spin(start, :down, visit)
  @each_hop(start, :up, first => {
    middle = start.after_hop(first)
    @each_hop_changing(@change_of(first), :down, start.down, ~start.down, second => {
      visit(:double(first, second), middle.then(second))
    })
  })
}

internal inline fn Orbitals.each_move_of_spin<E>(
  self,
  start: Arrangement,
  spin: Spin,
  visit: fn(Move, Outcome) fails E,
) fails E {
  word = start.word(spin)
  @each_hop_changing(0, spin, word, ~word, hop => visit(:single(hop), start.after_hop(hop)))

  // The first hop of a double may do anything to the label, as long as the second undoes it.
  @each_hop(start, spin, first => {
    middle = start.after_hop(first)
    later_electrons = word & bits.above(first.from)
    later_holes = ~word & bits.above(first.to)
    @each_hop_changing(@change_of(first), spin, later_electrons, later_holes, second => {
      visit(:double(first, second), middle.then(second))
    })
  })
}

inline fn Orbitals.each_hop<E>(self, start: Arrangement, spin: Spin, visit: fn(Hop) fails E)
    fails E {
  word = start.word(spin)
  holes = ~word & bits.below(@size)
  bits.each_orbital(word, from => bits.each_orbital(holes, to => visit(Hop { spin, from, to })))
}

// Visits the hops from one of `origins` to one of `ends` that XOR `change` into the label.
internal inline fn Orbitals.each_hop_changing<E>(
  self,
  change: Label,
  spin: Spin,
  origins: Word,
  ends: Word,
  visit: fn(Hop) fails E,
) fails E {
  bits.each_orbital(origins, from => {
    bits.each_orbital(ends & @destinations(from, change), to => visit(Hop { spin, from, to }))
  })
}
