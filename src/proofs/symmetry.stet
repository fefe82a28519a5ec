part of symmetry

proof fn an_empty_word_has_no_label(orbitals: Orbitals, end: Count) {
  claim orbitals.label_below(0, end) == 0

  if end > 0 { an_empty_word_has_no_label(orbitals, end - 1) }
}

pub proof fn flipping_changes_the_label(
  orbitals: Orbitals,
  word: Word,
  orbital: Orbital,
  end: Count,
) {
  claim orbitals.label_below(word ^ bits.only(orbital), end)
    == orbitals.label_below(word, end) ^ if orbital < end { orbitals.label(orbital) } else { 0 }

  if end > 0 {
    flipping_changes_the_label(orbitals, word, orbital, end - 1)
    prove has_bit(word ^ bits.only(orbital), end - 1)
      == (has_bit(word, end - 1) != (orbital == end - 1)) by bits
  }
}

pub proof fn hopping_changes_the_label(orbitals: Orbitals, start: Arrangement, hop: Hop) {
  claim orbitals.total_label(start.after_hop(hop).arrangement)
    == orbitals.total_label(start) ^ orbitals.change_of(hop)

  word = start.word(hop.spin)
  flipping_changes_the_label(orbitals, word, hop.from, 64)
  flipping_changes_the_label(orbitals, word ^ bits.only(hop.from), hop.to, 64)
  regroup(
    orbitals.label_below(start.up, 64),
    orbitals.label_below(start.down, 64),
    orbitals.label(hop.from),
    orbitals.label(hop.to),
  )
}

proof fn regroup(up: Label, down: Label, from: Label, to: Label) {
  claim ((up ^ from) ^ to) ^ down == (up ^ down) ^ (from ^ to) by bits
  claim up ^ ((down ^ from) ^ to) == (up ^ down) ^ (from ^ to) by bits
}
