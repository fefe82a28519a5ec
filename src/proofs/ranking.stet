// What a rank is, an orbital at a time, and why each rank has just one word.
part of ranking

pub spec fn fits(word: Word, end: Int) -> Bool {
  every at in end..64 { not has_bit(word, at) }
}

spec fn ones_below(word: Word, end: Int) -> Int {
  claim result >= 0

  if end <= 0 { 0 } else { ones_below(word, end - 1) + Int(has_bit(word, end - 1)) }
}

// How many words fit below `end`, and have these electrons and this label.
pub spec fn ways(orbitals: Orbitals, end: Count, electrons: Int, label: Label) -> Int {
  claim result >= 0

  if end == 0 { return Int(electrons == 0 and label == 0) }
  rest = label ^ orbitals.label(end - 1)
  with_top = if electrons <= 0 { 0 } else { ways(orbitals, end - 1, electrons - 1, rest) }
  ways(orbitals, end - 1, electrons, label) + with_top
}

pub spec fn rank_below(orbitals: Orbitals, word: Word, end: Count) -> Int {
  if end == 0 { return 0 }
  smaller = ways(orbitals, end - 1, ones_below(word, end), orbitals.label_below(word, end))
  rank_below(orbitals, word, end - 1) + if has_bit(word, end - 1) { smaller } else { 0 }
}

pub spec fn has_rank(
  orbitals: Orbitals,
  word: Word,
  electrons: Int,
  label: Label,
  rank: Int,
) -> Bool {
  fits(word, orbitals.size)
    and word.count_ones() == electrons
    and orbitals.label_below(word, 64) == label
    and rank_below(orbitals, word, 64) == rank
}

// Whether the part of a word that's below `end` has the highest rank of its kind.
spec fn is_last_below(orbitals: Orbitals, word: Word, end: Count) -> Bool {
  rank_below(orbitals, word, end) + 1
    == ways(orbitals, end, ones_below(word, end), orbitals.label_below(word, end))
}

// What the top of a word adds to its rank, if the rest has these electrons and this label.
pub spec fn rank_added(
  orbitals: Orbitals,
  top: Word,
  electrons: Int,
  label: Label,
  end: Count,
) -> Int {
  if end == 0 { return 0 }
  smaller = ways(
    orbitals,
    end - 1,
    electrons + ones_below(top, end),
    label ^ orbitals.label_below(top, end),
  )

  rank_added(orbitals, top, electrons, label, end - 1)
    + if has_bit(top, end - 1) { smaller } else { 0 }
}

pub spec fn is_split(word: Word, cut: Int, bottom: Word, top: Word) -> Bool {
  every at in 0..64 {
    has_bit(bottom, at) == (at < cut and has_bit(word, at))
      and has_bit(top, at) == (at >= cut and has_bit(word, at))
  }
}

pub spec fn unranked(
  orbitals: Orbitals,
  end: Count,
  electrons: Int,
  label: Label,
  rank: Int,
) -> Word {
  if end == 0 or electrons <= 0 { return 0 }
  without = ways(orbitals, end - 1, electrons, label)
  if rank < without { return unranked(orbitals, end - 1, electrons, label, rank) }
  rest = label ^ orbitals.label(end - 1)
  bits.only(end - 1) | unranked(orbitals, end - 1, electrons - 1, rest, rank - without)
}

spec fn is_filled(orbitals: Orbitals, counts: [Triangle], last: Count) -> Bool {
  orbitals.is_label_limit(counts.size) and every label in 0..counts.size {
    every end in 0..last + 1 { is_counted(orbitals, counts, label, max_orbitals + 1, end) }
  }
}

spec fn is_counted(
  orbitals: Orbitals,
  counts: [Triangle],
  label: Int,
  limit: Int,
  end: Count,
) -> Bool {
  every electrons in 0..limit {
    counts[label][electrons][end] == ways(orbitals, end, electrons, Label(label))
  }
}

proof fn the_lowest_is_next(word: Word, done: Count, remaining: Word, lowest: Orbital) {
  require remaining == word & ~bits.below(done),
    remaining != 0,
    lowest == remaining.trailing_zeros()
  claim done <= lowest and has_bit(word, lowest) by bits
  claim every at in 0..64 { not (done <= at < lowest and has_bit(word, at)) } by bits
  claim remaining & (remaining - 1) == word & ~bits.below(lowest + 1) by bits
}

proof fn holes_add_nothing(orbitals: Orbitals, word: Word, start: Count, end: Count) {
  require start <= end, every at in start..end { not has_bit(word, at) }
  claim ones_below(word, end) == ones_below(word, start)
  claim orbitals.label_below(word, end) == orbitals.label_below(word, start)
  claim rank_below(orbitals, word, end) == rank_below(orbitals, word, start)

  if start < end { holes_add_nothing(orbitals, word, start, end - 1) }
}

proof fn higher_bits_are_ignored(orbitals: Orbitals, a: Word, b: Word, end: Count) {
  require every at in 0..end { has_bit(a, at) == has_bit(b, at) }
  claim ones_below(a, end) == ones_below(b, end)
  claim orbitals.label_below(a, end) == orbitals.label_below(b, end)
  claim rank_below(orbitals, a, end) == rank_below(orbitals, b, end)

  if end > 0 { higher_bits_are_ignored(orbitals, a, b, end - 1) }
}

proof fn xor_undoes_itself(a: Label, b: Label) { claim (a ^ b) ^ b == a and a ^ 0 == a by bits }

proof fn or_regroups(a: Word, b: Word, c: Word) { claim (a | b) | c == a | (b | c) by bits }

proof fn xor_stays_on_its_side(orbitals: Orbitals, limit: Size, label: Label, orbital: Orbital) {
  require orbitals.is_label_limit(limit)
  claim (label ^ orbitals.label(orbital) < limit) == (label < limit)
}

pub proof fn labels_stay_below_the_limit(
  orbitals: Orbitals,
  limit: Size,
  end: Count,
  electrons: Int,
  label: Label,
) {
  require orbitals.is_label_limit(limit)
  claim label < limit or ways(orbitals, end, electrons, label) == 0

  if end == 0 or label < limit { return }
  top = orbitals.label(end - 1)
  xor_stays_on_its_side(orbitals, limit, label, end - 1)
  labels_stay_below_the_limit(orbitals, limit, end - 1, electrons, label)
  if electrons > 0 {
    labels_stay_below_the_limit(orbitals, limit, end - 1, electrons - 1, label ^ top)
  }
}

proof fn unranking_undoes_ranking_below(orbitals: Orbitals, word: Word, end: Count) {
  spec electrons = ones_below(word, end)
  spec label = orbitals.label_below(word, end)
  spec rank = rank_below(orbitals, word, end)
  claim 0 <= rank < ways(orbitals, end, electrons, label)
  claim unranked(orbitals, end, electrons, label, rank) == word & bits.below(end)

  if end > 0 {
    top = end - 1
    unranking_undoes_ranking_below(orbitals, word, top)
    xor_undoes_itself(orbitals.label_below(word, top), orbitals.label(top))
    prove word & bits.below(end)
      == if has_bit(word, top) {
        bits.only(top) | (word & bits.below(top))
      } else {
        word & bits.below(top)
      } by bits
  }
}

proof fn ranking_undoes_unranking_below(
  orbitals: Orbitals,
  end: Count,
  electrons: Int,
  label: Label,
  rank: Int,
) {
  require 0 <= rank < ways(orbitals, end, electrons, label), electrons >= 0

  spec word = unranked(orbitals, end, electrons, label, rank)
  claim fits(word, end)
  claim ones_below(word, end) == electrons and orbitals.label_below(word, end) == label
  claim rank_below(orbitals, word, end) == rank

  if end == 0 { return }
  top = end - 1
  without = ways(orbitals, top, electrons, label)
  if rank < without {
    ranking_undoes_unranking_below(orbitals, top, electrons, label, rank)
  } else {
    rest = label ^ orbitals.label(top)
    lower = unranked(orbitals, top, electrons - 1, rest, rank - without)
    ranking_undoes_unranking_below(orbitals, top, electrons - 1, rest, rank - without)

    higher_bits_are_ignored(orbitals, word, lower, top)
  }
}

proof fn ones_are_counted(word: Word, end: Count) {
  claim ones_below(word, end) == range_list(0, end).count(at => has_bit(word, at))

  if end > 0 { ones_are_counted(word, end - 1) }
}

proof fn all_ones_are_counted(word: Word) {
  claim ones_below(word, 64) == word.count_ones()

  ones_are_counted(word, 64)
  bits.ones_are_counted(word, 64)
}

pub proof fn unranking_undoes_ranking(orbitals: Orbitals, word: Word) {
  require fits(word, orbitals.size)

  spec label = orbitals.label_below(word, 64)
  spec rank = rank_below(orbitals, word, 64)
  claim 0 <= rank < ways(orbitals, orbitals.size, word.count_ones(), label)
  claim unranked(orbitals, orbitals.size, word.count_ones(), label, rank) == word

  all_ones_are_counted(word)
  holes_add_nothing(orbitals, word, orbitals.size, 64)
  unranking_undoes_ranking_below(orbitals, word, orbitals.size)
  fitting_is_a_mask(word, orbitals.size)
}

pub proof fn ranking_undoes_unranking(
  orbitals: Orbitals,
  electrons: Count,
  label: Label,
  rank: Int,
) {
  require 0 <= rank < ways(orbitals, orbitals.size, electrons, label)

  spec word = unranked(orbitals, orbitals.size, electrons, label, rank)
  claim fits(word, orbitals.size) and word.count_ones() == electrons
  claim orbitals.label_below(word, 64) == label and rank_below(orbitals, word, 64) == rank

  ranking_undoes_unranking_below(orbitals, orbitals.size, electrons, label, rank)
  all_ones_are_counted(word)
  holes_add_nothing(orbitals, word, orbitals.size, 64)
}

proof fn ranks_are_in_order_below(orbitals: Orbitals, a: Word, b: Word, end: Count) {
  require ones_below(a, end) == ones_below(b, end)
  require orbitals.label_below(a, end) == orbitals.label_below(b, end)
  require a & bits.below(end) < b & bits.below(end)
  claim rank_below(orbitals, a, end) < rank_below(orbitals, b, end)

  top = end - 1
  if has_bit(a, top) == has_bit(b, top) {
    xor_undoes_itself(orbitals.label_below(a, top), orbitals.label(top))
    xor_undoes_itself(orbitals.label_below(b, top), orbitals.label(top))
    ranks_are_in_order_below(orbitals, a, b, top)
  } else {
    // Only `b` has the top orbital, so it comes after all the words that leave that empty.
    prove has_bit(b, top) by bits
    unranking_undoes_ranking_below(orbitals, a, top)
    unranking_undoes_ranking_below(orbitals, b, top)
  }
}

pub proof fn ranks_are_in_order(orbitals: Orbitals, a: Word, b: Word) {
  spec are_alike =
    a.count_ones() == b.count_ones() and orbitals.label_below(a, 64) == orbitals.label_below(b, 64)
  claim if are_alike and a < b { rank_below(orbitals, a, 64) < rank_below(orbitals, b, 64) }

  all_ones_are_counted(a)
  all_ones_are_counted(b)
  if are_alike and a < b { ranks_are_in_order_below(orbitals, a, b, 64) }
}

proof fn an_empty_start_is_last(orbitals: Orbitals, word: Word, end: Count) {
  require every at in 0..end { not has_bit(word, at) }
  claim ones_below(word, end) == 0 and orbitals.label_below(word, end) == 0
  claim is_last_below(orbitals, word, end)

  if end > 0 { an_empty_start_is_last(orbitals, word, end - 1) }
}

// Whether two words have as many electrons and the same label below `end`, and `b` is ranked next.
spec fn is_next_below(orbitals: Orbitals, a: Word, b: Word, end: Count) -> Bool {
  ones_below(b, end) == ones_below(a, end)
    and orbitals.label_below(b, end) == orbitals.label_below(a, end)
    and rank_below(orbitals, b, end) == rank_below(orbitals, a, end) + 1
}

proof fn the_same_top_adds_the_same(orbitals: Orbitals, a: Word, b: Word, cut: Count, end: Count) {
  require cut <= end, is_next_below(orbitals, a, b, cut)
  require every at in cut..end { has_bit(a, at) == has_bit(b, at) }
  claim is_next_below(orbitals, a, b, end)

  if cut < end { the_same_top_adds_the_same(orbitals, a, b, cut, end - 1) }
}

proof fn filling_a_hole_adds_one(
  orbitals: Orbitals,
  word: Word,
  hole: Orbital,
  lowest: Word,
  next: Word,
) {
  spec electrons = ones_below(word, hole)
  spec label = orbitals.label_below(word, hole)
  spec rest = label ^ orbitals.label(hole)

  require fits(word, orbitals.size), hole < orbitals.size, not has_bit(word, hole)
  require is_last_below(orbitals, word, hole)
  require electrons > 0, ways(orbitals, hole, electrons - 1, rest) > 0
  require lowest == unranked(orbitals, hole, electrons - 1, rest, 0)
  require next == (word & bits.above(hole)) | bits.only(hole) | lowest

  spec rank = rank_below(orbitals, word, 64)
  claim has_rank(orbitals, next, word.count_ones(), orbitals.label_below(word, 64), rank + 1)

  ranking_undoes_unranking_below(orbitals, hole, electrons - 1, rest, 0)

  higher_bits_are_ignored(orbitals, next, lowest, hole)
  xor_undoes_itself(label, orbitals.label(hole))
  the_same_top_adds_the_same(orbitals, word, next, hole + 1, 64)
  all_ones_are_counted(word)
  all_ones_are_counted(next)
}

pub proof fn fitting_is_a_mask(word: Word, end: Count) {
  claim fits(word, end) == (word & bits.below(end) == word)
}

proof fn the_parts_add_up_below(
  orbitals: Orbitals,
  word: Word,
  cut: Int,
  bottom: Word,
  top: Word,
  end: Count,
) {
  require is_split(word, cut, bottom, top)

  spec electrons = ones_below(bottom, end)
  spec label = orbitals.label_below(bottom, end)
  claim ones_below(word, end) == electrons + ones_below(top, end)
  claim orbitals.label_below(word, end) == label ^ orbitals.label_below(top, end)
  claim rank_below(orbitals, word, end)
    == rank_below(orbitals, bottom, end) + rank_added(orbitals, top, electrons, label, end)

  if end <= max(cut, 0) {
    higher_bits_are_ignored(orbitals, word, bottom, end)
    holes_add_nothing(orbitals, top, 0, end)
    an_empty_top_adds_nothing(orbitals, top, electrons, label, end)
  } else {
    the_parts_add_up_below(orbitals, word, cut, bottom, top, end - 1)
    holes_add_nothing(orbitals, bottom, end - 1, end)
  }
}

proof fn an_empty_top_adds_nothing(
  orbitals: Orbitals,
  top: Word,
  electrons: Int,
  label: Label,
  end: Count,
) {
  require every at in 0..end { not has_bit(top, at) }
  claim rank_added(orbitals, top, electrons, label, end) == 0

  if end > 0 {
    an_empty_top_adds_nothing(orbitals, top, electrons, label, end - 1)
  }
}

pub proof fn the_parts_add_up(orbitals: Orbitals, word: Word, cut: Int, bottom: Word, top: Word) {
  require is_split(word, cut, bottom, top), fits(bottom, orbitals.size), fits(top, orbitals.size)

  spec label = orbitals.label_below(bottom, 64)
  spec added = rank_added(orbitals, top, bottom.count_ones(), label, orbitals.size)
  claim fits(word, orbitals.size) and word.count_ones() == bottom.count_ones() + top.count_ones()
  claim orbitals.label_below(word, 64) == label ^ orbitals.label_below(top, orbitals.size)
  claim rank_below(orbitals, word, 64) == rank_below(orbitals, bottom, 64) + added

  the_parts_add_up_below(orbitals, word, cut, bottom, top, orbitals.size)
  holes_add_nothing(orbitals, word, orbitals.size, 64)
  holes_add_nothing(orbitals, bottom, orbitals.size, 64)
  holes_add_nothing(orbitals, top, orbitals.size, 64)
  all_ones_are_counted(word)
  all_ones_are_counted(bottom)
  all_ones_are_counted(top)
}
