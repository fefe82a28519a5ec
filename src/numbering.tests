import ./symmetry { Orbitals }

fn numbering_of(ranking: Ranking, electrons: Count) -> Numbering {
  Numbering.new(ranking, electrons, lookups: Int.max_value()) else panic("the tables are small")
}

test "the tables give Ranking's answer, and refuse every other word" (
  drawn: [Label; 16],
  words: List<u32>,
  size: Count,
  electrons: Count,
) {
  ranking = Ranking.new(Orbitals.labeled(drawn[size % 17..].map(label => label & 0b111)))
  numbering = numbering_of(ranking, electrons % 17)
  for word in words.flat_map(word => [Word(word), Word(word) & bits.below(ranking.orbitals.size)]) {
    is_member = word.count_ones() == electrons % 17 and word.bit_width() <= ranking.orbitals.size
    expect numbering.rank(word) == if is_member { some(ranking.rank(word)) } else { none }
  }
}

test "every word that spans both tables gets its rank" {
  ranking = Ranking.new(Orbitals.labeled([0, 3, 0, 1, 2, 2, 0, 0, 1, 3, 0, 2, 1, 0, 3]))
  (electrons, label) = (each(1, 6, 13), Label(each(0..4)))
  numbering = numbering_of(ranking, electrons)
  for rank in 0..ranking.count(electrons, label) {
    expect numbering.rank(ranking.word_at(electrons, label, rank)) == (label, rank)
  }

  expect numbering.rank(u64.max_value()) is none and numbering.rank(1 << 63) is none
}

test "there are no tables for many orbitals, or for few lookups" {
  expect Numbering.new(Ranking.new(Orbitals.unlabeled(each(29, 64))), 9, Int.max_value()) is none
  expect Numbering.new(Ranking.new(Orbitals.unlabeled(24)), 1, lookups: 24) is none
}
