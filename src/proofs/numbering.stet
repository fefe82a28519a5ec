// What the tables hold, and why two items that match give a word's label and its rank.
part of numbering

pub spec fn Numbering.is_right(
  self,
  orbitals: Orbitals,
  up: Count,
  down: Count,
  blocks: [Block],
) -> Bool {
  orbitals.is_label_limit(@labels)
    and (every word, item in @low { item.is_right(orbitals, Word(word)) })
    and are_right(@ups, @labels, orbitals, up)
    and are_right(@downs, @labels, orbitals, down)
    and every item in @ups { item.is_placed(blocks) }
}

spec fn Low.is_right(self, orbitals: Orbitals, bottom: Word) -> Bool {
  if @electrons == 255 { return true }
  fits(bottom, orbitals.size)
    and @electrons == bottom.count_ones()
    and @label == orbitals.label_below(bottom, 64)
    and @rank == rank_below(orbitals, bottom, 64)
}

spec fn are_right(items: [High], labels: Labels, orbitals: Orbitals, electrons: Count) -> Bool {
  items.size <= max_high_items and every at, item in items {
    item.is_right(orbitals, electrons, Word(at / labels) << low_bits, Label(at % labels))
  }
}

spec fn High.is_right(
  self,
  orbitals: Orbitals,
  electrons: Count,
  top: Word,
  low_label: Label,
) -> Bool {
  if @electrons == 254 { return true }
  fits(top, orbitals.size)
    and @electrons + top.count_ones() == electrons
    and @label == low_label ^ orbitals.label_below(top, orbitals.size)
    and @rank == rank_added(orbitals, top, @electrons, low_label, orbitals.size)
}

spec fn High.is_placed(self, blocks: [Block]) -> Bool {
  block = blocks.get(@label) else return false
  @start == block.start + @rank * block.columns and @columns == block.columns
}

// If the word's two items match, then it has these electrons, and they give its label and its rank.
spec fn Numbering.ranks_rightly(
  self,
  items: [High],
  orbitals: Orbitals,
  electrons: Count,
  word: Word,
) -> Bool {
  low = @low[Int(word % low_words)]
  high = items.get(Int(word >> low_bits) * @labels + low.label) else return true
  if high.electrons != low.electrons { return true }
  fits(word, orbitals.size)
    and word.count_ones() == electrons
    and high.label == orbitals.label_below(word, 64)
    and low.rank + high.rank == rank_below(orbitals, word, 64)
    and low.rank + high.rank < ways(orbitals, orbitals.size, electrons, high.label)
}

proof fn a_match_is_right(
  numbering: Numbering,
  items: [High],
  orbitals: Orbitals,
  electrons: Count,
  word: Word,
) {
  spec bottom = word % low_words
  spec low = numbering.low[Int(bottom)]
  spec at = Int(word >> low_bits) * numbering.labels + low.label

  require orbitals.is_label_limit(numbering.labels), low.is_right(orbitals, bottom)
  require are_right(items, numbering.labels, orbitals, electrons)

  claim numbering.ranks_rightly(items, orbitals, electrons, word)

  if items.get(at) is some(high) and high.electrons == low.electrons {
    (labels, top) = (numbering.labels, (word >> low_bits) << low_bits)
    ranking.unranking_undoes_ranking(orbitals, bottom)
    ranking.labels_stay_below_the_limit(orbitals, labels, orbitals.size, low.electrons, low.label)
    prove high.is_right(orbitals, electrons, top, low.label)
    ranking.the_parts_add_up(orbitals, word, low_bits, bottom, top)
    ranking.unranking_undoes_ranking(orbitals, word)
  }
}

pub proof fn the_tables_are_right(
  numbering: Numbering,
  orbitals: Orbitals,
  up: Count,
  down: Count,
  blocks: [Block],
  arrangement: Arrangement,
) {
  require numbering.is_right(orbitals, up, down, blocks)
  claim numbering.ranks_rightly(numbering.ups, orbitals, up, arrangement.up)
  claim numbering.ranks_rightly(numbering.downs, orbitals, down, arrangement.down)

  // The argument is the same for both spins.
  a_match_is_right(numbering, numbering.ups, orbitals, up, arrangement.up)
  a_match_is_right(numbering, numbering.downs, orbitals, down, arrangement.down)
}
