// Why the blocks give each arrangement its own index, and leave no gaps.
part of space

spec fn end_of(block: Block) -> Int { block.start + block.rows * block.columns }

spec fn have_their_sizes(
  blocks: [Block],
  orbitals: Orbitals,
  up: Int,
  down: Int,
  label: Label,
) -> Bool {
  blocks.size <= 256 and every up_label, block in blocks {
    block.rows == ways(orbitals, orbitals.size, up, Label(up_label))
      and block.columns == ways(orbitals, orbitals.size, down, Label(up_label) ^ label)
  }
}

spec fn are_end_to_end(blocks: [Block], size: Int) -> Bool {
  size == (if blocks.size == 0 { 0 } else { end_of(blocks[blocks.size - 1]) })
    and every at, block in blocks {
      block.start == (if at == 0 { 0 } else { end_of(blocks[at - 1]) })
        and 0 <= block.start <= end_of(block) <= size
        and every earlier in 0..at { end_of(blocks[earlier]) <= block.start }
    }
}

// How many arrangements have these electron counts and this label, and an up label below `end`.
spec fn arrangements_below(orbitals: Orbitals, up: Int, down: Int, label: Label, end: Int) -> Int {
  if not 1 <= end <= 256 { return 0 }
  rows = ways(orbitals, orbitals.size, up, Label(end - 1))
  columns = ways(orbitals, orbitals.size, down, Label(end - 1) ^ label)
  arrangements_below(orbitals, up, down, label, end - 1) + rows * columns
}

proof fn more_labels_have_no_fewer(
  orbitals: Orbitals,
  up: Int,
  down: Int,
  label: Label,
  start: Int,
  end: Int,
) {
  require 0 <= start <= end <= 256

  spec added = arrangements_below(orbitals, up, down, label, end)
    - arrangements_below(orbitals, up, down, label, start)
  claim added >= 0
  claim if orbitals.is_label_limit(start) { added == 0 }

  if end > start {
    more_labels_have_no_fewer(orbitals, up, down, label, start, end - 1)
    if orbitals.is_label_limit(start) {
      ranking.labels_stay_below_the_limit(orbitals, start, orbitals.size, up, Label(end - 1))
    }
  }
}

spec fn Space.is_in_column(self, down: Word, up_label: Label, column: Int) -> Bool {
  has_rank(@ranking.orbitals, down, @down, up_label ^ @label, column)
}

pub proof fn holding_is_fitting(orbitals: Orbitals, arrangement: Arrangement) {
  claim orbitals.can_hold(arrangement)
    == (fits(arrangement.up, orbitals.size) and fits(arrangement.down, orbitals.size))
}

proof fn labels_pair_up(up: Label, down: Label, total: Label) {
  claim (up ^ down == total) == (down == up ^ total) by bits
}

proof fn a_word_has_a_block(space: Space, word: Word) {
  spec orbitals = space.ranking.orbitals

  require fits(word, orbitals.size)

  claim orbitals.label_below(word, 64) < space.blocks.size

  (electrons, label) = (word.count_ones(), orbitals.label_below(word, 64))
  ranking.unranking_undoes_ranking(orbitals, word)
  ranking.labels_stay_below_the_limit(orbitals, space.blocks.size, orbitals.size, electrons, label)
}

proof fn an_offset_has_an_arrangement(space: Space, up_label: Label, offset: Int) {
  require up_label < space.blocks.size
  require 0 <= offset < space.blocks[up_label].rows * space.blocks[up_label].columns

  spec orbitals = space.ranking.orbitals
  spec block = space.blocks[up_label]
  spec found = Arrangement {
    up: unranked(orbitals, orbitals.size, space.up, up_label, offset / block.columns),
    down: unranked(
      orbitals,
      orbitals.size,
      space.down,
      up_label ^ space.label,
      offset % block.columns,
    ),
  }

  claim space.has(found) and space.is_index_of(block.start + offset, found)

  down_label = up_label ^ space.label
  ranking.ranking_undoes_unranking(orbitals, space.up, up_label, offset / block.columns)
  ranking.ranking_undoes_unranking(orbitals, space.down, down_label, offset % block.columns)
  labels_pair_up(up_label, down_label, space.label)
}

proof fn a_row_and_a_column_give_an_index(
  space: Space,
  up_label: Label,
  row: Int,
  column: Int,
  up: Word,
  down: Word,
) {
  require up_label < space.blocks.size
  require has_rank(space.ranking.orbitals, up, space.up, up_label, row)
  require space.is_in_column(down, up_label, column)

  spec block = space.blocks[up_label]
  claim space.has(Arrangement { up, down })
  claim space.is_index_of(block.start + row * block.columns + column, Arrangement { up, down })

  labels_pair_up(up_label, up_label ^ space.label, space.label)
}

pub proof fn an_index_is_inside_its_block(space: Space, index: Int, arrangement: Arrangement) {
  require space.has(arrangement), space.is_index_of(index, arrangement)

  spec orbitals = space.ranking.orbitals
  spec up_label = orbitals.label_below(arrangement.up, 64)
  spec block = space.blocks[up_label]
  claim 0 <= block.start <= index < end_of(block) <= space.size
  claim orbitals.label_below(arrangement.down, 64) == up_label ^ space.label
  claim rank_below(orbitals, arrangement.up, 64) == (index - block.start) / block.columns

  ranking.unranking_undoes_ranking(orbitals, arrangement.up)
  ranking.unranking_undoes_ranking(orbitals, arrangement.down)
  labels_pair_up(up_label, orbitals.label_below(arrangement.down, 64), space.label)
}

pub proof fn no_index_is_shared(space: Space, index: Int, a: Arrangement, b: Arrangement) {
  require space.has(a), space.is_index_of(index, a), space.has(b), space.is_index_of(index, b)
  claim a == b

  orbitals = space.ranking.orbitals
  an_index_is_inside_its_block(space, index, a)
  an_index_is_inside_its_block(space, index, b)
  prove orbitals.label_below(a.up, 64) == orbitals.label_below(b.up, 64)
  ranking.unranking_undoes_ranking(orbitals, a.up)
  ranking.unranking_undoes_ranking(orbitals, a.down)
  ranking.unranking_undoes_ranking(orbitals, b.up)
  ranking.unranking_undoes_ranking(orbitals, b.down)
}

pub proof fn indexes_are_in_order(
  space: Space,
  a_index: Int,
  a: Arrangement,
  b_index: Int,
  b: Arrangement,
) {
  require space.has(a), space.is_index_of(a_index, a), space.has(b), space.is_index_of(b_index, b)

  spec orbitals = space.ranking.orbitals
  spec a_label = orbitals.label_below(a.up, 64)
  spec b_label = orbitals.label_below(b.up, 64)
  claim if a_label < b_label { a_index < b_index }
  claim if a_label == b_label and a.up < b.up { a_index < b_index }
  claim if a.up == b.up and a.down < b.down { a_index < b_index }

  an_index_is_inside_its_block(space, a_index, a)
  an_index_is_inside_its_block(space, b_index, b)
  ranking.ranks_are_in_order(orbitals, a.up, b.up)
  ranking.ranks_are_in_order(orbitals, a.down, b.down)
}
