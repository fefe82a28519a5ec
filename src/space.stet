// All the arrangements that have given electron counts and a given label, and their dense indexes.
import ./bits { Count, Word }
import ./moves { Arrangement }
import ./numbering { Numbering, the_tables_are_right }
import ./ranking { Ranking, fits, has_rank, rank_below, unranked, ways }
import ./symmetry { Label, Orbitals }

part proofs/space

// Every row of a block has the same down words, and `each` keeps this many of them on the stack.
const kept_columns = 4096

// Arrangements are ordered by the label of the up word, then by that word, and then by the down
// word. So each up label has a block of indexes, with a row for each up word.
pub type Space {
  pub readonly size: Int,
  pub readonly up: Count,
  pub readonly down: Count,
  pub readonly label: Label,
  internal readonly ranking: Ranking,
  internal readonly blocks: List<Block>,
  numbering: Numbering,
}
  claim @ranking.orbitals.is_label_limit(@blocks.size)
  claim have_their_sizes(@blocks, @ranking.orbitals, @up, @down, @label)
  claim are_end_to_end(@blocks, @size)
  claim @numbering.is_right(@ranking.orbitals, @up, @down, @blocks)

internal data Block { start: Int, rows: Int, columns: Int }

pub type SpaceError = too_many_electrons | too_many_arrangements

pub SpaceError is Shown {
  fn text(self) -> Text {
    match self {
      :too_many_electrons => "there are more electrons of one spin than orbitals"
      :too_many_arrangements => "there are more arrangements than an Int can count"
    }
  }
}

// Makes the space for `up` and `down` electrons. It's empty if no arrangement has the label.
pub fn Space.new(orbitals: Orbitals, up: Size, down: Size, label: Label = 0) -> Space
    fails SpaceError {
  claim if succeeds {
    identical(result.ranking.orbitals, orbitals)
      and result.up == up
      and result.down == down
      and result.label == label
  }

  spec has_room = up <= orbitals.size and down <= orbitals.size
  claim (fails :too_many_electrons) == not has_room
  claim if has_room {
    count = arrangements_below(orbitals, up, down, label, 256)
    if count <= Int.max_value() {
      succeeds and result.size == count
    } else {
      fails :too_many_arrangements
    }
  }

  if up > orbitals.size or down > orbitals.size { fail :too_many_electrons }
  ranking = Ranking.new(orbitals)
  var blocks = List<Block>(), size = 0
  for up_label in 0..orbitals.label_limit() {
    invariant size == arrangements_below(orbitals, up, down, label, up_label)

    proof more_labels_have_no_fewer(orbitals, up, down, label, up_label + 1, 256)
    rows = ranking.count(up, Label(up_label))
    columns = ranking.count(down, Label(up_label) ^ label)
    blocks.push(Block { start: size, rows, columns })
    size = Int.of(i128(size) + i128(rows) * i128(columns)) else fail :too_many_arrangements
  }

  proof more_labels_have_no_fewer(orbitals, up, down, label, blocks.size, 256)
  numbering = Numbering.new(ranking, up, down, blocks, size)
  Space { size, up, down, label, ranking, blocks, numbering }
}

// Returns none if the arrangement isn't in this space.
pub inline fn Space.index_of(self, arrangement: Arrangement) -> Int? {
  claim never allocates
  claim never panics
  claim (result is not none) == @has(arrangement)
  claim if result is some(index) { @is_index_of(index, arrangement) }

  proof the_tables_are_right(@numbering, @ranking.orbitals, @up, @down, @blocks, arrangement)
  @numbering.index_of(arrangement, @label) else @plain_index_of(arrangement)
}

// This is for the arrangements that aren't in the numbering's tables.
fn Space.plain_index_of(self, arrangement: Arrangement) -> Int? {
  claim never allocates
  claim never panics
  claim (result is not none) == @has(arrangement)
  claim if result is some(index) { @is_index_of(index, arrangement) }

  proof holding_is_fitting(@ranking.orbitals, arrangement)
  if arrangement.up.count_ones() != @up or arrangement.down.count_ones() != @down { return none }
  if not @ranking.orbitals.can_hold(arrangement) { return none }
  (up_label, row) = @ranking.rank(arrangement.up)
  (down_label, column) = @ranking.rank(arrangement.down)
  if up_label ^ down_label != @label { return none }
  proof a_word_has_a_block(self, arrangement.up)
  block = @blocks[up_label]
  proof an_index_is_inside_its_block(self, block.start + row * block.columns + column, arrangement)
  block.start + row * block.columns + column
}

// Returns none unless `0 <= index < size`.
pub fn Space.arrangement_at(self, index: Int) -> Arrangement? {
  claim never allocates
  claim never panics
  claim (result is not none) == (0 <= index < @size)
  claim if result is some(found) { @has(found) and @is_index_of(index, found) }

  if index < 0 { return none }
  up_label = Label(try @blocks.find_where(block => index < block.end()))
  block = @blocks[up_label]
  offset = index - block.start
  proof an_offset_has_an_arrangement(self, up_label, offset)
  Arrangement {
    up: @ranking.word_at(@up, up_label, offset / block.columns),
    down: @ranking.word_at(@down, up_label ^ @label, offset % block.columns),
  }
}

// Calls `visit` with each index and its arrangement, in order. It stops at the first call that
// fails.
pub inline fn Space.each<E>(self, visit: fn(Int, Arrangement) fails E) fails E {
  var downs = [Word(0); kept_columns], index = 0
  for up_label, block in @blocks {
    invariant index == if up_label == 0 { 0 } else { end_of(@blocks[up_label - 1]) }

    if block.is_empty() { continue }
    (label, kept) = (Label(up_label), min(block.columns, kept_columns))
    prove block.columns == ways(@ranking.orbitals, @ranking.orbitals.size, @down, label ^ @label)
    downs[0] = @ranking.word_at(@down, label ^ @label, 0)
    for column in 1..kept {
      invariant every at in 0..column { @is_in_column(downs[at], label, at) }

      downs[column] = @ranking.next(downs[column - 1]) else panic("each column has a word")
    }

    for row in 0..block.rows {
      invariant index == block.start + row * block.columns

      up = @ranking.word_at(@up, label, row)
      spec start = index
      prove start + block.columns <= end_of(block) <= @size
      for column in 0..kept {
        // A row's indexes are in the order of its columns.
        invariant index == start + column

        proof a_row_and_a_column_give_an_index(self, label, row, column, up, downs[column])
        visit(index, Arrangement { up, down: downs[column] })
        index += 1
      }

      var down = downs[kept - 1]
      for column in kept..block.columns {
        invariant index == start + column and @is_in_column(down, label, column - 1)

        down = @ranking.next(down) else panic("each column has a word")
        proof a_row_and_a_column_give_an_index(self, label, row, column, up, down)
        visit(index, Arrangement { up, down })
        index += 1
      }
    }
  }
}

// Visits the up words of `count` rows of a block, from `first_row` on, and numbers them from 0.
internal inline fn Space.each_row(
  self,
  label: Label,
  first_row: Size,
  count: Size,
  visit: fn(Size, Word),
) {
  var next: Word? = @ranking.word_at(@up, label, first_row)
  for row in 0..count {
    word = next else panic("each row has a word")
    visit(row, word)
    next = @ranking.next(word)
  }
}

// The row that one of the space's up words has in its block.
internal inline fn Space.row_of(self, word: Word) -> Int {
  @numbering.row_of(word) else @rank_by_fewer(word)
}

// Without tables, ranking takes a step for each electron, so this ranks the holes if they're fewer.
// Inverting words reverses their order, so that counts back from the last row.
fn Space.rank_by_fewer(self, word: Word) -> Int {
  holes = ~word & bits.below(@ranking.orbitals.size)
  if holes.count_ones() >= @up { return @ranking.rank(word).1 }
  (label, rank) = @ranking.rank(holes)
  @ranking.count(holes.count_ones(), label) - 1 - rank
}

// Whether there's a block for this label, and for the label after this change.
internal fn Space.are_linked(self, label: Label, change: Label) -> Bool {
  not @blocks[label].is_empty() and not @blocks[label ^ change].is_empty()
}

internal fn Space.block_count(self) -> Size { @blocks.count(block => not block.is_empty()) }

internal fn Space.row_count(self) -> Int {
  @blocks.sum(block => if block.is_empty() { 0 } else { block.rows })
}

// Each block of the result is the transpose of one of this space's.
internal fn Space.with_spins_swapped(self) -> Space {
  Space.new(@ranking.orbitals, @down, @up, @label) catch _ {
    panic("swapping the spins doesn't change a space's size")
  }
}

internal inline fn Block.end(self) -> Int { @start + @rows * @columns }

internal inline fn Block.is_empty(self) -> Bool { @rows == 0 or @columns == 0 }

// Whether an arrangement is in the space's orbitals, and has its electron counts and its label.
pub spec fn Space.has(self, arrangement: Arrangement) -> Bool {
  orbitals = @ranking.orbitals
  fits(arrangement.up, orbitals.size)
    and fits(arrangement.down, orbitals.size)
    and arrangement.up.count_ones() == @up
    and arrangement.down.count_ones() == @down
    and orbitals.total_label(arrangement) == @label
}

pub spec fn Space.is_index_of(self, index: Int, arrangement: Arrangement) -> Bool {
  orbitals = @ranking.orbitals
  block = @blocks.get(orbitals.label_below(arrangement.up, 64)) else return false
  row = rank_below(orbitals, arrangement.up, 64)
  index == block.start + row * block.columns + rank_below(orbitals, arrangement.down, 64)
}
