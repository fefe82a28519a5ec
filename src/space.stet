// All the arrangements that have given electron counts and a given label, and their dense indexes.
import ./bits { Count }
import ./moves { Arrangement, Spin }
import ./ranking { Ranking }
import ./symmetry { Label, Orbitals }

// Arrangements are ordered by the label of the up word, then by that word, and then by the down
// word. So each up label has a block of indexes, with a row for each up word.
pub type Space {
  pub readonly size: Int,
  pub readonly up: Count,
  pub readonly down: Count,
  pub readonly label: Label,
  internal readonly ranking: Ranking,
  internal readonly blocks: List<Block>,
}

internal data Block { start: Int, rows: Int, columns: Int }

pub type SpaceError = too_many_electrons | too_many_arrangements

pub SpaceError is Shown {
  fn text(self) -> Text {
    match self {
      :too_many_electrons => "there are more electrons of one spin than orbitals"
      :too_many_arrangements => "there are more arrangements than an Int can count"
    }
  }
}

// Makes the space for `up` and `down` electrons. It's empty if no arrangement has the label.
pub fn Space.new(orbitals: Orbitals, up: Size, down: Size, label: Label = 0) -> Space
    fails SpaceError {
  if up > orbitals.size or down > orbitals.size { fail :too_many_electrons }
  ranking = Ranking.new(orbitals)
  var blocks = List<Block>(), size = 0
  for up_label in 0..orbitals.label_limit() {
    rows = ranking.count(up, Label(up_label))
    columns = ranking.count(down, Label(up_label) ^ label)
    blocks.push(Block { start: size, rows, columns })
    size = Int.of(i128(size) + i128(rows) * i128(columns)) else fail :too_many_arrangements
  }

  Space { size, up, down, label, ranking, blocks }
}

// Returns none if the arrangement isn't in this space.
pub inline fn Space.index_of(self, arrangement: Arrangement) -> Int? {
  claim never allocates

  if arrangement.up.count_ones() != @up or arrangement.down.count_ones() != @down { return none }
  if not @ranking.orbitals.can_hold(arrangement) { return none }
  (up_label, row) = @ranking.rank(arrangement.up)
  (down_label, column) = @ranking.rank(arrangement.down)
  if up_label ^ @label != down_label { return none }
  block = @blocks[up_label]
  block.start + row * block.columns + column
}

// Returns none unless `0 <= index < size`.
pub fn Space.arrangement_at(self, index: Int) -> Arrangement? {
  claim never allocates

  if index < 0 { return none }
  up_label = Label(try @blocks.find_where(block => index < block.end()))
  block = @blocks[up_label]
  offset = index - block.start
  Arrangement {
    up: @ranking.word_at(@up, up_label, offset / block.columns),
    down: @ranking.word_at(@down, up_label ^ @label, offset % block.columns),
  }
}

// Calls `visit` with each index and its arrangement, in order. It stops at the first call that
// fails.
pub inline fn Space.each<E>(self, visit: fn(Int, Arrangement) fails E) fails E {
  for up_label, block in @blocks {
    if block.is_empty() { continue }
    first_down = @ranking.word_at(@down, Label(up_label) ^ @label, 0)
    var index = block.start
    for row in 0..block.rows {
      up = @ranking.word_at(@up, Label(up_label), row)
      var down = first_down
      loop {
        visit(index, Arrangement { up, down })
        index += 1
        down = @ranking.next(down) else break
      }
    }
  }
}

// Each block of the result is the transpose of one of this space's.
internal fn Space.with_spins_swapped(self) -> Space {
  Space.new(@ranking.orbitals, @down, @up, @label) catch _ {
    panic("swapping the spins doesn't change a space's size")
  }
}

internal inline fn Block.end(self) -> Int { @start + @rows * @columns }

internal inline fn Block.is_empty(self) -> Bool { @rows == 0 or @columns == 0 }
