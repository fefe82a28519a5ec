// Applies the moves whose electrons all have one spin, which is the up spin of the space given
// here.
//
// Lifting particles out of a word leaves a core. Any two words that share a core are a move apart,
// so a core's words in one block make a dense tile.
import parallel
import ./bits { Word }
import ./panels { lanes }
import ./same_spin_weights { Weights, pairs_among }
import ./space { Block, Space }
import ./symmetry { Label }
import ./tiles { Member, Span, max_depth, panel_width }

part same_spin_in_place

// This many panels of columns are worked on at once, before their sums are copied to the output.
const wave_panels = 16

// Among this many rows, tiles are sorted by their size, which makes the branches predictable.
const window_rows = 256

// Cores are found by trying every word, if at least one in this many has a label that's of use.
const max_words_per_core = 16

// Tiles that are listed once, so that they can be applied to many panels. `blocks` has an item for
// each label.
pub type ListedTiles { weights: Weights, blocks: List<Tiles> }

// The tiles of one block.
type Tiles { heads: List<Head> = [], members: List<Member> = [] }

data Head { table: Label, size: u16 }

// The most members for each row that are worth listing. A space's rows have to fill enough panels
// to share among the cores, and its tiles should take only a fraction of a vector's memory.
pub fn listing_limit(space: Space) -> Int {
  columns = space.size / max(space.row_count(), 1)
  if columns >= 4 * panel_width { columns / 6 } else { 0 }
}

pub fn members_per_row(weights: Weights) -> Int {
  if weights.lifted == 1 { weights.particles } else { pairs_among(weights.particles) }
}

pub fn ListedTiles.new(space: Space, take weights: Weights) -> ListedTiles {
  blocks = parallel.filled_by(space.blocks.size, label => Tiles.new(space, weights, Label(label)))
  ListedTiles { weights, blocks }
}

fn Tiles.new(space: Space, weights: Weights, label: Label) -> Tiles {
  var listed = Tiles {}
  if space.blocks[label].is_empty() { return listed }
  var cores = List<(Int, Word, Head)>(), slots = slots_for(weights)
  each_core(space, weights, label, (core, table) => {
    count = find_slots(weights, core, table, edit slots)
    if count == 0 { return }
    row = member_of(space, weights, core, table, slots[0]).row()
    cores.push((row / window_rows * 65_536 + count, core, Head { table, size: u16(count) }))
  })

  cores.sort_by_int(((order, _, _)) => order)
  listed.heads = cores.map(((_, _, head)) => head)
  listed.members.reserve(listed.heads.sum(head => Int(head.size)))
  for (_, core, head) in cores {
    count = find_slots(weights, core, head.table, edit slots)
    for slot in slots[..count] {
      listed.members.push(member_of(space, weights, core, head.table, slot))
    }
  }

  listed
}

// Visits each core, with the label of the places that complete it to a word of the block.
inline fn each_core(space: Space, weights: Weights, label: Label, visit: fn(Word, Label)) {
  ranking = space.ranking
  orbitals = ranking.orbitals
  (size, whole) = (weights.particles - weights.lifted, label ^ orbitals.label_of_word(weights.flip))
  var useful = 0
  for at, table in weights.tables {
    if not table.places.is_empty() { useful += ranking.count(size, whole ^ Label(at)) }
  }

  if useful < ranking.total(size) / max_words_per_core {
    for at, table in weights.tables {
      if table.places.is_empty() { continue }
      ranking.each(size, whole ^ Label(at), core => visit(core, Label(at)))
    }

    return
  }

  // In this order, cores that come together share many of their words, which are then in the cache.
  var previous: Word = 0, table = whole
  bits.each_word(orbitals.size, size, core => {
    table ^= orbitals.label_of_word(core ^ previous)
    previous = core
    visit(core, table)
  })
}

fn slots_for(weights: Weights) -> List<u16> {
  List.filled((weights.tables.map(table => table.places.size).max() else 0) + 1, u16(0))
}

// Lists the places that a core leaves free, and returns how many there are.
inline fn find_slots(weights: Weights, core: Word, table: Label, edit slots: [u16]) -> Size {
  var count = 0
  for slot, place in weights.tables[table].places {
    slots[count] = u16(slot)
    count += Int(place.orbitals & core == 0)
  }

  count
}

inline fn member_of(space: Space, weights: Weights, core: Word, table: Label, slot: u16) -> Member {
  (place, electrons) = (weights.tables[table].places[slot], core ^ weights.flip)
  Member.new(
    space.row_of(electrons ^ place.orbitals),
    slot,
    (electrons & place.passed).count_ones(),
  )
}

// Both panels have `panel_width` lanes for each word.
simd fn Tiles.add(self, weights: Weights, panel: [F64], edit sums: [F64]) {
  claim never allocates

  span = Span<lanes>.new(panel_width, last: panel_width - lanes, overlap: 0)
  var rest = @members[..]
  for head in @heads {
    members = rest[..head.size]
    rest = rest[head.size..]
    table = weights.tables[head.table]
    tiles.add<max_depth, lanes>(
      span,
      table.items,
      u16(table.places.size),
      members,
      members,
      panel,
      edit sums,
    )
  }
}

// Overwrites the output, for a spin that picks the row.
pub fn ListedTiles.move_between_rows(self, space: Space, input: [F64], edit output: [F64]) {
  for label, block in space.blocks {
    if block.is_empty() { continue }
    (start, end) = (block.start, block.end())
    @blocks[label].move_between_rows(
      @weights,
      block.columns,
      input[start..end],
      edit output[start..end],
    )
  }
}

fn Tiles.move_between_rows(
  self,
  weights: Weights,
  columns: Size,
  input: [F64],
  edit output: [F64],
) {
  rows = input.size / columns
  var wave = List.filled_by(min(wave_panels, columns.ceil_div(panel_width)), _ => List<F64>())
  for done in 0..columns by wave_panels * panel_width {
    count = min(wave_panels * panel_width, columns - done)
    wave[..count.ceil_div(panel_width)].parallel_each((number, edit sums) => {
      first = done + number * panel_width
      var panel = List.filled(rows * panel_width, 0.0)
      copy_to_panel(input[first..], columns, min(panel_width, columns - first), edit panel)
      sums.clear()
      sums.grow_to(panel.size, 0.0)
      @add(weights, panel, edit sums)
    })

    output.parallel_chunks(rows.ceil_div(wave_panels) * columns, (start, edit part) => {
      copy_sums(wave, start / columns, weights.divisor, columns, count, edit part[done..])
    })
  }
}

// Copies the first `count` columns of each row as they are, so a lane is a column.
simd fn copy_to_panel(input: [F64], stride: Size, count: Size, edit panel: [F64]) {
  claim never allocates

  for row in 0..panel.size / panel_width {
    // The rows are too far apart for the processor to see what's coming.
    for offset in 0..=panel_width by lanes { input.prefetch((row + 16) * stride + offset) }
    amplitudes = input[row * stride..][..count]
    for lane, edit item in panel[row * panel_width..][..count] { item = amplitudes[lane] }
  }
}

simd fn copy_sums(
  wave: [List<F64>],
  first_row: Size,
  divisor: F64,
  stride: Size,
  count: Size,
  edit output: [F64],
) {
  claim never allocates

  for row in 0..output.size.ceil_div(stride) {
    for first in 0..count by panel_width {
      sums = wave[first / panel_width].chunk(first_row + row, panel_width)
      for lane, edit item in output[row * stride + first..][..min(panel_width, count - first)] {
        item = sums[lane] / divisor
      }
    }
  }
}

// Adds to some whole rows of the output, for a spin that picks the column. `input` has the same
// rows, and `label` is that of the columns' words.
pub fn ListedTiles.add_within_rows(
  self,
  label: Label,
  columns: Size,
  input: [F64],
  edit output: [F64],
) {
  each_band(columns, @weights.divisor, input, edit output, (panel, edit sums) => {
    @blocks[label].add(@weights, panel, edit sums)
  })
}

// Copies each band of rows to a panel that has `panel_width` lanes for each column. The sums that
// `add` makes from that are divided, and added to the same rows of the output.
pub inline fn each_band(
  columns: Size,
  divisor: F64,
  input: [F64],
  edit output: [F64],
  add: fn([F64], edit [F64]),
) {
  var panel = List.filled(columns * panel_width, 0.0)
  var sums = List.filled(columns * panel_width, 0.0)
  for band in 0..input.size.ceil_div(panel.size) {
    if band > 0 { sums.fill(0.0) }
    transpose_to_panel(input.chunk_up_to(band, panel.size), columns, edit panel)
    add(panel, edit sums)
    add_rows(sums, divisor, columns, edit output.chunk_up_to(band, panel.size))
  }
}

// Copies a band of rows so that a lane is a row.
simd fn transpose_to_panel(band: [F64], columns: Size, edit panel: [F64]) {
  claim never allocates

  for first in 0..band.size / columns by lanes {
    panels.each_column(starts_of(first, band.size, columns), columns, band, (column, vector) => {
      edit items = panel[column * panel_width + first..column * panel_width + first + lanes]
      for lane in 0..lanes { items[lane] = vector[lane] }
    })
  }
}

simd fn add_rows(sums: [F64], divisor: F64, columns: Size, edit band: [F64]) {
  claim never allocates

  rows = band.size / columns
  for first in 0..rows by lanes {
    panels.add_columns(
      starts_of(first, band.size, columns),
      min(lanes, rows - first),
      columns,
      edit band,
      column => {
        var vector = [0.0; lanes]
        items = sums[column * panel_width + first..column * panel_width + first + lanes]
        for lane in 0..lanes { vector[lane] = items[lane] / divisor }
        vector
      },
    )
  }
}

// A lane that's past the end of the band repeats its last row.
inline fn starts_of(first_row: Size, band_size: Size, columns: Size) -> panels.Starts {
  var starts = [Size(0); lanes]
  for lane in 0..lanes {
    starts[lane] = min((first_row + lane) * columns, band_size - columns)
  }

  starts
}
