// The sizes here come from the kernels' own constants, so each kernel is reached if those change.
import ./place_tables { Place, Table }
import ./plain_tile { PlainTile }
import ./same_spin_weights { Particles }
import ./samples { scrambled_vector, space_of }
import ./tiles { max_height }

// The kernels only ask how many places there are.
fn weights_of(tile: PlainTile, divisor: F64) -> Weights {
  places = List.filled(tile.members.size, Place { orbitals: 0, passed: 0 })
  table = Table { places, items: tile.table.map(item => item * divisor) }
  Weights { particles: 1, lifted: 1, flip: 0, tables: [table], divisor }
}

fn listing_of(tile: PlainTile) -> Tiles {
  Tiles { heads: [Head { table: 0, size: u16(tile.members.size) }], members: tile.packed() }
}

fn transposed(block: [F64], rows: Size) -> List<F64> {
  List.filled_by(block.size, at => block[at % rows * (block.size / rows) + at / rows])
}

test "a tile of each height is applied in place to rows of each width" {
  tile = PlainTile.new(each(1..=3 * max_height))
  members = tile.packed()
  owned = OwnedTile {
    sources: members,
    targets: members,
    source_count: members.size,
    target_count: members.size,
  }

  for columns in 1..=3 * panel_width {
    input = scrambled_vector(tile.rows * columns)
    var output = List.filled(input.size, 7.0)
    owned.add(weights_of(tile, 1.0), columns, input, edit output)
    expect output == tile.applied(input).map(added => 7.0 + added)
  }
}

test "a listed tile of each height overwrites rows that end anywhere in a panel or a wave" {
  tile = PlainTile.new(each(1..=2 * max_height))
  columns = each(2, panel_width, wave_panels * panel_width, (2 * wave_panels + 1) * panel_width)
    + each(-1, 0, 1)
  input = scrambled_vector(tile.rows * columns)
  var output = List.filled(input.size, 7.0)
  listing_of(tile).move_between_rows(weights_of(tile, 3.0), columns, input, edit output)
  expect output == tile.applied(input)
}

test "a listed tile of each height adds to the columns of any number of rows" {
  tile = PlainTile.new(each(1..=2 * max_height))
  listed = ListedTiles { weights: weights_of(tile, 3.0), blocks: [listing_of(tile)] }
  for rows in 1..=2 * panel_width + 1 {
    input = scrambled_vector(rows * tile.rows)
    var output = List.filled(input.size, 7.0)
    listed.add_within_rows(0, tile.rows, input, edit output)
    expect transposed(output, rows)
      == tile.applied(transposed(input, rows)).map(added => 7.0 + added)
  }
}

// With the second labels, most blocks have too few cores for every word to be tried.
test "each core of a block's words is visited once, with the label that completes it" {
  labels: [Label; 12] =
    each([0, 1, 2, 3, 0, 1, 2, 3, 0, 1, 2, 3], [1, 2, 0, 4, 8, 0, 16, 32, 0, 64, 128, 0])
  has_doubles = each(false, true)
  space = space_of(labels, each(0b1, 0b101, 0b1101_1111, 0b1111_1111_0010), 0)
  orbitals = space.ranking.orbitals
  weighed = Particles.new(space, :up).weigh(0, move => F64(Int(has_doubles or move is :single(_))))
  weights = weighed.tiled else panic("some moves have weights")

  var visited = Set<Word>()
  each_core(space, weights, space.label, (core, table) => {
    if visited.has(core) { panic("a core was visited twice") }
    if orbitals.label_of_word(core ^ weights.flip) ^ table == space.label { visited.add(core) }
  })

  space.each((_, arrangement) => {
    particles = arrangement.up ^ weights.flip
    bits.each_word(labels.size, weights.lifted, place => {
      if place & particles == place { expect visited.has(particles ^ place) }
    })
  })
}
