// Lists the hops that lead to a block's columns, as dense tiles.
//
// A hop lifts an electron out of a word, which leaves a core, and puts it in any of the core's
// holes. So a tile has some sources, some targets, and a hop from each source to each target. It
// also has a few cores with nearly the same holes, which share the loads of those hops' weights.
import ./bits { Count, Orbital, Word, max_orbitals }
import ./space { Space }
import ./symmetry { Label }

pub const max_targets = 8
pub const max_cores = 5

// A tile's sums have to fit in the vector registers, along with what's being multiplied.
pub const max_sums = 21

// A core looks this far ahead for others to share a tile with.
const search_length = 512

// Among this many columns, tiles are sorted by their shape, which makes the branches predictable.
const window_columns = 128

// A run ends after about this many hops, so that its caller can prefetch a little at a time.
const run_hops = 200

// Targets that have one label, and the sources that they need. The weights of the hops from a
// source are side by side, from `slots[source]` on.
pub data Group { targets: Word, sources: Word, slots: [u32; max_orbitals] }

pub data Shape { targets: u8, sources: u8, cores: u8 }

// Tiles in a row that have one shape.
pub data Run { shape: Shape, tiles: u8 }

// Each tile has these numbers:
// - one that has, in each 4 bits, a target's place in its group
// - for each source, its slot, and then a link for each core
// - for each target, a link for each core.
pub type ColumnHops {
  pub readonly runs: List<Run> = [],
  pub readonly numbers: List<u32> = [],
  pub readonly hop_count: Int = 0,
}

type Tile { group: Size, targets: Word, sources: Word, cores: [Word; max_cores], core_count: Count }

// A link's column counts from 1. It's 0 if the core already has an electron there, so the kernel
// keeps a spare column that it reads zeros from and throws sums into.
pub inline fn column_of(link: u32) -> Size { Int(link >> 1) }

// This is 1 if a link's sign is minus.
pub inline fn sign_bit_of(link: u32) -> Size { Int(link & 1) }

pub inline fn Run.hop_count(self) -> Int {
  Int(@shape.targets) * @shape.sources * @shape.cores * @tiles
}

pub inline fn Shape.number_count(self) -> Size {
  1 + Int(@sources) * (1 + Int(@cores)) + Int(@targets) * @cores
}

// The columns are the up words of `space` that have this label.
pub fn ColumnHops.new(space: Space, label: Label, groups: [Group]) -> ColumnHops {
  if groups.is_empty() { return ColumnHops {} }
  var tiles = List<Tile>(), columns = List<Word>()
  space.ranking.each(space.up, label, word => columns.push(word))
  for number, group in groups {
    var cores = group.cores_of(columns), done = 0
    while done < cores.size {
      tile = Tile.new(number, group, edit cores[done..].first_items(search_length))
      done += tile.core_count
      tiles.push(tile)
    }
  }

  tiles.sort_by_int(tile => tile.order(space))
  var hops = ColumnHops {}
  hops.numbers.reserve(tiles.sum(tile => tile.shape().number_count()))
  for tile in tiles { hops.push(space, groups[tile.group], tile) }
  hops
}

// The cores that a target completes to one of the columns and that have a hole for a source, in
// order.
fn Group.cores_of(self, columns: [Word]) -> List<Word> {
  var cores = List<Word>()
  for word in columns {
    // A core is taken from just one column, which is the one that fills its lowest free target.
    lowest_targets = @targets & bits.below((@targets & ~word).trailing_zeros())
    bits.each_orbital(lowest_targets, target => {
      core = word ^ bits.only(target)
      if @sources & ~core != 0 { cores.push(core) }
    })
  }

  cores.sort()
  cores
}

// Makes a tile for the first core and those that suit it best, which it moves to the front.
fn Tile.new(number: Size, group: Group, edit cores: [Word]) -> Tile {
  var targets = group.targets & ~cores[0]
  var sources = group.sources & ~cores[0], count = 1
  while count < max_cores {
    var best: Size? = none, least = cost_per_core(targets, sources, count)
    for at in count..cores.size {
      (wider, longer) =
        (targets | (group.targets & ~cores[at]), sources | (group.sources & ~cores[at]))
      if wider.count_ones() * (count + 1) > max_sums { continue }
      unused = (cores[at] & (wider | longer)).count_ones()
      cost = cost_per_core(wider, longer, count + 1) + unused
      if cost < least { (best, least) = (at, cost) }
      if unused == 0 and wider == targets and longer == sources { break }
    }

    cores[count..(best else break) + 1].rotate_right(1)
    targets |= group.targets & ~cores[count]
    sources |= group.sources & ~cores[count]
    count += 1
  }

  var chosen = [Word(0); max_cores]
  chosen[..count].copy_from(cores[..count])
  Tile { group: number, targets, sources, cores: chosen, core_count: count }
}

// Weighs a tile's multiplications, loads and stores by about how long each takes.
inline fn cost_per_core(targets: Word, sources: Word, cores: Count) -> Int {
  (height, breadth) = (targets.count_ones(), sources.count_ones())
  (4 * breadth * height * cores + 3 * breadth * (height + cores) + 2 * height * cores)
    * (60 / cores)
}

fn Tile.shape(self) -> Shape {
  Shape {
    targets: u8(@targets.count_ones()),
    sources: u8(@sources.count_ones()),
    cores: u8(@core_count),
  }
}

fn Tile.order(self, space: Space) -> Int {
  (core, shape) = (@cores[0], @shape())
  column = space.row_of(core | bits.only((@targets & ~core).trailing_zeros()))
  ((column / window_columns * 256 + shape.targets) * 256 + shape.cores) * 256 + shape.sources
}

fn ColumnHops.push(edit self, space: Space, group: Group, tile: Tile) {
  run = Run { shape: tile.shape(), tiles: 1 }
  @hop_count += run.hop_count()
  if edit @runs.last() is some(last) and last.shape == run.shape and last.hop_count() < run_hops {
    last.tiles += 1
  } else {
    @runs.push(run)
  }

  var places = 0
  bits.each_orbital(tile.targets, target => {
    places |= bits.count_below(group.targets, target)
      << (4 * bits.count_below(tile.targets, target))
  })

  @numbers.push(u32(places))
  cores = tile.cores[..tile.core_count]
  bits.each_orbital(tile.sources, source => {
    @numbers.push(group.slots[source])
    for core in cores { @numbers.push(link_to(space, core, source)) }
  })

  bits.each_orbital(tile.targets, target => {
    for core in cores { @numbers.push(link_to(space, core, target)) }
  })
}

// A hop's sign is the product of those of its two links.
inline fn link_to(space: Space, core: Word, orbital: Orbital) -> u32 {
  if bits.has(core, orbital) { return 0 }
  u32(2 * (1 + space.row_of(core | bits.only(orbital))) + bits.count_below(core, orbital) % 2)
}
