// Asks for the weights of one spin's moves, and decides which kernel applies each of them.
//
// What the kernels move is the spin's particles. Those are its electrons, unless it's nearly full,
// when its holes are cheaper to move. A move goes to the first of these that fits it:
// 1. If the spin is nearly full and all of the move's electrons stay, to StayTotals. Holes could
//    only add up all such weights and take back those of the empty orbitals, and an enormous one
//    would swamp the rest.
// 2. If it's a double, and few doubles have a weight, to SparseDoubles.
// 3. If the spin is nearly full, and it's a hop beside a stay that far outweighs the hop's other
//    weights, to SparseDoubles as well. holes.stet finds these outliers.
// 4. Otherwise to the tiles, which treat singles and doubles as one kind of move.
import ./bits { Count, Word }
import ./conditional_weights { ConditionalWeight, ConditionalWeights }
import ./holes { restate_for_holes }
import ./moves { Hop, Move, Spin }
import ./place_tables {
  Table, are_zero, each_other, each_single, places_of, scale, tables_of, with_stay,
}
import ./space { Space }
import ./sparse_doubles { Double }
import ./symmetry { Orbitals }

// For each word, SparseDoubles takes about as long as this many of a tile's weights do, and this
// many more for each double.
const sparse_word_cost = 200
const sparse_double_cost = 4

pub type Particles { orbitals: read Orbitals, spin: Spin, electrons: Count, are_holes: Bool }

// `tiled` is none if no weight is left for the tiles.
pub data SpinWeights { tiled: Weights? = none, sparse: List<Double> = [] }

// The tiles' move lifts one or two particles out of a place and puts them down in another. XOR with
// `flip` turns a word into its particles, and back. The tables' weights are all `divisor` times too
// large.
pub data Weights { particles: Count, lifted: Count, flip: Word, tables: List<Table>, divisor: F64 }

// What the electrons do when particles go from one place to another, in the form that's weighed. A
// single's two hops are the same. If one electron stays and the other crosses it, the move has the
// opposite sign to its item in a table.
data Hops { first: Hop, second: Hop, are_crossed: Bool }

// The caller's `spin` is the up spin of `space`.
pub fn Particles.new(space: Space, spin: Spin) -> Particles {
  (orbitals, electrons) = (space.ranking.orbitals, space.up)

  // A spin that has no holes has just one word, so it doesn't count as nearly full.
  are_holes = 0 < 2 * (orbitals.size - electrons) < electrons
  Particles { orbitals, spin, electrons, are_holes }
}

fn Particles.count(self) -> Count {
  if @are_holes { @orbitals.size - @electrons } else { @electrons }
}

// The most doubles that are quicker to follow one at a time than to apply in tiles.
pub fn Particles.sparse_limit(self) -> Int {
  count = @count()
  if count < 2 { return 0 }

  // Any two particles can go to any two orbitals that are then free, if those have their label.
  moves = pairs_among(count) * pairs_among(@orbitals.size - count + 2)
  matching = places_of(@orbitals, 2).sum(places => places.size.pow(2))
  tile_cost = moves * matching / pairs_among(@orbitals.size).pow(2)
  max(tile_cost - sparse_word_cost, 0) / sparse_double_cost
}

pub fn pairs_among(count: Size) -> Size { count * (count - 1) / 2 }

// Whether the move from one place to another is left out of the tables, and goes to StayTotals.
inline fn Particles.is_totaled(self, from: Word, to: Word) -> Bool { from == to and @are_holes }

// Weighs the moves that go to StayTotals, and leaves out those that have no weight.
pub fn Particles.weigh_totaled_stays(self, weight: fn(Move) -> F64) -> ConditionalWeights {
  var items = List<ConditionalWeight>()
  for high in 0..@orbitals.size {
    for low in 0..=high {
      place = bits.only(low) | bits.only(high)
      if not @is_totaled(place, place) { continue }
      answer = weight(@hops_between(place, place).move())
      if answer != 0.0 {
        items.push(ConditionalWeight { occupied: place, weight: answer })
      }
    }
  }

  ConditionalWeights { items }
}

// Weighs all the other moves. The doubles are few if at most `sparse_limit` have a weight.
pub fn Particles.weigh(self, sparse_limit: Int, weight: fn(Move) -> F64) -> SpinWeights {
  if @electrons == 0 { return SpinWeights {} }
  var singles = @ask(1, weight), doubles = @ask(2, weight), sparse = List<Double>()
  if @list_doubles(doubles, sparse_limit) is some(few) {
    sparse.append(few)
    for edit table in doubles { table.items.fill(0.0) }
  }

  if @are_holes {
    outliers = restate_for_holes(@orbitals, @count(), @spin, edit singles, edit doubles)
    sparse.append(outliers)
  }

  SpinWeights { tiled: @as_one_kind(singles, doubles), sparse }
}

// Asks for the weight of each move of this many electrons.
fn Particles.ask(self, lifted: Count, weight: fn(Move) -> F64) -> List<Table> {
  if @electrons < lifted { return [] }
  tables_of(@orbitals, lifted, (from, to) => {
    if @is_totaled(from, to) { return 0.0 }
    hops = @hops_between(from, to)
    hops.signed(weight(hops.move()))
  })
}

// Lists the doubles that have a weight, or returns none if there are more than `most`.
fn Particles.list_doubles(self, doubles: [Table], most: Int) -> List<Double>? {
  var listed = List<Double>()
  for table in doubles {
    for row, from in table.places {
      for column, item in table.items.chunk(row, table.places.size) {
        if item == 0.0 { continue }
        if listed.size == most { return none }
        hops = @hops_between(from.orbitals, table.places[column].orbitals)
        listed.push(Double { first: hops.first, second: hops.second, weight: hops.signed(item) })
      }
    }
  }

  listed
}

// Folds the singles into the doubles, unless the tiles need no doubles. Returns none if they need
// neither.
fn Particles.as_one_kind(self, take singles: List<Table>, take doubles: List<Table>) -> Weights? {
  particles = @count()
  flip = if @are_holes { bits.below(@orbitals.size) } else { Word(0) }
  if particles < 2 or are_zero(doubles) {
    if are_zero(singles) { return none }
    return Weights { particles, lifted: 1, flip, tables: singles, divisor: 1.0 }
  }

  // A single is a double in which any one of the other particles stays, so this counts it once for
  // each of those. Dividing the sums afterward, and not the weights now, keeps whole numbers exact.
  divisor = F64(particles - 1)
  scale(edit doubles, divisor)
  each_single(singles, (from, to, label, at) => {
    each_other(@orbitals, from | to, stay => {
      found = with_stay(@orbitals, doubles, from, to, stay)
      doubles[found.label].items[found.at] += found.sign * singles[label].items[at]
    })
  })

  Weights { particles, lifted: 2, flip, tables: doubles, divisor }
}

inline fn Particles.hops_between(self, from: Word, to: Word) -> Hops {
  // An electron goes the opposite way to a hole.
  (emptied, filled) = if @are_holes { (to, from) } else { (from, to) }
  low = Hop { spin: @spin, from: emptied.trailing_zeros(), to: filled.trailing_zeros() }
  high = Hop { spin: @spin, from: emptied.bit_width() - 1, to: filled.bit_width() - 1 }
  if low == high or (low.from != high.to and high.from != low.to) {
    return Hops { first: low, second: high, are_crossed: false }
  }

  Hops { first: Hop { ..low, to: high.to }, second: Hop { ..high, to: low.to }, are_crossed: true }
}

inline fn Hops.move(self) -> Move {
  if @first == @second { :single(@first) } else { :double(@first, @second) }
}

// Turns the move's weight into its item in a table, and back.
inline fn Hops.signed(self, weight: F64) -> F64 {
  if @are_crossed { 0.0 - weight } else { weight }
}
