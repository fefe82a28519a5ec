// Keeps the weights of one spin's singles and doubles, as a single kind of move.
//
// That move lifts one or two particles out of a place and puts them down in another. The particles
// are the electrons, unless the spin has far fewer holes, which are then cheaper to move.
import ./bits { Count, Orbital, Word }
import ./moves { Hop, Move, Spin }
import ./sparse_doubles { Double }
import ./symmetry { Label, Orbitals }

// For each word, SparseDoubles takes about as long as this many of a tile's weights do, and this
// many more for each double.
const sparse_word_cost = 200
const sparse_double_cost = 4

// What holes take back from a hop's weight may be about this many times what's left. A larger ratio
// would round more and need more headroom, and a smaller one would send ordinary weights the slower
// way.
const max_taken_back = 8.0

// XOR with `flip` turns a word into its particles, and back. There's a table for each label that a
// place can have, and its weights are all `divisor` times too large.
pub data Weights { particles: Count, lifted: Count, flip: Word, tables: List<Table>, divisor: F64 }

// `items[from * places.size + to]` is the weight for going from one of the places to another.
pub data Table { places: List<Place>, items: List<F64> }

// Putting particles in a place flips the sign for each electron in `passed`.
pub data Place { orbitals: Word, passed: Word }

// Whether a spin's particles are its holes. If it has none, it has just one word, and they aren't.
pub fn is_nearly_full(orbitals: Orbitals, electrons: Count) -> Bool {
  0 < 2 * (orbitals.size - electrons) < electrons
}

fn particle_count(orbitals: Orbitals, electrons: Count) -> Count {
  if is_nearly_full(orbitals, electrons) { orbitals.size - electrons } else { electrons }
}

// The most doubles of a spin that are quicker to follow one at a time than to apply in tiles.
pub fn sparse_limit(orbitals: Orbitals, electrons: Count) -> Int {
  particles = particle_count(orbitals, electrons)
  if particles < 2 { return 0 }

  // Any two particles can go to any two orbitals that are then free, if those have their label.
  moves = pairs_among(particles) * pairs_among(orbitals.size - particles + 2)
  matching = places_of(orbitals, 2).sum(places => places.size.pow(2))
  tile_cost = moves * matching / pairs_among(orbitals.size).pow(2)
  max(tile_cost - sparse_word_cost, 0) / sparse_double_cost
}

pub fn pairs_among(count: Size) -> Size { count * (count - 1) / 2 }

// Returns none if no weight is left for the tables. If at most `most_sparse` doubles have a weight,
// they're added to `sparse` instead. If the spin is nearly full, so are its outliers, and the moves
// in which every electron stays are left to StayTotals.
pub fn Weights.new(
  orbitals: Orbitals,
  electrons: Count,
  spin: Spin,
  most_sparse: Int,
  edit sparse: List<Double>,
  weight: fn(Move) -> F64,
) -> Weights? {
  if electrons == 0 { return none }
  moves_holes = is_nearly_full(orbitals, electrons)
  particles = particle_count(orbitals, electrons)
  flip = if moves_holes { bits.below(orbitals.size) } else { Word(0) }

  var tables = [List<Table>(), List<Table>()], weighted = List<Double>()
  for lifted in 1..=min(electrons, 2) {
    tables[lifted - 1] = tables_of(orbitals, lifted, (from, to) => {
      if moves_holes and from == to { return 0.0 }
      (emptied, filled) = if moves_holes { (to, from) } else { (from, to) }
      weigh(emptied, filled, spin, move => {
        answer = weight(move)
        if weighted.size <= most_sparse and answer != 0.0 and move is :double(first, second) {
          weighted.push(Double { first, second, weight: answer })
        }

        answer
      })
    })
  }

  var singles = replace(edit tables[0], []), doubles = replace(edit tables[1], [])
  if weighted.size <= most_sparse {
    sparse.append(weighted)
    for edit table in doubles { table.items.fill(0.0) }
  }

  if moves_holes {
    sparse.append(restate_for_holes(orbitals, particles, spin, edit singles, edit doubles))
  }

  if particles < 2 or are_zero(doubles) {
    if are_zero(singles) { return none }
    return Weights { particles, lifted: 1, flip, tables: singles, divisor: 1.0 }
  }

  // A single is a double in which any one of the other particles stays, so this counts it once for
  // each of those. Dividing the sums afterward, and not the weights now, keeps whole numbers exact.
  divisor = F64(particles - 1)
  scale(edit doubles, divisor)
  each_single(singles, (from, to, label, at) => {
    each_other(orbitals, from | to, stay => {
      found = with_stay(orbitals, doubles, from, to, stay)
      doubles[found.label].items[found.at] += found.sign * singles[label].items[at]
    })
  })

  Weights { particles, lifted: 2, flip, tables: doubles, divisor }
}

// Returns a list for each label.
fn places_of(orbitals: Orbitals, lifted: Count) -> List<List<Place>> {
  var places = List.filled(orbitals.label_limit(), List<Place>())
  for high in 0..orbitals.size {
    if lifted == 1 {
      places[orbitals.label(high)].push(Place {
        orbitals: bits.only(high),
        passed: bits.below(high),
      })

      continue
    }

    for low in 0..high {
      pair = bits.only(low) | bits.only(high)
      places[orbitals.label_of_word(pair)].push(Place {
        orbitals: pair,
        passed: bits.between(low, high),
      })
    }
  }

  places
}

fn tables_of(orbitals: Orbitals, lifted: Count, weight: fn(Word, Word) -> F64) -> List<Table> {
  places_of(orbitals, lifted).map(own => Table {
    places: own,
    items: List.filled_by(
      own.size * own.size,
      at => weight(own[at / own.size].orbitals, own[at % own.size].orbitals),
    ),
  })
}

// The weight for moving electrons from one place to another.
fn weigh(from: Word, to: Word, spin: Spin, weight: fn(Move) -> F64) -> F64 {
  low = Hop { spin, from: from.trailing_zeros(), to: to.trailing_zeros() }
  high = Hop { spin, from: from.bit_width() - 1, to: to.bit_width() - 1 }
  if low == high { return weight(:single(low)) }
  if low.from != high.to and high.from != low.to { return weight(:double(low, high)) }

  // One electron stays, and the other crosses it.
  0.0 - weight(:double(Hop { ..low, to: high.to }, Hop { ..high, to: low.to }))
}

// An electron stays wherever a hole doesn't. So each single takes on the weights of all its stays,
// and the doubles take back those that are holes. An outlier is so large that this would swamp the
// hop's other weights, so those are removed from the doubles, and returned.
fn restate_for_holes(
  orbitals: Orbitals,
  holes: Count,
  spin: Spin,
  edit singles: [Table],
  edit doubles: [Table],
) -> List<Double> {
  before = copy singles
  var outliers = List<Double>(), stays = List<HopStay>()
  each_single(before, (from, to, label, at) => {
    stays.clear()
    each_other(orbitals, from | to, orbital => {
      entry = with_stay(orbitals, doubles, from, to, orbital)
      stays.push(HopStay {
        orbital,
        entry,
        weight: entry.sign * doubles[entry.label].items[entry.at],
      })
    })

    // The electron goes the opposite way to the hole.
    hop = Hop { spin, from: to.trailing_zeros(), to: from.trailing_zeros() }
    own = before[label].items[at]
    kept = put_outliers_last(own, holes - 1, edit stays)
    for HopStay { orbital, entry, weight } in stays[kept..] {
      stay = Hop { spin, from: orbital, to: orbital }
      outliers.push(Double { first: hop, second: stay, weight })
      doubles[entry.label].items[entry.at] = 0.0
    }

    singles[label].items[at] = 0.0 - own - stays[..kept].sum(stay => stay.weight)
  })

  outliers
}

// The double that a hop makes with a stay in `orbital`.
data HopStay { orbital: Orbital, entry: Entry, weight: F64 }

// Returns how many of a hop's stays aren't outliers. `own` is the weight of its single, and
// wherever it can be made, `empty` of the stays have no electron.
fn put_outliers_last(own: F64, empty: Count, edit stays: [HopStay]) -> Size {
  // The worst case is that the largest are the empty ones, so those go last, in order.
  occupied = stays.size - empty
  for last in reverse occupied..stays.size {
    largest = stays[..last + 1].find_max_by(stay => stay.weight.abs()) else panic("there's a stay")
    stays.swap(largest, last)
  }

  var room = own.abs() + stays[..occupied].sum(stay => stay.weight.abs())
  for at in occupied..stays.size {
    room -= stays[at].weight.abs() / max_taken_back
    if room < 0.0 { return at }
  }

  stays.size
}

// Visits the two places of each single, along with its table and where it is in that.
inline fn each_single(singles: [Table], visit: fn(Word, Word, Size, Size)) {
  for label, table in singles {
    for row, from in table.places {
      for column, to in table.places {
        visit(from.orbitals, to.orbitals, label, row * table.places.size + column)
      }
    }
  }
}

inline fn each_other(orbitals: Orbitals, used: Word, visit: fn(Orbital)) {
  bits.each_orbital(bits.below(orbitals.size) & ~used, visit)
}

data Entry { label: Label, at: Size, sign: F64 }

// Finds the double that a single makes with a stay.
fn with_stay(orbitals: Orbitals, doubles: [Table], from: Word, to: Word, stay: Orbital) -> Entry {
  still = bits.only(stay)
  label = orbitals.label_of_word(from | still)
  table = doubles[label]
  Entry {
    label,
    at: table.slot_of(from | still) * table.places.size + table.slot_of(to | still),
    sign: if (from < still) == (to < still) { 1.0 } else { -1.0 },
  }
}

fn Table.slot_of(self, orbitals: Word) -> Size {
  @places.partition_point(place => place.orbitals < orbitals)
}

fn are_zero(tables: [Table]) -> Bool { tables.all(table => table.items.all(item => item == 0.0)) }

fn scale(edit tables: [Table], factor: F64) {
  for edit table in tables {
    for edit item in table.items { item *= factor }
  }
}
