// Keeps the weights of one spin's singles and doubles, as a single kind of move.
//
// That move lifts one or two particles out of a place and puts them down in another. The particles
// are the electrons, unless the spin has far fewer holes, which are then cheaper to move.
import ./bits { Count, Word }
import ./holes { restate_for_holes }
import ./moves { Hop, Move, Spin }
import ./place_tables {
  Table, are_zero, each_other, each_single, places_of, scale, tables_of, with_stay,
}
import ./sparse_doubles { Double }
import ./symmetry { Orbitals }

// For each word, SparseDoubles takes about as long as this many of a tile's weights do, and this
// many more for each double.
const sparse_word_cost = 200
const sparse_double_cost = 4

// XOR with `flip` turns a word into its particles, and back. There's a table for each label that a
// place can have, and its weights are all `divisor` times too large.
pub data Weights { particles: Count, lifted: Count, flip: Word, tables: List<Table>, divisor: F64 }

// Whether a spin's particles are its holes. If it has none, it has just one word, and they aren't.
pub fn is_nearly_full(orbitals: Orbitals, electrons: Count) -> Bool {
  0 < 2 * (orbitals.size - electrons) < electrons
}

fn particle_count(orbitals: Orbitals, electrons: Count) -> Count {
  if is_nearly_full(orbitals, electrons) { orbitals.size - electrons } else { electrons }
}

// The most doubles of a spin that are quicker to follow one at a time than to apply in tiles.
pub fn sparse_limit(orbitals: Orbitals, electrons: Count) -> Int {
  particles = particle_count(orbitals, electrons)
  if particles < 2 { return 0 }

  // Any two particles can go to any two orbitals that are then free, if those have their label.
  moves = pairs_among(particles) * pairs_among(orbitals.size - particles + 2)
  matching = places_of(orbitals, 2).sum(places => places.size.pow(2))
  tile_cost = moves * matching / pairs_among(orbitals.size).pow(2)
  max(tile_cost - sparse_word_cost, 0) / sparse_double_cost
}

pub fn pairs_among(count: Size) -> Size { count * (count - 1) / 2 }

// Returns none if no weight is left for the tables. If at most `most_sparse` doubles have a weight,
// they're added to `sparse` instead. If the spin is nearly full, so are its outliers, and the moves
// in which every electron stays are left to StayTotals.
pub fn Weights.new(
  orbitals: Orbitals,
  electrons: Count,
  spin: Spin,
  most_sparse: Int,
  edit sparse: List<Double>,
  weight: fn(Move) -> F64,
) -> Weights? {
  if electrons == 0 { return none }
  moves_holes = is_nearly_full(orbitals, electrons)
  particles = particle_count(orbitals, electrons)
  flip = if moves_holes { bits.below(orbitals.size) } else { Word(0) }

  var tables = [List<Table>(), List<Table>()], weighted = List<Double>()
  for lifted in 1..=min(electrons, 2) {
    tables[lifted - 1] = tables_of(orbitals, lifted, (from, to) => {
      if moves_holes and from == to { return 0.0 }
      (emptied, filled) = if moves_holes { (to, from) } else { (from, to) }
      weigh(emptied, filled, spin, move => {
        answer = weight(move)
        if weighted.size <= most_sparse and answer != 0.0 and move is :double(first, second) {
          weighted.push(Double { first, second, weight: answer })
        }

        answer
      })
    })
  }

  var singles = replace(edit tables[0], []), doubles = replace(edit tables[1], [])
  if weighted.size <= most_sparse {
    sparse.append(weighted)
    for edit table in doubles { table.items.fill(0.0) }
  }

  if moves_holes {
    sparse.append(restate_for_holes(orbitals, particles, spin, edit singles, edit doubles))
  }

  if particles < 2 or are_zero(doubles) {
    if are_zero(singles) { return none }
    return Weights { particles, lifted: 1, flip, tables: singles, divisor: 1.0 }
  }

  // A single is a double in which any one of the other particles stays, so this counts it once for
  // each of those. Dividing the sums afterward, and not the weights now, keeps whole numbers exact.
  divisor = F64(particles - 1)
  scale(edit doubles, divisor)
  each_single(singles, (from, to, label, at) => {
    each_other(orbitals, from | to, stay => {
      found = with_stay(orbitals, doubles, from, to, stay)
      doubles[found.label].items[found.at] += found.sign * singles[label].items[at]
    })
  })

  Weights { particles, lifted: 2, flip, tables: doubles, divisor }
}

// The weight for moving electrons from one place to another.
fn weigh(from: Word, to: Word, spin: Spin, weight: fn(Move) -> F64) -> F64 {
  low = Hop { spin, from: from.trailing_zeros(), to: to.trailing_zeros() }
  high = Hop { spin, from: from.bit_width() - 1, to: to.bit_width() - 1 }
  if low == high { return weight(:single(low)) }
  if low.from != high.to and high.from != low.to { return weight(:double(low, high)) }

  // One electron stays, and the other crosses it.
  0.0 - weight(:double(Hop { ..low, to: high.to }, Hop { ..high, to: low.to }))
}
