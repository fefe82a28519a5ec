// Turns the weights of a nearly full spin's electrons into those of its holes.
import ./bits { Count, Orbital }
import ./moves { Hop, Spin }
import ./place_tables { Entry, Table, each_other, each_single, with_stay }
import ./sparse_doubles { Double }
import ./symmetry { Orbitals }

// What holes take back from a hop's weight may be about this many times what's left. A larger ratio
// would round more and need more headroom, and a smaller one would send ordinary weights the slower
// way.
const max_taken_back = 8.0

// An electron stays wherever a hole doesn't. So each single takes on the weights of all its stays,
// and the doubles take back those that are holes. An outlier is so large that this would swamp the
// hop's other weights, so those are removed from the doubles, and returned.
pub fn restate_for_holes(
  orbitals: Orbitals,
  holes: Count,
  spin: Spin,
  edit singles: [Table],
  edit doubles: [Table],
) -> List<Double> {
  before = copy singles
  var outliers = List<Double>(), stays = List<HopStay>()
  each_single(before, (from, to, label, at) => {
    stays.clear()
    each_other(orbitals, from | to, orbital => {
      entry = with_stay(orbitals, doubles, from, to, orbital)
      stays.push(HopStay {
        orbital,
        entry,
        weight: entry.sign * doubles[entry.label].items[entry.at],
      })
    })

    // The electron goes the opposite way to the hole.
    hop = Hop { spin, from: to.trailing_zeros(), to: from.trailing_zeros() }
    own = before[label].items[at]
    kept = put_outliers_last(own, holes - 1, edit stays)
    for HopStay { orbital, entry, weight } in stays[kept..] {
      stay = Hop { spin, from: orbital, to: orbital }
      outliers.push(Double { first: hop, second: stay, weight })
      doubles[entry.label].items[entry.at] = 0.0
    }

    singles[label].items[at] = 0.0 - own - stays[..kept].sum(stay => stay.weight)
  })

  outliers
}

// The double that a hop makes with a stay in `orbital`.
data HopStay { orbital: Orbital, entry: Entry, weight: F64 }

// Returns how many of a hop's stays aren't outliers. `own` is the weight of its single, and
// wherever it can be made, `empty` of the stays have no electron.
fn put_outliers_last(own: F64, empty: Count, edit stays: [HopStay]) -> Size {
  // The worst case is that the largest are the empty ones, so those go last, in order.
  occupied = stays.size - empty
  for last in reverse occupied..stays.size {
    largest = stays[..last + 1].find_max_by(stay => stay.weight.abs()) else panic("there's a stay")
    stays.swap(largest, last)
  }

  var room = own.abs() + stays[..occupied].sum(stay => stay.weight.abs())
  for at in occupied..stays.size {
    room -= stays[at].weight.abs() / max_taken_back
    if room < 0.0 { return at }
  }

  stays.size
}
