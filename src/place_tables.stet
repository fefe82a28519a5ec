// Tables of the weights for going from one place to another. A single's places are one orbital
// each, and a double's are two. There's a table for each label that a place can have.
import ./bits { Count, Orbital, Word }
import ./signs { sign_of }
import ./symmetry { Label, Orbitals }

// `items[from * places.size + to]` is the weight for going from one of the places to another.
pub data Table { places: List<Place>, items: List<F64> }

// Putting particles in a place flips the sign for each electron in `passed`.
pub data Place { orbitals: Word, passed: Word }

// Returns a list for each label.
pub fn places_of(orbitals: Orbitals, lifted: Count) -> List<List<Place>> {
  var places = List.filled(orbitals.label_limit(), List<Place>())
  for high in 0..orbitals.size {
    if lifted == 1 {
      places[orbitals.label(high)].push(Place {
        orbitals: bits.only(high),
        passed: bits.below(high),
      })

      continue
    }

    for low in 0..high {
      pair = bits.only(low) | bits.only(high)
      places[orbitals.label_of_word(pair)].push(Place {
        orbitals: pair,
        passed: bits.between(low, high),
      })
    }
  }

  places
}

pub fn tables_of(orbitals: Orbitals, lifted: Count, weight: fn(Word, Word) -> F64) -> List<Table> {
  places_of(orbitals, lifted).map(places => {
    var items = List.filled(places.size * places.size, 0.0)
    for row, from in places {
      for column, edit item in items.chunk(row, places.size) {
        item = weight(from.orbitals, places[column].orbitals)
      }
    }

    Table { places, items }
  })
}

// Visits the two places of each single, along with its table and where it is in that.
pub inline fn each_single(singles: [Table], visit: fn(Word, Word, Size, Size)) {
  for label, table in singles {
    for row, from in table.places {
      for column, to in table.places {
        visit(from.orbitals, to.orbitals, label, row * table.places.size + column)
      }
    }
  }
}

pub inline fn each_other(orbitals: Orbitals, used: Word, visit: fn(Orbital)) {
  bits.each_orbital(bits.below(orbitals.size) & ~used, visit)
}

pub data Entry { label: Label, at: Size, sign: F64 }

// Finds the double that a single makes with a stay.
pub fn with_stay(
  orbitals: Orbitals,
  doubles: [Table],
  from: Word,
  to: Word,
  stay: Orbital,
) -> Entry {
  still = bits.only(stay)
  label = orbitals.label_of_word(from | still)
  table = doubles[label]
  passes_stay = (from < still) != (to < still)
  Entry {
    label,
    at: table.slot_of(from | still) * table.places.size + table.slot_of(to | still),
    sign: sign_of(Int(passes_stay)),
  }
}

fn Table.slot_of(self, orbitals: Word) -> Size {
  @places.partition_point(place => place.orbitals < orbitals)
}

pub fn are_zero(tables: [Table]) -> Bool {
  tables.all(table => table.items.all(item => item == 0.0))
}

pub fn scale(edit tables: [Table], factor: F64) {
  for edit table in tables {
    for edit item in table.items { item *= factor }
  }
}
