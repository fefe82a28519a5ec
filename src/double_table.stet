// Keeps a number for each double that makes a given change to the label.
//
// A double is named by two couples of orbitals. The first picks a line, and the second a slot in
// it.
import ./bits { Count, Orbital, max_orbitals }
import ./symmetry { Label, Orbitals }

const max_couples = max_orbitals * max_orbitals

pub data Couple { first: Orbital, second: Orbital }

// A couple is either the `from` and the `to` of a hop, or two different orbitals in rising order.
pub type Kind = hops | rising_pairs

// There's a sheet for each orbital, which has the lines of the couples that it's first in.
pub data DoubleTable { layout: Layout, sheets: List<List<F64>> }

// A line has a slot for each couple whose label completes the change.
pub type Layout {
  orbital_count: Count,
  change: Label,
  labels: [Label; max_couples],
  slots: [u16; max_couples],
  line_starts: [u32; max_couples],
}

// A table in which every double has 0, and that takes no space for them.
pub fn DoubleTable.empty() -> DoubleTable { DoubleTable { layout: Layout.blank(0, 0), sheets: [] } }

fn Layout.blank(orbital_count: Count, change: Label) -> Layout {
  Layout {
    orbital_count,
    change,
    labels: [0; max_couples],
    slots: [0; max_couples],
    line_starts: [0; max_couples],
  }
}

pub fn DoubleTable.new(orbitals: Orbitals, kind: Kind, change: Label) -> DoubleTable {
  var layout = Layout.blank(orbitals.size, change), counts = [u16(0); 256]
  kind.each_couple(orbitals.size, couple => {
    label = orbitals.label(couple.first) ^ orbitals.label(couple.second)
    (layout.labels[couple.key()], layout.slots[couple.key()]) = (label, counts[label])
    counts[label] += 1
  })

  var sizes = [u32(0); max_orbitals]
  kind.each_couple(orbitals.size, couple => {
    layout.line_starts[couple.key()] = sizes[couple.first]
    sizes[couple.first] += counts[layout.labels[couple.key()] ^ change]
  })

  DoubleTable { layout, sheets: sizes[..orbitals.size].map(size => List.filled(Int(size), 0.0)) }
}

inline fn Kind.each_couple(self, orbital_count: Count, visit: fn(Couple)) {
  for first in 0..orbital_count {
    lowest = if self is :hops { 0 } else { first + 1 }
    for second in lowest..orbital_count { visit(Couple { first, second }) }
  }
}

inline fn Couple.key(self) -> Size { @first * max_orbitals + @second }

// Where a double is in the sheet for `line.first`.
pub inline fn Layout.place_of(self, line: Couple, slot: Couple) -> Size {
  Int(@line_starts[line.key()]) + @slots[slot.key()]
}

// Both couples must be of the table's kind. Returns 0 for a double that makes another change, or
// that names an orbital outside the table.
pub fn DoubleTable.get(self, line: Couple, slot: Couple) -> F64 {
  highest = max(max(line.first, line.second), max(slot.first, slot.second))
  change = @layout.labels[line.key()] ^ @layout.labels[slot.key()]
  if highest >= @layout.orbital_count or change != @layout.change { return 0.0 }
  @sheets[line.first][@layout.place_of(line, slot)]
}
