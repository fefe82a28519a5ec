// The density of each move between a bra and a ket.
//
// That's a sum over the ket's arrangements from which the move leads into the bra's space: the
// ket's amplitude at the start, times the sign, times the bra's amplitude at the end.
import ./bits { Count, Orbital }
import ./double_table { Couple, DoubleTable }
import ./mixed_density
import ./moves { Hop, Move, Spin }
import ./same_spin_density { Singles, no_singles }
import ./space { Space }
import ./strips { View }
import ./total_spin { SizeMismatch }

// The densities of the singles and stays alone.
pub type SingleDensities { up: Singles, down: Singles }

// The densities of all the singles and doubles, stays included. The lines of `mixed` are the hops
// of `line_spin`.
pub type Densities {
  pub readonly singles: SingleDensities,
  up: DoubleTable,
  down: DoubleTable,
  mixed: DoubleTable,
  line_spin: Spin,
}

pub data CountMismatch { bra: Count, ket: Count }

// `orbital_labels` has the first orbital whose labels differ.
pub type DensityError =
  | orbital_counts(CountMismatch)
  | orbital_labels(Orbital)
  | electron_counts(Spin, CountMismatch)
  | bra_size(SizeMismatch)
  | ket_size(SizeMismatch)

pub DensityError is Shown {
  fn text(self) -> Text {
    match self {
      :orbital_counts(count) => "the bra has {count.bra} orbitals, but the ket has {count.ket}"
      :orbital_labels(orbital) => "the bra and the ket give orbital {orbital} different labels"
      :electron_counts(spin, count) =>
        "the bra has {count.bra} {spin.name} electrons, but the ket has {count.ket}"
      :bra_size(size) =>
        "the bra's space has {size.expected} arrangements, but the bra has {size.given}"
      :ket_size(size) =>
        "the ket's space has {size.expected} arrangements, but the ket has {size.given}"
    }
  }
}

// The two spaces must be the same, apart from their own labels.
pub fn SingleDensities.new(
  bra_space: Space,
  bra: [F64],
  ket_space: Space,
  ket: [F64],
) -> SingleDensities fails DensityError {
  claim succeeds == can_be_paired(bra_space, bra, ket_space, ket)

  check(bra_space, bra, ket_space, ket)
  if bra.is_empty() or ket.is_empty() {
    return SingleDensities { up: no_singles(), down: no_singles() }
  }

  SingleDensities {
    up: same_spin_density.singles(View.new(bra_space, bra, :up), View.new(ket_space, ket, :up)),
    down: same_spin_density.singles(
      View.new(bra_space, bra, :down),
      View.new(ket_space, ket, :down),
    ),
  }
}

// The two spaces must be the same, apart from their own labels.
pub fn Densities.new(bra_space: Space, bra: [F64], ket_space: Space, ket: [F64]) -> Densities
    fails DensityError {
  claim succeeds == can_be_paired(bra_space, bra, ket_space, ket)

  singles = SingleDensities.new(bra_space, bra, ket_space, ket)
  if bra.is_empty() or ket.is_empty() {
    empty = DoubleTable.empty()
    return Densities { singles, up: empty, down: empty, mixed: empty, line_spin: :up }
  }

  (up_bra, up_ket) = (View.new(bra_space, bra, :up), View.new(ket_space, ket, :up))
  (down_bra, down_ket) = (View.new(bra_space, bra, :down), View.new(ket_space, ket, :down))
  line_spin: Spin = if up_ket.space.row_count() < down_ket.space.row_count() { :down } else { :up }
  Densities {
    singles,
    up: same_spin_density.doubles(up_bra, up_ket),
    down: same_spin_density.doubles(down_bra, down_ket),
    mixed: match line_spin {
      :up => mixed_density.doubles(down_bra, down_ket)
      :down => mixed_density.doubles(up_bra, up_ket)
    },
    line_spin,
  }
}

fn check(bra_space: Space, bra: [F64], ket_space: Space, ket: [F64]) fails DensityError {
  claim succeeds == can_be_paired(bra_space, bra, ket_space, ket)

  (left, right) = (bra_space.ranking.orbitals, ket_space.ranking.orbitals)
  if left.size != right.size {
    fail :orbital_counts(CountMismatch { bra: left.size, ket: right.size })
  }

  for orbital in 0..left.size {
    if left.label(orbital) != right.label(orbital) { fail :orbital_labels(orbital) }
  }

  if bra_space.up != ket_space.up {
    fail :electron_counts(:up, CountMismatch { bra: bra_space.up, ket: ket_space.up })
  }

  if bra_space.down != ket_space.down {
    fail :electron_counts(:down, CountMismatch { bra: bra_space.down, ket: ket_space.down })
  }

  if bra.size != bra_space.size {
    fail :bra_size(SizeMismatch { expected: bra_space.size, given: bra.size })
  }

  if ket.size != ket_space.size {
    fail :ket_size(SizeMismatch { expected: ket_space.size, given: ket.size })
  }
}

spec fn can_be_paired(bra_space: Space, bra: [F64], ket_space: Space, ket: [F64]) -> Bool {
  (left, right) = (bra_space.ranking.orbitals, ket_space.ranking.orbitals)
  left.size == right.size
    and every orbital in 0..left.size { left.label(orbital) == right.label(orbital) }
    and bra_space.up == ket_space.up
    and bra_space.down == ket_space.down
    and bra.size == bra_space.size
    and ket.size == ket_space.size
}

// The density of a hop or a stay.
pub fn SingleDensities.of(self, hop: Hop) -> F64 {
  claim never allocates

  if hop.spin is :up { @up[hop.from][hop.to] } else { @down[hop.from][hop.to] }
}

// The sum over both spins of ⟨bra| a†(p) a(q) |ket⟩, in which an electron goes from q to p.
pub fn SingleDensities.one(self, p: Orbital, q: Orbital) -> F64 {
  claim never allocates

  @up[q][p] + @down[q][p]
}

// The density of a move in any form. It's 0 if the move can never be made.
pub fn Densities.of(self, move: Move) -> F64 {
  claim never allocates

  match move {
    :single(hop) => @singles.of(hop)
    :double(a, b) if a.spin == b.spin and (a.to == b.from or b.to == a.from) => 0.0
    :double(a, b) => @element(a, b)
  }
}

pub fn Densities.one(self, p: Orbital, q: Orbital) -> F64 {
  claim never allocates

  @singles.one(p, q)
}

// The sum over the spins σ and τ of ⟨bra| a†(pσ) a†(rτ) a(sτ) a(qσ) |ket⟩, whichever of the
// orbitals are equal. It goes with the integral (pq|rs).
pub fn Densities.two(self, p: Orbital, q: Orbital, r: Orbital, s: Orbital) -> F64 {
  claim never allocates

  var total = 0.0
  for first in Spin.all {
    for second in Spin.all {
      total += @element(Hop { spin: first, from: q, to: p }, Hop { spin: second, from: s, to: r })
    }
  }

  total
}

// This is ⟨bra| a†(a.to) a†(b.to) a(b.from) a(a.from) |ket⟩. Unlike a move, it lets an electron go
// to the slot that the other is leaving.
fn Densities.element(self, a: Hop, b: Hop) -> F64 {
  if a.spin != b.spin {
    (line, slot) = if a.spin == @line_spin { (a, b) } else { (b, a) }
    return @mixed.get(
      Couple { first: line.from, second: line.to },
      Couple { first: slot.from, second: slot.to },
    )
  }

  if a.from == b.from or a.to == b.to { return 0.0 }
  (from, to) = (rising(a.from, b.from), rising(a.to, b.to))
  uncrossed = if a.spin is :up { @up.get(from, to) } else { @down.get(from, to) }
  if (a.from < b.from) == (a.to < b.to) { uncrossed } else { 0.0 - uncrossed }
}

fn rising(a: Orbital, b: Orbital) -> Couple { Couple { first: min(a, b), second: max(a, b) } }
