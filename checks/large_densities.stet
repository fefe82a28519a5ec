// Checks densities and spin. The amplitudes are whole numbers, so the densities have to be exact.
part of large

// This many moves are followed through the whole of each space.
const followed_moves = 12

fn check_densities(orbitals: Orbitals, space: Space) {
  ket = Numbers.whole.vector(space.size)
  check_against_operator(space, ket)
  check_spin(orbitals, space, ket)
  check_transition(orbitals, space, ket)
}

fn densities_of(bra_space: Space, bra: [F64], ket_space: Space, ket: [F64]) -> Densities {
  Densities.new(bra_space, bra, ket_space, ket) catch e { stop("{e}") }
}

fn name_of(space: Space) -> Text { "{space.up} and {space.down} with {space.size} arrangements" }

// This covers every density within the space, since each has its own weight.
fn check_against_operator(space: Space, ket: [F64]) {
  bra = ket.reversed()
  densities = densities_of(space, bra, space, ket)
  var total = 0.0
  _ = Operator.with_stays(space, move => {
    total += Numbers.whole.weight_of(move) * densities.of(move)
    0.0
  })

  product = math.dot(bra, applied(space, Weighting { numbers: :whole }, has_stays: true))
  if total != product {
    stop("for {name_of(space)}, the densities give {total}, not {product}")
  }
}

// This is Dirac's formula for S², in terms of electrons that change places.
fn check_spin(orbitals: Orbitals, space: Space, ket: [F64]) {
  spin = spin_squared(space, ket) catch e { stop("{e}") }
  densities = densities_of(space, ket, space, ket)
  var exchanged = 0.0
  for p in 0..orbitals.size {
    for q in 0..orbitals.size { exchanged += densities.two(p, q, q, p) }
  }

  count = F64(space.up + space.down)
  expected = count * (4.0 - count) / 4.0 - exchanged / 2.0 / math.dot(ket, ket)
  if not (spin - expected).abs() < 1e-10 {
    stop("for {name_of(space)}, S² is {spin}, not {expected}")
  }
}

// The bra has the label that a drawn move leads to.
fn check_transition(orbitals: Orbitals, space: Space, ket: [F64]) {
  var rng = random.new(space.size), moves = List<(Move, Label)>()
  for _ in 0..100_000 {
    start = space.arrangement_at(rng.below(space.size)) else panic("the index is in range")
    (first, second) = (drawn_hop(edit rng, orbitals), drawn_hop(edit rng, orbitals))
    move: Move = if rng.below(4) == 0 { :single(first) } else { :double(first, second) }
    if start.after(move) is some(end) { moves.push((move, orbitals.label_of(end.arrangement))) }
  }

  (_, label) = moves.first_where(((_, label)) => label != space.label) else return
  bra_space = Space.new(orbitals, space.up, space.down, label) catch e { stop("{e}") }
  bra = Numbers.whole.vector(bra_space.size).reversed()
  densities = densities_of(bra_space, bra, space, ket)
  for (move, _) in moves.filter(((_, reached)) => reached == label).first_items(followed_moves) {
    var total = 0.0
    space.each((index, start) => {
      end = start.after(move) else return
      reached = bra_space.index_of(end.arrangement) else panic("the move leads to the bra's label")
      total += ket[index] * end.sign.factor() * bra[reached]
    })

    if densities.of(move) != total {
      stop("for {name_of(space)}, {move} has {densities.of(move)}, not {total}")
    }
  }
}

fn drawn_hop(edit rng: random.Rng, orbitals: Orbitals) -> Hop {
  Hop { spin: Spin.all[rng.below(2)], from: rng.below(orbitals.size), to: rng.below(orbitals.size) }
}

fn hash_of_densities(space: Space) -> u64 {
  ket = Numbers.fractional.vector(space.size)
  densities = densities_of(space, ket.reversed(), space, ket)
  var items: List<F64> = [spin_squared(space, ket) catch e { stop("{e}") }]
  _ = Operator.with_stays(space, move => {
    items.push(densities.of(move))
    0.0
  })

  hash_of(items)
}
