# electrons

This is a Stet package for configuration interaction, the method in which quantum chemists describe a molecule's state as a mixture of many arrangements of its electrons. Its main job is to apply a Hamiltonian to such a state without storing a matrix, which is the step that an eigensolver repeats. It also lists and numbers the arrangements, generates the moves between them with their signs, and works out density matrices and total spin.

Add it to a program with `stet add DIR chem/electrons`, where DIR is this folder.

## Applying a Hamiltonian

You describe the problem in these terms:

- There are up to 64 **orbitals**, numbered from 0. Each has two **slots**, one for an electron whose spin is up and one for an electron whose spin is down.
- An **arrangement**, or determinant, says which slots hold electrons. It's stored as one 64-bit **word** for each spin, in which orbital 0 is the lowest bit.
- Each orbital has a **label** from 0 to 255, which stands for its symmetry. An arrangement's label is the XOR of the labels of all its electrons' orbitals. The label 0 is totally symmetric, so subtract 1 from Molpro's. If you don't use symmetry, `Orbitals.unlabeled(count)` gives every orbital 0.
- A **space** is all the arrangements that have given numbers of up and down electrons and a given label. A state is a vector that has one number, its **amplitude**, for each of those.
- A **hop** takes an electron from one orbital to another, and keeps its spin. A **stay** is a hop whose `from` and `to` are the same, so it needs the electron to be there, and changes nothing.
- A **move** is either a **single**, which is one hop, or a **double**, which is the hops of two different electrons. Its **sign** flips once for each electron of the same spin that a hop passes.
- An **operator** gives each move a **weight**, which depends on the move alone. A Hamiltonian is an operator whose weights come from a molecule's integrals.

This program applies the Hamiltonian of a hydrogen molecule to the state in which both electrons are in orbital 0:

```stet
import chem/electrons { Arrangement, Move, Operator, Orbital, Orbitals, Space }

// The one-electron integral h(p, q).
fn one_electron(p: Orbital, q: Orbital) -> F64 {
  if p == q { [-1.2528, -0.4756][p] } else { 0.0 }
}

// The two-electron integral (pq|rs).
fn two_electron(p: Orbital, q: Orbital, r: Orbital, s: Orbital) -> F64 {
  match (p, q, r, s) {
    (0, 0, 0, 0) => 0.6746
    (1, 1, 1, 1) => 0.6975
    (0, 0, 1, 1) | (1, 1, 0, 0) => 0.6636
    (0, 1, 0, 1) | (0, 1, 1, 0) | (1, 0, 0, 1) | (1, 0, 1, 0) => 0.1813
    else => 0.0
  }
}

// This is the same for any molecule. Only the integrals differ.
fn weight_of(move: Move) -> F64 {
  match move {
    :single(a) => one_electron(a.to, a.from)
    :double(a, b) => {
      exchange = if a.spin == b.spin { two_electron(a.to, b.from, b.to, a.from) } else { 0.0 }
      two_electron(a.to, a.from, b.to, b.from) - exchange
    }
  }
}

fn main() {
  // This space has two arrangements: both electrons are in orbital 0, or both are in orbital 1.
  space = Space.new(Orbitals.labeled([0, 1]), up: 1, down: 1, label: 0)
  hamiltonian = Operator.with_stays(space, weight_of)

  var state = List.filled(space.size, 0.0), output = List.filled(space.size, 0.0)
  lowest = Arrangement { up: 0b01, down: 0b01 }
  state[space.index_of(lowest) else panic("it has the space's counts and label")] = 1.0

  hamiltonian.apply(state, edit output)
  Console.print("{output[0].to_fixed(4)} {output[1].to_fixed(4)}")  // -1.8310 0.1813
}
```

`Operator.with_stays` asks for the weights and keeps them, so make an operator once and apply it many times. It never asks about a move that changes the label. `apply` overwrites the output, and each move adds its weight × its sign × the input where it starts to the output where it ends.

A Hamiltonian also depends on the electrons that don't move, and the stays stand for those. With them, the two cases of `weight_of` give all of the Slater-Condon rules, including the diagonal. **`Operator.new` leaves out every move that has a stay,** so use `with_stays` for a Hamiltonian.

[demo/main.stet](demo/main.stet) goes on to find the lowest energies and the spins of a model of benzene, and is a good program to start from:

    stet build demo/main.stet -o tmp/demo && tmp/demo

## The calls

| Call | What it does |
|-|-|
| `arrangement.after(move)` | Returns the new arrangement and the sign, or none if the move can't be made. |
| `arrangement.after_excitation(excitation)` | Does the same for a move that's given by spin-orbital numbers, which are explained below. |
| `move.reversed()` | Returns the move that undoes it. |
| `sign.factor()`, `sign.times(other)` | Return a sign as 1.0 or -1.0, and the product of two. |
| `Orbitals.labeled(labels)`, `Orbitals.unlabeled(count)` | Make up to 64 orbitals, with your labels or with 0 for each. |
| `orbitals.label_of(arrangement)` | XORs the labels of all the electrons' orbitals. |
| `orbitals.each_move(start, visit)` | Visits each single and double that keeps the label, with where it leads and its sign. |
| `Space.new(orbitals, up, down, label)` | Stands for all the arrangements that have those electron counts and that label. It stores none of them. |
| `space.each(visit)` | Visits each index and its arrangement, in order. |
| `space.index_of(arrangement)`, `space.arrangement_at(index)` | Convert to and from `0..space.size`, and return none for what's outside the space. |
| `Operator.new(space, weight)`, `Operator.with_stays(space, weight)` | Ask at most once for each move's weight. Only `with_stays` asks about moves that have a stay. |
| `operator.apply(input, edit output)` | Overwrites `output` with the operator applied to `input`. |
| `Densities.new(bra_space, bra, ket_space, ket)` | Works out the density of every single and double between two states, stays included. |
| `SingleDensities.new(bra_space, bra, ket_space, ket)` | Works out just the singles, far more cheaply. `densities.singles` is one of these too. |
| `densities.of(move)`, `singles.of(hop)` | Look up a density, in any form of the move. |
| `densities.one(p, q)`, `singles.one(p, q)`, `densities.two(p, q, r, s)` | Look up the matrices that are summed over spin. |
| `spin_squared(space, vector)` | Returns the expectation of S², divided by the vector's squared length: 0 for a singlet, 2 for a triplet. |

## Making moves yourself

You can also make one move, or visit all the moves that an arrangement can make without changing its label.

```stet
import chem/electrons { Arrangement, Hop, Orbitals }

fn main() {
  // This electron passes one other, so its sign is minus.
  start = Arrangement { up: 0b0011, down: 0b0011 }
  if start.after(:single(Hop { spin: :up, from: 0, to: 2 })) is some(end) {
    Console.print("{end.arrangement.up.to_radix(2, 4)} {end.sign}")  // 0110 minus
  }

  var moves = 0
  Orbitals.labeled([0, 1, 0, 1]).each_move(start, (_move, _end) => { moves += 1 })
  Console.print("{moves} moves")  // 14 moves
}
```

The two hops of a double must both be possible at the start, and can't share a slot. So an electron can't go to the slot that the other is leaving.

### Moves from spin-orbital numbers

Many programs give each slot a number. Number 2p is the up slot of orbital p, and 2p + 1 is its down slot. Write "i to a" as `:single(i, a)`, and "i, j to a, b" as `:double(i, j, a, b)`. Neither pair need be sorted.

```stet
import chem/electrons { Arrangement, Excitation }

fn main() {
  start = Arrangement { up: 0b0011, down: 0b0011 }
  excitations: List<Excitation> = [
    :single(0, 4),        // 0110 0011 minus
    :double(1, 2, 4, 5),  // 0101 0110 plus
    :double(1, 2, 5, 4),  // 0101 0110 minus
    :single(0, 5),        // no answer
  ]

  for excitation in excitations {
    if start.after_excitation(excitation) is some(end) {
      Arrangement { up, down } = end.arrangement
      Console.print("{up.to_radix(2, 4)} {down.to_radix(2, 4)} {end.sign}")
    } else {
      Console.print("no answer")
    }
  }
}
```

The sign is that of c†(a) c(i), or of c†(a) c†(b) c(j) c(i), with the rightmost step first. Each step flips it once for each electron that's then in an earlier slot, so exchanging i and j, or a and b, flips it. **"Earlier" is in this package's order, where all the up slots come before all the down slots:** 0, 2, …, 126, and then 1, 3, …, 127. A program that orders the slots by their numbers gives some moves the opposite sign.

There's no answer if a slot to be emptied is empty at the start, a slot to be filled is occupied at the start, or a number appears twice or is outside 0 to 127. So a stay has none. Nor have numbers that would change a spin's electron count, such as "0 to 5", since no move does that.

## Densities and spin

Densities compare two states, a **bra** and a **ket**, which may be the same. A move's **density** is a sum over the ket's arrangements from which the move leads into the bra's space: the ket's amplitude at the start, times the sign, times the bra's amplitude at the end. It's exactly 0 if the move can never be made, names an orbital outside the space or doesn't turn the ket's label into the bra's, or if either space is empty. **An orbital is always from 0 to 63,** however many the space has. Any other number, such as 64 or -1, isn't an `Orbital`, so giving it to `one` or `two`, or putting it in a `Hop`, panics in the caller.

```stet
import chem/electrons { Densities, Hop, Orbitals, SingleDensities, Space, spin_squared }

fn main() {
  orbitals = Orbitals.labeled([0, 1])
  even = Space.new(orbitals, up: 1, down: 1, label: 0)
  odd = Space.new(orbitals, up: 1, down: 1, label: 1)
  (ground, excited) = ([4.0, -3.0], [1.0, 1.0])

  // The bra comes first, and then the ket. Neither is normalized.
  own = Densities.new(even, ground, even, ground)
  both = own.of(:double(Hop { spin: :up, from: 0, to: 1 }, Hop { spin: :down, from: 0, to: 1 }))
  Console.print("{both} {own.one(0, 0)} {own.two(1, 0, 1, 0)}")  // -12 32 -24

  // A transition's brightness needs only the singles, and its two states may differ in label.
  transition = SingleDensities.new(odd, excited, even, ground)
  Console.print("{transition.one(1, 0)} {spin_squared(odd, excited)}")  // 8 0
}
```

The two spaces must have the same orbitals, orbital labels and electron counts. If they don't, or a vector has the wrong size, the call fails with a `DensityError` that says what's wrong. `spin_squared` fails with a `SpinError` if its vector has the wrong size, or only zeros.

- `one(p, q)` is the sum over spins σ of ⟨bra| a†(pσ) a(qσ) |ket⟩. So its electron goes from q to p.
- `two(p, q, r, s)` is the sum over spins σ and τ of ⟨bra| a†(pσ) a†(rτ) a(sτ) a(qσ) |ket⟩, whichever of the orbitals are equal.

A normalized state's energy is then Σ h(p, q) one(p, q) + ½ Σ (pq|rs) two(p, q, r, s), as in [demo/main.tests](demo/main.tests).

## Very large and very small numbers

An item of `apply`'s output has a term for each move that leads to it, and its rounding is relative to the sizes of those terms. So a huge penalty costs no precision where its move doesn't lead.

If all weights and amplitudes are finite, an item is right whenever the sizes of its own moves' weights add up to a finite number, and so do the sizes of its terms. Other items may overflow, to infinity or NaN, and `apply` doesn't fail. **Weights and terms that are smaller than 1e-300 may lose digits,** or become 0. Weights and amplitudes aren't checked, and one that's infinite or NaN can spoil items that it doesn't lead to.

## What's proved

Stet's compiler proves the rules below for every input. Those that compare several calls are in [src/laws.stet](src/laws.stet), [src/excitation_laws.stet](src/excitation_laws.stet) and [src/generating_laws.stet](src/generating_laws.stet). A call is proved not to panic only where its rule says so. Elsewhere that's only tested, and "fails" means that the call returns an error.

- A move that's made by `after` keeps the electron count of each spin. Its reverse can always be made, and gets back to the start with a positive sign overall.
- A single can be made exactly when its electron is there and either stays or has a free slot to go to. It moves that electron and no other. Its sign is minus exactly when it passes an odd number of electrons of its spin.
- A double can be made exactly when both of its singles can and they share no slot. It does what those two do in turn, in either order.
- `after_excitation` has an answer exactly when its numbers are all different and from 0 to 127, the slots to be emptied are occupied, those to be filled are free, and it fills as many slots of each spin as it empties. It changes just those slots, with the sign of c†(a) c(i) or c†(a) c†(b) c(j) c(i) in the package's order. It never allocates or panics, whatever the integers are.
- `after_excitation` keeps the electron count of each spin, and "a to i" or "a, b to i, j" gets back to the start with a positive sign overall. A move of hops that has no stay gives the same answer by its numbers as by `after`.
- Every move that `each_move` visits comes with the arrangement and the sign that `after` gives, so the rules above hold for it too.
- Unless your closure fails, `each_move` finds each move within the orbitals that keeps the label, once, and no other. It leaves out stays, and finds a double in just one form, so each arrangement that such a move can reach is reached once. It ends if your closure does. The last step, which calls your closure once for each move that's found, is only tested.
- Indexing and unindexing are exact inverses, and never panic. Just the arrangements that fit in a space's orbitals and have its counts and label get an index, and the indexes fill `0..size`. They go by the up word's label, then the up word, then the down word. That holds with or without the tables that speed up `index_of`.
- `each` visits every index once, in order, with the arrangement that has that index. It ends and never panics, if the same is true of your closure.
- `Space.new` says that there are too many electrons exactly when a spin has more of them than there are orbitals. Otherwise it fails exactly when an Int can't count the arrangements.
- `Orbitals.labeled` and `Orbitals.unlabeled` fail exactly when there are over 64 orbitals, and otherwise give them your labels, or all 0.
- `each`, `each_move`, `after`, `index_of`, `arrangement_at` and the inner loops of `apply` never allocate, apart from what your own closure does. The inner loops are those that copy or multiply amplitudes. The rest of `apply` does allocate scratch space.
- `apply` fails exactly when a vector doesn't have the size that the operator expects, and then leaves the output alone. That it expects the size of your space is only tested, as are all of its numbers.
- `Densities.new` and `SingleDensities.new` fail exactly when the spaces differ in their orbitals, orbital labels or electron counts, or a vector has the wrong size. `spin_squared` fails exactly when its vector has the wrong size, or no amplitude other than 0. Their numbers are only tested.
- `densities.of` gives a double the same density whichever hop is first, and exactly 0 if its hops share a slot.
- `of`, `one` and `two` never allocate, and nor do the loops that copy or multiply amplitudes for the densities, or the one that flips electrons for the spin. The code around those loops does allocate its scratch space.

The proofs take for granted the claims of Stet's own libraries, that parallel work gives a plain loop's result, and that memory and time don't run out.

`each` and `each_move` are proved with this package's own closures. A claim of yours about what your closure does may need an `invariant` at the top of that closure.

## What's only tested

The tests compare the package with a slow, plain version of it, which keeps its electrons in a list.

- The lists of hops in `each_move` never overflow, and your closure is called once for each move that's found. Each move is checked with 32 electrons of each spin in 64 orbitals, where those lists are fullest.
- `each` and `each_move` stop at your closure's first failure.
- `after`, the densities and the spin don't panic, and nor does making orbitals, a space or an operator.
- `apply` doesn't panic, and gives the plain version's numbers. It chooses among several methods by a space's shape. Every combination of those is forced on small spaces, and each version of its inner loops is given work of its own size, so moving a threshold leaves none of them untested. The demo's energies match a separate calculation. The hydrogen molecule gives its known answers, and so does a chain of 14 orbitals in [test/hubbard_chain.sh](test/hubbard_chain.sh).
- With whole numbers, those tests ask for exact answers. With fractional ones, an item may be off by 16 × `F64.epsilon()` × the sum of its terms' sizes. They ask that however full a spin is, and however large the weights are of the moves that don't lead to the item. They also draw weights and amplitudes near the largest float, and check each item that mustn't overflow.
- On large spaces, [test/large.sh](test/large.sh) checks every item of an optimized build's output against `each_move`, or a sample if few doubles have a weight, and fails if its spaces no longer reach each method. It also checks that `apply` gives the same bits on 1, 2, 3 and 7 cores. It tries only the vector instructions that the machine would use, so on one with AVX-512, `test/large.sh --no-avx512` tries the narrower ones.
- Each method asks for a weight at most once, in one form, and never for a move that changes the label.
- No matrix is stored. Making an operator for a large space allocates less than half of a vector, and what `apply` allocates grows no faster than the space.
- Making and applying an operator takes at most ten times as long as following each move by itself would, plus a fixed allowance. [test/time.sh](test/time.sh) checks that on about 400 spaces, with up to 64 orbitals and 256 labels.
- With electrons of one spin, 27 weighted doubles make `apply` take at most three times as long as the hops between neighbors do alone. [test/few_doubles.sh](test/few_doubles.sh) checks that on drawn doubles with and without stays, in 24 and 32 orbitals. [slow/few_doubles.sh](slow/few_doubles.sh) does so with 14 electrons in 28, and takes minutes, so run it by hand.
- The densities, `one`, `two` and the spin are the plain version's, for every form of a move, and between different labels. They're the same in unlabeled orbitals, and the sum of weight times density is the bra's product with an applied operator. Those tests use whole numbers, and ask for exact densities.
- A move that can never be made has exactly 0, even if every amplitude is NaN. A move also has 0 if it names an orbital outside the space, or if a space is empty. An infinite amplitude is tried on one small space, where it leaves the densities of other moves alone.
- [test/large_densities.sh](test/large_densities.sh) checks an optimized build's densities and spin on large spaces, and that they have the same bits on 1, 3 and 7 cores.
- With 7 and 7 electrons in 14 orbitals, and 8 and 8 in 16 with 8 labels, all the densities take at most ten times as long as `apply`, and the singles or the spin at most three times. [test/density_cost.sh](test/density_cost.sh) checks that on one core.
- The densities and the spin take at most ten times as long as following each move by itself would, plus a fixed allowance. [slow/density_time.sh](slow/density_time.sh) checks that on the same 400 spaces as test/time.sh. It takes two minutes, so run it by hand.

The times and the sizes under "Speed and memory" were measured by hand.

## What's checked as it runs

`each_move` and `label_of` check that every electron is in one of the orbitals, and panic if not. `orbitals.can_hold(arrangement)` tells you beforehand. An index or a sum of integers that isn't proved to be in range is checked too, as many in `apply` and the densities are.

## Speed and memory

**A vector that's full of tiny amplitudes can be very slow.** With 6 and 6 electrons in 12 orbitals, amplitudes of 1e-160 made the densities about 20 times as slow, and 1e-310 made `apply` about 90 times as slow. Amplitudes of 1e-100 slowed neither. That probably depends on the processor.

### Applying an operator

This command times the package on a space of 14 orbitals, with 7 up and 7 down electrons and 1 label:

    stet build bench/main.stet -o tmp/bench && tmp/bench 14 7 7 1

The times below are from four cores of an AMD EPYC with AVX-512, with a weight for every move and stay. Without AVX-512, `apply` takes about twice as long.

| Orbitals | Up, down | Labels | Arrangements | One `apply` |
|-:|-:|-:|-:|-:|
| 14 | 7, 7 | 1 | 11,778,624 | 0.4 s |
| 16 | 8, 8 | 8 | 20,708,900 | 0.45 s |
| 16 | 8, 8 | 1 | 165,636,900 | 12 s |
| 18 | 9, 9 | 8 | 295,495,400 | 10 s |
| 64 | 2, 2 | 1 | 4,064,256 | 1.2 s |
| 22 | 11, 0 | 1 | 705,432 | 0.5 s |

`apply` shares the work of each move among all the words of the other spin. In the last row there's only one of those, so it gains nothing from that. It runs on several cores, but if one spin has only a few hundred words, much of the work may be in as few as four jobs.

If few of one spin's doubles have a weight, as in a lattice model, `apply` follows just those. In a chain of 14 spinless fermions in 28 orbitals, the repulsion between neighbors adds less than half to the time that the hops between them take.

A spin is nearly full if it fills over two thirds of the orbitals. Then a hop beside a stay of that spin is also followed by itself when it far outweighs the hop's other weights, so that it can't round them away. A few penalties cost little. If most hops have such a stay, as when weights are spread evenly over six or more powers of ten, that spin's moves can take up to twice as long.

An operator keeps the weights and lists of each spin's moves, and `apply` takes some scratch space for each core. For the first two rows, all that is under 30 MB. Four things can take much more:

- The weights take up to 200 MB for 64 unlabeled orbitals, however few electrons there are.
- If the down spin has over four times as many words as the up spin, `apply` takes one more vector. So let the spin that has more words be up.
- If the spin that has fewer words has from about 100 to 1,000 of each label, the scratch space can be a large part of a vector, and at worst two whole ones. With 7 and 2 electrons in 24 unlabeled orbitals, a vector is 0.76 GB, and an operator and its scratch space take 1.1 GB.
- If the labels are very uneven, both spins can have a great many words, most of which have few partners of the other spin. The lists and the scratch space grow with the words, and can outgrow a vector once there are under about 200 arrangements for each word. **Allow 1 to 1.5 KB for each down word in the space,** or 2 KB if that spin is nearly full, on top of the weights. Count the up words instead if there are under a quarter as many. Each core beyond four can add up to 0.4 KB for each word of the label that has the most. For example, take 4 and 4 electrons in 64 orbitals, of which four have the labels 1, 2, 4 and 8 and the rest 0, in the space with the label 15. A vector is 290 MB, but each spin has 635,376 words, so making and applying an operator that weighs every move takes up to about 750 MB beside the two vectors.

### Working out densities and spin

The same command times these too. They're from a slower machine, four cores of an Intel Xeon with AVX-512, so its `apply` is given too. Its times varied by up to a third from run to run.

| Orbitals | Up, down | Labels | One `apply` | All densities | Singles | Spin |
|-:|-:|-:|-:|-:|-:|-:|
| 12 | 6, 6 | 1 | 0.045 s | 0.19 s | 0.012 s | 0.007 s |
| 14 | 7, 7 | 1 | 0.95 s | 4.9 s | 0.26 s | 0.10 s |
| 16 | 8, 8 | 8 | 0.85 s | 3.5 s | 0.30 s | 0.24 s |
| 64 | 2, 2 | 1 | 1.9 s | 12 s | 0.21 s | 0.04 s |
| 20 | 10, 2 | 1 | 5.1 s | 25 s | 1.1 s | 0.14 s |
| 22 | 11, 0 | 1 | 0.95 s | 4.5 s | 0.13 s | 0.001 s |

The densities have a job for each orbital, so they use no more cores than that. For the second and third rows, they take under 10 MB on four cores, beside vectors of 94 MB and 166 MB, and the spin takes next to nothing. Two things can take much more:

- All the densities of 64 unlabeled orbitals take up to 200 MB, however few electrons there are.
- If one spin has only tens or hundreds of words of each label, the scratch space can be a large part of a vector. With 2 and 9 electrons in 18 unlabeled orbitals, a vector is 60 MB, and the densities take 15 MB.

### Moves and indexes

On one core, generating a move takes 1 to 5 ns, and `arrangement_at` 50 to 100 ns. `index_of` takes a few ns if the space has tables for it, and otherwise a step for each electron. A large space has them, in at most about 3 MB, if it has at most 28 orbitals, or one fewer for each bit of its labels.

### A whole program

[bench/load.stet](bench/load.stet) does the work of a whole program on four spaces. It takes 17.5 s and 360 MB, of which its own two vectors are 330 MB.

    stet build bench/load.stet -o tmp/load && tmp/load
