// Applies the moves whose electrons all have one spin: the one that picks a block's row. Such a
// move does the same to every column, so it adds a multiple of one row to another.
import ./bits { Count, Orbital, Word }
import ./moves { Arrangement, Hop, Move, Spin }
import ./space { Block, Space }
import ./symmetry { Label, Orbitals }

// Neighboring rows draw on many of the same rows, so doing this many together saves cache misses.
const max_batch_rows = 128

// The sums for this many columns fit in registers.
const strip_width = 32

// A row's moves lead away from it, and the ones that it needs are their reverses, which lead to it.
// So these tables hold, under each move, the weight of its reverse. A double that has a stay goes
// in `stays`, which has an item for each hop and each orbital.
pub type SameSpin { orbital_count: Count, singles: List<F64>, stays: List<F64>, doubles: List<F64> }

// A row to add, given by where it starts in the vector.
data Term { source: Size = 0, weight: F64 = 0.0 }

// `spin` is what the caller calls the electrons that `space` has as its up ones.
pub fn SameSpin.new(space: Space, spin: Spin, weight: fn(Move) -> F64) -> SameSpin {
  orbitals = space.ranking.orbitals
  all = bits.below(orbitals.size)
  var table = SameSpin {
    orbital_count: orbitals.size,
    singles: List.filled(orbitals.size.pow(2), 0.0),
    stays: List.filled(orbitals.size.pow(3), 0.0),
    doubles: List.filled(if space.up < 2 { 0 } else { pair_count(orbitals.size).pow(2) }, 0.0),
  }

  orbitals.each_hop_changing(0, spin, all, all, hop => {
    table.singles[orbitals.hop_at(hop)] = weight(:single(hop.reversed()))
  })

  if space.up >= 2 {
    table.weigh_stays(orbitals, spin, weight)
    table.weigh_doubles(orbitals, spin, weight)
  }

  table
}

fn SameSpin.weigh_stays(edit self, orbitals: Orbitals, spin: Spin, weight: fn(Move) -> F64) {
  all = bits.below(orbitals.size)
  orbitals.each_hop_changing(0, spin, all, all, hop => {
    back = hop.reversed()
    for orbital, edit entry in @stays.chunk(orbitals.hop_at(hop), orbitals.size) {
      // A pair of stays counts once, under the lower of them.
      if orbital == hop.from or orbital == hop.to or (hop.is_stay() and orbital < hop.from) {
        continue
      }

      stay = Hop { spin, from: orbital, to: orbital }
      entry = weight(if back.from < orbital { :double(back, stay) } else { :double(stay, back) })
    }
  })
}

fn SameSpin.weigh_doubles(edit self, orbitals: Orbitals, spin: Spin, weight: fn(Move) -> F64) {
  all = bits.below(orbitals.size)
  for from in 0..orbitals.size {
    for to in 0..orbitals.size {
      if from == to { continue }
      first = Hop { spin, from, to }
      others = all & ~bits.only(from) & ~bits.only(to)
      (origins, ends) = (others & bits.above(from), others & bits.above(to))
      orbitals.each_hop_changing(orbitals.change_of(first), spin, origins, ends, second => {
        if second.is_stay() { return }
        @doubles[@double_at(first, second)] = weight(Move.double(first, second).reversed())
      })
    }
  }
}

// Adds to `output`, which holds whole rows of one block, from `first_row` on.
pub fn SameSpin.add(
  self,
  space: Space,
  label: Label,
  first_row: Int,
  input: [F64],
  edit output: [F64],
) {
  (electrons, holes) = (space.up, @orbital_count - space.up)
  most_terms = 1 + electrons * holes + pair_count(electrons) * pair_count(holes)
  columns = space.blocks[label].columns
  batch_rows = if columns < strip_width { 1 } else { min(output.size / columns, max_batch_rows) }
  var terms = List.filled(batch_rows * most_terms, Term {})
  @add_rows(space, label, first_row, batch_rows, input, edit output, edit terms)
}

simd fn SameSpin.add_rows(
  self,
  space: Space,
  label: Label,
  first_row: Int,
  batch_rows: Size,
  input: [F64],
  edit output: [F64],
  edit terms: [Term],
) {
  require 1 <= batch_rows <= max_batch_rows
  claim never allocates

  columns = space.blocks[label].columns
  rows = output.size / columns
  var starts = [0; max_batch_rows + 1]
  for first in 0..rows by batch_rows {
    count = min(batch_rows, rows - first)
    for row in 0..count {
      word = space.ranking.word_at(space.up, label, first_row + first + row)
      starts[row + 1] = starts[row] + @list_terms(space, label, word, edit terms[starts[row]..])
    }

    edit batch = output[first * columns..(first + count) * columns]
    if columns >= strip_width {
      add_terms<strip_width>(terms, starts[..count + 1], columns, input, edit batch)
    } else if columns >= 4 {
      add_terms<4>(terms, starts[..count + 1], columns, input, edit batch)
    } else {
      add_terms<1>(terms, starts[..count + 1], columns, input, edit batch)
    }
  }
}

// Lists the terms of one word's row, and returns how many there are.
inline fn SameSpin.list_terms(
  self,
  space: Space,
  label: Label,
  word: Word,
  edit terms: [Term],
) -> Int {
  orbitals = space.ranking.orbitals
  block = space.blocks[label]
  var count = 0, own_weight = 0.0
  bits.each_orbital(word, orbital => {
    own_weight += @hop_weight(orbitals, word, Hop { spin: :up, from: orbital, to: orbital })
  })

  if own_weight != 0.0 {
    terms[0] = Term { source: row_start(space, block, word), weight: own_weight }
    count = 1
  }

  orbitals.each_move_of_spin(Arrangement { up: word, down: 0 }, :up, (move, end) => {
    weight = match move {
      :single(hop) => @hop_weight(orbitals, word, hop)
      :double(first, second) => @doubles[@double_at(first, second)]
    }

    if weight == 0.0 { return }
    terms[count] = Term {
      source: row_start(space, block, end.arrangement.up),
      weight: weight * end.sign.factor(),
    }

    count += 1
  })

  count
}

// A hop's own weight, and that of each double in which another of the word's electrons stays.
inline fn SameSpin.hop_weight(self, orbitals: Orbitals, word: Word, hop: Hop) -> F64 {
  var weight = @singles[orbitals.hop_at(hop)]
  stays = @stays.chunk(orbitals.hop_at(hop), orbitals.size)
  bits.each_orbital(word, orbital => { weight += stays[orbital] })
  weight
}

inline fn row_start(space: Space, block: Block, word: Word) -> Int {
  (_, row) = space.ranking.rank(word)
  block.start + row * block.columns
}

// Goes across the rows a strip of `width` columns at a time, whose sums stay in registers.
simd fn add_terms<width>(
  terms: [Term],
  starts: [Int],
  columns: Size,
  input: [F64],
  edit output: [F64],
) {
  require columns >= width

  for done in 0..columns by width {
    // The last strip overlaps the one before it, so that it's as wide as the others.
    strip = min(done, columns - width)
    for row in 0..starts.size - 1 {
      var sums = [0.0; width]
      for term in terms[starts[row]..starts[row + 1]] {
        source = input[term.source + strip..][..width]
        for lane in 0..width { sums[lane] += term.weight * source[lane] }
      }

      edit target = output[row * columns + strip..][..width]
      for lane in 0..width {
        target[lane] += if strip + lane >= done { sums[lane] } else { 0.0 }
      }
    }
  }
}

inline fn SameSpin.double_at(self, first: Hop, second: Hop) -> Int {
  pair_at(first.from, second.from) * pair_count(@orbital_count) + pair_at(first.to, second.to)
}

inline fn pair_at(lower: Orbital, higher: Orbital) -> Int { pair_count(higher) + lower }

inline fn pair_count(items: Count) -> Int { items * (items - 1) / 2 }
