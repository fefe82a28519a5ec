// Applies the doubles in which an electron of each spin hops, which are most of the work.
//
// One hop changes the row and the other the column. So each row of the output is a sum over the
// rows that are a hop away, each of which has had all the column hops applied to it.
import parallel
import cpu/simd512
import ./bits { Word, max_orbitals }
import ./column_hops { ColumnHops, Group, Shape, column_of, max_targets, sign_bit_of }
import ./moves { Hop }
import ./panels { Starts, Vector, lanes }
import ./signs { sign_of, sign_of_passing }
import ./space { Block, Space }
import ./symmetry { Label, Orbitals }

part mixed_kernel

pub type MixedSpin { changes: List<Change> }

// The two hops have to XOR the same `change` into the label. `weights` has a line of `slot_count`
// items for each of `hops` and `stays`, and `columns` has an item for each of the space's blocks.
type Change {
  change: Label,
  hops: List<RowHop> = [],
  stays: List<RowHop> = [],
  slot_count: Size = 0,
  weights: List<F64> = [],
  columns: List<ColumnHops> = [],
}

// `line` is where the hop's weights start.
data RowHop { ends: Word, to: Word, between: Word, line: u32 }

// A row that's one hop away. `start` is its place in the input.
data Source { start: Size = 0, line: u32 = 0, sign: F64 = 0.0 }

// A row of the output, whose sources are `sources[first..first + count]`. `own_start` is where the
// same row starts in the input.
data Row { word: Word, start: Size, own_start: Size, first: Size = 0, count: Size = 0 }

// What the kernel needs in order to add one change's moves to some rows.
data Task {
  change: read Change,
  hops: read ColumnHops,
  sources: [Source],
  source_columns: Size,
  columns: Size,
  input: [F64],
}

// `weight` is given a row hop and a column hop.
pub fn MixedSpin.new(space: Space, weight: fn(Hop, Hop) -> F64) -> MixedSpin {
  var changes = List<Change>()
  if space.up == 0 or space.down == 0 { return MixedSpin { changes } }
  swapped = space.with_spins_swapped()
  for number in 0..space.blocks.size {
    (weighed, groups) = Change.new(space.ranking.orbitals, Label(number), weight)
    if groups.is_empty() { continue }
    columns = parallel.filled_by(space.blocks.size, label => {
      needed = groups[..if space.are_linked(Label(label), Label(number)) { groups.size } else { 0 }]
      ColumnHops.new(swapped, Label(label) ^ space.label, needed)
    })

    changes.push(Change { ..weighed, columns })
  }

  MixedSpin { changes }
}

// Weighs each pair of a row hop and a column hop. It leaves out the row hops that have no weight,
// and returns the groups of the column hops that have some.
fn Change.new(
  orbitals: Orbitals,
  change: Label,
  weight: fn(Hop, Hop) -> F64,
) -> (Change, List<Group>) {
  var slots = List.filled(orbitals.size.pow(2), u32(0)), hops = List<Hop>()
  all = bits.below(orbitals.size)
  orbitals.each_hop_changing(change, :up, all, all, hop => {
    slots[orbitals.hop_at(hop)] = u32(hops.size)
    hops.push(hop)
  })

  var table = Change { change, slot_count: hops.size }, sources = [Word(0); max_orbitals]
  table.weights.reserve(hops.size * hops.size)
  for row_hop in hops {
    line = hops.map(hop => weight(row_hop, hop))
    for slot, hop in hops {
      if line[slot] != 0.0 { sources[hop.to] |= bits.only(hop.from) }
    }

    if line.any(answer => answer != 0.0) { table.push(row_hop, line) }
  }

  // If few hops have a weight, tiles with several targets would be mostly zeros.
  is_sparse = 4 * sources.sum(word => word.count_ones()) < hops.size
  groups = orbitals.split_labels(if is_sparse { 1 } else { max_targets }).map(targets => {
    var group = Group { targets, sources: 0, slots: [0; max_orbitals] }
    bits.each_orbital(targets, to => { group.sources |= sources[to] })
    for from in 0..orbitals.size {
      group.slots[from] =
        slots[orbitals.hop_at(Hop { spin: :up, from, to: targets.trailing_zeros() })]
    }

    group
  })

  (table, groups.filter(group => group.sources != 0))
}

fn Change.push(edit self, hop: Hop, line: [F64]) {
  edit row_hops = if hop.is_stay() { @stays } else { @hops }
  row_hops.push(RowHop {
    ends: bits.only(hop.from) | bits.only(hop.to),
    to: bits.only(hop.to),
    between: bits.between(hop.from, hop.to),
    line: u32(@weights.size),
  })

  @weights.extend(line)
}

// Adds to `output`, which holds whole rows of one block, from `first_row` on.
pub fn MixedSpin.add(
  self,
  space: Space,
  label: Label,
  first_row: Int,
  input: [F64],
  edit output: [F64],
) {
  if @changes.is_empty() { return }
  block = space.blocks[label]
  var rows = List<Row>()
  space.each_row(label, first_row, output.size / block.columns, (row, word) => {
    start = row * block.columns
    rows.push(Row { word, start, own_start: block.start + first_row * block.columns + start })
  })

  var sources = List<Source>(), scratch = Panels {}
  for change in @changes {
    hops = change.columns[label]
    if hops.runs.is_empty() { continue }
    from = space.blocks[label ^ change.change]
    change.list_sources(space, from, edit rows, edit sources)
    task = Task {
      change,
      hops,
      sources,
      source_columns: from.columns,
      columns: block.columns,
      input,
    }

    rows.sort_by_int(row => -row.count)
    scratch.make_room(task)
    task.add_rows(rows, edit scratch, edit output)
  }
}

fn Change.list_sources(
  self,
  space: Space,
  from: Block,
  edit rows: [Row],
  edit sources: List<Source>,
) {
  var found = List.filled(@hops.size + 1, Size(0)), done = 0
  for edit row in rows {
    // Nothing could predict which hops lead to a word, so they're picked without a branch.
    var count = 0
    word = row.word
    for at, hop in @hops {
      found[count] = at
      count += Int(word & hop.ends == hop.to)
    }

    sources.grow_to(done + count, Source {})
    for at, edit source in sources[done..done + count] {
      hop = @hops[found[at]]
      source = Source {
        start: from.start + space.row_of(word ^ hop.ends) * from.columns,
        line: hop.line,
        sign: sign_of_passing(word & hop.between),
      }
    }

    (row.first, row.count) = (done, count)
    done += count
  }
}

// All of a row's stays have that row as their source, so one line of weights stands for them.
simd fn Change.sum_stays(self, word: Word, edit sums: [F64]) {
  simd512.enable()
  sums.fill(0.0)
  for stay in @stays {
    if word & stay.to == 0 { continue }
    line = @weights[stay.line..][..sums.size]
    for slot, edit sum in sums { sum += line[slot] }
  }
}
