// Applies the doubles in which an electron of each spin hops, which are most of the work.
//
// One hop changes the row and the other the column. For each row of the output, the rows that are a
// hop away are interleaved, one in each lane of a vector. Each hop of a column then costs one
// vector multiplication for all of them.
import ./bits { Count, Word }
import ./moves { Arrangement, Hop, Move, Sign, Spin }
import ./space { Space }
import ./symmetry { Label, Orbitals }

// The two hops have to do the same to the label, so there's a group for each change that they make.
pub type MixedSpin { groups: List<Group> }

// `weights[hop_at(row_hop)][slot]` is for the reverses of two hops, as in SameSpin. Only the column
// hops that have some weight get a slot, and a row hop that has none gets an empty list. `links`
// has an item for each of the space's blocks.
type Group { change: Label, slot_count: Size, weights: List<List<F64>>, links: List<Links> }

// The hops of a block's column `c` are `items[starts[c]..starts[c + 1]]`.
type Links { starts: List<Size>, items: List<Link> }

// `signed_slot` is twice the hop's slot, plus one if its sign is minus.
data Link { column: u32, signed_slot: u32 }

// A row that's one hop away. `start` is its place in the vector, and `hop` in a group's weights.
data Source { start: Size = 0, hop: Size = 0, sign: F64 = 0.0 }

// Scratch space for interleaving `width` rows, and their weights.
type Lanes<width> { amplitudes: List<[F64; width]>, weights: List<[F64; width]> }

type Scratch { sources: List<Source>, wide: Lanes<16>, medium: Lanes<8>, narrow: Lanes<4> }

// `row_spin` is what the caller calls the electrons that `space` has as its up ones.
pub fn MixedSpin.new(space: Space, row_spin: Spin, weight: fn(Move) -> F64) -> MixedSpin {
  var groups = List<Group>()
  for change in 0..space.blocks.size {
    group = Group.new(space, row_spin, Label(change), weight)
    if group is some(found) { groups.push(found) }
  }

  MixedSpin { groups }
}

// Returns none if all of the group's weights are 0.
fn Group.new(space: Space, row_spin: Spin, change: Label, weight: fn(Move) -> F64) -> Group? {
  orbitals = space.ranking.orbitals
  row_hops = all_hops(orbitals, row_spin, change)
  column_hops = all_hops(orbitals, if row_spin is :up { :down } else { :up }, change)
  answers = row_hops.map(row_hop => column_hops.map(column_hop => {
    (up, down) = if row_spin is :up { (row_hop, column_hop) } else { (column_hop, row_hop) }
    weight(Move.double(up, down).reversed())
  }))

  var slots = List<Size?>.filled(orbitals.size.pow(2), none), weighted = List<Size>()
  for at, hop in column_hops {
    if answers.all(row => row[at] == 0.0) { continue }
    slots[orbitals.hop_at(hop)] = weighted.size
    weighted.push(at)
  }

  if weighted.is_empty() { return none }
  var weights = List.filled(slots.size, List<F64>())
  for at, row in answers {
    if row.all(answer => answer == 0.0) { continue }
    weights[orbitals.hop_at(row_hops[at])] = weighted.map(column => row[column])
  }

  links = List.filled_by(space.blocks.size, label => Links.new(space, Label(label), change, slots))
  Group { change, slot_count: weighted.size, weights, links }
}

fn all_hops(orbitals: Orbitals, spin: Spin, change: Label) -> List<Hop> {
  var hops = List<Hop>()
  all = bits.below(orbitals.size)
  orbitals.each_hop_changing(change, spin, all, all, hop => hops.push(hop))
  hops
}

fn Links.new(space: Space, label: Label, change: Label, slots: [Size?]) -> Links {
  var links = Links { starts: [0], items: [] }
  if not are_linked(space, label, change) { return links }
  for column in 0..space.blocks[label].columns {
    word = space.ranking.word_at(space.down, label ^ space.label, column)
    each_neighbor(space, word, change, (hop, neighbor, sign) => {
      slot = slots[hop] else return
      links.items.push(Link {
        column: u32(neighbor),
        signed_slot: u32(2 * slot + Int(sign is :minus)),
      })
    })

    links.starts.push(links.items.size)
  }

  links
}

inline fn are_linked(space: Space, label: Label, change: Label) -> Bool {
  not space.blocks[label].is_empty() and not space.blocks[label ^ change].is_empty()
}

// Visits a word's hops and stays that make this change to its label, with the rank and sign that
// each gives.
inline fn each_neighbor(space: Space, word: Word, change: Label, visit: fn(Size, Int, Sign)) {
  orbitals = space.ranking.orbitals
  orbitals.each_hop_changing(change, :up, word, ~word, hop => {
    end = Arrangement { up: word, down: 0 }.after_hop(hop)
    (_, rank) = space.ranking.rank(end.arrangement.up)
    visit(orbitals.hop_at(hop), rank, end.sign)
  })

  if change != 0 { return }
  (_, rank) = space.ranking.rank(word)
  bits.each_orbital(word, orbital => {
    visit(orbitals.hop_at(Hop { spin: :up, from: orbital, to: orbital }), rank, :plus)
  })
}

// Adds to `output`, which holds whole rows of one block, from `first_row` on.
pub fn MixedSpin.add(
  self,
  space: Space,
  label: Label,
  first_row: Int,
  input: [F64],
  edit output: [F64],
) {
  if @groups.is_empty() { return }
  var columns = 0, slots = 0
  for group in @groups {
    if not are_linked(space, label, group.change) { continue }
    columns = max(columns, space.blocks[label ^ group.change].columns)
    slots = max(slots, group.slot_count)
  }

  var scratch = Scratch {
    sources: List.filled(space.up * space.ranking.orbitals.size, Source {}),
    wide: Lanes.new(columns, slots),
    medium: Lanes.new(columns, slots),
    narrow: Lanes.new(columns, slots),
  }

  width = space.blocks[label].columns
  for group in @groups {
    if not are_linked(space, label, group.change) { continue }
    for row in 0..output.size / width {
      group.add_row(
        space,
        label,
        first_row + row,
        input,
        edit output.chunk(row, width),
        edit scratch,
      )
    }
  }
}

simd fn Group.add_row(
  self,
  space: Space,
  label: Label,
  row: Int,
  input: [F64],
  edit output: [F64],
  edit scratch: Scratch,
) {
  claim never allocates

  block = space.blocks[label ^ @change]
  var count = 0
  each_neighbor(
    space,
    space.ranking.word_at(space.up, label, row),
    @change,
    (hop, neighbor, sign) => {
      if @weights[hop].is_empty() { return }
      start = block.start + neighbor * block.columns
      scratch.sources[count] = Source { start, hop, sign: sign.factor() }
      count += 1
    },
  )

  links = @links[label]
  for sources in scratch.sources[..count].chunks(16) {
    match sources.size {
      1..=4 => scratch.narrow.add(sources, @weights, links, block.columns, input, edit output)
      5..=8 => scratch.medium.add(sources, @weights, links, block.columns, input, edit output)
      else => scratch.wide.add(sources, @weights, links, block.columns, input, edit output)
    }
  }
}

fn Lanes.new(columns: Size, slots: Size) -> Lanes<width> {
  Lanes {
    amplitudes: List.filled(columns, [0.0; width]),
    weights: List.filled(2 * slots, [0.0; width]),
  }
}

simd fn Lanes.add(
  edit self,
  sources: [Source],
  weights: [List<F64>],
  links: Links,
  columns: Size,
  input: [F64],
  edit output: [F64],
) {
  // A spare lane repeats the first row, with no weight.
  var padded = [Source { ..sources[0], sign: 0.0 }; width]
  padded[..sources.size].copy_from(sources)
  for lane, source in padded {
    for slot, weight in weights[source.hop] {
      @weights[2 * slot][lane] = weight * source.sign
      @weights[2 * slot + 1][lane] = -weight * source.sign
    }
  }

  for column, edit amplitudes in @amplitudes[..columns] {
    for lane in 0..width { amplitudes[lane] = input[padded[lane].start + column] }
  }

  for column, edit total in output {
    var sums = [0.0; width]
    for link in links.items[links.starts[column]..links.starts[column + 1]] {
      (factors, amplitudes) = (@weights[link.signed_slot], @amplitudes[link.column])
      for lane in 0..width { sums[lane] += factors[lane] * amplitudes[lane] }
    }

    // Adding the lanes one by one would make each addition wait for the last.
    var quarters = [0.0; 4]
    for first in 0..width by 4 {
      for lane in 0..4 { quarters[lane] += sums[first + lane] }
    }

    total += (quarters[0] + quarters[2]) + (quarters[1] + quarters[3])
  }
}
