// Works out the densities of the doubles in which an electron of each spin hops or stays.
//
// One spin's hop pairs each of the ket's partners with one of the bra's. Those pairs fill strips,
// over which the other spin's singles are followed. There's a job for each orbital that the first
// hop can start in. No other job writes its sheet, so that doesn't depend on the number of cores.
import ./bits { Orbital, Word }
import ./double_table { Couple, DoubleTable, Layout }
import ./overlaps { Batch }
import ./signs { sign_of_passing }
import ./space { Space }
import ./strips { Strip, View, max_width }
import ./symmetry { Label }

// The ket's strip has this many words at a time, which leaves most of the cache to the bra's.
const batch_size = 256

// `words` has the ket's words for each label, and `partners` has the partners as its up words.
data DensityTask {
  bra: read View,
  ket: read View,
  words: [List<Word>],
  partners: read Space,
  layout: read Layout,
}

// The partners that one hop links, by their ranks in the ket and the bra, and its sign for each.
data Links {
  count: Size = 0,
  starts: [Size; max_width] = [0; max_width],
  ends: [Size; max_width] = [0; max_width],
  signs: [F64; max_width] = [0.0; max_width],
}

type Strips { bra: Strip, ket: Strip }

// The table's slots are the hops of the views' spin, and its lines are those of the partners. It's
// fastest if there are more partners than words.
pub fn doubles(bra: View, ket: View) -> DoubleTable {
  space = ket.space
  if space.up == 0 or space.down == 0 { return DoubleTable.empty() }
  var words = List.filled(space.blocks.size, List<Word>())
  for label, edit listed in words {
    if space.blocks[label].is_empty() { continue }
    space.ranking.each(space.up, Label(label), word => listed.push(word))
  }

  var table = DoubleTable.new(space.ranking.orbitals, :hops, bra.space.label ^ space.label)
  partners = bra.space.with_spins_swapped()
  task = DensityTask { bra, ket, words, partners, layout: table.layout }
  table.sheets.parallel_each((from, edit sheet) => task.add_hops_from(from, edit sheet))
  table
}

fn DensityTask.add_hops_from(self, from: Orbital, edit sheet: [F64]) {
  space = @ket.space
  orbitals = space.ranking.orbitals
  var waiting = List.filled(orbitals.size, Links {})
  var scratch = Strips { bra: Strip.new(), ket: Strip.new() }
  for number, block in space.blocks {
    if block.is_empty() { continue }
    label = Label(number)
    var partner = 0
    space.ranking.each(space.down, label ^ space.label, word => {
      partner += 1
      if not bits.has(word, from) { return }
      core = word ^ bits.only(from)
      for to in bits.ascending(bits.below(orbitals.size) & ~core) {
        hop = Couple { first: from, second: to }
        reached = @bra.space.blocks[label ^ @change_after(hop)]
        if reached.is_empty() { continue }
        edit links = waiting[to]
        links.starts[links.count] = partner - 1
        links.ends[links.count] = @partners.row_of(core | bits.only(to))
        links.signs[links.count] = sign_of_passing(word & bits.between(from, to))
        links.count += 1
        if links.count == strips.widest(block.rows, reached.rows) {
          @add_links(label, hop, edit links, edit scratch, edit sheet)
        }
      }
    })

    for to, edit links in waiting {
      if links.count == 0 { continue }
      @add_links(label, Couple { first: from, second: to }, edit links, edit scratch, edit sheet)
    }
  }
}

// What the other spin's hop has to XOR into the label.
inline fn DensityTask.change_after(self, hop: Couple) -> Label {
  orbitals = @ket.space.ranking.orbitals
  @bra.space.label ^ @ket.space.label ^ orbitals.label(hop.first) ^ orbitals.label(hop.second)
}

// Adds to one hop's line, for the ket's words that have this label, and empties `links`.
fn DensityTask.add_links(
  self,
  label: Label,
  hop: Couple,
  edit links: Links,
  edit scratch: Strips,
  edit sheet: [F64],
) {
  (change, width) = (@change_after(hop), strips.width_for(links.count))

  // A spare lane repeats the first, so even an infinite amplitude reaches no move but its own.
  for lane in links.count..width {
    (links.starts[lane], links.ends[lane], links.signs[lane]) =
      (links.starts[0], links.ends[0], 0.0)
  }

  scratch.bra.load(
    @bra,
    label ^ change,
    0,
    @bra.space.blocks[label ^ change].rows,
    links.ends[..width],
  )
  for first_row in 0..@words[label].size by batch_size {
    words = @words[label][first_row..].first_items(batch_size)
    scratch.ket.load(@ket, label, first_row, words.size, links.starts[..width])
    batch = Batch {
      space: @bra.space,
      words,
      change,
      width,
      factors: links.signs,
      ket: scratch.ket.panel(@ket),
      bra: scratch.bra.panel(@bra),
    }

    add_batch(batch, @layout, hop, edit sheet)
  }

  links.count = 0
}

simd fn add_batch(batch: Batch, layout: Layout, hop: Couple, edit sheet: [F64]) {
  claim never allocates

  batch.each_single(Word.max_value(), (from, to, term) => {
    sheet[layout.place_of(hop, Couple { first: from, second: to })] += term
  })
}
