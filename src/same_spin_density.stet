// Works out the densities of the moves whose electrons all have one spin.
//
// There's a job for each orbital, which adds up the moves whose lowest `from` that is. No other job
// writes its sums, so they don't depend on the number of cores.
import ./bits { Orbital, max_orbitals }
import ./double_table { DoubleTable, Layout }
import ./overlaps { Batch }
import ./strips { Strip, View, max_width }
import ./symmetry { Label }

// `singles[from][to]` is the density of one hop.
pub type Singles = List<[F64; max_orbitals]>

pub fn no_singles() -> Singles { List.filled(max_orbitals, [0.0; max_orbitals]) }

pub fn singles(bra: View, ket: View) -> Singles {
  var sums = no_singles()
  if ket.space.up == 0 { return sums }
  each_batch(bra, ket, batch => {
    sums[..ket.space.ranking.orbitals.size].parallel_each((from, edit line) => {
      add_singles(batch, from, edit line)
    })
  })

  sums
}

simd fn add_singles(batch: Batch, from: Orbital, edit line: [F64; max_orbitals]) {
  claim never allocates

  batch.each_single(bits.only(from), (_, to, term) => { line[to] += term })
}

// The table's lines are where two electrons start, and its slots are where they end.
pub fn doubles(bra: View, ket: View) -> DoubleTable {
  if ket.space.up < 2 { return DoubleTable.empty() }
  var table =
    DoubleTable.new(ket.space.ranking.orbitals, :rising_pairs, bra.space.label ^ ket.space.label)
  each_batch(bra, ket, batch => {
    table.sheets.parallel_each(
      (low, edit sheet) => add_doubles(batch, table.layout, low, edit sheet)
    )
  })

  table
}

simd fn add_doubles(batch: Batch, layout: Layout, low: Orbital, edit sheet: [F64]) {
  claim never allocates

  batch.each_double(low, (from, to, term) => { sheet[layout.place_of(from, to)] += term })
}

// Visits batches that between them have each of the ket's arrangements once, unless the bra has
// none with the same partner.
inline fn each_batch(bra: View, ket: View, visit: fn(Batch)) {
  change = bra.space.label ^ ket.space.label
  var bra_strip = Strip.new(), ket_strip = Strip.new()
  for number, block in ket.space.blocks {
    label = Label(number)
    ends = bra.space.blocks[label ^ change].rows
    if block.is_empty() or ends == 0 { continue }

    // A strip is up to four times as wide as is asked for, so it copies at most half of a block.
    width = min(strips.width_for(block.columns / 8), strips.widest(block.rows, ends))
    var partners = [Size(0); max_width]
    for done in 0..block.columns by width {
      var factors = [0.0; max_width]
      for lane in 0..min(width, block.columns - done) {
        (partners[lane], factors[lane]) = (done + lane, 1.0)
      }

      bra_strip.load(bra, label ^ change, 0, ends, partners[..width])
      ket.space.ranking.each_batch(ket.space.up, label, (first_row, words) => {
        ket_strip.load(ket, label, first_row, words.size, partners[..width])
        visit(Batch {
          space: bra.space,
          words,
          change,
          width,
          factors,
          ket: ket_strip.panel(ket),
          bra: bra_strip.panel(bra),
        })
      })
    }
  }
}
