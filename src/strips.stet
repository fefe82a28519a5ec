// Lines up a bra and a ket so that one spin's moves can be followed for many arrangements at once.
//
// A move of one spin does the same to a word whatever its partner, the word of the other spin, is.
// So a strip takes a few partners, one in each lane, and each move is one short dot product.
import ./moves { Spin }
import ./panels { lanes }
import ./space { Space }
import ./symmetry { Label }

// A wider strip would share the cost of finding a move among more partners, but its panels
// wouldn't fit in the cache.
pub const max_width = 4 * lanes

// With many more of the bra's words than the ket's, most of what's copied might never be read.
const max_ends_per_start = 16

pub type Width = Int where it is 1 | 8 | 32

// A vector as one spin sees it. That's the up spin of `space`, which is swapped if need be.
pub type View { pub readonly space: Space, grids: List<Grid>, amplitudes: [F64] }

// Where a block has the amplitude for each word and partner.
data Grid { start: Size, word_stride: Size, partner_stride: Size }

// Some words with some partners. Their amplitudes are copied, unless there's just one partner.
pub type Strip { copied: List<F64>, start_in_view: Size?, stride: Size }

// A strip's amplitudes. Those of one word are side by side, and words start `stride` apart.
pub data Panel { items: [F64], stride: Size }

pub fn View.new(space: Space, amplitudes: [F64], spin: Spin) -> View {
  grids = List.filled_by(space.blocks.size, label => {
    block = space.blocks.get(if spin is :up { label } else { label ^ space.label })
      else panic("a space that isn't empty has a block for each label")
    (word_stride, partner_stride) = if spin is :up {
      (block.columns, 1)
    } else {
      (1, block.columns)
    }

    Grid { start: block.start, word_stride, partner_stride }
  })

  View { space: if spin is :up { space } else { space.with_spins_swapped() }, grids, amplitudes }
}

pub fn Strip.new() -> Strip { Strip { copied: [], start_in_view: none, stride: 0 } }

// The narrowest strip that holds this many partners, or else the widest that there is.
pub fn width_for(partners: Size) -> Width {
  if partners > lanes { max_width } else if partners > 1 { lanes } else { 1 }
}

// The widest strip that's worth copying, for moves from `starts` words to some of `ends`.
pub inline fn widest(starts: Size, ends: Size) -> Width {
  if ends / max_ends_per_start > starts { 1 } else { max_width }
}

// Takes `count` of the words that have a label, from the rank `first` on.
pub fn Strip.load(edit self, view: View, label: Label, first: Size, count: Size, partners: [Size]) {
  grid = view.grids[label]
  start = grid.start + first * grid.word_stride
  if partners.size == 1 {
    (@start_in_view, @stride) = (start + partners[0] * grid.partner_stride, grid.word_stride)
    return
  }

  (@start_in_view, @stride) = (none, partners.size)
  @copied.grow_to(count * partners.size, 0.0)
  grid.gather(view.amplitudes[start..], partners, edit @copied[..count * partners.size])
}

// `view` is the one that was loaded.
pub fn Strip.panel(self, view: View) -> Panel {
  items = if @start_in_view is some(start) { view.amplitudes[start..] } else { @copied[..] }
  Panel { items, stride: @stride }
}

simd fn Grid.gather(self, amplitudes: [F64], partners: [Size], edit panel: [F64]) {
  claim never allocates

  (width, count) = (partners.size, panel.size / partners.size)
  if @word_stride != 1 {
    for word in 0..count {
      for lane, edit item in panel.chunk(word, width) {
        item = amplitudes[word * @word_stride + partners[lane] * @partner_stride]
      }
    }

    return
  }

  for first in 0..width by lanes {
    var starts = [Size(0); lanes]
    for lane in 0..lanes { starts[lane] = partners[first + lane] * @partner_stride }
    panels.each_column(starts, count, amplitudes, (word, vector) => {
      edit items = panel[word * width + first..word * width + first + lanes]
      for lane in 0..lanes { items[lane] = vector[lane] }
    })
  }
}
