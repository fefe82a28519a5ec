// Works out a vector's total spin.
//
// If M is half the difference between the electron counts, S² is M(M + 1) plus the squared length
// of what's left after flipping one electron of the scarcer spin, in every way. That's a sum of
// squares, so rounding can't make a singlet's negative.
import parallel
import ./bits { Word }
import ./moves { Arrangement, Spin }
import ./signs { sign_of }
import ./space { Space }
import ./symmetry { Label }

// Sums are split into this many parts, however many cores there are, so their bits are the same.
const parts = 64

pub data SizeMismatch { expected: Int, given: Size }

pub type SpinError = wrong_size(SizeMismatch) | all_zero

pub SpinError is Shown {
  fn text(self) -> Text {
    match self {
      :wrong_size(size) =>
        "the space has {size.expected} arrangements, but the vector has {size.given}"
      :all_zero => "a vector with no amplitude other than 0 has no spin"
    }
  }
}

// Amplitudes are divided by `largest` as they're read, so that no square overflows or vanishes.
data Flip { space: read Space, vector: [F64], largest: F64, to: Spin }

pub fn spin_squared(space: Space, vector: [F64]) -> F64 fails SpinError {
  claim (fails :wrong_size(_)) == (vector.size != space.size)
  claim fails == (vector.size != space.size or every amplitude in vector { amplitude == 0.0 })

  if vector.size != space.size {
    fail :wrong_size(SizeMismatch { expected: space.size, given: vector.size })
  }

  if vector.all(amplitude => amplitude == 0.0) { fail :all_zero }
  var largest = 0.0
  for amplitude in vector { largest = max(largest, amplitude.abs()) }
  flip = Flip { space, vector, largest, to: if space.up >= space.down { :up } else { :down } }
  projection = F64((space.up - space.down).abs()) / 2.0
  projection * (projection + 1.0)
    + flip.squared_length() / sum_of(vector.size, at => flip.amplitude(at).powi(2))
}

inline fn sum_of(count: Size, term: pure fn(Int) -> F64) -> F64 {
  parallel.fold(
    count,
    parts,
    0.0,
    (sum, at) => { sum += term(at) },
    (sum, later) => { sum += later },
  )
}

inline fn Flip.amplitude(self, index: Int) -> F64 { @vector[index] / @largest }

// The flipped vector is never stored. It has no more items than the given one, whatever the labels.
fn Flip.squared_length(self) -> F64 {
  ranking = @space.ranking
  step = if @to is :up { 1 } else { -1 }
  (ups, downs) = (@space.up + step, @space.down - step)
  if min(ups, downs) < 0 or max(ups, downs) > ranking.orbitals.size { return 0.0 }
  var total = 0.0
  for number in 0..@space.blocks.size {
    label = Label(number)
    rows = ranking.count(ups, label)
    if rows == 0 { continue }
    ranking.each_batch(downs, label ^ @space.label, (_, words) => {
      total += sum_of(rows, row => @sum_squares(ranking.word_at(ups, label, row), words))
    })
  }

  total
}

// Adds up the squares of some items in one row of the flipped vector.
simd fn Flip.sum_squares(self, up: Word, downs: [Word]) -> F64 {
  claim never allocates

  var total = 0.0
  for down in downs {
    var item = 0.0
    unpaired = up ^ down
    for orbital in bits.ascending(unpaired & if @to is :up { up } else { down }) {
      before = Arrangement { up: up ^ bits.only(orbital), down: down ^ bits.only(orbital) }
      index = @space.index_of(before) else panic("a flip keeps the label")
      item += sign_of(bits.count_below(unpaired, orbital)) * @amplitude(index)
    }

    total += item * item
  }

  total
}
