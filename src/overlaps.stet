// The inner loops of the densities. They follow one spin's moves from a batch of the ket's words,
// and work out what each move adds to its density over a strip of partners.
import cpu/simd512
import ./bits { Orbital, Word }
import ./double_table { Couple }
import ./panels { lanes }
import ./signs { sign_of_passing }
import ./space { Space }
import ./strips { Panel, Width, max_width }
import ./symmetry { Label }

// `words` are up words of `space`. `ket` has just those words, and `bra` has all that they can
// reach by XORing `change` into their label. Each lane is multiplied by its factor, which is 0 if
// it isn't in use.
pub data Batch {
  space: read Space,
  words: [Word],
  change: Label,
  width: Width,
  factors: [F64; max_width],
  ket: Panel,
  bra: Panel,
}

// Visits the `from`, the `to` and the term of each hop and stay that starts in one of `origins`.
pub inline fn Batch.each_single(self, origins: Word, visit: fn(Orbital, Orbital, F64)) {
  match @width {
    1 => @follow_singles<1>(origins, visit)
    8 => @follow_singles<lanes>(origins, visit)
    else => @follow_singles<max_width>(origins, visit)
  }
}

inline fn Batch.follow_singles<width>(self, origins: Word, visit: fn(Orbital, Orbital, F64)) {
  orbitals = @space.ranking.orbitals
  for at, word in @words {
    if word & origins == 0 { continue }
    start = @start<width>(at)
    for from in bits.ascending(word & origins) {
      core = word ^ bits.only(from)
      for to in bits.ascending(orbitals.destinations(from, @change) & ~core) {
        visit(from, to, @term(start, core | bits.only(to), core & bits.between(from, to)))
      }
    }
  }
}

// Visits each way of taking the electrons out of `low` and a higher orbital, and putting two back.
// They may go where either was. The lower one goes to the lower orbital, which fixes the sign.
pub inline fn Batch.each_double(self, low: Orbital, visit: fn(Couple, Couple, F64)) {
  match @width {
    1 => @follow_doubles<1>(low, visit)
    8 => @follow_doubles<lanes>(low, visit)
    else => @follow_doubles<max_width>(low, visit)
  }
}

inline fn Batch.follow_doubles<width>(self, low: Orbital, visit: fn(Couple, Couple, F64)) {
  orbitals = @space.ranking.orbitals
  for at, word in @words {
    if not bits.has(word, low) { continue }
    start = @start<width>(at)
    for high in bits.ascending(word & bits.above(low)) {
      core = word ^ bits.only(low) ^ bits.only(high)
      change = @change ^ orbitals.label(low) ^ orbitals.label(high)
      holes = bits.below(orbitals.size) & ~core
      for first in bits.ascending(holes) {
        for second in bits.ascending(
          holes & bits.above(first) & orbitals.destinations(first, change)
        ) {
          end = core | bits.only(first) | bits.only(second)
          passed = core & (bits.between(low, high) ^ bits.between(first, second))
          visit(
            Couple { first: low, second: high },
            Couple { first, second },
            @term(start, end, passed),
          )
        }
      }
    }
  }
}

// The amplitudes of one of the ket's words, times the factors.
inline fn Batch.start<width>(self, at: Size) -> [F64; width] {
  var amplitudes = [0.0; width]
  items = @ket.items[at * @ket.stride..at * @ket.stride + width]
  for lane in 0..width { amplitudes[lane] = items[lane] * @factors[lane] }
  amplitudes
}

// The sign flips for each electron in `passed`.
inline fn Batch.term<width>(self, start: [F64; width], end: Word, passed: Word) -> F64 {
  simd512.enable()
  row = @space.row_of(end)
  items = @bra.items[row * @bra.stride..row * @bra.stride + width]
  sign = sign_of_passing(passed)
  if width == 1 { return sign * start[0] * items[0] }
  var sums = [0.0; lanes]
  for vector in 0..width / lanes {
    for lane in 0..lanes {
      at = vector * lanes + lane
      sums[lane] = start[at].mul_add(items[at], sums[lane])
    }
  }

  var half = [0.0; 4]
  for lane in 0..4 { half[lane] = sums[lane] + sums[lane + 4] }
  sign * ((half[0] + half[2]) + (half[1] + half[3]))
}
