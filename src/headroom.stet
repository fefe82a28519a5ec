// An operator works with weights that are all too small by one factor, and restores its output
// last. That keeps a sum finite on the way to a finite item, even where it's larger than that item:
// - One spin's tiles count a single up to 63 times. With holes it's up to 20 times, but the sizes
//   of what's added and taken back can come to 2 * (1 + max_taken_back) times the item's own.
// - The mixed moves add up to 64 stays' weights, and multiply that by 0 where a hop can't be made.

// It's a power of two, so it changes no digits, except those of numbers below 1e-300.
const headroom = 512.0

const largest = F64.max_value() / headroom

// A sum that's no further than this above `largest` may only have been rounded there.
const largest_rounded = largest * (1.0 + 256.0 * F64.epsilon())

pub inline fn shrunk(weight: F64) -> F64 { weight / headroom }

pub simd fn restore(edit sums: [F64]) {
  claim never allocates

  for edit sum in sums {
    is_at_edge = largest < sum.abs() <= largest_rounded
    sum = headroom * if is_at_edge { largest.copysign(sum) } else { sum }
  }
}
