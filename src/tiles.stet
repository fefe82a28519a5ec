// The inner loop of the moves of one spin. A tile is a dense piece of their matrix, in which each
// source adds to each target. So its sums stay in registers, and each load is used several times.
import cpu/simd512
import ./panels { lanes }
import ./signs { sign_of }

// The sums for this many targets, and this many vectors of each, fit in the registers.
pub const max_height = 8
pub const max_depth = 3

// A panel for these tiles has this many lanes.
pub const panel_width = max_depth * lanes

// A source or a target. It has a row, a slot in a table and a sign, which share one number so that
// they take one load.
pub type Member { packed: u64 }

// The columns that a tile is applied to, as vectors of `width` lanes. Rows start `stride` apart.
// The last vector starts at `last`. `last_signs` repeats each sign in every lane, with zeros where
// that vector overlaps columns that are done. That's for speed: the overlap then needs no branch.
pub type Span<width> { stride: Size, last: Size, last_signs: [[F64; width]; 2] }

pub inline fn Member.new(row: Size, slot: u16, electrons_passed: Size) -> Member {
  Member { packed: (u64(row) << 18) | (u64(electrons_passed % 2) << 16) | u64(slot) }
}

pub inline fn Member.row(self) -> Size { Int(@packed >> 18) }

pub inline fn Member.counted_from(self, first_row: Size) -> Member {
  Member { packed: @packed - (u64(first_row) << 18) }
}

// Adds the rows and the slots, and multiplies the signs. The bit above the sign is spare for that.
pub inline fn Member.combined(self, other: Member) -> Member {
  Member { packed: @packed + other.packed }
}

inline fn Member.slot(self) -> Size { Int(@packed & 0xffff) }

inline fn Member.sign_bit(self) -> Size { Int((@packed >> 16) & 1) }

pub inline fn Span.new(stride: Size, last: Size, overlap: Size) -> Span<width> {
  var last_signs = [[0.0; width]; 2]
  for lane in overlap..width {
    (last_signs[0][lane], last_signs[1][lane]) = (sign_of(0), sign_of(1))
  }

  Span { stride, last, last_signs }
}

// Adds `depth` vectors of each source's row of `input` to each target's row of `output`.
pub inline fn add<depth, width>(
  span: Span<width>,
  table: [F64],
  table_width: u16,
  targets: [Member],
  sources: [Member],
  input: [F64],
  edit output: [F64],
) {
  var rest = targets
  while not rest.is_empty() {
    // A short piece is slow, so the last two are evened out.
    height = if max_height < rest.size <= max_height + 4 {
      rest.size / 2
    } else {
      min(rest.size, max_height)
    }

    match height {
      1 => add_piece<1, depth, width>(span, table, table_width, rest, sources, input, edit output)
      2 => add_piece<2, depth, width>(span, table, table_width, rest, sources, input, edit output)
      3 => add_piece<3, depth, width>(span, table, table_width, rest, sources, input, edit output)
      4 => add_piece<4, depth, width>(span, table, table_width, rest, sources, input, edit output)
      5 => add_piece<5, depth, width>(span, table, table_width, rest, sources, input, edit output)
      6 => add_piece<6, depth, width>(span, table, table_width, rest, sources, input, edit output)
      7 => add_piece<7, depth, width>(span, table, table_width, rest, sources, input, edit output)
      else => add_piece<max_height, depth, width>(
        span,
        table,
        table_width,
        rest,
        sources,
        input,
        edit output,
      )
    }

    rest = rest[height..]
  }
}

// Like `add`, for the first `depth` vectors of two panels. It's kept apart from its caller's loops,
// which would make the compiler choose narrower vectors.
pub simd fn add_in_panel<depth>(
  table: [F64],
  table_width: u16,
  targets: [Member],
  sources: [Member],
  panel: [F64],
  edit sums: [F64],
) {
  span = Span<lanes>.new(panel_width, last: (depth - 1) * lanes, overlap: 0)
  add<depth, lanes>(span, table, table_width, targets, sources, panel, edit sums)
}

inline fn add_piece<height, depth, width>(
  span: Span<width>,
  table: [F64],
  table_width: u16,
  targets: [Member],
  sources: [Member],
  input: [F64],
  edit output: [F64],
) {
  require targets.size >= height, (depth - 2) * width <= span.last < depth * width

  simd512.enable()
  (stride, last) = (span.stride, span.last)
  var sums = [[0.0; width]; height * depth], slots = [0; height]
  for target in 0..height { slots[target] = targets[target].slot() }
  for source in sources {
    var amplitudes = [[0.0; width]; depth]
    (start, sign) = (source.row() * stride, sign_of(source.sign_bit()))
    row = input[start..start + last + width]
    for vector in 0..depth {
      first = if vector == depth - 1 { last } else { vector * width }
      for lane in 0..width { amplitudes[vector][lane] = row[first + lane] * sign }
    }

    weights = table.chunk(source.slot(), table_width)
    for target in 0..height {
      weight = weights[slots[target]]
      for vector in 0..depth {
        at = target * depth + vector
        for lane in 0..width {
          sums[at][lane] = weight.mul_add(amplitudes[vector][lane], sums[at][lane])
        }
      }
    }
  }

  for target in 0..height {
    (start, sign_bit) = (targets[target].row() * stride, targets[target].sign_bit())
    edit row = output[start..start + last + width]
    for vector in 0..depth {
      first = if vector == depth - 1 { last } else { vector * width }
      for lane in 0..width {
        sign = if vector == depth - 1 { span.last_signs[sign_bit][lane] } else { sign_of(sign_bit) }

        row[first + lane] = sums[target * depth + vector][lane].mul_add(sign, row[first + lane])
      }
    }
  }
}
