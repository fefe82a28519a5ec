// The inner loops of the mixed moves. Each lane works on its own row of the output, so it has its
// own source and its own weights. A layer is one source for each lane, and a few layers are done at
// once.
//
// Two generic kernels here are `internal`, because the prover reports private ones as unused.
part of mixed_spin

// More layers would share more of the work on each tile, but their panel wouldn't fit in the cache.
const max_layers = 4

// Prefetching is paced in pieces of this many amplitudes.
const piece_size = 64

// The innermost loop XORs with one of these, where others multiply by `sign_of`. That's for speed:
// it leaves the multipliers to the weights.
const sign_flips: [u64; 2] = [0, 1 << 63]

// A column's amplitudes are kept as bits, so that an XOR can flip their signs.
type Column = [[u64; lanes]; max_layers]
type Slot = [Vector; max_layers]

// `columns` and `totals` start with the spare column.
type Panels {
  columns: List<Column> = [],
  slots: List<Slot> = [],
  totals: List<Vector> = [],
  own_lines: List<F64> = [],
}

// A lane that has run out of sources has a sign of 0.
data Layer { starts: Starts = [0; lanes], lines: Starts = [0; lanes], signs: Vector = [0.0; lanes] }

fn Panels.make_room(edit self, task: Task) {
  @columns.grow_to(task.source_columns + 1, [[0; lanes]; max_layers])
  @slots.grow_to(task.change.slot_count + max_targets, [[0.0; lanes]; max_layers])
  @totals.grow_to(task.columns + 1, [0.0; lanes])
  @own_lines.grow_to(lanes * task.change.slot_count, 0.0)
}

// The rows that have the most sources come first, so that those side by side have about as many.
simd fn Task.add_rows(self, rows: [Row], edit scratch: Panels, edit output: [F64]) {
  claim never allocates

  for first in 0..rows.size by lanes {
    (band, later) = (rows[first..].first_items(lanes), rows[min(first + lanes, rows.size)..])
    layer_count = @layer_count(band)
    if layer_count == 0 { return }
    scratch.totals.fill([0.0; lanes])
    var done = 0
    for left in reverse 1..=layer_count.ceil_div(max_layers) {
      depth = (layer_count - done).ceil_div(left)
      for layer in 0..depth { @gather(band, done + layer, layer, edit scratch) }
      done += depth
      (next_band, next) = if left > 1 { (band, done) } else { (later.first_items(lanes), 0) }
      var upcoming = [[Size(0); lanes]; max_layers]
      count = min(depth, @layer_count(next_band) - next)
      for layer in 0..count { upcoming[layer] = @layer(next_band, next + layer).starts }
      match depth {
        1 => @add_layers<1>(upcoming[..count], edit scratch)
        2 => @add_layers<2>(upcoming[..count], edit scratch)
        3 => @add_layers<3>(upcoming[..count], edit scratch)
        else => @add_layers<max_layers>(upcoming[..count], edit scratch)
      }
    }

    var starts = [Size(0); lanes]
    for lane, row in band { starts[lane] = row.start }
    totals = scratch.totals[1..]
    panels.add_columns(starts, band.size, @columns, edit output, column => totals[column])
  }
}

// If there are stays, the first layer is the rows themselves.
inline fn Task.own_layers(self) -> Size { Int(not @change.stays.is_empty()) }

inline fn Task.layer_count(self, band: [Row]) -> Size {
  if band.is_empty() { 0 } else { @own_layers() + band[0].count }
}

fn Task.layer(self, band: [Row], number: Size) -> Layer {
  var layer = Layer {}
  at = number - @own_layers()
  for lane in 0..lanes {
    source = if lane >= band.size or at >= band[lane].count {
      Source { start: layer.starts[0] }
    } else if at < 0 {
      Source { start: band[lane].own_start, line: u32(lane * @change.slot_count), sign: 1.0 }
    } else {
      @sources[band[lane].first + at]
    }

    (layer.starts[lane], layer.lines[lane], layer.signs[lane]) =
      (source.start, source.line, source.sign)
  }

  layer
}

// Copies a band's layer to a place in the panels.
simd fn Task.gather(self, band: [Row], number: Size, place: Size, edit scratch: Panels) {
  require place < max_layers

  (layer, slot_count) = (@layer(band, number), @change.slot_count)
  edit columns = scratch.columns[1..@source_columns + 1]
  panels.each_column(layer.starts, columns.size, @input, (column, vector) => {
    for lane in 0..lanes { columns[column][place][lane] = vector[lane].bits() }
  })

  is_own = number < @own_layers()
  if is_own {
    for lane, row in band {
      @change.sum_stays(row.word, edit scratch.own_lines.chunk(lane, slot_count))
    }
  }

  weights = if is_own { scratch.own_lines[..] } else { @change.weights[..] }
  edit slots = scratch.slots[..slot_count]
  panels.each_column(layer.lines, slot_count, weights, (slot, vector) => {
    for lane in 0..lanes { slots[slot][place][lane] = vector[lane] * layer.signs[lane] }
  })
}

// Applies the column hops to the panels. Meanwhile it prefetches the rows that start at `upcoming`.
internal fn Task.add_layers<depth>(self, upcoming: [Starts], edit scratch: Panels) {
  pieces = upcoming.size * lanes * @source_columns.ceil_div(piece_size)
  var rest = @hops.numbers[..], owed = 0, row = 0, column = 0
  for run in @hops.runs {
    owed += run.hop_count() * pieces
    while owed > 0 {
      start = upcoming[row / lanes][row % lanes] + column
      for offset in 0..piece_size by lanes { @input.prefetch(start + offset) }
      owed -= @hops.hop_count
      column += piece_size
      if column >= @source_columns { (row, column) = (row + 1, 0) }
    }

    numbers = rest[..run.shape.number_count() * run.tiles]
    rest = rest[numbers.size..]
    match run.shape.cores {
      1 => scratch.add_run<1, depth>(run.shape, numbers)
      2 => scratch.add_run<2, depth>(run.shape, numbers)
      3 => scratch.add_run<3, depth>(run.shape, numbers)
      4 => scratch.add_run<4, depth>(run.shape, numbers)
      else => scratch.add_run<5, depth>(run.shape, numbers)
    }
  }
}

inline fn Panels.add_run<cores, depth>(edit self, shape: Shape, numbers: [u32]) {
  match shape.targets {
    1 => add_tiles<1, cores, depth>(shape.sources, numbers, @slots, @columns, edit @totals)
    2 => add_tiles<2, cores, depth>(shape.sources, numbers, @slots, @columns, edit @totals)
    3 => add_tiles<3, cores, depth>(shape.sources, numbers, @slots, @columns, edit @totals)
    4 => add_tiles<4, cores, depth>(shape.sources, numbers, @slots, @columns, edit @totals)
    5 => add_tiles<5, cores, depth>(shape.sources, numbers, @slots, @columns, edit @totals)
    6 => add_tiles<6, cores, depth>(shape.sources, numbers, @slots, @columns, edit @totals)
    7 => add_tiles<7, cores, depth>(shape.sources, numbers, @slots, @columns, edit @totals)
    else => add_tiles<8, cores, depth>(shape.sources, numbers, @slots, @columns, edit @totals)
  }
}

internal simd fn add_tiles<targets, cores, depth>(
  source_count: u8,
  numbers: [u32],
  slots: [Slot],
  columns: [Column],
  edit totals: [Vector],
) {
  simd512.enable()
  if targets * cores > column_hops.max_sums { panic("no tile is this large") }
  var rest = numbers
  while not rest.is_empty() {
    var sums = [[0.0; lanes]; targets * cores]
    (places, sources) = (rest[0], rest[1..1 + Int(source_count) * (1 + cores)])
    rest = rest[1 + sources.size..]
    for number in 0..Int(source_count) {
      source = sources.chunk(number, 1 + cores)
      group = slots[Int(source[0])..Int(source[0]) + max_targets]
      for layer in 0..depth {
        var amplitudes = [[0.0; lanes]; cores]
        for core in 0..cores {
          vector = columns[column_of(source[1 + core])][layer]
          flip = sign_flips[sign_bit_of(source[1 + core])]
          for lane in 0..lanes { amplitudes[core][lane] = F64.from_bits(vector[lane] ^ flip) }
        }

        for target in 0..targets {
          var weights = [0.0; lanes]
          place = Int((places >> (4 * target)) % max_targets)
          for lane in 0..lanes { weights[lane] = group[place][layer][lane] }
          for core in 0..cores {
            at = target * cores + core
            for lane in 0..lanes {
              sums[at][lane] = weights[lane].mul_add(amplitudes[core][lane], sums[at][lane])
            }
          }
        }
      }
    }

    links = rest[..targets * cores]
    rest = rest[targets * cores..]
    for at in 0..targets * cores {
      edit total = totals[column_of(links[at])]
      sign = sign_of(sign_bit_of(links[at]))
      for lane in 0..lanes { total[lane] = sums[at][lane].mul_add(sign, total[lane]) }
    }
  }
}
