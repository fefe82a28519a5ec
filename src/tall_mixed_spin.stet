// Applies the doubles in which an electron of each spin hops, to blocks that have many short rows.
// MixedSpin would spend most of its time there on copying rows and weights to its panels.
//
// The orbitals are put in small groups, and a pass does the row hops between two of those. The
// electrons in the other orbitals just watch. Rows that differ only in those spectators have the
// same hops, so they can be the lanes of a panel, and each row is copied once for a whole pass.
import parallel
import ./bits { Count, Word }
import ./moves { Hop }
import ./panels { Starts, Vector, lanes }
import ./signs { sign_of_passing }
import ./space { Block, Space }
import ./symmetry { Label, Orbitals }
import ./tiles { Member, max_depth, panel_width }

// With larger groups or longer rows, the panels wouldn't stay in the cache.
const max_group = 5
const max_columns = 256

// With fewer rows, too few of them would have the same hops.
const min_rows = 40_000

// Each block's jobs list the spectators of every label, and more labels also make more passes. So
// an average block must have at least one in this many of all the up words, as it does with 8
// labels.
const max_words_per_row = 15

// Blocks are halved until there are this many jobs, and each has at most this many rows.
const min_jobs = 4
const max_job_rows = 64_000

// `column_tiles[label][change]` has the hops that lead to a block's columns, and XOR `change` into
// their label.
pub type TallMixedSpin { passes: List<Pass>, column_tiles: List<List<List<SpinTile>>> }

type Pass { active: Word, routes: List<Route> }

// The row hops from one group to another. There's a table of weights for each label that a column
// hop can lead to. A slot in it stands for an orbital of the group, and one for the column's
// electron.
type Route { from: Word, to: Word, change: Label, tables: List<RouteTable> }

data RouteTable { width: u16, items: List<F64> }

// The hops of one spin that share a core. A tile of each spin combine to make a larger one.
data SpinTile { table: Label, targets: List<Member>, sources: List<Member> }

// Owns the rows of a block whose words have `prefix` in the orbitals of `fixed`.
data Job { label: Label, fixed: Word, prefix: Word, first_row: Size }

// A panel has a plane for each of these words of the active orbitals, and an item in it for each
// column. The rows of a block start `columns` apart, from `start` on.
data Planes { words: List<Word>, start: Int, columns: Size }

// The spectators of each lane. `odd` has the orbitals that are above an odd number of them.
data Spectators { size: Size, words: [Word; panel_width], odd: [Word; panel_width] }

data Rows { starts: Starts = [0; lanes], signs: Vector = [0.0; lanes] }

type Scratch {
  panel: List<F64> = [],
  sums: List<F64> = [],
  targets: List<Member>,
  sources: List<Member>,
}

pub fn suits(space: Space) -> Bool {
  size = space.ranking.orbitals.size
  space.down > 0
    and size <= 3 * space.up <= 2 * size
    and space.row_count() >= min_rows
    and space.blocks.all(block => block.is_empty() or block.columns <= max_columns)
    and space.row_count() / space.block_count() >= space.ranking.total(space.up) / max_words_per_row
}

// `weight` is given a row hop and a column hop.
pub fn TallMixedSpin.new(space: Space, weight: fn(Hop, Hop) -> F64) -> TallMixedSpin {
  orbitals = space.ranking.orbitals
  groups = orbitals.split_labels(max_group)
  var passes = List<Pass>()
  for at, first in groups {
    for second in groups[at..] {
      var routes: List<Route> = [Route.new(orbitals, first, second, weight)]
      if second != first { routes.push(Route.new(orbitals, second, first, weight)) }
      routes.retain(route => route.tables.any(table => table.items.any(item => item != 0.0)))
      if not routes.is_empty() { passes.push(Pass { active: first | second, routes }) }
    }
  }

  swapped = space.with_spins_swapped()
  column_tiles = List.filled_by(
    space.blocks.size,
    label => List.filled_by(space.blocks.size, change => {
      if space.are_linked(Label(label), Label(change)) {
        column_tiles_of(swapped, Label(label) ^ space.label, Label(change))
      } else {
        []
      }
    }),
  )

  TallMixedSpin { passes, column_tiles }
}

fn Route.new(orbitals: Orbitals, from: Word, to: Word, weight: fn(Hop, Hop) -> F64) -> Route {
  change = orbitals.label(from.trailing_zeros()) ^ orbitals.label(to.trailing_zeros())
  tables = List.filled_by(orbitals.label_limit(), label => {
    (origins, ends) = (orbitals.having(Label(label) ^ change), orbitals.having(Label(label)))
    width = max_group * ends.count_ones()
    var items = List.filled(max_group * origins.count_ones() * width, 0.0)
    orbitals.each_hop_changing(change, :up, from, to, row => {
      orbitals.each_hop_changing(change, :up, origins, ends, column => {
        source =
          max_group * bits.count_below(origins, column.from) + bits.count_below(from, row.from)
        target = max_group * bits.count_below(ends, column.to) + bits.count_below(to, row.to)
        items[source * width + target] = weight(row, column)
      })
    })

    RouteTable { width: u16(width), items }
  })

  Route { from, to, change, tables }
}

// The columns are the up words of `space` that have this label.
fn column_tiles_of(space: Space, label: Label, change: Label) -> List<SpinTile> {
  orbitals = space.ranking.orbitals
  var found = List<SpinTile>()
  for table in 0..space.blocks.size {
    (from, to) = (orbitals.having(Label(table) ^ change), orbitals.having(Label(table)))
    if from == 0 or to == 0 { continue }
    space.ranking.each(space.up - 1, label ^ Label(table), core => {
      found.push(SpinTile {
        table: Label(table),
        targets: members_of(core, to, max_group, word => space.row_of(word)),
        sources: members_of(core, from, max_group, word => space.row_of(word)),
      })
    })
  }

  found.filter(tile => not tile.is_empty())
}

fn Route.row_tiles(self, targets: Planes, sources: Planes) -> List<SpinTile> {
  var cores = List<Word>()
  for word in targets.words {
    bits.each_orbital(word & @to, orbital => cores.push(word ^ bits.only(orbital)))
  }

  cores.sort()
  cores.dedup()
  cores.filter(core => @from & ~core != 0).map(core => SpinTile {
    table: 0,
    targets: members_of(core, @to, 1, word => targets.first_item_of(word)),
    sources: members_of(core, @from, 1, word => sources.first_item_of(word)),
  })
}

fn SpinTile.is_empty(self) -> Bool { @targets.is_empty() or @sources.is_empty() }

// Has a member for each of a group's orbitals that completes a core to a word that has an item.
fn members_of(core: Word, group: Word, slot_step: Size, item_of: fn(Word) -> Int?) -> List<Member> {
  var members = List<Member>()
  bits.each_orbital(group & ~core, orbital => {
    item = item_of(core | bits.only(orbital)) else return
    slot = u16(slot_step * bits.count_below(group, orbital))
    members.push(Member.new(item, slot, bits.count_below(core, orbital)))
  })

  members
}

fn Planes.first_item_of(self, word: Word) -> Int? {
  plane = @words.partition_point(other => other < word)
  if @words.get(plane) == word { plane * @columns } else { none }
}

fn Planes.panel_size(self) -> Size { @words.size * @columns * panel_width }

pub fn TallMixedSpin.add(self, space: Space, input: [F64], edit output: [F64]) {
  jobs = jobs_of(space)
  starts =
    jobs.map(job => space.blocks[job.label].start + job.first_row * space.blocks[job.label].columns)
  parallel.parts(edit output, starts + [space.size], (at, edit rows) => {
    members = List.filled(max_group * space.ranking.orbitals.size, Member.new(0, 0, 0))
    var scratch = Scratch { targets: members, sources: members }
    for pass in @passes {
      @add_pass(space, jobs[at], pass, input, edit rows, edit scratch)
    }
  })
}

fn jobs_of(space: Space) -> List<Job> {
  size = space.ranking.orbitals.size
  var free = size, count = space.block_count()
  while free > 0 and count < max(min_jobs, space.row_count() / max_job_rows) {
    (free, count) = (free - 1, 2 * count)
  }

  var jobs = List<Job>()
  fixed = ~bits.below(free)
  for label, block in space.blocks {
    if block.is_empty() { continue }
    var next: Word? = space.ranking.word_at(space.up, Label(label), 0)
    while next is some(word) {
      jobs.push(Job {
        label: Label(label),
        fixed,
        prefix: word & fixed,
        first_row: space.row_of(word),
      })

      next = space.ranking.next(word, changing_from: free)
    }
  }

  jobs
}

fn TallMixedSpin.add_pass(
  self,
  space: Space,
  job: Job,
  pass: Pass,
  input: [F64],
  edit output: [F64],
  edit scratch: Scratch,
) {
  (orbitals, change) = (space.ranking.orbitals, pass.routes[0].change)
  column_tiles = @column_tiles[job.label][change]
  if column_tiles.is_empty() { return }
  (to, from) = (space.blocks[job.label], space.blocks[job.label ^ change])
  watching = bits.below(orbitals.size) & ~pass.active
  for count in max(1, space.up - watching.count_ones())..=min(space.up, pass.active.count_ones()) {
    actives = words_by_label(orbitals, pass.active, count)
    owned_actives = job.owned_words(orbitals, pass.active, count)
    for label, words in job.owned_words(orbitals, watching, space.up - count) {
      targets = Planes {
        words: owned_actives[label ^ job.label],
        start: -job.first_row * to.columns,
        columns: to.columns,
      }

      if words.is_empty() or targets.words.is_empty() { continue }
      sources = Planes {
        words: actives[label ^ job.label ^ change],
        start: from.start,
        columns: from.columns,
      }

      row_tiles = pass.routes.map(route => route.row_tiles(targets, sources))
      scratch.panel.grow_to(sources.panel_size(), 0.0)
      scratch.sums.grow_to(targets.panel_size(), 0.0)
      var rest = words[..]
      for left in reverse 1..=words.size.ceil_div(panel_width) {
        spectators = Spectators.new(rest.first_items(rest.size.ceil_div(left).round_up(lanes)))
        rest = rest[spectators.size..]
        sources.gather(space, spectators, input, edit scratch.panel)
        scratch.sums[..targets.panel_size()].fill(0.0)
        for at, route in pass.routes {
          match spectators.size.ceil_div(lanes) {
            1 => scratch.multiply<1>(route, row_tiles[at], column_tiles)
            2 => scratch.multiply<2>(route, row_tiles[at], column_tiles)
            else => scratch.multiply<max_depth>(route, row_tiles[at], column_tiles)
          }
        }

        targets.scatter(space, spectators, scratch.sums, edit output)
      }
    }
  }
}

// The words of `count` electrons that fill `full` and have the rest in `allowed`. They're in order,
// in a list for each label.
fn words_by_label(
  orbitals: Orbitals,
  allowed: Word,
  count: Count,
  full: Word = 0,
) -> List<List<Word>> {
  var places = List<Word>(), lists = List.filled(orbitals.label_limit(), List<Word>())
  bits.each_orbital(allowed, orbital => places.push(bits.only(orbital)))
  rest = count - full.count_ones()
  if not 0 <= rest <= places.size { return lists }
  bits.each_word(places.size, rest, choice => {
    var word = full
    bits.each_orbital(choice, at => { word |= places[at] })
    lists[orbitals.label_of_word(word)].push(word)
  })

  lists
}

// The words of some of the orbitals that are parts of the job's rows.
fn Job.owned_words(self, orbitals: Orbitals, allowed: Word, count: Count) -> List<List<Word>> {
  words_by_label(orbitals, allowed & ~@fixed, count, full: allowed & @prefix)
}

fn Spectators.new(words: [Word]) -> Spectators {
  var spectators = Spectators {
    size: words.size,
    words: [words[0]; panel_width],
    odd: [0; panel_width],
  }

  for lane, word in words {
    spectators.words[lane] = word
    bits.each_orbital(word, orbital => { spectators.odd[lane] ^= bits.above(orbital) })
  }

  spectators
}

// Finds the rows of a plane, and starts to fetch them. Their signs take out the spectators that the
// active electrons are above, so that a hop doesn't have to count those that it passes.
fn Planes.rows_of(
  self,
  plane: Size,
  space: Space,
  spectators: Spectators,
  amplitudes: [F64],
) -> [Rows; max_depth] {
  var found = [Rows {}; max_depth]
  word = @words.get(plane) else return found
  for lane in 0..spectators.size {
    start = @start + space.row_of(word | spectators.words[lane]) * @columns
    found[lane / lanes].starts[lane % lanes] = start
    found[lane / lanes].signs[lane % lanes] = sign_of_passing(word & spectators.odd[lane])
    panels.prefetch_row(amplitudes, start, @columns)
  }

  found
}

simd fn Planes.gather(self, space: Space, spectators: Spectators, input: [F64], edit panel: [F64]) {
  claim never allocates

  var next = @rows_of(0, space, spectators, input)
  for plane in 0..@words.size {
    vectors = replace(edit next, @rows_of(plane + 1, space, spectators, input))
    for at, rows in vectors[..spectators.size.ceil_div(lanes)] {
      edit part = panel[plane * @columns * panel_width + at * lanes..]
      panels.each_column(rows.starts, @columns, input, (column, vector) => {
        edit items = part[column * panel_width..column * panel_width + lanes]
        for lane in 0..lanes { items[lane] = vector[lane] * rows.signs[lane] }
      })
    }
  }
}

simd fn Planes.scatter(
  self,
  space: Space,
  spectators: Spectators,
  sums: [F64],
  edit output: [F64],
) {
  claim never allocates

  var next = @rows_of(0, space, spectators, output)
  for plane in 0..@words.size {
    vectors = replace(edit next, @rows_of(plane + 1, space, spectators, output))
    for at, rows in vectors[..spectators.size.ceil_div(lanes)] {
      part = sums[plane * @columns * panel_width + at * lanes..]
      panels.add_columns(
        rows.starts,
        min(lanes, spectators.size - at * lanes),
        @columns,
        edit output,
        column => {
          var vector = [0.0; lanes]
          items = part[column * panel_width..column * panel_width + lanes]
          for lane in 0..lanes { vector[lane] = items[lane] * rows.signs[lane] }
          vector
        },
      )
    }
  }
}

// It's `internal` because the prover reports a private kernel like this as unused.
internal fn Scratch.multiply<depth>(
  edit self,
  route: Route,
  row_tiles: [SpinTile],
  column_tiles: [SpinTile],
) {
  claim never allocates

  for rows in row_tiles {
    for columns in column_tiles {
      height = combine(rows.targets, columns.targets, edit @targets)
      breadth = combine(rows.sources, columns.sources, edit @sources)
      table = route.tables[columns.table]
      tiles.add_in_panel<depth>(
        table.items,
        table.width,
        @targets[..height],
        @sources[..breadth],
        @panel,
        edit @sums,
      )
    }
  }
}

inline fn combine(rows: [Member], columns: [Member], edit members: [Member]) -> Size {
  for number, row in rows {
    for at, edit member in members.chunk(number, columns.size) {
      member = row.combined(columns[at])
    }
  }

  rows.size * columns.size
}
