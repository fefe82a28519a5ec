// Generates the moves that an arrangement can make.
part of symmetry

// Half of the orbitals can each hop to the other half.
const max_hops = max_orbitals * max_orbitals / 4

// Hops are tested this many at a time, which may read past the last one.
const block_size = 32
const list_size = max_hops + block_size

// One word's hops, in a run for each change that they make to its label. A run is listed when it's
// first needed, and then serves as the second hops of many doubles.
type HopLists {
  word: Word,
  origins: [SmallOrbital; list_size] = [0; list_size],
  ends: [SmallOrbital; list_size] = [0; list_size],
  signs: [Sign; list_size] = [:plus; list_size],
  runs: [HopRun; 256] = [HopRun {}; 256],
  count: u16 = 0,
}

type SmallOrbital = u8 where it < max_orbitals

data HopRun { is_listed: Bool = false, start: u16 = 0, end: u16 = 0 }

// Calls `visit` once with each move of one or two electrons that keeps the label, and where it
// leads. It stops at the first call that fails.
//
// No hop is a stay. A double's first hop is its up one, or if both have one spin, the one with the
// lower `from` and the lower `to`. So no two of the moves lead to the same arrangement.
pub inline fn Orbitals.each_move<E>(self, start: Arrangement, visit: fn(Move, Outcome) fails E)
    fails E {
  require @can_hold(start)

  var lists = HopLists { word: start.up }
  @each_move_of_spin(start, :up, edit lists, visit)
  (lists.word, lists.runs, lists.count) = (start.down, [HopRun {}; 256], 0)
  @each_move_of_spin(start, :down, edit lists, visit)
  @each_hop(start, :up, first => {
    middle = start.after_hop(first)
    run = lists.run(self, @change_of(first))
    for at in Int(run.start)..Int(run.end) {
      second = lists.hop(at, :down)
      arrangement = middle.arrangement.after_hop(second).arrangement
      visit(:double(first, second), Outcome {
        arrangement,
        sign: middle.sign.times(lists.signs[at]),
      })
    }
  })
}

inline fn Orbitals.each_move_of_spin<E>(
  self,
  start: Arrangement,
  spin: Spin,
  edit lists: HopLists,
  visit: fn(Move, Outcome) fails E,
) fails E {
  word = start.word(spin)
  @each_hop_changing(0, spin, word, ~word, hop => visit(:single(hop), start.after_hop(hop)))

  // The first hop of a double may do anything to the label, as long as the second undoes it.
  @each_hop(start, spin, first => {
    middle = start.after_hop(first)
    run = lists.run(self, @change_of(first))
    for done in Int(run.start)..Int(run.end) by block_size {
      later = lists.hops_above(first, done) & bits.below(min(run.end - done, block_size))
      bits.each_orbital(later, at => {
        second = lists.hop(done + at, spin)
        visit(:double(first, second), middle.then(second))
      })
    }
  })
}

inline fn HopLists.hop(self, at: Size, spin: Spin) -> Hop {
  Hop { spin, from: @origins[at], to: @ends[at] }
}

// Has a bit for each hop in a block that starts and ends higher than this one.
inline fn HopLists.hops_above(self, hop: Hop, start: Size) -> u64 {
  (origins, ends) = (@origins[start..start + block_size], @ends[start..start + block_size])
  (from, to) = (u8(hop.from), u8(hop.to))
  masks.bitmask_x32(at => origins[at] > from) & masks.bitmask_x32(at => ends[at] > to)
}

inline fn HopLists.run(edit self, orbitals: Orbitals, change: Label) -> HopRun {
  if not @runs[change].is_listed { @list(orbitals, change) }
  @runs[change]
}

fn HopLists.list(edit self, orbitals: Orbitals, change: Label) {
  (word, start) = (@word, @count)
  orbitals.each_hop_changing(change, :up, word, ~word, hop => {
    sign = Arrangement { up: word, down: 0 }.after_hop(hop).sign
    (@origins[@count], @ends[@count], @signs[@count]) = (u8(hop.from), u8(hop.to), sign)
    @count += 1
  })

  @runs[change] = HopRun { is_listed: true, start, end: @count }
}

inline fn Orbitals.each_hop<E>(self, start: Arrangement, spin: Spin, visit: fn(Hop) fails E)
    fails E {
  word = start.word(spin)
  holes = ~word & bits.below(@size)
  bits.each_orbital(word, from => bits.each_orbital(holes, to => visit(Hop { spin, from, to })))
}

// Visits the hops from one of `origins` to one of `ends` that XOR `change` into the label.
internal inline fn Orbitals.each_hop_changing<E>(
  self,
  change: Label,
  spin: Spin,
  origins: Word,
  ends: Word,
  visit: fn(Hop) fails E,
) fails E {
  bits.each_orbital(origins, from => {
    bits.each_orbital(ends & @destinations(from, change), to => visit(Hop { spin, from, to }))
  })
}
