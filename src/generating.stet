// Generates the moves that an arrangement can make.
part of symmetry

// Half of the orbitals can each hop to the other half.
const max_hops = max_orbitals * max_orbitals / 4

// Hops are tested this many at a time, which may read past the last one.
const block_size = 32
const list_size = max_hops + block_size

// One word's hops, in a run for each change that they make to its label. A run is listed when it's
// first needed, and then serves as the second hops of many doubles. `places` says where the hop for
// a `from` and a `to` was put.
type HopLists {
  word: Word,
  origins: [SmallOrbital; list_size] = [0; list_size],
  ends: [SmallOrbital; list_size] = [0; list_size],
  signs: [Sign; list_size] = [:plus; list_size],
  runs: [HopRun; 256] = [HopRun {}; 256],
  count: u16 = 0,
  places: ProofOnly<SpecMap<(Int, Int), Int>> = proof_only(SpecMap()),
}

type SmallOrbital = u8 where it < max_orbitals

data HopRun { is_listed: Bool = false, start: u16 = 0, end: u16 = 0 }

// Calls `visit` once with each move of one or two electrons that keeps the label, and where it
// leads. It stops at the first call that fails.
//
// No hop is a stay. A double's first hop is its up one, or if both have one spin, the one with the
// lower `from` and the lower `to`. So no two of the moves lead to the same arrangement.
pub inline fn Orbitals.each_move<E>(self, start: Arrangement, visit: fn(Move, Outcome) fails E)
    fails E {
  require @can_hold(start)

  // Which moves are visited is claimed of the walk, so this has to make that walk, once.
  claim if succeeds { Orbitals.each_tallied_move(self, start) returned _ }
  claim Orbitals.each_tallied_move.calls.size <= 1 except [visit]

  var tally = Tally.of(:single(Hop { spin: :up, from: 0, to: 0 }))
  @each_tallied_move(start, edit tally, visit)
}

// The tally is only there for proofs. It may be of any move, so the claim is about them all.
inline fn Orbitals.each_tallied_move<E>(
  self,
  start: Arrangement,
  edit tally: Tally,
  visit: fn(Move, Outcome) fails E,
) fails E {
  claim if succeeds { tally.is_raised(old tally, @generates(start, tally.move)) }

  var lists = HopLists { word: start.up }
  @each_single(start, :up, edit lists, edit tally, visit)
  @each_double(start, :up, :up, edit lists, edit tally, visit)
  (lists.word, lists.runs, lists.count) = (start.down, [HopRun {}; 256], 0)
  @each_single(start, :down, edit lists, edit tally, visit)
  @each_double(start, :down, :down, edit lists, edit tally, visit)
  @each_double(start, :up, :down, edit lists, edit tally, visit)
}

inline fn Orbitals.each_single<E>(
  self,
  start: Arrangement,
  spin: Spin,
  edit lists: HopLists,
  edit tally: Tally,
  visit: fn(Move, Outcome) fails E,
) fails E {
  proved require lists.are_right(self) and lists.word == start.word(spin)
  claim if succeeds { lists.are_right(self) and lists.word == old lists.word }

  spec move = (old tally).move
  spec is_due = move is :single(hop) and hop.spin == spin and @generates(start, move)
  claim if succeeds { tally.is_raised(old tally, is_due) }

  run = lists.run(self, 0)
  spec place = lists.place_of_last(move)
  proof a_hop_has_a_place(self, lists, 0, run, first_hop_of(move))
  for at in Int(run.start)..Int(run.end) {
    invariant tally.is_raised(old tally, is_due and place < at)

    hop = lists.hop(at, spin)
    proof a_place_has_a_single(self, start, spin, lists, run, at, move)
    tally.offer(start, :single(hop), start.after_hop(hop), visit)
  }
}

inline fn Orbitals.each_double<E>(
  self,
  start: Arrangement,
  first_spin: Spin,
  second_spin: Spin,
  edit lists: HopLists,
  edit tally: Tally,
  visit: fn(Move, Outcome) fails E,
) fails E {
  proved require lists.are_right(self) and lists.word == start.word(second_spin)
  proved require first_spin is :up or second_spin is :down
  claim if succeeds { lists.are_right(self) and lists.word == old lists.word }

  spec move = (old tally).move
  spec is_due = move is :double(a, b)
    and a.spin == first_spin
    and b.spin == second_spin
    and @generates(start, move)
  claim if succeeds { tally.is_raised(old tally, is_due) }

  word = start.word(first_spin)
  holes = ~word & bits.below(@size)
  spec due = first_hop_of(move)
  for from in bits.ascending(word) {
    invariant tally.is_raised(old tally, is_due and due.from < _rest.upcoming())
    decreases max_orbitals - _rest.upcoming()

    for to in bits.ascending(holes) {
      invariant tally.is_raised(old tally, is_due and (due.from, due.to) < (from, _rest.upcoming()))
      decreases max_orbitals - _rest.upcoming()

      // The first hop may do anything to the label, as long as the second undoes it.
      first = Hop { spin: first_spin, from, to }
      run = lists.run(self, @change_of(first))
      if first_spin == second_spin {
        @each_same_spin_double(start, first, lists, run, edit tally, visit)
      } else {
        @each_mixed_double(start, first, lists, run, edit tally, visit)
      }
    }
  }
}

inline fn Orbitals.each_same_spin_double<E>(
  self,
  start: Arrangement,
  first: Hop,
  lists: HopLists,
  run: HopRun,
  edit tally: Tally,
  visit: fn(Move, Outcome) fails E,
) fails E {
  spec doubles = Doubles { orbitals: self, start, first, second_spin: first.spin }
  spec move = (old tally).move
  spec is_due = doubles.has(move)

  proved require doubles.are_in(lists, run)
  claim if succeeds { tally.is_raised(old tally, is_due) }

  middle = start.after_hop(first)
  spec place = lists.place_of_last(move)
  proof a_double_has_a_place(doubles, lists, run, move)
  var done = Int(run.start)
  while done < run.end {
    invariant done >= run.start and tally.is_raised(old tally, is_due and place < done)

    later = lists.hops_above(first, done) & bits.below(min(run.end - done, block_size))
    for at in bits.ascending(later) {
      invariant tally.is_raised(
        old tally,
        is_due and place < done + min(_rest.upcoming(), block_size),
      )
      decreases max_orbitals - _rest.upcoming()

      second = lists.hop(done + at, first.spin)
      proof a_place_has_a_double(doubles, lists, run, done + at, move)
      tally.offer(start, :double(first, second), middle.then(second), visit)
    }

    done += block_size
  }
}

inline fn Orbitals.each_mixed_double<E>(
  self,
  start: Arrangement,
  first: Hop,
  lists: HopLists,
  run: HopRun,
  edit tally: Tally,
  visit: fn(Move, Outcome) fails E,
) fails E {
  spec doubles = Doubles { orbitals: self, start, first, second_spin: :down }
  spec move = (old tally).move
  spec is_due = doubles.has(move)

  proved require doubles.are_in(lists, run) and first.spin is :up
  claim if succeeds { tally.is_raised(old tally, is_due) }

  middle = start.after_hop(first)
  spec place = lists.place_of_last(move)
  proof a_double_has_a_place(doubles, lists, run, move)
  for at in Int(run.start)..Int(run.end) {
    invariant tally.is_raised(old tally, is_due and place < at)

    second = lists.hop(at, :down)
    proof a_place_has_a_double(doubles, lists, run, at, move)
    tally.offer(start, :double(first, second), lists.after_other_spin(middle, at, :down), visit)
  }
}

inline fn HopLists.hop(self, at: Size, spin: Spin) -> Hop {
  Hop { spin, from: @origins[at], to: @ends[at] }
}

// A hop of the other spin leaves this one's signs as they were listed.
inline fn HopLists.after_other_spin(self, middle: Outcome, at: Size, spin: Spin) -> Outcome {
  Outcome {
    arrangement: middle.arrangement.after_hop(@hop(at, spin)).arrangement,
    sign: middle.sign.times(@signs[at]),
  }
}

// Has a bit for each hop in a block that starts and ends higher than this one.
inline fn HopLists.hops_above(self, hop: Hop, start: Size) -> u64 {
  claim start + block_size <= list_size and every at in 0..block_size {
    has_bit(result, at) == (@origins[start + at] > hop.from and @ends[start + at] > hop.to)
  }

  (origins, ends) = (@origins[start..start + block_size], @ends[start..start + block_size])
  (from, to) = (u8(hop.from), u8(hop.to))
  masks.bitmask_x32(at => origins[at] > from) & masks.bitmask_x32(at => ends[at] > to)
}

inline fn HopLists.run(edit self, orbitals: Orbitals, change: Label) -> HopRun {
  proved require @are_right(orbitals)
  claim @are_right(orbitals) and @word == old @word
  claim @has_run(orbitals, change, result)

  if not @runs[change].is_listed { @list(orbitals, change) }
  @runs[change]
}

fn HopLists.list(edit self, orbitals: Orbitals, change: Label) {
  proved require @are_right(orbitals) and not @runs[change].is_listed
  claim @are_right(orbitals) and @word == old @word and @runs[change].is_listed

  (word, start) = (@word, @count)
  for from in bits.ascending(word) {
    invariant @is_listing(orbitals, change, start, order_of(_rest.upcoming(), 0))
    decreases max_orbitals - _rest.upcoming()

    ends = ~word & orbitals.destinations(from, change)
    proof the_mask_has_a_run(orbitals, word, change, from)
    for to in bits.ascending(ends) {
      invariant @is_listing(orbitals, change, start, order_of(from, _rest.upcoming()))
      decreases max_orbitals - _rest.upcoming()

      spec before = self
      @push(from, to)
      proof pushing_lists_a_hop(before, self, orbitals, change, start, from, to)
    }
  }

  @runs[change] = HopRun { is_listed: true, start, end: @count }
}

inline fn HopLists.push(edit self, from: Orbital, to: Orbital) {
  claim @is_after_pushing(old self, from, to)

  sign: Sign = if bits.passes_odd(@word, from, to) { :minus } else { :plus }
  (@origins[@count], @ends[@count], @signs[@count]) = (u8(from), u8(to), sign)
  @places = proof_only(@places.with_entry((from, to), @count))
  @count += 1
}

// Visits the hops from one of `origins` to one of `ends` that XOR `change` into the label.
internal inline fn Orbitals.each_hop_changing<E>(
  self,
  change: Label,
  spin: Spin,
  origins: Word,
  ends: Word,
  visit: fn(Hop) fails E,
) fails E {
  bits.each_orbital(origins, from => {
    bits.each_orbital(ends & @destinations(from, change), to => visit(Hop { spin, from, to }))
  })
}

// The moves that `each_move` visits. generating_laws.stet says which those are in terms of `after`.
pub spec fn Orbitals.generates(self, start: Arrangement, move: Move) -> Bool {
  match move {
    :single(hop) => @is_in_run(start.word(hop.spin), 0, hop.from, hop.to)
    :double(first, second) => @is_open(start.word(first.spin), first.from, first.to)
      and @is_in_run(start.word(second.spin), @change_of(first), second.from, second.to)
      and are_in_order(first, second)
  }
}

spec fn are_in_order(first: Hop, second: Hop) -> Bool {
  if first.spin != second.spin { return first.spin is :up }
  first.from < second.from and first.to < second.to
}
