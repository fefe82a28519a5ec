// What the lists of hops hold, and why walking them visits each move once.
part of symmetry

// How many times one move has been visited. It takes no memory and no time.
type Tally { move: ProofOnly<Move>, visits: ProofOnly<Visits> }

spec data Visits { count: Int }

inline fn Tally.of(move: Move) -> Tally {
  Tally { move: proof_only(move), visits: proof_only(Visits { count: 0 }) }
}

// Every call of `visit` goes through here.
inline fn Tally.offer<E>(
  edit self,
  start: Arrangement,
  move: Move,
  end: Outcome,
  visit: fn(Move, Outcome) fails E,
) fails E {
  proved require start.after(move) == end

  @visits = proof_only(Visits { count: @visits.count + Int(move == @move) })
  visit(move, end)
}

// Whether the tally has gone up by one if the move was due, and otherwise hasn't changed.
spec fn Tally.is_raised(self, before: Tally, is_due: Bool) -> Bool {
  @move == before.move and @visits.count == before.visits.count + Int(is_due)
}

spec fn first_hop_of(move: Move) -> Hop {
  match move {
    :single(hop) | :double(hop, _) => hop
  }
}

spec fn HopLists.place_of_last(self, move: Move) -> Int {
  match move {
    :single(hop) | :double(_, hop) => @place_of(hop.from, hop.to)
  }
}

// Whether a word has an electron in `from`, and a hole in `to` that's one of the orbitals.
pub spec fn Orbitals.is_open(self, word: Word, from: Orbital, to: Orbital) -> Bool {
  has_bit(word, from) and not has_bit(word, to) and to < @size
}

spec fn Orbitals.is_in_run(self, word: Word, change: Label, from: Orbital, to: Orbital) -> Bool {
  @is_open(word, from, to) and @labels[from] ^ @labels[to] == change
}

spec fn HopLists.place_of(self, from: Orbital, to: Orbital) -> Int {
  @places.get((from, to)) else -1
}

// The hop at this place belongs to the run, has its sign, and is at no other.
spec fn HopLists.is_right_at(self, orbitals: Orbitals, change: Label, at: Int) -> Bool {
  (from, to) = (@origins[at], @ends[at])
  orbitals.is_in_run(@word, change, from, to)
    and (@signs[at] is :minus) == bits.passes_odd(@word, from, to)
    and @place_of(from, to) == at
}

spec fn HopLists.has_only(self, orbitals: Orbitals, change: Label, start: Int, end: Int) -> Bool {
  0 <= start <= end <= list_size and every at in start..end { @is_right_at(orbitals, change, at) }
}

spec fn HopLists.has_hop(self, start: Int, end: Int, from: Orbital, to: Orbital) -> Bool {
  at = @place_of(from, to)
  0 <= start <= at < end <= list_size and @origins[at] == from and @ends[at] == to
}

// Hops are listed by their `from`, and then by their `to`.
spec fn order_of(from: Int, to: Int) -> Int { from * max_orbitals + to }

// `start..end` has just the run's hops whose order is below `next`.
spec fn HopLists.has_first_hops(
  self,
  orbitals: Orbitals,
  change: Label,
  start: Int,
  end: Int,
  next: Int,
) -> Bool {
  opaque

  @has_only(orbitals, change, start, end)
    and (every at in start..end { order_of(@origins[at], @ends[at]) < next })
    and every from in 0..max_orbitals {
      every to in 0..max_orbitals {
        if orbitals.is_in_run(@word, change, from, to) and order_of(from, to) < next {
          @has_hop(start, end, from, to)
        }
      }
    }
}

spec fn HopLists.has_run(self, orbitals: Orbitals, change: Label, run: HopRun) -> Bool {
  opaque

  @has_first_hops(orbitals, change, run.start, run.end, order_of(max_orbitals, 0))
}

spec fn HopLists.are_right_below(self, orbitals: Orbitals, limit: Int) -> Bool {
  limit <= list_size and every change, run in @runs {
    if run.is_listed { run.end <= limit and @has_run(orbitals, Label(change), run) }
  }
}

spec fn HopLists.are_right(self, orbitals: Orbitals) -> Bool {
  opaque

  @are_right_below(orbitals, @count)
}

spec fn HopLists.is_listing(
  self,
  orbitals: Orbitals,
  change: Label,
  start: Int,
  next: Int,
) -> Bool {
  not @runs[change].is_listed
    and @are_right_below(orbitals, start)
    and @has_first_hops(orbitals, change, start, @count, next)
}

spec fn HopLists.is_after_pushing(self, before: HopLists, from: Orbital, to: Orbital) -> Bool {
  last = before.count
  @word == before.word
    and @runs == before.runs
    and @count == last + 1
    and last < list_size
    and @origins[last] == from
    and @ends[last] == to
    and (@signs[last] is :minus) == bits.passes_odd(@word, from, to)
    and identical(@places, before.places.with_entry((from, to), last))
    and every at in 0..last {
      @origins[at] == before.origins[at]
        and @ends[at] == before.ends[at]
        and @signs[at] == before.signs[at]
    }
}

proof fn the_mask_has_a_run(orbitals: Orbitals, word: Word, change: Label, from: Orbital) {
  spec ends = ~word & orbitals.destinations(from, change)

  require has_bit(word, from)

  claim every to in 0..max_orbitals {
    has_bit(ends, to) == orbitals.is_in_run(word, change, from, to)
  }
}

proof fn pushing_lists_a_hop(
  before: HopLists,
  after: HopLists,
  orbitals: Orbitals,
  change: Label,
  start: Int,
  from: Orbital,
  to: Orbital,
) {
  require after.is_after_pushing(before, from, to),
    orbitals.is_in_run(before.word, change, from, to)
  require before.is_listing(orbitals, change, start, order_of(from, to))
  claim after.is_listing(orbitals, change, start, order_of(from, to) + 1)

  pushing_extends_a_run(before, after, orbitals, change, start, from, to)
  prove every other, run in before.runs {
    if run.is_listed { after.has_run(orbitals, Label(other), run) }
  } by {
    pushing_keeps_a_run(before, after, orbitals, Label(other), run, from, to)
  }
}

proof fn pushing_extends_a_run(
  before: HopLists,
  after: HopLists,
  orbitals: Orbitals,
  change: Label,
  start: Int,
  from: Orbital,
  to: Orbital,
) {
  require after.is_after_pushing(before, from, to),
    orbitals.is_in_run(before.word, change, from, to)
  require before.has_first_hops(orbitals, change, start, before.count, order_of(from, to))
  claim after.has_first_hops(orbitals, change, start, after.count, order_of(from, to) + 1)

  prove after.has_only(orbitals, change, start, after.count)
  prove after.has_hop(start, after.count, from, to)
}

proof fn pushing_keeps_a_run(
  before: HopLists,
  after: HopLists,
  orbitals: Orbitals,
  change: Label,
  run: HopRun,
  from: Orbital,
  to: Orbital,
) {
  require after.is_after_pushing(before, from, to),
    not orbitals.is_in_run(before.word, change, from, to)
  require before.has_run(orbitals, change, run), run.end <= before.count
  claim after.has_run(orbitals, change, run)

  prove after.has_only(orbitals, change, run.start, run.end)
}

// The walks are proved again for each closure that they're given, so these lemmas do their hard
// steps once.
proof fn a_hop_has_a_place(
  orbitals: Orbitals,
  lists: HopLists,
  change: Label,
  run: HopRun,
  hop: Hop,
) {
  require lists.has_run(orbitals, change, run)
  claim if orbitals.is_in_run(lists.word, change, hop.from, hop.to) {
    lists.has_hop(run.start, run.end, hop.from, hop.to)
  }
}

proof fn a_place_has_a_hop(
  orbitals: Orbitals,
  lists: HopLists,
  change: Label,
  run: HopRun,
  at: Size,
) {
  require lists.has_run(orbitals, change, run), run.start <= at < run.end
  claim at < list_size and lists.is_right_at(orbitals, change, at)
}

proof fn a_place_has_a_single(
  orbitals: Orbitals,
  start: Arrangement,
  spin: Spin,
  lists: HopLists,
  run: HopRun,
  at: Size,
  move: Move,
) {
  require lists.word == start.word(spin), lists.has_run(orbitals, 0, run), run.start <= at < run.end
  require at < list_size

  spec hop = lists.hop(at, spin)
  spec is_due = move is :single(due) and due.spin == spin and orbitals.generates(start, move)
  claim start.after(:single(hop)) == start.after_hop(hop)
  claim (move == :single(hop)) == (is_due and lists.place_of_last(move) == at)

  a_place_has_a_hop(orbitals, lists, 0, run, at)
}

// The doubles that begin with one hop, and whose second hops have one spin.
spec data Doubles { orbitals: Orbitals, start: Arrangement, first: Hop, second_spin: Spin }

spec fn Doubles.has(self, move: Move) -> Bool {
  opaque

  move is :double(first, second)
    and first == @first
    and second.spin == @second_spin
    and @orbitals.generates(@start, move)
}

spec fn Doubles.are_in(self, lists: HopLists, run: HopRun) -> Bool {
  opaque

  @orbitals.is_open(@start.word(@first.spin), @first.from, @first.to)
    and (@first.spin is :up or @second_spin is :down)
    and lists.word == @start.word(@second_spin)
    and lists.has_run(@orbitals, @orbitals.change_of(@first), run)
}

proof fn a_double_has_a_place(doubles: Doubles, lists: HopLists, run: HopRun, move: Move) {
  require doubles.are_in(lists, run)

  spec at = lists.place_of_last(move)
  claim if doubles.has(move) {
    run.start <= at < run.end <= list_size
      and are_in_order(doubles.first, lists.hop(at, doubles.second_spin))
  }

  if move is :double(first, second) and doubles.has(move) {
    a_hop_has_a_place(doubles.orbitals, lists, doubles.orbitals.change_of(first), run, second)
  }
}

proof fn a_place_has_a_double(
  doubles: Doubles,
  lists: HopLists,
  run: HopRun,
  at: Size,
  move: Move,
) {
  require doubles.are_in(lists, run), run.start <= at < run.end, at < list_size
  require are_in_order(doubles.first, lists.hop(at, doubles.second_spin))

  spec first = doubles.first
  spec second = lists.hop(at, doubles.second_spin)
  spec middle = doubles.start.after_hop(first)
  claim doubles.start.after(:double(first, second)) == middle.then(second)
  claim first.spin == second.spin
    or middle.then(second) == lists.after_other_spin(middle, at, second.spin)
  claim (move == :double(first, second)) == (doubles.has(move) and lists.place_of_last(move) == at)

  a_place_has_a_hop(doubles.orbitals, lists, doubles.orbitals.change_of(first), run, at)
  prove doubles.has(:double(first, second))
}
