// Arrangements of electrons, the moves between them, and the signs of those moves.
import ./bits { Orbital, Word }

part excitation

pub type Spin = up | down

// The orbitals that hold an electron of each spin. Chemists call this a determinant.
pub data Arrangement { up: Word, down: Word }

// What one electron does in a move. If `from` and `to` are the same, the hop is a stay: it needs
// the electron to be there, and changes nothing.
pub data Hop { spin: Spin, from: Orbital, to: Orbital }

// A double is made by two different electrons, so the order of its hops doesn't matter.
pub type Move = single(Hop) | double(Hop, Hop)

pub type Sign = plus | minus

// Where a move leads.
pub data Outcome { arrangement: Arrangement, sign: Sign }

pub inline fn Sign.times(self, other: Sign) -> Sign {
  if self == other { :plus } else { :minus }
}

pub inline fn Sign.factor(self) -> F64 {
  if self is :plus { 1.0 } else { -1.0 }
}

pub inline fn Hop.is_stay(self) -> Bool { @from == @to }

pub inline fn Hop.reversed(self) -> Hop { Hop { spin: @spin, from: @to, to: @from } }

pub inline fn Move.has_stay(self) -> Bool {
  match self {
    :single(hop) => hop.is_stay()
    :double(first, second) => first.is_stay() or second.is_stay()
  }
}

pub inline fn Move.reversed(self) -> Move {
  match self {
    :single(hop) => :single(hop.reversed())
    :double(first, second) => :double(first.reversed(), second.reversed())
  }
}

pub inline fn Arrangement.word(self, spin: Spin) -> Word {
  if spin is :up { @up } else { @down }
}

// Makes a move. Returns none if it needs an electron that isn't there or a slot that's taken, or if
// its two hops share a slot.
pub fn Arrangement.after(self, move: Move) -> Outcome? {
  claim never allocates

  match move {
    :single(hop) => if @allows(hop) { @after_hop(hop) } else { none }
    :double(first, second) => {
      is_clash = first.spin == second.spin and (first.from == second.from or first.to == second.to)
      if is_clash or not @allows(first) or not @allows(second) { return none }
      @after_hop(first).then(second)
    }
  }
}

internal inline fn Arrangement.allows(self, hop: Hop) -> Bool {
  bits.can_move(@word(hop.spin), hop.from, hop.to)
}

// Makes a hop that the caller knows to be allowed.
internal inline fn Arrangement.after_hop(self, hop: Hop) -> Outcome {
  word = @word(hop.spin)
  moved = bits.moved(word, hop.from, hop.to)
  Outcome {
    arrangement: match hop.spin {
      :up => Arrangement { up: moved, down: @down }
      :down => Arrangement { up: @up, down: moved }
    },
    sign: if bits.passes_odd(word, hop.from, hop.to) { :minus } else { :plus },
  }
}

// Makes a further hop that the caller knows to be allowed.
internal inline fn Outcome.then(self, hop: Hop) -> Outcome {
  next = @arrangement.after_hop(hop)
  Outcome { arrangement: next.arrangement, sign: @sign.times(next.sign) }
}
