// The orbitals that electrons can be in, and their symmetry labels.
import masks
import ./bits { Count, Orbital, Word, max_orbitals }
import ./moves { Arrangement, Hop, Move, Outcome, Sign, Spin }

part generating, proofs/generating, proofs/symmetry

// Labels combine by XOR, so 0 is the totally symmetric one.
pub type Label = u8

pub type Orbitals {
  pub readonly size: Count,
  labels: [Label; max_orbitals],
  with_label: [Word; 256],
}
  claim every label in 0..256 {
    every orbital in 0..max_orbitals {
      has_bit(@with_label[label], orbital) == (orbital < @size and @labels[orbital] == label)
    }
  }

pub data TooManyOrbitals { count: Size }

pub TooManyOrbitals is Shown {
  fn text(self) -> Text {
    "a word holds {max_orbitals} orbitals, and there are {@count}"
  }
}

// Makes an orbital for each label.
pub fn Orbitals.labeled(labels: [Label]) -> Orbitals fails TooManyOrbitals {
  claim fails == (labels.size > max_orbitals)
  claim if succeeds { result.labels[..result.size] == labels }

  size = Count.of(labels.size) else fail TooManyOrbitals { count: labels.size }
  var padded = [Label(0); max_orbitals], with_label = [Word(0); 256]
  padded[..size].copy_from(labels)
  for label in 0..256 {
    with_label[label] = masks.bitmask_x64(orbital => orbital < size and padded[orbital] == label)
  }

  Orbitals { size, labels: padded, with_label }
}

// Makes orbitals whose labels are all 0, so that no move is filtered out.
pub fn Orbitals.unlabeled(count: Size) -> Orbitals fails TooManyOrbitals {
  claim fails == (count > max_orbitals)
  claim if succeeds {
    result.size == count and every at in 0..count { result.labels[at] == 0 }
  }

  if count > max_orbitals { fail TooManyOrbitals { count } }
  Orbitals.labeled(List.filled(count, Label(0)))
}

// Whether all of an arrangement's electrons are in these orbitals.
pub inline fn Orbitals.can_hold(self, arrangement: Arrangement) -> Bool {
  (arrangement.up | arrangement.down) & ~bits.below(@size) == 0
}

// The XOR of the labels of all the electrons' orbitals.
pub fn Orbitals.label_of(self, arrangement: Arrangement) -> Label {
  require @can_hold(arrangement)
  claim result == @total_label(arrangement)

  @label_of_word(arrangement.up) ^ @label_of_word(arrangement.down)
}

// A power of two that's above every label, and so above any XOR of them.
internal fn Orbitals.label_limit(self) -> Size {
  claim @is_label_limit(result)

  var limit = 1
  for label in @labels {
    while limit <= label { limit *= 2 }
  }

  limit
}

internal inline fn Orbitals.label(self, orbital: Orbital) -> Label { @labels[orbital] }

internal inline fn Orbitals.having(self, label: Label) -> Word { @with_label[label] }

// Divides the orbitals of each label evenly, into sets of up to `most`.
internal fn Orbitals.split_labels(self, most: Size) -> List<Word> {
  var sets = List<Word>()
  for label in 0..@label_limit() {
    var rest = @having(Label(label))
    for left in reverse 1..=rest.count_ones().ceil_div(most) {
      before = rest
      for _ in 0..before.count_ones().ceil_div(left) { rest &= rest - 1 }
      sets.push(before ^ rest)
    }
  }

  sets
}

internal inline fn Orbitals.label_of_word(self, word: Word) -> Label {
  claim result == @label_below(word, 64)

  var label: Label = 0, remaining = word
  while remaining != 0 {
    invariant label ^ @label_below(remaining, 64) == @label_below(word, 64)

    orbital = remaining.trailing_zeros()
    proof flipping_changes_the_label(self, remaining, orbital, 64)
    label ^= @labels[orbital]
    remaining ^= bits.only(orbital)
  }

  proof an_empty_word_has_no_label(self, 64)
  label
}

// What a hop XORs into an arrangement's label.
internal inline fn Orbitals.change_of(self, hop: Hop) -> Label {
  @labels[hop.from] ^ @labels[hop.to]
}

// A hop's place in a table that has `size * size` items.
internal inline fn Orbitals.hop_at(self, hop: Hop) -> Size { hop.from * @size + hop.to }

// This mask is the symmetry filter. It has the orbitals that a hop from `from` can go to, if it has
// to XOR `change` into the label.
internal inline fn Orbitals.destinations(self, from: Orbital, change: Label) -> Word {
  claim every to in 0..max_orbitals {
    has_bit(result, to) == (to < @size and @labels[to] == @labels[from] ^ change)
  }

  @with_label[@labels[from] ^ change]
}

pub spec fn Orbitals.is_label_limit(self, limit: Int) -> Bool {
  limit is 1 | 2 | 4 | 8 | 16 | 32 | 64 | 128 | 256 and every label in @labels { label < limit }
}

// The XOR of the labels of a word's orbitals that are below `end`.
pub spec fn Orbitals.label_below(self, word: Word, end: Int) -> Label {
  if end <= 0 { return 0 }
  @label_below(word, end - 1) ^ if has_bit(word, end - 1) { @labels[end - 1] } else { 0 }
}

pub spec fn Orbitals.total_label(self, arrangement: Arrangement) -> Label {
  @label_below(arrangement.up, 64) ^ @label_below(arrangement.down, 64)
}
