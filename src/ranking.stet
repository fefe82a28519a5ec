// Numbers the words of one spin. A word's rank is how many smaller words have the same number of
// electrons and the same label. Ranks come from a small table of counts, and no word is stored.
import ./bits { Count, Word, max_orbitals }
import ./symmetry { Label, Orbitals }

// `counts[label][electrons][end]` is how many such words fit in the orbitals below `end`. With just
// one label, that's Pascal's triangle.
pub type Ranking { pub readonly orbitals: Orbitals, counts: List<Triangle> }

type Triangle = [[Int; max_orbitals + 1]; max_orbitals + 1]

pub fn Ranking.new(orbitals: Orbitals) -> Ranking {
  var counts =
    List<Triangle>.filled(orbitals.label_limit(), [[0; max_orbitals + 1]; max_orbitals + 1])
  counts[0][0].fill(1)
  for top in 0..orbitals.size {
    for label in 0..counts.size {
      rest = Label(label) ^ orbitals.label(top)
      for electrons in 1..top + 2 {
        counts[label][electrons][top + 1] =
          counts[label][electrons][top] + counts[rest][electrons - 1][top]
      }
    }
  }

  Ranking { orbitals, counts }
}

// How many words have this many electrons and this label.
pub inline fn Ranking.count(self, electrons: Count, label: Label) -> Int {
  if label < @counts.size { @counts[label][electrons][@orbitals.size] } else { 0 }
}

// Returns a word's label and its rank.
pub inline fn Ranking.rank(self, word: Word) -> (Label, Int) {
  var rank = 0, electrons = 0, label: Label = 0
  bits.each_orbital(word, orbital => {
    electrons += 1
    label ^= @orbitals.label(orbital)

    // These are the words that agree with this one above the orbital, and leave it empty.
    rank += @counts[label][electrons][orbital]
  })

  (label, rank)
}

// The rank should be less than `count(electrons, label)`.
pub inline fn Ranking.word_at(self, electrons: Count, label: Label, rank: Int) -> Word {
  @word_below(@orbitals.size, electrons, label, rank)
}

// Returns the word of the next rank, or none after the last.
pub inline fn Ranking.next(self, word: Word) -> Word? {
  // Finds the lowest hole that an electron from below can fill, and packs the others under it.
  var electrons = 0, label: Label = 0
  for orbital in word.trailing_zeros()..@orbitals.size {
    rest = label ^ @orbitals.label(orbital)
    if bits.has(word, orbital) {
      electrons += 1
      label = rest
    } else if @counts[rest][electrons - 1][orbital] > 0 {
      lowest = @word_below(orbital, electrons - 1, rest, 0)
      return (word & bits.above(orbital)) | bits.only(orbital) | lowest
    }
  }

  none
}

inline fn Ranking.word_below(self, end: Count, electrons: Count, label: Label, rank: Int) -> Word {
  var word: Word = 0, orbital = end
  var electrons_left = electrons, label_left = label, rank_left = rank
  while electrons_left > 0 {
    orbital -= 1
    without = @counts[label_left][electrons_left][orbital]
    if rank_left >= without {
      word |= bits.only(orbital)
      rank_left -= without
      electrons_left -= 1
      label_left ^= @orbitals.label(orbital)
    }
  }

  word
}
