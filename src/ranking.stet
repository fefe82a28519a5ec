// Numbers the words of one spin. A word's rank is how many smaller words have the same number of
// electrons and the same label. Ranks come from a small table of counts, and no word is stored.
import ./bits { Count, Orbital, Word, max_orbitals }
import ./symmetry { Label, Orbitals }

part proofs/ranking

// `each_batch` lists this many words at a time.
pub const batch_size = 4096

// `counts[label][electrons][end]` is how many such words fit in the orbitals below `end`. With just
// one label, that's Pascal's triangle.
pub type Ranking { pub readonly orbitals: Orbitals, counts: List<Triangle> }
  claim is_filled(@orbitals, @counts, @orbitals.size)

type Triangle = [[Int; max_orbitals + 1]; max_orbitals + 1]

pub fn Ranking.new(orbitals: Orbitals) -> Ranking {
  claim identical(result.orbitals, orbitals)

  var counts =
    List<Triangle>.filled(orbitals.label_limit(), [[0; max_orbitals + 1]; max_orbitals + 1])
  counts[0][0][0] = 1
  for top in 0..orbitals.size {
    for label in 0..counts.size {
      invariant every done in 0..label {
        is_counted(orbitals, counts, done, max_orbitals + 1, top + 1)
      }

      rest = Label(label) ^ orbitals.label(top)
      for electrons in 0..max_orbitals + 1 {
        invariant is_filled(orbitals, counts, top)
        invariant is_counted(orbitals, counts, label, electrons, top + 1)

        with_top = if electrons == 0 { 0 } else { counts[rest][electrons - 1][top] }
        counts[label][electrons][top + 1] = counts[label][electrons][top] + with_top
      }
    }
  }

  Ranking { orbitals, counts }
}

// How many words have this many electrons and this label.
pub inline fn Ranking.count(self, electrons: Count, label: Label) -> Int {
  claim result == ways(@orbitals, @orbitals.size, electrons, label) by {
    labels_stay_below_the_limit(@orbitals, @counts.size, @orbitals.size, electrons, label)
  }

  if label < @counts.size { @counts[label][electrons][@orbitals.size] } else { 0 }
}

// How many words have this many electrons, with any label.
pub fn Ranking.total(self, electrons: Count) -> Int {
  @counts.sum(triangle => triangle[electrons][@orbitals.size])
}

// Returns a word's label and its rank.
pub inline fn Ranking.rank(self, word: Word) -> (Label, Int) {
  require word & bits.below(@orbitals.size) == word
  claim result.0 == @orbitals.label_below(word, 64)
  claim result.1 == rank_below(@orbitals, word, 64)

  var rank = 0, electrons = 0, label: Label = 0, remaining = word
  spec var done = 0
  while remaining != 0 {
    // The orbitals below `done` have been counted, and `remaining` has the rest.
    invariant 0 <= done <= 64 and remaining == word & ~bits.below(done)
    invariant rank == rank_below(@orbitals, word, done) and label < @counts.size

    orbital = remaining.trailing_zeros()
    proof the_lowest_is_next(word, done, remaining, orbital)
    proof holes_add_nothing(@orbitals, word, done, orbital)
    spec done = orbital + 1
    proof unranking_undoes_ranking_below(@orbitals, word, done)
    proof xor_stays_on_its_side(@orbitals, @counts.size, label, orbital)
    remaining &= remaining - 1
    electrons += 1
    label ^= @orbitals.label(orbital)
    prove done <= @orbitals.size
    prove electrons == ones_below(word, done) and label == @orbitals.label_below(word, done)
    prove rank_below(@orbitals, word, done) < @counts[label][electrons][done]

    // These are the words that agree with this one above the orbital, and leave it empty.
    rank += @counts[label][electrons][orbital]
  }

  proof holes_add_nothing(@orbitals, word, done, 64)
  (label, rank)
}

// Returns the label of a word whose top is `top`, and what that adds to its rank. Below the top it
// has this many electrons, with this label.
pub fn Ranking.rank_above(self, top: Word, electrons: Count, label: Label) -> (Label, Int) {
  require top & bits.below(@orbitals.size) == top
  claim result.0 == label ^ @orbitals.label_below(top, @orbitals.size)
  claim result.1 == rank_added(@orbitals, top, electrons, label, @orbitals.size)

  var rank = 0, top_electrons = 0, top_label: Label = 0
  for orbital in 0..@orbitals.size {
    invariant top_electrons == ones_below(top, orbital)
    invariant top_label == @orbitals.label_below(top, orbital)
    invariant rank == rank_added(@orbitals, top, electrons, label, orbital)

    if bits.has(top, orbital) {
      top_electrons += 1
      top_label ^= @orbitals.label(orbital)
      rank += @counts[label ^ top_label][electrons + top_electrons][orbital]
    }
  }

  (label ^ top_label, rank)
}

pub inline fn Ranking.word_at(self, electrons: Count, label: Label, rank: Int) -> Word {
  require 0 <= rank < @count(electrons, label)
  claim has_rank(@orbitals, result, electrons, label, rank) by {
    ranking_undoes_unranking(@orbitals, electrons, label, rank)
  }

  @word_below(@orbitals.size, electrons, label, rank)
}

// Visits the words that have this many electrons and this label, in order.
pub inline fn Ranking.each<E>(self, electrons: Count, label: Label, visit: fn(Word) fails E)
    fails E {
  if @count(electrons, label) == 0 { return }
  var word = @word_at(electrons, label, 0)
  loop {
    visit(word)
    word = @next(word) else break
  }
}

// Like `each`, but visits many words at once, along with the rank of the first.
pub inline fn Ranking.each_batch(self, electrons: Count, label: Label, visit: fn(Size, [Word])) {
  var words = [Word(0); batch_size], first = 0, count = 0
  total = @count(electrons, label)
  @each(electrons, label, word => {
    words[count] = word
    count += 1
    if count == batch_size or first + count == total {
      visit(first, words[..count])
      (first, count) = (first + count, 0)
    }
  })
}

// Returns the word of the next rank, or none after the last. It skips words that are the same in
// all the orbitals from `changing_from` up.
pub inline fn Ranking.next(self, word: Word, changing_from: Count = 0) -> Word? {
  claim if changing_from == 0 and fits(word, @orbitals.size) {
    (electrons, label) = (word.count_ones(), @orbitals.label_below(word, 64))
    rank = rank_below(@orbitals, word, 64)
    if result is some(next) {
      has_rank(@orbitals, next, electrons, label, rank + 1)
    } else {
      rank + 1 == ways(@orbitals, @orbitals.size, electrons, label)
    }
  }

  // Finds the lowest hole that an electron from below can fill, and packs the others under it.
  var electrons = 0, label: Label = 0
  proof an_empty_start_is_last(@orbitals, word, word.trailing_zeros())
  for orbital in word.trailing_zeros()..@orbitals.size {
    invariant electrons == ones_below(word, orbital)
      and label == @orbitals.label_below(word, orbital)
    invariant changing_from > 0 or is_last_below(@orbitals, word, orbital)
    invariant label < @counts.size

    proof xor_stays_on_its_side(@orbitals, @counts.size, label, orbital)
    proof xor_undoes_itself(label, @orbitals.label(orbital))
    rest = label ^ @orbitals.label(orbital)
    if bits.has(word, orbital) {
      electrons += 1
      label = rest
    } else if orbital >= changing_from and @counts[rest][electrons - 1][orbital] > 0 {
      lowest = @word_below(orbital, electrons - 1, rest, 0)
      next = (word & bits.above(orbital)) | bits.only(orbital) | lowest
      proof if changing_from == 0 and fits(word, @orbitals.size) {
        filling_a_hole_adds_one(@orbitals, word, orbital, lowest, next)
      }

      return next
    }
  }

  proof if fits(word, @orbitals.size) {
    if word == 0 { an_empty_start_is_last(@orbitals, word, @orbitals.size) }
    holes_add_nothing(@orbitals, word, @orbitals.size, 64)
    all_ones_are_counted(word)
  }

  none
}

inline fn Ranking.word_below(self, end: Count, electrons: Count, label: Label, rank: Int) -> Word {
  require end <= @orbitals.size, label < @counts.size, 0 <= rank < @counts[label][electrons][end]
  claim result == unranked(@orbitals, end, electrons, label, rank)

  var word: Word = 0, orbital = end
  var electrons_left = electrons, label_left = label, rank_left = rank
  while electrons_left > 0 {
    invariant 0 <= rank_left < ways(@orbitals, orbital, electrons_left, label_left)
    invariant word | unranked(@orbitals, orbital, electrons_left, label_left, rank_left)
      == unranked(@orbitals, end, electrons, label, rank)

    orbital -= 1
    proof xor_stays_on_its_side(@orbitals, @counts.size, label_left, orbital)
    without = @counts[label_left][electrons_left][orbital]
    if rank_left >= without {
      rank_left -= without
      electrons_left -= 1
      label_left ^= @orbitals.label(orbital)
      spec lower = unranked(@orbitals, orbital, electrons_left, label_left, rank_left)
      proof or_regroups(word, bits.only(orbital), lower)
      word |= bits.only(orbital)
    }
  }

  word
}
