import ./moves { Arrangement }
import ./plain

test "the words of each count and label are numbered in order" (drawn: [Label; 7]) {
  // With just four labels, many words share one.
  labels = drawn.map(label => label & 0b101)
  ranking = Ranking.new(Orbitals.labeled(labels))
  groups = List.filled_by(128, word => Word(word)).group_by(word => {
    (word.count_ones(), plain.label_of(labels, Arrangement { up: word, down: 0 }))
  })

  for (electrons, label), words in groups {
    expect ranking.count(electrons, label) == words.size
    for rank, word in words {
      expect ranking.rank(word) == (label, rank)
      expect ranking.word_at(electrons, label, rank) == word
      expect ranking.next(word) == words.get(rank + 1)
    }
  }
}

test "no word has a label or a count that the orbitals can't give" {
  ranking = Ranking.new(Orbitals.labeled([0, 2, 2]))
  expect ranking.count(1, each(1, 4, 255)) == 0
  expect ranking.count(4, 0) == 0
}

test "half of 64 orbitals has the most words, and they can all be numbered" {
  ranking = Ranking.new(Orbitals.unlabeled(64))
  (count, last) = (1_832_624_140_942_590_534, Word(0xffff_ffff_0000_0000))
  expect ranking.count(32, 0) == count
  expect ranking.rank(last) == (0, count - 1)
  expect ranking.word_at(32, 0, count - 1) == last
  expect ranking.next(last) is none
  expect ranking.word_at(64, 0, 0) == u64.max_value()
}

test "batches have each word once, in order, with the rank of their first" {
  // The second has exactly one full batch, and the last has no words.
  (labels, electrons, label) = match each(0..3) {
    0 => (List.filled(16, Label(0)), 8, 0)
    1 => (List.filled_by(64, orbital => Label(1 << (orbital / 16))), 3, 7)
    else => (List.filled(3, Label(0)), 1, 1)
  }

  ranking = Ranking.new(Orbitals.labeled(labels))
  var expected = List<Word>(), found = List<Word>()
  ranking.each(electrons, Label(label), word => expected.push(word))
  ranking.each_batch(electrons, Label(label), (first, words) => {
    expect first == found.size and not words.is_empty()
    found.extend(words)
  })

  expect found == expected
}
