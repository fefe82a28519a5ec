import ./moves { Arrangement }
import ./plain

test "the words of each count and label are numbered in order" (drawn: [Label; 7]) {
  // With just four labels, many words share one.
  labels = drawn.map(label => label & 0b101)
  ranking = Ranking.new(Orbitals.labeled(labels))
  groups = List.filled_by(128, word => Word(word)).group_by(word => {
    (word.count_ones(), plain.label_of(labels, Arrangement { up: word, down: 0 }))
  })

  for (electrons, label), words in groups {
    expect ranking.count(electrons, label) == words.size
    for rank, word in words {
      expect ranking.rank(word) == (label, rank)
      expect ranking.word_at(electrons, label, rank) == word
      expect ranking.next(word) == words.get(rank + 1)
    }
  }
}

test "no word has a label or a count that the orbitals can't give" {
  ranking = Ranking.new(Orbitals.labeled([0, 2, 2]))
  expect ranking.count(1, each(1, 4, 255)) == 0
  expect ranking.count(4, 0) == 0
}

test "half of 64 orbitals has the most words, and they can all be numbered" {
  ranking = Ranking.new(Orbitals.unlabeled(64))
  (count, last) = (1_832_624_140_942_590_534, Word(0xffff_ffff_0000_0000))
  expect ranking.count(32, 0) == count
  expect ranking.rank(last) == (0, count - 1)
  expect ranking.word_at(32, 0, count - 1) == last
  expect ranking.next(last) is none
  expect ranking.word_at(64, 0, 0) == u64.max_value()
}
