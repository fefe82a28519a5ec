test "the words of each count come in order" {
  (end, count) = each((0, 0), (5, 0), (5, 2), (6, 6))
  var words = List<Word>()
  each_word(end, count, word => words.push(word))
  expect words
    == List.filled_by(1 << end, word => Word(word)).filter(word => word.count_ones() == count)
}

test "words reach the top orbital" {
  var words = List<Word>()
  each_word(64, each(1, 63), word => words.push(word))
  expect words.size == 64 and words.is_sorted()
}
