import ./plain

fn listed(space: Space) -> List<Arrangement> {
  var arrangements = List<Arrangement>()
  space.each((index, arrangement) => {
    expect index == arrangements.size
    arrangements.push(arrangement)
  })

  arrangements
}

test "a space has just the arrangements with its counts and label, in order" {
  labels: [Label; 4] = each([0, 0, 0, 0], [3, 0, 1, 1], [1, 1, 1, 1])
  (up, down, label) = (each(0..=4), each(0..=4), Label(each(0..=4)))
  space = Space.new(Orbitals.labeled(labels), up, down, label)
  var expected = List<Arrangement>()
  for both in 0..256 {
    arrangement = Arrangement { up: u64(both / 16), down: u64(both % 16) }
    has_counts = arrangement.up.count_ones() == up and arrangement.down.count_ones() == down
    if has_counts and plain.label_of(labels, arrangement) == label {
      expected.push(arrangement)
    } else {
      expect space.index_of(arrangement) is none
    }
  }

  expected.sort_by(arrangement => plain.label_of(labels, Arrangement { ..arrangement, down: 0 }))
  expect space.size == expected.size and listed(space) == expected
  expect space.arrangement_at(-1) is none and space.arrangement_at(space.size) is none
  for index, arrangement in expected {
    expect space.index_of(arrangement) == index and space.arrangement_at(index) == arrangement
  }
}

fn words_of(orbital_count: Size, electrons: Size) -> List<Word> {
  List
    .filled_by(1 << orbital_count, word => Word(word))
    .filter(word => word.count_ones() == electrons)
}

// These have index tables, and the second has rows that are longer than `kept_columns`.
test "a large space with labels is listed and indexed in order" {
  (labels, up, down): (List<Label>, Size, Size) = match each(0..2) {
    0 => ([5, 0, 3, 0, 1, 7, 2, 0, 4, 1, 3, 0, 2, 6], 6, 2)
    else => ([0, 1, 1, 0, 1, 0, 0, 0, 1, 1, 0, 1, 0, 0, 1, 0], 15, 7)
  }

  ups = words_of(labels.size, up).group_by(word => label_of_word(labels, word))
  downs = words_of(labels.size, down).group_by(word => label_of_word(labels, word))
  var expected = List<Arrangement>()
  for label in ups.keys().sorted() {
    for up_word in ups[label] {
      for down_word in downs[label ^ 1] {
        expected.push(Arrangement { up: up_word, down: down_word })
      }
    }
  }

  space = Space.new(Orbitals.labeled(labels), up, down, label: 1)
  expect down == 2 or space.blocks.all(block => block.columns > kept_columns)
  expect listed(space) == expected
  for index, arrangement in expected { expect space.index_of(arrangement) == index }
}

fn label_of_word(labels: [Label], word: Word) -> Label {
  plain.label_of(labels, Arrangement { up: word, down: 0 })
}

test "an electron past the last orbital has no index" {
  space = Space.new(Orbitals.unlabeled(4), 1, 1)
  expect space.index_of(Arrangement { up: 16, down: 1 }) is none
  expect space.index_of(Arrangement { up: 1, down: 1 << 63 }) is none
}

test "indexes round trip in a space that's far too large to list" (drawn: u64, up: Count) {
  orbitals = Orbitals.labeled(List.filled_by(64, orbital => Label(orbital * orbital / 3 % 16)))
  space = Space.new(orbitals, up, 1, label: 5)
  spread = Int((drawn *% 0x9e37_79b9_7f4a_7c15).mul_high(u64(space.size)))
  if space.size == 0 { return }
  for index in [0, spread, space.size - 1] {
    arrangement = space.arrangement_at(index) else panic("the index is in range")
    expect space.index_of(arrangement) == index and orbitals.label_of(arrangement) == 5
  }
}

test "all 8 bits of a label count" {
  space = Space.new(Orbitals.labeled([1, 2, 4, 8, 16, 32, 64, 128]), 4, 4, label: 255)
  expect space.size == 70
  expect listed(space).all(arrangement => arrangement.up ^ arrangement.down == 255)
}

test "a row can be longer than the words that are kept for it" {
  space = Space.new(Orbitals.unlabeled(15), 15, 6)
  downs = listed(space).map(arrangement => arrangement.down)
  expect downs.size > kept_columns
  expect downs == words_of(15, 6)
}

test "no orbitals have one arrangement" {
  expect listed(Space.new(Orbitals.unlabeled(0), 0, 0)) == [Arrangement { up: 0, down: 0 }]
}

test "a space that can't be numbered is refused" {
  expect Space.new(Orbitals.unlabeled(3), 4, 0) fails :too_many_electrons
  expect Space.new(Orbitals.unlabeled(64), 0, 65) fails :too_many_electrons
  expect Space.new(Orbitals.unlabeled(64), 32, each(1, 32)) fails :too_many_arrangements
}

data Enough { index: Int }

test "each stops at its closure's first failure" {
  space = Space.new(Orbitals.unlabeled(64), 0, 32)
  expect space.each((index, _) => if index == 9 { fail Enough { index } }) fails Enough { index: 9 }
}

test "a word has the same row whether its electrons or its holes are ranked" (drawn: [Label; 7]) {
  space = Space.new(Orbitals.labeled(drawn.map(label => label & 0b1001)), each(0..=7), 0)
  for word in words_of(7, space.up) { expect space.row_of(word) == space.ranking.rank(word).1 }
}

test "any run of a block's rows has the up words that its arrangements do" {
  space = Space.new(Orbitals.labeled([0, 1, 0, 0, 1]), 2, 1)
  (label, first_row) = (Label(each(0, 1)), each(0..4))
  block = space.blocks[label]
  for count in 0..=block.rows - first_row {
    var visited = List<(Size, Word)>()
    space.each_row(label, first_row, count, (row, word) => visited.push((row, word)))
    expect visited.size == count
    for at, (row, word) in visited {
      expect row == at and word == listed(space)[block.start + (first_row + at) * block.columns].up
    }
  }
}
