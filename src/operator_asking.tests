// An operator asks for a weight at most once, in one form, and only if its move keeps the label.
import ./moves { Move }
import ./operator { Operator }
import ./operator_helpers { all_methods, any_filling }
import ./plain
import ./space { Space }
import ./symmetry { Label, Orbitals }

// The one form in which the notes say that a move is weighed.
fn is_in_standard_form(move: Move) -> Bool {
  :double(a, b) = move else return true
  if a.spin != b.spin { return a.spin is :up }
  shares_a_slot = a.to == b.to or a.to == b.from or a.from == b.to
  a.from < b.from and not shares_a_slot and (a.to < b.to or a.from == a.to or b.from == b.to)
}

fn expect_fair_questions(labels: [Label], asked: [Move]) {
  expect Set.of(asked).size == asked.size
  for move in asked {
    var change: Label = 0
    for hop in plain.hops_of(move) { change ^= labels[hop.from] ^ labels[hop.to] }
    expect change == 0 and is_in_standard_form(move)
  }
}

test "a weight is asked for once, and only if its move keeps the label" {
  labels: [Label; 5] = [0, 1, 2, 3, 1]
  var asked = List<Move>()
  _ = Operator.with_stays(Space.new(Orbitals.labeled(labels), 3, 2), move => {
    asked.push(move)
    1.0
  })

  expect_fair_questions(labels, asked)
}

test "every method asks for a weight at most once, and never if its move changes the label" {
  labels: [Label; 7] = each([0, 0, 0, 0, 0, 0, 0], [0, 1, 2, 0, 1, 0, 5], [3, 3, 16, 3, 3, 3, 3])
  (space, answer) = (any_filling(labels), each(1.0, 0.0))
  for methods in all_methods(space) {
    var asked = List<Move>()
    _ = Operator.using(methods, space, move => {
      asked.push(move)
      answer
    })

    expect asked.is_empty() == (space.up + space.down == 0)
    expect_fair_questions(labels, asked)
  }
}

test "a large space's operator asks in the same way, and about stays only if it's told to" {
  (orbital_count, ups, downs) = each((19, 9, 1), (19, 1, 9), (24, 22, 2), (24, 1, 21))
  labels = List.filled_by(orbital_count, orbital => Label(orbital % 3))
  space = Space.new(Orbitals.labeled(labels), ups, downs)
  var asked = List<Move>(), asked_with_stays = List<Move>()
  _ = Operator.new(space, move => {
    asked.push(move)
    1.0
  })

  _ = Operator.with_stays(space, move => {
    asked_with_stays.push(move)
    1.0
  })

  expect_fair_questions(labels, asked_with_stays)
  moving = asked_with_stays.filter(move => plain.hops_of(move).all(hop => hop.from != hop.to))
  expect asked.size == moving.size and Set.of(asked) == Set.of(moving)
}
