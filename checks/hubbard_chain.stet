// Checks a known answer on a large space: a half-filled chain of 14 orbitals, whose electrons hop
// between neighbors and repel one another.
import electrons { Move, Operator, Orbitals, Space }

fn main() {
  space = Space.new(Orbitals.unlabeled(14), up: 7, down: 7)
  var output = List.filled(space.size, F64.nan())
  Operator.with_stays(space, weight_of).apply(List.filled(space.size, 1.0), edit output)
  Console.print("the first of {output.size} items is {output[0]}, and their sum is {output.sum()}")
  if (output.size, output[0], output.sum()) != (11_778_624, 50.0, 147_232_800.0) {
    panic("that's wrong")
  }
}

fn weight_of(move: Move) -> F64 {
  match move {
    :single(hop) if (hop.from - hop.to).abs() == 1 => -1.0
    :double(a, b) if a.is_stay() and b.is_stay() => match (a.from - b.from).abs() {
      0 => 4.0
      1 => 1.0
      else => 0.0
    }
    else => 0.0
  }
}
