// What the operator's tests share: ways to run each of its methods, and to judge their outputs.
import ./kernels { Methods }
import ./moves { Move }
import ./operator { Operator }
import ./plain_operator { each_plain_term, plain_applied }
import ./samples { space_of }
import ./space { Space }
import ./symmetry { Label }

pub fn applied(operator: Operator, input: [F64]) -> List<F64> {
  var output = List.filled(input.size, 0.0 / 0.0)  // None of this may be left, or added to.
  operator.apply(input, edit output)
  output
}

// Each choice of methods that can work on a space.
pub fn all_methods(space: Space) -> List<Methods> {
  var all = List<Methods>()
  for swaps_spins in [false, true] {
    for listing_limit in [0, Int.max_value()] {
      for is_tall in [false, true] {
        for limit in [0, Int.max_value()] {
          all.push(Methods { swaps_spins, listing_limit, is_tall, sparse_limits: [limit, limit] })
        }
      }
    }
  }

  all.filter(methods => not methods.is_tall or (space.up > 0 and space.down > 0))
}

// Each spin is empty, has one electron, is about half full, has two holes or one, or is full.
pub fn any_filling(labels: [Label; 7]) -> Space {
  (ups, downs) = (each(0, 1, 3, 5, 6, 7), each(0, 1, 2, 5, 6, 7))
  space_of(labels, (u64(1) << ups) - 1, (u64(1) << downs) - 1)
}

pub fn expect_plain_result(space: Space, input: [F64], weight: fn(Move) -> F64) {
  expect applied(Operator.new(space, weight), input) == plain_applied(space, input, false, weight)
  expect applied(Operator.with_stays(space, weight), input)
    == plain_applied(space, input, true, weight)
}

pub fn expect_plain_result_by_all_methods(space: Space, input: [F64], weight: fn(Move) -> F64) {
  expected = plain_applied(space, input, true, weight)
  for methods in all_methods(space) {
    expect applied(Operator.using(methods, space, weight), input) == expected
  }
}

pub fn expect_close(output: [F64], expected: [F64]) {
  for at, item in output {
    expect (item - expected[at]).abs() <= 4.0 * F64.epsilon() * expected[at].abs()
  }
}

// What the plain version adds up for one item of the output.
data PlainItem { sum: F64 = 0.0, term_sizes: F64 = 0.0, weight_sizes: F64 = 0.0 }

fn PlainItem.may_overflow(self) -> Bool { not max(@term_sizes, @weight_sizes).is_finite() }

// The plain version's items, beside each method's output.
pub type Comparison { items: List<PlainItem>, outputs: List<List<F64>> }

pub fn Comparison.new(space: Space, input: [F64], weight: fn(Move) -> F64) -> Comparison {
  var items = List.filled(space.size, PlainItem {})
  each_plain_term(space, input, true, weight, (target, term) => {
    items[target].sum += term
    items[target].term_sizes += term.abs()
  })

  each_plain_term(space, List.filled(space.size, 1.0), true, weight, (target, term) => {
    items[target].weight_sizes += term.abs()
  })

  outputs =
    all_methods(space).map(methods => applied(Operator.using(methods, space, weight), input))
  Comparison { items, outputs }
}

// Unless it may overflow, each item may be off by a little of the terms that were added up for it,
// and by nothing else.
pub fn Comparison.expect_within_rounding(self) {
  for output in @outputs {
    for at, item in @items {
      if item.may_overflow() { continue }
      expect (output[at] - item.sum).abs() <= 16.0 * F64.epsilon() * item.term_sizes
    }
  }
}

pub fn Comparison.count_that_may_overflow(self) -> Size {
  @items.count(item => item.may_overflow())
}
