// Weights that count only in the words that have certain orbitals occupied.
import ./bits { Word }

pub data ConditionalWeight { occupied: Word, weight: F64 }

pub data ConditionalWeights { items: List<ConditionalWeight> = [] }

// Adds up the weights that count in a word.
pub inline fn ConditionalWeights.total(self, word: Word) -> F64 {
  var total = 0.0
  for item in @items {
    total += if item.occupied & ~word == 0 { item.weight } else { 0.0 }
  }

  total
}
