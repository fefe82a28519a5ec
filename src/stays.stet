// Weights that count only where some electrons are there to stay.
import ./bits { Word }

pub data Stay { orbitals: Word, weight: F64 }

pub data Stays { items: List<Stay> = [] }

// Adds up the weights whose orbitals are all occupied.
pub inline fn Stays.total(self, word: Word) -> F64 {
  var total = 0.0
  for stay in @items {
    total += if stay.orbitals & ~word == 0 { stay.weight } else { 0.0 }
  }

  total
}
