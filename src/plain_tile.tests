// A made-up tile of any size, and what it does to a block, worked out a number at a time.
import random
import ./samples { scrambled_vector }
import ./tiles { Member }

// Its block has one more row, which isn't in the tile.
pub data PlainTile { rows: Size, members: List<PlainMember>, table: List<F64> }

pub data PlainMember { row: Size, slot: Size, electrons_passed: Size }

pub fn PlainTile.new(size: Size) -> PlainTile {
  var rng = random.new(size)
  var rows = List.filled_by(size + 1, row => row), slots = List.filled_by(size, slot => slot)
  rng.shuffle(edit rows)
  rng.shuffle(edit slots)
  members = List.filled_by(size, at => {
    PlainMember { row: rows[at], slot: slots[at], electrons_passed: rng.below(4) }
  })

  PlainTile { rows: size + 1, members, table: scrambled_vector(size * size) }
}

pub fn PlainTile.packed(self) -> List<Member> {
  @members.map(member => Member.new(member.row, u16(member.slot), member.electrons_passed))
}

pub fn PlainTile.applied(self, block: [F64]) -> List<F64> {
  columns = block.size / @rows
  var output = List.filled(block.size, 0.0)
  for source in @members {
    for target in @members {
      sign = if (source.electrons_passed + target.electrons_passed) % 2 == 0 { 1.0 } else { -1.0 }
      weight = sign * @table[source.slot * @members.size + target.slot]
      for column in 0..columns {
        output[target.row * columns + column] += weight * block[source.row * columns + column]
      }
    }
  }

  output
}
