import ./space { Space }
import ./symmetry { Orbitals }

fn numbering_of(space: Space) -> Numbering {
  Numbering.new(space.ranking, space.up, space.down, space.blocks, space.size)
}

test "the tables have the arrangements of a large space, and none that's a slip away" {
  orbitals = Orbitals.labeled([0, 3, 0, 1, 2, 2, 0, 0, 1, 3, 0, 2, 1, 0, 3])
  space = Space.new(orbitals, each(6, 13), 5, label: 2)
  numbering = numbering_of(space)
  for index in 0..space.size by space.size / 50 {
    found = space.arrangement_at(index) else panic("the index is in range")
    expect numbering.index_of(found, 2) == index and numbering.index_of(found, 1) is none
    expect numbering.row_of(found.up) == space.ranking.rank(found.up).1
    for orbital in [0, 11, 12, 14, 15, 63] {
      slip = bits.only(orbital)
      expect numbering.index_of(Arrangement { ..found, up: found.up ^ slip }, 2) is none
      expect numbering.index_of(Arrangement { ..found, down: found.down ^ slip }, 2) is none
    }
  }
}

test "there are no tables for many orbitals, or for few arrangements" {
  expect numbering_of(Space.new(Orbitals.unlabeled(each(29, 64)), 4, 4)).ups.is_empty()
  expect numbering_of(Space.new(Orbitals.unlabeled(24), 1, 1)).ups.is_empty()
}
