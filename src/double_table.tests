fn couples_of(kind: Kind, orbital_count: Count) -> List<Couple> {
  var couples = List<Couple>()
  kind.each_couple(orbital_count, couple => couples.push(couple))
  couples
}

test "each double that makes the change has a place of its own, and there are no others" (
  drawn: [Label; 5],
  drawn_change: Label,
  kind: Kind,
) {
  (labels, change) = (drawn.map(label => label & 0b1001), drawn_change & 0b1001)
  var table = DoubleTable.new(Orbitals.labeled(labels), kind, change)
  var kept = Set<(Couple, Couple)>()
  for line in couples_of(kind, 5) {
    for slot in couples_of(kind, 5) {
      if labels[line.first] ^ labels[line.second] ^ labels[slot.first] ^ labels[slot.second]
          == change {
        table.sheets[line.first][table.layout.place_of(line, slot)] += 1.0
        kept.add((line, slot))
      }
    }
  }

  expect table.sheets.all(sheet => sheet.all(item => item == 1.0))
  for line in couples_of(kind, 6) {
    for slot in couples_of(kind, 6) {
      expect table.get(line, slot) == F64(Int(kept.has((line, slot))))
      expect DoubleTable.empty().get(line, slot) == 0.0
    }
  }
}
