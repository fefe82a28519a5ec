import ./column_hops { max_cores, max_sums }
import ./plain_operator { plain_applied }
import ./samples { scrambled_vector, scrambled_weight }

// The labels give each size its own orbitals. In block 2, the up electron is in one of those with
// label 2, each of which makes a layer. One down electron hops among those with label 0, and the
// other is its core.
test "the kernel for each size of tile is reached, and gives the plain version's result" {
  (targets, cores) = (each(1..=max_targets), each(1..=max_cores))
  layers = each(1..=max_layers + 1)
  labels =
    List.filled(targets, Label(0)) + List.filled(cores, Label(1)) + List.filled(layers, Label(2))
  space = Space.new(Orbitals.labeled(labels), 1, 2, label: 3)

  // No weight is 0, or its layer might be skipped.
  mixed = MixedSpin.new(space, (row, column) => {
    scrambled_weight(:double(row, Hop { ..column, spin: :down }), 1) + 0.5
  })

  change = mixed.changes[0]
  expect change.change == 0 and space.blocks[2].rows == layers
  expect (targets * cores <= max_sums) == change.columns[2].runs.any(run => {
    run.shape == Shape { targets: u8(targets), sources: u8(targets), cores: u8(cores) }
  })

  input = scrambled_vector(space.size)
  var output = List.filled(space.size, 0.0)
  for label, block in space.blocks {
    if block.is_empty() { continue }
    mixed.add(space, Label(label), 0, input, edit output[block.start..block.end()])
  }

  expect output == plain_applied(space, input, true, move => {
    is_mixed = move is :double(first, second) and first.spin != second.spin
    if is_mixed { scrambled_weight(move, 1) + 0.5 } else { 0.0 }
  })
}
