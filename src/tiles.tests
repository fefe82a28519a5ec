import ./plain_tile { PlainTile }
import ./samples { scrambled_vector }

test "a tile of each height adds to the first vectors of a panel, and leaves the others alone" {
  (size, depth) = (each(1..=3 * max_height), each(1..=max_depth))
  tile = PlainTile.new(size)
  (members, panel) = (tile.packed(), scrambled_vector(tile.rows * panel_width))
  var sums = List.filled(panel.size, 7.0)
  match depth {
    1 => add_in_panel<1>(tile.table, u16(size), members, members, panel, edit sums)
    2 => add_in_panel<2>(tile.table, u16(size), members, members, panel, edit sums)
    3 => add_in_panel<3>(tile.table, u16(size), members, members, panel, edit sums)
    else => panic("a new depth needs a case here")
  }

  for at, added in tile.applied(panel) {
    expect sums[at] == if at % panel_width < depth * lanes { 7.0 + added } else { 7.0 }
  }
}
