import ./plain_search

// Slides some cells into the first column, and onto the floor.
fn in_corner(cells: Cells) -> Cells {
  var moved = cells
  while moved & 0xff == 0 { moved >>= side }
  while moved & columns.floor == 0 { moved >>= 1 }
  moved
}

test "the shape of every group of four is listed once, and nothing else is" {
  expect shape_cells.map(cells => u64(cells)).sorted()
    == Set.of(plain_search.placements.map(it => in_corner(it.cells))).keys().sorted()
}
