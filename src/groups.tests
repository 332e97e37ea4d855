import ./plain

test "the groups have the plain version's colors and sizes" (seed: u32) {
  grid = plain.random_grid(seed)
  found = list(grid.board()).map(group => "{group.gem.letter}{group.cells.count_ones()}")
  expect found.sorted() == grid.group_names().sorted()
}
