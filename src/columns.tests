// Extracts the bits of each column one at a time.
fn plain_extract(plane: Cells, kept: Cells) -> Cells {
  var packed: Cells = 0
  for column in 0..side {
    levels = List.filled_by(side, level => level).filter(level => kept & cell(column, level) != 0)
    for to, from in levels {
      if plane & cell(column, from) != 0 { packed |= cell(column, to) }
    }
  }

  packed
}

test "each gem falls by the number of gaps below it" {
  expect Fall.of(0b1010_0100).extract(0b1000_0100) == 0b101
  expect Fall.of(ceiling).extract(ceiling) == floor
}

test "every pattern of gaps in a column, between neighbors with other patterns" {
  for pattern in 0..256 {
    kept = (u64(pattern) * floor) ^ 0x00ff_0055_00aa_000f
    for level in 0..side {
      plane = kept & (floor << level)
      expect Fall.of(kept).extract(plane) == plain_extract(plane, kept)
    }
  }
}

test "extraction agrees with the plain version" (plane: u64, kept: u64) {
  expect Fall.of(kept).extract(plane & kept) == plain_extract(plane, kept)
  expect is_packed(kept) == (plain_extract(kept, kept) == kept)
}

test "turning over keeps a cell in its column" (column: Column, level: Level) {
  expect upside_down(cell(column, level)) == cell(column, side - 1 - level)
}

test "deposit undoes extraction" (plane: u64, kept: u64) {
  fall = Fall.of(kept)
  expect fall.deposit(fall.extract(plane & kept)) == plane & kept
}

test "each cell is visited once, from the lowest bit" (cells: u64) {
  var visited = List<Cells>()
  each_cell(cells, one => visited.push(one))
  expect visited == List.filled_by(64, bit => u64(1) << bit).filter(one => cells & one != 0)
}
