import ./plain { Grid }

fn reds(cells: Cells) -> Board { Board {}.with_gems(:red, cells) }

test "four touching gems are a group, and three aren't" {
  expect reds(0b1111).groups() == 0b1111
  expect reds(0x0103_01).groups() == 0x0103_01
  expect reds(0b0111).groups() == 0
  expect reds(0b0111).with_gems(:green, 0b1000).groups() == 0
}

test "a group doesn't join across a corner or an edge" {
  expect reds(0x0c03).groups() == 0
  expect reds(0x03c0).groups() == 0
  expect reds(0x0101_0000_0000_0101).groups() == 0
}

test "a purple clear reverses gravity, and keeps the order on the screen" {
  board = Board {}.with_gems(:purple, 0b1111).with_gems(:red, 1 << 4).with_gems(:blue, 1 << 5)
  finish = Board { gravity: :up }.with_gems(:blue, 0b01).with_gems(:red, 0b10)
  expect board.cascade() == Cascade { clears: 1, flips: 1, finish }
}

test "groups that vanish together are one clear, with at most one reversal" {
  board = reds(0x0f00).with_gems(:purple, 0x0f_000f)
  expect board.cascade() == Cascade { clears: 1, flips: 1, finish: Board { gravity: :up } }
}

test "a full column takes no drop" {
  expect reds(0xff).dropped(Drop { gem: :blue, column: 0 }) is none
  expect reds(0x7f).dropped(Drop { gem: :red, column: 0 }) == reds(0xff)
}

test "a clear agrees with the plain version" (seed: u32) {
  var grid = plain.random_grid(seed)
  board = grid.board()
  expect board.is_at_rest() == grid.is_at_rest()
  expect board.groups().count_ones() == grid.vanishing().size
  if grid.clear() { expect board.cleared(board.groups()) == grid.board() }
}

test "a drop agrees with the plain version" (seed: u32, drop: Drop) {
  grid = plain.resting_grid(seed)
  expect grid.board().is_at_rest()
  expect grid.board().play(drop).map(it => (it.clears, it.flips, Grid.of(it.finish)))
    == grid.play(drop).map(it => (it.clears, it.flips, it.finish))
}

// Every shape of four fits in this window, one way round or the other.
test "every pattern in a 3 by 4 corner has the plain version's groups" {
  set_time_limit(120s)

  (width, height) = each((3, 4), (4, 3))
  (left, top) = each((0, 0), (8 - width, 8 - height))
  for pattern in 0..1 << 12 {
    var grid = Grid { gems: List.filled(64, none), gravity: :down }
    for i in 0..12 {
      if (pattern >> i) & 1 == 1 {
        grid.gems[8 * (top + i / width) + left + i % width] = Gem.blue
      }
    }

    board = grid.board()
    for at in grid.vanishing() { grid.gems[at] = none }
    expect board.without(board.groups()) == grid.board()
  }
}
