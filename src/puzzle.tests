import ./plain { board_of }

const red_in_first = Drop { gem: :red, column: 0 }

test "a board that would clear or fall by itself is no puzzle" {
  expect Puzzle.of(board_of(each("RRRR....", ".RRR...G ........")), red_in_first) is none
}

test "a drop that clears nothing, or has no room, is no trigger" {
  expect Puzzle.of(board_of(".GGG...."), red_in_first) is none
  full = board_of("R....... R....... R....... G....... B....... G....... B....... G.......")
  expect Puzzle.of(full, red_in_first) is none
  expect Puzzle.longest(each(full, Board {})) is none
}

test "a second way to finish the same group is a second answer" {
  puzzle = Puzzle.of(board_of(".GBG.... .RRR...."), red_in_first) else panic("it's a puzzle")
  expect not puzzle.has_one_answer()
  expect puzzle.other_answers() == [Trial { drop: Drop { gem: :red, column: 4 }, clears: 1 }]
}

test "a shorter cascade is a decoy, and a longer one is another answer" {
  start = board_of(".G...... .RG....B .RGY..YB YRGY..YB")
  short = Puzzle.of(start, Drop { gem: :blue, column: 7 }) else panic("it's a puzzle")
  long = Puzzle.longest(start) else panic("it's a puzzle")
  expect long.trigger == red_in_first and long.cascade.clears == 2
  expect long.has_one_answer() and long.decoy_count() == 4  // Green in 3 or 4, blue in 7 or 8.
  expect not short.has_one_answer() and short.other_answers().any(it => it.drop == red_in_first)
}

test "what a puzzle says agrees with the plain version" (seed: u32) {
  grid = plain.resting_grid(seed)
  clears = plain.all_drops().filter_map(drop => grid.play(drop)?.clears)
  most = clears.max() else 0
  puzzle = Puzzle.longest(grid.board()) else {
    expect most == 0
    return
  }

  expect puzzle.cascade.clears == most and grid.play(puzzle.trigger)?.clears == most
  expect puzzle.others.size == clears.size - 1
  expect puzzle.has_one_answer() == (clears.count(n => n == most) == 1)
  expect puzzle.decoy_count() == clears.count(n => 0 < n < most)
}

test "of two drops that tie in one column, the trigger is the color that's listed first" {
  puzzle =
    Puzzle.longest(board_of(".GGG.... BRYR.... BYRY.... BRYR....")) else panic("it's a puzzle")
  expect puzzle.trigger == Drop { gem: :green, column: 0 }
  expect puzzle.other_answers()[0] == Trial { drop: Drop { gem: :blue, column: 0 }, clears: 1 }
}

test "a board that isn't at rest has no longest cascade" {
  expect Puzzle.longest(board_of(each("RRRR....", ".RRR.... ........"))) is none
}
