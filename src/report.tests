import ./plain { Grid, board_of }
import ./plain_reader

test "other answers are listed, and the puzzle isn't marked as having one" {
  puzzle = Puzzle.longest(board_of(".GBG.... .RRR....")) else panic("it's a puzzle")
  text = describe("Puzzle", puzzle, :plain)
  expect text.starts_with("Puzzle: 1 clear, 0 flips, several answers\n")
  expect text.contains("Trigger: red in column 1\n")
  expect text.contains("Also an answer: red in column 5, 1 clear\n")
}

test "a clear of several colors names them all" {
  board = board_of("RRRRPPPP")
  expect clear_text(board, board.groups()) == "RP, flip"
}

test "the frames are the plain version's" (seed: u32) {
  puzzle = Puzzle.longest(plain.resting_grid(seed).board()) else return
  shown = frames(puzzle)
  expect shown[0].board.without(shown[0].marks.cells) == puzzle.start

  var grid = Grid.of(shown[0].board)
  for frame in shown[1..] {
    var unmarked = copy grid
    for at in grid.vanishing() { unmarked.gems[at] = none }
    expect Grid.of(frame.board) == grid
    expect Grid.of(frame.board.without(frame.marks.cells)) == unmarked
    expect grid.clear() == (frame.caption != "finish")
  }
}

// A trigger that isn't the longest has other answers with more clears than its own.
test "all that's printed is true, whichever drop is the trigger" (seed: u32, choice: u8) {
  start = plain.resting_grid(seed).board()
  puzzles = plain.all_drops().filter_map(drop => Puzzle.of(start, drop))
  if puzzles.is_empty() { return }
  plain_reader.expect_true(describe("Puzzle", puzzles[Int(choice) % puzzles.size], :plain))
}
