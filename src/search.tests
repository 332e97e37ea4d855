import ./plain { Grid }
import ./plain_search

test "every board found clears as often as was asked, and ends empty" (clears: Clears, salt: u64) {
  found = search(Goal { clears }, 2, salt)
  expect found.boards.size <= 2
  for board in found.boards {
    expect droppable(board, board.groups()) != 0
    var grid = Grid.of(board)
    for _ in 0..clears { expect grid.clear() }
    expect grid.gems.all(gem => gem is none)
  }
}

test "a dozen clears are found, with no board twice, and the salt decides which" {
  goal = Goal { clears: 12 }
  boards = search(goal, 20, 1).boards
  expect not boards.is_empty() and Set.of(boards).size == boards.size
  expect search(goal, 20, 1).boards == boards
  expect search(goal, 20, 2).boards != boards
}

test "only a gem with nothing on it can be the player's" {
  board = plain.board_of("G....... RR...... RR......")
  expect droppable(board, board.groups()) == columns.cell(1, 1)
}

type Few = Int where 1 <= it <= 5

test "a search finds the plain version's boards, in its order" (
  clears: Few,
  flips: Few?,
  finish_seed: u32?,
  beam_width: Few,
  salt: u64,
) {
  finish = finish_seed.map(seed => plain.resting_grid(seed).board()) else Board {}
  goal = Goal { clears, flips: flips.map(n => n - 1), finish }

  // With less noise, more costs tie.
  noise = Noise { salt, mask: each(0xff_ffff, 0xf0_0000, 0) }
  expect search_with(goal, beam_width, noise) == plain_search.beam_search(goal, beam_width, noise)
}
