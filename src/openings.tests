import ./plain
import ./plain_search
import ./search

test "the live drops are those that clear something in the plain version" (
  seed: u32,
  lane: rows.Lane,
) {
  grid = plain.resting_grid(seed)
  var starts = Boards {}
  starts.set(lane, grid.board())
  expect count_live_drops(starts)[lane]
    == plain.all_drops().count(drop => grid.play(drop) is some(it) and it.clears > 0)
}

test "each pick is the plain version's, until none is left" (clears: goals.Clears, salt: u64) {
  goal = Goal { clears }
  boards = search.find(goal, 8, salt).boards
  var used = Set<Board>()
  loop {
    best = best_puzzle(boards, goal, used)
    expect best == plain_search.best_puzzle(boards, goal, used)
    used.add((best else break).start)
  }
}
