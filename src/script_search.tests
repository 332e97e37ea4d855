import ./plain { Grid }
import ./plain_rewind

// Returns every board that follows a script, by undoing each step in every way.
fn plain_boards(text: Str, goal: Goal) -> Set<Board> {
  var boards: List<Board> = [goal.finish]
  for step in text.split(',').list().reversed() {
    boards = boards.flat_map(board => plain_rewind.earlier(board, step).keys())
  }

  Set.of(boards.filter(board => {
    goals.triggers(board, board.groups()) != 0
      and (goal.flips is none or goal.flips == board.cascade().flips)
  }))
}

test "where there's little room, a search finds every board" (seed: u32, flips: u8?) {
  text = each("X6", "X,X", "Y,P5", "X5,R")
  written = script.read(text)
  finish = plain_rewind.crowded_board(seed, 3)
  goal = Goal { clears: written.steps.size, flips: flips.map(n => Int(n % 3)), finish }
  found = find(written, goal, 100_000, seed).boards
  expect Set.of(found) == plain_boards(text, goal) and Set.of(found).size == found.size
}

test "a beam is filled by the parents that have children, and is never overfilled" (seed: u32) {
  goal = Goal { clears: 2, finish: plain_rewind.crowded_board(seed, 3) }
  parents = plain_rewind.earlier(goal.finish, "G").size
  count = plain_boards("X,G", goal).size
  if count <= parents { return }
  expect find(script.read("X,G"), goal, count - 1, seed).boards.size == count - 1
}

test "flips are counted whether they come from P or X, and the last X isn't purple" {
  (text, flips) = ("X,G,P,X,B,X+R,X", each(none, 1, 2, 3, 4))
  found = find(script.read(text), Goal { clears: 7, flips }, 50, 1).boards
  expect not found.is_empty()
  for board in found {
    expect Grid.of(board).follows(text) and not Grid.of(board).follows("X,G,P,X,B,X+R,P")
    expect flips is none or flips == board.cascade().flips
  }
}
