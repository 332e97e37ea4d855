import random
import ./board { Board }
import ./goals
import ./plain { Grid }
import ./plain_search

const all_wanted = Terms {
  noise: Noise { salt: 1 },
  limit: costs.no_limit,
  must_be_droppable: false,
}

// Returns the wanted boards, and checks their costs. The other lanes are barred.
fn earlier_boards(
  later: Board,
  reverses: Bool,
  terms: Terms = all_wanted,
  lane: rows.Lane = 0,
) -> List<Board> {
  var undoer = Undoer.new(), boards = Boards {}, surcharges = [barred; lane_count]
  boards.set(lane, later)
  surcharges[lane] = 0
  none_wanted = [barred; lane_count]
  (straight, reversing) = if reverses {
    (none_wanted, surcharges)
  } else {
    (surcharges, none_wanted)
  }

  _ = undoer.undo(boards, straight, reversing, terms)

  gravity = if reverses { later.gravity.reversed() } else { later.gravity }
  undoer.candidates.map(found => {
    board = Board { ..undoer.boards_of([found; lane_count]).get(0), gravity }
    expect candidate.cost_of(found) == plain_search.board_cost(board, terms.noise)
    board
  })
}

test "the 19 shapes have 801 placements" {
  expect plain_search.placements.size == 2 * 40 + 49 + 16 * 42
}

test "on an empty board, a group has to lie on the floor" {
  // I lies and stands, O has one way, L and J have two each, and T has one.
  placements = 5 + 8 + 7 + 2 * (6 + 7) + 6
  expect earlier_boards(Board {}, false).size == 4 * placements
  expect earlier_boards(Board {}, true).size == placements
}

test "the vector code finds just the boards that play forward one at a time" (
  seed: u32,
  reverses: Bool,
) {
  var grid = plain.random_grid(seed)
  grid.fall()
  later = if seed % 2 == 0 { grid.board() } else { plain.resting_grid(seed).board() }
  (found, expected) =
    (earlier_boards(later, reverses), plain_search.earlier(later, reverses).boards)
  expect found.size == expected.size and Set.of(found) == Set.of(expected)
}

test "undone clears play forward in the plain version" (seed: u32, reversals: [Bool; 4]) {
  var later = plain.resting_grid(seed).board(), rng = random.new(seed)
  for reverses in reversals {
    earlier = rng.choice(earlier_boards(later, reverses)) else return
    var grid = Grid.of(earlier)
    expect grid.vanishing().size == 4 and (grid.gravity != later.gravity) == reverses
    expect grid.clear() and grid == Grid.of(later)
    later = earlier
  }
}

test "a limit leaves out just the boards that cost as much or more" (
  seed: u32,
  reverses: Bool,
  must_be_droppable: Bool,
  lane: rows.Lane,
) {
  later = plain.resting_grid(seed).board()
  noise = Noise { salt: seed, mask: if seed % 2 == 0 { 0 } else { 0x3f_ffff } }
  boards = plain_search.earlier(later, reverses).boards
    .filter(it => not must_be_droppable or goals.droppable(it, it.groups()) != 0)

  var rng = random.new(seed)
  on_the_edge = rng.choice(boards) else return
  limit = u32(plain_search.board_cost(on_the_edge, noise) + rng.below(2))
  expect Set.of(earlier_boards(later, reverses, Terms { noise, limit, must_be_droppable }, lane))
    == Set.of(boards.filter(it => plain_search.board_cost(it, noise) < limit))
}

test "eight boards have more candidates than the queue holds, and none is lost" (seed: u32) {
  later = List.filled_by(lane_count, lane => plain.resting_grid(seed +% u32(lane)).board())
  var undoer = Undoer.new(), boards = Boards {}
  for lane, board in later { boards.set(lane, board) }
  _ = undoer.undo(boards, [0; lane_count], [0; lane_count], all_wanted)

  for lane, board in later {
    found = undoer.candidates.filter(it => candidate.lane_of(it) == lane)
    expected = [false, true].flat_map(reverses => plain_search.earlier(board, reverses).boards)
    expect found.map(it => Int(candidate.cost_of(it))).sorted()
      == expected.map(it => plain_search.board_cost(it, all_wanted.noise)).sorted()
  }
}
