import random
import ./plain
import ./plain_search

fn holes_of(anchors: Anchors, lane: Int) -> List<Cells> {
  var holes = List<Cells>()
  for index, cells in shapes.shape_cells {
    columns.each_cell(anchors[lane_count * index + lane], anchor => holes.push(anchor * cells))
  }

  holes.sorted()
}

fn expect_plain_holes(boards: [Board]) {
  for row in boards.chunks(lane_count) {
    var bases = Boards {}, anchors: Anchors = [0; lane_count * shape_count], breaking = copy anchors
    for lane, base in row { bases.set(lane, base) }
    find_in_any(bases, edit anchors)
    find_breaking(bases, rows.of(lane => bases.get(lane).groups()), edit breaking)
    for lane, base in row {
      expected = plain_search.holes_in(base).map(hole => hole.cells).sorted()
      expect holes_of(anchors, lane) == expected
      if base.groups().count_ones() <= 4 { expect holes_of(breaking, lane) == expected }
    }
  }
}

test "the holes in any board are those that are found one at a time" (seed: u32) {
  crowded = plain.random_grid(seed).board().settled()
  resting = plain.resting_grid(seed).board()
  expect_plain_holes([Board {}, crowded, resting, resting.flipped()])
}

test "so are the holes in the boards that a search comes to" (seed: u32) {
  var board = Board {}, boards = List<Board>(), rng = random.new(seed)
  while rng.choice(plain_search.earlier(board, rng.below(4) == 0).boards) is some(earlier) {
    board = earlier
    boards.extend([board, board.flipped()])
  }

  expect_plain_holes(boards)
}
