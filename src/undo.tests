import random
import ./plain { Grid }

fn earlier_boards(later: Board, is_reversal: Bool) -> List<Earlier> {
  var found = List<Earlier>()
  _ = each_earlier(later, is_reversal, earlier => found.push(earlier))
  found
}

// Tries every placement in every color, with no sieve and no batches.
fn unsieved_boards(later: Board, is_reversal: Bool) -> List<Earlier> {
  base = if is_reversal { later.flipped() } else { later }
  var found = List<Earlier>()
  for block in blocks {
    for group in block.cells.filter(cells => cells != 0) {
      for gem in Gem.all {
        board = base.map_planes(plane => Fall.of(~group).deposit(plane)).with_gems(gem, group)
        is_stacked = columns.is_packed(board.occupied())
        if is_stacked and board.groups() == group and board.cleared(group) == later {
          found.push(Earlier { board, group })
        }
      }
    }
  }

  found
}

test "the 19 shapes have 801 placements" { expect all_groups().size == 2 * 40 + 49 + 16 * 42 }

test "on an empty board, a group has to lie on the floor" {
  // I lies and stands, O has one way, L and J have two each, and T has one.
  placements = 5 + 8 + 7 + 2 * (6 + 7) + 6
  expect earlier_boards(Board {}, false).size == 4 * placements
  expect earlier_boards(Board {}, true).size == placements
}

test "the vector code finds just the boards that play forward one at a time" (
  seed: u32,
  is_reversal: Bool,
) {
  var grid = plain.random_grid(seed)
  grid.fall()
  later = if seed % 2 == 0 { grid.board() } else { plain.resting_grid(seed).board() }
  (found, expected) = (earlier_boards(later, is_reversal), unsieved_boards(later, is_reversal))
  expect found.size == expected.size and Set.of(found) == Set.of(expected)
}

test "undone clears play forward in the plain version" (seed: u32, reversals: [Bool; 4]) {
  var later = plain.resting_grid(seed).board(), rng = random.new(seed)
  for is_reversal in reversals {
    earlier = rng.choice(earlier_boards(later, is_reversal)) else return
    var grid = Grid.of(earlier.board)
    expect grid.vanishing().size == 4 and (grid.gravity != later.gravity) == is_reversal
    expect grid.clear() and grid == Grid.of(later)
    later = earlier.board
  }
}
