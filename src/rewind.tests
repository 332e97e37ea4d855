import ./plain { Grid }
import ./plain_rewind
import ./script

fn rewind_both_ways(later: Board, step: Str, quota: Int) -> List<Rewound> {
  var rng = random.new(1)
  [false, true]
    .map(reverses => Clear.of(script.step_of(step), reverses, false))
    .filter(clear => not clear.colorings.is_empty())
    .map(clear => clear.rewind(later, quota, edit rng))
}

fn boards_in(results: [Rewound]) -> Set<Board> { Set.of(results.flat_map(it => it.found.keys())) }

const steps = [
  ("X", 4),
  ("R5", 4),
  ("P6", 3),
  ("X7", 3),
  ("G8", 3),
  ("R+R", 2),
  ("X5+P", 2),
  ("R+X", 2),
  ("R+Y+R", 2),
]

test "a rewind has all of the plain version's boards, or some of them and says so" (
  seed: u32,
  quota: u8,
) {
  (step, open_columns) = steps[Int(seed) % steps.size]
  later = plain_rewind.crowded_board(seed, open_columns)
  expected = plain_rewind.earlier(later, step)

  all = rewind_both_ways(later, step, Int.max_value())
  expect boards_in(all) == expected and all.all(it => it.is_complete)

  few = rewind_both_ways(later, step, Int(quota) + 1)
  expect expected.has_all(boards_in(few)) and few.all(it => it.found.size <= Int(quota) + 1)
  expect boards_in(few) == expected or few.any(it => not it.is_complete)
}

test "groups may reach around other gems, and hold each other up" {
  (step, rows) = each(
    ("R8", "RRR..... RGR..... RRR....."),
    ("P5", "PP...... GP...... PP......"),
    ("R5+Y", "RR...... RYYY.... RRBY...."),
    ("R+Y+R", "RRRR.... YYYY.... RRRR...."),
  )

  board = plain.board_of(rows)
  expect boards_in(rewind_both_ways(board.cleared(board.groups()), step, Int.max_value()))
    .has(board)
}

test "on any board, rewound steps play forward in the plain version" (seed: u32) {
  var later = plain.resting_grid(seed).board(), rng = random.new(seed)
  for _ in 0..3 {
    step = script.random_step(edit rng)
    earlier = rng.choice(boards_in(rewind_both_ways(later, step, 3)).keys()) else continue
    var grid = Grid.of(earlier)
    expect grid.shows(step) and columns.is_packed(earlier.occupied())
    expect grid.clear() and grid == Grid.of(later)
    later = earlier
  }
}
