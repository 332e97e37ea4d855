import ./board { Board }
import ./goals { Clears }
import ./plain { Grid }
import ./plain_search

test "every board found clears as often as was asked, and ends empty" (clears: Clears, salt: u64) {
  found = find(Goal { clears }, 2, salt)
  expect found.boards.size <= 2
  for board in found.boards {
    expect goals.droppable(board, board.groups()) != 0
    var grid = Grid.of(board)
    for _ in 0..clears { expect grid.clear() }
    expect grid.gems.all(gem => gem is none)
  }
}

test "a dozen clears are found, with no board twice, and the salt decides which" {
  goal = Goal { clears: 12 }
  boards = find(goal, 20, 1).boards
  expect not boards.is_empty() and Set.of(boards).size == boards.size
  expect find(goal, 20, 1).boards == boards
  expect find(goal, 20, 2).boards != boards
}

type Few = Int where 1 <= it <= 5

test "a search finds the plain version's boards, in its order" (
  clears: Few,
  flips: Few?,
  finish_seed: u32?,
  beam_width: Few,
  shard_count: Few,
  salt: u64,
) {
  finish = finish_seed.map(seed => plain.resting_grid(seed).board()) else Board {}
  goal = Goal { clears, flips: flips.map(n => n - 1), finish }

  // With less noise, more costs tie.
  noise = Noise { salt, mask: each(0xff_ffff, 0xf0_0000, 0) }
  expect find_with(goal, beam_width, noise, Plan { shard_count, caution: 0.0 })
    == plain_search.beam_search(goal, beam_width, noise)
}

test "a wide search finds them too, on any number of shards and however rash its forecasts" {
  set_time_limit(120s)

  goal = each(Goal { clears: 6 }, Goal { clears: 16, flips: 6 })
  noise = Noise { salt: 1, mask: each(0xff_ffff, 0xfc_0000) }
  expected = plain_search.beam_search(goal, 100, noise)
  for (shard_count, caution) in [(1, 0.0), (1, 3.0), (3, 0.0), (7, 1.0)] {
    expect find_with(goal, 100, noise, Plan { shard_count, caution }) == expected
  }
}

test "a beam that isn't full yet has larger broods" {
  (goal, beam_width) = (Goal { clears: 2 }, each(1000, Int.max_value()))
  expect find(goal, beam_width, 1) == plain_search.beam_search(goal, beam_width, Noise { salt: 1 })
}

fn has_a_miss(caution: F64) -> Bool {
  var kept = Beam.new(Round { goal: Goal { clears: 12 }, undone: 0, noise: Noise { salt: 1 } })
  for _ in 0..12 {
    kept = kept.next(100, Plan { shard_count: 3, caution }) else return true
  }

  false
}

test "a forecast with no margin is caught, and a cautious one holds" {
  expect has_a_miss(0.0) and not has_a_miss(3.5)
}
