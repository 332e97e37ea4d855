// Turns the boards that a search finds into puzzles, and picks the best.
part proofs/openings/live_drops

import ./board { Board, Drop, Gem, Gravity, Spot }
import ./columns { Cells, Column, Level, floor, side }
import ./goals { Goal }
import ./puzzle { Puzzle }
import ./rows { Boards, lane_count }

// How good a puzzle is. The fields are compared in turn, and greater is better.
data Merit {
  has_one_answer: Bool,
  decoys: Int,  // The drops that look promising, but fall short.
  earliness: Int,
}

Merit is Ordered

const below_any_merit = Merit { has_one_answer: false, decoys: -1, earliness: 0 }

// Returns the puzzle with the most merit, or none if every start has been used.
pub fn best_puzzle(boards: [Board], goal: Goal, used_starts: Set<Board>) -> Puzzle? {
  var best: Puzzle? = none, best_merit = below_any_merit
  for opening in liveliest_first(boards) {
    earliness = opening.earliness()

    // At best, every live drop but the trigger is a decoy. No later opening can hope for more.
    most_merit = Merit { has_one_answer: true, decoys: Int(opening.live_drops) - 1, earliness }
    if most_merit < best_merit { break }

    // With one clear, every live drop is an answer, so the merit is known without playing.
    one_clear_merit = Merit { has_one_answer: opening.live_drops == 1, decoys: 0, earliness }
    if goal.clears == 1 and one_clear_merit < best_merit { continue }

    (start, trigger) = take_back(boards[opening.board], opening.bit, goal)
    if used_starts.has(start) { continue }
    puzzle = Puzzle.of(start, trigger) else panic("a board rests without its trigger")
    merit = Merit {
      has_one_answer: puzzle.has_one_answer(),
      decoys: puzzle.decoy_count(),
      earliness,
    }

    if merit > best_merit { (best, best_merit) = (puzzle, merit) }
  }

  best
}

// A gem that the player could have dropped to complete a board's group, and how many drops would
// have cleared anything.
data Opening { board: Size, bit: u8, live_drops: i32 = 0 }

// A tie goes to the first board, and then to its first cell. So an opening's place in that order is
// negated, to give the first the most merit.
fn Opening.earliness(self) -> Int { -(side * side * @board + @bit) }

// The sort is stable, so openings that are as lively as each other stay earliest first.
fn liveliest_first(boards: [Board]) -> List<Opening> {
  var openings = List<Opening>()
  for index, board in boards {
    columns.each_cell(goals.triggers(board, board.groups()), cell => {
      openings.push(Opening { board: index, bit: u8(cell.trailing_zeros()) })
    })
  }

  for first in 0..openings.size by lane_count {
    edit row = openings[first..min(first + lane_count, openings.size)]
    var starts = Boards {}
    for lane, opening in row {
      starts.set(lane, boards[opening.board].without(u64(1) << opening.bit))
    }

    counts = count_live_drops(starts)
    for lane, edit opening in row { opening.live_drops = i32(counts[lane]) }
  }

  openings.sort_by_int(opening => -opening.live_drops)
  openings
}

// Counts the drops that clear anything, on boards that are at rest.
simd fn count_live_drops(starts: Boards) -> [Int; lane_count] {
  claim every lane in 0..lane_count {
    if starts.get(lane).is_at_rest() { result[lane] == live_drops(starts.get(lane), Gem.all) }
  } by {
    pairs_add_up(starts.get(lane), Gem.all.size)
  }

  var counts = [0; lane_count]
  for at, gem in Gem.all {
    code = u64(gem.code)
    for column in 0..side / 2 {
      invariant every k in 0..lane_count { counts[k] == counted(starts.get(k), at, column) }

      for lane in 0..lane_count {
        counts[lane] = counts[lane] + count_live_pair(starts.get(lane), code, column)
      }
    }
  }

  counts
}

type LeftColumn = Int where 0 <= it < side / 2

// Tries a drop in a column, and in the one that's four further on. Four gems can't reach across
// five columns, so one board does for both.
inline fn count_live_pair(start: Board, code: u64, column: LeftColumn) -> Int {
  pair = landing_pair(start.occupied(), column)
  (start.with_code(code, pair).groups() & pair).count_ones()
}

inline fn landing_pair(occupied: Cells, column: LeftColumn) -> Cells {
  ((occupied <<% 1) | floor) & ~occupied & (u64(0xff_0000_00ff) << (side * column))
}

spec fn is_live(start: Board, gem: Gem, column: Int) -> Bool {
  opaque
  0 <= column < side and start.play(Drop { gem, column }) is some(cascade) and cascade.clears > 0
}

spec fn live_drops(start: Board, gems: [Gem]) -> Int {
  gems.sum(gem => range_list(0, side).count(column => is_live(start, gem, column)))
}

fn take_back(board: Board, bit: Int, goal: Goal) -> (Board, Drop) {
  // An empty finish is the same either way up, so the player can start with gravity pulling down.
  gravity = if goal.finish.has_gems() { board.gravity } else { Gravity.down }

  (column, level) = (bit / side, bit % side)
  gem = board.gem_at(column, level) else panic("a group's cells hold gems")
  (Board { ..board.without(columns.cell(column, level)), gravity }, Drop { gem, column })
}
