// A beam search that undoes one clear after another, starting from the finished board.
import ./beam { Beam, Plan }
import ./board { Board }
import ./columns { Cells, floor, side }
import ./costs { Noise }
import ./round { Round }
import ./shapes { group_size }

pub const max_clears = side * side / group_size

pub type Clears = Int where 1 <= it <= max_clears
pub type BeamWidth = Int where it >= 1

pub type Flips = Int where 0 <= it <= max_clears

// The cascade to look for. With no number of flips, any will do. The finish is at rest.
pub data Goal { clears: Clears, flips: Flips? = none, finish: Board = Board {} }

// The most clears that have room on the board, beside the gems that are left at the finish.
pub fn Goal.most_clears(self) -> Int { (side * side - @finish.gem_count()) / group_size }

pub fn Goal.most_flips(self) -> Int {
  if may_flip_into(@finish) { @clears } else { @clears - 1 }
}

// A flip that leaves nothing to fall would be no show.
pub inline fn may_flip_into(later: Board) -> Bool { later.occupied() != 0 }

// Each of the boards has one group, which the player could have just completed, and whose cascade
// meets the goal.
pub data Found { boards: List<Board>, candidates: Int }

// A search that has the cores to itself cuts its beam finer, so as to use them all. Larger shards
// forecast better.
pub table Company | shard_size: Int {
  alone           | 500
  among_many      | 4000
}

const most_shards = 32

// Runs one search. Each salt leads to different boards, and always to the same ones.
pub fn search(goal: Goal, beam_width: BeamWidth, salt: u64, company: Company = :alone) -> Found {
  shard_count = (beam_width / company.shard_size).clamp(1, most_shards)

  // Every shard's forecast has to hold, so each needs a wider margin when there are more.
  caution = (12.0 + 2.0 * F64(shard_count).ln()).sqrt()
  search_with(goal, beam_width, Noise { salt }, Plan { shard_count, caution })
}

// If a forecast misses, it starts again with more caution. With enough, a forecast can't miss.
fn search_with(goal: Goal, beam_width: BeamWidth, noise: Noise, plan: Plan) -> Found {
  var kept = Beam.new(Round { goal, undone: 0, noise })
  warier = Plan { ..plan, caution: 2.0 * plan.caution + 1.0 }
  while kept.round.undone < goal.clears and kept.size > 0 {
    kept = kept.next(beam_width, plan) else return search_with(goal, beam_width, noise, warier)
  }

  (last_round, candidates) = (kept.round, kept.candidates)
  Found { boards: kept.into_nodes().map(node => last_round.board_of(node)), candidates }
}

// Returns the group's gems that are last in their columns.
pub inline fn droppable(board: Board, group: Cells) -> Cells {
  group & ~((board.occupied() & ~floor) >> 1)
}

// Returns the gems of a board's only group that could be the player's. Without one of them, there
// mustn't be a group yet, which is always so if it has four gems.
pub inline fn triggers(board: Board, group: Cells) -> Cells {
  last_gems = droppable(board, group)
  if group.count_ones() == group_size { return last_gems }

  var found: Cells = 0
  columns.each_cell(last_gems, cell => {
    if board.without(cell).groups() == 0 { found |= cell }
  })

  found
}
