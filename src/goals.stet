// What a search is asked for, and what it finds. These are the same with a script and without.
import ./board { Board, smallest_group }
import ./columns { Cells, floor, side }

pub const max_clears = side * side / smallest_group

pub type Clears = Int where 1 <= it <= max_clears
pub type Flips = Int where 0 <= it <= max_clears
pub type BeamWidth = Int where it >= 1

// The cascade to look for. With no number of flips, any will do. The finish is at rest.
pub data Goal { clears: Clears, flips: Flips? = none, finish: Board = Board {} }

// A flip that leaves nothing to fall would be no show.
pub inline fn may_flip_into(later: Board) -> Bool { later.has_gems() }

// Each of the boards has one group, which the player could have just completed, and whose cascade
// meets the goal.
pub data Found { boards: List<Board>, candidates: Int }

// Returns the group's gems that are last in their columns.
pub inline fn droppable(board: Board, group: Cells) -> Cells {
  group & ~((board.occupied() & ~floor) >> 1)
}

// Returns the gems of a board's only group that could be the player's. Without one of them, there
// mustn't be a group yet, which is always so if it has four gems.
pub inline fn triggers(board: Board, group: Cells) -> Cells {
  last_gems = droppable(board, group)
  if group.count_ones() == smallest_group { return last_gems }

  var found: Cells = 0
  columns.each_cell(last_gems, cell => {
    if board.without(cell).groups() == 0 { found |= cell }
  })

  found
}
