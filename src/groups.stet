// Tells a board's groups apart. The game never has to, since they all vanish at once.
import ./board { Board, Gem }
import ./columns { Cells, side }

pub data Group { gem: Gem, cells: Cells }

pub fn list(board: Board) -> List<Group> {
  var found = List<Group>(), left = board.groups()
  while left != 0 {
    (column, level) = (left.trailing_zeros() / side, left.trailing_zeros() % side)
    gem = board.gem_at(column, level) else panic("a group's cells hold gems")
    cells = flood(columns.cell(column, level), board.cells_of(gem))
    found.push(Group { gem, cells })
    left &= ~cells
  }

  found
}

// Returns the cells of a set that are joined to one of them.
fn flood(start: Cells, among: Cells) -> Cells {
  var reached = start
  loop {
    next = reached | (columns.around(reached) & among)
    if next == reached { return reached }
    reached = next
  }
}
