// The order of boards that cost the same and clear into the same board. It's arbitrary, but it has
// to stay as it is for a seed to keep giving the same puzzles.
import ./board { Board, Gem, smallest_group }
import ./columns { Cells, Fall }

const placements: List<Cells> = all_groups()

// Returns every set of four touching cells, by growing single cells a neighbor at a time.
fn all_groups() -> List<Cells> {
  var groups = List.filled_by(64, bit => u64(1) << bit)
  for _ in 1..smallest_group {
    var grown = Set<Cells>()
    for group in groups {
      columns.each_cell(columns.around(group) & ~group, cell => { grown.add(group | cell) })
    }

    groups = grown.keys()
  }

  groups
}

// Ranks a board that has one group of four. Flips come last. The holes that the rest of the board
// has are taken 64 at a time, in each color in turn.
pub fn rank(board: Board) -> (Bool, Int, Int, Int) {
  group = board.groups()
  base = board.without(group).settled()
  position = placements.find(group) else panic("a search's boards have one group of four")
  gem = Gem.all.find_where(it => board.cells_of(it) & group != 0) else panic("a group has gems")
  holes_before = placements[..position].count(cells => is_hole(base, cells))
  (board.is_reversal(group), holes_before / 64, gem, holes_before)
}

fn is_hole(base: Board, cells: Cells) -> Bool {
  fall = Fall.of(~cells)
  opened = base.map_planes(plane => fall.deposit(plane))
  base.occupied() & ~fall.extract(~cells) == 0
    and columns.is_packed(opened.occupied() | cells)
    and opened.groups() == 0
}
