// Plays one clear backward, by pushing a group of four into a board. The gems that it lifts break
// up whatever group the board had, and they fall back together when it vanishes.
import masks
import ./board { Board, Gem, flip_gem }
import ./columns { Cells, Fall, ceiling, floor, side }

pub const group_size = 4

// 64 placements of a group, and how the other cells fall when each one vanishes. Every field has
// its own array, so that it loads as vectors. The last block ends with placements that have no
// cells.
data Block {
  cells: [Cells; 64],
  room: [Cells; 64],  // Where gems may be, if none is to be pushed through the ceiling.
  by_one: [Cells; 64],
  by_two: [Cells; 64],
  by_four: [Cells; 64],
}

const blocks: List<Block> = all_groups().chunks(64).map(groups => Block.of(groups))

// Returns every set of four touching cells, by growing single cells a neighbor at a time.
fn all_groups() -> List<Cells> {
  var groups = List.filled_by(64, bit => u64(1) << bit)
  for _ in 1..group_size {
    var grown = Set<Cells>()
    for group in groups {
      around =
        ((group & ~ceiling) <<% 1) | ((group & ~floor) >> 1) | (group <<% side) | (group >> side)
      columns.each_cell(around & ~group, cell => { grown.add(group | cell) })
    }

    groups = grown.keys()
  }

  groups
}

fn Block.of(groups: [Cells]) -> Block {
  var block = Block {
    cells: [0; 64],
    room: [0; 64],
    by_one: [0; 64],
    by_two: [0; 64],
    by_four: [0; 64],
  }

  for k, cells in groups {
    fall = Fall.of(~cells)
    block.cells[k] = cells
    block.room[k] = fall.extract(~cells)
    (block.by_one[k], block.by_two[k], block.by_four[k]) = (fall.by_one, fall.by_two, fall.by_four)
  }

  block
}

// Returns the board with a hole where the block's group k goes.
inline fn Block.open(self, k: masks.Lane64, board: Board) -> Board {
  fall = Fall { by_one: @by_one[k], by_two: @by_two[k], by_four: @by_four[k] }
  board.map_planes(plane => fall.deposit(plane))
}

// Returns a bit for each placement that fits the board, rests on something and leaves no other
// group. Color plays no part in that, so one pass serves them all.
simd fn Block.sieve(self, board: Board) -> u64 {
  masks.bitmask_x64(k => {
    opened = @open(k, board)
    (@cells[k] != 0)
      & (board.occupied() & ~@room[k] == 0)
      & columns.is_packed(opened.occupied() | @cells[k])
      & (opened.groups() == 0)
  })
}

// A board, and the one group on it, which is about to vanish.
pub data Earlier { board: Board, group: Cells }

// Visits every board that becomes `later` when a single group of four vanishes, with or without a
// reversal of gravity. Returns how many candidates it checked.
pub inline fn each_earlier(later: Board, is_reversal: Bool, visit: fn(Earlier)) -> Int {
  base = if is_reversal { later.flipped() } else { later }
  var checked = 0
  for block in blocks {
    var fitting = block.sieve(base)
    while fitting != 0 {
      k = masks.first_set_bit(fitting)
      fitting = masks.clear_first_set_bit(fitting)
      (opened, group) = (block.open(k, base), block.cells[k])
      for gem in Gem.all {
        if (gem == flip_gem) != is_reversal { continue }
        board = opened.with_gems(gem, group)
        checked += 1
        if board.groups() == group and board.cleared(group) == later {
          visit(Earlier { board, group })
        }
      }
    }
  }

  checked
}
