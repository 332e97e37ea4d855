// Plays one clear backward, by pushing a group of four into a board. The gems that it lifts break
// up whatever group the board had, and they fall back together when it vanishes.
import masks
import ./board { Board, Gem, Gravity, flip_gem }
import ./columns { Cells, Fall, ceiling, floor, side }

pub const group_size = 4

// 64 placements of a group, and how the other cells fall when each one vanishes. Every field has
// its own array, so that it loads as vectors. The last block ends with placements that have no
// cells.
data Block {
  cells: [Cells; 64],
  room: [Cells; 64],  // Where gems may be, if none is to be pushed through the ceiling.
  by_one: [Cells; 64],
  by_two: [Cells; 64],
  by_four: [Cells; 64],
  used_lanes: u64,
}

const blocks: List<Block> = all_groups().chunks(64).map(groups => Block.of(groups))

// Returns every set of four touching cells, by growing single cells a neighbor at a time.
fn all_groups() -> List<Cells> {
  var groups = List.filled_by(64, bit => u64(1) << bit)
  for _ in 1..group_size {
    var grown = Set<Cells>()
    for group in groups {
      around =
        ((group & ~ceiling) <<% 1) | ((group & ~floor) >> 1) | (group <<% side) | (group >> side)
      columns.each_cell(around & ~group, cell => { grown.add(group | cell) })
    }

    groups = grown.keys()
  }

  groups
}

fn Block.of(groups: [Cells]) -> Block {
  var block = Block {
    cells: [0; 64],
    room: [0; 64],
    by_one: [0; 64],
    by_two: [0; 64],
    by_four: [0; 64],
    used_lanes: first_lanes(groups.size),
  }

  for k, cells in groups {
    fall = Fall.of(~cells)
    block.cells[k] = cells
    block.room[k] = fall.extract(~cells)
    (block.by_one[k], block.by_two[k], block.by_four[k]) = (fall.by_one, fall.by_two, fall.by_four)
  }

  block
}

// Returns the board with a hole where the block's group k goes.
inline fn Block.open(self, k: masks.Lane64, board: Board) -> Board {
  fall = Fall { by_one: @by_one[k], by_two: @by_two[k], by_four: @by_four[k] }
  board.map_planes(plane => fall.deposit(plane))
}

// Returns a bit for each placement that fits the board, rests on something and leaves no other
// group. Color plays no part in that, so one pass serves them all.
simd fn Block.sieve(self, board: Board) -> u64 {
  faultless_lanes(k => {
    opened = @open(k, board)
    overflowing = board.occupied() & ~@room[k]
    overflowing | columns.floating(opened.occupied() | @cells[k]) | opened.groups()
  }) & @used_lanes
}

// Returns a bit for each lane that has no faulty cells. As one loop, this is only vectorized for
// AVX-512.
inline fn faultless_lanes(faults_of: fn(masks.Lane64) -> Cells) -> u64 {
  var faults: [Cells; 64] = [0; 64]
  for k in 0..64 { faults[k] = faults_of(k) }
  masks.bitmask_x64(k => faults[k] == 0)
}

// Placements that passed the sieve, gathered so that the forward check has no idle lanes. Each has
// a board with a hole, and the group that goes in it.
data Batch {
  ones: [Cells; 64] = [0; 64],
  twos: [Cells; 64] = [0; 64],
  fours: [Cells; 64] = [0; 64],
  groups: [Cells; 64] = [0; 64],
  size: Size = 0,
}

inline fn Batch.push(edit self, opened: Board, group: Cells) {
  (@ones[@size], @twos[@size], @fours[@size]) = (opened.ones, opened.twos, opened.fours)
  @groups[@size] = group
  @size += 1
}

inline fn Batch.opened(self, k: masks.Lane64, gravity: Gravity) -> Board {
  Board { ones: @ones[k], twos: @twos[k], fours: @fours[k], gravity }
}

// The forward check has two halves. This one returns a bit for each candidate in which just the new
// group vanishes.
simd fn Batch.vanishes_alone(self, gem: Gem) -> u64 {
  faultless_lanes(k => @opened(k, :down).with_gems(gem, @groups[k]).groups() ^ @groups[k])
}

// The other returns a bit for each in which the rest then falls into `base`, whatever the color
// was.
simd fn Batch.falls_into(self, base: Board) -> u64 {
  faultless_lanes(k => {
    fallen = @opened(k, :down).settled()
    (fallen.ones ^ base.ones) | (fallen.twos ^ base.twos) | (fallen.fours ^ base.fours)
  })
}

// A board, and the one group on it, which is about to vanish.
pub data Earlier { board: Board, group: Cells }

// Visits every board that becomes `later` when a single group of four vanishes, with or without a
// reversal of gravity. Returns how many candidates it checked.
pub inline fn each_earlier(later: Board, is_reversal: Bool, visit: fn(Earlier)) -> Int {
  // Falling to one edge and then to the other is the same as falling straight to the other.
  base = if is_reversal { later.flipped() } else { later }

  var batch = Batch {}, checked = 0
  for block in blocks {
    each_lane(block.sieve(base), k => {
      batch.push(block.open(k, base), block.cells[k])
      if batch.size == 64 { checked += batch.drain(base, is_reversal, visit) }
    })
  }

  checked + batch.drain(base, is_reversal, visit)
}

// Checks each placement forward in each color, and empties the batch. Returns how many that was.
inline fn Batch.drain(edit self, base: Board, is_reversal: Bool, visit: fn(Earlier)) -> Int {
  if @size == 0 { return 0 }

  falling = @falls_into(base) & first_lanes(@size)
  var checked = 0
  for gem in Gem.all {
    if (gem == flip_gem) != is_reversal { continue }
    checked += @size
    each_lane(falling & @vanishes_alone(gem), k => {
      group = @groups[k]
      visit(Earlier { board: @opened(k, base.gravity).with_gems(gem, group), group })
    })
  }

  @size = 0
  checked
}

inline fn first_lanes(count: Int) -> u64 {
  require 1 <= count <= 64

  u64.max_value() >> (64 - count)
}

inline fn each_lane(lanes: u64, visit: fn(masks.Lane64)) {
  var left = lanes
  while left != 0 {
    visit(masks.first_set_bit(left))
    left = masks.clear_first_set_bit(left)
  }
}
