// A group of four that could be pushed into one of eight boards. All that's needed to build the
// earlier board is packed in one word, so that vector code has no tables to look in.
import ./board { Board, Gem, flip_gem }
import ./columns { Cells }
import ./rows { Boards, Lane, Row, lane_count }
import ./shapes { Shape }

// The low half is its cost. The high half has its shape's cells, with the other fields between
// them.
pub type Candidate = u64

const shape_at = 32
const shape_mask: u64 = 0x01_03_07_0f
const base_at = 36    // 4 bits
const code_at = 44    // 3 bits
const anchor_at = 50  // 6 bits
const lift_at = 61    // 3 bits: the most that it lifts any column.

// Which board a group is pushed into: a lane's own, or 8 further on, that board flipped.
pub type Base = Int where 0 <= it < 2 * lane_count

// Returns a candidate that has no lane, anchor or cost yet.
pub fn of(shape: Shape, gem: Gem) -> Candidate {
  // Only the flat line of four has a fourth column, and it lifts them all alike.
  lift = max(shape.lift(0), max(shape.lift(1), shape.lift(2)))
  base = if gem == flip_gem { lane_count } else { 0 }
  (shape.cells << shape_at)
    | (u64(base) << base_at)
    | (u64(gem.code) << code_at)
    | (u64(lift) << lift_at)
}

pub inline fn in_lane(it: Candidate, lane: Lane) -> Candidate { it | (u64(lane) << base_at) }

// Gives a candidate its anchor, and a new cost.
pub inline fn placed(it: Candidate, anchor: u64, cost: u64) -> Candidate {
  (it & ~u64(u32.max_value())) | (anchor << anchor_at) | cost
}

pub inline fn cost_of(it: Candidate) -> u32 { u32.wrap(it) }
pub inline fn base_of(it: Candidate) -> Base { Int((it >> base_at) & 15) }
pub inline fn lane_of(it: Candidate) -> Lane { Int((it >> base_at) & 7) }

pub inline fn group_of(it: Candidate) -> Cells { group_at(it, it >> anchor_at) }

pub inline fn group_at(it: Candidate, anchor: u64) -> Cells {
  ((it >> shape_at) & shape_mask) <<% Int(anchor & 63)
}

// Returns the base with the group in it. This is bit deposit, made short by the fact that a shape
// lifts each column by one cell, or else by the most that it lifts any.
pub inline fn push_into(it: Candidate, group: Cells, base: Board) -> Board {
  lifted = columns.at_or_above(group)
  lifted_most = columns.at_or_above(group & (group >> 1))
  opened = base.map_planes(plane => {
    by_one = (plane & ~lifted) | ((plane <<% 1) & lifted)
    (by_one & ~lifted_most) | ((plane <<% Int(it >> lift_at)) & lifted_most)
  })

  opened.without(group).with_code(it >> code_at, group)
}

pub data Bases {
  ones: [Cells; 2 * lane_count] = [0; 2 * lane_count],
  twos: [Cells; 2 * lane_count] = [0; 2 * lane_count],
  fours: [Cells; 2 * lane_count] = [0; 2 * lane_count],
}

// Returns the boards flipped. Falling to one edge and then to the other is the same as falling
// straight to the other, so flipping undoes a flip.
pub simd fn Bases.load(edit self, later: Boards) -> Boards {
  var flipped = Boards {}
  for lane in 0..lane_count { flipped.set(lane, later.get(lane).flipped()) }
  @set(0, later)
  @set(lane_count, flipped)
  flipped
}

inline fn Bases.set(edit self, first: Int, boards: Boards) {
  rows.store(edit @ones, first, boards.ones)
  rows.store(edit @twos, first, boards.twos)
  rows.store(edit @fours, first, boards.fours)
}

// Returns each candidate's base.
pub inline fn Bases.choose(self, candidates: Row) -> Boards {
  Boards {
    ones: rows.of(lane => @ones[base_of(candidates[lane])]),
    twos: rows.of(lane => @twos[base_of(candidates[lane])]),
    fours: rows.of(lane => @fours[base_of(candidates[lane])]),
  }
}
