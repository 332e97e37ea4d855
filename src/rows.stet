// Eight boards side by side, laid out so that a loop over them becomes vector code.
import arrays
import ./board { Board }
import ./columns { Cells }

pub const lane_count = 8

pub type Lane = Int where 0 <= it < lane_count
pub type Row = [Cells; lane_count]

// The rules are the same whichever way gravity pulls, so that's left out.
pub data Boards {
  ones: Row = [0; lane_count],
  twos: Row = [0; lane_count],
  fours: Row = [0; lane_count],
}

pub inline fn Boards.get(self, lane: Lane) -> Board {
  Board { ones: @ones[lane], twos: @twos[lane], fours: @fours[lane] }
}

pub inline fn Boards.set(edit self, lane: Lane, board: Board) {
  (@ones[lane], @twos[lane], @fours[lane]) = (board.ones, board.twos, board.fours)
}

// Appends `first + lane` for each lane that passes a test, with no branch. The list has `count`
// items, and room for a whole row after those.
pub inline fn append_where(edit list: [u8], edit count: Size, first: u8, passes: fn(Lane) -> Bool) {
  var lanes: u8 = 0
  for lane in 0..lane_count {
    lanes |= if passes(lane) { u8(1) << lane } else { 0 }
  }

  append_lanes(edit list, edit count, first, lanes)
}

pub inline fn append_lanes(edit list: [u8], edit count: Size, first: u8, lanes: u8) {
  list.store_le64(count, lane_lists[lanes] +% u64(first) * columns.floor)
  count += lanes.count_ones()
}

// For each set of lanes, a byte for each of its lanes, from the lowest.
const lane_lists: [u64; 256] = arrays.filled_by(lanes => {
  var list: u64 = 0
  for lane in reverse 0..lane_count {
    if (lanes >> lane) & 1 == 1 { list = (list << 8) | u64(lane) }
  }

  list
})
