// Eight boards side by side, laid out so that a loop over them becomes vector code.
import ./board { Board }
import ./columns { Cells }

pub const lane_count = 8

pub type Lane = Int where 0 <= it < lane_count
pub type Row = [Cells; lane_count]

// The rules are the same whichever way gravity pulls, so that's left out.
pub data Boards {
  ones: Row = [0; lane_count],
  twos: Row = [0; lane_count],
  fours: Row = [0; lane_count],
}

pub inline fn Boards.get(self, lane: Lane) -> Board {
  Board { ones: @ones[lane], twos: @twos[lane], fours: @fours[lane] }
}

pub inline fn Boards.set(edit self, lane: Lane, board: Board) {
  (@ones[lane], @twos[lane], @fours[lane]) = (board.ones, board.twos, board.fours)
}

pub inline fn of(item: fn(Lane) -> u64) -> Row {
  var row: Row = [0; lane_count]
  for lane in 0..lane_count { row[lane] = item(lane) }
  row
}

pub inline fn load(items: [u64], first: Size) -> Row {
  require first + lane_count <= items.size

  of(lane => items[first + lane])
}

pub inline fn store(edit items: [u64], first: Size, row: Row) {
  require first + lane_count <= items.size

  for lane in 0..lane_count { items[first + lane] = row[lane] }
}

// A bit for each of some lanes.
pub type Lanes = u8

pub inline fn lanes_where(passes: fn(Lane) -> Bool) -> Lanes {
  var lanes: Lanes = 0
  for lane in 0..lane_count {
    lanes |= if passes(lane) { u8(1) << lane } else { 0 }
  }

  lanes
}

pub inline fn first_lanes(count: Size) -> Lanes { u8((1 << min(count, lane_count)) - 1) }

// Moves some lanes' items to the front of a row. What's left after them means nothing.
pub inline fn pack(row: Row, lanes: Lanes) -> Row {
  of(to => row[Int(sources[lane_count * Int(lanes) + to]) & 7])
}

// For each set of lanes, eight bytes that list them.
const sources: [u8; lane_count * 256] = list_sources()

fn list_sources() -> [u8; lane_count * 256] {
  var lists = [u8(0); lane_count * 256]
  for set in 0..256 {
    var left = Lanes(set)
    for to in 0..set.count_ones() {
      lists[lane_count * set + to] = u8(left.trailing_zeros())
      left &= left - 1
    }
  }

  lists
}
