// Eight boards side by side, laid out so that a loop over them becomes vector code.
import ./board { Board }
import ./columns { Cells }

pub const lane_count = 8

pub type Lane = Int where 0 <= it < lane_count
pub type Row = [Cells; lane_count]

// The rules are the same whichever way gravity pulls, so that's left out.
pub data Boards {
  ones: Row = [0; lane_count],
  twos: Row = [0; lane_count],
  fours: Row = [0; lane_count],
}

pub inline fn Boards.get(self, lane: Lane) -> Board {
  Board { ones: @ones[lane], twos: @twos[lane], fours: @fours[lane] }
}

pub inline fn Boards.set(edit self, lane: Lane, board: Board) {
  (@ones[lane], @twos[lane], @fours[lane]) = (board.ones, board.twos, board.fours)
}
