// What a board costs, where a lower cost is more promising. A level skyline leaves room for later
// groups in every column, noise keeps the boards varied, and a pace spreads out the flips.
import ./board { Board, smallest_group }
import ./columns { Cells, floor, side }
import ./shapes { Shape }

// The cost of one step in a board's skyline.
pub const step_bits = 20
pub const step_cost = 1 << step_bits

// A board's noise is less than this. It's a power of two, so that a mask can cut a hash down to it.
pub const noise_range = 16 * step_cost

// The cost of having one flip more, or one fewer, than would spread them evenly.
pub const off_pace_cost = 16 * step_cost

// More than anything costs.
pub const no_limit = 1024 * step_cost

pub inline fn skyline_cost(board: Board) -> u64 { skyline_steps(board.occupied()) << step_bits }

pub inline fn skyline_steps(occupied: Cells) -> u64 {
  u64(((occupied ^ (occupied >> side)) <<% side).count_ones())
}

pub type NoiseMask = u64 where it < noise_range

// Tests use a mask of fewer bits, to make costs tie.
pub data Noise { salt: u64, mask: NoiseMask = noise_range - 1 }

pub inline fn Noise.on(self, board: Board) -> u64 {
  mix_low(mix(mix(@salt ^ board.ones) ^ board.twos) ^ board.fours) & @mask
}

// The halves of 2^64 over the golden ratio.
const factor_high: u64 = 0x9e37_79b9
const factor_low: u64 = 0x7f4a_7c15
const low_half: u64 = 0xffff_ffff

// Multiplies by the factor, and xors the two words of the product. Vectors only multiply halves.
inline fn mix(bits: u64) -> u64 {
  (low, high) = (bits & low_half, bits >> 32)
  lowest = low * factor_low
  across = high * factor_low + (lowest >> 32)
  middle = (low * factor_high + (across & low_half)).rotate_left(32)
  (high * factor_high + (across >> 32) + (middle & low_half))
    ^ ((middle & ~low_half) | (lowest & low_half))
}

// A shorter `mix`, of which only the low half is right.
inline fn mix_low(bits: u64) -> u64 {
  (low, high) = (bits & low_half, bits >> 32)
  lowest = low * factor_low
  middle = (high * factor_low + (lowest >> 32)) +% low * factor_high
  (high * factor_high + (middle >> 32)) ^ lowest
}

// Tells where a group can go without giving a skyline too many steps. Its fields hold a small
// signed number for each column, as a byte with 128 added.
pub data Skyline {
  rises: u64,        // How much taller the next column is.
  spare_steps: u64,  // How many steps a group may add.
}

const zeros = 128 * floor

// A group changes a skyline by at most this many steps.
const most_change = 2 * smallest_group

pub inline fn Skyline.of(occupied: Cells, most_steps: Int) -> Skyline {
  heights = columns.heights(occupied)
  spare = (most_steps - Int(skyline_steps(occupied))).clamp(-most_change - 1, most_change)
  Skyline { rises: ((heights >> side) | zeros) - heights, spare_steps: u64(128 + spare) * floor }
}

// Returns the whole of each column in which the shape may be anchored.
pub inline fn Skyline.affordable(self, shape: Shape) -> Cells {
  steps = @change(shape, -1)
    +% @change(shape, 0)
    +% @change(shape, 1)
    +% @change(shape, 2)
    +% @change(shape, 3)
  columns.whole_columns(((@spare_steps -% steps) >> 7) & floor)
}

// Returns the steps that a shape adds after one of its columns, in the byte of its anchor's. A
// negative number borrows from the next byte, which is paid back when 128 is added to each.
inline fn Skyline.change(self, shape: Shape, column: Int) -> u64 {
  tilt = shape.lift(column + 1) - shape.lift(column)
  growing = @grows(tilt, 0) + @grows(tilt, 1) + @grows(tilt, 2) + @grows(tilt, 3)
  columns.shift(growing, 1 - side * column)
    -% columns.shift(u64(tilt.abs()) * inner, -side * column)
}

// The columns that have a next one.
const inner = floor >> side

// A rise changes by `tilt`, a cell at a time. Each cell adds a step or takes one away, and this
// returns 1 for the columns where it adds one, once `done` cells are in.
inline fn Skyline.grows(self, tilt: Int, done: u8) -> u64 {
  if done >= tilt.abs() { return 0 }
  moved = floor * done
  ((if tilt > 0 { @rises + moved } else { ~(@rises - (moved + floor)) }) >> 7) & inner
}
