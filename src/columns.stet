// Sets of cells on the 8 by 8 board, and gravity as bit extraction.
//
// Each column is packed into one byte of a u64, so one operation moves all eight columns.

pub const side = 8

pub type Column = Int where 0 <= it < side

// How far a cell is from the floor, which is the edge that gravity pulls toward.
pub type Level = Int where 0 <= it < side

// The cell at a column and a level is bit 8 * column + level.
pub type Cells = u64

pub const floor: Cells = 0x0101_0101_0101_0101
pub const ceiling: Cells = floor << 7

pub inline fn cell(column: Column, level: Level) -> Cells {
  claim is_just(result, (across, up) => across == column and up == level) by bits

  u64(1) << (side * column + level)
}

// Visits a set of one cell for each of the cells.
pub inline fn each_cell(cells: Cells, visit: fn(Cells)) {
  var left = cells
  while left != 0 {
    rest = left & (left - 1)
    visit(left ^ rest)
    left = rest
  }
}

// Moves every cell away from the floor. Those that pass the ceiling are lost.
pub inline fn raise(cells: Cells, distance: Level) -> Cells {
  claim is_just(result, (column, level) => has_cell(cells, column, level - distance)) by bits

  (cells <<% distance) & ~(floor * ((u64(1) << distance) - 1))
}

// Moves every cell toward the floor. Those that pass it are lost.
pub inline fn lower(cells: Cells, distance: Level) -> Cells {
  claim is_just(result, (column, level) => has_cell(cells, column, level + distance)) by bits

  (cells >> distance) & (floor * (u64(0xff) >> distance))
}

// Moves every cell to a higher bit, or to a lower one if `bits` is negative, even past the end of
// its column.
pub inline fn shift(cells: Cells, bits: Int) -> Cells {
  claim every bit in 0..64 { has(result, bit) == has(cells, bit - bits) } by bits

  if bits >= 0 { cells <<% bits } else { cells >> -bits }
}

pub inline fn at_or_below(cells: Cells) -> Cells {
  claim is_just(result, (column, level) => has_any_level(cells, column, level, side)) by bits

  pairs = cells | lower(cells, 1)
  fours = pairs | lower(pairs, 2)
  fours | lower(fours, 4)
}

// The ceiling stops each column's borrow.
pub inline fn at_or_above(cells: Cells) -> Cells {
  claim is_just(result, (column, level) => has_any_level(cells, column, 0, level + 1)) by bits

  capped = cells | ceiling
  cells | ~(capped ^ (capped - floor))
}

// Returns the columns that stand on some cells of the floor.
pub inline fn whole_columns(feet: Cells) -> Cells {
  claim if feet & ~floor == 0 { is_just(result, (column, _) => has_cell(feet, column, 0)) } by bits

  (feet <<% side) -% feet
}

// Returns the first column that has any of the cells, and all the columns after it.
pub inline fn from_first_column(cells: Cells) -> Cells {
  claim is_just(result, (column, _) => has_any_column(cells, 0, column + 1)) by bits

  whole_columns(((cells | (0 -% cells)) >> 7) & floor)
}

// Returns the last column that has any of the cells, and all the columns before it.
pub inline fn up_to_last_column(cells: Cells) -> Cells {
  claim is_just(result, (column, _) => has_any_column(cells, column, side)) by bits

  pairs = cells | (cells >> side)
  fours = pairs | (pairs >> (2 * side))
  whole_columns((at_or_above(fours | (fours >> (4 * side))) >> 7) & floor)
}

// Returns the cells that touch any of the cells.
pub inline fn around(cells: Cells) -> Cells {
  claim is_just(result, (column, level) => {
    has_cell(cells, column, level - 1)
      or has_cell(cells, column, level + 1)
      or has_cell(cells, column - 1, level)
      or has_cell(cells, column + 1, level)
  }) by bits

  raise(cells, 1) | lower(cells, 1) | (cells <<% side) | (cells >> side)
}

// Counts each column's cells, in that column's byte.
pub inline fn heights(cells: Cells) -> u64 {
  claim every column in 0..8 {
    byte_at(result, column) == byte_at(cells, column).count_ones()
  } by bits

  pairs = cells - ((cells >> 1) & (0x55 * floor))
  fours = (pairs & (0x33 * floor)) + ((pairs >> 2) & (0x33 * floor))
  (fours + (fours >> 4)) & (0x0f * floor)
}

// Returns the cells that rest neither on the floor nor on another of the cells.
pub inline fn floating(cells: Cells) -> Cells {
  claim is_just(result, (column, level) => {
    level > 0 and has_cell(cells, column, level) and not has_cell(cells, column, level - 1)
  }) by bits

  cells & ~(raise(cells, 1) | floor)
}

pub inline fn is_packed(cells: Cells) -> Bool {
  claim result == every bit in 0..64 {
    bit % side == 0 or not has(cells, bit) or has(cells, bit - 1)
  } by bits

  floating(cells) == 0
}

// Swaps the floor and the ceiling.
pub inline fn upside_down(cells: Cells) -> Cells {
  claim every bit in 0..64 {
    has(result, bit) == has(cells, bit - bit % side + 7 - bit % side)
  } by bits

  cells.reverse_bits().swap_bytes()
}

// How a set of cells falls to the floor. It's worked out once, and then used on each bit plane.
//
// A cell falls by the number of gaps below it, in up to three hops: one for each binary digit of
// that number, from the lowest. Each field holds the cells that take that hop, where they are
// before it. In that order no cell ever lands on another.
pub data Fall { by_one: Cells, by_two: Cells, by_four: Cells }

pub inline fn Fall.of(kept: Cells) -> Fall {
  gaps = raise(~kept, 1)
  ones = running_parity(gaps)
  by_one = kept & ones
  after_one = hop_down(kept, by_one, 1)

  // Counting only every second gap gives the next digit.
  second_gaps = gaps & ~ones
  twos = running_parity(second_gaps)
  by_two = after_one & twos
  after_two = hop_down(after_one, by_two, 2)

  Fall { by_one, by_two, by_four: after_two & running_parity(second_gaps & ~twos) }
}

// Packs a plane's bits against the floor, as PEXT would if it worked on each byte by itself. The
// plane has no bits outside the cells that were kept.
pub inline fn Fall.extract(self, plane: Cells) -> Cells {
  hop_down(hop_down(hop_down(plane, @by_one, 1), @by_two, 2), @by_four, 4)
}

inline fn hop_down(plane: Cells, movers: Cells, distance: Level) -> Cells {
  (plane & ~movers) | ((plane & movers) >> distance)
}

// Undoes `extract`, as PDEP would: it lifts a packed plane's bits into the cells that were kept. No
// column of the plane may be taller than the number of those.
pub inline fn Fall.deposit(self, plane: Cells) -> Cells {
  hop_up(hop_up(hop_up(plane, @by_four, 4), @by_two, 2), @by_one, 1)
}

inline fn hop_up(plane: Cells, movers: Cells, distance: Level) -> Cells {
  (plane & ~(movers >> distance)) | ((plane <<% distance) & movers)
}

// Returns the cells that have an odd number of marks at or below them in their column.
inline fn running_parity(marks: Cells) -> Cells {
  pairs = marks ^ raise(marks, 1)
  fours = pairs ^ raise(pairs, 2)
  fours ^ raise(fours, 4)
}

// Gravity, a cell at a time: each kept cell moves down by the number of gaps below it, and nothing
// else appears. So no gem is lost, added or reordered, and none changes column.
pub proof fn extraction_is_falling(plane: Cells, kept: Cells) {
  claim every column in 0..8 {
    byte_at(Fall.of(kept).extract(plane & kept), column)
      == fallen(byte_at(plane & kept, column), byte_at(kept, column))
  } by bits
}

// Depositing and extracting undo each other, and a deposit fills only cells that were kept.
pub proof fn deposit_undoes_extraction(plane: Cells, kept: Cells) {
  spec fall = Fall.of(kept)
  spec packed = plane & fall.extract(kept)
  claim fall.deposit(fall.extract(plane & kept)) == plane & kept by bits
  claim fall.extract(fall.deposit(packed)) == packed and fall.deposit(packed) & ~kept == 0 by bits
}

spec fn fallen(plane: Cells, kept: Cells) -> Cells {
  landing(plane, kept, 0)
    | landing(plane, kept, 1)
    | landing(plane, kept, 2)
    | landing(plane, kept, 3)
    | landing(plane, kept, 4)
    | landing(plane, kept, 5)
    | landing(plane, kept, 6)
    | landing(plane, kept, 7)
}

spec fn landing(plane: Cells, kept: Cells, level: Level) -> Cells {
  gaps_below = (~kept & ((u64(1) << level) - 1)).count_ones()
  (plane & (u64(1) << level)) >> gaps_below
}

spec fn has(cells: Cells, bit: Int) -> Bool { 0 <= bit < 64 and (cells >> bit) & 1 == 1 }

spec fn byte_at(cells: Cells, column: Column) -> Cells { (cells >> (side * column)) & 0xff }

// No set has a cell that's off the board.
pub spec fn has_cell(cells: Cells, column: Int, level: Int) -> Bool {
  opaque
  0 <= column < side and 0 <= level < side and has(cells, side * column + level)
}

// Says that a set has every cell that belongs in it, and no other.
pub spec fn is_just(cells: Cells, belongs: fn(Column, Level) -> Bool) -> Bool {
  every column in 0..8 {
    every level in 0..8 { has_cell(cells, column, level) == belongs(column, level) }
  }
}

// These two ranges leave out their ends.
spec fn has_any_level(cells: Cells, column: Int, start: Int, end: Int) -> Bool {
  any level in 0..8 { start <= level < end and has_cell(cells, column, level) }
}

spec fn has_any_column(cells: Cells, start: Int, end: Int) -> Bool {
  any column in 0..8 {
    start <= column < end and has_any_level(cells, column, 0, side)
  }
}
