// The 19 shapes that a group of four can have.
import ./columns { Cells, side }

pub const shape_count = 19

// A shape's cells, when it's pushed into the first column and onto the floor. Elsewhere its place
// is given by its anchor, which is the cell that bit 0 has moved to.
pub data Shape { cells: Cells }

pub const shape_cells: [u32; shape_count] = [
  0x0f,
  0x07_01, 0x07_02, 0x07_04, 0x01_07, 0x02_07, 0x04_07, 0x03_03, 0x03_06, 0x06_03,
  0x03_01_01, 0x03_02_02, 0x01_01_03, 0x02_02_03, 0x01_03_01, 0x01_03_02, 0x02_03_01, 0x02_03_02,
  0x01_01_01_01,
]

pub spec fn Shape.is_listed(self) -> Bool {
  opaque
  any index in 0..19 { @cells == shape_cells[index] }
}

// Visits each shape with its index. It's written out so that each call has a constant shape, and
// all that depends on the shape is worked out when the program is built. With a loop here, the
// search is 20 times slower. The warning that this is too large to inline does no harm, but after
// an edit, see that `stet build -v` still lists a version for AVX-512 of each caller.
pub inline fn each_shape(visit: fn(Int, Shape)) {
  each_index(index => visit(index, Shape { cells: shape_cells[index] }))
}

inline fn each_index(visit: fn(Int)) {
  visit(0)
  six_from(1, visit)
  six_from(7, visit)
  six_from(13, visit)
}

inline fn six_from(first: Int, visit: fn(Int)) {
  visit(first)
  visit(first + 1)
  visit(first + 2)
  visit(first + 3)
  visit(first + 4)
  visit(first + 5)
}

pub inline fn Shape.width(self) -> Int { (@cells.bit_width() + side - 1) / side }

// In each of its columns, a shape fills the levels from `bottom` up to, but not including, `top`.
pub inline fn Shape.bottom(self, column: Int) -> Int { @part(column).trailing_zeros() }
pub inline fn Shape.top(self, column: Int) -> Int { @part(column).bit_width() }

// How many cells the shape has in a column, which is 0 beside it.
pub inline fn Shape.lift(self, column: Int) -> Int { @part(column).count_ones() }

inline fn Shape.part(self, column: Int) -> Cells { columns.shift(@cells, -side * column) & 0xff }

// Returns the union of a set for each of the shape's columns.
pub inline fn Shape.in_any_column(self, cells_for: fn(Int) -> Cells) -> Cells {
  var cells = cells_for(0)
  if @width() > 1 { cells |= cells_for(1) }
  if @width() > 2 { cells |= cells_for(2) }
  if @width() > 3 { cells |= cells_for(3) }
  cells
}

pub proof fn columns_describe_the_shape(shape: Shape) {
  require shape.is_listed()
  claim columns.is_just(shape.cells, (column, level) => {
    column < shape.width()
      and shape.bottom(column) <= level < shape.bottom(column) + shape.lift(column)
  }) by bits
}
