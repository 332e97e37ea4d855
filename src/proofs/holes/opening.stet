// What an opened board holds, and where a hole can be cut.
part of holes

spec fn Hole.top(self, column: Int) -> Int { @bottom(column) + @lift(column) }

spec fn Hole.is_open(self) -> Bool {
  opaque

  claim if result { @anchor.is_on_board() and 1 <= @width() <= 4 }

  @is_tried() and @fits()
}

// All that the sieve needs of a shape. Each column overlaps the next, and sticks out past it by at
// most one cell, or two if that's the last.
spec fn Hole.is_regular_at(self, column: Int) -> Bool {
  next = column + 1
  @anchor.level <= @bottom(column) <= @anchor.level + 2
    and @bottom(column) < @top(column) <= @anchor.level + 4
    and (not @spans(next)
      or (@bottom(column) < @top(next)
        and @bottom(next) < @top(column)
        and @top(column) - 2 <= @top(next) <= @top(column) + 2))
    and (not @spans(next + 1)
      or (@top(column) <= @top(next) + 1 and @bottom(next) <= @bottom(column) + 1))
}

proof fn shapes_are_regular(hole: Hole) {
  require hole.is_tried()
  claim 1 <= hole.width() <= 4
  claim every column in 0..4 {
    if hole.spans(column) { hole.is_regular_at(column) } else { hole.lift(column) == 0 }
  } by {
    column_is_regular(hole.shape, column)
  }
}

proof fn column_is_regular(shape: Shape, column: Column) {
  spec (bottom, next) = (shape.bottom(column), column + 1)
  spec (top, next_top) = (bottom + shape.lift(column), shape.bottom(next) + shape.lift(next))

  require shape.is_listed()

  claim if column >= shape.width() { shape.lift(column) == 0 } by bits
  claim if column < shape.width() { bottom <= 2 and bottom < top <= 4 } by bits
  claim if next < shape.width() {
    bottom < next_top and shape.bottom(next) < top and top - 2 <= next_top <= top + 2
  } by bits

  claim if next + 1 < shape.width() {
    top <= next_top + 1 and shape.bottom(next) <= bottom + 1
  } by bits
}

proof fn gems_are_stacked(base: Board, column: Int, low: Int, high: Int) {
  require columns.is_packed(base.occupied())
  claim if 0 <= low <= high and base.code_at(Spot { column, level: high }) != 0 {
    base.code_at(Spot { column, level: low }) != 0
  } by bits
}

proof fn geometry(hole: Hole) {
  require hole.is_open()
  claim every column in 0..4 {
    if hole.spans(column) {
      hole.is_regular_at(column) and hole.top(column) <= side and hole.anchor.column + column < side
    } else {
      hole.lift(column) == 0
    }
  } by {
    shapes_are_regular(hole)
    gems_are_stacked(
      hole.base,
      hole.anchor.column + column,
      side - hole.lift(column),
      hole.bottom(column) - 1,
    )
  }
}

proof fn opened_at(hole: Hole, spot: Spot) {
  require hole.is_open()
  claim hole.opened().code_at(spot)
    == if hole.has(spot) { 0 } else { hole.base.code_at(hole.source(spot)) }

  geometry(hole)
  gems_are_stacked(
    hole.base,
    spot.column,
    side - hole.lift(spot.column - hole.anchor.column),
    hole.source(spot).level,
  )
}

proof fn shape_at(hole: Hole, column: Column) {
  require hole.is_open(), hole.spans(column)
  claim hole.shape.width() == hole.width() and hole.shape.lift(column) == hole.lift(column)
  claim hole.anchor.level + hole.shape.bottom(column) == hole.bottom(column)
  claim hole.anchor.level + hole.shape.top(column) == hole.top(column)

  top_is_over_the_lift(hole.shape, column)
}

proof fn top_is_over_the_lift(shape: Shape, column: Column) {
  require shape.is_listed(), column < shape.width()
  claim shape.top(column) == shape.bottom(column) + shape.lift(column)

  // A proof by bits can't follow `bit_width`, so this says where the highest bit is.
  top = shape.bottom(column) + shape.lift(column)
  prove 1 <= top <= 4 by bits
  prove shape_byte(shape, column) >> (top - 1) == 1 by bits
  width_is_over_the_highest_bit(shape_byte(shape, column), top)
}

spec fn shape_byte(shape: Shape, column: Column) -> Cells {
  shift(shape.cells, -side * column) & 0xff
}

proof fn width_is_over_the_highest_bit(byte: Cells, width: Level) {
  require width > 0, byte >> (width - 1) == 1
  claim byte.bit_width() == width
}

proof fn shifted_at(cells: Cells, spot: Spot, across: Int, up: Int) {
  spec bits = side * across + up

  require spot.is_on_board(), -side < across < side, 0 <= spot.level + up < side, -side < up < side

  claim spot.is_in(shift(cells, -bits)) == spot.moved(across, up).is_in(cells) by bits
  claim if bits >= 0 {
    spot.is_in(cells >> bits) == spot.moved(across, up).is_in(cells)
  } by bits
}

proof fn sets_at(spot: Spot, a: Cells, b: Cells) {
  claim spot.is_in(a | b) == (spot.is_in(a) or spot.is_in(b))
  claim spot.is_in(a & ~b) == (spot.is_in(a) and not spot.is_in(b))
  claim spot.is_in(~a) == (spot.is_on_board() and not spot.is_in(a))
}

proof fn any_column_at(spot: Spot, width: Int, a: Cells, b: Cells, c: Cells, d: Cells) {
  spec two = if width > 1 { a | b } else { a }
  spec three = if width > 2 { two | c } else { two }
  claim spot.is_in(if width > 3 { three | d } else { three })
    == (spot.is_in(a)
      or (width > 1 and spot.is_in(b))
      or (width > 2 and spot.is_in(c))
      or (width > 3 and spot.is_in(d)))
}

proof fn cutting_within(hole: Hole, cells: Cells, column: Column) {
  require hole.is_open()
  claim hole.is_cut_at(column, cells)
    == (hole.spans(column)
      and hole.anchor.is_in(lower(cells >> (side * column), hole.shape.bottom(column))))
}

proof fn cutting_by_column(hole: Hole, cells: Cells) {
  require hole.is_open()
  claim hole.anchor.is_in(cutting(hole.shape, cells))
    == any column in 0..4 { hole.is_cut_at(column, cells) }

  prove every column in 0..4 { not hole.spans(column) or hole.shape.bottom(column) < side }

  cutting_within(hole, cells, 0)
  cutting_within(hole, cells, 1)
  cutting_within(hole, cells, 2)
  cutting_within(hole, cells, 3)
}
