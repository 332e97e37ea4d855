// What it means to open a hole, one cell at a time. The sieve is proved to follow it.
part of holes

spec data Hole { base: Board, shape: Shape, anchor: Spot }

// The sieve is only asked about one of the 19 shapes, on a board that has no floating gems.
spec fn Hole.is_tried(self) -> Bool {
  @shape.is_listed() and columns.is_packed(@base.occupied()) and @anchor.is_on_board()
}

// In these, columns are counted from the anchor's, and levels from the floor.
spec fn Hole.spot(self, column: Int, level: Int) -> Spot {
  Spot { column: @anchor.column + column, level }
}

spec fn Hole.width(self) -> Int {
  opaque
  @shape.width()
}

spec fn Hole.spans(self, column: Int) -> Bool { 0 <= column < @width() }

spec fn Hole.bottom(self, column: Int) -> Int {
  opaque
  if 0 <= column < side { @anchor.level + @shape.bottom(column) } else { 0 }
}

spec fn Hole.lift(self, column: Int) -> Int {
  opaque
  if 0 <= column < side { @shape.lift(column) } else { 0 }
}

// Each of its columns is on the board, rests on something, and lifts no gem past the ceiling.
spec fn Hole.fits(self) -> Bool {
  opaque
  every column in 0..4 {
    if @spans(column) { @fits_in(column) }
  }
}

spec fn Hole.fits_in(self, column: Int) -> Bool {
  @anchor.column + column < side
    and (@bottom(column) == 0 or @base.code_at(@spot(column, @bottom(column) - 1)) != 0)
    and @base.code_at(@spot(column, side - @lift(column))) == 0
}

// Says that a cell is in the hole or over it.
spec fn Hole.lifts(self, spot: Spot) -> Bool {
  column = spot.column - @anchor.column
  @spans(column) and spot.level >= @bottom(column)
}

// Where a gem was before the hole was opened.
spec fn Hole.source(self, spot: Spot) -> Spot {
  if @lifts(spot) { spot.moved(0, -@lift(spot.column - @anchor.column)) } else { spot }
}

spec fn Hole.has(self, spot: Spot) -> Bool { @lifts(spot) and not @lifts(@source(spot)) }

// Says that one of the gems is in a cell once the hole is open.
spec fn Hole.brings(self, gems: Cells, spot: Spot) -> Bool {
  not @has(spot) and @source(spot).is_in(gems)
}

spec fn Hole.opened(self) -> Board {
  opaque
  Board {
    ones: cells_where(spot => @brings(@base.ones, spot)),
    twos: cells_where(spot => @brings(@base.twos, spot)),
    fours: cells_where(spot => @brings(@base.fours, spot)),
  }
}

spec fn cells_where(belongs: fn(Spot) -> Bool) -> Cells {
  opaque

  claim every spot: Spot { spot.is_in(result) == (spot.is_on_board() and belongs(spot)) }

  first_cells_where(64, belongs)
}

spec fn first_cells_where(count: Int, belongs: fn(Spot) -> Bool) -> Cells {
  require count <= 64
  claim every bit in 0..64 {
    has_bit(result, bit)
      == (bit < count and belongs(Spot { column: bit / side, level: bit % side }))
  }

  if count <= 0 { return 0 }
  last = count - 1
  first_cells_where(last, belongs)
    | (if belongs(Spot { column: last / side, level: last % side }) { u64(1) <<% last } else { 0 })
}

spec fn Hole.is_cut_at(self, column: Int, cells: Cells) -> Bool {
  opaque
  @spans(column) and @spot(column, @bottom(column)).is_in(cells)
}

// Says that one of a column's gems is next to the hole.
spec fn Hole.touches_in(self, column: Int, gems: Cells) -> Bool {
  opaque
  any level in 0..=side { @touches_at(column, level, gems) }
}

spec fn Hole.touches_at(self, column: Int, level: Int, gems: Cells) -> Bool {
  opaque
  @brings(gems, @spot(column, level)) and @spot(column, level).any_around(next => @has(next))
}

pub proof fn touching_is_exact(base: Board, shape: Shape, anchor: Spot, gems: Cells) {
  spec hole = Hole { base, shape, anchor }

  require hole.is_tried(), hole.fits()

  claim anchor.is_in(touching(shape, gems)) == any column in -1..5 { hole.touches_in(column, gems) }

  touching_by_column(hole, gems)
}

pub proof fn cutting_is_exact(base: Board, shape: Shape, anchor: Spot, cells: Cells) {
  spec hole = Hole { base, shape, anchor }

  require hole.is_tried(), hole.fits()

  claim anchor.is_in(cutting(shape, cells)) == any column in 0..4 { hole.is_cut_at(column, cells) }

  cutting_by_column(hole, cells)
}

spec fn Hole.is_wanted(self) -> Bool {
  opaque
  @fits() and @opened().groups() == 0
}

// Says that a set has the anchors of the wanted holes, and no others.
spec fn is_sieved(base: Board, shape: Shape, anchors: Cells) -> Bool {
  opaque
  every anchor: Spot {
    hole = Hole { base, shape, anchor }
    not hole.is_tried() or anchor.is_in(anchors) == hole.is_wanted()
  }
}

spec fn lane_is_sieved(bases: Boards, anchors: Anchors, lane: rows.Lane, shapes_done: Int) -> Bool {
  every index in 0..shape_count {
    index >= shapes_done
      or is_sieved(
        bases.get(lane),
        Shape { cells: shapes.shape_cells[index] },
        anchors[lane_count * index + lane],
      )
  }
}
