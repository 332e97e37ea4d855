// Why `touching` finds just the gems that are next to a hole.
part of holes

proof fn window_at(gems: Cells, anchor: Spot, column: Int, bottom: Int, top: Int) {
  require anchor.is_on_board(),
    -1 <= column <= 4,
    0 <= bottom < top <= 4,
    anchor.level + top <= side
  claim anchor.is_in(any_between(gems, column, bottom, top))
    == any up in 0..4 { bottom <= up < top and anchor.moved(column, up).is_in(gems) } by bits
}

proof fn touching_beside(hole: Hole, gems: Cells, column: Int, end: Column) {
  spec (bottom, top) = (hole.shape.bottom(end), hole.shape.top(end))

  require hole.is_open(),
    (column == -1 and end == 0) or (column == hole.width() and end == column - 1)

  claim hole.anchor.is_in(any_between(gems, column, bottom, top)) == hole.touches_in(column, gems)

  geometry(hole)
  shape_at(hole, end)
  window_at(gems, hole.anchor, column, bottom, top)
  prove every level in 0..=side {
    hole.touches_at(column, level, gems)
      == (hole.bottom(end) <= level < hole.top(end) and hole.spot(column, level).is_in(gems))
  }

  prove every up in bottom..top {
    hole.anchor.moved(column, up).is_in(gems)
      == hole.touches_at(column, hole.anchor.level + up, gems)
  }
}

proof fn near_at(gems: Cells, cut: Spot, under: Level, over: Level) {
  require cut.is_on_board()
  claim cut.is_in(gems | raise(gems, 1) | raise(gems, under) | lower(gems, over))
    == (cut.is_in(gems)
      or cut.moved(0, -1).is_in(gems)
      or cut.moved(0, -under).is_in(gems)
      or cut.moved(0, over).is_in(gems)) by bits
}

proof fn four_levels_touch(hole: Hole, gems: Cells, column: Column, under: Int, over: Int) {
  spec (before, after) = (max(column - 1, 0), min(column + 1, hole.width() - 1))
  spec cut = hole.spot(column, hole.bottom(column))

  require hole.is_open(), hole.spans(column)
  require under == max(1, hole.bottom(column) - min(hole.bottom(before), hole.bottom(after)))
  require over == max(1, max(hole.top(before), hole.top(after)) - hole.top(column))

  claim hole.touches_in(column, gems)
    == (cut.is_in(gems)
      or cut.moved(0, -1).is_in(gems)
      or cut.moved(0, -under).is_in(gems)
      or cut.moved(0, over - 1).is_in(gems))

  geometry(hole)
  (bottom, top) = (hole.bottom(column), hole.top(column))
  prove hole.is_regular_at(before) and hole.is_regular_at(column) and hole.is_regular_at(after)
  prove under <= 2 and over <= 2 and top + over <= side + 1
  prove every level in 0..=side {
    hole.touches_at(column, level, gems)
      == ((bottom - under <= level < bottom and hole.spot(column, level).is_in(gems))
        or (top <= level < top + over and cut.moved(0, level - top).is_in(gems)))
  }

  prove if cut.moved(0, -1).is_in(gems) {
    bottom >= 1 and hole.touches_at(column, bottom - 1, gems)
  }

  prove if cut.moved(0, -under).is_in(gems) {
    bottom >= under and hole.touches_at(column, bottom - under, gems)
  }
}

proof fn touching_within(hole: Hole, gems: Cells, column: Column) {
  require hole.is_open(), hole.spans(column)
  claim hole.anchor.is_in(touching_in(hole.shape, column, gems)) == hole.touches_in(column, gems)

  geometry(hole)
  (before, after) = (max(column - 1, 0), min(column + 1, hole.width() - 1))
  under = max(1, hole.bottom(column) - min(hole.bottom(before), hole.bottom(after)))
  over = max(1, max(hole.top(before), hole.top(after)) - hole.top(column))
  near = gems | raise(gems, 1) | raise(gems, under) | lower(gems, over - 1)
  cut = hole.spot(column, hole.bottom(column))
  near_at(gems, cut, under, over - 1)
  four_levels_touch(hole, gems, column, under, over)
  shape_at(hole, before)
  shape_at(hole, column)
  shape_at(hole, after)
  shifted_at(near, hole.anchor, column, hole.shape.bottom(column))
}

proof fn touching_returns(shape: Shape, gems: Cells) {
  require shape.is_listed()
  claim touching(shape, gems) returns _
}

proof fn touching_by_column(hole: Hole, gems: Cells) {
  require hole.is_open()
  claim hole.anchor.is_in(touching(hole.shape, gems))
    == any column in -1..5 { hole.touches_in(column, gems) }

  shape_at(hole, 0)
  touching_returns(hole.shape, gems)
  touching_beside(hole, gems, -1, 0)
  touching_beside(hole, gems, hole.width(), hole.width() - 1)
  touching_within(hole, gems, 0)  // Every shape has a first column.
  if hole.spans(1) { touching_within(hole, gems, 1) }
  if hole.spans(2) { touching_within(hole, gems, 2) }
  if hole.spans(3) { touching_within(hole, gems, 3) }
  prove every column in -1..5 { column <= hole.width() or not hole.touches_in(column, gems) }
  last = hole.shape.width() - 1
  left = any_between(gems, -1, hole.shape.bottom(0), hole.shape.top(0))
  right = any_between(gems, last + 1, hole.shape.bottom(last), hole.shape.top(last))
  any_column_at(
    hole.anchor,
    hole.width(),
    touching_in(hole.shape, 0, gems),
    if hole.spans(1) { touching_in(hole.shape, 1, gems) } else { 0 },
    if hole.spans(2) { touching_in(hole.shape, 2, gems) } else { 0 },
    if hole.spans(3) { touching_in(hole.shape, 3, gems) } else { 0 },
  )
  sets_at(hole.anchor, left, right)
  sets_at(
    hole.anchor,
    left | right,
    hole.shape.in_any_column(column => touching_in(hole.shape, column, gems)),
  )
}
