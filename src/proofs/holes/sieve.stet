// Why the sieve keeps just the holes that fit and leave no group. Each sign of a group is a line in
// one of the hole's columns, a crossing in one of its halves, or wholly beside it.
part of holes

spec fn lines_of(base: Board) -> Cells {
  links = base.links_up()
  links & (links >> 1) & (links >> 2)
}

proof fn lines_at(base: Board, spot: Spot) {
  claim spot.is_in(lines_of(base)) == starts_line(base, spot) by bits
}

// Says that a column has a line that a cut wouldn't break.
spec fn keeps_line(lines: Cells, cut: Spot) -> Bool {
  opaque
  any level in 0..8 {
    (level >= cut.level or level + 4 <= cut.level) and has_cell(lines, cut.column, level)
  }
}

proof fn cut_masks_at(occupied: Cells, lines: Cells, lift: Level, cut: Spot) {
  spec crowded = columns.whole_columns((occupied >> (side - lift)) & floor)

  require lift > 0, cut.is_on_board()

  claim cut.is_in((occupied <<% 1) | floor)
    == (cut.level == 0 or cut.moved(0, -1).is_in(occupied)) by bits
  claim cut.is_in(crowded) == has_cell(occupied, cut.column, side - lift) by bits
  claim cut.is_in(columns.at_or_below(lines) | columns.at_or_above(raise(lines, 4)))
    == keeps_line(lines, cut) by bits
}

proof fn cuts_at(base: Board, lift: Level, cut: Spot) {
  spec highest = Spot { column: cut.column, level: side - lift }

  require lift > 0

  claim cut.is_in(cuts(base, lift))
    == (cut.is_on_board()
      and (cut.level == 0 or base.code_at(cut.moved(0, -1)) != 0)
      and base.code_at(highest) == 0
      and not keeps_line(lines_of(base), cut))

  if not cut.is_on_board() { return }
  lines = lines_of(base)
  supported = (base.occupied() <<% 1) | floor
  lined = columns.at_or_below(lines) | columns.at_or_above(raise(lines, 4))
  crowded = columns.whole_columns((base.occupied() >> (side - lift)) & floor)
  cut_masks_at(base.occupied(), lines, lift, cut)
  occupied_has_the_gems(base, highest)
  sets_at(cut, supported, lined)
  sets_at(cut, supported & ~lined, crowded)
}

spec fn Hole.keeps_line_in(self, column: Int) -> Bool {
  opaque
  @spans(column) and keeps_line(lines_of(@base), @spot(column, @bottom(column)))
}

spec fn Hole.is_blocked_in(self, column: Int) -> Bool {
  opaque
  @is_tried()
    and @spans(column)
    and 0 <= column < 4
    and @anchor.is_in(blocked_in(@base, @shape, column))
}

proof fn blocked_at(hole: Hole, column: Column) {
  require hole.is_tried(), column < 4
  claim if hole.spans(column) and hole.bottom(column) < side {
    hole.is_blocked_in(column) == (not hole.fits_in(column) or hole.keeps_line_in(column))
  }

  if not hole.spans(column) or hole.bottom(column) >= side { return }
  column_is_regular(hole.shape, column)
  cuts_at(hole.base, hole.lift(column), hole.spot(column, hole.bottom(column)))
}

// A cut that's past the ceiling is read from the next column's bits. But then this one is blocked.
spec fn lowest_column(shape: Shape) -> Column {
  opaque
  if reaches_all(shape, 0) { 0 } else if reaches_all(shape, 1) { 1 } else { 2 }
}

spec fn reaches_all(shape: Shape, low: Column) -> Bool {
  shape.bottom(low) == 0 and every column in 0..4 {
    shape.lift(column) == 0 or shape.bottom(column) < shape.lift(low)
  }
}

proof fn lowest_column_reaches_all(shape: Shape) {
  spec lowest = lowest_column(shape)

  require shape.is_listed()

  claim lowest < shape.width() and shape.bottom(lowest) == 0
  claim every column in 0..4 {
    shape.lift(column) == 0 or shape.bottom(column) < shape.lift(lowest)
  }

  prove reaches_all(shape, 0) or reaches_all(shape, 1) or reaches_all(shape, 2) by bits
  column_is_regular(shape, lowest)
}

proof fn unblocked_holes_fit(hole: Hole) {
  require hole.is_tried()
  claim (any column in 0..4 { hole.is_blocked_in(column) })
    == (not hole.fits() or any column in 0..4 { hole.keeps_line_in(column) })

  lowest = lowest_column(hole.shape)
  shapes_are_regular(hole)
  lowest_column_reaches_all(hole.shape)
  blocked_at(hole, lowest)
  if not hole.fits_in(lowest) { return }
  gems_are_stacked(
    hole.base,
    hole.anchor.column + lowest,
    side - hole.lift(lowest),
    hole.bottom(lowest) - 1,
  )
  prove every column in 0..4 {
    hole.is_blocked_in(column)
      == (hole.spans(column) and (not hole.fits_in(column) or hole.keeps_line_in(column)))
  } by {
    blocked_at(hole, column)
  }
}

spec fn Hole.has_line_in(self, column: Int) -> Bool {
  opaque
  @spans(column) and any level in 0..8 { starts_line(@opened(), @spot(column, level)) }
}

proof fn line_at(hole: Hole, column: Int, level: Int) {
  spec (spot, source) = (hole.spot(column, level), hole.source(hole.spot(column, level)))

  require hole.is_open(), hole.spans(column)

  claim starts_line(hole.opened(), spot)
    == ((level >= hole.top(column) or level + 4 <= hole.bottom(column))
      and source.is_in(lines_of(hole.base)))

  column_geometry(hole, column)
  lines_at(hole.base, source)
  opened_at(hole, spot)
  opened_at(hole, spot.moved(0, 1))
  opened_at(hole, spot.moved(0, 2))
  opened_at(hole, spot.moved(0, 3))
}

proof fn kept_lines_are_left(hole: Hole, column: Int) {
  require hole.is_open()
  claim hole.keeps_line_in(column) == hole.has_line_in(column)

  if not hole.spans(column) { return }
  column_geometry(hole, column)
  prove every level in 0..8 {
    if starts_line(hole.opened(), hole.spot(column, level)) { hole.keeps_line_in(column) }
  } by {
    line_at(hole, column, level)
  }

  prove every level in 0..8 {
    if (level >= hole.bottom(column) or level + 4 <= hole.bottom(column))
        and hole.spot(column, level).is_in(lines_of(hole.base)) {
      hole.has_line_in(column)
    }
  } by {
    lifted = if level >= hole.bottom(column) { level + hole.lift(column) } else { level }
    line_at(hole, column, lifted)
    lines_at(hole.opened(), hole.spot(column, lifted))
  }
}

spec fn Hole.has_crossing(self, is_over: Bool) -> Bool {
  any column in -1..@width() { View { hole: self, is_over }.has_crossing(column) }
}

spec fn Hole.has_line(self) -> Bool {
  any column in 0..4 { @has_line_in(column) }
}

proof fn blocked_by_column(hole: Hole) {
  require hole.is_tried()
  claim hole.anchor.is_in(blocked(hole.base, hole.shape))
    == (hole.is_blocked_in(0)
      or hole.is_blocked_in(1)
      or hole.is_blocked_in(2)
      or hole.is_blocked_in(3))

  sieve_returns(hole.base, hole.shape)
  shapes_are_regular(hole)
  any_column_at(
    hole.anchor,
    hole.width(),
    blocked_in(hole.base, hole.shape, 0),
    if hole.spans(1) { blocked_in(hole.base, hole.shape, 1) } else { 0 },
    if hole.spans(2) { blocked_in(hole.base, hole.shape, 2) } else { 0 },
    if hole.spans(3) { blocked_in(hole.base, hole.shape, 3) } else { 0 },
  )
}

proof fn blocked_is_exact(hole: Hole) {
  require hole.is_tried()
  claim hole.anchor.is_in(blocked(hole.base, hole.shape)) == (not hole.fits() or hole.has_line())

  blocked_by_column(hole)
  unblocked_holes_fit(hole)
  if not hole.fits() { return }
  prove every column in 0..4 { hole.keeps_line_in(column) == hole.has_line_in(column) } by {
    kept_lines_are_left(hole, column)
  }
}

proof fn liftable_is_exact(hole: Hole) {
  spec (base, shape, anchor) = (hole.base, hole.shape, hole.anchor)

  require hole.is_tried()

  claim anchor.is_in(liftable(base, shape))
    == (hole.fits() and not hole.has_line() and not hole.has_crossing(true))

  sieve_returns(base, shape)
  blocked_is_exact(hole)
  sets_at(anchor, ~blocked(base, shape), Half { base, shape, is_over: true }.grouping())
  if hole.fits() { grouping_is_exact(View { hole, is_over: true }) }
}

proof fn sieve_returns(base: Board, shape: Shape) {
  require shape.is_listed()
  claim every column in 0..shape.width() { blocked_in(base, shape, column) returns _ }
  claim blocked(base, shape) returns _
  claim grouping_beside(base, shape) returns _
  claim Half { base, shape, is_over: true }.grouping() returns _ by {
    grouping_returns(Half { base, shape, is_over: true })
  }

  claim Half { base, shape, is_over: false }.grouping() returns _ by {
    grouping_returns(Half { base, shape, is_over: false })
  }
}

// The last gems of the fours that `grouping_beside` finds, from the left or from the right.
spec fn ends_of(base: Board, is_left: Bool) -> Cells {
  opaque
  toward = if is_left { side } else { -side }
  lines_of(base)
    | (bridges_of(base, is_left)
      & reach_four(flank(base, toward, toward), Runs.of(base.links_up(), 1, no_edge), 0))
}

proof fn end_masks_at(
  lines: Cells,
  bridges: Cells,
  twos: Cells,
  threes: Cells,
  own: Runs,
  spot: Spot,
) {
  require own.edge == no_edge, spot.is_on_board()
  claim spot.is_in(lines | (bridges & reach_four(Runs.beside(twos, threes), own, 0)))
    == (spot.is_in(lines)
      or (spot.is_in(bridges)
        and (spot.is_in(threes)
          or spot.is_in(own.threes.2)
          or (spot.is_in(twos) and spot.is_in(own.twos.1))))) by bits
}

proof fn whole_runs_at(base: Board, spot: Spot) {
  spec runs = Runs.of(base.links_up(), 1, no_edge)

  require spot.is_on_board()

  claim spot.is_in(runs.twos.1) == is_in_two(base, spot, 0) by bits
  claim spot.is_in(runs.threes.2) == is_in_three(base, spot, 0) by bits
}

proof fn ends_at(base: Board, is_left: Bool, spot: Spot) {
  require spot.is_on_board()
  claim spot.is_in(ends_of(base, is_left))
    == (starts_line(base, spot)
      or if is_left { crosses(base, spot.moved(-1, 0), -1, 0) } else { crosses(base, spot, 0, 1) })

  toward = if is_left { side } else { -side }
  far = flank(base, toward, toward)
  end_masks_at(
    lines_of(base),
    bridges_of(base, is_left),
    far.twos.1,
    far.threes.2,
    Runs.of(base.links_up(), 1, no_edge),
    spot,
  )
  lines_at(base, spot)
  flank_links_at(base, is_left, spot)
  flank_is_moved(base, is_left, away_of(is_left), spot)
  whole_runs_at(base, spot)
}

proof fn spread_ends_at(right_ends: Cells, left_ends: Cells, width: Level, anchor: Spot) {
  require anchor.is_on_board()
  claim anchor.is_in(
    (columns.from_first_column(right_ends) <<% side)
      | (columns.up_to_last_column(left_ends) >> (side * width))
  )
    == any column in 0..8 {
      any level in 0..8 {
        is_end(right_ends, left_ends, anchor.column, anchor.column + width, Spot { column, level })
      }
    } by bits
}

spec fn is_end(right_ends: Cells, left_ends: Cells, start: Int, end: Int, spot: Spot) -> Bool {
  opaque
  (spot.column < start and spot.is_in(right_ends)) or (spot.column >= end and spot.is_in(left_ends))
}

spec fn Hole.has_end_at(self, spot: Spot) -> Bool {
  is_end(
    ends_of(@base, true),
    ends_of(@base, false),
    @anchor.column,
    @anchor.column + @width(),
    spot,
  )
}

spec fn Hole.has_sign_beside(self) -> Bool {
  any column in 0..8 {
    any level in 0..8 { @has_end_at(Spot { column, level }) }
  }
}

proof fn beside_is_exact(hole: Hole) {
  require hole.is_open()
  claim hole.anchor.is_in(grouping_beside(hole.base, hole.shape)) == hole.has_sign_beside()

  spread_ends_at(ends_of(hole.base, true), ends_of(hole.base, false), hole.width(), hole.anchor)
}

proof fn end_is_a_sign(hole: Hole, spot: Spot) {
  spec column = spot.column - hole.anchor.column
  spec link = if column < 0 { spot.moved(-1, 0) } else { spot }

  require hole.is_open(), spot.is_on_board()

  claim hole.has_end_at(spot)
    == (not hole.spans(column)
      and (starts_line(hole.opened(), spot) or is_crossing(hole.opened(), link, hole.pivot())))

  if hole.spans(column) { return }
  ends_at(hole.base, column < 0, spot)
  runs_beside_stay(hole, spot, 0)
  runs_beside_stay(hole, spot.moved(away_of(column < 0), 0), away_of(column < 0))
  opened_at(hole, link)
  opened_at(hole, link.moved(1, 0))
}

spec fn Hole.is_spoiled(self) -> Bool {
  @has_line() or @has_crossing(true) or @has_crossing(false) or @has_sign_beside()
}

proof fn sign_is_found(hole: Hole, spot: Spot) {
  require hole.is_open()
  claim if is_sign(hole.opened(), spot, hole.pivot()) { hole.is_spoiled() }

  if not is_sign(hole.opened(), spot, hole.pivot()) { return }
  (column, next) = (spot.column - hole.anchor.column, spot.moved(1, 0))
  prove hole.spot(column, spot.level) == spot
  if starts_line(hole.opened(), spot) {
    end_is_a_sign(hole, spot)
    prove hole.has_line_in(column)
      or hole.has_end_at(Spot { column: spot.column, level: spot.level })
    return
  }

  prove hole.opened().are_linked(spot, next)
  prove spot.is_on_board() and next.is_on_board()
  if column < -1 or column >= hole.width() {
    end_is_a_sign(hole, Spot { column: spot.column + Int(column < 0), level: spot.level })
    return
  }

  column_geometry(hole, column)
  opened_at(hole, spot)
  opened_at(hole, next)
  view = View { hole, is_over: hole.lifts(spot) or hole.lifts(next) }
  prove view.has_crossing_at(column, spot.level)
}

proof fn spoiled_holes_leave_groups(hole: Hole) {
  spec (opened, pivot) = (hole.opened(), hole.pivot())

  require hole.is_open()

  claim hole.is_spoiled() == (opened.groups() != 0)

  groups_have_signs(opened, pivot)
  if has_sign(opened, pivot) {
    prove every spot: Spot {
      if is_sign(opened, spot, pivot) { hole.is_spoiled() }
    } by {
      sign_is_found(hole, spot)
    }

    return
  }

  prove every spot: Spot {
    not starts_line(opened, spot) and not is_crossing(opened, spot, pivot)
  }

  prove every spot: Spot {
    if spot.is_on_board() { not hole.has_end_at(spot) }
  } by {
    end_is_a_sign(hole, spot)
  }

  prove not hole.has_crossing(true) and not hole.has_crossing(false)
}

proof fn sieve_finds_every_sign(hole: Hole) {
  spec (base, shape, anchor) = (hole.base, hole.shape, hole.anchor)

  require hole.is_tried()

  claim anchor.is_in(
    liftable(base, shape)
      & ~(Half { base, shape, is_over: false }.grouping() | grouping_beside(base, shape))
  ) == hole.is_wanted()

  (under, beside) = (Half { base, shape, is_over: false }.grouping(), grouping_beside(base, shape))
  sets_at(anchor, under, beside)
  sets_at(anchor, liftable(base, shape), under | beside)
  liftable_is_exact(hole)
  if not hole.fits() { return }
  grouping_is_exact(View { hole, is_over: false })
  beside_is_exact(hole)
  spoiled_holes_leave_groups(hole)
}

proof fn sieve_is_sieved(base: Board, shape: Shape) {
  spec anchors = liftable(base, shape)
    & ~(Half { base, shape, is_over: false }.grouping() | grouping_beside(base, shape))

  require shape.is_listed()

  claim is_sieved(base, shape, anchors)

  prove every anchor: Spot {
    not Hole { base, shape, anchor }.is_tried()
      or anchor.is_in(anchors) == Hole { base, shape, anchor }.is_wanted()
  } by {
    hole = Hole { base, shape, anchor }
    if hole.is_tried() { sieve_finds_every_sign(hole) }
  }
}
