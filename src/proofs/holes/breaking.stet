// Why a hole that lifts a gem of the board's only four has no group under it or beside it.
part of holes

spec fn Hole.breaks_group(self) -> Bool {
  opaque
  @base.groups() == 0 or any spot: Spot { @lifts(spot) and spot.is_in(@base.groups()) }
}

proof fn cut_is_under_a_cell(hole: Hole, cells: Cells, column: Int) {
  require hole.is_open()
  claim hole.is_cut_at(column, columns.at_or_below(cells)) == any level in 0..8 {
    hole.lifts(hole.spot(column, level)) and hole.spot(column, level).is_in(cells)
  }

  geometry(hole)
}

proof fn cutting_is_breaking(hole: Hole) {
  spec group = hole.base.groups()

  require hole.is_open()

  claim hole.anchor.is_in(cutting(hole.shape, breaking_cuts(group))) == hole.breaks_group()

  cutting_by_column(hole, breaking_cuts(group))
  if group == 0 {
    column_geometry(hole, 0)
    prove hole.is_cut_at(0, ~u64(0))
    return
  }

  prove every column in 0..4 {
    if hole.is_cut_at(column, columns.at_or_below(group)) { hole.breaks_group() }
  }

  prove every spot: Spot {
    if hole.lifts(spot) and spot.is_in(group) {
      hole.anchor.is_in(cutting(hole.shape, breaking_cuts(group)))
    }
  } by {
    column = spot.column - hole.anchor.column
    cut_is_under_a_cell(hole, group, column)
  }
}

proof fn unbroken_group_is_left(hole: Hole) {
  require hole.is_open(), not hole.breaks_group()
  claim hole.opened().groups() != 0

  a = first_spot(hole.base.groups())
  (b, c, d) = hole.base.three_more(a)
  all_four_are_in_a_group(hole.base, a, b, c, d)
  prove every it: Spot {
    if hole.base.is_in_group(it) { hole.opened().code_at(it) == hole.base.code_at(it) }
  }

  prove hole.opened().is_four(a, b, c, d)
  prove hole.opened().is_in_group(a)
}

// The gems that don't move.
spec fn Hole.unmoved(self) -> Board {
  opaque
  @base.without(cells_where(spot => @lifts(spot)))
}

proof fn without_at(base: Board, cells: Cells, spot: Spot) {
  claim base.without(cells).code_at(spot)
    == if spot.is_in(cells) { 0 } else { base.code_at(spot) } by bits
}

proof fn unmoved_at(hole: Hole, spot: Spot) {
  require hole.is_open()
  claim hole.unmoved().code_at(spot) == if hole.lifts(spot) { 0 } else { hole.base.code_at(spot) }

  without_at(hole.base, cells_where(it => hole.lifts(it)), spot)
}

spec fn Hole.is_low(self, spot: Spot) -> Bool { not @lifts(spot) or @has(spot) }

proof fn low_gems_are_unmoved(hole: Hole, spot: Spot) {
  require hole.is_open()
  claim if hole.is_low(spot) { hole.unmoved().code_at(spot) == hole.opened().code_at(spot) }
  claim if hole.has(spot) { hole.opened().code_at(spot) == 0 }

  unmoved_at(hole, spot)
}

// Says that a gem doesn't move, and that going `away` from it doesn't lead back to the hole.
spec fn Hole.is_clear(self, spot: Spot, away: Int) -> Bool {
  column = spot.column - @anchor.column
  -1 <= away <= 1
    and not @lifts(spot)
    and (column >= 0 or away <= 0)
    and (column < @width() or away >= 0)
}

// No gem under the hole touches one that's over it.
proof fn link_is_unmoved(hole: Hole, spot: Spot, across: Int, up: Int) {
  require hole.is_open()
  claim if hole.is_clear(spot, across) and is_linked(hole.opened(), spot, across, up) {
    is_linked(hole.unmoved(), spot, across, up) and not hole.lifts(spot.moved(across, up))
  }

  column_geometry(hole, spot.column - hole.anchor.column)
  column_geometry(hole, spot.column - hole.anchor.column + across)
  low_gems_are_unmoved(hole, spot)
  low_gems_are_unmoved(hole, spot.moved(across, up))
}

proof fn two_is_unmoved(hole: Hole, spot: Spot, away: Int) {
  require hole.is_open()
  claim if hole.is_clear(spot, away) and is_in_two(hole.opened(), spot, away) {
    is_in_two(hole.unmoved(), spot, away)
  }

  link_is_unmoved(hole, spot, 0, 1)
  link_is_unmoved(hole, spot, 0, -1)
  link_is_unmoved(hole, spot, away, 0)
}

proof fn three_is_unmoved(hole: Hole, spot: Spot, away: Int) {
  require hole.is_open(), hole.is_clear(spot, away)
  claim if is_in_three(hole.opened(), spot, away) { is_in_three(hole.unmoved(), spot, away) }

  link_is_unmoved(hole, spot, 0, 1)
  link_is_unmoved(hole, spot, 0, -1)
  link_is_unmoved(hole, spot, away, 0)
  link_is_unmoved(hole, spot.moved(0, 1), 0, 1)
  link_is_unmoved(hole, spot.moved(0, 1), away, 0)
  link_is_unmoved(hole, spot.moved(0, -1), 0, -1)
  link_is_unmoved(hole, spot.moved(0, -1), away, 0)
  two_is_unmoved(hole, spot.moved(away, 0), away)
}

proof fn crossing_is_unmoved(hole: Hole, spot: Spot) {
  spec (pivot, next) = (hole.pivot(), spot.moved(1, 0))

  require hole.is_open()

  claim if not hole.lifts(spot)
      and not hole.lifts(next)
      and is_crossing(hole.opened(), spot, pivot) {
    hole.unmoved().groups() != 0
  }

  if hole.lifts(spot) or hole.lifts(next) or not is_crossing(hole.opened(), spot, pivot) { return }
  (left, right) =
    (if spot.column <= pivot { -1 } else { 0 }, if spot.column >= pivot { 1 } else { 0 })
  low_gems_are_unmoved(hole, spot)
  low_gems_are_unmoved(hole, next)
  two_is_unmoved(hole, spot, left)
  two_is_unmoved(hole, next, right)
  three_is_unmoved(hole, spot, left)
  three_is_unmoved(hole, next, right)
  prove is_crossing(hole.unmoved(), spot, pivot)
  sign_is_in_group(hole.unmoved(), spot, pivot)
}

proof fn end_is_unmoved(hole: Hole, spot: Spot) {
  require hole.is_open()
  claim if spot.is_on_board() and hole.has_end_at(spot) { hole.unmoved().groups() != 0 }

  if not spot.is_on_board() or not hole.has_end_at(spot) { return }
  end_is_a_sign(hole, spot)
  if starts_line(hole.opened(), spot) {
    link_is_unmoved(hole, spot, 0, 1)
    link_is_unmoved(hole, spot.moved(0, 1), 0, 1)
    link_is_unmoved(hole, spot.moved(0, 2), 0, 1)
    prove starts_line(hole.unmoved(), spot)
    sign_is_in_group(hole.unmoved(), spot, 0)
  } else {
    crossing_is_unmoved(
      hole,
      if spot.column < hole.anchor.column { spot.moved(-1, 0) } else { spot },
    )
  }
}

proof fn low_signs_are_unmoved(hole: Hole) {
  spec under = View { hole, is_over: false }

  require hole.is_open(), hole.unmoved().groups() == 0

  claim not hole.has_crossing(false) and not hole.has_sign_beside()

  prove every spot: Spot { not spot.is_on_board() or not hole.has_end_at(spot) } by {
    end_is_unmoved(hole, spot)
  }

  prove every column in -1..hole.width() {
    every level in 0..8 { not under.has_crossing_at(column, level) }
  } by {
    crossing_is_unmoved(hole, hole.spot(column, level))
  }
}

spec fn less(cells: Cells, spot: Spot) -> Cells {
  opaque
  if spot.is_on_board() { cells & ~columns.cell(spot.column, spot.level) } else { cells }
}

proof fn one_less(cells: Cells, column: Column, level: Level) {
  spec spot = Spot { column, level }
  claim less(cells, spot).count_ones() + Int(spot.is_in(cells)) == cells.count_ones() by bits
  claim every other: Spot {
    other == spot or other.is_in(less(cells, spot)) == other.is_in(cells)
  }
}

proof fn broken_four_leaves_none(hole: Hole) {
  spec group = hole.base.groups()

  require hole.is_open(), hole.breaks_group(), group.count_ones() <= 4

  claim hole.unmoved().groups() == 0

  if hole.unmoved().groups() == 0 { return }
  a = first_spot(hole.unmoved().groups())
  (b, c, d) = hole.unmoved().three_more(a)

  // Four gems that don't move were a four in the base, and the lifted gem would be a fifth.
  unmoved_at(hole, a)
  unmoved_at(hole, b)
  unmoved_at(hole, c)
  unmoved_at(hole, d)
  all_four_are_in_a_group(hole.base, a, b, c, d)
  four_leave_no_fifth(group, a, b, c, d)
}

proof fn four_leave_no_fifth(cells: Cells, a: Spot, b: Spot, c: Spot, d: Spot) {
  require cells.count_ones() <= 4, a.is_in(cells), b.is_in(cells), c.is_in(cells), d.is_in(cells)
  require a != b, a != c, a != d, b != c, b != d, c != d
  claim every spot: Spot {
    if spot.is_in(cells) { spot == a or spot == b or spot == c or spot == d }
  }

  three = less(cells, a)
  two = less(three, b)
  one = less(two, c)
  one_less(cells, a.column, a.level)
  one_less(three, b.column, b.level)
  one_less(two, c.column, c.level)
  one_less(one, d.column, d.level)
  none_counted_is_empty(less(one, d))
}

proof fn none_counted_is_empty(cells: Cells) {
  require cells.count_ones() == 0
  claim cells == 0 by bits
}

proof fn breaking_is_enough(hole: Hole) {
  spec (base, shape, anchor) = (hole.base, hole.shape, hole.anchor)
  spec breaking = breaking_cuts(base.groups())

  require hole.is_tried(), base.groups().count_ones() <= 4

  claim anchor.is_in(liftable(base, shape) & cutting(shape, breaking)) == hole.is_wanted()

  both_at(anchor, liftable(base, shape), cutting(shape, breaking))
  liftable_is_exact(hole)
  if not hole.fits() { return }
  cutting_is_breaking(hole)
  spoiled_holes_leave_groups(hole)
  if hole.breaks_group() {
    broken_four_leaves_none(hole)
    low_signs_are_unmoved(hole)
  } else {
    unbroken_group_is_left(hole)
  }
}

proof fn both_at(spot: Spot, a: Cells, b: Cells) {
  claim spot.is_in(a & b) == (spot.is_in(a) and spot.is_in(b))
}

proof fn quick_sieve_is_sieved(base: Board, shape: Shape) {
  spec anchors = liftable(base, shape) & cutting(shape, breaking_cuts(base.groups()))

  require shape.is_listed(), base.groups().count_ones() <= 4

  claim is_sieved(base, shape, anchors)

  prove every anchor: Spot {
    not Hole { base, shape, anchor }.is_tried()
      or anchor.is_in(anchors) == Hole { base, shape, anchor }.is_wanted()
  } by {
    hole = Hole { base, shape, anchor }
    if hole.is_tried() { breaking_is_enough(hole) }
  }
}
