// Why `Half.grouping` finds just the crossings that the opened board would have in that half.
part of holes

spec fn Hole.pivot(self) -> Int { @anchor.column + @width() - 2 }

spec fn View.has_crossing(self, column: Int) -> Bool {
  opaque
  any level in 0..8 { @has_crossing_at(column, level) }
}

spec fn View.has_crossing_at(self, column: Int, level: Int) -> Bool {
  opaque
  @has(column, level)
    and @has(column + 1, level)
    and is_crossing(@hole.opened(), @hole.spot(column, level), @hole.pivot())
}

proof fn runs_beside_stay(hole: Hole, spot: Spot, away: Int) {
  spec column = spot.column - hole.anchor.column

  require hole.is_open(),
    (column < 0 and -1 <= away <= 0) or (column >= hole.width() and 0 <= away <= 1)

  claim is_in_two(hole.opened(), spot, away) == is_in_two(hole.base, spot, away)
  claim is_in_three(hole.opened(), spot, away) == is_in_three(hole.base, spot, away)
  claim starts_line(hole.opened(), spot) == starts_line(hole.base, spot)

  prove every it: Spot {
    hole.lifts(it) or hole.opened().code_at(it) == hole.base.code_at(it)
  }
}

spec fn Hole.flank(self, is_left: Bool) -> Runs {
  if is_left { flank(@base, side, side) } else { flank(@base, -side, -side * @width().clamp(1, 4)) }
}

proof fn flank_is_moved(base: Board, is_left: Bool, column: Int, spot: Spot) {
  spec (runs, gem) =
    (flank(base, if is_left { side } else { -side }, -side * column), spot.moved(column, 0))

  require -1 <= column <= 4, spot.is_on_board()

  claim spot.is_in(runs.twos.1) == is_in_two(base, gem, away_of(is_left))
  claim spot.is_in(runs.threes.2) == is_in_three(base, gem, away_of(is_left))

  unmoved = flank_of(base.links_up(), bridges_of(base, is_left), is_left)
  flank_at(base, is_left, gem)
  shifted_at(unmoved.twos.1, spot, column, 0)
  shifted_at(unmoved.threes.2, spot, column, 0)
}

proof fn flank_holds(view: View, is_left: Bool) {
  spec (hole, column) = (view.hole, if is_left { -1 } else { view.hole.width() })

  require hole.is_open()

  claim view.is_held(hole.flank(is_left), column, away_of(is_left))

  prove every level in 0..side {
    view.is_held_at(hole.flank(is_left), column, away_of(is_left), level)
  } by {
    flank_is_moved(hole.base, is_left, column, hole.spot(0, level))
    runs_beside_stay(hole, hole.spot(column, level), away_of(is_left))
  }
}

spec fn View.is_ruled_out(self, found: Cells) -> Bool {
  opaque
  @hole.anchor.is_in(spread(found, @is_over))
}

spec fn View.across(self, left: Runs, right: Runs, column: Int) -> Cells {
  opaque

  require @hole.is_open(), -1 <= column < @hole.width()

  is_in_range = -Int(not @is_over) <= max(left.edge, right.edge) <= 4
  if is_in_range { @half().across(left, @bridges(column), right) } else { 0 }
}

proof fn half_crosses_the_same(view: View, left: Runs, right: Runs, column: Int) {
  require view.hole.is_open(), -1 <= column < view.hole.width()
  require left.edge == view.edge(column), right.edge == view.edge(column + 1)
  claim view.across(left, right, column) == view.half().across(left, view.bridges(column), right)

  column_geometry(view.hole, column)
  column_geometry(view.hole, column + 1)
}

proof fn across_is_exact(view: View, left: Runs, right: Runs, column: Int) {
  spec (hole, bridges) = (view.hole, view.bridges(column))

  require hole.is_open(), -1 <= column < hole.width()
  require view.is_held(left, column, if column <= hole.width() - 2 { -1 } else { 0 })
  require view.is_held(right, column + 1, if column >= hole.width() - 2 { 1 } else { 0 })

  claim view.is_ruled_out(view.across(left, right, column)) == view.has_crossing(column)

  column_geometry(hole, column)
  column_geometry(hole, column + 1)
  bridges_hold(view, column)
  prove left.edge == view.edge(column) and right.edge == view.edge(column + 1)
  edge = max(left.edge, right.edge)
  near = bridges & reach_four(left, right, edge)
  middle = bridges & reach_four(left, right, edge + 1)
  far = bridges & reach_four(left, right, edge + 2)
  prove every level in 0..8 {
    (depth, bit) = (view.depth(level), hole.spot(0, level))
    view.has_crossing_at(column, level)
      == ((depth >= edge and bit.is_in(near))
        or (depth > edge and bit.is_in(middle))
        or (depth > edge + 1 and bit.is_in(far)))
  } by {
    prove view.is_held_at(left, column, if column <= hole.width() - 2 { -1 } else { 0 }, level)
    prove view.is_held_at(right, column + 1, if column >= hole.width() - 2 { 1 } else { 0 }, level)
    prove view.is_bridge_at(bridges, column, level)
    if view.depth(level) >= edge {
      reach_four_at(left, bridges, right, hole.anchor.column, level, view.depth(level))
    }
  }

  inward_at(view.half(), near, middle, far, edge, hole.anchor.column, hole.anchor.level)
}

proof fn either_rules_out(view: View, a: Cells, b: Cells) {
  require view.hole.anchor.is_on_board()
  claim view.is_ruled_out(a | b) == (view.is_ruled_out(a) or view.is_ruled_out(b)) by bits
  claim not view.is_ruled_out(0) by bits
}

// What `left` and `found` are after some calls of `Half.pass`.
spec fn View.left(self, passes: Int) -> Runs {
  opaque

  require @hole.is_open(), 0 <= passes < @hole.width()

  if passes == 0 { return @hole.flank(true) }
  @joined(@left(passes - 1), passes - 1, passes - 2)
}

spec fn View.found(self, passes: Int) -> Cells {
  opaque

  require @hole.is_open(), 0 <= passes < @hole.width()

  if passes == 0 { return 0 }
  @found(passes - 1) | @across(@left(passes - 1), @own(passes - 1), passes - 2)
}

proof fn shapes_are_small(shape: Shape) {
  require shape.is_listed()
  claim 1 <= shape.width() <= 4
  claim every column in -1..5 { shape.lift(column) <= 4 } by bits
  claim every column in 0..shape.width() {
    shape.bottom(column) <= 2 and shape.top(column) <= 4
  } by {
    column_is_regular(shape, column)
    top_is_over_the_lift(shape, column)
  }
}

proof fn grouping_returns(half: Half) {
  require half.shape.is_listed()
  claim every column in -1..half.shape.width() { half.bridges(column) returns _ }
  claim half.grouping() returns _

  shapes_are_small(half.shape)
}

proof fn passes_are_exact(view: View, count: Int) {
  spec (left, found) = (view.left(count), view.found(count))

  require view.hole.is_open(), 0 <= count < view.hole.width()

  claim view.is_held(left, count - 1, -1)
  claim view.is_ruled_out(found) == any column in -1..count - 1 { view.has_crossing(column) }

  if count == 0 {
    flank_holds(view, true)
    either_rules_out(view, 0, 0)
    return
  }

  column = count - 1
  (before, so_far) = (view.left(column), view.found(column))
  passes_are_exact(view, column)
  column_geometry(view.hole, column - 1)
  column_geometry(view.hole, column)
  own_runs_hold(view, column)
  joined_runs_hold(view, before, column, column - 1)
  across_is_exact(view, before, view.own(column), column - 1)
  either_rules_out(view, so_far, view.across(before, view.own(column), column - 1))
  unfold view.left(count)
  unfold view.found(count)
}

spec fn View.passed(self, column: Column, left: Runs, found: Cells) -> (Runs, Cells) {
  var runs = left, cells = found
  @half().pass(column, edit runs, edit cells)
  (runs, cells)
}

proof fn pass_is_one_step(view: View, column: Column) {
  require view.hole.is_open(), view.hole.spans(column + 1)
  claim view.passed(column, view.left(column), view.found(column))
    == (view.left(column + 1), view.found(column + 1))

  grouping_returns(view.half())
  column_geometry(view.hole, column - 1)
  column_geometry(view.hole, column)
  half_has_these_runs(view, column)
  half_has_these_bridges(view, column - 1)
  passes_are_exact(view, column)
  prove view.left(column).edge == view.edge(column - 1)
  unfold view.left(column + 1)
  unfold view.found(column + 1)
  unfold view.joined(view.left(column), column, column - 1)
  unfold view.across(view.left(column), view.own(column), column - 1)
}

proof fn grouping_has_three_parts(view: View) {
  spec last = view.hole.shape.width() - 1
  spec beyond = view.hole.flank(false)
  spec into_last = view.across(view.left(last), view.joined(beyond, last, last), last - 1)
  spec from_last = view.across(view.own(last), beyond, last)

  require view.hole.is_open()

  claim last == view.hole.width() - 1
  claim view.half().grouping() == spread(view.found(last) | (into_last | from_last), view.is_over)

  half = view.half()
  grouping_returns(half)
  shape_at(view.hole, 0)
  prove view.left(0) == flank(half.base, side, side) and view.found(0) == 0
  if last > 0 { pass_is_one_step(view, 0) }
  if last > 1 { pass_is_one_step(view, 1) }
  if last > 2 { pass_is_one_step(view, 2) }

  half_has_these_runs(view, last)
  half_has_these_bridges(view, last - 1)
  half_has_these_bridges(view, last)
  column_geometry(view.hole, last - 1)
  column_geometry(view.hole, last)
  prove view.left(last).edge == view.edge(last - 1) by { passes_are_exact(view, last) }
  right = view.own(last).joined(beyond, view.bridges(last), outward_of(view.is_over))
  prove beyond == flank(half.base, -side, -side * (last + 1))
  prove right == view.joined(beyond, last, last) by { unfold view.joined(beyond, last, last) }
  prove into_last == half.across(view.left(last), view.bridges(last - 1), right)
  prove from_last == half.across(view.own(last), view.bridges(last), beyond) by {
    half_crosses_the_same(view, view.own(last), beyond, last)
  }

  cases last
}

proof fn grouping_is_exact(view: View) {
  spec (hole, last) = (view.hole, view.hole.width() - 1)
  spec beyond = view.hole.flank(false)
  spec into_last = view.across(view.left(last), view.joined(beyond, last, last), last - 1)
  spec from_last = view.across(view.own(last), beyond, last)

  require hole.is_open()

  claim hole.anchor.is_in(view.half().grouping())
    == any column in -1..hole.width() { view.has_crossing(column) }

  grouping_has_three_parts(view)
  passes_are_exact(view, last)
  last_column_is_exact(view)
  either_rules_out(view, into_last, from_last)
  either_rules_out(view, view.found(last), into_last | from_last)
}

proof fn last_column_is_exact(view: View) {
  spec (hole, last) = (view.hole, view.hole.width() - 1)
  spec beyond = view.hole.flank(false)
  spec into_last = view.across(view.left(last), view.joined(beyond, last, last), last - 1)
  spec from_last = view.across(view.own(last), beyond, last)

  require hole.is_open()

  claim view.is_ruled_out(into_last) == view.has_crossing(last - 1)
  claim view.is_ruled_out(from_last) == view.has_crossing(last)

  passes_are_exact(view, last)
  flank_holds(view, false)
  own_runs_hold(view, last)
  joined_runs_hold(view, beyond, last, last)
  across_is_exact(view, view.left(last), view.joined(beyond, last, last), last - 1)
  across_is_exact(view, view.own(last), beyond, last)  // The links that leave the last column.
}
