// Why a half's masks hold the runs and links that the opened board would have.
part of holes

// One half of an opened board. Columns are counted from the anchor's.
spec data View { hole: Hole, is_over: Bool }

spec fn View.half(self) -> Half {
  Half { base: @hole.base, shape: @hole.shape, is_over: @is_over }
}

// How far out a level is from the anchor's.
spec fn View.depth(self, level: Int) -> Int {
  if @is_over { level - @hole.anchor.level } else { @hole.anchor.level - level }
}

spec fn View.edge(self, column: Int) -> Int {
  if not @hole.spans(column) { return no_edge }
  @depth(if @is_over { @hole.top(column) } else { @hole.bottom(column) - 1 })
}

spec fn View.has(self, column: Int, level: Int) -> Bool { @depth(level) >= @edge(column) }

spec fn View.lift(self, column: Int) -> Int {
  if @is_over and @hole.spans(column) { @hole.lift(column) } else { 0 }
}

// Says that some masks hold the runs of a column of the opened board.
spec fn View.is_held(self, runs: Runs, column: Int, away: Int) -> Bool {
  opaque
  runs.edge == @edge(column)
    and runs.is_nested()
    and every level in 0..side { @is_held_at(runs, column, away, level) }
}

spec fn View.is_held_at(self, runs: Runs, column: Int, away: Int, level: Int) -> Bool {
  opaque
  (bit, gem) = (@hole.spot(0, level), @hole.spot(column, level))
  not @has(column, level)
    or (runs.has_two(bit, @depth(level)) == is_in_two(@hole.opened(), gem, away)
      and runs.has_three(bit, @depth(level)) == is_in_three(@hole.opened(), gem, away))
}

// A half has the base's gems, and ends at the hole.
proof fn half_at(view: View, column: Int, level: Int) {
  spec code = view.hole.opened().code_at(view.hole.spot(column, level))

  require view.hole.is_open()

  claim if view.has(column, level) or not view.hole.spans(column) {
    code == view.hole.base.code_at(view.hole.spot(column, level - view.lift(column)))
  }

  claim if view.hole.has(view.hole.spot(column, level)) or not (0 <= level < side) { code == 0 }

  opened_at(view.hole, view.hole.spot(column, level))
}

proof fn column_geometry(hole: Hole, column: Int) {
  require hole.is_open()
  claim if hole.spans(column) { hole.is_regular_at(column) and hole.top(column) <= side }

  geometry(hole)
}

proof fn half_lifts(view: View, column: Int) {
  require view.hole.is_open(), -1 <= column <= view.hole.width()
  claim view.half().lift(column) == view.lift(column)

  if column >= 0 { column_is_regular(view.hole.shape, column) }
}

// The gems of a column that are linked to the next one out.
spec fn View.links(self, column: Column) -> Cells {
  opaque
  links = shift(@hole.base.links_up(), @half().lift(column) - side * column)
  if @is_over { links } else { links <<% 1 }
}

proof fn raised_links_at(links: Cells, spot: Spot, column: Column) {
  require links & ceiling == 0, spot.is_on_board()
  claim spot.is_in(shift(links, -side * column) <<% 1)
    == spot.moved(column, -1).is_in(links) by bits
}

proof fn links_at(view: View, column: Column, level: Int) {
  spec (hole, outward) = (view.hole, outward_of(view.is_over))

  require hole.is_open(), hole.spans(column)

  claim if view.has(column, level) {
    hole.spot(0, level).is_in(view.links(column))
      == is_linked(hole.opened(), hole.spot(column, level), 0, outward)
  }

  column_geometry(hole, column)
  half_lifts(view, column)
  half_at(view, column, level)
  half_at(view, column, level + outward)
  if not (0 <= level < side and view.has(column, level)) { return }
  flank_links_at(hole.base, false, hole.spot(column, level - view.lift(column)))
  if view.is_over {
    shifted_at(hole.base.links_up(), hole.spot(0, level), column, -hole.lift(column))
  } else {
    raised_links_at(hole.base.links_up(), hole.spot(0, level), column)
  }
}

spec fn View.own(self, column: Column) -> Runs {
  opaque

  claim result.edge == @edge(column).clamp(no_edge, 4) and result.twos.0 == @links(column)

  Runs.of(@links(column), outward_of(@is_over), @edge(column).clamp(no_edge, 4))
}

proof fn half_has_these_runs(view: View, column: Column) {
  require view.hole.is_open(), view.hole.spans(column)
  claim view.half().runs(column) == view.own(column)

  column_geometry(view.hole, column)
  shape_at(view.hole, column)
  unfold view.own(column)
  unfold view.links(column)
  cases view.is_over
}

proof fn own_runs_hold_at(view: View, column: Column, level: Level) {
  spec (hole, outward) = (view.hole, outward_of(view.is_over))

  require hole.is_open(), hole.spans(column)

  claim view.is_held_at(view.own(column), column, 0, level)

  if not view.has(column, level) { return }
  column_geometry(hole, column)
  links_at(view, column, if view.is_over { side - 1 } else { 0 })
  half_at(view, column, if view.is_over { side } else { -1 })
  own_runs_at(
    view.links(column),
    view.is_over,
    view.edge(column),
    hole.anchor.column,
    level,
    view.depth(level),
  )
  links_at(view, column, level + outward)
  links_at(view, column, level)
  links_at(view, column, level - outward)
  links_at(view, column, level - 2 * outward)
  half_at(view, column, level - outward)
  half_at(view, column, level - 2 * outward)
}

proof fn own_runs_hold(view: View, column: Column) {
  require view.hole.is_open(), view.hole.spans(column)
  claim view.is_held(view.own(column), column, 0)

  column_geometry(view.hole, column)
  prove every level in 0..side { view.is_held_at(view.own(column), column, 0, level) } by {
    own_runs_hold_at(view, column, level)
  }
}

// Says that a mask holds a column's links to the next one, wherever both are in the half.
spec fn View.are_bridges(self, bridges: Cells, column: Int) -> Bool {
  opaque
  every level in 0..side { @is_bridge_at(bridges, column, level) }
}

spec fn View.is_bridge_at(self, bridges: Cells, column: Int, level: Int) -> Bool {
  opaque
  not @has(column, level)
    or not @has(column + 1, level)
    or @hole.spot(0, level).is_in(bridges)
      == is_linked(@hole.opened(), @hole.spot(column, level), 1, 0)
}

spec fn View.bridges(self, column: Int) -> Cells {
  opaque

  require -1 <= column < 4

  (lift, next) = (@lift(column).clamp(0, 4), @lift(column + 1).clamp(0, 4))
  shift(@hole.base.links(side + lift - next), lift - side * column)
}

proof fn half_has_these_bridges(view: View, column: Int) {
  require view.hole.is_open(), -1 <= column < view.hole.width()
  claim view.half().bridges(column) == view.bridges(column)

  column_geometry(view.hole, column)
  column_geometry(view.hole, column + 1)
  half_lifts(view, column)
  half_lifts(view, column + 1)
}

proof fn bridges_hold_at(view: View, column: Int, level: Level) {
  spec hole = view.hole

  require hole.is_open(), -1 <= column < hole.width()

  claim view.is_bridge_at(view.bridges(column), column, level)

  column_geometry(hole, column)
  column_geometry(hole, column + 1)
  half_lifts(view, column)
  half_lifts(view, column + 1)
  if not view.has(column, level) or not view.has(column + 1, level) { return }
  half_at(view, column, level)
  half_at(view, column + 1, level)
  rise = view.lift(column) - view.lift(column + 1)
  shifted_at(hole.base.links(side + rise), hole.spot(0, level), column, -view.lift(column))
  slanted_links_at(hole.base, hole.spot(column, level - view.lift(column)), rise)
}

proof fn bridges_hold(view: View, column: Int) {
  require view.hole.is_open(), -1 <= column < view.hole.width()
  claim view.are_bridges(view.bridges(column), column)

  prove every level in 0..side { view.is_bridge_at(view.bridges(column), column, level) } by {
    bridges_hold_at(view, column, level)
  }
}

// Since the hole's columns overlap, a gem in one half has no neighbor in the other.
proof fn sideways_link_at(view: View, bridges: Cells, column: Column, away: Int, level: Int) {
  spec hole = view.hole

  require hole.is_open(), hole.spans(column), away == 1 or away == -1
  require view.are_bridges(bridges, min(column, column + away))

  claim if view.has(column, level) {
    is_linked(hole.opened(), hole.spot(column, level), away, 0)
      == (view.has(column + away, level) and hole.spot(0, level).is_in(bridges))
  }

  column_geometry(hole, column)
  column_geometry(hole, column + away)
  half_at(view, column + away, level)
  if 0 <= level < side {
    prove view.is_bridge_at(bridges, min(column, column + away), level)
  }
}

proof fn joined_runs_hold_at(
  view: View,
  own: Runs,
  neighbor: Runs,
  bridges: Cells,
  column: Column,
  away: Int,
  level: Level,
) {
  spec (hole, outward) = (view.hole, outward_of(view.is_over))

  require hole.is_open(), hole.spans(column), away == 1 or away == -1
  require view.is_held(own, column, 0), own.twos.0 == view.links(column)
  require view.is_held(neighbor, column + away, away),
    view.edge(column + away) <= view.edge(column) + 1
  require view.are_bridges(bridges, min(column, column + away))

  claim view.is_held_at(own.joined(neighbor, bridges, outward), column, away, level)

  column_geometry(hole, column)
  column_geometry(hole, column + away)
  prove own.edge == view.edge(column) and neighbor.edge == view.edge(column + away)
  if not view.has(column, level) { return }
  prove view.is_held_at(own, column, 0, level)
    and view.is_held_at(neighbor, column + away, away, level)
  links_at(view, column, level)
  links_at(view, column, level - outward)
  half_at(view, column, level + outward)
  half_at(view, column, level - outward)
  joined_runs_at(own, neighbor, bridges, view.is_over, hole.anchor.column, level, view.depth(level))
  sideways_link_at(view, bridges, column, away, level + outward)
  sideways_link_at(view, bridges, column, away, level)
  sideways_link_at(view, bridges, column, away, level - outward)
}

spec fn View.joined(self, neighbor: Runs, column: Column, link: Int) -> Runs {
  opaque

  require @hole.is_open(), @hole.spans(column), column - 1 <= link <= column
  claim result.edge == @own(column).edge

  @own(column).joined(neighbor, @bridges(link), outward_of(@is_over))
}

// `link` is the left one of the two columns.
proof fn joined_runs_hold(view: View, neighbor: Runs, column: Column, link: Int) {
  spec (joined, away) = (view.joined(neighbor, column, link), away_of(link < column))

  require view.hole.is_open(), view.hole.spans(column), column - 1 <= link <= column
  require view.is_held(neighbor, column + away, away),
    view.edge(column + away) <= view.edge(column) + 1

  claim view.is_held(joined, column, away)

  column_geometry(view.hole, column)
  column_geometry(view.hole, column + away)
  own_runs_hold(view, column)
  bridges_hold(view, link)
  (own, bridges) = (view.own(column), view.bridges(link))
  prove joined == own.joined(neighbor, bridges, outward_of(view.is_over))
  joined_runs_are_nested(own, neighbor, bridges, view.is_over)
  prove every level in 0..side { view.is_held_at(joined, column, away, level) } by {
    joined_runs_hold_at(view, own, neighbor, bridges, column, away, level)
  }
}
