// What the masks of `Runs` hold at one cell. These are facts about bits, and need no hole.
part of holes

type Depth = Int where -side <= it <= 2 * side
type Edge = Int where no_edge <= it <= 4

spec fn outward_of(is_over: Bool) -> Int {
  if is_over { 1 } else { -1 }
}

// More clearance never loses a run.
spec fn Runs.is_nested(self) -> Bool {
  opaque
  @twos.0 & ~@twos.1 == 0 and @threes.0 & ~@threes.1 == 0 and @threes.1 & ~@threes.2 == 0
}

spec fn Runs.has_two(self, spot: Spot, depth: Int) -> Bool {
  opaque
  spot.is_in(if depth == @edge { @twos.0 } else { @twos.1 })
}

spec fn Runs.has_three(self, spot: Spot, depth: Int) -> Bool {
  opaque
  spot.is_in(
    if depth == @edge { @threes.0 } else if depth == @edge + 1 { @threes.1 } else { @threes.2 }
  )
}

proof fn own_runs_at(
  links: Cells,
  is_over: Bool,
  edge: Edge,
  column: Column,
  level: Level,
  depth: Depth,
) {
  spec (spot, outward) = (Spot { column, level }, outward_of(is_over))
  spec runs = Runs.of(links, outward, edge)
  spec (out, farther) = (spot.is_in(links), spot.moved(0, outward).is_in(links))
  spec back = depth > edge and spot.moved(0, -outward).is_in(links)
  spec nearer = depth > edge + 1 and spot.moved(0, -2 * outward).is_in(links)

  require not has_cell(links, column, if is_over { side - 1 } else { 0 })
  require 0 <= depth - edge <= if is_over { level } else { side - 1 - level }

  claim runs.has_two(spot, depth) == (out or back) by bits
  claim runs.has_three(spot, depth) == ((out and (back or farther)) or (back and nearer)) by bits
}

proof fn joined_runs_are_nested(own: Runs, neighbor: Runs, bridges: Cells, is_over: Bool) {
  require own.is_nested(),
    neighbor.is_nested(),
    no_edge <= own.edge <= 4,
    no_edge <= neighbor.edge <= 4
  claim own.joined(neighbor, bridges, outward_of(is_over)).is_nested() by bits
}

proof fn joined_runs_at(
  own: Runs,
  neighbor: Runs,
  bridges: Cells,
  is_over: Bool,
  column: Column,
  level: Level,
  depth: Depth,
) {
  spec (spot, outward) = (Spot { column, level }, outward_of(is_over))
  spec runs = own.joined(neighbor, bridges, outward)
  spec (outer, inner) = (spot.moved(0, outward), spot.moved(0, -outward))
  spec is_bridge = depth >= neighbor.edge and spot.is_in(bridges)

  require no_edge <= own.edge <= 4, no_edge <= neighbor.edge <= own.edge + 1
  require outer.is_on_board() or not spot.is_in(own.twos.0)
  require depth == own.edge or (depth > own.edge and inner.is_on_board())

  claim runs.has_two(spot, depth) == (own.has_two(spot, depth) or is_bridge) by bits
  claim runs.has_three(spot, depth)
    == (own.has_three(spot, depth)
      or (spot.is_in(own.twos.0) and outer.is_in(bridges))
      or (depth > own.edge
        and depth > neighbor.edge
        and inner.is_in(own.twos.0)
        and inner.is_in(bridges))
      or (is_bridge and (own.has_two(spot, depth) or neighbor.has_two(spot, depth)))) by bits
}

spec fn joins_four(left: Runs, right: Runs, spot: Spot, depth: Int) -> Bool {
  left.has_three(spot, depth)
    or right.has_three(spot, depth)
    or (left.has_two(spot, depth) and right.has_two(spot, depth))
}

proof fn reach_four_at(
  left: Runs,
  bridges: Cells,
  right: Runs,
  column: Column,
  level: Level,
  depth: Depth,
) {
  spec (spot, edge) = (Spot { column, level }, max(left.edge, right.edge))

  require left.is_nested(),
    right.is_nested(),
    no_edge <= left.edge <= 4,
    no_edge <= right.edge <= 4,
    depth >= edge

  claim (spot.is_in(bridges) and joins_four(left, right, spot, depth))
    == (spot.is_in(bridges & reach_four(left, right, edge))
      or (depth > edge and spot.is_in(bridges & reach_four(left, right, edge + 1)))
      or (depth > edge + 1 and spot.is_in(bridges & reach_four(left, right, edge + 2)))) by bits
}

proof fn slanted_links_at(base: Board, spot: Spot, rise: Int) {
  require -4 <= rise <= 4, 0 <= spot.level + rise < side
  claim spot.is_in(base.links(side + rise))
    == (base.code_at(spot) != 0 and base.code_at(spot) == base.code_at(spot.moved(1, rise))) by bits
}

// The runs that `flank` moves to the anchor's column.
spec fn flank_of(links: Cells, bridges: Cells, is_left: Bool) -> Runs {
  own = Runs.of(links, 1, 0)
  own.joined(
    Runs.beside(shift(own.twos.1 | bridges, if is_left { side } else { -side }), 0),
    bridges,
    1,
  )
}

spec fn away_of(is_left: Bool) -> Int {
  if is_left { -1 } else { 1 }
}

proof fn flank_masks_at(links: Cells, bridges: Cells, is_left: Bool, column: Column, level: Level) {
  spec spot = Spot { column, level }
  spec (runs, next) = (flank_of(links, bridges, is_left), spot.moved(away_of(is_left), 0))
  spec (over, under) = (spot.moved(0, 1), spot.moved(0, -1))
  spec (up, down) = (spot.is_in(links), under.is_in(links))

  require links & ceiling == 0

  claim spot.is_in(runs.twos.1) == (up or down or spot.is_in(bridges)) by bits
  claim spot.is_in(runs.threes.2)
    == ((up and (down or over.is_in(links) or over.is_in(bridges)))
      or (down and (spot.moved(0, -2).is_in(links) or under.is_in(bridges)))
      or (spot.is_in(bridges)
        and (up
          or down
          or next.is_in(links)
          or next.moved(0, -1).is_in(links)
          or next.is_in(bridges))))

  twos = Runs.of(links, 1, 0).twos.1 | bridges
  shifted_at(twos, spot, away_of(is_left), 0)
  if next.is_on_board() { flank_twos_at(links, bridges, next.column, level) }
  flank_threes_at(links, bridges, shift(twos, if is_left { side } else { -side }), column, level)
}

proof fn flank_twos_at(links: Cells, bridges: Cells, column: Column, level: Level) {
  spec spot = Spot { column, level }

  require links & ceiling == 0

  claim spot.is_in(Runs.of(links, 1, 0).twos.1 | bridges)
    == (spot.is_in(links) or spot.moved(0, -1).is_in(links) or spot.is_in(bridges)) by bits
}

proof fn flank_threes_at(
  links: Cells,
  bridges: Cells,
  farther: Cells,
  column: Column,
  level: Level,
) {
  spec spot = Spot { column, level }
  spec (over, under) = (spot.moved(0, 1), spot.moved(0, -1))
  spec (up, down) = (spot.is_in(links), under.is_in(links))

  require links & ceiling == 0

  claim spot.is_in(Runs.of(links, 1, 0).joined(Runs.beside(farther, 0), bridges, 1).threes.2)
    == ((up and (down or over.is_in(links) or over.is_in(bridges)))
      or (down and (spot.moved(0, -2).is_in(links) or under.is_in(bridges)))
      or (spot.is_in(bridges) and (up or down or spot.is_in(farther)))) by bits
}

spec fn bridges_of(base: Board, is_left: Bool) -> Cells {
  shift(base.links(side), if is_left { side } else { 0 })
}

proof fn flank_links_at(base: Board, is_left: Bool, spot: Spot) {
  claim spot.is_in(base.links_up()) == is_linked(base, spot, 0, 1) by bits
  claim spot.moved(0, -1).is_in(base.links_up()) == is_linked(base, spot, 0, -1) by bits
  claim spot.is_in(bridges_of(base, is_left)) == is_linked(base, spot, away_of(is_left), 0) by bits
}

proof fn flank_at(base: Board, is_left: Bool, spot: Spot) {
  spec runs = flank_of(base.links_up(), bridges_of(base, is_left), is_left)
  claim spot.is_in(runs.twos.1) == is_in_two(base, spot, away_of(is_left))
  claim spot.is_in(runs.threes.2) == is_in_three(base, spot, away_of(is_left))

  if spot.is_on_board() {
    flank_masks_at(base.links_up(), bridges_of(base, is_left), is_left, spot.column, spot.level)
  }

  flank_links_at(base, is_left, spot)
  flank_links_at(base, is_left, spot.moved(0, 1))
  flank_links_at(base, is_left, spot.moved(0, -1))
  flank_links_at(base, is_left, spot.moved(away_of(is_left), 0))
}

spec fn spread(found: Cells, is_over: Bool) -> Cells {
  if is_over { columns.at_or_below(found) } else { columns.at_or_above(found) }
}

proof fn inward_at(
  half: Half,
  near: Cells,
  middle: Cells,
  far: Cells,
  edge: Edge,
  column: Column,
  anchor: Level,
) {
  spec found = half.inward(near | half.inward(middle, 1) | half.inward(far, 2), edge)

  require edge >= 0 or (edge == -1 and not half.is_over and anchor < side - 1)

  claim has_cell(spread(found, half.is_over), column, anchor) == any level in 0..8 {
    depth = if half.is_over { level - anchor } else { anchor - level }
    (depth >= edge and has_cell(near, column, level))
      or (depth > edge and has_cell(middle, column, level))
      or (depth > edge + 1 and has_cell(far, column, level))
  } by bits
}
