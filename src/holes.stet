// Finds where a hole for a group can be opened in a board, by lifting the gems above it. The hole
// has to fit, rest on something, and leave no group. Each bit of a word stands for one anchor, so
// a shape is tried in all of its places at once, and no board is opened to do it.
//
// It takes five gems to reach around a hole. So if a group is left, it has four gems that are all
// over or beside the hole, or else all under or beside it. Four over it stay together if the hole
// moves down, and four under it if the hole moves up, so each rules out the rest of a column.
part hole_rules
part proofs/holes/opening
part proofs/holes/touching
part proofs/holes/crossings
part proofs/holes/runs
part proofs/holes/halves
part proofs/holes/half_crossings
part proofs/holes/sieve, proofs/holes/breaking

import ./board {
  Board, Spot, all_four_are_in_a_group, first_spot, groups_are_near_cores, is_core, link_count,
  occupied_has_the_gems,
}
import ./columns { Cells, Column, Level, ceiling, floor, has_cell, lower, raise, shift, side }
import ./rows { Boards, Row, lane_count }
import ./shapes { Shape, each_shape, shape_count }

// The anchors of each shape on each of eight boards, at `lane_count * shape + lane`.
pub type Anchors = [Cells; lane_count * shape_count]

// The boards have no floating gems.
pub simd fn find(bases: Boards, edit anchors: Anchors) {
  claim every k in 0..lane_count { lane_is_sieved(bases, anchors, k, shape_count) }

  var groups: Row = [0; lane_count], most_gems = 0
  for lane in 0..lane_count {
    invariant every k in 0..lane {
      groups[k] == bases.get(k).groups() and groups[k].count_ones() <= most_gems
    }

    groups[lane] = bases.get(lane).groups()
    most_gems = max(most_gems, groups[lane].count_ones())
  }

  if most_gems <= board.smallest_group {
    find_breaking(bases, groups, edit anchors)
  } else {
    find_in_any(bases, edit anchors)
  }
}

simd fn find_in_any(bases: Boards, edit anchors: Anchors) {
  claim every k in 0..lane_count { lane_is_sieved(bases, anchors, k, shape_count) }

  for lane in 0..lane_count {
    invariant every k in 0..lane { lane_is_sieved(bases, anchors, k, shape_count) }

    base = bases.get(lane)
    each_shape((index, shape) => { anchors[lane_count * index + lane] = sieve(base, shape) })
  }
}

inline fn sieve(base: Board, shape: Shape) -> Cells {
  claim is_sieved(base, shape, result) by {
    if shape.is_listed() { sieve_is_sieved(base, shape) }
  }

  spoiled = Half { base, shape, is_over: false }.grouping() | grouping_beside(base, shape)
  liftable(base, shape) & ~spoiled
}

// If a board's only group has four gems, a hole that lifts any of them has no group under it.
simd fn find_breaking(bases: Boards, groups: Row, edit anchors: Anchors) {
  proved require every k in 0..lane_count {
    groups[k] == bases.get(k).groups() and groups[k].count_ones() <= 4
  }

  claim every k in 0..lane_count { lane_is_sieved(bases, anchors, k, shape_count) }

  for lane in 0..lane_count {
    invariant every k in 0..lane { lane_is_sieved(bases, anchors, k, shape_count) }

    base = bases.get(lane)
    breaking = breaking_cuts(groups[lane])
    each_shape((index, shape) => {
      anchors[lane_count * index + lane] = quick_sieve(base, shape, breaking)
    })
  }
}

inline fn breaking_cuts(group: Cells) -> Cells {
  if group == 0 { ~u64(0) } else { columns.at_or_below(group) }
}

inline fn quick_sieve(base: Board, shape: Shape, breaking: Cells) -> Cells {
  claim if base.groups().count_ones() <= 4 and breaking == breaking_cuts(base.groups()) {
    is_sieved(base, shape, result)
  } by {
    if shape.is_listed() { quick_sieve_is_sieved(base, shape) }
  }

  liftable(base, shape) & cutting(shape, breaking)
}

// Returns the anchors at which the shape's lowest cell in some column is one of the cells.
pub inline fn cutting(shape: Shape, cells: Cells) -> Cells {
  shape.in_any_column(column => lower(cells >> (side * column), shape.bottom(column)))
}

// Returns the anchors at which a hole would touch any of the gems, among those at which it fits.
pub inline fn touching(shape: Shape, gems: Cells) -> Cells {
  last = shape.width() - 1
  left = any_between(gems, -1, shape.bottom(0), shape.top(0))
  right = any_between(gems, last + 1, shape.bottom(last), shape.top(last))
  left | right | shape.in_any_column(column => touching_in(shape, column, gems))
}

// The same, for the gems that are in one of the shape's columns.
inline fn touching_in(shape: Shape, column: Int, gems: Cells) -> Cells {
  (before, after) = (max(column - 1, 0), min(column + 1, shape.width() - 1))
  (bottom, top) = (shape.bottom(column), shape.top(column))
  under = max(1, bottom - min(shape.bottom(before), shape.bottom(after)))
  over = max(1, max(shape.top(before), shape.top(after)) - top)
  near = gems | raise(gems, 1) | raise(gems, under) | lower(gems, over - 1)
  near >> (side * column + bottom)
}

// Returns the anchors that have a gem in a column, at a level from `bottom` up to `top`.
inline fn any_between(gems: Cells, column: Int, bottom: Int, top: Int) -> Cells {
  most = top - bottom - 1
  window = gems | (gems >> min(1, most)) | (gems >> min(2, most)) | (gems >> most)
  shift(window, -(side * column + bottom))
}

// Returns the anchors at which the hole fits, rests on something and has no group over it.
inline fn liftable(base: Board, shape: Shape) -> Cells {
  ~blocked(base, shape) & ~Half { base, shape, is_over: true }.grouping()
}

inline fn blocked(base: Board, shape: Shape) -> Cells {
  shape.in_any_column(column => blocked_in(base, shape, column))
}

inline fn blocked_in(base: Board, shape: Shape, column: Int) -> Cells {
  ~(cuts(base, shape.lift(column)) >> (side * column + shape.bottom(column)))
}

// Returns the cells from which a column can be lifted, and then has no four of a color in a line.
inline fn cuts(base: Board, lift: Int) -> Cells {
  supported = (base.occupied() <<% 1) | floor
  crowded = columns.whole_columns((base.occupied() >> (side - lift)) & floor)
  links = base.links_up()
  lines = links & (links >> 1) & (links >> 2)
  supported & ~(columns.at_or_below(lines) | columns.at_or_above(raise(lines, 4))) & ~crowded
}

// Returns the anchors at which four gems of a group are to the left of the hole, or to its right.
inline fn grouping_beside(base: Board, shape: Shape) -> Cells {
  links = base.links_up()
  lines = links & (links >> 1) & (links >> 2)
  runs = Runs.of(links, 1, no_edge)
  to_right = base.links(side)
  right_ends = lines | ((to_right <<% side) & reach_four(flank(base, side, side), runs, 0))
  left_ends = lines | (to_right & reach_four(flank(base, -side, -side), runs, 0))
  (columns.from_first_column(right_ends) <<% side)
    | (columns.up_to_last_column(left_ends) >> (side * shape.width()))
}

// The gems of one column that are joined in twos and threes, counting only that column and those to
// one side of it. A set that stretches toward the hole needs room between the gem and the hole, so
// there's a mask for a clearance of 0, 1 and 2 cells.
data Runs {
  twos: (Cells, Cells),
  threes: (Cells, Cells, Cells),
  edge: Int,  // The nearest level that's clear of the hole, counted outward from the anchor's.
}

// The edge of a column that the hole isn't in.
const no_edge = -side

// In these, `level` is the gem's, counted as the edge is.
inline fn Runs.one(self, level: Int) -> Cells {
  if level < @edge { 0 } else { ~u64(0) }
}

inline fn Runs.two(self, level: Int) -> Cells {
  if level < @edge { 0 } else if level == @edge { @twos.0 } else { @twos.1 }
}

inline fn Runs.three(self, level: Int) -> Cells {
  if level == @edge { @threes.0 } else if level == @edge + 1 { @threes.1 } else { @threes.2 }
}

// The runs within a column. Each of `links` is linked to the gem that's `outward` bits higher.
inline fn Runs.of(links: Cells, outward: Int, edge: Int) -> Runs {
  nearest = links & shift(links, -outward)
  nearest_two = nearest | shift(nearest, outward)
  Runs {
    twos: (links, links | shift(links, outward)),
    threes: (nearest, nearest_two, nearest_two | shift(nearest, 2 * outward)),
    edge,
  }
}

// Adds a neighbor's runs to a column's own. `bridges` are the gems that are linked to it.
inline fn Runs.joined(self, neighbor: Runs, bridges: Cells, outward: Int) -> Runs {
  lowest = bridges & neighbor.one(@edge)
  by_outer = @twos.0 & shift(bridges, -outward)
  by_inner = shift(@twos.0 & bridges, outward)
  Runs {
    twos: (@twos.0 | lowest, @twos.1 | bridges),
    threes: (
      @threes.0 | by_outer | (lowest & (@twos.0 | neighbor.two(@edge))),
      @threes.1
        | (by_outer | (by_inner & neighbor.one(@edge)))
        | (bridges & (@twos.1 | neighbor.two(@edge + 1))),
      @threes.2 | (by_outer | by_inner) | (bridges & (@twos.1 | neighbor.two(@edge + 2))),
    ),
    edge: @edge,
  }
}

// Returns where a link between two columns would join four gems.
inline fn reach_four(left: Runs, right: Runs, level: Int) -> Cells {
  left.three(level) | right.three(level) | (left.two(level) & right.two(level))
}

// The runs of a column beside the hole, which reach away from it. The hole is `toward` bits on from
// the column, and the masks are moved by `offset` to the anchor's column.
inline fn flank(base: Board, toward: Int, offset: Int) -> Runs {
  own = Runs.of(base.links_up(), 1, 0)
  bridges = shift(base.links(side), max(toward, 0))
  farther = Runs.beside(shift(own.twos.1 | bridges, toward), 0)
  runs = own.joined(farther, bridges, 1)
  Runs.beside(shift(runs.twos.1, offset), shift(runs.threes.2, offset))
}

inline fn Runs.beside(twos: Cells, threes: Cells) -> Runs {
  Runs { twos: (twos, twos), threes: (threes, threes, threes), edge: no_edge }
}

// The gems beside a hole, and those over it or those under it. Its masks have each gem at the level
// that it's lifted to, and in the anchor's column. Columns are counted from the anchor's.
data Half { base: Board, shape: Shape, is_over: Bool }

// Returns the anchors at which this half has a group that crosses one of the hole's columns.
inline fn Half.grouping(self) -> Cells {
  last = @shape.width() - 1

  // A group is found at the boundary before its last column, or before the hole's last.
  var left = flank(@base, side, side), found: Cells = 0
  if last > 0 { @pass(0, edit left, edit found) }
  if last > 1 { @pass(1, edit left, edit found) }
  if last > 2 { @pass(2, edit left, edit found) }

  beyond = flank(@base, -side, -side * (last + 1))
  right = @runs(last).joined(beyond, @bridges(last), @outward())
  found |= @across(left, @bridges(last - 1), right) | @across(@runs(last), @bridges(last), beyond)
  if @is_over { columns.at_or_below(found) } else { columns.at_or_above(found) }
}

inline fn Half.pass(self, column: Int, edit left: Runs, edit found: Cells) {
  found |= @across(left, @bridges(column - 1), @runs(column))
  left = @runs(column).joined(left, @bridges(column - 1), @outward())
}

// Returns the anchor that's nearest to each group of four that spans two columns' boundary.
inline fn Half.across(self, left: Runs, bridges: Cells, right: Runs) -> Cells {
  edge = max(left.edge, right.edge)
  nearest = (bridges & reach_four(left, right, edge))
    | @inward(bridges & reach_four(left, right, edge + 1), 1)
    | @inward(bridges & reach_four(left, right, edge + 2), 2)
  @inward(nearest, edge)
}

inline fn Half.outward(self) -> Int {
  if @is_over { 1 } else { -1 }
}

// Under an overhang, a gem can be higher than the anchor. One on the floor is under every anchor.
inline fn Half.inward(self, cells: Cells, levels: Int) -> Cells {
  if @is_over { return lower(cells, levels) }
  if levels < 0 { cells | lower(cells, -levels) } else { raise(cells, levels) }
}

inline fn Half.lift(self, column: Int) -> Int {
  if @is_over { @shape.lift(column) } else { 0 }
}

inline fn Half.runs(self, column: Int) -> Runs {
  links = shift(@base.links_up(), @lift(column) - side * column)
  if @is_over { return Runs.of(links, 1, @shape.top(column)) }
  Runs.of(links <<% 1, -1, 1 - @shape.bottom(column))
}

// Returns a column's gems that are linked to the next column's, once both have been lifted.
inline fn Half.bridges(self, column: Int) -> Cells {
  shift(@base.links(side + @lift(column) - @lift(column + 1)), @lift(column) - side * column)
}
