// Why two boards whose gems are linked alike have their groups in the same cells.
part of groups

pub spec fn are_linked_alike(one: Board, other: Board) -> Bool {
  opaque
  every a: Spot {
    every b: Spot { one.are_linked(a, b) == other.are_linked(a, b) }
  }
}

// A group is in one piece, so it can't be partly inside cells that have no link out.
proof fn group_is_inside(one: Board, other: Board, inner: Group, outer: Group, shared: Spot) {
  require are_linked_alike(one, other), inner.is_whole_on(one), outer.is_whole_on(other)
  require shared.is_in(inner.cells), shared.is_in(outer.cells)

  claim inner.cells & ~outer.cells == 0

  prove every a: Spot {
    every b: Spot {
      not (a.touches(b) and separates(outer.cells, inner.cells, a, b))
    }
  } by {
    prove one.are_linked(a, b) and one.are_linked(b, a)
    prove other.are_linked(a, b) and other.are_linked(b, a)
  }

  prove separates_no_neighbors(outer.cells, inner.cells)
  prove separates_nothing(outer.cells, inner.cells)

  outside = inner.cells & ~outer.cells
  stray = first_spot(outside)
  prove not separates(outer.cells, inner.cells, shared, stray)
  prove stray.is_in(outside) == (stray.is_in(inner.cells) and not stray.is_in(outer.cells)) by bits
}

pub proof fn groups_differ(board: Board, found: [Group], at: Int, later: Int) {
  require are_all_on(board, found), 0 <= at < later < found.size <= 3, found[at].cells != 0

  claim found[at].cells != found[later].cells

  spot = first_spot(found[at].cells)
  prove found.count(group => spot.is_in(group.cells)) <= 1
}

pub proof fn has_twin(one: Board, other: Board, found: [Group], twins: [Group], at: Int) {
  spec group = found[at]
  spec spot = first_spot(group.cells)

  require are_linked_alike(one, other), are_all_on(one, found), are_all_on(other, twins)
  require 0 <= at < found.size, group.cells != 0

  claim group.gem.code == one.code_at(spot)
  claim any twin in twins {
    twin.cells == group.cells and twin.gem.code == other.code_at(spot)
  }

  // The gem is in a group on the other board too, so one of the twins holds it.
  prove other.is_in_group(spot)
  if twins.first_where(it => spot.is_in(it.cells)) is some(twin) {
    group_is_inside(one, other, group, twin, spot)
    group_is_inside(other, one, twin, group, spot)
    prove twin.cells == group.cells by bits
  }
}
