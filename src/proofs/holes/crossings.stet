// The sieve looks for four gems in a column, or for a link between two columns that joins four.
// This shows that a board has a group just when it has one of those.
part of holes

spec fn is_linked(board: Board, spot: Spot, across: Int, up: Int) -> Bool {
  board.are_linked(spot, spot.moved(across, up))
}

// These say that a gem is one of two or three that are joined. They count its own column, and the
// columns to its left if `away` is -1, or to its right if it's 1.
spec fn is_in_two(board: Board, spot: Spot, away: Int) -> Bool {
  opaque
  is_linked(board, spot, 0, 1) or is_linked(board, spot, 0, -1) or is_linked(board, spot, away, 0)
}

spec fn is_in_three(board: Board, spot: Spot, away: Int) -> Bool {
  opaque
  (up, down) = (is_linked(board, spot, 0, 1), is_linked(board, spot, 0, -1))
  (over, under) = (spot.moved(0, 1), spot.moved(0, -1))
  (up and (down or is_linked(board, over, 0, 1) or is_linked(board, over, away, 0)))
    or (down and (is_linked(board, under, 0, -1) or is_linked(board, under, away, 0)))
    or (is_linked(board, spot, away, 0)
      and (up or down or is_in_two(board, spot.moved(away, 0), away)))
}

spec fn starts_line(board: Board, spot: Spot) -> Bool {
  opaque
  is_linked(board, spot, 0, 1)
    and is_linked(board, spot.moved(0, 1), 0, 1)
    and is_linked(board, spot.moved(0, 2), 0, 1)
}

// Says that a gem's link to the next column joins four.
spec fn crosses(board: Board, spot: Spot, left: Int, right: Int) -> Bool {
  opaque
  next = spot.moved(1, 0)
  board.are_linked(spot, next)
    and (is_in_three(board, spot, left)
      or is_in_three(board, next, right)
      or (is_in_two(board, spot, left) and is_in_two(board, next, right)))
}

// Only the links from one column, the pivot, need to be followed both ways.
spec fn is_crossing(board: Board, spot: Spot, pivot: Int) -> Bool {
  crosses(
    board,
    spot,
    if spot.column <= pivot { -1 } else { 0 },
    if spot.column >= pivot { 1 } else { 0 },
  )
}

spec fn is_sign(board: Board, spot: Spot, pivot: Int) -> Bool {
  opaque
  starts_line(board, spot) or is_crossing(board, spot, pivot)
}

proof fn sign_is_in_group(board: Board, spot: Spot, pivot: Int) {
  claim if is_sign(board, spot, pivot) { board.is_in_group(spot) }

  groups_are_near_cores(board, spot)
}

spec fn links_from(board: Board, spot: Spot) -> Int {
  link_count(spot, (a, b) => board.are_linked(a, b))
}

spec fn has_sign(board: Board, pivot: Int) -> Bool {
  opaque
  any spot: Spot { is_sign(board, spot, pivot) }
}

proof fn star_has_sign(board: Board, spot: Spot, pivot: Int) {
  require links_from(board, spot) >= 3
  claim has_sign(board, pivot)

  prove is_sign(board, spot, pivot) or is_sign(board, spot.moved(-1, 0), pivot)
}

proof fn path_has_sign(board: Board, spot: Spot, next: Spot, pivot: Int) {
  require next == spot.moved(1, 0) or next == spot.moved(0, 1)
  require board.are_linked(spot, next), links_from(board, spot) >= 2, links_from(board, next) >= 2
  claim has_sign(board, pivot)

  is_near = is_sign(board, spot, pivot) or is_sign(board, spot.moved(-1, 0), pivot)
  if next == spot.moved(1, 0) {
    prove is_near or is_sign(board, spot.moved(1, 0), pivot)
  } else {
    prove is_near
      or is_sign(board, spot.moved(0, 1), pivot)
      or is_sign(board, spot.moved(-1, 1), pivot)
      or is_sign(board, spot.moved(0, -1), pivot)
  }
}

proof fn core_has_sign(board: Board, core: Spot, pivot: Int) {
  require is_core(core, (a, b) => board.are_linked(a, b))
  claim has_sign(board, pivot)

  next = core.pick_around(it => board.are_linked(core, it) and links_from(board, it) >= 2)
  if links_from(board, core) >= 3 {
    star_has_sign(board, core, pivot)
  } else if next.column + next.level > core.column + core.level {
    // A path is taken from whichever of its middle gems is lower, or further left.
    path_has_sign(board, core, next, pivot)
  } else {
    path_has_sign(board, next, core, pivot)
  }
}

pub proof fn groups_have_signs(board: Board, pivot: Int) {
  claim has_sign(board, pivot) == (board.groups() != 0)

  if board.groups() == 0 {
    prove every spot: Spot { not is_sign(board, spot, pivot) } by {
      sign_is_in_group(board, spot, pivot)
    }

    return
  }

  gem = first_spot(board.groups())
  groups_are_near_cores(board, gem)
  beside = gem.pick_around(it => is_core(it, (a, b) => board.are_linked(a, b)))
  core_has_sign(
    board,
    if is_core(gem, (a, b) => board.are_linked(a, b)) { gem } else { beside },
    pivot,
  )
}
