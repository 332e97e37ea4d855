// Why a flood of one step from the cores finds just the gems that are in groups.
part of board

spec fn Spot.count_around(self, counts: fn(Spot) -> Bool) -> Int {
  Int(counts(@moved(0, 1)))
    + Int(counts(@moved(0, -1)))
    + Int(counts(@moved(1, 0)))
    + Int(counts(@moved(-1, 0)))
}

// Returns a neighbor that passes, if any does.
pub spec fn Spot.pick_around(self, passes: fn(Spot) -> Bool) -> Spot {
  if passes(@moved(0, 1)) { return @moved(0, 1) }
  if passes(@moved(0, -1)) { return @moved(0, -1) }
  if passes(@moved(1, 0)) { @moved(1, 0) } else { @moved(-1, 0) }
}

pub spec fn link_count(a: Spot, linked: fn(Spot, Spot) -> Bool) -> Int {
  a.count_around(b => linked(a, b))
}

pub spec fn is_core(a: Spot, linked: fn(Spot, Spot) -> Bool) -> Bool {
  link_count(a, linked) >= 3
    or (link_count(a, linked) >= 2
      and a.any_around(b => linked(a, b) and link_count(b, linked) >= 2))
}

spec fn is_near_core(a: Spot, linked: fn(Spot, Spot) -> Bool) -> Bool {
  is_core(a, linked) or a.any_around(b => linked(a, b) and is_core(b, linked))
}

spec fn is_link(above: Cells, right: Cells, a: Spot, b: Spot) -> Bool {
  opaque
  (b == a.moved(0, 1) and a.is_in(above))
    or (b == a.moved(0, -1) and b.is_in(above))
    or (b == a.moved(1, 0) and a.is_in(right))
    or (b == a.moved(-1, 0) and b.is_in(right))
}

proof fn masks_hold_the_links(board: Board, a: Spot, b: Spot) {
  claim is_link(board.links_up(), board.links(side), a, b) == board.are_linked(a, b)

  links_at(board, a)
  links_at(board, b)
}

proof fn links_at(board: Board, a: Spot) {
  claim a.is_in(board.links_up()) == board.are_linked(a, a.moved(0, 1)) by bits
  claim a.is_in(board.links(side)) == board.are_linked(a, a.moved(1, 0)) by bits
}

proof fn flood_is_near_cores(above: Cells, right: Cells, a: Spot) {
  require above & ceiling == 0, right >> 56 == 0
  claim a.is_in(in_fours(above, right))
    == is_near_core(a, (x, y) => is_link(above, right, x, y)) by bits
}

proof fn four_is_near_core(board: Board, a: Spot, b: Spot, c: Spot, d: Spot) {
  require board.is_four(a, b, c, d)
  claim is_near_core(a, (x, y) => board.are_linked(x, y))
}

// Returns a gem other than these that's linked to one of them, if there is one.
spec fn Board.one_more(self, a: Spot, b: Spot, c: Spot) -> Spot {
  from_a = a.pick_around(it => it != b and it != c and @are_linked(a, it))
  from_b = b.pick_around(it => it != a and it != c and @are_linked(b, it))
  if from_a != b and from_a != c and @are_linked(a, from_a) { return from_a }
  if from_b != a and from_b != c and @are_linked(b, from_b) { return from_b }
  c.pick_around(it => it != a and it != b and @are_linked(c, it))
}

proof fn core_grows_to_four(board: Board, a: Spot) {
  spec b = board.one_more(a, a, a)
  spec c = board.one_more(a, b, b)

  require is_near_core(a, (x, y) => board.are_linked(x, y))

  claim board.is_four(a, b, c, board.one_more(a, b, c))
}

pub proof fn groups_are_near_cores(board: Board, a: Spot) {
  claim board.is_in_group(a) == is_near_core(a, (x, y) => board.are_linked(x, y))

  if is_near_core(a, (x, y) => board.are_linked(x, y)) {
    core_grows_to_four(board, a)
  } else {
    prove every b: Spot {
      every c: Spot {
        every d: Spot { not board.is_four(a, b, c, d) }
      }
    } by {
      four_is_near_core(board, a, b, c, d)
    }
  }
}

proof fn flood_finds_groups(board: Board, a: Spot) {
  claim a.is_in(in_fours(board.links_up(), board.links(side))) == board.is_in_group(a)

  prove every x: Spot {
    every y: Spot {
      is_link(board.links_up(), board.links(side), x, y) == board.are_linked(x, y)
    }
  } by {
    masks_hold_the_links(board, x, y)
  }

  flood_is_near_cores(board.links_up(), board.links(side), a)
  groups_are_near_cores(board, a)
}

// Returns one of the cells, if there are any.
pub spec fn first_spot(cells: Cells) -> Spot {
  opaque

  claim result.is_in(cells) == (cells != 0) by bits

  Spot { column: cells.trailing_zeros() / side, level: cells.trailing_zeros() % side }
}

pub proof fn occupied_has_the_gems(board: Board, spot: Spot) {
  claim spot.is_in(board.occupied()) == (board.code_at(spot) != 0) by bits
}

pub proof fn no_gems_is_empty(board: Board) {
  claim (board.occupied() == 0) == board.is_empty()

  prove every spot: Spot { spot.is_in(board.occupied()) == (board.code_at(spot) != 0) } by {
    occupied_has_the_gems(board, spot)
  }

  occupied_has_the_gems(board, first_spot(board.occupied()))
}

proof fn floating_would_fall(board: Board, spot: Spot) {
  claim spot.is_in(columns.floating(board.occupied())) == board.would_fall(spot) by bits
}

proof fn rest_is_two_empty_masks(board: Board) {
  spec floating = columns.floating(board.occupied())
  claim (floating == 0 and board.groups() == 0) == board.nothing_clears_or_falls()

  prove every spot: Spot { spot.is_in(floating) == board.would_fall(spot) } by {
    floating_would_fall(board, spot)
  }

  prove board.would_fall(first_spot(floating)) == (floating != 0)
  prove board.is_in_group(first_spot(board.groups())) == (board.groups() != 0)
}

// Returns the three other gems of a four, for a gem that's in a group.
pub spec fn Board.three_more(self, a: Spot) -> (Spot, Spot, Spot) {
  opaque

  claim @is_four(a, result.0, result.1, result.2) == @is_in_group(a) by {
    groups_are_near_cores(self, a)
    if @is_in_group(a) { core_grows_to_four(self, a) }
  }

  b = @one_more(a, a, a)
  c = @one_more(a, b, b)
  (b, c, @one_more(a, b, c))
}

pub proof fn all_four_are_in_a_group(board: Board, a: Spot, b: Spot, c: Spot, d: Spot) {
  require board.is_four(a, b, c, d)
  claim board.is_in_group(a)
    and board.is_in_group(b)
    and board.is_in_group(c)
    and board.is_in_group(d)

  prove board.is_four(b, a, c, d)
  prove board.is_four(c, a, b, d) or board.is_four(c, b, a, d)
}
