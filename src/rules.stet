// The game as README.md words it, one cell at a time. The bitboards are proved to follow it, so it
// reads their planes and calls none of their code.
part of board

// A cell's place, which may be off the board.
pub spec data Spot { column: Int, level: Int }

pub spec fn Spot.is_on_board(self) -> Bool { 0 <= @column < side and 0 <= @level < side }

pub spec fn Spot.is_in(self, cells: Cells) -> Bool { has_cell(cells, @column, @level) }

pub spec fn Spot.moved(self, across: Int, up: Int) -> Spot {
  Spot { column: @column + across, level: @level + up }
}

pub spec fn Spot.touches(self, other: Spot) -> Bool {
  (@column - other.column).abs() + (@level - other.level).abs() == 1
}

pub spec fn Spot.any_around(self, passes: fn(Spot) -> Bool) -> Bool {
  passes(@moved(0, 1)) or passes(@moved(0, -1)) or passes(@moved(1, 0)) or passes(@moved(-1, 0))
}

// This is 0 if the cell is empty, or off the board.
pub spec fn Board.code_at(self, spot: Spot) -> Int {
  opaque
  Int(spot.is_in(@ones)) + 2 * Int(spot.is_in(@twos)) + 4 * Int(spot.is_in(@fours))
}

pub spec fn Board.is_empty(self) -> Bool {
  every spot: Spot { @code_at(spot) == 0 }
}

pub spec fn Board.are_linked(self, a: Spot, b: Spot) -> Bool {
  a.touches(b) and @code_at(a) != 0 and @code_at(a) == @code_at(b)
}

// Says that these are four different gems of one color, and each touches one that's before it.
pub spec fn Board.is_four(self, a: Spot, b: Spot, c: Spot, d: Spot) -> Bool {
  @are_linked(a, b)
    and (c != a and c != b)
    and (@are_linked(a, c) or @are_linked(b, c))
    and (d != a and d != b and d != c)
    and (@are_linked(a, d) or @are_linked(b, d) or @are_linked(c, d))
}

// A gem is in a group of four or more if three others can be reached from it.
pub spec fn Board.is_in_group(self, a: Spot) -> Bool {
  opaque
  any b: Spot {
    any c: Spot {
      any d: Spot { @is_four(a, b, c, d) }
    }
  }
}

pub spec fn Board.would_fall(self, spot: Spot) -> Bool {
  opaque
  spot.level > 0 and @code_at(spot) != 0 and @code_at(spot.moved(0, -1)) == 0
}

pub spec fn Board.nothing_clears_or_falls(self) -> Bool {
  every spot: Spot { not @is_in_group(spot) and not @would_fall(spot) }
}

// A dropped gem passes through empty cells, until it's on the floor or on another gem.
pub spec fn Board.is_landing(self, spot: Spot) -> Bool {
  opaque
  0 <= spot.column < side
    and 0 <= spot.level < side
    and (spot.level == 0 or @code_at(spot.moved(0, -1)) != 0)
    and every level in 0..8 {
      level < spot.level or @code_at(Spot { column: spot.column, level }) == 0
    }
}

// Says that a drop adds its gem where it lands, and changes nothing else.
pub spec fn Board.drops_to(self, drop: Drop, after: Board) -> Bool {
  opaque
  after.gravity == @gravity and every spot: Spot {
    is_filled = spot.column == drop.column and @is_landing(spot)
    after.code_at(spot) == if is_filled { drop.gem.code } else { @code_at(spot) }
  }
}

pub spec fn Board.is_full(self, column: Int) -> Bool {
  @code_at(Spot { column, level: side - 1 }) != 0
}

// Rows count from the top of the screen, whichever way gravity pulls.
spec fn Board.code_in_row(self, column: Int, row: Int, left_out: Cells) -> Int {
  opaque

  claim 0 <= result < 8

  spot = Spot { column, level: if @gravity is :up { row } else { side - 1 - row } }
  if spot.is_in(left_out) { 0 } else { @code_at(spot) }
}

// Lists a column's gems as the player sees them, from the top.
spec fn Board.gems_in(self, column: Int, left_out: Cells) -> [Int] {
  opaque
  range_list(0, side).map(row => @code_in_row(column, row, left_out)).filter(code => code != 0)
}

pub spec fn Board.has_purple_in(self, cells: Cells) -> Bool {
  opaque
  any spot: Spot { spot.is_in(cells) and @code_at(spot) == Gem.purple.code }
}

// Says that some gems vanish, that gravity reverses if any was purple, and that all the others
// fall as far as they can, in their own columns and in the same order.
pub spec fn Board.clears_to(self, vanishing: Cells, after: Board) -> Bool {
  opaque
  (after.gravity != @gravity) == @has_purple_in(vanishing)
    and (every column in 0..side { after.gems_in(column, 0) == @gems_in(column, vanishing) })
    and (every spot: Spot { not after.would_fall(spot) })
}
