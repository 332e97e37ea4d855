// The game as README.md words it, one cell at a time. The bitboards are proved to follow it, so it
// reads their planes and calls none of their code.
part of board

// A cell's place, which may be off the board.
pub spec data Spot { column: Int, level: Int }

pub spec fn Spot.is_in(self, cells: Cells) -> Bool { has_cell(cells, @column, @level) }

pub spec fn Spot.moved(self, across: Int, up: Int) -> Spot {
  Spot { column: @column + across, level: @level + up }
}

pub spec fn Spot.touches(self, other: Spot) -> Bool {
  (@column - other.column).abs() + (@level - other.level).abs() == 1
}

// This is 0 if the cell is empty, or off the board.
pub spec fn Board.code_at(self, spot: Spot) -> Int {
  opaque
  Int(spot.is_in(@ones)) + 2 * Int(spot.is_in(@twos)) + 4 * Int(spot.is_in(@fours))
}

pub spec fn Board.are_linked(self, a: Spot, b: Spot) -> Bool {
  a.touches(b) and @code_at(a) != 0 and @code_at(a) == @code_at(b)
}

// Says that these are four different gems of one color, and each touches one that's before it.
pub spec fn Board.is_four(self, a: Spot, b: Spot, c: Spot, d: Spot) -> Bool {
  @are_linked(a, b)
    and (c != a and c != b)
    and (@are_linked(a, c) or @are_linked(b, c))
    and (d != a and d != b and d != c)
    and (@are_linked(a, d) or @are_linked(b, d) or @are_linked(c, d))
}

// A gem is in a group of four or more if three others can be reached from it.
pub spec fn Board.is_in_group(self, a: Spot) -> Bool {
  opaque
  any b: Spot {
    any c: Spot {
      any d: Spot { @is_four(a, b, c, d) }
    }
  }
}

pub spec fn Board.would_fall(self, spot: Spot) -> Bool {
  opaque
  spot.level > 0 and @code_at(spot) != 0 and @code_at(spot.moved(0, -1)) == 0
}

pub spec fn Board.nothing_clears_or_falls(self) -> Bool {
  every spot: Spot { not @is_in_group(spot) and not @would_fall(spot) }
}
