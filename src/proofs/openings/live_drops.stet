// Why trying two drops on one board counts the same as playing each by itself.
part of openings

// The count after some of the colors, and some pairs of columns in the next one.
spec fn counted(start: Board, colors: Int, pairs: Int) -> Int {
  decreases (max(colors, 0), max(pairs, 0))

  if 0 <= colors < Gem.all.size and 0 < pairs <= side / 2 {
    counted(start, colors, pairs - 1) + count_live_pair(start, u64(Gem.all[colors].code), pairs - 1)
  } else if colors > 0 {
    counted(start, colors - 1, side / 2)
  } else {
    0
  }
}

proof fn pairs_add_up(start: Board, colors: Int) {
  require 0 <= colors <= Gem.all.size
  claim if start.is_at_rest() {
    counted(start, colors, 0) == live_drops(start, Gem.all[..colors])
  }

  if colors > 0 and start.is_at_rest() {
    gem = Gem.all[colors - 1]
    pairs_add_up(start, colors - 1)
    pair_is_two_drops(start, gem, 0)
    pair_is_two_drops(start, gem, 1)
    pair_is_two_drops(start, gem, 2)
    pair_is_two_drops(start, gem, 3)
    unfold counted(start, colors, 0) 5
  }
}

proof fn pair_is_two_drops(start: Board, gem: Gem, column: LeftColumn) {
  require start.is_at_rest()
  claim count_live_pair(start, u64(gem.code), column)
    == Int(is_live(start, gem, column)) + Int(is_live(start, gem, column + 4))

  pair = landing_pair(start.occupied(), column)
  both = start.with_code(u64(gem.code), pair)
  pair_has_two_cells(start.occupied(), column, both.groups())
  drop_is_live_in_pair(start, gem, column, column)
  drop_is_live_in_pair(start, gem, column, column + 4)
}

// This is just above the board if the column is full.
spec fn top_of(occupied: Cells, column: Column) -> Spot {
  Spot { column, level: ((occupied >> (side * column)) & 0xff).count_ones() }
}

proof fn pair_has_two_cells(occupied: Cells, column: LeftColumn, cells: Cells) {
  require columns.is_packed(occupied)
  claim (cells & landing_pair(occupied, column)).count_ones()
    == Int(top_of(occupied, column).is_in(cells)) + Int(top_of(occupied, column + 4).is_in(cells))

  (left, right) = (top_of(occupied, column).level, top_of(occupied, column + 4).level)
  prove landing_pair(occupied, column) == cell_at(column, left) | cell_at(column + 4, right) by bits
  two_cells_are_counted(column, left, right, cells)
}

spec fn cell_at(column: Column, level: Int) -> Cells {
  if 0 <= level < side { columns.cell(column, level) } else { 0 }
}

proof fn two_cells_are_counted(column: LeftColumn, left: Int, right: Int, cells: Cells) {
  require 0 <= left <= side, 0 <= right <= side
  claim (cells & (cell_at(column, left) | cell_at(column + 4, right))).count_ones()
    == Int(columns.has_cell(cells, column, left))
      + Int(columns.has_cell(cells, column + 4, right)) by bits
}

proof fn pair_is_on_top(occupied: Cells, first: LeftColumn, column: Column, level: Level) {
  require columns.is_packed(occupied)
  claim Spot { column, level }.is_in(landing_pair(occupied, first))
    == ((column == first or column == first + 4)
      and level == top_of(occupied, column).level) by bits
}

proof fn code_fills_empty_cells(start: Board, code: u64, cells: Cells, spot: Spot) {
  spec after = start.with_code(code, cells).code_at(spot)

  require code < 8

  claim if not spot.is_in(cells) { after == start.code_at(spot) } by bits
  claim if spot.is_in(cells) and start.code_at(spot) == 0 { after == code } by bits
}

proof fn top_is_the_landing(start: Board, column: Column, level: Int) {
  require columns.is_packed(start.occupied())
  claim start.is_full(column) == (top_of(start.occupied(), column).level == side) by bits
  claim if 0 <= level < side {
    start.is_landing(Spot { column, level }) == (level == top_of(start.occupied(), column).level)
  } by bits
}

proof fn drop_is_live_in_pair(start: Board, gem: Gem, first: LeftColumn, column: Column) {
  spec both = start.with_code(u64(gem.code), landing_pair(start.occupied(), first))
  spec top = top_of(start.occupied(), column)

  require start.is_at_rest(), column == first or column == first + 4

  claim is_live(start, gem, column) == both.is_in_group(top)

  top_is_the_landing(start, column, 0)
  if start.dropped(Drop { gem, column }) is some(single) {
    prove every spot: Spot {
      single.code_at(spot) == if spot == top { gem.code } else { start.code_at(spot) }
    } by {
      top_is_the_landing(start, column, spot.level)
    }

    prove every spot: Spot {
      if (spot.column - column).abs() < 4 { both.code_at(spot) == single.code_at(spot) }
    } by {
      code_fills_empty_cells(start, u64(gem.code), landing_pair(start.occupied(), first), spot)
      top_is_the_landing(start, column, spot.level)
      if 0 <= spot.column < side and 0 <= spot.level < side {
        pair_is_on_top(start.occupied(), first, spot.column, spot.level)
      }
    }

    group_is_within_three_columns(both, single, top)
    group_is_within_three_columns(single, both, top)
    new_group_has_the_new_gem(start, single, top)
    prove (single.cascade().clears > 0) == (single.groups() != 0) by {
      prove single.after(0) == single
    }
  } else {
    prove both.code_at(top) == 0
  }
}

proof fn group_is_within_three_columns(one: Board, other: Board, a: Spot) {
  require every spot: Spot {
    if (spot.column - a.column).abs() < 4 { one.code_at(spot) == other.code_at(spot) }
  }

  claim if one.is_in_group(a) { other.is_in_group(a) }

  (b, c, d) = one.three_more(a)
  if one.is_in_group(a) { prove other.is_four(a, b, c, d) }
}

proof fn new_group_has_the_new_gem(before: Board, after: Board, added: Spot) {
  require before.nothing_clears_or_falls()
  require every spot: Spot { spot == added or after.code_at(spot) == before.code_at(spot) }
  claim (after.groups() != 0) == after.is_in_group(added)

  a = board.first_spot(after.groups())
  (b, c, d) = after.three_more(a)
  if after.groups() != 0 {
    board.all_four_are_in_a_group(after, a, b, c, d)
    prove not before.is_four(a, b, c, d)
  }
}
