// Why flooding from one gem after another finds each group once.
part of groups

proof fn whole_groups_vanish(board: Board) {
  claim has_no_link_out(board, board.groups())

  prove every a: Spot {
    every b: Spot {
      if board.is_in_group(a) and board.are_linked(a, b) { board.is_in_group(b) }
    }
  }
}

proof fn grown_at(cells: Cells, among: Cells, spot: Spot) {
  claim spot.is_in(grown(cells, among))
    == (spot.is_in(cells) or (spot.is_in(among) and spot.any_around(it => it.is_in(cells)))) by bits
}

proof fn flood_grows(start: Spot, reached: Cells, among: Cells) {
  spec next = grown(reached, among)

  require is_one_piece(reached), is_between(start, reached, among)

  claim is_between(start, next, among) and is_one_piece(next)

  grown_at(reached, among, start)
  prove every spot: Spot {
    if spot.is_in(next) { spot.is_in(reached) or spot.is_in(among) }
  } by {
    grown_at(reached, among, spot)
  }

  prove every cut: Cells {
    if separates_no_neighbors(cut, next) { separates_nothing(cut, next) }
  } by {
    growth_is_uncut(reached, among, cut)
  }
}

// Each new cell is on the same side of the cut as the old one that it touches.
proof fn growth_is_uncut(reached: Cells, among: Cells, cut: Cells) {
  spec next = grown(reached, among)

  require separates_no_neighbors(cut, next), is_one_piece(reached)

  claim separates_nothing(cut, next)

  prove every spot: Spot {
    if spot.is_in(reached) { spot.is_in(next) }
  }

  prove separates_no_neighbors(cut, reached)
  prove separates_nothing(cut, reached)
  prove every spot: Spot {
    if spot.is_in(next) { spot.is_in(cut) == first_spot(reached).is_in(cut) }
  } by {
    grown_at(reached, among, spot)
    source = if spot.is_in(reached) { spot } else { spot.pick_around(it => it.is_in(reached)) }
    prove source.is_in(reached) and not separates(cut, next, spot, source)
  }
}

proof fn color_at(board: Board, code: u64, spot: Spot) {
  require code < 8
  claim if code > 0 {
    spot.is_in(board.cells_with(code)) == (board.code_at(spot) == code)
  } by bits
}

proof fn flood_takes_a_group(board: Board, left: Cells, start: Spot, group: Group) {
  spec cells = group.cells
  spec among = board.cells_of(group.gem)

  require has_no_link_out(board, left), left != 0, start == first_spot(left)
  require board.code_at(start) == group.gem.code, is_one_piece(cells)
  require is_between(start, cells, among), grown(cells, among) == cells

  claim group.is_whole_on(board) and has_no_link_out(board, left & ~cells)
  claim every spot: Spot {
    Int(spot.is_in(cells)) + Int(spot.is_in(left & ~cells)) == Int(spot.is_in(left))
  }

  prove every spot: Spot { spot.is_in(among) == (board.code_at(spot) == group.gem.code) } by {
    color_at(board, u64(group.gem.code), spot)
  }

  prove every a: Spot {
    every b: Spot {
      if a.is_in(cells) and board.are_linked(a, b) { b.is_in(cells) }
    }
  } by {
    grown_at(cells, among, b)
  }

  // The group is in one piece, and starts among the gems that are left, so all of it is left.
  prove separates_no_neighbors(left, cells)
  prove separates_nothing(left, cells)
  prove every spot: Spot {
    spot.is_in(left & ~cells) == (spot.is_in(left) and not spot.is_in(cells))
  }
}
