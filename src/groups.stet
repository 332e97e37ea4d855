// Tells a board's groups apart. The game never has to, since they all vanish at once.
part proofs/groups/flooding, proofs/groups/twins

import ./board { Board, Gem, Spot, first_spot }
import ./columns { Cells, Column, Level, side }

pub data Group { gem: Gem, cells: Cells }

// Says that a group's gems have its color, are in one piece, and touch no others of that color.
spec fn Group.is_whole_on(self, board: Board) -> Bool {
  opaque
  (every spot: Spot {
    if spot.is_in(@cells) { board.code_at(spot) == @gem.code }
  })
    and is_one_piece(@cells)
    and has_no_link_out(board, @cells)
}

spec fn has_no_link_out(board: Board, cells: Cells) -> Bool {
  opaque
  every a: Spot {
    every b: Spot {
      if a.is_in(cells) and board.are_linked(a, b) { b.is_in(cells) }
    }
  }
}

// However the cells are cut in two, the parts touch.
spec fn is_one_piece(cells: Cells) -> Bool {
  opaque
  every cut: Cells {
    if separates_no_neighbors(cut, cells) { separates_nothing(cut, cells) }
  }
}

spec fn separates_no_neighbors(cut: Cells, cells: Cells) -> Bool {
  opaque
  every a: Spot {
    every b: Spot { not (a.touches(b) and separates(cut, cells, a, b)) }
  }
}

spec fn separates_nothing(cut: Cells, cells: Cells) -> Bool {
  opaque
  every a: Spot {
    every b: Spot { not separates(cut, cells, a, b) }
  }
}

spec fn separates(cut: Cells, cells: Cells, a: Spot, b: Spot) -> Bool {
  a.is_in(cells) and b.is_in(cells) and a.is_in(cut) != b.is_in(cut)
}

// Says that these are whole groups, and hold each gem that's about to vanish once, and no other.
pub spec fn are_all_on(board: Board, found: [Group]) -> Bool {
  opaque
  (every group in found { group.is_whole_on(board) }) and every spot: Spot {
    found.count(group => spot.is_in(group.cells)) == Int(board.is_in_group(spot))
  }
}

pub fn list(board: Board) -> List<Group> {
  claim are_all_on(board, result)

  proof whole_groups_vanish(board)
  var found = List<Group>(), left = board.groups()
  while left != 0 {
    invariant has_no_link_out(board, left) and every group in found { group.is_whole_on(board) }
    invariant every spot: Spot {
      found.count(group => spot.is_in(group.cells)) + Int(spot.is_in(left))
        == Int(board.is_in_group(spot))
    }

    (column, level) = (left.trailing_zeros() / side, left.trailing_zeros() % side)
    gem = board.gem_at(column, level) else panic("a group's cells hold gems")
    cells = flood(column, level, board.cells_of(gem))
    proof flood_takes_a_group(board, left, Spot { column, level }, Group { gem, cells })
    found.push(Group { gem, cells })
    left &= ~cells
  }

  found
}

// Says that a flood has its start, and otherwise only cells that it may spread among.
spec fn is_between(start: Spot, reached: Cells, among: Cells) -> Bool {
  opaque
  start.is_in(reached) and every spot: Spot {
    if spot.is_in(reached) { spot == start or spot.is_in(among) }
  }
}

// Returns the cells of a set that are joined to one of them.
fn flood(column: Column, level: Level, among: Cells) -> Cells {
  claim is_one_piece(result) and is_between(Spot { column, level }, result, among)
  claim grown(result, among) == result

  var reached = columns.cell(column, level)
  loop {
    // A flood stays in one piece, since each cell that it adds touches one that it has.
    invariant is_one_piece(reached)

    proof flood_grows(Spot { column, level }, reached, among)
    next = grown(reached, among)
    if next == reached { return reached }
    reached = next
  }
}

fn grown(cells: Cells, among: Cells) -> Cells { cells | (columns.around(cells) & among) }
