// Why trading two masks exchanges just two colors.
part of swaps

proof fn masks_act_on_one_cell(board: Board, code: u64, cells: Cells, spot: Spot) {
  spec before = board.code_at(spot)
  spec filled = board.with_code(code, cells).code_at(spot)

  require 0 < code < 8

  claim spot.is_in(board.cells_with(code)) == (before == code) by bits
  claim board.without(cells).code_at(spot) == if spot.is_in(cells) { 0 } else { before } by bits
  claim if not spot.is_in(cells) { filled == before } by bits
  claim if spot.is_in(cells) and before == 0 { filled == code } by bits
}

proof fn board_is_exchanged(board: Board, pair: Swap) {
  spec firsts = board.cells_of(pair.first)
  spec seconds = board.cells_of(pair.second)
  spec rest = board.without(firsts | seconds)
  spec half = rest.with_gems(pair.second, firsts)
  spec after = half.with_gems(pair.first, seconds)

  claim pair.exchanges(board, after)

  (a, b) = (u64(pair.first.code), u64(pair.second.code))
  prove every spot: Spot {
    after.code_at(spot) == exchanged(board.code_at(spot), pair.first.code, pair.second.code)
  } by {
    prove spot.is_in(firsts | seconds) == (spot.is_in(firsts) or spot.is_in(seconds)) by bits
    masks_act_on_one_cell(board, a, firsts | seconds, spot)
    masks_act_on_one_cell(board, b, firsts | seconds, spot)
    masks_act_on_one_cell(rest, b, firsts, spot)
    masks_act_on_one_cell(half, a, seconds, spot)
  }
}
