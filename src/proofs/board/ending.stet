// Why every cascade ends.
part of board

proof fn clear_leaves_fewer_gems(board: Board) {
  require board.groups() != 0
  claim board.cleared(board.groups()).gem_count() < board.gem_count()

  vanishing = board.groups()
  rest = board.without(vanishing)
  prove board.is_in_group(first_spot(vanishing))
  vanishing_lowers_the_count(board, vanishing, first_spot(vanishing))
  falling_keeps_the_count(rest)
}

proof fn vanishing_lowers_the_count(board: Board, vanishing: Cells, spot: Spot) {
  require spot.is_in(vanishing), board.code_at(spot) != 0
  claim board.without(vanishing).gem_count() < board.gem_count() by bits
}

proof fn falling_keeps_the_count(board: Board) {
  claim board.settled().gem_count() == board.gem_count() by bits
  claim board.flipped().gem_count() == board.gem_count() by bits
}
