// Why the first frame marks just the gem that was dropped.
part of report

proof fn marks_the_new_gem(puzzle: Puzzle, frame: Frame) {
  require puzzle.start.drops_to(puzzle.trigger, frame.board)
  require frame.marks.cells == frame.board.occupied() & ~puzzle.start.occupied()
  claim shows_drop(puzzle, frame)

  prove every spot: Spot {
    spot.is_in(frame.marks.cells) == (frame.board.code_at(spot) != puzzle.start.code_at(spot))
  } by {
    is_newly_filled(puzzle.start, frame.board, spot)
  }
}

proof fn is_newly_filled(before: Board, after: Board, spot: Spot) {
  claim spot.is_in(after.occupied() & ~before.occupied())
    == (after.code_at(spot) != 0 and before.code_at(spot) == 0) by bits
}
