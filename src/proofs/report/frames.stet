// Why the first frame marks just the gem that was dropped.
part of report

proof fn marks_the_new_gem(puzzle: Puzzle, frame: Frame) {
  require puzzle.start.drops_to(puzzle.trigger, frame.board)
  require frame.marks.cells == frame.board.occupied() & ~puzzle.start.occupied()
  claim shows_drop(puzzle, frame)
}
