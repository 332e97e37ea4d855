import ./plain

const empty_row = "........\n"

test "a board is drawn the way up that the player sees it" {
  board = Board { gravity: :up }.with_gems(:red, 0b01).with_gems(:purple, 0x0102)
  expect draw(board, Marks { cells: 0x0100 }).join("\n") == """
    ===============
    R * . . . . . .
    P . . . . . . .
    . . . . . . . .
    . . . . . . . .
    . . . . . . . .
    . . . . . . . .
    . . . . . . . .
    . . . . . . . .
    ---------------
    1 2 3 4 5 6 7 8
    """
}

test "a drawing reads back as the same board" (seed: u32) {
  board = plain.random_grid(seed).board()
  expect read(draw(board).join("\n")) == board
}

test "bare rows are enough, with any spacing and line ending" {
  expect read("\n{empty_row.repeat(7)}\t.Y  ......\r\n") == Board {}.with_gems(:yellow, 1 << 8)
}

test "a mistake in a drawing is refused" {
  expect read("") fails :wrong_row_count(0)
  expect read(empty_row.repeat(9)) fails :wrong_row_count(9)
  expect read(empty_row + each(".......", ".........", "...X....", "é......")) fails :bad_row(2)
  expect read("{empty_row}===\n{empty_row.repeat(7)}") fails :misplaced_floor(2)
  expect read("===\n{empty_row.repeat(8)}===") fails :misplaced_floor(10)
}
