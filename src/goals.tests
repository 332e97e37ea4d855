import ./plain

test "only a gem with nothing on it can be the player's" {
  board = plain.board_of("G....... RR...... RR......")
  expect droppable(board, board.groups()) == columns.cell(1, 1)
}

test "the player's gem has to be the one that makes a large group" {
  board = plain.board_of("RRRRRR..")
  expect triggers(board, board.groups()) == columns.cell(2, 0) | columns.cell(3, 0)
}
