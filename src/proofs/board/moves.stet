// Why a drop and a clear follow the rules.
part of board

spec fn is_width(byte: u64, width: Int) -> Bool {
  0 <= width <= side and byte >> width == 0 and (width == 0 or byte >> (width - 1) == 1)
}

proof fn drop_lands(board: Board, drop: Drop, level: Int) {
  require is_width((board.occupied() >> (side * drop.column)) & 0xff, level)
  claim (level == side) == board.is_full(drop.column) by bits
  claim if level < side {
    board.drops_to(drop, board.with_gems(drop.gem, columns.cell(drop.column, level)))
  }

  if level < side {
    after = board.with_code(u64(drop.gem.code), columns.cell(drop.column, level))
    prove every spot: Spot {
      is_filled = spot.column == drop.column and board.is_landing(spot)
      after.code_at(spot) == if is_filled { drop.gem.code } else { board.code_at(spot) }
    } by {
      landing_is_filled(board, drop.gem.code, drop.column, level, spot)
      if 0 <= spot.level < side { landing_is_the_width(board, drop.column, level, spot.level) }
    }
  }
}

proof fn landing_is_filled(board: Board, code: Code, column: Column, level: Level, spot: Spot) {
  require is_width((board.occupied() >> (side * column)) & 0xff, level)
  claim board.with_code(u64(code), columns.cell(column, level)).code_at(spot)
    == if spot.column == column and spot.level == level {
      code
    } else {
      board.code_at(spot)
    } by bits
}

proof fn landing_is_the_width(board: Board, column: Column, width: Level, level: Level) {
  require is_width((board.occupied() >> (side * column)) & 0xff, width)
  claim board.is_landing(Spot { column, level }) == (level == width) by bits
}

proof fn cells_have_code(board: Board, code: Code, among: Cells, spot: Spot) {
  claim spot.is_in(among & board.cells_with(u64(code)))
    == (spot.is_in(among) and board.code_at(spot) == code) by bits
}

proof fn cell_has_code(board: Board, code: Code, column: Column, level: Level) {
  claim (board.cells_with(u64(code)) & columns.cell(column, level) != 0)
    == (board.code_at(Spot { column, level }) == code) by bits
}

proof fn cell_has_its_color(board: Board, column: Column, level: Level) {
  claim (board.occupied() & columns.cell(column, level) == 0)
    == (board.code_at(Spot { column, level }) == 0) by bits

  claim every gem: Gem {
    (board.cells_of(gem) & columns.cell(column, level) != 0)
      == (board.code_at(Spot { column, level }) == gem.code)
  } by {
    cell_has_code(board, gem.code, column, level)
  }
}

proof fn purple_is_found(board: Board, cells: Cells) {
  spec purple = cells & board.cells_of(:purple)
  claim (purple != 0) == board.has_purple_in(cells)

  prove every spot: Spot {
    spot.is_in(purple) == (spot.is_in(cells) and board.code_at(spot) == Gem.purple.code)
  } by {
    cells_have_code(board, Gem.purple.code, cells, spot)
  }

  prove first_spot(purple).is_in(purple) == (purple != 0)
}

// A proof by bits can't compare lists. So this writes a column's gems as the octal digits of a
// number.
spec fn Board.octal(self, column: Int, left_out: Cells) -> Int {
  fold_rows((number, row) => with_digit(number, @code_in_row(column, row, left_out)))
}

spec fn fold_rows(add: fn(Int, Int) -> Int) -> Int {
  add(add(add(add(add(add(add(add(0, 0), 1), 2), 3), 4), 5), 6), 7)
}

spec fn with_digit(number: Int, code: Int) -> Int {
  opaque
  if code == 0 { number } else { 8 * number + code }
}

spec fn digits(number: Int) -> [Int] {
  if number <= 0 { [] } else { digits(number / 8) + [number % 8] }
}

spec fn number_of(codes: [Int], count: Int) -> Int {
  require count <= codes.size

  if count <= 0 { 0 } else { with_digit(number_of(codes, count - 1), codes[count - 1]) }
}

proof fn digits_read_back(codes: [Int], count: Int) {
  require 0 <= count <= codes.size, every code in codes { 0 <= code < 8 }
  claim number_of(codes, count) >= 0
  claim digits(number_of(codes, count)) == codes[..count].filter(code => code != 0)

  if count > 0 { digits_read_back(codes, count - 1) }
}

proof fn digits_are_the_gems(board: Board, column: Int, left_out: Cells) {
  claim digits(board.octal(column, left_out)) == board.gems_in(column, left_out)

  codes = range_list(0, side).map(row => board.code_in_row(column, row, left_out))
  digits_read_back(codes, side)
  prove number_of(codes, 8) == board.octal(column, left_out)
}

proof fn falling_keeps_digits(board: Board, vanishing: Cells, column: Column) {
  spec rest = board.without(vanishing)
  claim rest.settled().octal(column, 0) == board.octal(column, vanishing) by bits
  claim rest.flipped().octal(column, 0) == board.octal(column, vanishing) by bits
}

proof fn nothing_is_left_floating(board: Board, spot: Spot) {
  claim not board.settled().would_fall(spot) by bits
  claim not board.flipped().would_fall(spot) by bits
}

proof fn clear_keeps_order(board: Board, vanishing: Cells, is_flip: Bool) {
  spec rest = board.without(vanishing)
  spec after = if is_flip { rest.flipped() } else { rest.settled() }
  claim every column in 0..side {
    after.gems_in(column, 0) == board.gems_in(column, vanishing)
  } by {
    falling_keeps_digits(board, vanishing, column)
    digits_are_the_gems(board, column, vanishing)
    digits_are_the_gems(after, column, 0)  // Equal numbers have equal digits.
  }

  claim every spot: Spot { not after.would_fall(spot) } by { nothing_is_left_floating(rest, spot) }
}
