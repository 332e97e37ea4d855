// Boards as text. Whatever is drawn in plain ink and without marks can be read back.
import ./board { Board, Gem, Gravity }
import ./columns { Cells, Level, side }

const floor_line = "==============="
const open_line = "---------------"
const column_numbers = "1 2 3 4 5 6 7 8"

// The size of a drawing, in characters.
pub const width = 2 * side - 1
pub const height = side + 3

// Some gems, and the symbol to draw in place of their letters.
pub data Marks { cells: Cells = 0, symbol: Char = '*' }

pub type Ink = plain | colored

// Adds one line of a drawing to a text. The lines are the rows between two edges, and then the
// columns' numbers. The edge that gravity pulls toward is a double line.
pub fn draw_line(edit text: Text, line: Int, board: Board, marks: Marks, ink: Ink) {
  if 1 <= line <= side {
    draw_level(edit text, board, level_of(line - 1, board.gravity), marks, ink)
  } else if line == height - 1 {
    text.add(column_numbers)
  } else {
    is_floor = (line == 0) == (board.gravity is :up)
    text.add(if is_floor { floor_line } else { open_line })
  }
}

pub fn draw(board: Board, marks: Marks = Marks {}, ink: Ink = :plain) -> List<Text> {
  List.filled_by(height, line => {
    var text = ""
    draw_line(edit text, line, board, marks, ink)
    text
  })
}

fn draw_level(edit text: Text, board: Board, level: Level, marks: Marks, ink: Ink) {
  for column in 0..side {
    if column > 0 { text.push(' ') }
    if board.gem_at(column, level) is some(gem) {
      is_marked = marks.cells & columns.cell(column, level) != 0
      draw_gem(edit text, gem, if is_marked { marks.symbol } else { none }, ink)
    } else {
      text.push('.')
    }
  }
}

// In color, a mark is drawn in reverse video, so that the whole group lights up.
fn draw_gem(edit text: Text, gem: Gem, mark: Char?, ink: Ink) {
  symbol = mark else gem.letter
  match ink {
    :plain => text.push_char(symbol)
    :colored =>
      text.add("\u{1b}[{if mark is none { 1 } else { 7 }};{ansi_color(gem)}m{symbol}\u{1b}[0m")
  }
}

table ansi_color(gem: Gem) -> Int {
  :red    => 31
  :yellow => 33
  :green  => 32
  :blue   => 94
  :purple => 35
}

// Rows count from the top of the screen.
fn level_of(row: Level, gravity: Gravity) -> Level {
  if gravity is :up { row } else { side - 1 - row }
}

pub type ReadError = bad_row(line: Int) | misplaced_floor(line: Int) | wrong_row_count(Int)

ReadError is Shown {
  fn text(self) -> Text {
    match self {
      :bad_row(line) => "line {line}: a row has 8 cells, and each is one of R Y G B P and ."
      :misplaced_floor(line) => "line {line}: a board has one line of =, above or below its rows"
      :wrong_row_count(count) => "a board has 8 rows, and this has {count}"
    }
  }
}

// Reads a drawing. Spaces, blank lines, the edges and the columns' numbers are all optional, and
// gravity pulls down unless a line of = comes before the rows. The board may not be at rest.
pub fn read(text: Str) -> Board {
  var board = Board {}, row_count = 0, has_floor = false
  for index, line in text.lines() {
    symbols = line.words().list().join("")
    if symbols.bytes.all(symbol => symbol == '-') or symbols == "12345678" { continue }
    if symbols.bytes.all(symbol => symbol == '=') {
      if has_floor or 0 < row_count < side { fail ReadError.misplaced_floor(index + 1) }
      has_floor = true
      if row_count == 0 { board.gravity = :up }
      continue
    }

    gems = read_row(symbols) else fail ReadError.bad_row(index + 1)
    if row_count < side {
      board = with_level(board, level_of(row_count, board.gravity), gems)
    }

    row_count += 1
  }

  if row_count != side { fail ReadError.wrong_row_count(row_count) }
  board
}

type Row = [Gem?; side]

fn read_row(symbols: [u8]) -> Row? {
  if symbols.size != side { return none }

  var gems: Row = [none; side]
  for column, symbol in symbols {
    if symbol != '.' { gems[column] = try Gem.from_letter(symbol) }
  }

  gems
}

fn with_level(board: Board, level: Level, gems: Row) -> Board {
  var filled = board
  for column, cell in gems {
    if cell is some(gem) { filled = filled.with_gems(gem, columns.cell(column, level)) }
  }

  filled
}
