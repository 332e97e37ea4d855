// Exchanges two colors in a composed puzzle.
import ./board { Board, Gem }

pub data Swap { first: Gem, second: Gem } where first != second

fn Swap.of_board(self, board: Board) -> Board {
  (firsts, seconds) = (board.cells_of(@first), board.cells_of(@second))
  board.without(firsts | seconds).with_gems(@second, firsts).with_gems(@first, seconds)
}

pub table ReadError | message: Str {
  bad_pair          | "a pair is two of R Y G B and P, in capitals with nothing between them"
  same_color        | "the two colors must be different"
}

// Reads a pair such as "RG".
pub fn read(text: Str) -> Swap {
  [some(first), some(second)] = text.bytes.map(Gem.from_letter) else fail ReadError.bad_pair
  if first == second { fail ReadError.same_color }
  Swap { first, second }
}
