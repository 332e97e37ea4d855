// Exchanges two colors in a composed puzzle.
import ./board { Board, Cascade, Drop, Gem, flip_gem }
import ./composer { Request }
import ./puzzle { Puzzle, Trial }

pub data Swap { first: Gem, second: Gem } where first != second

fn Swap.changes(self, gem: Gem) -> Bool { gem == @first or gem == @second }

fn Swap.of_gem(self, gem: Gem) -> Gem {
  if gem == @first { @second } else if gem == @second { @first } else { gem }
}

fn Swap.of_drop(self, drop: Drop) -> Drop { Drop { ..drop, gem: @of_gem(drop.gem) } }

fn Swap.of_board(self, board: Board) -> Board {
  (firsts, seconds) = (board.cells_of(@first), board.cells_of(@second))
  board.without(firsts | seconds).with_gems(@second, firsts).with_gems(@first, seconds)
}

pub table Refusal | message: Str {
  changes_flips   | "only purple flips gravity, so the cascade would change"
  changes_answers | "only purple flips gravity, so the other answers would change"
  breaks_finish   | "the colors that are left would no longer match --finish"
  breaks_script   | "the colors that clear would no longer match --script"
}

// The new board is played afresh, since the game doesn't treat purple like the other colors. This
// fails if it plays differently, or if it's no longer what was asked for.
pub fn Swap.of_puzzle(self, original: Puzzle, request: Request) -> Puzzle {
  swapped = Puzzle.of(@of_board(original.start), @of_drop(original.trigger))
    else panic("a swap changes no group before the first flip")
  if not @keeps_cascade(original, swapped) { fail Refusal.changes_flips }
  if not @keeps_answers(original, swapped) { fail Refusal.changes_answers }
  if not composer.meets(swapped, request.goal) { fail Refusal.breaks_finish }
  if request.script is some(script) and not script.is_followed_by(swapped) {
    fail Refusal.breaks_script
  }

  swapped
}

fn Swap.keeps_cascade(self, original: Puzzle, swapped: Puzzle) -> Bool {
  var board = original.landed(), recolored = swapped.landed()
  for _ in 0..original.cascade.clears {
    board = board.cleared(board.groups())
    recolored = recolored.cleared(recolored.groups())
    if recolored != @of_board(board) { return false }
  }

  swapped.cascade == Cascade { ..original.cascade, finish: @of_board(original.cascade.finish) }
}

fn Swap.keeps_answers(self, original: Puzzle, swapped: Puzzle) -> Bool {
  expected = original.other_answers().map(trial => Trial { ..trial, drop: @of_drop(trial.drop) })
  Set.of(swapped.other_answers()) == Set.of(expected)
}

// Returns whether this might be refused for some of a request's puzzles, and not for others. That
// takes purple, or a step such as R+X, which survives a swap of red and green only if X is green.
pub fn Swap.depends_on_puzzle(self, request: Request) -> Bool {
  @changes(flip_gem)
    or (request.script is some(script) and script.steps.any(step => {
      step.groups.any(wanted => wanted.gem is none)
        and step.groups.any(wanted => wanted.gem is some(gem) and @changes(gem))
    }))
}

pub table ReadError | message: Str {
  bad_pair          | "a pair is two of R Y G B and P, in capitals with nothing between them"
  same_color        | "the two colors must be different"
}

// Reads a pair such as "RG".
pub fn read(text: Str) -> Swap {
  [some(first), some(second)] = text.bytes.map(Gem.from_letter) else fail ReadError.bad_pair
  if first == second { fail ReadError.same_color }
  Swap { first, second }
}
