// Exchanges two colors in a composed puzzle.
part proofs/exchanging

import ./board { Board, Cascade, Drop, Gem, Spot, flip_gem }
import ./columns { Cells }
import ./composer { Request }
import ./puzzle { Puzzle, Trial }

pub data Swap { first: Gem, second: Gem } where first != second

fn Swap.changes(self, gem: Gem) -> Bool { gem == @first or gem == @second }

fn Swap.of_gem(self, gem: Gem) -> Gem {
  if gem == @first { @second } else if gem == @second { @first } else { gem }
}

fn Swap.of_drop(self, drop: Drop) -> Drop { Drop { ..drop, gem: @of_gem(drop.gem) } }

// Says that each of the two colors has become the other, and that nothing else has changed.
pub spec fn Swap.exchanges(self, before: Board, after: Board) -> Bool {
  opaque
  after.gravity == before.gravity and every spot: Spot {
    after.code_at(spot) == exchanged(before.code_at(spot), @first.code, @second.code)
  }
}

spec fn exchanged(code: Int, a: Int, b: Int) -> Int {
  if code == a { b } else if code == b { a } else { code }
}

fn Swap.of_board(self, board: Board) -> Board {
  claim @exchanges(board, result) by { board_is_exchanged(board, self) }

  (firsts, seconds) = (board.cells_of(@first), board.cells_of(@second))
  board.without(firsts | seconds).with_gems(@second, firsts).with_gems(@first, seconds)
}

// Says that the board and the trigger have the colors exchanged, with as many clears and flips.
pub spec fn Swap.recolors(self, original: Puzzle, swapped: Puzzle) -> Bool {
  @exchanges(original.start, swapped.start)
    and swapped.trigger.column == original.trigger.column
    and swapped.trigger.gem.code == exchanged(original.trigger.gem.code, @first.code, @second.code)
    and swapped.cascade.clears == original.cascade.clears
    and swapped.cascade.flips == original.cascade.flips
}

pub table Refusal | message: Str {
  changes_flips   | "only purple flips gravity, so the cascade would change"
  changes_answers | "only purple flips gravity, so the other answers would change"
  breaks_finish   | "the colors that are left would no longer match --finish"
  breaks_script   | "the colors that clear would no longer match --script"
}

// The new board is played afresh, since the game doesn't treat purple like the other colors. This
// fails if it plays differently, or if it's no longer what was asked for.
pub fn Swap.of_puzzle(self, original: Puzzle, request: Request) -> Puzzle {
  claim if succeeds { @recolors(original, result) }
  claim if succeeds { result.has_one_answer() == original.has_one_answer() }
  claim if succeeds { composer.is_as_asked(result, request.goal) }
  claim if succeeds and request.script is some(script) { script.describes(result) }

  swapped = Puzzle.of(@of_board(original.start), @of_drop(original.trigger))
    else panic("a swap changes no group before the first flip")
  if not @keeps_cascade(original, swapped) { fail Refusal.changes_flips }
  if not @keeps_answers(original, swapped) { fail Refusal.changes_answers }
  if not composer.meets(swapped, request.goal) { fail Refusal.breaks_finish }
  if request.script is some(script) and not script.is_followed_by(swapped) {
    fail Refusal.breaks_script
  }

  swapped
}

fn Swap.keeps_cascade(self, original: Puzzle, swapped: Puzzle) -> Bool {
  var board = original.landed(), recolored = swapped.landed()
  for _ in 0..original.cascade.clears {
    board = board.cleared(board.groups())
    recolored = recolored.cleared(recolored.groups())
    if recolored != @of_board(board) { return false }
  }

  swapped.cascade == Cascade { ..original.cascade, finish: @of_board(original.cascade.finish) }
}

fn Swap.keeps_answers(self, original: Puzzle, swapped: Puzzle) -> Bool {
  expected = original.other_answers().map(trial => Trial { ..trial, drop: @of_drop(trial.drop) })
  Set.of(swapped.other_answers()) == Set.of(expected)
}

// Returns whether this might be refused for some of a request's puzzles, and not for others. That
// takes purple, or a step such as R+X, which survives a swap of red and green only if X is green.
pub fn Swap.depends_on_puzzle(self, request: Request) -> Bool {
  @changes(flip_gem)
    or (request.script is some(script) and script.steps.any(step => {
      step.groups.any(wanted => wanted.gem is none)
        and step.groups.any(wanted => wanted.gem is some(gem) and @changes(gem))
    }))
}

pub table ReadError | message: Str {
  bad_pair          | "a pair is two of R Y G B and P, in capitals with nothing between them"
  same_color        | "the two colors must be different"
}

// Reads a pair such as "RG".
pub fn read(text: Str) -> Swap {
  claim if succeeds {
    text.size == 2
      and Char(text[0]) == result.first.letter
      and Char(text[1]) == result.second.letter
  }

  [some(first), some(second)] = text.bytes.map(Gem.from_letter) else fail ReadError.bad_pair
  if first == second { fail ReadError.same_color }
  Swap { first, second }
}
