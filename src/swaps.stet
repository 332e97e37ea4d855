// Exchanges two colors in a composed puzzle.
//
// A swap is judged twice. Before the search, `early_refusal` looks for a part of the request that
// rules it out for every puzzle. Then `of_puzzle` has the last word, on each puzzle that's found.
part proofs/swaps/exchanging, proofs/swaps/obstacles

import ./board { Board, Cascade, Drop, Gem, Spot, flip_gem }
import ./columns { Cells }
import ./composer { Request }
import ./groups { Group }
import ./puzzle { Puzzle, Trial }
import ./script { GroupSize, Script, Step }

pub data Swap { first: Gem, second: Gem } where first != second

fn Swap.changes(self, gem: Gem) -> Bool { gem == @first or gem == @second }

fn Swap.of_gem(self, gem: Gem) -> Gem {
  if gem == @first { @second } else if gem == @second { @first } else { gem }
}

fn Swap.of_drop(self, drop: Drop) -> Drop { Drop { ..drop, gem: @of_gem(drop.gem) } }

// Says that each of the two colors has become the other, and that nothing else has changed.
pub spec fn Swap.exchanges(self, before: Board, after: Board) -> Bool {
  opaque
  after.gravity == before.gravity and every spot: Spot {
    after.code_at(spot) == exchanged(before.code_at(spot), @first.code, @second.code)
  }
}

spec fn exchanged(code: Int, a: Int, b: Int) -> Int {
  if code == a { b } else if code == b { a } else { code }
}

fn Swap.of_board(self, board: Board) -> Board {
  claim @exchanges(board, result) by { board_is_exchanged(board, self) }

  (firsts, seconds) = (board.cells_of(@first), board.cells_of(@second))
  board.without(firsts | seconds).with_gems(@second, firsts).with_gems(@first, seconds)
}

// Says that the board and the trigger have the colors exchanged, with as many clears and flips.
pub spec fn Swap.recolors(self, original: Puzzle, swapped: Puzzle) -> Bool {
  @exchanges(original.start, swapped.start)
    and swapped.trigger.column == original.trigger.column
    and swapped.trigger.gem.code == exchanged(original.trigger.gem.code, @first.code, @second.code)
    and swapped.cascade.clears == original.cascade.clears
    and swapped.cascade.flips == original.cascade.flips
}

pub table Reason  | message: Str {
  changes_flips   | "only purple flips gravity, so the cascade would change"
  changes_answers | "only purple flips gravity, so the other answers would change"
  breaks_finish   | "the colors that are left would no longer match --finish"
  breaks_script   | "the colors that clear would no longer match --script"
}

// What rules a swap out. Steps and puzzles are numbered from 1.
pub type Obstacle = finish | step(Int) | puzzle(Int)

pub data Refusal { obstacle: Obstacle, reason: Reason }

Refusal is Shown {
  fn text(self) -> Text {
    match @obstacle {
      :finish => @reason.message
      :step(number) => "step {number}: {@reason.message}"
      :puzzle(number) => "puzzle {number}: {@reason.message}"
    }
  }
}

// Finds a part of a request that no puzzle could meet both before and after the swap. This goes
// only by colors and sizes, so a swap that passes may still be refused for a puzzle.
pub fn Swap.early_refusal(self, request: Request) -> Refusal? {
  finish = request.goal.finish
  if @of_board(finish) != finish { return Refusal { obstacle: :finish, reason: :breaks_finish } }
  steps = (try request.script).steps
  at = try steps.find_where(step => not @may_keep(step))
  Refusal { obstacle: :step(at + 1), reason: :breaks_script }
}

// A clear that matches both before and after has a group of the other color, and of the same size,
// for each group of either color that the step names. Any that the step doesn't name takes an X.
fn Swap.may_keep(self, step: Step) -> Bool {
  step.groups.all(wanted => {
    unpaired = step.count_of(@first, wanted.size) - step.count_of(@second, wanted.size)
    unpaired.abs() <= step.count_of(none, wanted.size)
  })
}

// Returns whether `of_puzzle` might accept some of a request's puzzles, and then refuse one. That
// takes purple, or a step such as R+X, which survives a swap of red and green only if X is green.
pub fn Swap.may_be_refused_midway(self, request: Request) -> Bool {
  @changes(flip_gem)
    or (request.script is some(script) and script.steps.any(step => {
      step.groups.any(wanted => wanted.gem is none)
        and step.groups.any(wanted => wanted.gem is some(gem) and @changes(gem))
    }))
}

spec fn is_composed_for(puzzle: Puzzle, request: Request) -> Bool {
  composer.is_as_asked(puzzle, request.goal)
    and if request.script is some(script) { script.describes(puzzle) }
}

// The new board is played afresh, since the game doesn't treat purple like the other colors. This
// fails if it plays differently, or if it's no longer what was asked for. `number` is the puzzle's
// place in its run.
pub fn Swap.of_puzzle(self, original: Puzzle, request: Request, number: Int) -> Puzzle {
  claim if succeeds { @recolors(original, result) }
  claim if succeeds { result.has_one_answer() == original.has_one_answer() }
  claim if succeeds { composer.is_as_asked(result, request.goal) }
  claim if succeeds and request.script is some(script) { script.describes(result) }

  // A swap that's refused before the search would have been refused for any puzzle that it found.
  claim if is_composed_for(original, request) and @early_refusal(request) is not none { fails }

  obstacle = Obstacle.puzzle(number)
  swapped = Puzzle.of(@of_board(original.start), @of_drop(original.trigger))
    else panic("a swap changes no group before the first flip")
  if not @keeps_cascade(original, swapped) { fail Refusal { obstacle, reason: :changes_flips } }
  if not @keeps_answers(original, swapped) { fail Refusal { obstacle, reason: :changes_answers } }

  // The original met the goal, and this has as many clears and flips, so only its finish can
  // differ.
  if not composer.meets(swapped, request.goal) { fail Refusal { obstacle, reason: :breaks_finish } }
  if request.script is some(script) and not script.is_followed_by(swapped) {
    fail Refusal { obstacle, reason: :breaks_script }
  }

  proof {
    empty_board_is_kept(self, request.goal.finish)
    if request.script is some(script) and script.describes(original) {
      steps_are_kept(self, script, original, swapped)
    }
  }

  swapped
}

// Says that the colors are still exchanged after each of the first clears.
spec fn Swap.exchanges_after(self, board: Board, recolored: Board, clears: Int) -> Bool {
  every done in 1..=clears { @exchanges(board.after(done), recolored.after(done)) }
}

fn Swap.keeps_cascade(self, original: Puzzle, swapped: Puzzle) -> Bool {
  claim if result {
    @exchanges_after(original.landed(), swapped.landed(), original.cascade.clears)
  }

  claim if result { swapped.cascade.finish == @of_board(original.cascade.finish) }

  var board = original.landed(), recolored = swapped.landed()
  for done in 0..original.cascade.clears {
    invariant board == original.landed().after(done) and recolored == swapped.landed().after(done)
    invariant @exchanges_after(original.landed(), swapped.landed(), done)

    board = board.cleared(board.groups())
    recolored = recolored.cleared(recolored.groups())
    if recolored != @of_board(board) { return false }
  }

  swapped.cascade == Cascade { ..original.cascade, finish: @of_board(original.cascade.finish) }
}

fn Swap.keeps_answers(self, original: Puzzle, swapped: Puzzle) -> Bool {
  expected = original.other_answers().map(trial => Trial { ..trial, drop: @of_drop(trial.drop) })
  Set.of(swapped.other_answers()) == Set.of(expected)
}

pub table ReadError | message: Str {
  bad_pair          | "a pair is two of R Y G B and P, in capitals with nothing between them"
  same_color        | "the two colors must be different"
}

// Reads a pair such as "RG".
pub fn read(text: Str) -> Swap {
  claim if succeeds {
    text.size == 2
      and Char(text[0]) == result.first.letter
      and Char(text[1]) == result.second.letter
  }

  [some(first), some(second)] = text.bytes.map(Gem.from_letter) else fail ReadError.bad_pair
  if first == second { fail ReadError.same_color }
  Swap { first, second }
}
