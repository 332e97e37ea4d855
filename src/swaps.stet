// Exchanges two colors in a composed puzzle.
part proofs/exchanging, proofs/obstacles

import ./board { Board, Cascade, Drop, Gem, Spot, flip_gem }
import ./columns { Cells }
import ./composer { Request }
import ./groups { Group }
import ./puzzle { Puzzle, Trial }
import ./script { GroupSize, Script, Step }

pub data Swap { first: Gem, second: Gem } where first != second

fn Swap.changes(self, gem: Gem) -> Bool { gem == @first or gem == @second }

fn Swap.of_gem(self, gem: Gem) -> Gem {
  if gem == @first { @second } else if gem == @second { @first } else { gem }
}

fn Swap.of_drop(self, drop: Drop) -> Drop { Drop { ..drop, gem: @of_gem(drop.gem) } }

// Says that each of the two colors has become the other, and that nothing else has changed.
pub spec fn Swap.exchanges(self, before: Board, after: Board) -> Bool {
  opaque
  after.gravity == before.gravity and every spot: Spot {
    after.code_at(spot) == exchanged(before.code_at(spot), @first.code, @second.code)
  }
}

spec fn exchanged(code: Int, a: Int, b: Int) -> Int {
  if code == a { b } else if code == b { a } else { code }
}

fn Swap.of_board(self, board: Board) -> Board {
  claim @exchanges(board, result) by { board_is_exchanged(board, self) }

  (firsts, seconds) = (board.cells_of(@first), board.cells_of(@second))
  board.without(firsts | seconds).with_gems(@second, firsts).with_gems(@first, seconds)
}

// Says that the board and the trigger have the colors exchanged, with as many clears and flips.
pub spec fn Swap.recolors(self, original: Puzzle, swapped: Puzzle) -> Bool {
  @exchanges(original.start, swapped.start)
    and swapped.trigger.column == original.trigger.column
    and swapped.trigger.gem.code == exchanged(original.trigger.gem.code, @first.code, @second.code)
    and swapped.cascade.clears == original.cascade.clears
    and swapped.cascade.flips == original.cascade.flips
}

pub table Refusal | message: Str {
  changes_flips   | "only purple flips gravity, so the cascade would change"
  changes_answers | "only purple flips gravity, so the other answers would change"
  breaks_finish   | "the colors that are left would no longer match --finish"
  breaks_script   | "the colors that clear would no longer match --script"
}

spec fn is_composed_for(puzzle: Puzzle, request: Request) -> Bool {
  composer.is_as_asked(puzzle, request.goal)
    and if request.script is some(script) { script.describes(puzzle) }
}

// The new board is played afresh, since the game doesn't treat purple like the other colors. This
// fails if it plays differently, or if it's no longer what was asked for.
pub fn Swap.of_puzzle(self, original: Puzzle, request: Request) -> Puzzle {
  claim if succeeds { @recolors(original, result) }
  claim if succeeds { result.has_one_answer() == original.has_one_answer() }
  claim if succeeds { composer.is_as_asked(result, request.goal) }
  claim if succeeds and request.script is some(script) { script.describes(result) }

  // A swap that's refused before the search would have been refused for any puzzle that it found.
  claim if is_composed_for(original, request) and @obstacle(request) is not none { fails }

  swapped = Puzzle.of(@of_board(original.start), @of_drop(original.trigger))
    else panic("a swap changes no group before the first flip")
  if not @keeps_cascade(original, swapped) { fail Refusal.changes_flips }
  if not @keeps_answers(original, swapped) { fail Refusal.changes_answers }
  if not composer.meets(swapped, request.goal) { fail Refusal.breaks_finish }
  if request.script is some(script) and not script.is_followed_by(swapped) {
    fail Refusal.breaks_script
  }

  proof {
    empty_board_is_kept(self, request.goal.finish)
    if request.script is some(script) and script.describes(original) {
      steps_are_kept(self, script, original, swapped)
    }
  }

  swapped
}

fn Swap.keeps_cascade(self, original: Puzzle, swapped: Puzzle) -> Bool {
  claim if result {
    @exchanges_after(original.landed(), swapped.landed(), original.cascade.clears)
  }

  claim if result { swapped.cascade.finish == @of_board(original.cascade.finish) }

  var board = original.landed(), recolored = swapped.landed()
  for done in 0..original.cascade.clears {
    invariant board == original.landed().after(done) and recolored == swapped.landed().after(done)
    invariant @exchanges_after(original.landed(), swapped.landed(), done)

    board = board.cleared(board.groups())
    recolored = recolored.cleared(recolored.groups())
    if recolored != @of_board(board) { return false }
  }

  swapped.cascade == Cascade { ..original.cascade, finish: @of_board(original.cascade.finish) }
}

fn Swap.keeps_answers(self, original: Puzzle, swapped: Puzzle) -> Bool {
  expected = original.other_answers().map(trial => Trial { ..trial, drop: @of_drop(trial.drop) })
  Set.of(swapped.other_answers()) == Set.of(expected)
}

// A part of a request that no puzzle could meet both before and after a swap. Steps are numbered
// from 1.
pub type Obstacle = finish | step(Int)

Obstacle is Shown {
  fn text(self) -> Text {
    match self {
      :finish => Refusal.breaks_finish.message
      :step(number) => "step {number}: {Refusal.breaks_script.message}"
    }
  }
}

// This goes only by colors and sizes, so a swap with no obstacle may still be refused for a puzzle.
pub fn Swap.obstacle(self, request: Request) -> Obstacle? {
  finish = request.goal.finish
  if @of_board(finish) != finish { return :finish }
  steps = (try request.script).steps
  :step(1 + try steps.find_where(step => not @may_keep(step)))
}

// A clear that matches both before and after has a group of the other color, and of the same size,
// for each group of either color that the step names. Any that the step doesn't name takes an X.
fn Swap.may_keep(self, step: Step) -> Bool {
  step.groups.all(wanted => {
    unpaired = step.count_of(@first, wanted.size) - step.count_of(@second, wanted.size)
    unpaired.abs() <= step.count_of(none, wanted.size)
  })
}

// Returns whether this might be refused for some of a request's puzzles, and not for others. That
// takes purple, or a step such as R+X, which survives a swap of red and green only if X is green.
pub fn Swap.depends_on_puzzle(self, request: Request) -> Bool {
  @changes(flip_gem)
    or (request.script is some(script) and script.steps.any(step => {
      step.groups.any(wanted => wanted.gem is none)
        and step.groups.any(wanted => wanted.gem is some(gem) and @changes(gem))
    }))
}

pub table ReadError | message: Str {
  bad_pair          | "a pair is two of R Y G B and P, in capitals with nothing between them"
  same_color        | "the two colors must be different"
}

// Reads a pair such as "RG".
pub fn read(text: Str) -> Swap {
  claim if succeeds {
    text.size == 2
      and Char(text[0]) == result.first.letter
      and Char(text[1]) == result.second.letter
  }

  [some(first), some(second)] = text.bytes.map(Gem.from_letter) else fail ReadError.bad_pair
  if first == second { fail ReadError.same_color }
  Swap { first, second }
}
