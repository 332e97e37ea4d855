// Runs searches until they've given the puzzles that were asked for.
import random
import ./board { Board }
import ./openings
import ./puzzle { Puzzle }
import ./search { BeamWidth, Goal }

pub type Tries = Int where it >= 1

pub data Request {
  goal: Goal,
  needs_one_answer: Bool,
  beam_width: BeamWidth,
  tries: Tries,  // The most searches to run for each puzzle.
}

pub type Composer {
  pub readonly request: Request,
  rng: random.Rng,
  used_starts: Set<Board>,
  pub readonly candidates: Int,
}

pub fn Composer.new(request: Request, seed: u64) -> Composer {
  Composer { request, rng: random.new(seed), used_starts: Set(), candidates: 0 }
}

// Returns a puzzle whose board hasn't been used yet, or none if no search finds one.
pub fn Composer.next_puzzle(edit self) -> Puzzle? {
  tested claim if result is some(puzzle) { meets(puzzle, (old @request).goal) }
  tested claim if result is some(puzzle) and (old @request).needs_one_answer {
    puzzle.has_one_answer()
  }

  for _ in 0..@request.tries {
    found = search.search(@request.goal, @request.beam_width, @rng.next())
    @candidates += found.candidates
    best = openings.best_puzzle(found.boards, @request.goal, @used_starts) else continue
    if not meets(best, @request.goal) { panic("the undone clears didn't play forward") }
    if @request.needs_one_answer and not best.has_one_answer() { continue }
    @used_starts.add(best.start)
    return best
  }

  none
}

// An empty finish is the same either way up.
fn meets(puzzle: Puzzle, goal: Goal) -> Bool {
  cascade = puzzle.cascade
  cascade.clears == goal.clears
    and (goal.flips is none or goal.flips == cascade.flips)
    and (cascade.finish == goal.finish or cascade.finish.occupied() | goal.finish.occupied() == 0)
}
