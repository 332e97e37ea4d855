// Runs searches until they've given the puzzles that were asked for.
import parallel
import random
import ./board { Board }
import ./goals { BeamWidth, Goal }
import ./openings
import ./puzzle { Puzzle }
import ./script { Script }
import ./script_search
import ./search { Company }

pub type Tries = Int where it >= 1

pub data Request {
  goal: Goal,
  script: Script? = none,  // It has a step for each of the goal's clears.
  needs_one_answer: Bool,
  beam_width: BeamWidth,
  tries: Tries,  // The most searches to run for each puzzle.
}

pub type Composer {
  pub readonly request: Request,
  rng: random.Rng,
  used_starts: Set<Board>,
  ahead: Deque<Attempt>,  // The next searches, which have been run already.
  pub readonly candidates: Int,
}

// A search, and its best puzzle among those that were unused when it ran.
data Attempt { salt: u64, candidates: Int, best: Puzzle? }

pub fn Composer.new(request: Request, seed: u64) -> Composer {
  Composer { request, rng: random.new(seed), used_starts: Set(), ahead: Deque(), candidates: 0 }
}

// Returns a puzzle whose board hasn't been used yet, or none if no search finds one. If more than
// this one are `wanted`, their searches may run now, side by side, which changes none of them.
pub fn Composer.next_puzzle(edit self, wanted: Int = 1) -> Puzzle? {
  claim if result is some(puzzle) { is_as_asked(puzzle, (old @request).goal) }
  claim if result is some(puzzle) and (old @request).needs_one_answer { puzzle.has_one_answer() }
  claim if result is some(puzzle) and (old @request).script is some(script) {
    script.describes(puzzle)
  }

  claim @request == old @request

  // No board is given out twice.
  claim if result is some(puzzle) {
    not (old @used_starts).has(puzzle.start) and @used_starts.has(puzzle.start)
  }

  claim every start in old @used_starts { @used_starts.has(start) }

  for _ in 0..@request.tries {
    best = @next_search(wanted) else continue
    if not meets(best, @request.goal) { panic("the undone clears didn't play forward") }
    if @request.script is some(script) and not script.is_followed_by(best) {
      panic("the clears aren't the script's")
    }

    if @request.needs_one_answer and not best.has_one_answer() { continue }
    @used_starts.add(best.start)
    return best
  }

  none
}

pub spec fn is_as_asked(puzzle: Puzzle, goal: Goal) -> Bool {
  finish = puzzle.cascade.finish
  puzzle.cascade.clears == goal.clears
    and (if goal.flips is some(flips) { puzzle.cascade.flips == flips })
    and (if goal.finish.is_empty() { finish.is_empty() } else { finish == goal.finish })
}

fn Composer.next_search(edit self, wanted: Int) -> Puzzle? {
  if @ahead.is_empty() { @run_ahead(wanted) }
  next = @ahead.pop_front() else panic("at least one search was run")
  @candidates += next.candidates
  best = try next.best

  // An earlier search of the same batch may have come to the same board.
  if @used_starts.has(best.start) {
    attempt(@request, next.salt, @used_starts, :alone).best
  } else {
    best
  }
}

// Cores are idle at the end of a batch, but nothing is printed during one. So batches start small,
// and grow until their beams add up to this, which takes a fraction of a second.
const batch_width = 250_000
const first_batch = 16
const largest_batch = 256

fn Composer.run_ahead(edit self, wanted: Int) {
  size = min(wanted, first_batch * (1 + @used_starts.size))
    .clamp(1, (batch_width / @request.beam_width).clamp(1, largest_batch))
  company = if size < first_batch / 2 { Company.alone } else { :among_many }
  salts = List.filled_by(size, _ => @rng.next())
  for done in take parallel.map(salts, salt => attempt(@request, salt, @used_starts, company)) {
    @ahead.push_back(done)
  }
}

fn attempt(request: Request, salt: u64, used_starts: Set<Board>, company: Company) -> Attempt {
  found = if request.script is some(script) {
    script_search.find(script, request.goal, request.beam_width, salt)
  } else {
    search.find(request.goal, request.beam_width, salt, company)
  }

  best = openings.best_puzzle(found.boards, request.goal, used_starts)
  Attempt { salt, candidates: found.candidates, best }
}

// An empty finish is the same either way up.
pub fn meets(puzzle: Puzzle, goal: Goal) -> Bool {
  claim result == is_as_asked(puzzle, goal)

  cascade = puzzle.cascade
  cascade.clears == goal.clears
    and (goal.flips is none or goal.flips == cascade.flips)
    and (cascade.finish == goal.finish or not (cascade.finish.has_gems() or goal.finish.has_gems()))
}
