// Turns the boards that searches find into puzzles, and picks the best.
import parallel
import random
import ./board { Board, Drop, Gravity }
import ./columns { side }
import ./puzzle { Puzzle }
import ./search { BeamWidth, Goal }

pub type Tries = Int where it >= 1

pub data Request {
  goal: Goal,
  needs_one_answer: Bool,
  beam_width: BeamWidth,
  tries: Tries,  // The most searches to run for each puzzle.
}

pub type Composer {
  pub readonly request: Request,
  rng: random.Rng,
  used_starts: Set<Board>,
  pub readonly candidates: Int,
}

pub fn Composer.new(request: Request, seed: u64) -> Composer {
  Composer { request, rng: random.new(seed), used_starts: Set(), candidates: 0 }
}

// Returns a puzzle whose board hasn't been used yet, or none if no search finds one.
pub fn Composer.next_puzzle(edit self) -> Puzzle? {
  claim if result is some(puzzle) { meets(puzzle, (old @request).goal) }
  claim if result is some(puzzle) and (old @request).needs_one_answer { puzzle.has_one_answer() }

  for _ in 0..@request.tries {
    found = search.search(@request.goal, @request.beam_width, @rng.next())
    @candidates += found.candidates
    best = @best_puzzle(found.boards) else continue
    if not meets(best, @request.goal) { panic("the undone clears didn't play forward") }
    if @request.needs_one_answer and not best.has_one_answer() { continue }
    @used_starts.add(best.start)
    return best
  }

  none
}

// An empty finish is the same either way up.
fn meets(puzzle: Puzzle, goal: Goal) -> Bool {
  cascade = puzzle.cascade
  cascade.clears == goal.clears
    and (goal.flips is none or goal.flips == cascade.flips)
    and (cascade.finish == goal.finish or cascade.finish.occupied() | goal.finish.occupied() == 0)
}

fn Composer.best_puzzle(self, boards: [Board]) -> Puzzle? {
  // Only the merits are kept, since a wide beam's puzzles would fill the memory.
  openings = boards
    .flat_map(board => openings_of(board, @request.goal))
    .filter(it => not @used_starts.has(it.start))
  merits = parallel.map(openings, opening => merit(opening.puzzle()))
  openings[try merits.find_max_by(merit => merit)].puzzle()
}

// One answer matters most, and then having many drops that look promising but fall short.
fn merit(puzzle: Puzzle) -> (Bool, Int) { (puzzle.has_one_answer(), puzzle.decoy_count()) }

data Opening { start: Board, trigger: Drop }

fn Opening.puzzle(self) -> Puzzle {
  Puzzle.of(@start, @trigger) else panic("a board with one group rests without one of its gems")
}

// Takes back each gem that the player could have dropped to complete the board's group.
fn openings_of(board: Board, goal: Goal) -> List<Opening> {
  // An empty finish is the same either way up, so the player can start with gravity pulling down.
  gravity = if goal.finish.occupied() == 0 { Gravity.down } else { board.gravity }

  var openings = List<Opening>()
  columns.each_cell(search.droppable(board, board.groups()), cell => {
    (column, level) = (cell.trailing_zeros() / side, cell.trailing_zeros() % side)
    gem = board.gem_at(column, level) else panic("a group's cells hold gems")
    start = Board { ..board.without(cell), gravity }
    openings.push(Opening { start, trigger: Drop { gem, column } })
  })

  openings
}
