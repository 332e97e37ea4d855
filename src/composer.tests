import random
import ./goals { Clears }
import ./plain { Grid }
import ./plain_search
import ./script

fn small_request(goal: Goal) -> Request {
  Request { goal, needs_one_answer: false, beam_width: 3, tries: 2 }
}

// Checks all that's said of a puzzle, with the plain version alone.
fn expect_true(puzzle: Puzzle, goal: Goal) {
  grid = Grid.of(puzzle.start)
  expect grid.is_at_rest()

  outcome = grid.play(puzzle.trigger) else panic("the trigger isn't legal")
  expect outcome.clears == goal.clears and outcome.flips == puzzle.cascade.flips
  if goal.flips is some(flips) { expect outcome.flips == flips }
  expect outcome.finish.gems == Grid.of(goal.finish).gems
  expect goal.finish.gem_count() == 0 or outcome.finish.gravity == goal.finish.gravity

  answers =
    plain.all_drops().count(drop => grid.play(drop) is some(it) and it.clears >= goal.clears)
  expect puzzle.has_one_answer() == (answers == 1)
}

test "a composed puzzle is true in the plain version" (clears: Clears, seed: u64, is_unique: Bool) {
  goal = Goal { clears }
  var composer = Composer.new(Request { ..small_request(goal), needs_one_answer: is_unique }, seed)
  puzzle = composer.next_puzzle() else return
  expect_true(puzzle, goal)
  expect puzzle.start.gravity == :down
  expect puzzle.has_one_answer() or not is_unique
}

type Few = Int where 1 <= it <= 4

test "a puzzle has the flips and the finish that were asked for" (
  clears: Few,
  flips: Few?,
  seed: u32,
) {
  goal = Goal { clears, flips: flips.map(n => n - 1), finish: plain.resting_grid(seed).board() }
  var composer = Composer.new(small_request(goal), seed)
  if composer.next_puzzle() is some(puzzle) { expect_true(puzzle, goal) }
}

test "a dozen clears can have no flips or many, and can end on the ceiling" {
  finish = each(Board {}, plain.board_of("R......R GB....BG").flipped())
  goal = Goal { clears: 12, flips: each(0, 1, 5), finish }
  var composer = Composer.new(Request { ..small_request(goal), beam_width: 30, tries: 20 }, 1)
  expect_true(composer.next_puzzle() else panic("none was found"), goal)
}

test "the last check refuses the wrong clears, flips or finish" {
  puzzle = Puzzle.longest(plain.board_of("R.RRG...")) else panic("it's a puzzle")
  goal = Goal { clears: 1, flips: 0, finish: plain.board_of("....G...") }
  expect meets(puzzle, goal)
  expect not meets(puzzle, Goal { ..goal, clears: 2 })
  expect not meets(puzzle, Goal { ..goal, flips: 1 })
  expect not meets(puzzle, Goal { ..goal, finish: each(Board {}, goal.finish.flipped()) })
}

test "there's a puzzle of every length, up to a full board" {
  goal = Goal { clears: each(1..17) }
  var composer = Composer.new(Request { ..small_request(goal), beam_width: 30, tries: 20 }, 1)
  expect_true(composer.next_puzzle() else panic("none was found"), goal)
}

test "no board is used twice, even when there are too few" {
  request = Request { ..small_request(Goal { clears: 1 }), beam_width: 10, tries: 1 }
  var composer = Composer.new(request, 1), starts = Set<Board>()
  while composer.next_puzzle() is some(puzzle) { expect starts.add(puzzle.start) }
  expect starts.size > 10
}

test "a seed gives the plain version's puzzles" (clears: Few, seed: u64, is_unique: Bool) {
  request = Request { ..small_request(Goal { clears }), needs_one_answer: is_unique }
  var composer = Composer.new(request, seed), puzzles = List<Puzzle>()
  while puzzles.size < 3 and composer.next_puzzle() is some(puzzle) { puzzles.push(puzzle) }
  expect (puzzles, composer.candidates) == plain_search.compose(request, seed, 3)
}

// With one clear there are few boards, so the searches of a batch keep picking the same ones.
test "searches that run side by side give the same puzzles, and never share a board" (
  seed: u64,
  wanted: u8,
) {
  request = Request { ..small_request(Goal { clears: 1 }), beam_width: 20 }
  var composer = Composer.new(request, seed), puzzles = List<Puzzle>()
  while puzzles.size < 20 and composer.next_puzzle(wanted % 32) is some(puzzle) {
    puzzles.push(puzzle)
  }

  expect (puzzles, composer.candidates) == plain_search.compose(request, seed, 20)
}

fn random_script(edit rng: random.Rng) -> Text {
  steps = List.filled_by(rng.between(1, 5), at => {
    script.random_step(edit rng, favors_small: true, is_first: at == 0)
  })

  steps.join(",")
}

test "a scripted puzzle is true in the plain version, and follows its script" (
  seed: u32,
  has_finish: Bool,
  flips: Few?,
  is_unique: Bool,
) {
  var rng = random.new(seed), starts = Set<Board>()
  text = random_script(edit rng)
  finish = if has_finish { plain.resting_grid(seed).board() } else { Board {} }
  goal = Goal { clears: text.count(",") + 1, flips: flips.map(n => n - 1), finish }
  request = Request {
    ..small_request(goal),
    script: script.read(text),
    needs_one_answer: is_unique,
  }

  var composer = Composer.new(request, seed)
  while starts.size < 2 and composer.next_puzzle(2) is some(puzzle) {
    expect_true(puzzle, goal)
    expect puzzle.start.dropped(puzzle.trigger) is some(landed) and Grid.of(landed).follows(text)
    expect puzzle.start.gravity == :down or finish.gem_count() > 0
    expect puzzle.has_one_answer() or not is_unique
    expect starts.add(puzzle.start)
  }
}

test "a script of plain groups gives the puzzles that no script does, when all are asked for" {
  request = Request { ..small_request(Goal { clears: 1 }), beam_width: 200 }
  starts = [none, some(script.read("X"))].map(written => {
    var composer = Composer.new(Request { ..request, script: written }, 1), found = Set<Board>()
    while composer.next_puzzle() is some(puzzle) { found.add(puzzle.start) }
    found
  })

  expect starts[0] == starts[1] and starts[0].size == 200
}
