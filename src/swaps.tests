import ./goals { Goal }
import ./plain { Grid, board_of }
import ./plain_reader
import ./script

test "a pair is any two different colors" {
  (first, second) = (each(Gem.all), each(Gem.all))
  text = "{first.name[..1]}{second.name[..1]}".upper_ascii()
  if first == second {
    expect read(text) fails :same_color
  } else {
    expect read(text) == Swap { first, second }
  }
}

test "anything else is no pair" {
  expect read(each("", "R", "RGB", "rg", "Rg", "RX", "XR", "R.", "R,G", "RG ", "é")) fails :bad_pair
}

test "a board's two colors are exchanged, and nothing else changes" (seed: u32, pair: Swap) {
  var grid = plain.random_grid(seed)
  swapped = pair.of_board(grid.board())
  for edit cell in grid.gems {
    if cell == pair.first { cell = pair.second } else if cell == pair.second { cell = pair.first }
  }

  expect Grid.of(swapped) == grid
}

// Returns a request that the puzzle could have been composed for.
fn request_for(puzzle: Puzzle, steps: Str? = none) -> Request {
  Request {
    goal: Goal { clears: puzzle.cascade.clears, finish: puzzle.cascade.finish },
    script: if steps is some(text) { some(script.read(text)) } else { none },
    needs_one_answer: false,
    beam_width: 1,
    tries: 1,
  }
}

fn swap_longest(pair: Str, rows: Str, steps: Str? = none) -> Puzzle {
  original = Puzzle.longest(board_of(rows)) else panic("it's a puzzle")
  read(pair).of_puzzle(original, request_for(original, steps), 1)
}

test "the trigger and the other answers change color, and stay in their columns" {
  swapped = swap_longest(each("RG", "GR"), ".RRR....")
  expect swapped.start == board_of(".GGG....")
  expect swapped.trigger == Drop { gem: :green, column: 0 }
  expect swapped.other_answers()
    == [1, 2, 3, 4].map(column => Trial { drop: Drop { gem: :green, column }, clears: 1 })
}

test "a swap can't add, remove or move a flip" {
  expect swap_longest("RP", each("RRR.....", "PPP.....", "..PP.... .RRRPP..")) fails Refusal {
    obstacle: :puzzle(1),
    reason: :changes_flips,
  }
}

test "purple can be swapped if every clear flips as it did" {
  expect swap_longest("GP", "RRR.....").start == board_of("RRR.....")

  // Red and purple vanish together, in the second clear.
  expect swap_longest("RP", "...PBP.R ...PPG.G .BBBRRRG").start
    == board_of("...RBR.P ...RRG.G .BBBPPPG")
}

// The trigger's cascade would be the same, but another drop's would grow to match it.
test "a swap can't add or remove an answer" {
  rows = each("...B.R.. ..RRRPP. BBBPPGGG", "...B.P.. ..PPPRR. BBBRRGGG")
  original = Puzzle.of(board_of(rows), Drop { gem: :green, column: 7 }) else panic("it's a puzzle")
  expect read("RP").of_puzzle(original, request_for(original), 1) fails Refusal {
    obstacle: :puzzle(1),
    reason: :changes_answers,
  }
}

test "a swap can't recolor the finish" {
  expect swap_longest("RG", "RRR....B").cascade.finish == board_of(".......B")
  expect swap_longest(each("RB", "BG", "BP"), "RRR....B") fails Refusal {
    obstacle: :puzzle(1),
    reason: :breaks_finish,
  }
}

test "a swap has to leave each clear as its step asks" {
  rows = ".YY..... .YRY.... GGGRRR.."
  expect swap_longest("RY", rows, each("X,X+X", "G,R+Y", "G,R+X")).start
    == board_of(".RR..... .RYR.... GGGYYY..")
  expect swap_longest(each("GB", "RB", "RG"), rows, "G,R+X") fails Refusal {
    obstacle: :puzzle(1),
    reason: :breaks_script,
  }
}

test "without purple, a swap never changes how a board plays" (seed: u32, pair: Swap) {
  if pair.first == :purple or pair.second == :purple { return }
  original = Puzzle.longest(plain.resting_grid(seed).board()) else return
  var request = request_for(original)
  request.goal.finish = pair.of_board(original.cascade.finish)
  expect pair.of_puzzle(original, request, 1).decoy_count() == original.decoy_count()
}

// A step has at most three groups, so three sizes give every way for them to agree or differ.
test "every step is ruled out just when no colors for its Xs would survive the swap" {
  names = ["4", "5", "8"].flat_map(size => "RYGBPX".char_list().map(letter => "{letter}{size}"))
  var steps = copy names
  for first in names {
    for second in names {
      steps.push("{first}+{second}")
      for third in names { steps.push("{first}+{second}+{third}") }
    }
  }

  pair = read(each("RG", "BY", "PR"))
  for text in steps {
    expect pair.may_keep(script.step_of(text))
      == plain_reader.can_swap_step(text, pair.first, pair.second)
  }
}

test "a finish is an obstacle just when it has a gem of either color" (seed: u32, pair: Swap) {
  grid = plain.resting_grid(seed)
  goal = Goal { clears: 1, finish: grid.board() }
  refusal = pair.early_refusal(Request { goal, needs_one_answer: false, beam_width: 1, tries: 1 })
  has_either = grid.gems.has(pair.first) or grid.gems.has(pair.second)
  expect refusal
    == if has_either { some(Refusal { obstacle: :finish, reason: :breaks_finish }) } else { none }
}
