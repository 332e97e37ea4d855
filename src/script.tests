import random
import ./plain { Grid }

// Reads a step by itself, such as "R5+X". As a whole script, one with several groups is refused.
pub fn step_of(text: Str) -> Step { read_step(text, 1) }

// Draws a step's text. Every step can come up, but a test that needs a whole script to be found
// favors small ones.
pub fn random_step(
  edit rng: random.Rng,
  favors_small: Bool = false,
  is_first: Bool = false,
) -> Text {
  count = if is_first { 1 } else { random_between(edit rng, 1, 3, favors_small) }
  written = List.filled_by(count, _ => {
    "{Char("RYGBPXX"[rng.below(7)])}{random_between(edit rng, 4, 8, favors_small)}"
  })

  written.join("+")
}

fn random_between(edit rng: random.Rng, low: Int, high: Int, favors_low: Bool) -> Int {
  if favors_low and rng.below(5) < 2 { low } else { rng.between(low, high) }
}

test "a script is read as its steps, and a group has four gems unless it says" {
  expect read("B8,R+X5+P4,Y6+G7").steps.map(step => step.groups.map(it => (it.gem, it.size)))
    == [[(:blue, 8)], [(:red, 4), (none, 5), (:purple, 4)], [(:yellow, 6), (:green, 7)]]
}

test "a badly formed step is refused with its number" {
  step =
    each("", "r", "Q", "5", "R3", "R9", "R0", "R44", "R04", "RY", "R+", "+R", "R++Y", " R", "é")
  expect read("{step},G") fails :bad_group(1)
  expect read("G,{step},B") fails :bad_group(2)
  expect read("G,B+Y,{step}") fails :bad_group(3)
}

expect read("") fails :empty
expect read("R,R+Y+G+B") fails :too_many_groups(2)
expect read("R+Y,G") fails :several_groups_first

test "a script with one character changed is refused, or is read as it's written" {
  (whole, at) = ("R5,X4+G8", each(0..8))
  for byte in 0..256 {
    text = "{whole[..at]}{Char(u8(byte))}{whole[at + 1..]}"
    steps = (read(text) catch _ { continue }).steps
    spelled = steps.map(step => step.groups.map(it => "{it.gem?.letter else 'X'}{it.size}"))
    expect spelled.map(groups => groups.join("+")).join(",") == text
  }
}

// Returns whether a board shows a step, and checks that the plain version agrees.
fn is_shown(rows: Str, step: Str) -> Bool {
  board = plain.board_of(rows)
  is_match = step_of(step).matches(groups.list(board))
  expect is_match == Grid.of(board).shows(step)
  is_match
}

test "a step's groups match in any order, and each X is chosen separately" {
  rows = "RRRRR... GGGGRRRR"
  for step in ["R+G+R5", "R5+R+G", "X+R+X5", "X+G+R5", "X+X5+X"] {
    expect is_shown("R....... RRRR.... GGGGRRRR", step) and not is_shown(rows, step)
  }
}

test "a step allows no other group, color or size" {
  step = each("R+G", "R5", "R+G+R", "R+R+X5", "R+G5+R", "X+X+G5", "X+X+X", "R+Y+R5", "X8+R5")
  expect not is_shown("R....... RRRR.... GGGGRRRR", step)
}

test "R8 is one group, and R+R is two" {
  expect is_shown("RRRR.... RRRR....", "R8") and not is_shown("RRRR.... RRRR....", "R+R")
  expect is_shown("RR.RR... RR.RR...", "R+R") and not is_shown("RR.RR... RR.RR...", "R8")
}

test "a puzzle follows a script only if it has all of its clears, in order" {
  puzzle = Puzzle.longest(plain.board_of(".GP..... .RGY.... .RGP...B YRGPP.BB"))
    else panic("it's a puzzle")
  expect read(each("R,G,P", "X,X,X")).is_followed_by(puzzle)
  expect not read(each("R,G", "R,G,P,X", "G,R,P", "R,G,P5")).is_followed_by(puzzle)
}
