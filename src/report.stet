// A puzzle as it's printed: the board, the trigger and the answer, a frame at a time.
part proofs/report/frames

import ./board { Board, Drop, Gem, Spot }
import ./columns { Cells }
import ./drawing { Ink, Marks }
import ./puzzle { Puzzle, Trial }

// Four frames fit side by side in 80 columns.
const frames_per_row = 4
const gutter = 5
const gap: Text = " ".repeat(gutter)

data Frame { caption: Text, board: Board, marks: Marks = Marks {} }

pub fn describe(title: Str, puzzle: Puzzle, ink: Ink) -> Text {
  clears = puzzle.cascade.clears.with_noun("clear", "clears")
  flips = puzzle.cascade.flips.with_noun("flip", "flips")
  answers = if puzzle.has_one_answer() { "one answer" } else { "several answers" }

  var text = "{title}: {clears}, {flips}, {answers}\n\n"
  for line in drawing.draw(puzzle.start, ink: ink) { text.add("{line}\n") }
  text.add("\nTrigger: {drop_text(puzzle.trigger)}\n{other_drops_text(puzzle)}")
  text.add(other_answers_text(puzzle))
  for row in frames(puzzle).chunks(frames_per_row) { text.add("\n{side_by_side(row, ink)}") }
  text
}

fn drop_text(drop: Drop) -> Text { "{drop.gem.name} in column {drop.column + 1}" }

fn other_drops_text(puzzle: Puzzle) -> Text {
  decoys = puzzle.decoy_count()
  "Other legal drops: {puzzle.others.size} tried, {decoys} with a shorter cascade\n"
}

fn other_answers_text(puzzle: Puzzle) -> Text {
  claim result.bytes == puzzle.other_answers().flat_map(trial => answer_line(trial).bytes)

  var text = ""
  for trial in puzzle.other_answers() { text.add(answer_line(trial)) }
  text
}

fn answer_line(trial: Trial) -> Text {
  "Also an answer: {drop_text(trial.drop)}, {trial.clears.with_noun("clear", "clears")}\n"
}

// Returns the gem as it lands, the board just before each clear, and the board that's left.
fn frames(puzzle: Puzzle) -> List<Frame> {
  spec clears = puzzle.cascade.clears
  claim result.size == clears + 2
  claim shows_drop(puzzle, result[0]) and result[1].board == result[0].board
  claim every number in 1..=clears { shows_clear(result[number], result[number + 1].board) }
  claim result[clears + 1].board == puzzle.cascade.finish and result[clears + 1].marks.cells == 0
  claim result[clears + 1].board.nothing_clears_or_falls()

  var board = puzzle.landed()
  landed = Marks { cells: board.occupied() & ~puzzle.start.occupied(), symbol: '@' }
  var shown: List<Frame> = [
    Frame { caption: "drop {puzzle.trigger.gem.name}", board, marks: landed },
  ]
  proof marks_the_new_gem(puzzle, shown[0])
  spec first = board
  for done in 0..puzzle.cascade.clears {
    invariant board == first.after(done) and shown.size == done + 1
    invariant every at in 1..shown.size {
      shown[at].board == first.after(at - 1) and shown[at].marks.cells == shown[at].board.groups()
    }

    vanishing = board.groups()
    caption = "{done + 1}: {clear_text(board, vanishing)}"
    shown.push(Frame { caption, board, marks: Marks { cells: vanishing } })
    board = board.cleared(vanishing)
  }

  shown.push(Frame { caption: "finish", board })
  shown
}

spec fn shows_drop(puzzle: Puzzle, frame: Frame) -> Bool {
  puzzle.start.drops_to(puzzle.trigger, frame.board) and every spot: Spot {
    spot.is_in(frame.marks.cells) == (frame.board.code_at(spot) != puzzle.start.code_at(spot))
  }
}

// Says that a frame has groups, that just those are marked, and that the next board follows.
spec fn shows_clear(frame: Frame, next: Board) -> Bool {
  frame.marks.cells != 0
    and (every spot: Spot {
      spot.is_in(frame.marks.cells) == frame.board.is_in_group(spot)
    })
    and frame.board.clears_to(frame.marks.cells, next)
}

// Several colors are given by their letters, so that the caption fits above its frame.
fn clear_text(board: Board, vanishing: Cells) -> Text {
  gems = Gem.all.filter(gem => board.cells_of(gem) & vanishing != 0)
  colors = if gems is [gem] { "{gem.name}" } else { gems.map(gem => "{gem.letter}").join("") }
  if board.is_reversal(vanishing) { "{colors}, flip" } else { colors }
}

fn side_by_side(row: [Frame], ink: Ink) -> Text {
  captions = row.map(frame => frame.caption.pad_end(drawing.width + gutter)).join("")
  var text = "{captions.trim_end()}\n"
  for line in 0..drawing.height {
    for index, frame in row {
      if index > 0 { text.add(gap) }
      drawing.draw_line(edit text, line, frame.board, frame.marks, ink)
    }

    text.push('\n')
  }

  text
}
