// Checks a printed puzzle as a player would: from the text alone, by the game in plain.tests. It
// uses none of the program's code for playing, drawing or reading a board.
import ./board { Drop, Gem }
import ./plain { Grid }

const floor_line = "==============="
const open_line = "---------------"

// From the start of one frame to the start of the next, in characters.
const frame_spacing = 20

// Reads the board and the trigger, and checks all else that's printed after the puzzle's title.
pub fn expect_true(report: Str, script: Str? = none) {
  sections = report.trim_end().split_text("\n\n").list()
  (start, trigger) = read_opening(report)
  expect start.is_at_rest()

  outcome = start.play(trigger) else panic("the trigger isn't legal")
  expect outcome.clears > 0
  if script is some(steps) {
    var landed = copy start
    landed.gems[start.landing(trigger.column) else panic("the trigger isn't legal")] = trigger.gem
    expect landed.follows(steps)
  }

  var tried = 0, decoys = 0, answers = ""
  for drop in plain.all_drops().filter(it => it != trigger) {
    clears = start.play(drop)?.clears else continue
    tried += 1
    if clears >= outcome.clears {
      answers.add("\nAlso an answer: {name_of(drop)}, {counted(clears, "clear")}")
    } else if clears > 0 {
      decoys += 1
    }
  }

  verdict = if answers == "" { "one answer" } else { "several answers" }
  expect sections[0].cut(':').1
    == " {counted(outcome.clears, "clear")}, {counted(outcome.flips, "flip")}, {verdict}"
  expect sections[2].cut('\n').1
    == "Other legal drops: {tried} tried, {decoys} with a shorter cascade{answers}"
  expect sections[3..].flat_map(cut_into_frames) == true_frames(start, trigger)
}

fn read_opening(report: Str) -> (Grid, Drop) {
  sections = report.split_text("\n\n").list()
  trigger = plain.all_drops().first_where(it => sections[2].starts_with("Trigger: {name_of(it)}\n"))
    else panic("there's no trigger")
  (read_grid(sections[1].lines()), trigger)
}

// Checks that two reports have the same title, board and trigger, but for two colors.
pub fn expect_swapped(report: Str, swapped: Str, a: Gem, b: Gem) {
  (start, trigger) = read_opening(report)
  expect swapped.lines()[0] == report.lines()[0]
  expect read_opening(swapped) == (retyped_grid(start, a, b), retyped_drop(trigger, a, b))
}

// Returns whether a report would be true and follow its script, if two colors were retyped.
pub fn can_swap(report: Str, a: Gem, b: Gem, script: Str) -> Bool {
  (start, trigger) = read_opening(report)
  var grid = copy start, clears = 0
  grid.gems[start.landing(trigger.column) else panic("the trigger isn't legal")] = trigger.gem
  var retyped = retyped_grid(grid, a, b)
  if not retyped.follows(script) { return false }
  while grid.clear() {
    if not retyped.clear() or retyped != retyped_grid(grid, a, b) { return false }
    clears += 1
  }

  plain.all_drops().all(drop => {
    before = start.play(drop)?.clears else return true
    after = retyped_grid(start, a, b).play(retyped_drop(drop, a, b))?.clears else return false
    before == after or max(before, after) < clears
  })
}

// Returns whether some clear matches a step both before and after two colors are retyped. It tries
// every color for each X.
pub fn can_swap_step(step: Str, a: Gem, b: Gem) -> Bool {
  colorings(step).any(clear => {
    names = clear.split('+').map(written => {
      gem = Gem.all.first_where(it => initial(it) == written[..1]) else panic("it has a color")
      "{initial(retyped_gem(gem, a, b))}{written[1..].pad_end(1, '4')}"
    })

    plain.match_step(names, step)
  })
}

fn colorings(step: Str) -> List<Text> {
  (before, some(after)) = step.cut('X') else return ["{step}"]
  Gem.all.flat_map(gem => colorings("{before}{initial(gem)}{after}"))
}

fn retyped_gem(gem: Gem, a: Gem, b: Gem) -> Gem {
  if gem == a { b } else if gem == b { a } else { gem }
}

fn retyped_drop(drop: Drop, a: Gem, b: Gem) -> Drop {
  Drop { ..drop, gem: retyped_gem(drop.gem, a, b) }
}

fn retyped_grid(grid: Grid, a: Gem, b: Gem) -> Grid {
  Grid { ..grid, gems: grid.gems.map(cell => cell.map(gem => retyped_gem(gem, a, b))) }
}

fn name_of(drop: Drop) -> Text { "{drop.gem.name} in column {drop.column + 1}" }

fn counted(count: Int, noun: Str) -> Text { "{count} {noun}{if count == 1 { "" } else { "s" }}" }

fn initial(gem: Gem) -> Text { gem.name[..1].upper_ascii() }

fn read_grid(lines: [Str]) -> Grid {
  symbols = lines[1..9].flat_map(line => line.words().list())
  gems =
    symbols.map(symbol => Gem.all.find_where(gem => initial(gem) == symbol).map(at => Gem.all[at]))
  grid = Grid { gems, gravity: if lines[0] == floor_line { :up } else { :down } }
  expect picture(grid) == lines.join("\n")
  grid
}

fn picture(grid: Grid, marked: [Int] = [], mark: Str = "*") -> Text {
  symbols = List.filled_by(64, at => {
    if marked.has(at) { "{mark}" } else { grid.gems[at].map(initial) else "." }
  })

  rows = symbols.chunks(8).map(row => row.join(" ")).join("\n")
  (top, bottom) = if grid.gravity is :up {
    (floor_line, open_line)
  } else {
    (open_line, floor_line)
  }

  "{top}\n{rows}\n{bottom}\n1 2 3 4 5 6 7 8"
}

fn cut_into_frames(section: Str) -> List<Text> {
  lines = section.lines()
  List.filled_by(lines[1].size.ceil_div(frame_spacing), index => {
    lines
      .map(line => line[frame_spacing * index..].first_bytes(frame_spacing).trim_end())
      .join("\n")
  })
}

fn true_frames(start: Grid, trigger: Drop) -> List<Text> {
  var grid = copy start
  landing = start.landing(trigger.column) else panic("the trigger isn't legal")
  grid.gems[landing] = trigger.gem

  var frames: List<Text> = ["drop {trigger.gem.name}\n{picture(grid, [landing], "@")}"]
  loop {
    before = copy grid
    if not grid.clear() { break }
    vanishing = before.vanishing()
    gems = Gem.all.filter(gem => vanishing.any(at => before.gems[at] == gem))
    colors = if gems.size == 1 { "{gems[0].name}" } else { gems.map(initial).join("") }
    flip = if grid.gravity == before.gravity { "" } else { ", flip" }
    frames.push("{frames.size}: {colors}{flip}\n{picture(before, vanishing)}")
  }

  frames.push("finish\n{picture(grid)}")
  frames
}
