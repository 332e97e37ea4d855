// The game as README.md words it, one cell at a time, for other tests to compare with. It uses none
// of the bitboards' rules.
import random
import ./board { Board, Drop, Gem, Gravity }
import ./columns
import ./drawing

// The gem in row r, counting from the top of the screen, and column c is gems[8 * r + c].
pub data Grid { gems: List<Gem?>, gravity: Gravity }

pub fn Grid.of(board: Board) -> Grid {
  gems = List.filled_by(64, at => board.gem_at(at % 8, level_of(at / 8, board.gravity)))
  Grid { gems, gravity: board.gravity }
}

pub fn Grid.board(self) -> Board {
  var board = Board { gravity: @gravity }
  for at, cell in @gems {
    if cell is some(gem) {
      board = board.with_gems(gem, columns.cell(at % 8, level_of(at / 8, @gravity)))
    }
  }

  board
}

fn level_of(row: Int, gravity: Gravity) -> Int {
  if gravity is :up { row } else { 7 - row }
}

// Returns a column's cells, in the order that falling gems fill them.
fn Grid.stack(self, column: Int) -> List<Int> {
  List.filled_by(8, level => 8 * level_of(level, @gravity) + column)
}

pub fn Grid.fall(edit self) {
  for column in 0..8 {
    stack = @stack(column)
    gems = stack.filter_map(at => @gems[at])
    for level, at in stack { @gems[at] = gems.get(level) }
  }
}

fn Grid.joined_to(self, start: Int) -> List<Int> {
  var group: List<Int> = [start], done = 0
  while done < group.size {
    (row, column) = (group[done] / 8, group[done] % 8)
    for (r, c) in [(row - 1, column), (row + 1, column), (row, column - 1), (row, column + 1)] {
      if 0 <= r < 8 and 0 <= c < 8 and @gems[8 * r + c] == @gems[start] {
        group.push_unique(8 * r + c)
      }
    }

    done += 1
  }

  group
}

pub fn Grid.vanishing(self) -> List<Int> {
  List.filled_by(64, at => at).filter(at => @gems[at] is not none and @joined_to(at).size >= 4)
}

// Names each group as a script would, as in "R5".
pub fn Grid.group_names(self) -> List<Text> {
  @vanishing().filter_map(at => {
    group = @joined_to(at)
    if group.min() != at { return none }
    "{(try @gems[at]).name[..1].upper_ascii()}{group.size}"
  })
}

// Returns whether the groups are just those of a script's step, such as "R5+X".
pub fn Grid.shows(self, step: Str) -> Bool { match_step(@group_names(), step) }

pub fn match_step(group_names: [Text], step: Str) -> Bool {
  var left = copy group_names
  for written in step.split('+').list().sorted_by(it => it.starts_with("X")) {
    name = if written.size == 1 { "{written}4" } else { "{written}" }
    at = left.find_where(it => it.ends_with(name.trim_prefix("X"))) else return false
    _ = left.remove(at)
  }

  left.is_empty()
}

// Returns whether the cascade that's about to begin is just a script's.
pub fn Grid.follows(self, script: Str) -> Bool {
  var grid = copy self
  for step in script.split(',') {
    if not (grid.shows(step) and grid.clear()) { return false }
  }

  grid.is_at_rest()
}

// Plays one clear. Returns false if there's no group.
pub fn Grid.clear(edit self) -> Bool {
  vanishing = @vanishing()
  if vanishing.is_empty() { return false }
  if vanishing.any(at => @gems[at] == Gem.purple) {
    @gravity = if @gravity is :up { :down } else { :up }
  }

  for at in vanishing { @gems[at] = none }
  @fall()
  true
}

pub fn Grid.is_at_rest(self) -> Bool {
  var fallen = copy self
  fallen.fall()
  fallen == self and @vanishing().is_empty()
}

pub fn Grid.landing(self, column: Int) -> Int? {
  @stack(column).first_where(at => @gems[at] is none)
}

pub data Outcome { clears: Int, flips: Int, finish: Grid }

pub fn Grid.play(self, drop: Drop) -> Outcome? {
  var grid = copy self, clears = 0, flips = 0
  landing = try @landing(drop.column)
  grid.gems[landing] = drop.gem
  loop {
    before = grid.gravity
    if not grid.clear() { return Outcome { clears, flips, finish: grid } }
    clears += 1
    if grid.gravity != before { flips += 1 }
  }
}

pub fn all_drops() -> List<Drop> {
  List.filled_by(40, i => Drop { gem: Gem.all[i % 5], column: i / 5 })
}

// Returns a grid of any density and number of colors. Its gems may float, and may be in groups.
pub fn random_grid(seed: u32) -> Grid {
  var rng = random.new(seed)
  density = rng.between(2, 9)
  first_color = rng.below(4)
  gems = List.filled_by(64, _ => {
    if rng.below(8) < density {
      some(Gem.all[first_color + rng.below(5 - first_color)])
    } else {
      none
    }
  })

  Grid { gems, gravity: if rng.below(2) == 0 { :down } else { :up } }
}

pub fn resting_grid(seed: u32) -> Grid {
  var grid = random_grid(seed)
  grid.fall()
  while grid.clear() {}
  grid
}

// Reads the bottom rows of a board, as in "G....... RRR.....".
pub fn board_of(rows: Str) -> Board {
  lines = rows.words().list()
  drawing.read("........\n".repeat(8 - lines.size) + lines.join("\n"))
}
