// Undoes a script's step by trying every place and color for each group, for other tests to compare
// with. It knows nothing of footprints or layouts, and is only quick on a crowded board.
import random
import ./board { Board, Gem }
import ./columns { Cells, Fall }
import ./plain { Grid }

// Returns every board on which just a step such as "R5+X" vanishes, and leaves `later`.
pub fn earlier(later: Board, step: Str) -> Set<Board> {
  open = columns.at_or_below(~later.occupied())
  var choices: List<List<Cells>> = [[]]
  for written in step.split('+') {
    places = places_in(open, written[1..].to_int() else 4)
    choices = choices.flat_map(chosen => {
      taken = chosen.sum()
      places.filter(it => it & taken == 0 and has_room(later, taken | it)).map(it => chosen + [it])
    })
  }

  var found = Set<Board>()
  for base in [later, later.flipped()] {
    for chosen in choices {
      for board in colorings(base, chosen, step) {
        if board.groups() != chosen.sum() or board.cleared(board.groups()) != later { continue }
        if Grid.of(board).shows(step) { found.add(board) }
      }
    }
  }

  found
}

fn places_in(open: Cells, size: Int) -> List<Cells> {
  var places = List.filled_by(64, bit => u64(1) << bit).filter(cell => cell & open != 0)
  for _ in 1..size {
    var grown = Set<Cells>()
    for place in places {
      columns.each_cell(columns.around(place) & open & ~place, cell => { grown.add(place | cell) })
    }

    places = grown.keys()
  }

  places
}

fn has_room(board: Board, hole: Cells) -> Bool {
  board.occupied() & ~Fall.of(~hole).extract(~hole) == 0
}

fn colorings(base: Board, chosen: [Cells], step: Str) -> List<Board> {
  opened = base.map_planes(plane => Fall.of(~chosen.sum()).deposit(plane))
  if not columns.is_packed(opened.occupied() | chosen.sum()) { return [] }

  var boards: List<Board> = [opened]
  for at, written in step.split('+').list() {
    gems = Gem.all.filter(gem => written[0] == 'X' or Char(written[0]) == gem.letter)
    boards = boards.flat_map(board => gems.map(gem => board.with_gems(gem, chosen[at])))
  }

  boards
}

// Returns a board at rest that's full, but for two to six cells in each of a few columns.
pub fn crowded_board(seed: u32, open_columns: Int) -> Board {
  var rng = random.new(seed), board = Board {}
  first = rng.below(9 - open_columns)
  for column in 0..8 {
    height = if first <= column < first + open_columns { rng.between(2, 6) } else { 8 }
    for level in 0..height {
      grown = Gem.all.map(gem => board.with_gems(gem, columns.cell(column, level)))
      board = rng.choice(grown.filter(it => it.groups() == 0)) else panic("it has two neighbors")
    }
  }

  Board { ..board, gravity: if rng.below(2) == 0 { :down } else { :up } }
}
