// The search and the choice of a puzzle, with no shortcuts, for other tests to compare with. It
// plays every candidate forward, and sorts them all. It settles which puzzles a seed gives.
import random
import ./board { Board, Drop, Gem, Gravity }
import ./columns { Cells, Fall, ceiling, floor }
import ./composer { Request }
import ./costs { Noise }
import ./goals { Found, Goal }
import ./puzzle { Puzzle }

pub data Placement { cells: Cells, fall: Fall, room: Cells }

pub const placements: List<Placement> = all_groups().map(cells => {
  fall = Fall.of(~cells)
  Placement { cells, fall, room: fall.extract(~cells) }
})

fn all_groups() -> List<Cells> {
  var groups = List.filled_by(64, bit => u64(1) << bit)
  for _ in 1..4 {
    var grown = Set<Cells>()
    for group in groups {
      around = ((group & ~ceiling) <<% 1) | ((group & ~floor) >> 1) | (group <<% 8) | (group >> 8)
      columns.each_cell(around & ~group, cell => { grown.add(group | cell) })
    }

    groups = grown.keys()
  }

  groups
}

pub data Hole { cells: Cells, opened: Board }

// Returns the placements that fit the board, rest on something and leave no group.
pub fn holes_in(base: Board) -> List<Hole> {
  occupied = base.occupied()
  placements.filter_map(placement => {
    cells = placement.cells
    if occupied & ~placement.room != 0 { return none }
    if not columns.is_packed(placement.fall.deposit(occupied) | cells) { return none }
    opened = base.map_planes(plane => placement.fall.deposit(plane))
    if opened.groups() == 0 { some(Hole { cells, opened }) } else { none }
  })
}

// Returns the boards that become `later` when a single group of four vanishes.
pub fn earlier(later: Board, is_reversal: Bool) -> Found {
  var boards = List<Board>(), candidates = 0
  for batch in holes_in(if is_reversal { later.flipped() } else { later }).chunks(64) {
    for gem in Gem.all.filter(gem => (gem == :purple) == is_reversal) {
      for hole in batch {
        candidates += 1
        board = hole.opened.with_gems(gem, hole.cells)
        if board.groups() == hole.cells and board.cleared(hole.cells) == later {
          boards.push(board)
        }
      }
    }
  }

  Found { boards, candidates }
}

data Node { board: Board, flips: Int = 0, cost: Int = 0 }

pub fn beam_search(goal: Goal, beam_width: Int, noise: Noise) -> Found {
  var beam: List<Node> = [Node { board: goal.finish }], candidates = 0
  for undone in 1..=goal.clears {
    var next = List<Node>()
    for node in beam {
      var brood = List<Node>()
      for is_reversal in [false, true] {
        flips = node.flips + Int(is_reversal)
        if is_reversal and node.board.gem_count() == 0 { continue }
        if goal.flips is some(n) and not (flips <= n <= flips + goal.clears - undone) { continue }
        found = earlier(node.board, is_reversal)
        candidates += found.candidates
        for board in found.boards {
          if undone == goal.clears and last_gems(board).is_empty() { continue }
          cost = pace_cost(goal, undone, flips) + board_cost(board, noise)
          brood.push(Node { board, flips, cost })
        }
      }

      next.extend(brood.sorted_by(it => it.cost).first_items(max(3, beam_width / beam.size)))
    }

    beam = next.sorted_by(it => it.cost)
    beam.dedup()
    beam.truncate(beam_width)
  }

  Found { boards: beam.map(node => node.board), candidates }
}

fn pace_cost(goal: Goal, undone: Int, flips: Int) -> Int {
  wanted = goal.flips else return 0
  (1 << 24) * (flips * goal.clears - wanted * undone).abs() / goal.clears
}

pub fn board_cost(board: Board, noise: Noise) -> Int {
  steps = ((board.occupied() ^ (board.occupied() >> 8)) <<% 8).count_ones()
  hash = mix(mix(mix(noise.salt ^ board.ones) ^ board.twos) ^ board.fours)
  (steps << 20) + Int(hash & noise.mask)
}

fn mix(bits: u64) -> u64 {
  factor = u64(0x9e37_79b9_7f4a_7c15)
  (bits *% factor) ^ bits.mul_high(factor)
}

// Returns the column and level of each gem that's in a group, and has nothing on it.
fn last_gems(board: Board) -> List<(Int, Int)> {
  group = board.groups()
  List
    .filled_by(8, column => (column, ((board.occupied() >> (8 * column)) & 0xff).bit_width() - 1))
    .filter(((column, level)) => level >= 0 and group & columns.cell(column, level) != 0)
}

// Returns up to `count` puzzles, and the number of candidates that they took.
pub fn compose(request: Request, seed: u64, count: Int) -> (List<Puzzle>, Int) {
  var rng = random.new(seed), puzzles = List<Puzzle>(), candidates = 0, misses = 0
  while puzzles.size < count and misses < request.tries {
    found =
      beam_search(request.goal, request.beam_width, Noise { salt: rng.next(), mask: 0xff_ffff })
    candidates += found.candidates
    misses += 1

    used = Set.of(puzzles.map(puzzle => puzzle.start))
    best = best_puzzle(found.boards, request.goal, used) else continue
    if request.needs_one_answer and not best.has_one_answer() { continue }
    puzzles.push(best)
    misses = 0
  }

  (puzzles, candidates)
}

pub fn best_puzzle(boards: [Board], goal: Goal, used: Set<Board>) -> Puzzle? {
  unused = boards.flat_map(board => puzzles_of(board, goal)).filter(it => not used.has(it.start))
  unused[try unused.find_max_by(it => (it.has_one_answer(), it.decoy_count()))]
}

fn puzzles_of(board: Board, goal: Goal) -> List<Puzzle> {
  gravity = if goal.finish.gem_count() == 0 { Gravity.down } else { board.gravity }
  last_gems(board).filter_map(((column, level)) => {
    start = Board { ..board.without(columns.cell(column, level)), gravity }
    Puzzle.of(start, Drop { gem: try board.gem_at(column, level), column })
  })
}
