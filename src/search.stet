// A beam search that undoes one clear after another, starting from the finished board.
import parallel
import ./board { Board }
import ./columns { Cells, floor, side }
import ./costs { Noise }
import ./round { Breeder, Node, Round }
import ./rows { lane_count }
import ./shapes { group_size }

pub const max_clears = side * side / group_size

pub type Clears = Int where 1 <= it <= max_clears
pub type BeamWidth = Int where it >= 1

pub type Flips = Int where 0 <= it <= max_clears

// The cascade to look for. With no number of flips, any will do. The finish is at rest.
pub data Goal { clears: Clears, flips: Flips? = none, finish: Board = Board {} }

// The most clears that have room on the board, beside the gems that are left at the finish.
pub fn Goal.most_clears(self) -> Int { (side * side - @finish.gem_count()) / group_size }

pub fn Goal.most_flips(self) -> Int {
  if may_flip_into(@finish) { @clears } else { @clears - 1 }
}

// A flip that leaves nothing to fall would be no show.
pub inline fn may_flip_into(later: Board) -> Bool { later.occupied() != 0 }

// Each of the boards has one group, which the player could have just completed, and whose cascade
// meets the goal.
pub data Found { boards: List<Board>, candidates: Int }

// Once the beam is full, a node has only this many children. If one could fill the beam with its
// own variations, they might all be dead ends.
const min_brood_size = 3

// Runs one search. Each salt leads to different boards, and always to the same ones.
pub fn search(goal: Goal, beam_width: BeamWidth, salt: u64) -> Found {
  search_with(goal, beam_width, Noise { salt })
}

fn search_with(goal: Goal, beam_width: BeamWidth, noise: Noise) -> Found {
  var beam: List<Node> = [Node.of(goal.finish, 0, 0)], candidates = 0
  var round = Round { goal, undone: 0, noise }
  while round.undone < goal.clears and not beam.is_empty() {
    round.undone += 1
    brood_size = max(min_brood_size, beam_width / beam.size)
    litters = parallel.map(beam.chunks(500).list(), parents => breed(round, parents, brood_size))
    candidates += litters.sum(litter => litter.candidates)
    beam = litters.flat_map(litter => litter.nodes)
    beam.sort_with((a, b) => round.precedes(a, b))
    beam.truncate(beam_width)
  }

  Found { boards: beam.map(node => round.board_of(node)), candidates }
}

data Litter { nodes: List<Node> = [], candidates: Int = 0 }

fn breed(round: Round, parents: [Node], brood_size: Int) -> Litter {
  var breeder = Breeder.new(round, brood_size), litter = Litter {}, children = List<Node>()
  for row in parents.chunks(lane_count) {
    litter.candidates += breeder.breed(row, costs.no_limit, edit children)
    litter.nodes.extend(children)
  }

  litter
}

// Returns the group's gems that are last in their columns. Any of them could be the player's.
pub inline fn droppable(board: Board, group: Cells) -> Cells {
  group & ~((board.occupied() & ~floor) >> 1)
}
