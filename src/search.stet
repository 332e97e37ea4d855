// A beam search that undoes one clear after another, starting from the finished board.
import parallel
import ./board { Board }
import ./columns { Cells, floor, side }
import ./undo

pub const max_clears = side * side / undo.group_size

pub type Clears = Int where 1 <= it <= max_clears
pub type BeamWidth = Int where it >= 1

pub type Flips = Int where 0 <= it <= max_clears

// The cascade to look for. With no number of flips, any will do. The finish is at rest.
pub data Goal { clears: Clears, flips: Flips? = none, finish: Board = Board {} }

// The most clears that have room on the board, beside the gems that are left at the finish.
pub fn Goal.most_clears(self) -> Int { (side * side - @finish.gem_count()) / undo.group_size }

pub fn Goal.most_flips(self) -> Int {
  if may_flip_into(@finish) { @clears } else { @clears - 1 }
}

// A flip that leaves nothing to fall would be no show.
fn may_flip_into(later: Board) -> Bool { later.occupied() != 0 }

// Each of the boards has one group, which the player could have just completed, and whose cascade
// meets the goal.
pub data Found { boards: List<Board>, candidates: Int }

// A board from which a cascade reaches the finish. A lower cost is more promising.
data Node { board: Board, flips: Int = 0, cost: Int = 0 }

// The best boards that are one clear earlier than some node, in order of cost.
data Brood { nodes: List<Node> = [], candidates: Int = 0 }

// Once the beam is full, a node has only this many children. If one could fill the beam with its
// own variations, they might all be dead ends.
const min_brood_size = 3

// Runs one search. Each salt leads to different boards, and always to the same ones.
pub fn search(goal: Goal, beam_width: BeamWidth, salt: u64) -> Found {
  var beam: List<Node> = [Node { board: goal.finish }], candidates = 0
  for undone in 1..=goal.clears {
    if beam.is_empty() { break }
    round = Round { goal, undone, salt, brood_size: max(min_brood_size, beam_width / beam.size) }
    broods = parallel.map(beam, node => round.expand(node))
    candidates += broods.sum(brood => brood.candidates)
    beam = best_of(broods, beam_width)
  }

  Found { boards: beam.map(node => node.board), candidates }
}

// One round of the search, after which `undone` clears have been undone.
data Round { goal: Goal, undone: Clears, salt: u64, brood_size: Int }

fn Round.expand(self, node: Node) -> Brood {
  is_last = @undone == @goal.clears
  var nodes = List<Node>(), candidates = 0
  for is_reversal in [false, true] {
    flips = node.flips + Int(is_reversal)
    if is_reversal and not may_flip_into(node.board) { continue }
    if not @can_reach_goal(flips) { continue }
    pace_cost = @pace_cost(flips)
    candidates += undo.each_earlier(node.board, is_reversal, earlier => {
      if is_last and droppable(earlier.board, earlier.group) == 0 { return }
      cost = pace_cost + @board_cost(earlier.board)
      offer(edit nodes, Node { board: earlier.board, flips, cost }, @brood_size)
    })
  }

  Brood { nodes, candidates }
}

fn Round.can_reach_goal(self, flips: Int) -> Bool {
  wanted = @goal.flips else return true
  flips <= wanted <= flips + @goal.clears - @undone
}

// Returns the group's gems that are last in their columns. Any of them could be the player's.
pub inline fn droppable(board: Board, group: Cells) -> Cells {
  group & ~((board.occupied() & ~floor) >> 1)
}

// Keeps the `limit` cheapest nodes, in order.
inline fn offer(edit nodes: List<Node>, offered: Node, limit: Int) {
  if nodes.size == limit {
    if nodes[limit - 1].cost <= offered.cost { return }
    nodes.truncate(limit - 1)
  }

  nodes.insert(nodes.partition_point(node => node.cost <= offered.cost), offered)
}

// Equal boards have equal costs, so sorting brings them together.
fn best_of(broods: [Brood], beam_width: BeamWidth) -> List<Node> {
  var nodes = List<Node>()
  for brood in broods { nodes.extend(brood.nodes) }
  nodes.sort_by_int(node => node.cost)
  nodes.dedup()
  nodes.truncate(beam_width)
  nodes
}

// The cost of one step in a board's skyline.
const step_cost = 1 << 20

// Spreads the wanted flips through the cascade. Being one flip off that pace costs 16 steps.
fn Round.pace_cost(self, flips: Int) -> Int {
  wanted = @goal.flips else return 0
  16 * step_cost * (flips * @goal.clears - wanted * @undone).abs() / @goal.clears
}

// A level skyline leaves room for later groups in every column. The noise is worth up to 16 steps
// in the skyline, which keeps the boards varied.
inline fn Round.board_cost(self, board: Board) -> Int {
  occupied = board.occupied()
  skyline_steps = ((occupied ^ (occupied >> side)) <<% side).count_ones()
  noise = mix(mix(mix(@salt ^ board.ones) ^ board.twos) ^ board.fours)
  step_cost * skyline_steps + Int(noise % (16 * step_cost))
}

// The factor is 2^64 over the golden ratio.
inline fn mix(bits: u64) -> u64 {
  factor = u64(0x9e37_79b9_7f4a_7c15)
  (bits *% factor) ^ bits.mul_high(factor)
}
