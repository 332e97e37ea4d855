// One round of the search: what its boards cost, their order, and which children each parent has.
import ./board { Board }
import ./broods
import ./candidate { Candidate, base_of, cost_of, lane_of }
import ./costs { Noise, off_pace_cost }
import ./goals { Goal }
import ./rows { Boards, lane_count }
import ./siblings
import ./undo { Terms, Undoer, barred }

// A board from which a cascade reaches the finish. Its gravity follows from its flips.
pub data Node { ones: u64, twos: u64, fours: u64, cost: u32, flips: u8 }

pub inline fn Node.of(board: Board, flips: u8, cost: u32) -> Node {
  Node { ones: board.ones, twos: board.twos, fours: board.fours, cost, flips }
}

// After a round, `undone` clears have been undone.
pub data Round { goal: Goal, undone: Int, noise: Noise }

pub fn Round.board_of(self, node: Node) -> Board {
  gravity = if node.flips % 2 == 0 { @goal.finish.gravity } else { @goal.finish.gravity.reversed() }
  Board { ones: node.ones, twos: node.twos, fours: node.fours, gravity }
}

// Spreads the wanted flips through the cascade. A board that can't reach the goal is barred.
fn Round.pace_cost(self, flips: Int) -> u32 {
  wanted = @goal.flips else return 0
  if not (flips <= wanted <= flips + @goal.clears - @undone) { return barred }
  u32(off_pace_cost * (flips * @goal.clears - wanted * @undone).abs() / @goal.clears)
}

// The order of a round's nodes: by cost, then by their parents' order, and then as siblings.
pub inline fn Round.precedes(self, a: Node, b: Node) -> Bool {
  if a.cost != b.cost { a.cost < b.cost } else { @wins_tie(a, b) }
}

// Ties are rare, so parents aren't stored, and are found by playing forward.
fn Round.wins_tie(self, a: Node, b: Node) -> Bool {
  if a == b { return false }
  before = Round { ..self, undone: @undone - 1 }
  (parent_a, parent_b) = (before.parent_of(a), before.parent_of(b))
  if parent_a != parent_b { return before.precedes(parent_a, parent_b) }
  siblings.rank(@board_of(a)) < siblings.rank(@board_of(b))
}

fn Round.parent_of(self, child: Node) -> Node {
  earlier = @board_of(child)
  board = earlier.cleared(earlier.groups())
  flips = child.flips - u8(Int(earlier.is_reversal(earlier.groups())))
  Node.of(board, flips, @pace_cost(flips) + u32(costs.skyline_cost(board) + @noise.on(board)))
}

// Makes a round's nodes from those of the round before.
pub type Breeder {
  round: Round,
  brood_size: Int,
  pace_costs: [u32; goals.max_clears + 1],
  undoer: Undoer = Undoer.new(),
  chosen: List<Candidate> = [],
}

pub inline fn Breeder.new(round: Round, brood_size: Int) -> Breeder {
  var pace_costs = [u32(0); goals.max_clears + 1]
  for flips, edit cost in pace_costs { cost = round.pace_cost(flips) }
  Breeder { round, brood_size, pace_costs }
}

// Adds the broods of up to eight parents to a list, leaving out the children that cost `limit`
// or more. Returns how many candidates they were chosen from.
pub simd fn Breeder.breed(
  edit self,
  parents: [Node],
  limit: u32,
  edit children: List<Node>,
) -> Int {
  require parents.size <= lane_count

  var later = Boards {}, straight = [barred; lane_count], reversing = [barred; lane_count]
  for lane, parent in parents {
    board = Board { ones: parent.ones, twos: parent.twos, fours: parent.fours }
    later.set(lane, board)
    straight[lane] = @pace_costs[parent.flips]
    if goals.may_flip_into(board) { reversing[lane] = @pace_costs[parent.flips + 1] }
  }

  terms = Terms {
    noise: @round.noise,
    limit,
    must_be_droppable: @round.undone == @round.goal.clears,
  }

  candidates = @undoer.undo(later, straight, reversing, terms)

  if broods.choose(@undoer.candidates, @brood_size, edit @chosen) {
    @add_nodes(@chosen, parents, edit children)
  } else {
    for lane in 0..parents.size {
      var brood = List<Node>()
      @add_nodes(@chosen.filter(it => lane_of(it) == lane), parents, edit brood)
      brood.sort_with((a, b) => @round.precedes(a, b))
      children.extend(brood.first_items(@brood_size))
    }
  }

  candidates
}

inline fn Breeder.add_nodes(
  self,
  candidates: [Candidate],
  parents: [Node],
  edit nodes: List<Node>,
) {
  // It's quicker to fill the last row with repeats, and then cut them off.
  end = nodes.size + candidates.size
  for first in 0..candidates.size by lane_count {
    row = rows.of(k => candidates[min(first + k, candidates.size - 1)])
    boards = @undoer.boards_of(row)
    for k in 0..lane_count {
      flips = parents[lane_of(row[k])].flips + u8(base_of(row[k]) / lane_count)
      nodes.push(Node.of(boards.get(k), flips, cost_of(row[k])))
    }
  }

  nodes.truncate(end)
}
