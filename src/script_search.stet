// A beam search that undoes a script's steps, from the last to the first. The one in search.stet is
// much quicker, but all of it is built on there being one group of four.
import random
import ./board { Board }
import ./broods
import ./costs { Noise, off_pace_cost }
import ./goals { BeamWidth, Found, Goal }
import ./rewind { Clear }
import ./script { Script }

// A round stops trying to fill the beam once it has done this much work for each place in it.
const work_per_board = 4096

// A board from which the script's last steps reach the finish, with this many flips.
data Node { board: Board, flips: Int = 0, cost: Int = 0 }

// Runs one search. Each salt leads to different boards, and always to the same ones.
pub fn find(script: Script, goal: Goal, beam_width: BeamWidth, salt: u64) -> Found {
  var kept: List<Node> = [Node { board: goal.finish }], candidates = 0
  for at, step in reverse script.steps {
    if kept.is_empty() { break }
    clears = [false, true].map(reverses => Clear.of(step, reverses, at == 0))
    round = Round { clears, pace: Pace.of(script, goal, at), salt }
    kept = round.next_beam(kept, beam_width, edit candidates)
  }

  Found { boards: kept.map(node => node.board), candidates }
}

// How many flips a board may have, if the steps before it are to make up the goal's, and how many
// would spread them evenly over the steps that have the choice.
data Pace { fewest: Int, most: Int, even: Int }

// This is for the boards on which step `at` is about to happen. Returns none if any flips will do.
fn Pace.of(script: Script, goal: Goal, at: Int) -> Pace? {
  wanted = try goal.flips
  (must, may) = script.flip_range(script.steps.size, goal.finish)
  (must_before, may_before) = script.flip_range(at, goal.finish)
  chosen_before = if may == must {
    0
  } else {
    (wanted - must) * (may_before - must_before) / (may - must)
  }

  Pace {
    fewest: wanted - may_before,
    most: wanted - must_before,
    even: wanted - must_before - chosen_before,
  }
}

data Round { clears: List<Clear>, pace: Pace?, salt: u64 }

// One parent's children.
data Brood { nodes: List<Node> = [], is_complete: Bool, candidates: Int = 0, work: Int = 0 }

// Each parent starts with a small quota, so that none fills the beam with its own variations. While
// the beam has room, those that may have more children get a larger one.
fn Round.next_beam(self, parents: [Node], beam_width: Int, edit candidates: Int) -> List<Node> {
  var litter = List.filled(parents.size, Brood { is_complete: false })
  var quota = max(broods.usual_size, beam_width / parents.size)
  loop {
    litter.parallel_each((at, edit brood) => {
      if not brood.is_complete { @breed(parents[at], quota, edit brood) }
    })

    if litter.sum(brood => brood.nodes.size) >= beam_width
        or litter.all(brood => brood.is_complete)
        or litter.sum(brood => brood.work) / work_per_board >= beam_width {
      break
    }

    quota *= 4
  }

  var nodes = List<Node>()
  for brood in take litter {
    candidates += brood.candidates
    nodes.extend(brood.nodes)
  }

  nodes.sort_by_int(node => node.cost)
  nodes.truncate(beam_width)
  nodes
}

// Replaces a brood's children, and adds to its counts.
fn Round.breed(self, parent: Node, quota: Int, edit brood: Brood) {
  var rng = random.new(@salt ^ Noise { salt: @salt }.on(parent.board))
  brood.nodes.clear()
  brood.is_complete = true
  for clear in @clears {
    if clear.colorings.is_empty() { continue }
    if clear.reverses and not goals.may_flip_into(parent.board) { continue }
    flips = parent.flips + Int(clear.reverses)
    surcharge = @pace_cost(flips) else continue

    rewound = clear.rewind(parent.board, quota, edit rng)
    for board, cost in rewound.found {
      brood.nodes.push(Node { board, flips, cost: cost + surcharge })
    }

    brood.is_complete = brood.is_complete and rewound.is_complete
    brood.candidates += rewound.candidates
    brood.work += rewound.work
  }
}

// Returns none if the goal is out of reach.
fn Round.pace_cost(self, flips: Int) -> Int? {
  pace = @pace else return 0
  if not (pace.fewest <= flips <= pace.most) { return none }
  off_pace_cost * (flips - pace.even).abs()
}
