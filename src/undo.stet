// Plays one clear backward, by pushing a group of four into a board. The gems that it lifts break
// up whatever group the board had, and they fall back together when it vanishes.
//
// It works on eight boards at once. Most candidates are ruled out while each is still one bit: by
// the groups that its hole would leave, by its skyline's cost, or by touching its own color. The
// rest are built and priced, eight at a time.
import ./board { Gem, flip_gem }
import ./candidate { Bases, Candidate }
import ./costs { Noise, Skyline, step_bits }
import ./holes { Anchors }
import ./queue { Queue }
import ./rows { Boards, Row, lane_count }
import ./shapes { Shape, each_shape, shape_count }

// Which candidates are wanted.
pub data Terms {
  noise: Noise,
  limit: u32,  // They cost less than this.
  must_be_droppable: Bool,
}

// What's added to the cost of each lane's candidates. A lane with `barred` has none.
pub type Surcharges = [u32; lane_count]
pub const barred: u32 = costs.no_limit

const blanks: List<[Candidate; shape_count]> = Gem.all.map(gem => {
  var shaped = [u64(0); shape_count]
  for index, cells in shapes.shape_cells { shaped[index] = candidate.of(Shape { cells }, gem) }
  shaped
})

// The boards that are being undone, and room for the work.
pub type Undoer {
  bases: Bases = Bases {},
  anchors: Anchors = [0; lane_count * shape_count],
  colored: Anchors = [0; lane_count * shape_count],
  queue: Queue = Queue.new(),
  pub readonly candidates: List<Candidate> = [],
}

pub inline fn Undoer.new() -> Undoer { Undoer {} }

// Finds the wanted candidates for boards that have no floating gems. Returns how many there were to
// choose from, which is one for each hole in each color.
pub fn Undoer.undo(
  edit self,
  later: Boards,
  straight: Surcharges,
  reversing: Surcharges,
  terms: Terms,
) -> Int {
  flipped = @bases.load(later)
  count = @enqueue(later, false, straight, terms) + @enqueue(flipped, true, reversing, terms)
  @candidates.clear()
  @queue.drain(@bases, terms.noise, terms.limit, edit @candidates)
  count
}

// Queues each shape in each color, with all of its anchors.
fn Undoer.enqueue(
  edit self,
  bases: Boards,
  reverses: Bool,
  surcharges: Surcharges,
  terms: Terms,
) -> Int {
  if surcharges.all(it => it == barred) { return 0 }

  holes.find(bases, edit @anchors)
  (hole_count, is_any_left) = keep_affordable(edit @anchors, bases, surcharges, terms.limit)
  if terms.must_be_droppable { keep_droppable(edit @anchors, bases) }

  count = hole_count * (if reverses { 1 } else { Gem.all.size - 1 })
  if not is_any_left { return count }

  for gem in Gem.all {
    if (gem == flip_gem) != reverses { continue }
    keep_apart(@anchors, bases, u64(gem.code), edit @colored)
    @queue.add(blanks[Int(gem)], @colored, surcharges)
  }

  count
}

// Drops the holes whose skyline alone costs too much. Returns how many there were before, and
// whether any is left.
simd fn keep_affordable(
  edit anchors: Anchors,
  bases: Boards,
  surcharges: Surcharges,
  limit: u32,
) -> (Int, Bool) {
  var counts: Row = [0; lane_count], left: Row = [0; lane_count]
  for lane in 0..lane_count {
    most_steps = (Int(limit) - 1 - Int(surcharges[lane])) >> step_bits
    skyline = Skyline.of(bases.get(lane).occupied(), most_steps)
    var count: u64 = 0, kept: u64 = 0
    each_shape((index, shape) => {
      count += u64(anchors[lane_count * index + lane].count_ones())
      anchors[lane_count * index + lane] &= skyline.affordable(shape)
      kept |= anchors[lane_count * index + lane]
    })

    counts[lane] = if surcharges[lane] == barred { 0 } else { count }
    left[lane] = kept
  }

  (Int(counts.sum()), rows.lanes_where(lane => left[lane] != 0) != 0)
}

// Keeps the holes that lift nothing in some column, so that the player can fill them.
simd fn keep_droppable(edit anchors: Anchors, bases: Boards) {
  for lane in 0..lane_count {
    empty = ~bases.get(lane).occupied()
    each_shape((index, shape) => {
      anchors[lane_count * index + lane] &= holes.cutting(shape, empty)
    })
  }
}

// Copies the holes that touch no gem of a color, since that would vanish with the new group.
simd fn keep_apart(anchors: Anchors, bases: Boards, code: u64, edit apart: Anchors) {
  for lane in 0..lane_count {
    gems = bases.get(lane).cells_with(code)
    each_shape((index, shape) => {
      apart[lane_count * index + lane] =
        anchors[lane_count * index + lane] & ~holes.touching(shape, gems)
    })
  }
}

// Returns the boards for eight of the candidates. Each is played forward, to check that just its
// new group vanishes, and that the rest falls into the later board.
pub simd fn Undoer.boards_of(self, candidates: Row) -> Boards {
  var boards = Boards {}, faults: Row = [0; lane_count]
  bases = @bases.choose(candidates)
  for k in 0..lane_count {
    (base, group) = (bases.get(k), candidate.group_of(candidates[k]))
    board = candidate.push_into(candidates[k], group, base)
    boards.set(k, board)

    fallen = board.without(group).settled()
    faults[k] = (board.groups() ^ group)
      | (fallen.ones ^ base.ones)
      | (fallen.twos ^ base.twos)
      | (fallen.fours ^ base.fours)
  }

  if rows.lanes_where(k => faults[k] != 0) != 0 { panic("an undone clear didn't play forward") }
  boards
}
