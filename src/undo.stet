// Plays one clear backward, by pushing a group of four into a board. The gems that it lifts break
// up whatever group the board had, and they fall back together when it vanishes.
//
// It works on eight boards at once. Most candidates are ruled out while each is still one bit: by
// the groups that its hole would leave, by its skyline's cost, or by touching its own color. The
// rest are built and priced, eight at a time. Nothing branches on a candidate, since that would be
// mispredicted too often.
import arrays
import cpu/simd512
import ./board { Board, Gem, flip_gem }
import ./candidate { Base, Candidate, base_of }
import ./columns { Cells }
import ./costs { Noise, Skyline, step_bits }
import ./holes { Anchors }
import ./rows { Boards, Row, lane_count }
import ./shapes { Shape, each_shape, shape_count }

// Which candidates are wanted.
pub data Terms {
  noise: Noise,
  limit: u32,  // They cost less than this.
  must_be_droppable: Bool,
}

// What's added to the cost of each lane's candidates. A lane with `barred` has none.
pub type Surcharges = Row
pub const barred: u64 = costs.no_limit

const blanks: List<[Candidate; shape_count]> = Gem.all.map(gem => {
  arrays.map(shapes.shape_cells, cells => candidate.of(Shape { cells }, gem))
})

// The boards that are being undone, and room for the work.
pub type Undoer {
  bases: Bases = Bases {},
  anchors: Anchors = [0; lane_count * shape_count],
  colored: Anchors = [0; lane_count * shape_count],
  queue: Queue = Queue {},
}

data Bases {
  ones: [Cells; 2 * lane_count] = [0; 2 * lane_count],
  twos: [Cells; 2 * lane_count] = [0; 2 * lane_count],
  fours: [Cells; 2 * lane_count] = [0; 2 * lane_count],
}

inline fn Bases.get(self, base: Base) -> Board {
  Board { ones: @ones[base], twos: @twos[base], fours: @fours[base] }
}

// Candidates, each at the first of its anchors. The lists have room for `most` of them, and for a
// whole row to be written after those.
data Queue {
  candidates: List<Candidate> = List.filled(2 * lane_count, 0),
  anchors: List<Cells> = List.filled(2 * lane_count, 0),
  size: Size = 0,
  most: Size = 0,
}

inline fn Queue.make_room(edit self, count: Size) {
  @most += count
  if @anchors.size >= @most + 2 * lane_count { return }
  @candidates.grow_to(@most + 2 * lane_count, 0)
  @anchors.grow_to(@most + 2 * lane_count, 0)
}

pub fn Undoer.new() -> Undoer { Undoer {} }

pub inline fn Undoer.candidates(self) -> [Candidate] { @queue.candidates[..@queue.size] }

// Finds the wanted candidates for boards that have no floating gems. Returns how many there were to
// choose from, which is one for each hole in each color.
pub fn Undoer.undo(
  edit self,
  later: Boards,
  straight: Surcharges,
  reversing: Surcharges,
  terms: Terms,
) -> Int {
  flipped = @bases.load(later)
  (@queue.size, @queue.most) = (0, 0)
  count = @enqueue(later, false, straight, terms) + @enqueue(flipped, true, reversing, terms)
  size = spread(edit @queue.candidates, edit @queue.anchors, @queue.size)
  @queue.size = price(edit @queue.candidates, @queue.anchors, size, @bases, terms)
  count
}

// Returns the boards flipped. Falling to one edge and then to the other is the same as falling
// straight to the other, so flipping undoes a flip.
simd fn Bases.load(edit self, later: Boards) -> Boards {
  simd512.enable()
  var flipped = Boards {}
  for lane in 0..lane_count { flipped.set(lane, later.get(lane).flipped()) }
  @set(0, later)
  @set(lane_count, flipped)
  flipped
}

inline fn Bases.set(edit self, first: Int, boards: Boards) {
  for lane in 0..lane_count {
    @ones[first + lane] = boards.ones[lane]
    @twos[first + lane] = boards.twos[lane]
    @fours[first + lane] = boards.fours[lane]
  }
}

// Queues each shape in each color, with all of its anchors.
fn Undoer.enqueue(
  edit self,
  bases: Boards,
  reverses: Bool,
  surcharges: Surcharges,
  terms: Terms,
) -> Int {
  if surcharges.all(it => it == barred) { return 0 }

  holes.find(bases, edit @anchors)
  (hole_count, is_any_left) = keep_affordable(edit @anchors, bases, surcharges, terms.limit)
  if terms.must_be_droppable { keep_droppable(edit @anchors, bases) }

  count = hole_count * (if reverses { 1 } else { Gem.all.size - 1 })
  if not is_any_left { return count }

  @queue.make_room(count)
  for gem in Gem.all {
    if (gem == flip_gem) != reverses { continue }
    keep_apart(@anchors, bases, u64(gem.code), edit @colored)
    @queue.size = append(
      edit @queue.candidates,
      edit @queue.anchors,
      @queue.size,
      @colored,
      blanks[Int(gem)],
      surcharges,
    )
  }

  count
}

// Drops the holes whose skyline alone costs too much. Returns how many there were before, and
// whether any is left.
simd fn keep_affordable(
  edit anchors: Anchors,
  bases: Boards,
  surcharges: Surcharges,
  limit: u32,
) -> (Int, Bool) {
  simd512.enable()
  var counts: Row = [0; lane_count], left: Row = [0; lane_count]
  for lane in 0..lane_count {
    most_steps = (Int(limit) - 1 -% Int.wrap(surcharges[lane])) >> step_bits
    skyline = Skyline.of(bases.get(lane).occupied(), most_steps)
    var count: u64 = 0, kept: u64 = 0
    each_shape((index, shape) => {
      count = count +% u64(anchors[lane_count * index + lane].count_ones())
      anchors[lane_count * index + lane] &= skyline.affordable(shape)
      kept |= anchors[lane_count * index + lane]
    })

    counts[lane] = if surcharges[lane] == barred { 0 } else { count }
    left[lane] = kept
  }

  var total: u64 = 0
  for count in counts { total = total +% count }
  (Int(total), rows.lanes_where(lane => left[lane] != 0) != 0)
}

// Keeps the holes that lift nothing in some column, so that the player can fill them.
simd fn keep_droppable(edit anchors: Anchors, bases: Boards) {
  simd512.enable()
  for lane in 0..lane_count {
    empty = ~bases.get(lane).occupied()
    each_shape((index, shape) => {
      anchors[lane_count * index + lane] &= holes.cutting(shape, empty)
    })
  }
}

// Copies the holes that touch no gem of a color, since that would vanish with the new group.
simd fn keep_apart(anchors: Anchors, bases: Boards, code: u64, edit apart: Anchors) {
  simd512.enable()
  for lane in 0..lane_count {
    gems = bases.get(lane).cells_with(code)
    each_shape((index, shape) => {
      apart[lane_count * index + lane] =
        anchors[lane_count * index + lane] & ~holes.touching(shape, gems)
    })
  }
}

simd fn append(
  edit candidates: [Candidate],
  edit anchors: [Cells],
  old_size: Size,
  added: Anchors,
  shaped: [Candidate; shape_count],
  surcharges: Surcharges,
) -> Size {
  require anchors.size == candidates.size

  simd512.enable()
  var size = old_size
  in_lanes = rows.of(lane => candidate.in_lane(surcharges[lane], lane))
  for index, blank in shaped {
    cells = rows.load(added, lane_count * index)
    push(edit candidates, edit anchors, edit size, rows.of(lane => blank | in_lanes[lane]), cells)
  }

  size
}

// Queues the lanes that have any anchors.
inline fn push(
  edit candidates: [Candidate],
  edit anchors: [Cells],
  edit size: Size,
  row: Row,
  cells: Row,
) {
  lanes = rows.lanes_where(lane => cells[lane] != 0)
  rows.store(edit candidates, size, rows.pack(row, lanes))
  rows.store(edit anchors, size, rows.pack(cells, lanes))
  size += lanes.count_ones()
}

// Gives every anchor a place of its own, by queuing each candidate again without its first.
simd fn spread(edit candidates: [Candidate], edit anchors: [Cells], old_size: Size) -> Size {
  require anchors.size == candidates.size

  simd512.enable()
  var size = old_size, done: Size = 0
  while done + lane_count <= size {
    cells = rows.load(anchors, done)
    rest = rows.of(lane => cells[lane] & (cells[lane] -% 1))
    row = rows.load(candidates, done)
    push(edit candidates, edit anchors, edit size, row, rest)
    done += lane_count
  }

  while done < size {
    rest = anchors[done] & (anchors[done] -% 1)
    (candidates[size], anchors[size]) = (candidates[done], rest)
    size += Int(rest != 0)
    done += 1
  }

  size
}

// Adds each candidate's cost to it, and keeps those that are under the limit.
simd fn price(
  edit candidates: [Candidate],
  anchors: [Cells],
  size: Size,
  bases: Bases,
  terms: Terms,
) -> Size {
  require anchors.size == candidates.size, size + lane_count <= anchors.size

  simd512.enable()
  Terms { noise, limit, .. } = terms
  var kept: Size = 0
  for first in 0..size by lane_count {
    (row, cells) = (rows.load(candidates, first), rows.load(anchors, first))
    priced = rows.of(lane => {
      placed = candidate.at_first(row[lane], cells[lane])
      board = candidate.push_into(placed, bases.get(base_of(row[lane])))
      placed +% costs.board_cost(board, noise)
    })

    lanes = rows.lanes_where(lane => priced[lane] & 0xffff_ffff < u64(limit))
      & rows.first_lanes(size - first)
    rows.store(edit candidates, kept, rows.pack(priced, lanes))
    kept += lanes.count_ones()
  }

  kept
}

// Returns the boards for eight of the candidates. Each is played forward, to check that just its
// new group vanishes, and that the rest falls into the later board.
pub simd fn Undoer.boards_of(self, candidates: Row) -> Boards {
  simd512.enable()
  var boards = Boards {}, faults: Row = [0; lane_count]
  for k in 0..lane_count {
    base = @bases.get(base_of(candidates[k]))
    board = candidate.push_into(candidates[k], base)
    boards.set(k, board)

    group = candidate.group_of(candidates[k])
    fallen = board.without(group).settled()
    faults[k] = (board.groups() ^ group)
      | (fallen.ones ^ base.ones)
      | (fallen.twos ^ base.twos)
      | (fallen.fours ^ base.fours)
  }

  if rows.lanes_where(k => faults[k] != 0) != 0 { panic("an undone clear didn't play forward") }
  boards
}
