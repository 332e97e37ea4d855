// Plays one clear backward, by pushing a group of four into a board. The gems that it lifts break
// up whatever group the board had, and they fall back together when it vanishes.
//
// It works on eight boards at once, in stages that each leave fewer candidates for the next: the
// holes that leave no group, the skyline's cost, the colors around the hole, and the noise. No
// stage branches on a candidate, since that would be mispredicted too often.
import cpu/simd512
import ./board { Board, Gem, flip_gem }
import ./columns { Cells, floor, side }
import ./costs { Noise, Skyline, step_bits }
import ./holes { Anchors }
import ./rows { Boards, Lane, Row, lane_count }
import ./shapes { Shape, each_shape, shape_count }

// A group in one of the eight boards. From the lowest bit, it has 32 bits of cost, and a byte each
// for its place among the Anchors, its anchor's bit and its gem's code.
pub type Candidate = u64

pub inline fn cost_of(candidate: Candidate) -> u32 { u32.wrap(candidate) }
pub inline fn lane_of(candidate: Candidate) -> Lane { Int((candidate >> 32) & 7) }
pub inline fn is_reversal(candidate: Candidate) -> Bool { candidate >> 48 == flip_gem.code }

// Which candidates are wanted.
pub data Terms {
  noise: Noise,
  limit: u32,  // They cost less than this.
  must_be_droppable: Bool,
}

// What's added to the cost of each lane's candidates. A lane with `barred` has none.
pub type Surcharges = Row
pub const barred: u64 = costs.no_limit

// A hole has up to 64 anchors, and each list has room for a row to be written past its end.
const most_holes = lane_count * shape_count * 64
const batch_size = 256
type Picks = [u8; batch_size + lane_count]

// The boards that are being undone, and room for the work.
pub type Undoer {
  later: Boards = Boards {},
  flipped: Boards = Boards {},
  anchors: Anchors = [0; lane_count * shape_count],

  // For each affordable hole, its place in `anchors` and its bit there.
  places: [u8; most_holes + lane_count] = [0; most_holes + lane_count],
  bits: [u8; most_holes + lane_count] = [0; most_holes + lane_count],

  batch: Batch = Batch {},
  found: List<Candidate> = [],
  found_count: Size = 0,
}

// Some holes, opened.
data Batch {
  ones: [Cells; batch_size] = [0; batch_size],
  twos: [Cells; batch_size] = [0; batch_size],
  fours: [Cells; batch_size] = [0; batch_size],
  groups: [Cells; batch_size] = [0; batch_size],
  candidates: [Candidate; batch_size] = [0; batch_size],  // With no gem and no noise yet.
  neighbors: [u8; batch_size] = [0; batch_size],  // A bit for the code of each gem that it touches.
  picks: Picks = [0; batch_size + lane_count],
}

pub fn Undoer.new() -> Undoer { Undoer {} }

// Starts again. No board has a floating gem.
pub simd fn Undoer.load(edit self, later: Boards) {
  simd512.enable()
  @later = later
  @found_count = 0

  // Falling to one edge and then to the other is the same as falling straight to the other.
  for lane in 0..lane_count { @flipped.set(lane, later.get(lane).flipped()) }
}

pub inline fn Undoer.candidates(self) -> [Candidate] { @found[..@found_count] }

// Adds the wanted candidates whose clear reverses gravity, or those whose clear doesn't. Returns
// how many there were to choose from, which is one for each hole in each color.
pub fn Undoer.add_candidates(
  edit self,
  reverses: Bool,
  surcharges: Surcharges,
  terms: Terms,
) -> Int {
  if surcharges.all(it => it == barred) { return 0 }

  bases = if reverses { @flipped } else { @later }
  holes.find(bases, edit @anchors)
  hole_count = keep_affordable(edit @anchors, bases, surcharges, terms.limit)
  if terms.must_be_droppable { keep_droppable(edit @anchors, bases) }

  listed = @list_holes()
  for first in 0..listed by batch_size {
    size = min(batch_size, listed - first)
    @batch.open(bases, surcharges, @places[first..], @bits[first..], size)
    @found.grow_to(@found_count + 4 * size, 0)
    @found_count += @batch.color(size, reverses, terms, edit @found[@found_count..])
  }

  hole_count * (if reverses { 1 } else { Gem.all.size - 1 })
}

// Drops the holes whose skyline alone costs too much. Returns how many there were before.
simd fn keep_affordable(
  edit anchors: Anchors,
  bases: Boards,
  surcharges: Surcharges,
  limit: u32,
) -> Int {
  simd512.enable()
  var counts: Row = [0; lane_count]
  for lane in 0..lane_count {
    most_steps = (Int(limit) - 1 -% Int.wrap(surcharges[lane])) >> step_bits
    skyline = Skyline.of(bases.get(lane).occupied(), most_steps)
    var count: u64 = 0
    each_shape((index, shape) => {
      count = count +% u64(anchors[lane_count * index + lane].count_ones())
      anchors[lane_count * index + lane] &= skyline.affordable(shape)
    })

    counts[lane] = if surcharges[lane] == barred { 0 } else { count }
  }

  var total: u64 = 0
  for count in counts { total = total +% count }
  Int(total)
}

// Keeps the holes that lift nothing in some column, so that the player can fill them.
simd fn keep_droppable(edit anchors: Anchors, bases: Boards) {
  simd512.enable()
  for lane in 0..lane_count {
    empty = ~bases.get(lane).occupied()
    each_shape((index, shape) => {
      anchors[lane_count * index + lane] &= holes.cutting(shape, empty)
    })
  }
}

// Moves the anchors to `places` and `bits`, and returns how many there are. `places` is also a
// queue: a word gives up one bit, and goes to the back if it has more.
simd fn Undoer.list_holes(edit self) -> Size {
  simd512.enable()
  var count: Size = 0, done: Size = 0
  for first in 0..@anchors.size by lane_count {
    rows.append_where(edit @places, edit count, u8(first), lane => @anchors[first + lane] != 0)
  }

  while done < count {
    place = @places[done]
    word = @anchors[place]
    rest = word & (word -% 1)
    @anchors[place] = rest
    @places[count] = place
    @bits[done] = u8(word.trailing_zeros())
    count += Int(rest != 0)
    done += 1
  }

  count
}

simd fn Batch.open(
  edit self,
  bases: Boards,
  surcharges: Surcharges,
  places: [u8],
  bits: [u8],
  size: Int,
) {
  require size <= batch_size, size + lane_count <= places.size, size + lane_count <= bits.size

  simd512.enable()
  for row in 0..(size + lane_count - 1) / lane_count {
    for k in 0..lane_count {
      at = lane_count * row + k
      candidate = (u64(places[at]) << 32) | (u64(bits[at]) << 40)
      hole = Hole.of(candidate)
      opened = hole.open(bases.get(lane_of(candidate)))
      steps = costs.skyline_steps(opened.occupied() | hole.cells)
      (@ones[at], @twos[at], @fours[at]) = (opened.ones, opened.twos, opened.fours)
      @groups[at] = hole.cells
      @candidates[at] = candidate +% surcharges[lane_of(candidate)] +% (steps <<% step_bits)
      @neighbors[at] = u8.wrap(colors_in(opened, columns.around(hole.cells)))
    }
  }
}

inline fn colors_in(board: Board, cells: Cells) -> u64 {
  var colors: u64 = 0
  each_gem(gem => {
    colors |= if board.cells_of(gem) & cells != 0 { u64(1) << gem.code } else { 0 }
  })

  colors
}

// It's written out so that each call has a constant gem.
inline fn each_gem(visit: fn(Gem)) {
  visit(:red)
  visit(:yellow)
  visit(:green)
  visit(:blue)
  visit(:purple)
}

// Fills each hole with each color that it doesn't touch, and writes the candidates that cost less
// than the limit. Returns how many those are.
simd fn Batch.color(
  edit self,
  size: Int,
  reverses: Bool,
  terms: Terms,
  edit found: [Candidate],
) -> Size {
  require 0 <= size <= batch_size

  Terms { noise, limit, .. } = terms
  var count: Size = 0
  each_gem(gem => {
    if (gem == flip_gem) != reverses { return }
    var picked: Size = 0
    for first in 0..size by lane_count {
      touching = @neighbors.load_le64(first) >> gem.code
      rows.append_lanes(
        edit @picks,
        edit picked,
        u8(first),
        u8(((~touching & floor) *% 0x0102_0408_1020_4080) >> 56)
          & u8(0xff >> max(0, first + 8 - size)),
      )
    }

    for at in @picks[..picked] {
      opened = Board { ones: @ones[at], twos: @twos[at], fours: @fours[at] }
      candidate =
        @candidates[at] +% (u64(gem.code) << 48) +% noise.on(opened.with_gems(gem, @groups[at]))
      found[count] = candidate
      count += Int(cost_of(candidate) < limit)
    }
  })

  count
}

// A shape lifts each of its columns by one cell, or by the most that it lifts any.
data Hole { cells: Cells, by_one: Cells, by_most: Cells, most: Int }

// For each shape, the whole of the columns that it lifts by more than one cell, and by how many.
const tall_columns: [u32; 32] = shape_table(shape => {
  shape.in_any_column(column => if shape.lift(column) > 1 {
    u64(0xff) << (side * column)
  } else {
    0
  })
})

const most_lifts: [u32; 32] =
  shape_table(shape => u64(max(shape.lift(0), max(shape.lift(1), shape.lift(2)))))

const cells_of_shapes: [u32; 32] = shape_table(shape => shape.cells)

// A table of this size is read by a shuffle.
fn shape_table(entry: fn(Shape) -> u64) -> [u32; 32] {
  var entries: [u32; 32] = [0; 32]
  for index, cells in shapes.shape_cells { entries[index] = u32(entry(Shape { cells })) }
  entries
}

inline fn Hole.of(candidate: Candidate) -> Hole {
  shape = Int((candidate >> 35) & 31)
  anchor = Int((candidate >> 40) & 63)
  cells = u64(cells_of_shapes[shape]) <<% anchor
  tall = u64(tall_columns[shape]) <<% (anchor & 56)
  lifted = columns.at_or_above(cells)
  Hole { cells, by_one: lifted & ~tall, by_most: lifted & tall, most: Int(most_lifts[shape] & 7) }
}

// This is bit deposit, in one hop.
inline fn Hole.open(self, board: Board) -> Board {
  board.map_planes(
    plane => ((plane & ~@by_most) +% (plane & @by_one)) | ((plane & @by_most) <<% (@most & 7))
  )
}

// Returns the boards for eight of the candidates. Each is played forward, to check that just its
// new group vanishes, and that the rest falls into the later board.
pub simd fn Undoer.boards_of(self, candidates: Row) -> Boards {
  simd512.enable()
  var boards = Boards {}, faults: Cells = 0
  for k in 0..lane_count {
    candidate = candidates[k]
    (later, flipped) = (@later.get(lane_of(candidate)), @flipped.get(lane_of(candidate)))
    base = Board {
      ones: if is_reversal(candidate) { flipped.ones } else { later.ones },
      twos: if is_reversal(candidate) { flipped.twos } else { later.twos },
      fours: if is_reversal(candidate) { flipped.fours } else { later.fours },
    }

    hole = Hole.of(candidate)
    board = hole.open(base).with_code(candidate >> 48, hole.cells)
    boards.set(k, board)

    fallen = board.without(hole.cells).settled()
    faults |= (board.groups() ^ hole.cells)
      | (fallen.ones ^ base.ones)
      | (fallen.twos ^ base.twos)
      | (fallen.fours ^ base.fours)
  }

  if faults != 0 { panic("an undone clear didn't play forward") }
  boards
}
