// Turns sets of anchors into single candidates, and prices them eight at a time. Nothing branches
// on a candidate, since that would be mispredicted too often.
import ./candidate { Bases, Candidate }
import ./columns { Cells }
import ./costs { Noise }
import ./holes { Anchors }
import ./rows { Boards, Row, lane_count }
import ./shapes { shape_count }

// Every shape in every color and lane takes 760 places. The rest is room to work in.
const capacity = 1536

type Place = Int where 0 <= it <= capacity

// A candidate stands for itself at each of its anchors. A whole row can be written at any place.
pub type Queue {
  candidates: [Candidate; capacity + lane_count] = [0; capacity + lane_count],
  anchors: [Cells; capacity + lane_count] = [0; capacity + lane_count],
  size: Place = 0,
  kept: [Candidate; capacity + lane_count] = [0; capacity + lane_count],
}

pub inline fn Queue.new() -> Queue { Queue {} }

// Adds each shape's blank candidate in each lane, with that lane's surcharge as its cost.
pub simd fn Queue.add(
  edit self,
  blanks: [Candidate; shape_count],
  anchors: Anchors,
  surcharges: [u32; lane_count],
) {
  require @size + lane_count * shape_count <= capacity

  in_lanes = rows.of(lane => candidate.in_lane(surcharges[lane], lane))
  var size = @size
  for index in 0..shape_count {
    row = rows.of(lane => blanks[index] | in_lanes[lane])
    size = @write(size, row, rows.load(anchors, lane_count * index))
  }

  @size = size
}

// Writes the lanes that have any anchors, and returns where they end.
inline fn Queue.write(edit self, place: Place, row: Row, anchors: Row) -> Int {
  lanes = rows.lanes_where(lane => anchors[lane] != 0)
  rows.store(edit @candidates, place, rows.pack(row, lanes))
  rows.store(edit @anchors, place, rows.pack(anchors, lanes))
  place + lanes.count_ones()
}

// Empties the queue, and adds the candidates that cost less than the limit to a list.
pub fn Queue.drain(edit self, bases: Bases, noise: Noise, limit: u32, edit found: List<Candidate>) {
  while @size > 0 {
    done = @spread()
    kept = @price(done, bases, noise, limit)
    found.extend(@kept[..kept])

    @size -= done
    if @size == 0 { break }
    @candidates.copy_items(done, 0, @size)
    @anchors.copy_items(done, 0, @size)
  }
}

// Queues each candidate again without its first anchor, until all have been or the queue is full.
// Returns how many were, each of which now stands for its first anchor alone.
simd fn Queue.spread(edit self) -> Place {
  var size = @size, done: Place = 0
  while done + lane_count <= size and size + lane_count <= capacity {
    anchors = rows.load(@anchors, done)
    rest = rows.of(lane => anchors[lane] & (anchors[lane] -% 1))
    size = @write(size, rows.load(@candidates, done), rest)
    done += lane_count
  }

  while done < size and size < capacity {
    rest = @anchors[done] & (@anchors[done] -% 1)
    (@candidates[size], @anchors[size]) = (@candidates[done], rest)
    size += Int(rest != 0)
    done += 1
  }

  @size = size
  done
}

// Prices the first `count` candidates, and puts those that are under the limit in `kept`.
// Returns how many those are.
simd fn Queue.price(edit self, count: Place, bases: Bases, noise: Noise, limit: u32) -> Place {
  var kept = 0
  for first in 0..count by lane_count {
    row = rows.load(@candidates, first)
    anchors = rows.of(lane => first_bit(@anchors[first + lane]))
    chosen = bases.choose(row)
    var boards = Boards {}
    for lane in 0..lane_count {
      group = candidate.group_at(row[lane], anchors[lane])
      boards.set(lane, candidate.push_into(row[lane], group, chosen.get(lane)))
    }

    steps = rows.of(lane => costs.skyline_cost(boards.get(lane)))
    prices =
      rows.of(lane => u64(candidate.cost_of(row[lane])) + steps[lane] + noise.on(boards.get(lane)))
    priced = rows.of(lane => candidate.placed(row[lane], anchors[lane], prices[lane]))
    lanes = rows.lanes_where(lane => prices[lane] < u64(limit)) & rows.first_lanes(count - first)
    rows.store(edit @kept, kept, rows.pack(priced, lanes))
    kept += lanes.count_ones()
  }

  kept
}

// This is `trailing_zeros`, for which vectors have no instruction.
inline fn first_bit(cells: Cells) -> u64 { u64((~cells & (cells -% 1)).count_ones()) }
