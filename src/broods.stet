// Chooses the cheapest children of each of eight parents.
import ./candidate { Candidate, cost_of, lane_of }
import ./rows { lane_count }

// Once the beam is full, a node has only this many children. If one could fill the beam with its
// own variations, they might all be dead ends.
pub const usual_size = 3

type PerLane = [u32; lane_count]

const no_cost = u32.max_value()

// Chooses each lane's `size` cheapest candidates, and any that tie with the last of those. Returns
// whether that's no more than `size` in every lane.
pub simd fn choose(candidates: [Candidate], size: Int, edit chosen: List<Candidate>) -> Bool {
  (last, next) = if size == usual_size {
    third_and_fourth(candidates)
  } else {
    costs_at(candidates, size)
  }

  chosen.clear()
  chosen.extend(candidates)
  var kept: Size = 0
  for candidate in candidates {
    chosen[kept] = candidate
    kept += Int(cost_of(candidate) <= last[lane_of(candidate)])
  }

  chosen.truncate(kept)
  rows.lanes_where(lane => (last[lane] == next[lane]) & (last[lane] != no_cost)) == 0
}

// Returns each lane's cost at a place in its order, counting from 1, and at the next place.
inline fn costs_at(candidates: [Candidate], place: Int) -> (PerLane, PerLane) {
  var dealt = List<PerLane>(), counts = [0; lane_count]
  for candidate in candidates {
    lane = lane_of(candidate)
    if counts[lane] == dealt.size { dealt.push([no_cost; lane_count]) }
    dealt[counts[lane]][lane] = cost_of(candidate)
    counts[lane] += 1
  }

  var last = [no_cost; lane_count], next = [no_cost; lane_count]
  if dealt.size <= place { return (last, next) }

  // Each pass carries off the lowest cost that's left in every lane.
  for _ in 0..=place {
    last = replace(edit next, [no_cost; lane_count])
    for edit row in dealt { order(edit next, edit row) }
  }

  (last, next)
}

// The same for the usual size, in one pass.
inline fn third_and_fourth(candidates: [Candidate]) -> (PerLane, PerLane) {
  var lowest = [[no_cost; lane_count]; usual_size + 1]
  for candidate in candidates {
    var offered = [no_cost; lane_count]
    for lane in 0..lane_count {
      offered[lane] = if u32(lane) == u32(lane_of(candidate)) {
        cost_of(candidate)
      } else {
        no_cost
      }
    }

    for place in 0..=usual_size { order(edit lowest[place], edit offered) }
  }

  (lowest[usual_size - 1], lowest[usual_size])
}

inline fn order(edit low: PerLane, edit high: PerLane) {
  for lane in 0..lane_count {
    (low[lane], high[lane]) = (min(low[lane], high[lane]), max(low[lane], high[lane]))
  }
}
