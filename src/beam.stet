// The boards that a search keeps from one round to the next. They're never sorted or gathered in
// one place: each shard is bred on its own, and frees its parents as soon as it's done.
import parallel
import ./broods
import ./costs
import ./forecast { Forecast, Quota, band_of }
import ./round { Breeder, Node, Round }
import ./rows { lane_count }

// A shard has a list from each shard of the round before, which makes it a fair sample of the beam.
type Shard = List<List<Node>>

pub type Beam {
  pub readonly round: Round,
  pub readonly size: Int,
  pub readonly candidates: Int,  // In all the rounds so far.
  shards: List<Shard>,
  last: Node?,  // Any nodes that come after this one aren't in the beam.
}

// How a search does its work, which makes no difference to what it finds.
pub data Plan { shard_count: Int, caution: F64 }

pub fn Beam.new(round: Round) -> Beam {
  finish = Node.of(round.goal.finish, 0, 0)
  Beam { round, size: 1, candidates: 0, shards: [[[finish]]], last: none }
}

// Undoes one more clear. Returns none if a forecast dropped boards that may have belonged.
pub fn Beam.next(take self, beam_width: Int, plan: Plan) -> Beam? {
  Beam { round: before, size, candidates, shards, last } = take self
  round = Round { ..before, undone: before.undone + 1 }
  brood_size = max(broods.usual_size, beam_width / size)
  quota = Quota { beam_width, parents: size, brood_size, caution: plan.caution }

  var litters = List<Litter>()
  for lists in take shards { litters.push(Litter { lists }) }
  litters.parallel_each((index, edit litter) => {
    parents = members(replace(edit litter.lists, []), before, last)
    litter = breed(parents, round, quota, plan.shard_count, index)
  })

  (kept, last_kept) = try find_cut(litters, round, beam_width)
  Beam {
    round,
    size: kept,
    candidates: candidates + litters.sum(litter => litter.candidates),
    shards: exchange(litters, plan.shard_count),
    last: last_kept,
  }
}

// Returns the nodes in order.
pub fn Beam.into_nodes(take self) -> List<Node> {
  Beam { round, size, shards, last, .. } = take self
  var nodes = List<Node>()
  nodes.reserve(size)
  for shard in take shards { nodes.extend(members(shard, round, last)) }
  parallel.sort_with(edit nodes, (a, b) => round.precedes(a, b))
  nodes
}

fn members(take shard: Shard, round: Round, last: Node?) -> List<Node> {
  var nodes = shard.pop() else return []
  nodes.reserve(shard.sum(list => list.size))
  for list in shard { nodes.extend(list) }
  if last is some(end) { nodes.retain(node => not round.precedes(end, node)) }
  nodes
}

// A shard's children, dealt into a list for each of the next shards. It has all that cost less than
// `limit`, and `counts` has how many of those are in each band.
data Litter { lists: List<List<Node>>, limit: u32 = 0, counts: List<Int> = [], candidates: Int = 0 }

fn breed(
  parents: [Node],
  round: Round,
  quota: Quota,
  shard_count: Int,
  first_shard: Int,
) -> Litter {
  var breeder = Breeder.new(round, quota.brood_size), outlook = Forecast.new(quota)
  var lists = List.filled(shard_count, List<Node>()), shard = first_shard, candidates = 0
  var row = List<Node>(), children = List<Node>()

  // Relatives are next to each other, so stride through the parents to get a fair sample early.
  stride = scattering_stride(parents.size)
  var at = 0, bred = 0
  while bred < parents.size {
    row.clear()
    for _ in 0..min(lane_count, parents.size - bred) {
      row.push(parents[at])
      at += if at + stride < parents.size { stride } else { stride - parents.size }
    }

    candidates += breeder.breed(row, outlook.limit, edit children)
    for child in children {
      outlook.add(child.cost)
      lists[shard].push(child)
      shard = if shard + 1 < shard_count { shard + 1 } else { 0 }
    }

    bred += row.size
    outlook.tighten(bred)
  }

  Litter { lists, limit: outlook.limit, counts: copy outlook.counts[..], candidates }
}

// Returns a step of about the golden ratio of a ring, which comes to each place in it once.
fn scattering_stride(size: Int) -> Int {
  var stride = size * 618_034 / 1_000_000
  while stride.gcd(size) != 1 { stride += 1 }
  stride
}

// Returns how many of the children are in the beam, and the last of them if it's full. Returns none
// if too few are under the lowest limit, since the next ones may have been dropped.
fn find_cut(litters: [Litter], round: Round, beam_width: Int) -> (Int, Node?)? {
  limit = try litters.map(litter => litter.limit).min()
  bands = try litters.map(litter => litter.counts.size).max()
  var cheaper = 0
  for band in 0..min(bands, band_of(limit)) {
    count = litters.sum(litter => litter.counts.get(band) else 0)
    if count >= beam_width - cheaper {
      var rivals = parallel.map(litters, litter => litter.in_band(band)).flatten()
      rivals.sort_with((a, b) => round.precedes(a, b))
      return (beam_width, rivals[beam_width - cheaper - 1])
    }

    cheaper += count
  }

  if limit == costs.no_limit { (cheaper, none) } else { none }
}

fn Litter.in_band(self, band: Int) -> List<Node> {
  var nodes = List<Node>()
  for list in @lists {
    for node in list {
      if band_of(node.cost) == band { nodes.push(node) }
    }
  }

  nodes
}

fn exchange(take litters: List<Litter>, shard_count: Int) -> List<Shard> {
  var shards = List.filled(shard_count, List<List<Node>>())
  for litter in take litters {
    for index, list in take litter.lists { shards[index].push(list) }
  }

  shards
}
