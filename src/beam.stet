// The boards that a search keeps from one round to the next. They're never sorted or gathered in
// one place: each shard is bred on its own, and its children take its place.
import parallel
import ./broods
import ./costs
import ./forecast { Forecast, Quota, band_of }
import ./round { Breeder, Node, Round }
import ./rows { lane_count }
import ./scatter

// Nodes are kept in pages of one size, so that children can take over their parents' pages.
const page_size = 64

type Page = List<Node>

// A shard has pages from each shard of the round before, which makes it a fair sample of the beam.
type Shard = List<Page>

pub type Beam {
  pub readonly round: Round,
  pub readonly size: Int,
  pub readonly candidates: Int,  // In all the rounds so far.
  shards: List<Shard>,
  last: Node?,  // Any nodes that come after this one aren't in the beam.
}

// How a search does its work, which makes no difference to what it finds.
pub data Plan { shard_count: Int, caution: F64 }

pub fn Beam.new(round: Round) -> Beam {
  finish = Node.of(round.goal.finish, 0, 0)
  Beam { round, size: 1, candidates: 0, shards: [[[finish]]], last: none }
}

// Undoes one more clear. Returns none if a forecast dropped boards that may have belonged.
pub fn Beam.next(take self, beam_width: Int, plan: Plan) -> Beam? {
  Beam { round: before, size, candidates, shards, last } = take self
  round = Round { ..before, undone: before.undone + 1 }
  brood_size = max(broods.usual_size, beam_width / size)
  quota = Quota { beam_width, parents: size, brood_size, caution: plan.caution }

  var litters = List<Litter>()
  for pages in take shards { litters.push(Litter { pages }) }
  litters.parallel_each((_, edit litter) => {
    litter = breed(members(replace(edit litter.pages, []), before, last), round, quota, plan)
  })

  (kept, last_kept) = try find_cut(litters, round, beam_width)
  Beam {
    round,
    size: kept,
    candidates: candidates + litters.sum(litter => litter.candidates),
    shards: exchange(litters, plan.shard_count),
    last: last_kept,
  }
}

// Returns the nodes in order.
pub fn Beam.into_nodes(take self) -> List<Node> {
  Beam { round, size, shards, last, .. } = take self
  var nodes = List<Node>()
  nodes.reserve(size)
  for shard in take shards {
    for page in members(shard, round, last) { nodes.extend(page) }
  }

  parallel.sort_with(edit nodes, (a, b) => round.precedes(a, b))
  nodes
}

fn members(take shard: Shard, round: Round, last: Node?) -> Shard {
  end = last else return shard
  for edit page in shard { keep_where(edit page, node => not round.precedes(end, node)) }
  shard
}

// A shard's children. It has all that cost less than `limit`, and `counts` has how many of those
// are in each band.
data Litter { pages: List<Page>, limit: u32 = 0, counts: List<Int> = [], candidates: Int = 0 }

// Past this many nodes, a list is left to grow by itself.
const most_reserved = 1 << 16

fn breed(take parents: Shard, round: Round, quota: Quota, plan: Plan) -> Litter {
  var breeder = Breeder.new(round, quota.brood_size), outlook = Forecast.new(quota)
  var children = List<Node>(), waiting = List<Node>(), bred = 0, candidates = 0

  // A list that grew to its size would leave a trail of smaller blocks behind.
  children.reserve(2 * min(quota.beam_width / plan.shard_count, most_reserved))

  for index, page in parents {
    waiting.extend(page)
    while waiting.size >= lane_count or (index == parents.size - 1 and not waiting.is_empty()) {
      (left, counted) = (max(waiting.size - lane_count, 0), children.size)
      candidates += breeder.breed(waiting[left..], outlook.limit, edit children)
      bred += waiting.size - left
      waiting.truncate(left)

      for child in children[counted..] { outlook.add(child.cost) }
      outlook.tighten(bred)
    }
  }

  keep_where(edit children, child => child.cost < outlook.limit)
  Litter {
    pages: deal(children, parents),
    limit: outlook.limit,
    counts: copy outlook.counts[..],
    candidates,
  }
}

// This is `retain`, with no branch.
inline fn keep_where(edit nodes: List<Node>, is_kept: fn(Node) -> Bool) {
  var kept: Size = 0
  for at in 0..nodes.size {
    node = nodes[at]
    nodes[kept] = node
    kept += Int(is_kept(node))
  }

  nodes.truncate(kept)
}

// Relatives are born together, so stride through them, to make each page a fair sample.
fn deal(nodes: [Node], take pages: List<Page>) -> List<Page> {
  count = nodes.size.ceil_div(page_size)
  pages.truncate(count)
  pages.grow_to(count, [])

  stride = scatter.stride(nodes.size)
  var at = 0
  for index, edit page in pages {
    page.clear()
    page.reserve(page_size)
    for _ in 0..min(page_size, nodes.size - page_size * index) {
      page.push(nodes[at])
      at += stride - nodes.size * Int(at + stride >= nodes.size)
    }
  }

  pages
}

// Returns how many of the children are in the beam, and the last of them if it's full. Returns none
// if too few are under the lowest limit, since the next ones may have been dropped.
fn find_cut(litters: [Litter], round: Round, beam_width: Int) -> (Int, Node?)? {
  limit = litters.map(litter => litter.limit).min() else panic("a beam has a shard")
  bands = litters.map(litter => litter.counts.size).max() else panic("a beam has a shard")
  var cheaper = 0
  for band in 0..min(bands, band_of(limit)) {
    count = litters.sum(litter => litter.counts.get(band) else 0)
    if count >= beam_width - cheaper {
      var rivals = parallel.map(litters, litter => litter.in_band(band)).flatten()
      rivals.sort_with((a, b) => round.precedes(a, b))
      return (beam_width, rivals[beam_width - cheaper - 1])
    }

    cheaper += count
  }

  if limit == costs.no_limit { (cheaper, none) } else { none }
}

fn Litter.in_band(self, band: Int) -> List<Node> {
  var nodes = List<Node>()
  for page in @pages {
    for node in page {
      if band_of(node.cost) == band { nodes.push(node) }
    }
  }

  nodes
}

fn exchange(take litters: List<Litter>, shard_count: Int) -> List<Shard> {
  var shards = List.filled(shard_count, List<Page>()), dealt = 0
  for litter in take litters {
    for page in take litter.pages {
      shards[dealt % shard_count].push(page)
      dealt += 1
    }
  }

  shards
}
