// Plays one step of a script backward, by pushing all of its groups into a board at once.
//
// There can be trillions of ways to do that, so the work is in proportion to a quota of boards. The
// cheapest layouts are filled first, with shapes in a random order.
import random
import ./board { Board, Gem, flip_gem }
import ./columns { Cells, Fall }
import ./costs { noise_range }
import ./goals
import ./layouts { Layout }
import ./script { Step, most_groups }

// How much may be tried for each board of a quota. A layout that's hopeless takes only a small part
// of the places.
const layouts_per_board = 64
const places_per_board = 1024
const places_per_layout = 32

// Layouts are sorted this many at a time, so that a large quota's don't fill the memory.
const batch_size = 1 << 16

// A gem for each of a step's groups.
type Coloring = List<Gem>

// A step, either as a flip or not. It has no colorings if the step can't be that.
pub data Clear { step: Step, reverses: Bool, is_first: Bool, colorings: List<Coloring> }

pub fn Clear.of(step: Step, reverses: Bool, is_first: Bool) -> Clear {
  var colorings: List<Coloring> = [[]]
  for wanted in step.groups {
    gems = Gem.all.filter(gem => wanted.gem is none or wanted.gem == gem)
    colorings = colorings.flat_map(coloring => gems.map(gem => coloring + [gem]))
  }

  colorings.retain(coloring => coloring.has(flip_gem) == reverses)
  Clear { step, reverses, is_first, colorings }
}

pub data Rewound {
  found: Map<Board, Int> = Map(),  // Each board's cost.
  is_complete: Bool,               // There are no other such boards.
  candidates: Int = 0,
  work: Int = 0,  // How many layouts and places were tried.
}

// Finds up to `quota` different boards in which just this clear happens, and leaves `later`.
pub fn Clear.rewind(self, later: Board, quota: Int, edit rng: random.Rng) -> Rewound {
  require quota >= 1

  // Flipping a board that has no floating gems undoes a flip.
  base = if @reverses { later.flipped() } else { later }
  var sampler = layouts.Sampler.new(@step, base.occupied(), edit rng)
  var filler = Filler { base, quota, rewound: Rewound { is_complete: true } }
  most_layouts = quota.saturating_mul(layouts_per_board)
  while not sampler.is_done() and sampler.tried < most_layouts and not filler.is_spent() {
    var priced = List<(Int, Layout)>()
    tried = sampler.tried
    sampler.draw(@step, min(most_layouts - tried, batch_size), layout => {
      // A group in the columns that aren't lifted would still be whole.
      lifted = columns.at_or_below(layout.occupied & ~base.occupied())
      if base.without(lifted).groups() == 0 {
        priced.push((layout.cost(@step) + rng.below(noise_range), layout))
      }
    })

    priced.sort_by_int(((cost, _)) => cost)
    filler.rewound.work += sampler.tried - tried
    filler.fill(self, priced, edit rng)
  }

  if not sampler.is_done() { filler.rewound.is_complete = false }
  filler.rewound
}

// One layout's turn, which is over when there are `end` boards, or the work is at its limit.
data Turn { cost: Int = 0, end: Int = 0, work_limit: Int = 0 }

type Filler {
  base: Board,
  quota: Int,
  rewound: Rewound,
  turn: Turn = Turn {},
  places: List<List<Cells>> = List.filled(most_groups, List<Cells>()),  // Where each group may go.
  placed: [Cells; most_groups] = [0; most_groups],
}

fn Filler.is_spent(self) -> Bool {
  @rewound.found.size == @quota or @rewound.work / places_per_board >= @quota
}

// A layout's boards are alike, so each gets only its share of the quota.
fn Filler.fill(edit self, clear: Clear, priced: [(Int, Layout)], edit rng: random.Rng) {
  for (cost, layout) in priced {
    if @is_spent() {
      @rewound.is_complete = false
      return
    }

    count = @rewound.found.size
    @turn = Turn {
      cost,
      end: count + min(@quota.ceil_div(priced.size), @quota - count),
      work_limit: @rewound.work.saturating_add(@quota.saturating_mul(places_per_layout)),
    }

    @list_places(clear.step, layout, edit rng)
    @place(clear, 0, 0, edit rng)
  }
}

fn Filler.list_places(edit self, step: Step, layout: Layout, edit rng: random.Rng) {
  for group in 0..step.groups.size {
    edit places = @places[group]
    places.clear()
    layout.footprint(step, group).each_place(layout.occupied, cells => places.push(cells))
    rng.shuffle(edit places)
  }
}

// Tries the places of a group and of all those after it. The ones before it have made `hole`.
fn Filler.place(edit self, clear: Clear, group: Int, hole: Cells, edit rng: random.Rng) {
  for at in 0..@places[group].size {
    if @rewound.found.size == @turn.end or @rewound.work >= @turn.work_limit {
      @rewound.is_complete = false
      return
    }

    @rewound.work += 1
    cells = @places[group][at]
    if cells & hole != 0 { continue }
    @placed[group] = cells
    if group + 1 < clear.step.groups.size {
      @place(clear, group + 1, hole | cells, edit rng)
    } else {
      @color(clear, hole | cells, edit rng)
    }
  }
}

// Opens the hole, and if that leaves no group, tries each coloring of the groups that fill it.
fn Filler.color(edit self, clear: Clear, hole: Cells, edit rng: random.Rng) {
  fall = Fall.of(~hole)
  opened = @base.map_planes(plane => fall.deposit(plane))
  if opened.groups() != 0 { return }

  count = clear.colorings.size
  start = rng.below(count)
  for at in start..start + count {
    if @rewound.found.size == @turn.end {
      @rewound.is_complete = false
      return
    }

    @rewound.candidates += 1
    board = filled(opened, @placed, clear.colorings[at % count]) else continue
    if clear.is_first and goals.triggers(board, hole) == 0 { continue }
    @keep(board, hole)
  }
}

// Returns none if a group would touch a gem of its own color, which would vanish with it.
inline fn filled(opened: Board, placed: [Cells], coloring: Coloring) -> Board? {
  var board = opened
  for group, gem in coloring {
    if columns.around(placed[group]) & board.cells_of(gem) != 0 { return none }
    board = board.with_gems(gem, placed[group])
  }

  board
}

fn Filler.keep(edit self, board: Board, hole: Cells) {
  if board.groups() != hole or board.without(hole).settled() != @base {
    panic("an undone step didn't play forward")
  }

  // Groups that could swap places, as in R+R, lead to a board more than once.
  _ = @rewound.found.get_or_insert(board, @turn.cost)
}
