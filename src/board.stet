// The rules of the game, on bitboards.
part rules, proofs/board/cores, proofs/board/moves, proofs/board/ending

import ./columns { Cells, Column, Fall, Level, ceiling, has_cell, is_just, side }

pub table Gem | letter: Char | code: Code {
  red         | 'R'          | 1
  yellow      | 'Y'          | 2
  green       | 'G'          | 3
  blue        | 'B'          | 4
  purple      | 'P'          | 5
}

pub fn Gem.from_letter(symbol: u8) -> Gem? {
  Gem.all.first_where(gem => gem.letter == Char(symbol))
}

// The number that a board stores for a gem. An empty cell has 0.
type Code = Int where 1 <= it <= 5

// The fewest gems that vanish together. Without a script, every composed group has just this many.
pub const smallest_group = 4

// Gravity reverses whenever gems of this color vanish.
pub const flip_gem = Gem.purple

pub type Gravity = down | up

pub fn Gravity.reversed(self) -> Gravity {
  if self is :down { :up } else { :down }
}

// The player's move.
pub data Drop { gem: Gem, column: Column }

// Each plane has one binary digit of every cell's code. Levels count from the edge that gravity
// pulls toward, so the same code handles both directions, and a reversal turns the planes over.
pub data Board { ones: Cells = 0, twos: Cells = 0, fours: Cells = 0, gravity: Gravity = :down }

pub inline fn Board.occupied(self) -> Cells { @ones | @twos | @fours }

pub inline fn Board.has_gems(self) -> Bool {
  claim result != @is_empty() by { no_gems_is_empty(self) }

  @occupied() != 0
}

pub fn Board.gem_count(self) -> Int { @occupied().count_ones() }

pub inline fn Board.cells_of(self, gem: Gem) -> Cells { @cells_with(u64(gem.code)) }

pub inline fn Board.cells_with(self, code: u64) -> Cells {
  ~((@ones ^ spread(code, 1)) | (@twos ^ spread(code, 2)) | (@fours ^ spread(code, 4)))
}

pub fn Board.gem_at(self, column: Column, level: Level) -> Gem? {
  claim (result is none) == (@code_at(Spot { column, level }) == 0)
  claim every gem: Gem {
    (result == gem) == (@code_at(Spot { column, level }) == gem.code)
  }

  proof cell_has_its_color(self, column, level)
  cell = columns.cell(column, level)
  if @occupied() & cell == 0 { return none }
  some(Gem.all.first_where(gem => @cells_of(gem) & cell != 0) else panic("every gem has a color"))
}

// Puts a gem in each of the cells, which have to be empty.
pub inline fn Board.with_gems(self, gem: Gem, cells: Cells) -> Board {
  @with_code(u64(gem.code), cells)
}

pub inline fn Board.with_code(self, code: u64, cells: Cells) -> Board {
  Board {
    ones: @ones | (cells & spread(code, 1)),
    twos: @twos | (cells & spread(code, 2)),
    fours: @fours | (cells & spread(code, 4)),
    gravity: @gravity,
  }
}

// Empties the cells. Nothing falls.
pub inline fn Board.without(self, cells: Cells) -> Board { @map_planes(plane => plane & ~cells) }

pub inline fn Board.map_planes(self, change: fn(Cells) -> Cells) -> Board {
  Board { ones: change(@ones), twos: change(@twos), fours: change(@fours), gravity: @gravity }
}

// Returns every cell if the code has the digit, and otherwise none.
inline fn spread(code: u64, digit: u64) -> Cells {
  u64.wrap(Int.wrap(code <<% digit.leading_zeros()) >> 63)
}

// Returns the gems that are in a group of four or more, in all colors at once and with no loop.
pub inline fn Board.groups(self) -> Cells {
  claim every spot: Spot { spot.is_in(result) == @is_in_group(spot) } by {
    flood_finds_groups(self, spot)
  }

  in_fours(@links_up(), @links(side))
}

// Call two touching gems of one color linked. A group has four or more gems just when it has a
// core: a gem with three links, or two linked gems that each have two. Every gem of such a group is
// in a core or linked to one, so a flood of one step from the cores covers it.
inline fn in_fours(above: Cells, right: Cells) -> Cells {
  below = above <<% 1
  left = right <<% side

  has_two = (above & below) | (left & right) | ((above | below) & (left | right))
  has_three = (above & below & (left | right)) | (left & right & (above | below))
  cores = has_three | (has_two & linked_to(has_two, above, right))
  cores | linked_to(cores, above, right)
}

// Returns the gems that have the same color as the one that's `distance` bits higher.
pub inline fn Board.links(self, distance: Int) -> Cells {
  require 1 <= distance < 2 * side

  @occupied() & ~@map_planes(plane => plane ^ (plane >> distance)).occupied()
}

pub inline fn Board.links_up(self) -> Cells { @links(1) & ~ceiling }

// `above` and `right` are the gems that have a link in that direction.
inline fn linked_to(cells: Cells, above: Cells, right: Cells) -> Cells {
  ((cells >> 1) & above)
    | ((cells & above) <<% 1)
    | ((cells >> side) & right)
    | ((cells & right) <<% side)
}

// Returns whether nothing on the board would clear or fall.
pub fn Board.is_at_rest(self) -> Bool {
  claim result == @nothing_clears_or_falls() by { rest_is_two_empty_masks(self) }

  columns.is_packed(@occupied()) and @groups() == 0
}

// Reverses gravity, and lets the gems fall to the other edge.
pub inline fn Board.flipped(self) -> Board {
  Board { ..@map_planes(columns.upside_down), gravity: @gravity.reversed() }.settled()
}

// Lets the gems fall.
pub inline fn Board.settled(self) -> Board {
  fall = Fall.of(@occupied())
  @map_planes(plane => fall.extract(plane))
}

// Returns whether gravity reverses when these gems vanish.
pub inline fn Board.is_reversal(self, vanishing: Cells) -> Bool {
  claim result == @has_purple_in(vanishing) by { purple_is_found(self, vanishing) }

  vanishing & @cells_of(flip_gem) != 0
}

// Plays one clear: the gems vanish, gravity may reverse, and the rest fall.
pub inline fn Board.cleared(self, vanishing: Cells) -> Board {
  claim @clears_to(vanishing, result) by {
    clear_keeps_order(self, vanishing, @is_reversal(vanishing))
  }

  rest = @without(vanishing)
  if @is_reversal(vanishing) { rest.flipped() } else { rest.settled() }
}

// Returns the board just as the gem lands, or none if its column is full.
pub fn Board.dropped(self, drop: Drop) -> Board? {
  claim (result is none) == @is_full(drop.column)
  claim if result is some(after) { @drops_to(drop, after) }

  level = ((@occupied() >> (side * drop.column)) & 0xff).bit_width()
  proof drop_lands(self, drop, level)
  @with_gems(drop.gem, columns.cell(drop.column, try Level.of(level)))
}

// All that follows from one drop.
pub data Cascade { clears: Size, flips: Size, finish: Board }

// The board after some clears. In each of them, every group vanishes at once.
pub spec fn Board.after(self, clears: Int) -> Board {
  if clears <= 0 { return self }
  before = @after(clears - 1)
  before.cleared(before.groups())
}

spec fn Board.flips_in(self, clears: Int) -> Int {
  range_list(0, clears).count(done => @after(done + 1).gravity != @after(done).gravity)
}

// Says that each of the clears had a group to remove, and that none is left after the last.
pub spec fn Board.cascades_to(self, cascade: Cascade) -> Bool {
  opaque
  (every done in 0..cascade.clears { @after(done).groups() != 0 })
    and cascade.finish == @after(cascade.clears)
    and cascade.finish.groups() == 0
    and cascade.flips == @flips_in(cascade.clears)
}

// Plays clears until no group is left.
pub fn Board.cascade(self) -> Cascade {
  claim @cascades_to(result)
  claim terminates
  claim never panics

  var board = self, clears = 0, flips = 0
  loop {
    invariant board == @after(clears) and 0 <= flips <= clears <= 64 - board.gem_count()
    invariant every done in 0..clears { @after(done).groups() != 0 }
    invariant flips == @flips_in(clears)
    decreases board.gem_count()

    vanishing = board.groups()
    if vanishing == 0 { return Cascade { clears, flips, finish: board } }
    proof clear_leaves_fewer_gems(board)
    clears += 1
    flips += Int(board.is_reversal(vanishing))
    board = board.cleared(vanishing)
  }
}

// Returns none if the drop isn't legal.
pub fn Board.play(self, drop: Drop) -> Cascade? {
  claim (result is none) == @is_full(drop.column)
  claim if result is some(cascade) {
    @dropped(drop) is some(landed) and landed.cascades_to(cascade)
  }

  (try @dropped(drop)).cascade()
}
