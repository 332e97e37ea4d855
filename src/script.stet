// A script lists a cascade's clears in the order that they happen, as in "R,P5,Y+X".
import ./board { Board, Gem, flip_gem, smallest_group }
import ./goals
import ./groups { Group }
import ./puzzle { Puzzle }

pub const largest_group = 8
pub const most_groups = 3

pub type GroupSize = Int where smallest_group <= it <= largest_group

// A group that a step asks for. With no gem, any color will do.
pub data Wanted { gem: Gem?, size: GroupSize }

// The groups that vanish together in one clear, in any order.
pub data Step { groups: List<Wanted> } where 1 <= groups.size <= most_groups

pub data Script { steps: List<Step> } where steps.size >= 1

pub fn Script.gem_count(self) -> Int { @steps.sum(step => step.groups.sum(wanted => wanted.size)) }

// With no gem, this counts the groups that may have any color.
pub fn Step.count_of(self, gem: Gem?, size: GroupSize) -> Int {
  @groups.count(wanted => wanted == Wanted { gem, size })
}

pub fn Step.must_flip(self) -> Bool { @groups.any(wanted => wanted.gem == flip_gem) }

fn Step.may_flip(self) -> Bool { @must_flip() or @groups.any(wanted => wanted.gem is none) }

// Returns the fewest and the most flips that the first `count` steps can have.
pub fn Script.flip_range(self, count: Int, finish: Board) -> (Int, Int) {
  allowed = if count == @steps.size and not goals.may_flip_into(finish) { count - 1 } else { count }

  (
    @steps[..count].count(step => step.must_flip()),
    @steps[..allowed].count(step => step.may_flip()),
  )
}

// Says that each of a puzzle's clears is exactly its step.
pub spec fn Script.describes(self, puzzle: Puzzle) -> Bool {
  puzzle.cascade.clears == @steps.size
    and puzzle.start.dropped(puzzle.trigger) is some(landed)
    and every at in 0..@steps.size { @steps[at].describes(landed.after(at)) }
}

pub spec fn Step.describes(self, board: Board) -> Bool {
  opaque
  any found: List<Group> { groups.are_all_on(board, found) and @pairs_off(found) }
}

// Says that each of the step's groups has a partner of its own, and that none is left over.
pub spec fn Step.pairs_off(self, found: [Group]) -> Bool {
  found.size == @groups.size and any partner: [Int; 3] {
    every at in 0..found.size {
      0 <= partner[at] < found.size
        and (every earlier in 0..at { partner[earlier] != partner[at] })
        and found[partner[at]].cells.count_ones() == @groups[at].size
        and (if @groups[at].gem is some(gem) { found[partner[at]].gem == gem })
    }
  }
}

pub fn Script.is_followed_by(self, puzzle: Puzzle) -> Bool {
  claim if result { @describes(puzzle) }

  var board = puzzle.landed()
  spec landed = board
  for done, step in @steps {
    invariant board == landed.after(done)
    invariant every at in 0..done { @steps[at].describes(landed.after(at)) }

    if not step.matches(groups.list(board)) { return false }
    board = board.cleared(board.groups())
  }

  puzzle.cascade.clears == @steps.size
}

// The ways to pair off a step's groups with a board's.
const pairings = [[0, 1, 2], [0, 2, 1], [1, 0, 2], [1, 2, 0], [2, 0, 1], [2, 1, 0]]

fn Step.matches(self, found: [Group]) -> Bool {
  claim if result { @pairs_off(found) }

  found.size == @groups.size and pairings.any(partner => {
    every at in 0..found.size {
      partner[at] < found.size and @groups[at].allows(found[partner[at]])
    }
  })
}

fn Wanted.allows(self, group: Group) -> Bool {
  (@gem is none or @gem == group.gem) and @size == group.cells.count_ones()
}

// Steps are numbered from 1.
pub type ReadError =
  | empty
  | bad_group(step: Int)
  | too_many_groups(step: Int)
  | several_groups_first

ReadError is Shown {
  fn text(self) -> Text {
    match self {
      :empty => "the script is empty"
      :bad_group(step) =>
        "step {step}: a group is one of R Y G B P and X, and may end in one digit from 4 to 8"
      :too_many_groups(step) => "step {step}: a step has at most three groups"
      :several_groups_first => "step 1: the dropped gem can complete only one group"
    }
  }
}

pub fn read(text: Str) -> Script {
  if text.is_empty() { fail ReadError.empty }

  var steps = List<Step>()
  for written in text.split(',') { steps.push(read_step(written, steps.size + 1)) }
  if steps[0].groups.size > 1 { fail ReadError.several_groups_first }
  Script { steps }
}

fn read_step(text: Str, number: Int) -> Step {
  var groups = List<Wanted>()
  for written in text.split('+') {
    groups.push(read_group(written) else fail ReadError.bad_group(number))
  }

  if groups.size > most_groups { fail ReadError.too_many_groups(number) }
  Step { groups }
}

fn read_group(symbols: [u8]) -> Wanted? {
  size = match symbols {
    [_] => smallest_group
    [_, digit] => try GroupSize.of(try digit.to_digit(10))
    else => return none
  }

  if symbols[0] == 'X' { return Wanted { gem: none, size } }
  Wanted { gem: try Gem.from_letter(symbols[0]), size }
}
