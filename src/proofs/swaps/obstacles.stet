// Why a request that's met both before and after a swap gets no early refusal.
part of swaps

proof fn empty_board_is_kept(pair: Swap, finish: Board) {
  claim if finish.is_empty() { pair.of_board(finish) == finish }

  board.no_gems_is_empty(finish)

  // Neither color has any gems to exchange.
  prove if finish.occupied() == 0 { finish.cells_of(pair.first) == 0 }
  prove if finish.occupied() == 0 { finish.cells_of(pair.second) == 0 }
}

spec fn tally(found: [Group], gem: Gem, size: Int) -> Int {
  found.count(group => group.gem == gem and group.cells.count_ones() == size)
}

proof fn step_bounds_tally(step: Step, found: List<Group>, gem: Gem, size: GroupSize) {
  spec named = step.count_of(gem, size)

  require step.pairs_off(found)

  claim named <= tally(found, gem, size) <= named + step.count_of(none, size)
}

// Says that each group has a twin of its own, in the same cells and the exchanged color.
spec fn Swap.has_twins(self, found: [Group], twins: [Group]) -> Bool {
  every at in 0..found.size {
    twins.has(Group { gem: @of_gem(found[at].gem), cells: found[at].cells })
      and every earlier in 0..at { found[earlier].cells != found[at].cells }
  }
}

proof fn groups_have_twins(
  pair: Swap,
  before: Board,
  after: Board,
  found: List<Group>,
  twins: List<Group>,
) {
  require pair.exchanges(before, after)
  require groups.are_all_on(before, found), groups.are_all_on(after, twins)
  require found.size <= 3, every group in found { group.cells != 0 }

  claim pair.has_twins(found, twins)

  prove every at in 0..found.size {
    twins.has(Group { gem: pair.of_gem(found[at].gem), cells: found[at].cells })
  } by {
    groups.has_twin(before, after, found, twins, at)
  }

  prove every later in 0..found.size {
    every at in 0..later { found[at].cells != found[later].cells }
  } by {
    groups.groups_differ(before, found, at, later)
  }
}

proof fn tally_is_exchanged(
  pair: Swap,
  found: List<Group>,
  twins: List<Group>,
  gem: Gem,
  size: Int,
) {
  require pair.has_twins(found, twins), found.size == twins.size <= 3

  claim tally(found, gem, size) <= tally(twins, pair.of_gem(gem), size)
}

proof fn groups_have_gems(step: Step, found: List<Group>) {
  require step.pairs_off(found)

  claim every group in found { group.cells != 0 }

  prove every group in found { group.cells.count_ones() >= 4 }
}

proof fn twins_keep_step(pair: Swap, step: Step, found: List<Group>, twins: List<Group>) {
  require pair.has_twins(found, twins), step.pairs_off(found), step.pairs_off(twins)

  claim pair.may_keep(step)

  // The groups that the step names in one color have twins in the other, and each twin is either
  // named too or takes an X.
  prove every size: GroupSize {
    (step.count_of(pair.first, size) - step.count_of(pair.second, size)).abs()
      <= step.count_of(none, size)
  } by {
    tally_is_exchanged(pair, found, twins, pair.first, size)
    tally_is_exchanged(pair, found, twins, pair.second, size)

    // The step bounds both colors, before the swap and after it.
    step_bounds_tally(step, found, pair.first, size)
    step_bounds_tally(step, found, pair.second, size)
    step_bounds_tally(step, twins, pair.first, size)
    step_bounds_tally(step, twins, pair.second, size)
  }
}

proof fn step_is_kept(pair: Swap, step: Step, before: Board, after: Board) {
  require pair.exchanges(before, after), step.describes(before), step.describes(after)

  claim pair.may_keep(step)

  prove every found: List<Group> {
    every twins: List<Group> {
      if groups.are_all_on(before, found)
          and step.pairs_off(found)
          and groups.are_all_on(after, twins)
          and step.pairs_off(twins) {
        pair.may_keep(step)
      }
    }
  } by {
    groups_have_gems(step, found)
    groups_have_twins(pair, before, after, found, twins)
    twins_keep_step(pair, step, found, twins)
  }
}

proof fn landing_is_exchanged(pair: Swap, original: Puzzle, swapped: Puzzle) {
  require pair.recolors(original, swapped)

  claim pair.exchanges(original.landed(), swapped.landed())

  prove every spot: Spot {
    original.start.is_landing(spot) == swapped.start.is_landing(spot)
  }
}

proof fn steps_are_kept(pair: Swap, written: Script, original: Puzzle, swapped: Puzzle) {
  require pair.recolors(original, swapped), written.describes(original), written.describes(swapped)
  require pair.exchanges_after(original.landed(), swapped.landed(), original.cascade.clears)

  claim every step in written.steps { pair.may_keep(step) }

  landing_is_exchanged(pair, original, swapped)
  prove every at in 0..written.steps.size { pair.may_keep(written.steps[at]) } by {
    step_is_kept(pair, written.steps[at], original.landed().after(at), swapped.landed().after(at))
  }
}
