// A puzzle can only be made here, by playing every legal drop on its board. So whatever a search
// proposes, what's printed about it is true.
import ./board { Board, Cascade, Drop, Gem }
import ./columns { side }

// A legal drop, and how many clears it sets off.
pub data Trial { drop: Drop, clears: Size }

pub type Puzzle {
  pub readonly start: Board,
  pub readonly trigger: Drop,
  pub readonly cascade: Cascade,
  pub readonly others: List<Trial>,  // Every legal drop but the trigger.
}
  claim @start.is_at_rest() and @start.nothing_clears_or_falls()
  claim @start.play(@trigger) == @cascade and @cascade.clears > 0

  // Each of the others is true, and none is missing or repeated.
  claim every trial in @others { trial.drop != @trigger and is_true(@start, trial) }
  claim every drop: Drop { drop == @trigger or is_covered(@start, drop, @others) }
  claim is_in_order(@others)

spec fn is_true(start: Board, trial: Trial) -> Bool {
  start.play(trial.drop) is some(cascade) and cascade.clears == trial.clears
}

spec fn is_covered(start: Board, drop: Drop, trials: [Trial]) -> Bool {
  start.play(drop) is none or any trial in trials { trial.drop == drop }
}

// Drops are in order from left to right, and then by color.
spec fn precedes(a: Drop, b: Drop) -> Bool {
  a.column < b.column or (a.column == b.column and Int(a.gem) < Int(b.gem))
}

spec fn is_in_order(trials: [Trial]) -> Bool {
  every later in 0..trials.size {
    every earlier in 0..later { precedes(trials[earlier].drop, trials[later].drop) }
  }
}

// Returns none if the board isn't at rest, or if the trigger isn't legal or clears nothing.
pub fn Puzzle.of(start: Board, trigger: Drop) -> Puzzle? {
  claim (result is not none)
    == (start.is_at_rest() and start.play(trigger) is some(it) and it.clears > 0)
  claim if result is some(puzzle) { puzzle.start == start and puzzle.trigger == trigger }

  if not start.is_at_rest() { return none }
  cascade = try start.play(trigger)
  if cascade.clears == 0 { return none }
  others = try_every_drop(start).filter(trial => trial.drop != trigger)
  Puzzle { start, trigger, cascade, others }
}

// Returns the puzzle whose trigger is the leftmost of the drops with the most clears.
pub fn Puzzle.longest(start: Board) -> Puzzle? {
  claim (result is none)
    == (not start.is_at_rest() or every drop: Drop {
      if start.play(drop) is some(cascade) { cascade.clears == 0 }
    })

  claim if result is some(puzzle) {
    puzzle.start == start and every drop: Drop {
      if start.play(drop) is some(other) {
        other.clears < puzzle.cascade.clears
          or (other.clears == puzzle.cascade.clears and not precedes(drop, puzzle.trigger))
      }
    }
  }

  best = try try_every_drop(start).min_by(trial => -trial.clears)
  Puzzle.of(start, best.drop)
}

// Returns the board just as the trigger lands.
pub fn Puzzle.landed(self) -> Board {
  @start.dropped(@trigger) else panic("a puzzle's trigger is legal")
}

// Returns the other drops that set off at least as many clears as the trigger.
pub fn Puzzle.other_answers(self) -> List<Trial> {
  claim every drop: Drop {
    result.any(trial => trial.drop == drop)
      == (drop != @trigger and @start.play(drop) is some(other) and other.clears >= @cascade.clears)
  }

  claim is_in_order(result) and every trial in result { is_true(@start, trial) }
  claim result.is_empty() == @has_one_answer()

  @others.filter(trial => trial.clears >= @cascade.clears)
}

pub fn Puzzle.has_one_answer(self) -> Bool {
  claim result == every drop: Drop {
    if drop != @trigger and @start.play(drop) is some(other) { other.clears < @cascade.clears }
  }

  @others.all(trial => trial.clears < @cascade.clears)
}

// Counts the drops that start a cascade but fall short.
pub fn Puzzle.decoy_count(self) -> Int {
  @others.count(trial => 0 < trial.clears < @cascade.clears)
}

fn try_every_drop(start: Board) -> List<Trial> {
  claim every trial in result { is_true(start, trial) }
  claim every drop: Drop { is_covered(start, drop, result) }
  claim is_in_order(result)

  var trials = List<Trial>()
  for column in 0..side {
    for at, gem in Gem.all {
      invariant every tried: Drop {
        tried.column > column
          or (tried.column == column and Int(tried.gem) >= at)
          or is_covered(start, tried, trials)
      }

      invariant every trial in trials {
        trial.drop.column < column or (trial.drop.column == column and Int(trial.drop.gem) < at)
      }

      drop = Drop { gem, column }
      if start.play(drop) is some(cascade) { trials.push(Trial { drop, clears: cascade.clears }) }
    }
  }

  trials
}
