// A puzzle can only be made here, by playing every legal drop on its board. So whatever a search
// proposes, what's printed about it is true.
import ./board { Board, Cascade, Drop, Gem }
import ./columns { side }

// A legal drop, and how many clears it sets off.
pub data Trial { drop: Drop, clears: Size }

pub type Puzzle {
  pub readonly start: Board,
  pub readonly trigger: Drop,
  pub readonly cascade: Cascade,
  pub readonly others: List<Trial>,  // Every legal drop but the trigger.
}

// Returns none if the board isn't at rest, or if the trigger isn't legal or clears nothing.
pub fn Puzzle.of(start: Board, trigger: Drop) -> Puzzle? {
  if not start.is_at_rest() { return none }
  cascade = try start.play(trigger)
  if cascade.clears == 0 { return none }
  others = try_every_drop(start).filter(trial => trial.drop != trigger)
  Puzzle { start, trigger, cascade, others }
}

// Returns the puzzle whose trigger is the leftmost of the drops with the most clears.
pub fn Puzzle.longest(start: Board) -> Puzzle? {
  best = try try_every_drop(start).min_by(trial => -trial.clears)
  Puzzle.of(start, best.drop)
}

// Returns the other drops that set off at least as many clears as the trigger.
pub fn Puzzle.other_answers(self) -> List<Trial> {
  @others.filter(trial => trial.clears >= @cascade.clears)
}

pub fn Puzzle.has_one_answer(self) -> Bool { @others.all(trial => trial.clears < @cascade.clears) }

// Counts the drops that start a cascade but fall short.
pub fn Puzzle.decoy_count(self) -> Int {
  @others.count(trial => 0 < trial.clears < @cascade.clears)
}

fn try_every_drop(start: Board) -> List<Trial> {
  var trials = List<Trial>()
  for column in 0..side {
    for gem in Gem.all {
      drop = Drop { gem, column }
      if start.play(drop) is some(cascade) { trials.push(Trial { drop, clears: cascade.clears }) }
    }
  }

  trials
}
