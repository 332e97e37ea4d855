// Turns the clears that were asked for into a goal, and refuses one that's past a limit: the room
// on the board, or the flips that those clears can have.
import ./board { Board, smallest_group }
import ./columns { side }
import ./goals { Clears, Flips, Goal }
import ./script { Script }

const usual_clears = 12
const cell_count = side * side

// A cascade's clears are given by their number, and are then each a group of four, or by a script.
type Outline = counted(Clears) | scripted(Script)

pub data Refusal { message: Text }

// If there are several faults, the user is told of the first that's checked here.
pub fn goal_for(written: Script?, clears: Clears?, flips: Flips?, finish: Board) -> Goal {
  outline: Outline = match written {
    some(it) => :scripted(it)
    none => :counted(clears else usual_clears)
  }

  outline.check_room(finish)
  if written is some(it) { check_steps(it, clears, finish) }
  if flips is some(wanted) { outline.check_flips(wanted, finish) }
  Goal { clears: outline.clears(), flips, finish }
}

fn Outline.clears(self) -> Int {
  match self {
    :counted(clears) => clears
    :scripted(written) => written.steps.size
  }
}

fn Outline.gem_count(self) -> Int {
  match self {
    :counted(clears) => smallest_group * clears
    :scripted(written) => written.gem_count()
  }
}

// Returns the fewest and the most flips that the clears can have.
fn Outline.flip_range(self, finish: Board) -> (Int, Int) {
  match self {
    :counted(clears) => (0, if goals.may_flip_into(finish) { clears } else { clears - 1 })
    :scripted(written) => written.flip_range(written.steps.size, finish)
  }
}

fn Outline.check_room(self, finish: Board) {
  gems = @gem_count() + finish.gem_count()
  if gems <= cell_count { return }

  most_clears = (cell_count - finish.gem_count()) / smallest_group
  message = match self {
    :counted(_) => "the finish leaves room for {most_clears.with_noun("clear", "clears")}"
    :scripted(_) => "the script and the finish have {gems} gems, and a board holds {cell_count}"
  }

  fail Refusal { message }
}

fn Outline.check_flips(self, flips: Flips, finish: Board) {
  (fewest, most) = @flip_range(finish)
  given = match self {
    :counted(clears) => "--clears {clears}"
    :scripted(_) => "this script"
  }

  if flips < fewest {
    fail Refusal { message: "--flips must be at least {fewest} with {given}" }
  }

  if flips > most {
    fail Refusal { message: "--flips can be at most {most} with {given}" }
  }
}

fn check_steps(written: Script, clears: Clears?, finish: Board) {
  count = written.steps.size
  if written.steps[count - 1].must_flip() and not goals.may_flip_into(finish) {
    fail Refusal {
      message: "--script: step {count}: the last step can't have P when the finish is empty",
    }
  }

  if clears is some(given) and given != count {
    fail Refusal {
      message: "--clears is {given}, but the script has {count.with_noun("step", "steps")}",
    }
  }
}
