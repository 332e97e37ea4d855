// The command line. Only this module reads or writes anything.
import cli
import io
import system
import terminal
import ./board { Board }
import ./composer { Composer, Request, Tries }
import ./drawing { Ink }
import ./goals { BeamWidth, Clears, Flips }
import ./outlines
import ./puzzle { Puzzle }
import ./report
import ./script { Script }
import ./swaps { Swap }

// No input can fill the memory: there's one way to read it, and that stops within a megabyte.
claim before io.Reader.read_all(_, max_bytes) { max_bytes <= 1_000_000 }
claim never uses files except [io.reader_or_stdin, io.Reader.read_all]
claim never uses Stdin except [io.reader_or_stdin, io.Reader.read_all]

// All output goes through `print`, which fails if any is lost. std/cli can print help by itself, so
// it's never asked to.
claim never uses Stdout except [print, cli.read, cli.report]
claim before cli.read(prints_help: prints) { not prints }
claim before cli.report(stop) { stop.reason is not :help }

// Composes chain reactions for a falling-gem puzzle.
data Options {
  color: When = :auto,  // when to draw gems in color
  command: Command,
}

type When = auto | always | off

type Command =
  | compose(Compose)              // build puzzles, and print each with its answer
  | solve(board: cli.FileOrDash)  // try every drop on a board, and show the longest cascade

data Compose {
  script: Text?,            // the groups of each clear, in order, as in R,P5,Y+X
  clears: Clears?,          // how many clears the trigger sets off (12 by default, or the script's)
  flips: Flips?,            // how many of those reverse gravity (any number by default)
  finish: cli.FileOrDash?,  // the board that's left at the end (an empty one by default)
  swap: Text?,              // exchange two colors in each puzzle, as in RG
  count: Count = 1,         // how many puzzles to print
  unique: Bool,             // only print puzzles that have one answer
  seed: u64?,               // repeat an earlier run
  beam: BeamWidth = 2000,   // how many boards a search keeps after undoing each clear
  tries: Tries = 20,        // how many searches to run for a puzzle before giving up
}

type Count = Int where it >= 1

Options is cli.Cli { color as "--color", command as "COMMAND" }

Compose is cli.Cli {
  script as "--script STEPS",
  clears as "-c --clears N",
  flips as "-f --flips N",
  finish as "--finish BOARD",
  swap as "--swap PAIR",
  count as "-n --count N",
  seed as "-s --seed N"
}

// The ways that a run can fail. Each one holds what to tell the user.
type Failure = not_found(Text) | bad_options(cli.Error) | bad_input(Text) | write_failed(Text)

// A printed board has 176 bytes, so this leaves room for any spacing.
const max_board_bytes = 64 * 1024

fn read_board(file: cli.FileOrDash) -> Board {
  bytes = io.reader_or_stdin(file.path()).read_all(max_board_bytes) catch e {
    fail Failure.bad_input("{e}")
  }

  board = drawing.read(bytes.utf8_lossy()) catch e { fail Failure.bad_input("{e}") }
  if board.groups() != 0 {
    fail Failure.bad_input("the board has a group that would clear")
  }

  if not board.is_at_rest() {
    fail Failure.bad_input("the board has a gem that would fall")
  }

  board
}

fn print(text: Str) {
  io.with_stdout(add => add(text)) catch e {
    fail Failure.write_failed("the output is incomplete: {e}")
  }
}

fn read_script(text: Str) -> Script {
  script.read(text) catch e { fail Failure.bad_input("--script: {e}") }
}

fn read_swap(text: Str) -> Swap {
  swaps.read(text) catch e { fail Failure.bad_input("--swap: {e.message}") }
}

fn read_request(options: Compose) -> Request {
  written = if options.script is some(text) { some(read_script(text)) } else { none }
  finish = if options.finish is some(file) { read_board(file) } else { Board {} }
  goal = outlines.goal_for(written, options.clears, options.flips, finish) catch e {
    fail Failure.bad_input(e.message)
  }

  Request {
    goal,
    script: written,
    needs_one_answer: options.unique,
    beam_width: options.beam,
    tries: options.tries,
  }
}

fn check_swap(pair: Swap, request: Request) {
  if pair.early_refusal(request) is some(refusal) { fail Failure.bad_input("--swap: {refusal}") }
}

fn swap_puzzle(pair: Swap, puzzle: Puzzle, request: Request, number: Int) -> Puzzle {
  pair.of_puzzle(puzzle, request, number) catch e { fail Failure.bad_input("--swap: {e}") }
}

// The seed is given at once, since a run that's cut short never gets to its summary.
fn pick_seed() -> u64 {
  seed = u64(Random.below(1_000_000_000))
  io.print_error("Composing with --seed {seed}.")
  seed
}

// Composes up to `count` puzzles, and passes on each one's text. Returns how many were found.
fn write_puzzles<E>(
  edit composer: Composer,
  count: Count,
  pair: Swap?,
  ink: Ink,
  write: fn(Str) fails E,
) -> Int {
  var found = 0
  while found < count and composer.next_puzzle(count - found) is some(puzzle) {
    gap = if found == 0 { "" } else { "\n" }
    found += 1
    shown = if pair is some(it) { swap_puzzle(it, puzzle, composer.request, found) } else { puzzle }
    write(gap + report.describe("Puzzle {found}", shown, ink))
  }

  found
}

// Each puzzle is printed as soon as it's found. But a run that's refused prints none, so they're
// all held back if a later one could refuse the swap. Returns how many were found.
fn print_puzzles(edit composer: Composer, count: Count, pair: Swap?, ink: Ink) -> Int {
  if pair is some(it) and it.may_be_refused_midway(composer.request) {
    var held = ""
    found = write_puzzles(edit composer, count, pair, ink, text => held.add(text))
    print(held)
    found
  } else {
    write_puzzles(edit composer, count, pair, ink, print)
  }
}

// Says what might help when too few puzzles were found.
fn advice(request: Request) -> Text {
  goal = request.goal
  var text = "a larger --beam or --tries may find more"
  if request.script is none and goal.flips is some(flips) and 2 * flips > goal.clears {
    text.add(", but so many flips are hard to find: try fewer --flips, or place them with --script")
  }

  text
}

fn compose(options: Compose, ink: Ink) {
  // No puzzle is shown that isn't what the command line asked for.
  claim before report.describe(_, shown, _) {
    (if options.clears is some(clears) { shown.cascade.clears == clears })
      and (if options.clears is none and options.script is none { shown.cascade.clears == 12 })
      and (if options.flips is some(flips) { shown.cascade.flips == flips })
      and (if options.unique { shown.has_one_answer() })
  }

  claim before report.describe(_, shown, _) {
    left = shown.cascade.finish
    if options.finish is none {
      left.is_empty()
    } else {
      any read_board(_) returned finish {
        left == finish or (left.is_empty() and finish.is_empty())
      }
    }
  }

  claim before report.describe(_, shown, _) {
    if options.script is some(given) {
      any script.read(text) returned steps { text == given and steps.describes(shown) }
    }
  }

  // What's shown is the puzzle that was just composed, changed only by a swap that was asked for.
  claim before report.describe(_, shown, _) {
    last Composer.next_puzzle(_, _) returned some(composed)
      and if options.swap is some(given) {
        any swaps.read(text) returned colors { text == given and colors.recolors(composed, shown) }
      } else {
        shown == composed
      }
  }

  pair = if options.swap is some(text) { some(read_swap(text)) } else { none }
  request = read_request(options)
  if pair is some(it) { check_swap(it, request) }

  seed = options.seed else pick_seed()
  var composer = Composer.new(request, seed)
  found = print_puzzles(edit composer, options.count, pair, ink)
  io.print_error("Checked {composer.candidates.with_commas()} candidates with --seed {seed}.")
  if found < options.count {
    fail Failure.not_found("found {found} of {options.count} puzzles; {advice(request)}")
  }
}

fn solve(file: cli.FileOrDash, ink: Ink) {
  puzzle = Puzzle.longest(read_board(file)) else fail Failure.not_found("no drop clears anything")
  print(report.describe("Longest cascade", puzzle, ink))
}

fn choose_ink(color: When) -> Ink {
  match color {
    :auto => if terminal.palette(:output) is :plain | :no_color { :plain } else { :colored }
    :always => :colored
    :off => :plain
  }
}

fn run() {
  claim (fails Failure.write_failed(_)) == (io.with_stdout failed)

  options = cli.read<Options>("cascade", reject_repeats: true, prints_help: false) catch e {
    if e.reason is not :help { fail Failure.bad_options(e) }
    return print(e.help.map(line => "{line}\n").join(""))
  }

  ink = choose_ink(options.color)
  match options.command {
    :compose(settings) => compose(settings, ink)
    :solve(file) => solve(file, ink)
  }
}

fn report_error(exit_code: u8, message: Str) -> u8 {
  io.report(exit_code, "cascade: {system.unquoted_line(message)}")
}

fn report_failure(failure: Failure) -> u8 {
  match failure {
    :not_found(message) => report_error(1, message)
    :bad_options(error) => cli.report(error)
    :bad_input(message) => report_error(2, message)
    :write_failed(message) => report_error(3, message)
  }
}

fn main() -> u8 {
  claim (result == 3) == (io.with_stdout failed)

  run() catch failure { return report_failure(failure) }
  0
}
