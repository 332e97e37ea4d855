// The command line. Only this module reads or writes anything.
import cli
import io
import system
import ./board { Board }
import ./drawing
import ./puzzle { Puzzle }
import ./report

// Composes chain reactions for a falling-gem puzzle.
data Options { command: Command }

type Command =
  | solve(board: cli.FileOrDash)  // try every drop on a board, and show the longest cascade

Options is cli.Cli { command as "COMMAND" }

// The ways that a run can fail. Each one holds the message for the user.
type Failure = not_found(Text) | bad_input(Text) | write_failed(Text)

fn read_board(file: cli.FileOrDash) -> Board {
  bytes = io.reader_or_stdin(file.path()).read_all() catch e { fail Failure.bad_input("{e}") }
  board = drawing.read(bytes.utf8_lossy()) catch e { fail Failure.bad_input("{e}") }
  if board.groups() != 0 {
    fail Failure.bad_input("the board has a group that would clear")
  }

  if not board.is_at_rest() {
    fail Failure.bad_input("the board has a gem that would fall")
  }

  board
}

fn print(text: Str) {
  io.with_stdout(add => add(text)) catch e {
    fail Failure.write_failed("the output is incomplete: {e}")
  }
}

fn solve(file: cli.FileOrDash) {
  puzzle = Puzzle.longest(read_board(file)) else fail Failure.not_found("no drop clears anything")
  print(report.describe("Longest cascade", puzzle))
}

fn run(options: Options) {
  match options.command {
    :solve(file) => solve(file)
  }
}

fn report_error(exit_code: u8, message: Str) -> u8 {
  io.report(exit_code, "cascade: {system.unquoted_line(message)}")
}

fn main() -> u8 {
  options = cli.read<Options>("cascade") catch e { return cli.report(e) }
  run(options) catch failure {
    return match failure {
      :not_found(message) => report_error(1, message)
      :bad_input(message) => report_error(2, message)
      :write_failed(message) => report_error(3, message)
    }
  }

  0
}
