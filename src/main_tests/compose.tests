// What compose prints, and the goals that it refuses, with no script or swap.
import server/scenarios { CommandResult, run_command }
import ../goals { Clears }
import ../main { empty_row, refusal, reports_in, sample, three, with_tool }
import ../plain_reader

test "compose prints puzzles, and solve agrees about the board that's printed" with scenarios {
  with_tool(() => {
    composed = run_command("compose --clears 6 --count 2 --unique --beam 10 --seed 1")
    expect composed.exit_code == 0 and composed.stderr.ends_with("candidates with --seed 1.\n")
    expect composed.stdout.starts_with("Puzzle 1: 6 clears, ")
    expect composed.stdout.count(", one answer\n") == 2

    [first, second] = reports_in(composed.stdout) else panic("there are two")
    expect first.ends_with("\n\n") and second.starts_with("2: ")
    solved = run_command("solve -", input: second.lines()[2..13].join("\n"))
    expect solved == CommandResult { stdout: "Longest cascade{second.trim_prefix("2")}" }
  })
}

test "all that compose prints is true, and is what was asked for" (
  clears: Clears,
  seed: u64,
  is_unique: Bool,
) with scenarios {
  with_tool(() => {
    options = "-c {clears} -n 2 --beam 30 -s {seed}{if is_unique { " --unique" } else { "" }}"
    result = run_command("compose {options}")
    reports = reports_in(result.stdout)
    expect result.exit_code == if reports.size == 2 { 0 } else { 1 }
    for text in reports {
      plain_reader.expect_true(text)
      expect text.contains(": {clears} clear")
      expect text.contains(", one answer\n") or not is_unique
    }
  })
}

test "the seed that's reported repeats the run" with scenarios {
  with_tool(() => {
    first = run_command("compose -c 3 --beam 5")
    seed = first.stderr.words().last() else panic("there's a summary")
    again = run_command("compose -c 3 --beam 5 --seed {seed.trim_suffix(".")}")
    expect first
      == CommandResult { ..again, stderr: "Composing with --seed {seed}\n{again.stderr}" }
  })
}

test "compose takes a number of flips and a finish" with scenarios {
  with_tool(() => {
    result = run_command("compose -c 3 --flips 1 --finish three --beam 10 --seed 1")
    expect result.exit_code == 0 and result.stdout.starts_with("Puzzle 1: 3 clears, 1 flip, ")
    expect result.stdout.lines().last_items(10)[..8] == three.lines()
  })
}

test "a finish may rest on the ceiling, where it takes up as much room" with scenarios {
  finish = sample("composed/upward.txt")
  with_tool(() => {
    result = run_command("compose --clears 5 --flips 1 --finish - --unique --seed 3", input: finish)
    expect result.exit_code == 0 and result.stdout == sample("composed/upward.out")
    expect run_command("compose --clears 15 --finish - --seed 1", input: finish)
      == refusal(2, "the finish leaves room for 14 clears")
  })
}

test "a goal that can't be met is refused" with scenarios {
  with_tool(() => {
    expect run_command("compose -c 13 --finish three")
      == refusal(2, "the finish leaves room for 12 clears")
    expect run_command("compose -c 3 -f 3")
      == refusal(2, "--flips can be at most 2 with --clears 3")
    expect run_command("compose -c 3 -f 4 --finish three")
      == refusal(2, "--flips can be at most 3 with --clears 3")
    expect run_command("compose --finish -", input: "{empty_row.repeat(7)}RRRR....")
      == refusal(2, "the board has a group that would clear")
  })
}
