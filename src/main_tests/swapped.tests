// What compose prints and refuses with --swap.
import server/scenarios { CommandResult, run_command }
import ../board { Gem }
import ../main { empty_row, refusal, reports_in, sample, with_tool }
import ../plain_reader
import ../swaps { Swap }

fn finish_refusal() -> CommandResult {
  refusal(2, "--swap: the colors that are left would no longer match --finish")
}

fn step_refusal(number: Int) -> CommandResult {
  refusal(2, "--swap: step {number}: the colors that clear would no longer match --script")
}

fn unswappable_step(steps: Str, pair: Swap) -> Int? {
  written = steps.split(',').list()
  1 + try written.find_where(step => not plain_reader.can_swap_step(step, pair.first, pair.second))
}

// Few sizes are drawn, so that a step's groups often share one.
data DrawnGroup { gem: Gem?, has_five: Bool }
type DrawnStep = List<DrawnGroup> where 1 <= it.size <= 3

fn step_text(step: DrawnStep) -> Text {
  step.map(it => "{it.gem?.letter else 'X'}{if it.has_five { "5" } else { "" }}").join("+")
}

test "a swap exchanges two colors in all that's printed" with scenarios {
  (name, options) = each(
    ("three", "--clears 3 --flips 0 --seed 8 --swap RG"),
    ("twelve", "--clears 12 --seed 1 --swap BY"),
    ("two_puzzles", "--clears 4 --flips 1 --count 2 --unique --seed 2 --swap GR"),
    ("no_green", "--clears 1 --seed 3 --swap RG"),
    ("caption", "--script X,P,X+X --seed 4 --swap RB"),
    ("answers", "--clears 1 --finish - --seed 10 --swap RB"),
    ("red_and_any", "--seed 8 --script Y,R+X --swap RG"),
  )

  with_tool(() => {
    result = run_command("compose {options}", input: "{empty_row.repeat(7)}YYYGGGYY\n")
    expect result.exit_code == 0 and result.stdout == sample("swapped/{name}.out")
  })
}

test "a swap prints the retyped puzzles if they're all true, and is otherwise refused" (
  pair: Swap,
  seed: u64,
  choice: u8,
) with scenarios {
  scripts: List<Text> = ["X", "X,X,X", "X,P,X+X", "G,R+X", "X,R+Y", "G,R+P,B", "X,X+P,X"]
  steps = scripts[Int(choice) % scripts.size]
  with_tool(() => {
    command = "compose --script {steps} -n 2 --beam 10 -s {seed}"
    usual = run_command(command)
    result = run_command("{command} --swap {pair.first.letter}{pair.second.letter}")
    reports = reports_in(usual.stdout)
    swappable = reports.count(it => plain_reader.can_swap(it, pair.first, pair.second, steps))
    if unswappable_step(steps, pair) is some(number) {
      expect result == step_refusal(number) and swappable == 0
    } else if swappable == reports.size {
      expect result.exit_code == usual.exit_code and result.stderr == usual.stderr
      swapped = reports_in(result.stdout)
      expect swapped.size == reports.size
      for at in 0..reports.size {
        plain_reader.expect_true(swapped[at], script: steps)
        plain_reader.expect_swapped(reports[at], swapped[at], pair.first, pair.second)
      }
    } else {
      expect result.exit_code == 2 and result.stdout == ""
      expect result.stderr.starts_with("cascade: --swap: puzzle ")
    }
  })
}

test "a swapped gem is drawn in its new color" with scenarios {
  with_tool(() => {
    drawn = run_command("compose -c 1 -s 3 --swap RG", has_terminal: true).stdout
    expect ["1;32mG", "7;32m@", "7;32m*"].all(gem => drawn.contains(gem))
    expect not drawn.contains(";31m")
  })
}

test "a swap that can't be made is refused, with the reason" with scenarios {
  bad_pair = "a pair is two of R Y G B and P, in capitals with nothing between them"
  (options, message) = each(
    ("RR", "the two colors must be different"),
    ("''", "{bad_pair}"),
    ("R", "{bad_pair}"),
    ("RGB", "{bad_pair}"),
    ("rg", "{bad_pair}"),
    ("RX", "{bad_pair}"),
    ("RP", "puzzle 1: only purple flips gravity, so the cascade would change"),
    (
      "RP --script G,R+P,B",
      "puzzle 1: only purple flips gravity, so the other answers would change",
    ),
    ("RG -c 2 --finish three", "the colors that are left would no longer match --finish"),
    ("RG --script R,Y", "step 1: the colors that clear would no longer match --script"),
    ("RB --script Y,R+X", "puzzle 1: the colors that clear would no longer match --script"),
  )

  with_tool(() => {
    expect run_command("compose --beam 10 --seed 9 --swap {options}")
      == refusal(2, "--swap: {message}")
  })
}

// With no --seed, a run that got as far as a search would have said which one it picked.
test "a swap that the script rules out is refused before the search" with scenarios {
  (options, number) = each(
    ("R8,Y --seed 1", 1),
    ("Y8,R5+X --beam 1 --tries 1 --seed 1", 2),
    ("R,Y,G,P,B5,R+Y,P6,G,B8", 1),
    ("X,R+G,R+X,R+Y,G", 4),
    ("X,R+R+X", 2),
    ("X,R+G+G", 2),
    ("X,R5+G", 2),
  )

  with_tool(() => {
    expect run_command("compose --script {options} --swap RG") == step_refusal(number)
  })
}

test "a swap that the finish rules out is refused before the search" with scenarios {
  finish = "{empty_row.repeat(6)}..Y..Y..\n..RGGR..\n"
  with_tool(() => {
    expect run_command("compose --seed 1 --clears 9 --flips 8 --finish - --swap RB", input: finish)
      == finish_refusal()
  })
}

test "a swap is searched for just when the finish and every step could survive it" (
  pair: Swap,
  left_over: Gem?,
  opening: Gem?,
  later: [DrawnStep; 2],
) with scenarios {
  steps = "{opening?.letter else 'X'},{step_text(later[0])},{step_text(later[1])}"
  options = "--script {steps} --swap {pair.first.letter}{pair.second.letter}"
  finish = "{empty_row.repeat(7)}{left_over?.letter else '.'}......."
  with_tool(() => {
    result = run_command("compose {options} --finish - --beam 1 --tries 1", input: finish)
    if left_over is none and later[1].any(it => it.gem == :purple) {
      expect result
        == refusal(2, "--script: step 3: the last step can't have P when the finish is empty")
    } else if left_over == pair.first or left_over == pair.second {
      expect result == finish_refusal()
    } else if unswappable_step(steps, pair) is some(number) {
      expect result == step_refusal(number)
    } else {
      expect result.stderr.starts_with("Composing with --seed ")
    }
  })
}

test "any other swap is searched for, even if no puzzle is found" with scenarios {
  with_tool(() => {
    result = run_command("compose --seed 1 --script R8,Y --swap GB")
    expect result.exit_code == 1 and result.stdout == "" and result.stderr.contains("found 0 of 1")
  })
}

test "a swap that's refused for a later puzzle prints none of them" with scenarios {
  options = each("-c 1 --swap RP -s 2", "-c 1 --swap PR -s 2", "--script Y,R+X --swap RG -s 4")
  with_tool(() => {
    two = run_command("compose {options} --beam 10 -n 2")
    expect two.exit_code == 0 and two.stdout.count("Trigger") == 2

    five = run_command("compose {options} --beam 10 -n 5")
    expect five.exit_code == 2 and five.stdout == ""
    expect five.stderr.starts_with("cascade: --swap: puzzle 3: ")
  })
}

test "a swap of two absent colors changes nothing, even if too few are found" with scenarios {
  pair = each("GB", "GP")
  with_tool(() => {
    command = "compose --script R -n 1000 --beam 1 --tries 1 --seed 1"
    usual = run_command(command)
    expect usual.exit_code == 1 and usual.stdout != ""
    expect run_command("{command} --swap {pair}") == usual
  })
}
