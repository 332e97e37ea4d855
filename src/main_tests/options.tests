// Options that are out of range, repeated or given to the wrong command.
import server/scenarios { CommandResult, run_command }
import ../main { refusal, with_tool }

fn spellings(name: Str, short_name: Str, value: Str) -> List<Text> {
  var all: List<Text> = ["{name} {value}", "{name}={value}"]
  if short_name != "" { all += ["{short_name} {value}", "{short_name}{value}"] }
  all
}

fn given_twice(name: Str) -> CommandResult { refusal(2, "{name} was given twice (see --help)") }

test "a number that's out of range is refused" with scenarios {
  option = each("-c 0", "-c 17", "-n 0", "--beam 0", "--tries 0", "--seed -1")
  with_tool(() => {
    result = run_command("compose {option}")
    expect result.exit_code == 2 and result.stdout == ""
  })
}

test "no option takes two values, in any spelling, even if they agree" with scenarios {
  (name, short_name, value, other_value) = each(
    ("--script", "", "R,Y", "R,Y"),
    ("--script", "", "R,Y", "G,B"),
    ("--clears", "-c", "3", "3"),
    ("--flips", "-f", "1", "1"),
    ("--finish", "", "three", "three"),
    ("--swap", "", "RG", "RG"),
    ("--swap", "", "RG", "YB"),
    ("--swap", "", "RR", "YB"),
    ("--count", "-n", "1", "1"),
    ("--seed", "-s", "1", "1"),
    ("--beam", "", "2000", "2000"),
    ("--tries", "", "20", "20"),
    ("--color", "", "auto", "auto"),
  )

  with_tool(
    () => for first in spellings(name, short_name, value) {
      for second in spellings(name, short_name, other_value) {
        expect run_command("compose {first} {second}") == given_twice(name)
      }
    }
  )
}

test "--color is given only once, on either side of either command" with scenarios {
  command = each("compose -c 1", "solve three")
  line = each(
    "--color always --color off {command}",
    "--color always {command} --color off",
    "{command} --color always --color off",
  )

  with_tool(() => { expect run_command(line) == given_twice("--color") })
}

test "solve takes no swap, and only compose's help lists it" with scenarios {
  with_tool(() => {
    result = run_command("solve three --swap RG")
    expect result.exit_code == 2 and result.stdout == "" and result.stderr.contains("--swap")
    expect run_command("compose --help").stdout.contains("--swap PAIR")
    expect not run_command("solve --help").stdout.contains("--swap")
  })
}
