// These tests run the real main on a simulated machine.
import server/scenarios { CommandResult, run_command, start_command }
import ./board { Gem }
import ./plain_reader

const three: Str = embed "../boards/three.txt"
const empty_row = "........\n"

// The machine has one file, which is the board named three.
fn with_tool(scene: fn()) {
  scenarios.run(main, autostart: false, files: [("three", three)], scene)
}

const samples = embed "../test/samples/"

// Returns a board or an expected output, by its path in test/samples/.
fn sample(path: Str) -> Text {
  (_, contents) = samples.first_where(((name, _)) => name == path) else panic("it's embedded")
  contents.utf8_lossy()
}

// Cuts what compose printed into a report for each puzzle, which begins with its number.
fn reports_in(printed: Str) -> List<Str> { copy printed.split_text("Puzzle ").list()[1..] }

fn refusal(exit_code: Int, message: Str) -> CommandResult {
  CommandResult { exit_code, stderr: "cascade: {message}\n" }
}

test "compose prints puzzles, and solve agrees about the board that's printed" with scenarios {
  with_tool(() => {
    composed = run_command("compose --clears 6 --count 2 --unique --beam 10 --seed 1")
    expect composed.exit_code == 0 and composed.stderr.ends_with("candidates with --seed 1.\n")
    expect composed.stdout.starts_with("Puzzle 1: 6 clears, ")
    expect composed.stdout.count(", one answer\n") == 2

    [first, second] = reports_in(composed.stdout) else panic("there are two")
    expect first.ends_with("\n\n") and second.starts_with("2: ")
    solved = run_command("solve -", input: second.lines()[2..13].join("\n"))
    expect solved == CommandResult { stdout: "Longest cascade{second.trim_prefix("2")}" }
  })
}

test "all that compose prints is true, and is what was asked for" (
  clears: Clears,
  seed: u64,
  is_unique: Bool,
) with scenarios {
  with_tool(() => {
    options = "-c {clears} -n 2 --beam 30 -s {seed}{if is_unique { " --unique" } else { "" }}"
    result = run_command("compose {options}")
    reports = reports_in(result.stdout)
    expect result.exit_code == if reports.size == 2 { 0 } else { 1 }
    for text in reports {
      plain_reader.expect_true(text)
      expect text.contains(": {clears} clear")
      expect text.contains(", one answer\n") or not is_unique
    }
  })
}

test "the seed that's reported repeats the run" with scenarios {
  with_tool(() => {
    first = run_command("compose -c 3 --beam 5")
    seed = first.stderr.words().last() else panic("there's a summary")
    again = run_command("compose -c 3 --beam 5 --seed {seed.trim_suffix(".")}")
    expect first
      == CommandResult { ..again, stderr: "Composing with --seed {seed}\n{again.stderr}" }
  })
}

test "a run whose reader goes away has still given its seed" with scenarios {
  with_tool(() => {
    process = start_command("compose -c 3 -n 2 --beam 5")
    process.close_output()
    expect process.wait_for_exit(1m) == 141
    expect process.stderr().contains("--seed ")
  })
}

// There aren't a thousand ways to lay out three gems.
test "compose prints what it found, and says so when that's too few" with scenarios {
  with_tool(() => {
    result = run_command("compose -c 1 -n 1000 --beam 1 --tries 1 --seed 1")
    printed = result.stdout.count("Trigger")
    expect result.exit_code == 1 and printed > 0
    expect result.stderr.contains("cascade: found {printed} of 1000 puzzles")
  })
}

const usual_advice = "a larger --beam or --tries may find more"
const flip_advice = "so many flips are hard to find: try fewer --flips, or place them with --script"

test "a run with too many flips says what would help" with scenarios {
  with_tool(() => {
    result = run_command("compose --seed 1 --clears 9 --flips 6")
    expect result.exit_code == 1 and result.stdout == ""
    expect result.stderr.ends_with(": found 0 of 1 puzzles; {usual_advice}, but {flip_advice}\n")

    expect run_command("compose --seed 1 --clears 9 --flips 5").exit_code == 0
    expect run_command("compose --seed 1 --script P,P,P,X,P,X,P,P,X --flips 6").exit_code == 0
  })
}

// Asks for more puzzles than so narrow a search can find, and reads its advice.
fn blames_flips(options: Str) -> Bool {
  result = run_command("compose {options} -n 1000 --unique --beam 1 --tries 1 --seed 1")
  advice = result.stderr.trim_end().cut_text(" of 1000 puzzles; ").1
  expect result.exit_code == 1
  if advice == usual_advice { return false }
  expect advice == "{usual_advice}, but {flip_advice}"
  true
}

test "flips are blamed just when there's no script, and over half of the clears flip"
    with scenarios {
  (option, clears) = (each("-c", "--script"), each(1..=16))
  with_tool(
    () => for flips in 0..clears {
      value = if option == "-c" { "{clears}" } else { "X{",X".repeat(clears - 1)}" }
      expect blames_flips("{option} {value} -f {flips}")
        == (option == "-c" and flips > clears - flips)
    }
  )
}

test "the advice on flips allows for the defaults, and for a finish" with scenarios {
  with_tool(() => {
    expect blames_flips("-f 7") and not blames_flips("-f 6") and not blames_flips("-c 16")
    expect blames_flips("-c 1 -f 1 --finish three")
  })
}

test "compose takes a number of flips and a finish" with scenarios {
  with_tool(() => {
    result = run_command("compose -c 3 --flips 1 --finish three --beam 10 --seed 1")
    expect result.exit_code == 0 and result.stdout.starts_with("Puzzle 1: 3 clears, 1 flip, ")
    expect result.stdout.lines().last_items(10)[..8] == three.lines()
  })
}

test "a goal that can't be met is refused" with scenarios {
  with_tool(() => {
    expect run_command("compose -c 13 --finish three")
      == refusal(2, "the finish leaves room for 12 clears")
    expect run_command("compose -c 3 -f 3")
      == refusal(2, "--flips can be at most 2 with --clears 3")
    expect run_command("compose -c 3 -f 4 --finish three")
      == refusal(2, "--flips can be at most 3 with --clears 3")
    expect run_command("compose --finish -", input: "{empty_row.repeat(7)}RRRR....")
      == refusal(2, "the board has a group that would clear")
  })
}

test "a number that's out of range is refused" with scenarios {
  option = each("-c 0", "-c 17", "-n 0", "--beam 0", "--tries 0", "--seed -1")
  with_tool(() => {
    result = run_command("compose {option}")
    expect result.exit_code == 2 and result.stdout == ""
  })
}

fn given_twice(name: Str) -> CommandResult { refusal(2, "{name} was given twice (see --help)") }

test "a second swap or script is refused" with scenarios {
  (name, first, second) =
    each(("--swap", "RG", "YB"), ("--swap", "RR", "YB"), ("--script", "R,Y", "G,B"))
  with_tool(() => {
    expect run_command("compose --seed 1 {name} {first} {name} {second}") == given_twice(name)
  })
}

test "no option takes two values, in any spelling, even if they agree" with scenarios {
  (name, short_name, value) = each(
    ("--script", "", "R,Y"),
    ("--clears", "-c", "3"),
    ("--flips", "-f", "1"),
    ("--finish", "", "three"),
    ("--swap", "", "RG"),
    ("--count", "-n", "1"),
    ("--seed", "-s", "1"),
    ("--beam", "", "2000"),
    ("--tries", "", "20"),
    ("--color", "", "auto"),
  )

  var spellings: List<Text> = ["{name} {value}", "{name}={value}"]
  if short_name != "" { spellings += ["{short_name} {value}", "{short_name}{value}"] }
  with_tool(
    () => for first in spellings {
      for second in spellings {
        expect run_command("compose {first} {second}") == given_twice(name)
      }
    }
  )
}

test "--color is given only once, on either side of either command" with scenarios {
  command = each("compose -c 1", "solve three")
  line = each(
    "--color always --color off {command}",
    "--color always {command} --color off",
    "{command} --color always --color off",
  )

  with_tool(() => { expect run_command(line) == given_twice("--color") })
}

test "solve shows the longest cascade, from a file or standard input" with scenarios {
  with_tool(() => {
    solved = CommandResult { stdout: sample("solved/three.out") }
    expect run_command("solve three") == solved
    expect run_command("solve -", input: three) == solved
  })
}

test "color adds escapes, and changes nothing else" with scenarios {
  with_tool(() => {
    colored = run_command("solve three --color always").stdout
    expect colored.contains("\u{1b}[1;31mR\u{1b}[0m") and colored.contains("\u{1b}[7;35m*\u{1b}[0m")

    pieces = colored.split(0x1b).list()
    stripped = "{pieces[0]}{pieces[1..].filter_map(piece => piece.cut('m').1).join("")}"
    expect stripped == sample("solved/three.out")
    expect run_command("solve three --color off").stdout == stripped
  })
}

test "a terminal gets color, unless it's turned off" with scenarios {
  (command, color) = each(
    ("solve three", "always"),
    ("solve three --color off", "off"),
    ("NO_COLOR=1 solve three", "off"),
    ("TERM=dumb solve three", "off"),
  )

  with_tool(() => {
    expect run_command(command, has_terminal: true).stdout.lines()
      == run_command("solve three --color {color}").stdout.lines()
  })
}

test "solve says what's wrong with a board" with scenarios {
  with_tool(() => {
    expect run_command("solve x") == refusal(2, "\"x\": no such file or folder")
    expect run_command("solve -", input: empty_row)
      == refusal(2, "a board has 8 rows, and this has 1")
    expect run_command("solve -", input: "{empty_row.repeat(7)}RRRR....")
      == refusal(2, "the board has a group that would clear")
    expect run_command("solve -", input: "R.......\n{empty_row.repeat(7)}")
      == refusal(2, "the board has a gem that would fall")
    expect run_command("solve -", input: empty_row.repeat(8))
      == refusal(1, "no drop clears anything")
  })
}

test "a board that never ends is refused" with scenarios {
  command = each("solve -", "compose --finish -")
  with_tool(() => {
    process = start_command(command)
    process.type_text("y\n".repeat(100_000))  // Its input stays open.
    expect process.wait_for_exit(1m) == 2 and process.stdout() == ""
  })
}

test "a board can have 64 KiB, and no more" with scenarios {
  padded = three.pad_end(65_536)
  with_tool(() => {
    expect run_command("solve -", input: padded) == run_command("solve three")
    expect run_command("solve -", input: "{padded} ")
      == refusal(2, "\"standard input\": it's too large")
  })
}

test "a damaged board is solved or refused" (position: u8, new_byte: u8?) with scenarios {
  var input = copy three.bytes
  index = Int(position) % input.size
  if new_byte is some(byte) { input[index] = byte } else { input.truncate(index) }
  with_tool(() => {
    result = run_command("solve -", input: input)
    expect result.exit_code <= 2 and result.stdout.is_empty() == (result.exit_code != 0)
    if result.exit_code == 0 {
      plain_reader.expect_true(result.stdout)
      shown = result.stdout.lines()[3..11].join("")
      expect shown.bytes.filter(it => it != ' ') == input.filter(it => not it.is_space())
    }
  })
}

test "a reader that goes away ends the tool with 141" with scenarios {
  command = each("solve three", "--help")
  with_tool(() => {
    process = start_command(command)
    process.close_output()
    expect process.wait_for_exit(1m) == 141
  })
}

// Each finish leaves room for just one puzzle, so what's printed is exact.
test "a script finds the only puzzle that there is" with scenarios {
  (name, options, exit_code) = each(
    ("six", "B6", 0),
    ("flip", "Y,P5 --clears 2", 0),
    ("double", "X,R+G --flips 1", 0),
    ("too_few", "B6 --count 2", 1),
  )

  with_tool(() => {
    finish = sample("scripted/{name}.txt")
    result = run_command("compose --script {options} --finish - --seed 1", input: finish)
    expect result.exit_code == exit_code and result.stdout == sample("scripted/{name}.out")
    expect result.stderr.contains("found 1 of 2 puzzles") == (exit_code == 1)
  })
}

test "all that's printed of a scripted puzzle is true, and follows the script" with scenarios {
  (text, flips) = each(("X,P,X,X", 1), ("X,P+P,R,X", 1), ("R5,X,G+G,B8", 1), ("X6,Y,X+R,X", 2))
  with_tool(() => {
    result = run_command("compose --script {text} -f {flips} -n 3 --unique --beam 100 -s 1")
    reports = reports_in(result.stdout)
    expect result.exit_code == 0 and reports.size == 3
    for printed in reports {
      plain_reader.expect_true(printed, script: text)
      expect printed.contains(": 4 clears, {flips} flip") and printed.contains(", one answer\n")
    }
  })
}

test "a script that's badly formed or can't be met is refused" with scenarios {
  bad_group = "a group is one of R Y G B P and X, and may end in one digit from 4 to 8"
  (options, message) = each(
    ("''", "--script: the script is empty"),
    ("R,Y9,G", "--script: step 2: {bad_group}"),
    ("R,Y,", "--script: step 3: {bad_group}"),
    ("R,X+X+X+X", "--script: step 2: a step has at most three groups"),
    ("R+Y,G,B", "--script: step 1: the dropped gem can complete only one group"),
    ("R5,Y8,G8,B8,R8,Y8,G8,B8,R", "the script and the finish have 65 gems, and a board holds 64"),
    ("R{",X".repeat(16)}", "the script and the finish have 68 gems, and a board holds 64"),
    (
      "R,Y6,G8,B8,R8,Y8,G8 --finish three",
      "the script and the finish have 66 gems, and a board holds 64",
    ),
    ("P", "--script: step 1: the last step can't have P when the finish is empty"),
    ("R,Y,G+P", "--script: step 3: the last step can't have P when the finish is empty"),
    ("R,Y,G --clears 12", "--clears is 12, but the script has 3 steps"),
    ("X,P+P,R,X --flips 0", "--flips must be at least 1 with this script"),
    ("X,P+P,R,X --flips 3", "--flips can be at most 2 with this script"),
    ("X,P+X,R,X --flips 4 --finish three", "--flips can be at most 3 with this script"),
  )

  with_tool(() => {
    expect run_command("compose --script {options}") == refusal(2, message)
  })
}

test "a showpiece is found at full size, and follows its script" with scenarios {
  set_time_limit(120s)

  text = each("R,Y,G,P,B5,R+Y,P6,G,B8", "G6,P,B5,R+Y+G", "R,Y,G,P,B,R5,Y+G,P,B,R6,Y,G8")
  with_tool(() => {
    result = run_command("compose --script {text} --seed 1")
    expect result.exit_code == 0
    plain_reader.expect_true(result.stdout, script: text)
  })
}

// Seven gems by themselves can't all be in pieces of three or fewer, and be joined by one more.
test "a script that no puzzle follows is searched for, and not found" with scenarios {
  with_tool(() => {
    result = run_command("compose --script R8 --tries 1 --seed 1")
    expect result.exit_code == 1 and result.stdout == "" and result.stderr.contains("found 0 of 1")
  })
}

test "a swap exchanges two colors in all that's printed" with scenarios {
  (name, options) = each(
    ("three", "--clears 3 --flips 0 --seed 8 --swap RG"),
    ("twelve", "--clears 12 --seed 1 --swap BY"),
    ("two_puzzles", "--clears 4 --flips 1 --count 2 --unique --seed 2 --swap GR"),
    ("no_green", "--clears 1 --seed 3 --swap RG"),
    ("caption", "--script X,P,X+X --seed 4 --swap RB"),
    ("answers", "--clears 1 --finish - --seed 10 --swap RB"),
    ("red_and_any", "--seed 8 --script Y,R+X --swap RG"),
  )

  with_tool(() => {
    result = run_command("compose {options}", input: "{empty_row.repeat(7)}YYYGGGYY\n")
    expect result.exit_code == 0 and result.stdout == sample("swapped/{name}.out")
  })
}

fn unswappable_step(steps: Str, pair: Swap) -> Int? {
  written = steps.split(',').list()
  1 + try written.find_where(step => not plain_reader.can_swap_step(step, pair.first, pair.second))
}

test "a swap prints the retyped puzzles if they're all true, and is otherwise refused" (
  pair: Swap,
  seed: u64,
  choice: u8,
) with scenarios {
  scripts: List<Text> = ["X", "X,X,X", "X,P,X+X", "G,R+X", "X,R+Y", "G,R+P,B", "X,X+P,X"]
  steps = scripts[Int(choice) % scripts.size]
  with_tool(() => {
    command = "compose --script {steps} -n 2 --beam 10 -s {seed}"
    usual = run_command(command)
    result = run_command("{command} --swap {pair.first.letter}{pair.second.letter}")
    reports = reports_in(usual.stdout)
    swappable = reports.count(it => plain_reader.can_swap(it, pair.first, pair.second, steps))
    if unswappable_step(steps, pair) is some(number) {
      expect result == step_refusal(number) and swappable == 0
    } else if swappable == reports.size {
      expect result.exit_code == usual.exit_code and result.stderr == usual.stderr
      swapped = reports_in(result.stdout)
      expect swapped.size == reports.size
      for at in 0..reports.size {
        plain_reader.expect_true(swapped[at], script: steps)
        plain_reader.expect_swapped(reports[at], swapped[at], pair.first, pair.second)
      }
    } else {
      expect result.exit_code == 2 and result.stdout == ""
      expect result.stderr.starts_with("cascade: --swap: puzzle ")
    }
  })
}

test "a swapped gem is drawn in its new color" with scenarios {
  with_tool(() => {
    drawn = run_command("compose -c 1 -s 3 --swap RG", has_terminal: true).stdout
    expect ["1;32mG", "7;32m@", "7;32m*"].all(gem => drawn.contains(gem))
    expect not drawn.contains(";31m")
  })
}

test "a swap that can't be made is refused, with the reason" with scenarios {
  bad_pair = "a pair is two of R Y G B and P, in capitals with nothing between them"
  (options, message) = each(
    ("RR", "the two colors must be different"),
    ("''", "{bad_pair}"),
    ("R", "{bad_pair}"),
    ("RGB", "{bad_pair}"),
    ("rg", "{bad_pair}"),
    ("RX", "{bad_pair}"),
    ("RP", "puzzle 1: only purple flips gravity, so the cascade would change"),
    (
      "RP --script G,R+P,B",
      "puzzle 1: only purple flips gravity, so the other answers would change",
    ),
    ("RG -c 2 --finish three", "the colors that are left would no longer match --finish"),
    ("RG --script R,Y", "step 1: the colors that clear would no longer match --script"),
    ("RB --script Y,R+X", "puzzle 1: the colors that clear would no longer match --script"),
  )

  with_tool(() => {
    expect run_command("compose --beam 10 --seed 9 --swap {options}")
      == refusal(2, "--swap: {message}")
  })
}

fn finish_refusal() -> CommandResult {
  refusal(2, "--swap: the colors that are left would no longer match --finish")
}

fn step_refusal(number: Int) -> CommandResult {
  refusal(2, "--swap: step {number}: the colors that clear would no longer match --script")
}

// With no --seed, a run that got as far as a search would have said which one it picked.
test "a swap that the script rules out is refused before the search" with scenarios {
  (options, number) = each(
    ("R8,Y --seed 1", 1),
    ("Y8,R5+X --beam 1 --tries 1 --seed 1", 2),
    ("R,Y,G,P,B5,R+Y,P6,G,B8", 1),
    ("X,R+G,R+X,R+Y,G", 4),
    ("X,R+R+X", 2),
    ("X,R+G+G", 2),
    ("X,R5+G", 2),
  )

  with_tool(() => {
    expect run_command("compose --script {options} --swap RG") == step_refusal(number)
  })
}

test "a swap that the finish rules out is refused before the search" with scenarios {
  finish = "{empty_row.repeat(6)}..Y..Y..\n..RGGR..\n"
  with_tool(() => {
    expect run_command("compose --seed 1 --clears 9 --flips 8 --finish - --swap RB", input: finish)
      == finish_refusal()
  })
}

// Few sizes are drawn, so that a step's groups often share one.
data DrawnGroup { gem: Gem?, has_five: Bool }
type DrawnStep = List<DrawnGroup> where 1 <= it.size <= 3

fn step_text(step: DrawnStep) -> Text {
  step.map(it => "{it.gem?.letter else 'X'}{if it.has_five { "5" } else { "" }}").join("+")
}

test "a swap is searched for just when the finish and every step could survive it" (
  pair: Swap,
  left_over: Gem?,
  opening: Gem?,
  later: [DrawnStep; 2],
) with scenarios {
  steps = "{opening?.letter else 'X'},{step_text(later[0])},{step_text(later[1])}"
  options = "--script {steps} --swap {pair.first.letter}{pair.second.letter}"
  finish = "{empty_row.repeat(7)}{left_over?.letter else '.'}......."
  with_tool(() => {
    result = run_command("compose {options} --finish - --beam 1 --tries 1", input: finish)
    if left_over is none and later[1].any(it => it.gem == :purple) {
      expect result
        == refusal(2, "--script: step 3: the last step can't have P when the finish is empty")
    } else if left_over == pair.first or left_over == pair.second {
      expect result == finish_refusal()
    } else if unswappable_step(steps, pair) is some(number) {
      expect result == step_refusal(number)
    } else {
      expect result.stderr.starts_with("Composing with --seed ")
    }
  })
}

test "any other swap is searched for, even if no puzzle is found" with scenarios {
  with_tool(() => {
    result = run_command("compose --seed 1 --script R8,Y --swap GB")
    expect result.exit_code == 1 and result.stdout == "" and result.stderr.contains("found 0 of 1")
  })
}

test "a swap that's refused for a later puzzle prints none of them" with scenarios {
  options = each("-c 1 --swap RP -s 2", "-c 1 --swap PR -s 2", "--script Y,R+X --swap RG -s 4")
  with_tool(() => {
    two = run_command("compose {options} --beam 10 -n 2")
    expect two.exit_code == 0 and two.stdout.count("Trigger") == 2

    five = run_command("compose {options} --beam 10 -n 5")
    expect five.exit_code == 2 and five.stdout == ""
    expect five.stderr.starts_with("cascade: --swap: puzzle 3: ")
  })
}

test "a swap of two absent colors changes nothing, even if too few are found" with scenarios {
  pair = each("GB", "GP")
  with_tool(() => {
    command = "compose --script R -n 1000 --beam 1 --tries 1 --seed 1"
    usual = run_command(command)
    expect usual.exit_code == 1 and usual.stdout != ""
    expect run_command("{command} --swap {pair}") == usual
  })
}

test "solve takes no swap, and only compose's help lists it" with scenarios {
  with_tool(() => {
    result = run_command("solve three --swap RG")
    expect result.exit_code == 2 and result.stdout == "" and result.stderr.contains("--swap")
    expect run_command("compose --help").stdout.contains("--swap PAIR")
    expect not run_command("solve --help").stdout.contains("--swap")
  })
}
