// What compose prints and refuses with --script.
import server/scenarios { run_command }
import ../main { refusal, reports_in, sample, with_tool }
import ../plain_reader

// Each finish leaves room for just one puzzle, so what's printed is exact.
test "a script finds the only puzzle that there is" with scenarios {
  (name, options, exit_code) = each(
    ("six", "B6", 0),
    ("flip", "Y,P5 --clears 2", 0),
    ("double", "X,R+G --flips 1", 0),
    ("too_few", "B6 --count 2", 1),
  )

  with_tool(() => {
    finish = sample("scripted/{name}.txt")
    result = run_command("compose --script {options} --finish - --seed 1", input: finish)
    expect result.exit_code == exit_code and result.stdout == sample("scripted/{name}.out")
    expect result.stderr.contains("found 1 of 2 puzzles") == (exit_code == 1)
  })
}

test "a script and a seed keep giving the same puzzles" with scenarios {
  set_time_limit(120s)

  (name, options) = each(
    ("showpiece", "R,Y,G,P,B5,R+Y,P6,G,B8 --seed 1"),
    ("two_puzzles", "X5,X,G,X+X,X,B6 --flips 2 --count 2 --unique --seed 2"),
  )

  with_tool(() => {
    result = run_command("compose --script {options}")
    expect result.exit_code == 0 and result.stdout == sample("scripted/{name}.out")
  })
}

test "all that's printed of a scripted puzzle is true, and follows the script" with scenarios {
  (text, flips) = each(("X,P,X,X", 1), ("X,P+P,R,X", 1), ("R5,X,G+G,B8", 1), ("X6,Y,X+R,X", 2))
  with_tool(() => {
    result = run_command("compose --script {text} -f {flips} -n 3 --unique --beam 100 -s 1")
    reports = reports_in(result.stdout)
    expect result.exit_code == 0 and reports.size == 3
    for printed in reports {
      plain_reader.expect_true(printed, script: text)
      expect printed.contains(": 4 clears, {flips} flip") and printed.contains(", one answer\n")
    }
  })
}

test "a script that's badly formed or can't be met is refused" with scenarios {
  bad_group = "a group is one of R Y G B P and X, and may end in one digit from 4 to 8"
  (options, message) = each(
    ("''", "--script: the script is empty"),
    ("R,Y9,G", "--script: step 2: {bad_group}"),
    ("R,Y,", "--script: step 3: {bad_group}"),
    ("R,X+X+X+X", "--script: step 2: a step has at most three groups"),
    ("R+Y,G,B", "--script: step 1: the dropped gem can complete only one group"),
    ("R5,Y8,G8,B8,R8,Y8,G8,B8,R", "the script and the finish have 65 gems, and a board holds 64"),
    ("R{",X".repeat(16)}", "the script and the finish have 68 gems, and a board holds 64"),
    (
      "R,Y6,G8,B8,R8,Y8,G8 --finish three",
      "the script and the finish have 66 gems, and a board holds 64",
    ),
    ("P", "--script: step 1: the last step can't have P when the finish is empty"),
    ("R,Y,G+P", "--script: step 3: the last step can't have P when the finish is empty"),
    ("R,Y,G --clears 12", "--clears is 12, but the script has 3 steps"),
    ("X,P+P,R,X --flips 0", "--flips must be at least 1 with this script"),
    ("X,P+P,R,X --flips 3", "--flips can be at most 2 with this script"),
    ("X,P+X,R,X --flips 4 --finish three", "--flips can be at most 3 with this script"),
  )

  with_tool(() => {
    expect run_command("compose --script {options}") == refusal(2, message)
  })
}

test "a showpiece is found at full size, and follows its script" with scenarios {
  set_time_limit(120s)

  text = each("R,Y,G,P,B5,R+Y,P6,G,B8", "G6,P,B5,R+Y+G", "R,Y,G,P,B,R5,Y+G,P,B,R6,Y,G8")
  with_tool(() => {
    result = run_command("compose --script {text} --seed 1")
    expect result.exit_code == 0
    plain_reader.expect_true(result.stdout, script: text)
  })
}

// Seven gems by themselves can't all be in pieces of three or fewer, and be joined by one more.
test "a script that no puzzle follows is searched for, and not found" with scenarios {
  with_tool(() => {
    result = run_command("compose --script R8 --tries 1 --seed 1")
    expect result.exit_code == 1 and result.stdout == "" and result.stderr.contains("found 0 of 1")
  })
}
