// What compose says when it finds too few puzzles.
import server/scenarios { run_command }
import ../main { with_tool }

const usual_advice = "a larger --beam or --tries may find more"
const flip_advice = "so many flips are hard to find: try fewer --flips, or place them with --script"

// Asks for more puzzles than so narrow a search can find, and reads its advice.
fn blames_flips(options: Str) -> Bool {
  result = run_command("compose {options} -n 1000 --unique --beam 1 --tries 1 --seed 1")
  advice = result.stderr.trim_end().cut_text(" of 1000 puzzles; ").1
  expect result.exit_code == 1
  if advice == usual_advice { return false }
  expect advice == "{usual_advice}, but {flip_advice}"
  true
}

// There aren't a thousand ways to lay out three gems.
test "compose prints what it found, and says so when that's too few" with scenarios {
  with_tool(() => {
    result = run_command("compose -c 1 -n 1000 --beam 1 --tries 1 --seed 1")
    printed = result.stdout.count("Trigger")
    expect result.exit_code == 1 and printed > 0
    expect result.stderr.contains("cascade: found {printed} of 1000 puzzles")
  })
}

test "a run with too many flips says what would help" with scenarios {
  with_tool(() => {
    result = run_command("compose --seed 1 --clears 9 --flips 6")
    expect result.exit_code == 1 and result.stdout == ""
    expect result.stderr.ends_with(": found 0 of 1 puzzles; {usual_advice}, but {flip_advice}\n")

    expect run_command("compose --seed 1 --clears 9 --flips 5").exit_code == 0
    expect run_command("compose --seed 1 --script P,P,P,X,P,X,P,P,X --flips 6").exit_code == 0
  })
}

test "flips are blamed just when there's no script, and over half of the clears flip"
    with scenarios {
  (option, clears) = (each("-c", "--script"), each(1..=16))
  with_tool(
    () => for flips in 0..clears {
      value = if option == "-c" { "{clears}" } else { "X{",X".repeat(clears - 1)}" }
      expect blames_flips("{option} {value} -f {flips}")
        == (option == "-c" and flips > clears - flips)
    }
  )
}

test "the advice on flips allows for the defaults, and for a finish" with scenarios {
  with_tool(() => {
    expect blames_flips("-f 7") and not blames_flips("-f 6") and not blames_flips("-c 16")
    expect blames_flips("-c 1 -f 1 --finish three")
  })
}
