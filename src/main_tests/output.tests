// Color, and output that nobody reads.
import server/scenarios { run_command, start_command }
import ../main { sample, with_tool }

test "color adds escapes, and changes nothing else" with scenarios {
  with_tool(() => {
    colored = run_command("solve three --color always").stdout
    expect colored.contains("\u{1b}[1;31mR\u{1b}[0m") and colored.contains("\u{1b}[7;35m*\u{1b}[0m")

    pieces = colored.split(0x1b).list()
    stripped = "{pieces[0]}{pieces[1..].filter_map(piece => piece.cut('m').1).join("")}"
    expect stripped == sample("solved/three.out")
    expect run_command("solve three --color off").stdout == stripped
  })
}

test "a terminal gets color, unless it's turned off" with scenarios {
  (command, color) = each(
    ("solve three", "always"),
    ("solve three --color off", "off"),
    ("NO_COLOR=1 solve three", "off"),
    ("TERM=dumb solve three", "off"),
  )

  with_tool(() => {
    expect run_command(command, has_terminal: true).stdout.lines()
      == run_command("solve three --color {color}").stdout.lines()
  })
}

test "a reader that goes away ends the tool with 141, and compose has still given its seed"
    with scenarios {
  command = each("solve three", "--help", "compose -c 3 -n 2 --beam 5")
  with_tool(() => {
    process = start_command(command)
    process.close_output()
    expect process.wait_for_exit(1m) == 141
    expect process.stderr().contains("--seed ") == command.starts_with("compose")
  })
}
