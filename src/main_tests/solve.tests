// What solve prints, and how either command reads a board.
import server/scenarios { CommandResult, run_command, start_command, write_file }
import ../main { empty_row, refusal, sample, three, with_tool }
import ../plain_reader

test "solve shows the longest cascade, from a file or standard input" with scenarios {
  with_tool(() => {
    solved = CommandResult { stdout: sample("solved/three.out") }
    expect run_command("solve three") == solved
    expect run_command("solve -", input: three) == solved
  })
}

test "solve follows gravity upward, and lists the drops that tie" with scenarios {
  name = each("upward", "ties")
  with_tool(() => {
    solved = CommandResult { stdout: sample("solved/{name}.out") }
    write_file("board.txt", sample("solved/{name}.txt"))
    expect run_command("solve board.txt") == solved
    expect run_command("solve -", input: sample("solved/{name}.txt")) == solved
  })
}

test "solve says what's wrong with a board" with scenarios {
  with_tool(() => {
    expect run_command("solve x") == refusal(2, "\"x\": no such file or folder")
    expect run_command("solve -", input: empty_row)
      == refusal(2, "a board has 8 rows, and this has 1")
    expect run_command("solve -", input: "{empty_row.repeat(7)}RRRR....")
      == refusal(2, "the board has a group that would clear")
    expect run_command("solve -", input: "R.......\n{empty_row.repeat(7)}")
      == refusal(2, "the board has a gem that would fall")
    expect run_command("solve -", input: "{empty_row.repeat(6)}.......G\nRRR.....\n")
      == refusal(2, "the board has a gem that would fall")
    expect run_command("solve -", input: empty_row.repeat(8))
      == refusal(1, "no drop clears anything")
    expect run_command("solve -", input: "{empty_row.repeat(7)}RR..GG.B\n")
      == refusal(1, "no drop clears anything")
  })
}

test "a board that never ends is refused" with scenarios {
  command = each("solve -", "compose --finish -")
  with_tool(() => {
    process = start_command(command)
    process.type_text("y\n".repeat(100_000))  // Its input stays open.
    expect process.wait_for_exit(1m) == 2 and process.stdout() == ""
  })
}

test "a board can have 64 KiB, and no more" with scenarios {
  padded = three.pad_end(65_536)
  with_tool(() => {
    expect run_command("solve -", input: padded) == run_command("solve three")
    expect run_command("solve -", input: "{padded} ")
      == refusal(2, "\"standard input\": it's too large")
  })
}

test "a damaged board is solved or refused" (position: u8, new_byte: u8?) with scenarios {
  var input = copy three.bytes
  index = Int(position) % input.size
  if new_byte is some(byte) { input[index] = byte } else { input.truncate(index) }
  with_tool(() => {
    result = run_command("solve -", input: input)
    expect result.exit_code <= 2 and result.stdout.is_empty() == (result.exit_code != 0)
    if result.exit_code == 0 {
      plain_reader.expect_true(result.stdout)
      shown = result.stdout.lines()[3..11].join("")
      expect shown.bytes.filter(it => it != ' ') == input.filter(it => not it.is_space())
    }
  })
}
