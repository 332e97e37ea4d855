test "a script is read as its steps, and a group has four gems unless it says" {
  expect read("B8,R+X5+P4,Y6+G7").steps.map(step => step.groups.map(it => (it.gem, it.size)))
    == [[(:blue, 8)], [(:red, 4), (none, 5), (:purple, 4)], [(:yellow, 6), (:green, 7)]]
}

test "a badly formed step is refused with its number" {
  step =
    each("", "r", "Q", "5", "R3", "R9", "R0", "R44", "R04", "RY", "R+", "+R", "R++Y", " R", "é")
  expect read("{step},G") fails :bad_group(1)
  expect read("G,{step},B") fails :bad_group(2)
  expect read("G,B+Y,{step}") fails :bad_group(3)
}

expect read("") fails :empty
expect read("R,R+Y+G+B") fails :too_many_groups(2)
expect read("R+Y,G") fails :several_groups_first

test "a script with one character changed is refused, or is read as it's written" {
  (whole, at) = ("R5,X4+G8", each(0..8))
  for byte in 0..256 {
    text = "{whole[..at]}{Char(u8(byte))}{whole[at + 1..]}"
    steps = (read(text) catch _ { continue }).steps
    spelled = steps.map(step => step.groups.map(it => "{it.gem?.letter else 'X'}{it.size}"))
    expect spelled.map(groups => groups.join("+")).join(",") == text
  }
}
