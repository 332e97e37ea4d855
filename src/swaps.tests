import ./plain { Grid }

test "a pair is any two different colors" {
  (first, second) = (each(Gem.all), each(Gem.all))
  text = "{first.name[..1]}{second.name[..1]}".upper_ascii()
  if first == second {
    expect read(text) fails :same_color
  } else {
    expect read(text) == Swap { first, second }
  }
}

test "anything else is no pair" {
  expect read(each("", "R", "RGB", "rg", "Rg", "RX", "XR", "R.", "R,G", "RG ", "é")) fails :bad_pair
}

test "a board's two colors are exchanged, and nothing else changes" (seed: u32, pair: Swap) {
  var grid = plain.random_grid(seed)
  swapped = pair.of_board(grid.board())
  for edit cell in grid.gems {
    if cell == pair.first { cell = pair.second } else if cell == pair.second { cell = pair.first }
  }

  expect Grid.of(swapped) == grid
}
