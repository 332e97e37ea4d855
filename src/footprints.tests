import ./plain_search

// These are the published numbers of fixed polyominoes.
test "no shape is missing or repeated" {
  (size, count) = each((4, 19), (5, 63), (6, 216), (7, 760), (8, 2725))
  shapes = of_size(size).flat_map(footprint => footprint.shapes)
  expect Set.of(shapes).size == shapes.size and shapes.all(shape => shape.count_ones() == size)
  expect shapes.count(shape => shape & 0xff != 0) == count
}

test "a group of four has the plain search's places, under any skyline" (cells: Cells) {
  within = columns.at_or_below(cells)
  var places = List<Cells>()
  for footprint in of_size(4) {
    footprint.each_place(within, place => {
      expect columns.heights(place) == footprint.lifts
      places.push(place)
    })
  }

  expect places.sorted()
    == plain_search.placements.map(it => it.cells).filter(it => it & ~within == 0).sorted()
}
