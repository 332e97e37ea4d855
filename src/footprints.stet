// Every shape that a script's group can have, by how many gems it puts in each column. Large shapes
// can reach around other gems, so a column's cells needn't touch each other.
import ./columns { Cells, ceiling, floor }
import ./script { GroupSize, largest_group }

pub data Footprint {
  lifts: u64,           // How many gems go in each column, in that column's byte.
  shapes: List<Cells>,  // Each is in those columns, and touches the floor.
}

const by_size: List<List<Footprint>> = shapes_by_size().map(shapes => footprints_of(shapes))

pub fn of_size(size: GroupSize) -> [Footprint] { by_size[size - 1] }

// Grows the floor's cells a neighbor at a time.
fn shapes_by_size() -> List<List<Cells>> {
  var sizes: List<List<Cells>> = [[]]
  columns.each_cell(floor, cell => sizes[0].push(cell))
  for size in 1..largest_group {
    var grown = Set<Cells>()
    for shape in sizes[size - 1] {
      columns.each_cell(columns.around(shape) & ~shape, cell => { grown.add(shape | cell) })
    }

    sizes.push(grown.keys())
  }

  sizes
}

fn footprints_of(shapes: [Cells]) -> List<Footprint> {
  shapes
    .group_by(shape => columns.heights(shape))
    .map((lifts, alike) => Footprint { lifts, shapes: alike })
}

// Visits each shape at each level where it lies within some cells, none of which is floating.
pub inline fn Footprint.each_place(self, within: Cells, visit: fn(Cells)) {
  for shape in @shapes {
    var cells = shape
    while cells & ~within == 0 {
      visit(cells)
      if cells & ceiling != 0 { break }
      cells = columns.raise(cells, 1)
    }
  }
}
