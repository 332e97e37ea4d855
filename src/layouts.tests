import ./plain
import ./script

test "a sample has every layout that fits, or says that it may not" (seed: u32, most: u16) {
  (step, occupied) = (script.step_of("R+Y5"), plain.resting_grid(seed).board().occupied())
  var expected = Set<(Int, Int, u64)>(), rng = random.new(seed)
  for first, four in footprints.of_size(4) {
    for second, five in footprints.of_size(5) {
      heights = columns.heights(occupied) + four.lifts + five.lifts
      if heights.le_bytes().all(it => it <= 8) { expected.add((first, second, heights)) }
    }
  }

  var sampler = Sampler.new(step, occupied, edit rng), drawn = List<Layout>()
  for batch in [most / 3, most - most / 3] {
    sampler.draw(step, batch, layout => drawn.push(layout))
  }

  var found = Set<(Int, Int, u64)>()
  for layout in drawn {
    expect columns.is_packed(layout.occupied)
    expect found.add((layout.choices[0], layout.choices[1], columns.heights(layout.occupied)))
  }

  expect expected.has_all(found) and sampler.tried <= most
  expect if sampler.is_done() { found == expected } else { sampler.tried == most }
}

test "groups that are far apart cost more than their skyline" {
  var rng = random.new(1)
  step = script.step_of("R+Y")
  var sampler = Sampler.new(step, 0, edit rng), all = List<Layout>()
  sampler.draw(step, 10_000, layout => all.push(layout))

  // Two columns of four, at opposite edges or one on the other.
  (occupied, steps) = each((u64(0x0f00_0000_0000_000f), 8 + 7 * 4), (u64(0xff), 8))
  expect all.first_where(it => it.occupied == occupied)?.cost(step) == steps * step_cost
}
