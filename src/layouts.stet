// A layout gives each of a step's groups a footprint. That settles the earlier board's skyline, so
// a layout can be priced before any shape is tried, and its groups can rest on each other in any
// way.
import random
import ./columns { Cells, ceiling, floor, side }
import ./costs { step_cost }
import ./footprints { Footprint }
import ./scatter
import ./script { Step, most_groups }

pub data Layout {
  choices: [Size; most_groups],  // Each group's place among the footprints of its size.
  occupied: Cells,               // The cells that have gems, once the groups are in.
}

pub fn Layout.footprint(self, step: Step, group: Int) -> read Footprint {
  footprints.of_size(step.groups[group].size)[@choices[group]]
}

// Goes through a step's layouts in a scattered order, and comes to each one once.
pub type Sampler {
  heights: u64,
  options: List<List<Size>>,  // Each group's footprints that would fit by themselves.
  count: Int,
  number: Int,  // A layout's number has a digit for each group.
  pub readonly tried: Int = 0,
}

// This is for a board that has gems in some cells.
pub fn Sampler.new(step: Step, occupied: Cells, edit rng: random.Rng) -> Sampler {
  heights = columns.heights(occupied)
  options = step.groups.map(wanted => fitting(footprints.of_size(wanted.size), heights))
  var count = 1
  for choices in options { count *= choices.size }
  Sampler { heights, options, count, number: if count == 0 { 0 } else { rng.below(count) } }
}

pub fn Sampler.is_done(self) -> Bool { @tried == @count }

// Tries up to `most` more layouts, and visits those that fit.
pub inline fn Sampler.draw(edit self, step: Step, most: Int, visit: fn(Layout)) {
  stride = scatter.stride(@count)
  for _ in 0..min(most, @count - @tried) {
    @tried += 1
    @number = (@number + stride) % @count
    var choices: [Size; most_groups] = [0; most_groups], raised = @heights, digits = @number
    for group, wanted in step.groups {
      choices[group] = @options[group][digits % @options[group].size]
      raised += footprints.of_size(wanted.size)[choices[group]].lifts
      digits /= @options[group].size
    }

    if fits(raised) { visit(Layout { choices, occupied: stacked(raised) }) }
  }
}

fn fitting(all: [Footprint], heights: u64) -> List<Size> {
  var choices = List<Size>()
  for choice, footprint in all {
    if fits(heights + footprint.lifts) { choices.push(choice) }
  }

  choices
}

// A column that's too tall carries into its byte's highest bit.
inline fn fits(heights: u64) -> Bool { (heights + (127 - side) * floor) & ceiling == 0 }

inline fn stacked(heights: u64) -> Cells {
  var cells: Cells = 0
  for column, height in heights.le_bytes() { cells |= ((u64(1) << height) - 1) << (side * column) }
  cells
}

// A level skyline leaves room for more groups. And the clear before this one has to break up all of
// these, which it can seldom do if they're far apart.
pub fn Layout.cost(self, step: Step) -> Int {
  var last_start = 0, first_end = side - 1
  for group in 0..step.groups.size {
    lifts = @footprint(step, group).lifts
    last_start = max(last_start, lifts.trailing_zeros() / side)
    first_end = min(first_end, (lifts.bit_width() - 1) / side)
  }

  step_cost * (Int(costs.skyline_steps(@occupied)) + steps_per_gap * max(last_start - first_end, 0))
}

const steps_per_gap = 4
