// Forecasts the most that a board can cost and still get into the beam, from the children of the
// parents that have been bred so far. Nine candidates in ten can then be dropped for their skyline
// alone. A forecast that's too low is noticed when the round ends, so it only ever costs time.
import ./costs { no_limit, step_bits }

// Costs are counted in bands of a 32nd of a step.
const band_bits = step_bits - 5

pub inline fn band_of(cost: u32) -> Size { cost >> band_bits }

// What a round is to produce. `caution` is the forecast's margin, in standard deviations.
pub data Quota { beam_width: Int, parents: Int, brood_size: Int, caution: F64 }

pub type Forecast {
  quota: Quota,
  pub readonly limit: u32 = no_limit,
  pub readonly counts: List<Int> = [],  // The children in each band that's under the limit.
  total: Int = 0,
}

pub fn Forecast.new(quota: Quota) -> Forecast { Forecast { quota } }

// Counts a child, which costs less than the limit.
pub inline fn Forecast.add(edit self, cost: u32) {
  band = band_of(cost)
  if band >= @counts.size { @counts.grow_to(band + 1, 0) }
  @counts[band] += 1
  @total += 1
}

// Lowers the limit as far as it can, once a fair sample of `bred` parents have had their children.
pub fn Forecast.tighten(edit self, bred: Int) {
  needed = @quota.needed_from(bred)
  while @counts.last() is some(dearest) and F64(@total - dearest) >= needed {
    @total -= dearest
    _ = @counts.pop()
  }

  if F64(@total) >= needed { @limit = u32(@counts.size << band_bits) }
}

// Returns how many of a sample's children should be under the limit, for the beam to be filled.
fn Quota.needed_from(self, bred: Int) -> F64 {
  mean = F64(@beam_width) / F64(@parents)

  // A parent's share of the beam varies most if it's always a whole brood or nothing.
  variance = mean * max(F64(@brood_size) - mean, 1.0)
  unseen = F64(@parents - bred) / F64(@parents)
  min(F64(@beam_width), mean * F64(bred) + @caution * (variance * F64(bred) * unseen).sqrt())
}
