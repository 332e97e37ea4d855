// Going through a list in a scattered order, so that any stretch of the way is a fair sample.

// Returns a step of about the golden ratio of a ring, which comes to each place in it once.
pub fn stride(size: Int) -> Int {
  var step = size * 618_034 / 1_000_000
  while step.gcd(size) != 1 { step += 1 }
  step
}
