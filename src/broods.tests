test "a brood keeps its cheapest candidates, and a tie for its last place is reported" (
  offers: List<(Bool, u8)>,
) {
  size = each(1, usual_size, 5)
  candidates = offers.map(((is_last, cost)) => candidate.in_lane(cost, 7 * Int(is_last)))
  var chosen = List<Candidate>()
  fits = choose(candidates, size, edit chosen)
  expect chosen == candidates.filter(it => {
    candidates.count(other => lane_of(other) == lane_of(it) and cost_of(other) < cost_of(it)) < size
  })

  expect fits == [0, 7].all(lane => chosen.count(it => lane_of(it) == lane) <= size)
}
