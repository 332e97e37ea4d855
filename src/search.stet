// The search for a puzzle that has no script. It's a beam search that undoes one group of four
// after another, starting from the finished board.
import ./beam { Beam, Plan }
import ./costs { Noise }
import ./goals { BeamWidth, Found, Goal }
import ./round { Round }

// A search that has the cores to itself cuts its beam finer, so as to use them all. Larger shards
// forecast better.
pub table Company | shard_size: Int {
  alone           | 500
  among_many      | 4000
}

const most_shards = 32

// Runs one search. Each salt leads to different boards, and always to the same ones.
pub fn find(goal: Goal, beam_width: BeamWidth, salt: u64, company: Company = :alone) -> Found {
  shard_count = (beam_width / company.shard_size).clamp(1, most_shards)
  caution = caution_for(shard_count)
  find_with(goal, beam_width, Noise { salt }, Plan { shard_count, caution })
}

// A miss starts the search again, but a wide margin slows every round. So aim for a miss in no more
// than one round in e^6, which is about 400.
const miss_exponent = 6.0

// Returns the forecasts' margin, in standard deviations. A normal sample strays past a margin of c
// with a chance under e^(-c^2 / 2). Every shard's forecast has to hold, so this solves for the c at
// which their chances add up to e^-miss_exponent.
fn caution_for(shard_count: Int) -> F64 { (2.0 * (miss_exponent + F64(shard_count).ln())).sqrt() }

// If a forecast misses, it starts again with more caution. With enough, a forecast can't miss.
fn find_with(goal: Goal, beam_width: BeamWidth, noise: Noise, plan: Plan) -> Found {
  var kept = Beam.new(Round { goal, undone: 0, noise })
  warier = Plan { ..plan, caution: 2.0 * plan.caution + 1.0 }
  while kept.round.undone < goal.clears and kept.size > 0 {
    kept = kept.next(beam_width, plan) else return find_with(goal, beam_width, noise, warier)
  }

  (last_round, candidates) = (kept.round, kept.candidates)
  Found { boards: kept.into_nodes().map(node => last_round.board_of(node)), candidates }
}
