// Checks plans with a memory limit against the model, on random graphs.

import ../lowmem { LimitError, plan_in_order, plan_in_order_within }
import ./limit_model {
  HandRule, expect_no_needless_trip, expect_replays_within, refusal, traffic_by_hand,
}
import ./model { Job, graph_of, random_jobs, random_order }

// With few requests, there's more between the least limit and the peak.
fn jobs_for(seed: Int) -> List<Job> {
  var jobs = random_jobs(seed, seed % 25)
  for id, edit job in jobs { job.is_requested = job.is_requested and id % 3 == 0 }
  jobs
}

// From the least limit that can be met up to a peak.
fn limits_up_to(jobs: [Job], peak: Int) -> List<Int> {
  least = refusal(jobs).least_limit
  var limits = List.filled_by(4, i => least + (peak - least) * i / 4) + [max(least, peak - 1), peak]
  limits.dedup()
  limits
}

test "a kept order fits the limit with no needless trip, and no more traffic than by hand" {
  for seed in 0..500 {
    jobs = jobs_for(seed)
    (graph, order) = (graph_of(jobs), random_order(jobs, seed))
    for limit in limits_up_to(jobs, plan_in_order(graph, order).peak) {
      planned = plan_in_order_within(graph, order, limit)
      expect planned.order == order and not planned.is_optimal
      expect_no_needless_trip(jobs, planned, expect_replays_within(jobs, planned, limit), limit)
      for rule in HandRule.all {
        expect planned.traffic() <= traffic_by_hand(jobs, order, limit, rule)
      }
    }
  }
}

test "a limit that's too low is refused, with the least that would work" {
  for seed in 0..500 {
    jobs = random_jobs(seed, seed % 20)
    (graph, order, expected) = (graph_of(jobs), random_order(jobs, seed), refusal(jobs))
    least = expected.least_limit
    _ = expect_replays_within(jobs, plan_in_order_within(graph, order, least), least)
    expect plan_in_order_within(graph, order, least - 1) fails LimitError(error)
      and error == expected
  }
}
