// Checks plans with a memory limit against the model, on random graphs.

import ../lowmem {
  LimitError, LimitedPlan, Plan, improve, improve_within, plan, plan_in_order, plan_in_order_within,
  plan_within,
}
import ./support/limit_model {
  expect_no_needless_trip, expect_no_other_wait, expect_replays_within, refusal, with_early_loads,
}
import ./support/model { Job, graph_of }
import ./support/random_graphs { jobs_with_few_requests, limits_up_to, random_jobs, random_order }

test "a limit that's too low is refused, with the least that would work" {
  for seed in 0..500 {
    jobs = random_jobs(seed, seed % 20)
    (graph, order, expected) = (graph_of(jobs), random_order(jobs, seed), refusal(jobs))
    least = expected.least_limit
    _ = expect_replays_within(jobs, plan_in_order_within(graph, order, least), least)
    expect plan_in_order_within(graph, order, least - 1) fails LimitError(error)
      and error == expected
  }
}

fn expect_unmoved(limited: LimitedPlan, unlimited: Plan) {
  expect "{limited.steps}" == "{unlimited.steps}" and limited.order == unlimited.order
  expect (limited.peak, limited.peak_step) == (unlimited.peak, unlimited.peak_step)
  expect limited.alive_at_peak == unlimited.alive_at_peak
  expect limited.is_optimal == unlimited.is_optimal
  expect limited.traffic() == 0 and limited.peak_storage == 0
}

test "a plan that fits without the limit is returned as it is" {
  budget = each(0, 10_000)
  for seed in 0..300 {
    jobs = jobs_with_few_requests(seed)
    (graph, order) = (graph_of(jobs), random_order(jobs, seed))
    planned = plan(graph, budget)
    expect_unmoved(plan_within(graph, planned.peak, budget), planned)
    improved = improve(graph, order, budget)
    expect_unmoved(improve_within(graph, order, improved.peak, budget), improved)
    kept = plan_in_order(graph, order)
    expect_unmoved(plan_in_order_within(graph, order, kept.peak), kept)
  }
}

fn expect_only_loads_moved(jobs: [Job], early: LimitedPlan, late: LimitedPlan, limit: Int) {
  expect early.steps == with_early_loads(jobs, late.steps, limit)
  expect early.order == late.order and early.is_optimal == late.is_optimal
  expect (early.total_written, early.total_read) == (late.total_written, late.total_read)
  expect early.peak_storage == late.peak_storage

  in_use = expect_replays_within(jobs, early, limit, early_loads: true)
  expect_no_needless_trip(jobs, early, in_use, limit)
  expect_no_other_wait(jobs, early.steps)
}

test "asking for early loads moves each load that the limit lets move, and nothing else" {
  for seed in 0..500 {
    jobs = jobs_with_few_requests(seed)
    (graph, order, budget) = (graph_of(jobs), random_order(jobs, seed), 10_000)
    for limit in limits_up_to(jobs, plan_in_order(graph, order).peak) {
      kept = plan_in_order_within(graph, order, limit, early_loads: true)
      expect_only_loads_moved(jobs, kept, plan_in_order_within(graph, order, limit), limit)
      planned = plan_within(graph, limit, budget, early_loads: true)
      expect_only_loads_moved(jobs, planned, plan_within(graph, limit, budget), limit)
      improved = improve_within(graph, order, limit, budget, early_loads: true)
      expect_only_loads_moved(jobs, improved, improve_within(graph, order, limit, budget), limit)
    }
  }
}
