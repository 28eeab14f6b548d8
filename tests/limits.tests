// Checks plans with a memory limit against the model, on random graphs.

import ../lowmem {
  LimitedPlan, Plan, improve, improve_within, plan, plan_in_order, plan_in_order_within,
  plan_within,
}
import ./support/model { graph_of }
import ./support/random_graphs { jobs_with_few_requests, random_order }

fn expect_unmoved(limited: LimitedPlan, unlimited: Plan) {
  expect "{limited.steps}" == "{unlimited.steps}" and limited.order == unlimited.order
  expect (limited.peak, limited.peak_step) == (unlimited.peak, unlimited.peak_step)
  expect limited.alive_at_peak == unlimited.alive_at_peak
  expect limited.is_optimal == unlimited.is_optimal
  expect limited.traffic() == 0 and limited.peak_storage == 0
}

test "a plan that fits without the limit is returned as it is" {
  budget = each(0, 10_000)
  for seed in 0..300 {
    jobs = jobs_with_few_requests(seed)
    (graph, order) = (graph_of(jobs), random_order(jobs, seed))
    planned = plan(graph, budget)
    expect_unmoved(plan_within(graph, planned.peak, budget), planned)
    improved = improve(graph, order, budget)
    expect_unmoved(improve_within(graph, order, improved.peak, budget), improved)
    kept = plan_in_order(graph, order)
    expect_unmoved(plan_in_order_within(graph, order, kept.peak), kept)
  }
}
