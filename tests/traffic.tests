// How much a plan moves: which values are put out for an order, and then which order is chosen.

import ../lowmem {
  Graph, LimitError, LimitedPlan, LimitedStep, default_budget, improve, improve_within, plan,
  plan_in_order, plan_in_order_within, plan_within,
}
import ./support/helpers { as_added, each_way, kept, kept_early, totals }
import ./support/limit_model {
  HandRule, expect_no_needless_trip, expect_replays_within, traffic_by_hand,
}
import ./support/model { graph_of, ids }
import ./support/random_graphs { jobs_with_few_requests, limits_up_to, random_loop, random_order }
import ./support/sample_graphs { loop_beside_idle_values, training_run }

fn runs_and_moves(planned: LimitedPlan) -> List<LimitedStep> {
  planned.steps.filter(step => step is not :release(_))
}

test "only the values that have to go are spilled" {
  var graph = Graph.new()
  small = graph.add(1)
  large = graph.add(10)
  _ = graph.add(0, scratch_size: 10)
  _ = graph.add(0, [small])
  _ = graph.add(0, [large])
  expect totals(kept(graph, 20)) == (1, 1, 1)
  expect totals(kept(graph, 11)) == (10, 10, 10)
  expect totals(kept(graph, 10)) == (11, 11, 11)
}

test "a value stays if putting out a larger one makes room enough" {
  var graph = Graph.new()
  small = graph.add(1)
  large = graph.add(10)
  _ = graph.add(0, scratch_size: 10)
  _ = graph.add(0, [large])
  _ = graph.add(0, [small])

  // Every hand rule puts out the small value first, and then the large one too.
  expect totals(kept(graph, 11)) == (10, 10, 10)
}

test "a value of size 0 stays in memory, though it's needed latest" {
  var graph = Graph.new()
  (empty, large) = (graph.add(0), graph.add(10))
  _ = graph.add(0, scratch_size: 10)
  for value in [large, empty] { _ = graph.add(0, [value]) }
  expect runs_and_moves(kept(graph, 10))
    == [:run(0), :run(1), :spill(1), :run(2), :load(1), :run(3), :run(4)]
}

// Within a limit of 10, either value 0 or value 1 has to make way for node 2.
fn two_equal_values() -> Graph {
  var graph = Graph.new()
  for _ in 0..2 { _ = graph.add(5) }
  _ = graph.add(0, scratch_size: 5)
  graph
}

test "of two values that tie, the lower id is put out, whichever was made first" {
  var graph = two_equal_values()
  _ = graph.add(0, [0, 1])
  (first, second) = each((0, 1), (1, 0))
  expect runs_and_moves(plan_in_order_within(graph, [first, second, 2, 3], 10))
    == [:run(first), :run(second), :spill(0), :run(2), :load(0), :run(3)]
}

test "when the hand rules tie in traffic, the first one's plan is taken" {
  var graph = two_equal_values()
  for value in [0, 1] { _ = graph.add(0, [value]) }
  expect runs_and_moves(kept(graph, 10))
    == [:run(0), :run(1), :spill(1), :run(2), :run(3), :load(1), :run(4)]
}

test "a small idle value makes room for a whole loop" {
  unit = each(1, 1 << 46)
  graph = loop_beside_idle_values(turn_count: 200, unit: unit)
  planned = kept(graph, 1021 * unit)
  runs = as_added(graph).map(id => LimitedStep.run(id))
  expect totals(planned) == (11 * unit, 11 * unit, 11 * unit)
  expect runs_and_moves(planned)
    == runs[..3] + [:spill(1)] + runs[3..403] + [:load(1)] + runs[403..]

  early = kept_early(graph, 1021 * unit)
  expect totals(early) == totals(planned)
}

test "a training run stores its earliest values, whatever the budget" {
  graph = training_run(100)
  expect plan(graph).peak == 510

  planned = plan_within(graph, 100, budget: each(0, default_budget))
  expect planned.peak == 100 and totals(planned) == (410, 410, 410)
  expect plan_within(graph, 29) fails LimitError { least_limit: 30, needed_by: :node(51) }
}

test "a higher limit may give more traffic" {
  var graph = Graph.new()
  for size in [7, 5, 2] { _ = graph.add(size) }
  _ = graph.add(0, scratch_size: 6)
  for value in [2, 1, 0] { _ = graph.add(0, [value]) }
  expect kept(graph, 11).traffic() == 18
  expect kept(graph, 12).traffic() <= 24
}

test "each plan fits its limit, with no needless trip and no more traffic than any hand rule" {
  early_loads = each(false, true)
  for seed in 0..500 {
    for jobs in [jobs_with_few_requests(seed), random_loop(seed)] {
      (graph, order, budget) = (graph_of(jobs), random_order(jobs, seed), 10_000)
      for limit in limits_up_to(jobs, plan_in_order(graph, order).peak) {
        plans = each_way(graph, order, limit, budget, early_loads)
        [_, _, in_order] = plans
        expect in_order.order == order and not in_order.is_optimal
        for planned in plans {
          in_use = expect_replays_within(jobs, planned, limit, early_loads)
          expect_no_needless_trip(jobs, planned, in_use, limit)
          for rule in HandRule.all {
            expect planned.traffic() <= traffic_by_hand(jobs, planned.order, limit, rule)
          }
        }
      }
    }
  }
}

test "an order with a lower peak isn't taken if it moves more" {
  var graph = Graph.new()
  for size in [100, 100, 10] { _ = graph.add(size) }
  _ = graph.add(100, [1, 2])
  _ = graph.add(10, [0, 3])
  _ = graph.add(1, [0, 2])
  expect plan(graph).peak == 211 and plan(graph).is_optimal

  (budget, early_loads) = (each(0, default_budget, Size.largest()), each(false, true))
  planned = plan_within(graph, 210, budget, early_loads)
  improved = improve_within(graph, as_added(graph), 210, budget, early_loads)
  for chosen in [planned, improved] {
    expect (chosen.total_written, chosen.total_read) == (10, 10) and not chosen.is_optimal
  }
}

// The plan with the least traffic, and the earliest of those.
fn lightest_kept(graph: Graph, orders: [List<Int>], limit: Int) -> LimitedPlan? {
  orders.map(order => plan_in_order_within(graph, order, limit)).min_by(kept => kept.traffic())
}

test "a chosen order has the least traffic of mine, the one as added and those without a limit" {
  budget = each(0, 10_000)
  for seed in 0..500 {
    jobs = jobs_with_few_requests(seed)
    (graph, order) = (graph_of(jobs), random_order(jobs, seed))
    (planned, improved) = (plan(graph, budget), improve(graph, order, budget))
    (quick, quickly_improved) = (plan(graph, budget: 0), improve(graph, order, budget: 0))
    for limit in limits_up_to(jobs, min(planned.peak, improved.peak)) {
      if limit < planned.peak {
        expect plan_within(graph, limit, budget)
          == lightest_kept(graph, [ids(jobs), planned.order, quick.order], limit)
      }

      if limit < improved.peak {
        chosen = improve_within(graph, order, limit, budget)
        expect chosen
          == lightest_kept(graph, [order, ids(jobs), improved.order, quickly_improved.order], limit)
        expect_no_needless_trip(jobs, chosen, expect_replays_within(jobs, chosen, limit), limit)
      }
    }
  }
}

test "no budget gives more traffic than a budget of 0" {
  for seed in 0..500 {
    jobs = jobs_with_few_requests(seed)
    (graph, order) = (graph_of(jobs), random_order(jobs, seed))
    for limit in limits_up_to(jobs, plan(graph, budget: 0).peak) {
      planned = plan_within(graph, limit, budget: 0)
      improved = improve_within(graph, order, limit, budget: 0)
      for budget in [1000, 100_000] {
        expect plan_within(graph, limit, budget).traffic() <= planned.traffic()
        expect improve_within(graph, order, limit, budget).traffic() <= improved.traffic()
      }
    }
  }
}
