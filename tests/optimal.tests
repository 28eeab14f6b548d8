// When a plan is called optimal, and that it then has the lowest peak.

import ../lowmem { Graph, improve, plan, plan_in_order }
import ./support/model { expect_replays, graph_of, least_peak }
import ./support/random_graphs { random_jobs, random_order }

test "a small graph gets the lowest peak of all its orders" {
  var wins = 0
  for seed in 0..800 {
    jobs = random_jobs(seed, seed % 13)
    graph = graph_of(jobs)
    planned = plan(graph)
    expect_replays(jobs, planned)
    expect planned.is_optimal and planned.peak == least_peak(jobs)
    if planned.peak < plan(graph, budget: 0).peak { wins += 1 }
  }

  // Otherwise this would only have tested the quick orders.
  expect wins >= 20
}

test "wherever the budget runs out, the plan is sound and isn't wrongly called optimal" {
  for seed in 0..40 {
    jobs = random_jobs(seed, 10)
    (graph, least, supplied) = (graph_of(jobs), least_peak(jobs), random_order(jobs, seed))
    var before = improve(graph, supplied, budget: 0)
    for budget in 1..1500 by 11 {
      planned = improve(graph, supplied, budget)
      expect_replays(jobs, planned)
      expect planned.peak == least or not planned.is_optimal

      // A larger budget never does worse.
      expect planned.peak <= before.peak and planned.is_optimal >= before.is_optimal
      before = planned
    }
  }
}

test "without a search, not even the only order is called optimal" {
  var graph = Graph.new()
  only = graph.add(1)
  expect not plan(graph, budget: 0).is_optimal and not plan_in_order(graph, [only]).is_optimal
  expect plan(graph).is_optimal
}

expect plan(Graph.new()).is_optimal
expect not plan(Graph.new(), budget: 0).is_optimal

test "consumers that leave nothing behind aren't tried in every order" {
  var graph = Graph.new()
  data_set = graph.add(10)
  for i in 0..100 { _ = graph.add(1 + i, [data_set]) }
  bottleneck = graph.add(5, [data_set], scratch_size: 500)
  _ = graph.add(1, [data_set, graph.add(1, [bottleneck], scratch_size: 505)])

  planned = plan(graph)
  expect planned.is_optimal and planned.peak == 521
}

test "the search ends at once if one node sets the peak" {
  var graph = Graph.new()
  summary = graph.add(1, List.filled_by(100, i => graph.add(1 + i)))
  _ = graph.add(1, [summary], scratch_size: 10_000)
  expect plan(graph, budget: 1000).is_optimal
}

test "the search ends at once if the requested outputs set the peak" {
  var graph = Graph.new()
  table_of_sales = graph.add(50)
  for i in 0..100 {
    graph.request(graph.add(10, [table_of_sales], scratch_size: 5 + i))
  }

  planned = plan(graph, budget: 1000)
  expect planned.is_optimal and planned.peak == 50 + 100 * 10 + 5
}

test "the default budget settles 99 in 100 random graphs of 30 nodes" {
  var settled = 0
  for seed in 0..200 {
    jobs = random_jobs(seed, 30)
    planned = plan(graph_of(jobs))
    expect_replays(jobs, planned)
    if planned.is_optimal { settled += 1 }
  }

  expect settled >= 198
}

test "branches that can go in any order are searched as sets, and not in every order" {
  var graph = Graph.new()
  summaries = List.filled_by(12, _ => graph.add(1, [graph.add(100, [graph.add(100)])]))
  graph.request(graph.add(1, summaries))

  // There are 4,096 sets of finished branches, and 479 million orders of them.
  planned = plan(graph)
  expect planned.is_optimal and planned.peak == 200 + 11
}
