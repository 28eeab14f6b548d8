// The steps and totals of a plan with a memory limit. traffic.tests has how much it should move.

import ../lowmem {
  Graph, LimitError, LimitedPlan, Plan, improve, improve_within, plan, plan_in_order,
  plan_in_order_within, plan_within,
}
import ./support/helpers { each_way, kept, kept_early, totals }
import ./support/model { graph_of }
import ./support/random_graphs { jobs_with_few_requests, random_order }
import ./support/sample_graphs { stamped_photo }

test "nothing is moved if another order fits" {
  graph = stamped_photo()
  planned = plan_within(graph, 84)
  expect planned.order == [0, 2, 1, 3] and planned.peak == 84 and planned.is_optimal
  expect totals(planned) == (0, 0, 0)
  expect improve_within(graph, [0, 1, 2, 3], 84) == planned
}

fn expect_unmoved(limited: LimitedPlan, unlimited: Plan) {
  expect "{limited.steps}" == "{unlimited.steps}" and limited.order == unlimited.order
  expect (limited.peak, limited.peak_step) == (unlimited.peak, unlimited.peak_step)
  expect limited.alive_at_peak == unlimited.alive_at_peak
  expect limited.is_optimal == unlimited.is_optimal
  expect limited.traffic() == 0 and limited.peak_storage == 0
}

test "a plan that fits without the limit is returned as it is" {
  budget = each(0, 10_000)
  for seed in 0..300 {
    jobs = jobs_with_few_requests(seed)
    (graph, order) = (graph_of(jobs), random_order(jobs, seed))
    planned = plan(graph, budget)
    expect_unmoved(plan_within(graph, planned.peak, budget), planned)
    improved = improve(graph, order, budget)
    expect_unmoved(improve_within(graph, order, improved.peak, budget), improved)
    kept = plan_in_order(graph, order)
    expect_unmoved(plan_in_order_within(graph, order, kept.peak), kept)
  }
}

test "a value waits in storage while a hungry node runs" {
  planned = kept(stamped_photo(), 84)
  expect planned.steps == [
    :run(0),
    :run(1),
    :spill(1),
    :run(2),
    :release(0),
    :load(1),
    :run(3),
    :release(1),
    :release(2),
  ]

  expect planned.peak == 84 and planned.peak_step == 3 and planned.alive_at_peak == [0, 2]
  expect totals(planned) == (20, 20, 20)
}

test "an input that's listed twice is loaded and released once" {
  var graph = Graph.new()
  source = graph.add(10)
  _ = graph.add(0, scratch_size: 15)
  graph.request(graph.add(1, [source, source]))

  planned = kept(graph, 15)
  expect planned.steps == [:run(0), :spill(0), :run(1), :release(1), :load(0), :run(2), :release(0)]
  expect totals(planned) == (10, 10, 10)
  expect kept_early(graph, 15) == planned
}

test "an empty graph fits a limit of 0" {
  for planned in each_way(Graph.new(), [], 0) {
    expect planned.steps.is_empty() and planned.peak == 0 and planned.peak_step is none
    expect totals(planned) == (0, 0, 0)
  }
}

// Each pair has a node with scratch space, and then one that reads node 0.
fn interrupted_reads(size: Size, scratch_size: Size, pair_count: Size) -> Graph {
  var graph = Graph.new()
  source = graph.add(size)
  for _ in 0..pair_count {
    _ = graph.add(0, scratch_size: scratch_size)
    _ = graph.add(0, [source])
  }

  graph
}

test "a value that has a stored copy is evicted, and not spilled again" {
  planned = kept(interrupted_reads(10, scratch_size: 15, pair_count: 2), 15)
  expect planned.steps == [
    :run(0),
    :spill(0),
    :run(1),
    :release(1),
    :load(0),
    :run(2),
    :release(2),
    :evict(0),
    :run(3),
    :release(3),
    :load(0),
    :run(4),
    :release(0),
    :release(4),
  ]

  expect planned.peak == 15 and planned.peak_step == 2 and planned.alive_at_peak == [1]
  expect totals(planned) == (10, 20, 10)
}

test "the total that's read is exact when it's more than an Int holds" {
  planned = kept(interrupted_reads(1 << 56, scratch_size: 1, pair_count: 200), 1 << 56)
  expect planned.total_written == 1 << 56
  expect "{planned.total_read}" == "14411518807585587200"
}

test "a limit can be more than the largest size" {
  var graph = Graph.new()
  values = List.filled_by(127, _ => graph.add(1 << 56))
  _ = graph.add(0, values[..126])
  _ = graph.add(0, values[126..])
  least_limit = 126 << 56
  expect totals(kept(graph, least_limit)).0 > 0 and totals(kept(graph, Int.max_value())).0 == 0
  expect kept(graph, least_limit - 1) fails LimitError {
    least_limit: 9079256848778919936,
    needed_by: :node(127),
  }
}

test "a requested output can be spilled, and is loaded at the end" {
  var graph = Graph.new()
  for _ in 0..2 { graph.request(graph.add(10, scratch_size: 5)) }

  planned = plan_within(graph, 20)
  expect planned.steps == [:run(0), :spill(0), :run(1), :load(0)]
  expect planned.peak == 20 and planned.peak_step == 3 and planned.alive_at_peak == [0, 1]
  expect not planned.is_optimal
  expect improve_within(graph, [1, 0], 20).steps == [:run(1), :spill(1), :run(0), :load(1)]
  expect plan_within(graph, 19) fails LimitError { least_limit: 20, needed_by: :requested_outputs }
}

test "a requested output can be evicted after its last reader, and is loaded again" {
  var graph = Graph.new()
  output = graph.add(10)
  graph.request(output)
  _ = graph.add(0, scratch_size: 15)
  _ = graph.add(0, [output])
  _ = graph.add(0, scratch_size: 15)
  _ = graph.add(0)

  planned = kept(graph, 15)
  expect planned.steps == [
    :run(0),
    :spill(0),
    :run(1),
    :release(1),
    :load(0),
    :run(2),
    :release(2),
    :evict(0),
    :run(3),
    :release(3),
    :run(4),
    :release(4),
    :load(0),
  ]

  expect totals(planned) == (10, 20, 10)
  expect kept_early(graph, 15).steps == planned.steps[..10] + [:load(0), :run(4), :release(4)]
}
