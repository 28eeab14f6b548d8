// Which loads start one run early, and what that leaves as it is.

import ../lowmem {
  Graph, LimitError, LimitedPlan, improve_within, plan_in_order, plan_in_order_within, plan_within,
}
import ./support/helpers { as_added, each_way, kept, kept_early, totals }
import ./support/limit_model {
  expect_no_needless_trip, expect_no_other_wait, expect_replays_within, with_early_loads,
}
import ./support/model { Job, graph_of }
import ./support/random_graphs { jobs_with_few_requests, limits_up_to, random_order }
import ./support/sample_graphs { add_delayed_read, stamped_photo }

// Node 0 has to make way for node 1, and isn't read until after node 2, which has this scratch.
fn delayed_read(scratch_size: Size) -> Graph {
  var graph = Graph.new()
  (_, _, _, reader) = add_delayed_read(edit graph, scratch_size)
  graph.request(reader)
  graph
}

test "a load comes one run sooner, but only if that's asked for" {
  graph = delayed_read(scratch_size: 0)
  early = kept_early(graph, 15)
  expect early.steps == [
    :run(0),
    :spill(0),
    :run(1),
    :release(1),
    :load(0),
    :run(2),
    :run(3),
    :release(0),
    :release(2),
  ]
  expect early.peak == 15 and early.peak_step == 2 and early.alive_at_peak == [1]
  expect totals(early) == (10, 10, 10)

  late = kept(graph, 15)
  expect late.steps == early.steps[..4] + [:run(2), :load(0)] + early.steps[6..]
}

test "an early load can raise the peak, as far as the limit" {
  (graph, limit) = (delayed_read(scratch_size: 6), each(20, 18))
  early = kept_early(graph, limit)
  expect early.steps == kept_early(delayed_read(scratch_size: 0), 15).steps
  expect early.peak == 18 and early.peak_step == 5 and early.alive_at_peak == [0, 2]
  expect totals(early) == (10, 10, 10)

  late = kept(graph, limit)
  expect late.peak == 15 and late.peak_step == 2
}

test "a load stays where it is if the run before it has no room" {
  (graph, limit) = (delayed_read(scratch_size: 6), each(17, 15))
  expect kept_early(graph, limit) == kept(graph, limit)
}

test "a requested output is loaded before the last run" {
  var graph = Graph.new()
  first = graph.add(10)
  hungry = graph.add(0, [graph.add(0, [first])], scratch_size: 15)
  graph.request(graph.add(3, [hungry]))
  graph.request(first)

  for early in each_way(graph, as_added(graph), 15, early_loads: true) {
    expect early.steps
      == [:run(0), :run(1), :spill(0), :run(2), :release(1), :load(0), :run(3), :release(2)]
    expect early.peak == 15 and early.peak_step == 3 and early.alive_at_peak == [1, 2]
    expect not early.is_optimal
  }
}

test "a requested output that made way for the last run is still loaded after it" {
  var graph = Graph.new()
  for _ in 0..2 { graph.request(graph.add(10, scratch_size: 5)) }

  for early in each_way(graph, as_added(graph), 20, early_loads: true) {
    expect early.steps == [:run(0), :spill(0), :run(1), :load(0)]
  }

  expect kept_early(graph, 19) fails LimitError { least_limit: 20, needed_by: :requested_outputs }
}

test "loads that move together keep their order, and an evicted value's load moves too" {
  var graph = Graph.new()
  first = graph.add(4)
  second = graph.add(5)
  _ = graph.add(0, scratch_size: 15)
  _ = graph.add(0)
  _ = graph.add(0, [first, second])
  _ = graph.add(0, scratch_size: 15)
  _ = graph.add(0)
  _ = graph.add(0, [second])

  early = kept_early(graph, 15)
  expect early.steps == [
    :run(0),
    :run(1),
    :spill(1),
    :spill(0),
    :run(2),
    :release(2),
    :load(0),
    :load(1),
    :run(3),
    :release(3),
    :run(4),
    :release(0),
    :release(4),
    :evict(1),
    :run(5),
    :release(5),
    :load(1),
    :run(6),
    :release(6),
    :run(7),
    :release(1),
    :release(7),
  ]
  expect totals(early) == (9, 14, 9)
}

test "an early load comes after the spills that make room for the run" {
  var graph = Graph.new()
  small = graph.add(2)
  _ = graph.add(0, scratch_size: 15)
  large = graph.add(10)
  _ = graph.add(0, scratch_size: 10)
  _ = graph.add(0, [small])
  _ = graph.add(0, [large])

  early = kept_early(graph, 15)
  expect early.steps == [
    :run(0),
    :spill(0),
    :run(1),
    :release(1),
    :run(2),
    :spill(2),
    :load(0),
    :run(3),
    :release(3),
    :load(2),
    :run(4),
    :release(0),
    :release(4),
    :run(5),
    :release(2),
    :release(5),
  ]
  expect totals(early) == (12, 12, 12)
}

test "if a run has room for only some loads, each that still fits moves" {
  var graph = Graph.new()
  values = [graph.add(4), graph.add(5), graph.add(2)]
  _ = graph.add(0, scratch_size: 15)
  _ = graph.add(0, scratch_size: 9)
  _ = graph.add(0, values)

  expect kept_early(graph, 15).steps[8..14]
    == [:load(0), :load(2), :run(4), :release(4), :load(1), :run(5)]
}

test "a load that stays comes before one that has moved up behind it" {
  var graph = Graph.new()
  first = graph.add(4)
  second = graph.add(5)
  _ = graph.add(0, scratch_size: 15)
  _ = graph.add(0, [second])
  _ = graph.add(0, [first])

  expect kept_early(graph, 15).steps[4..9]
    == [:run(2), :release(2), :load(second), :load(first), :run(3)]
}

test "a plan with no loads is unchanged, and still optimal" {
  early = plan_within(stamped_photo(), 84, early_loads: true)
  expect early == plan_within(stamped_photo(), 84)
  expect early.order == [0, 2, 1, 3] and totals(early) == (0, 0, 0) and early.is_optimal
}

test "an empty graph gets an empty plan" {
  for early in each_way(Graph.new(), [], 0, early_loads: true) {
    expect early.steps.is_empty() and early.peak == 0 and early.peak_step is none
  }
}

fn expect_only_loads_moved(jobs: [Job], early: LimitedPlan, late: LimitedPlan, limit: Int) {
  expect early.steps == with_early_loads(jobs, late.steps, limit)
  expect early.order == late.order and early.is_optimal == late.is_optimal
  expect (early.total_written, early.total_read) == (late.total_written, late.total_read)
  expect early.peak_storage == late.peak_storage

  in_use = expect_replays_within(jobs, early, limit, early_loads: true)
  expect_no_needless_trip(jobs, early, in_use, limit)
  expect_no_other_wait(jobs, early.steps)
}

test "asking for early loads moves each load that the limit lets move, and nothing else" {
  for seed in 0..500 {
    jobs = jobs_with_few_requests(seed)
    (graph, order, budget) = (graph_of(jobs), random_order(jobs, seed), 10_000)
    for limit in limits_up_to(jobs, plan_in_order(graph, order).peak) {
      kept = plan_in_order_within(graph, order, limit, early_loads: true)
      expect_only_loads_moved(jobs, kept, plan_in_order_within(graph, order, limit), limit)
      planned = plan_within(graph, limit, budget, early_loads: true)
      expect_only_loads_moved(jobs, planned, plan_within(graph, limit, budget), limit)
      improved = improve_within(graph, order, limit, budget, early_loads: true)
      expect_only_loads_moved(jobs, improved, improve_within(graph, order, limit, budget), limit)
    }
  }
}
