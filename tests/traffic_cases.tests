// Worked examples of how much a plan moves.

import ../lowmem {
  Graph, LimitedStep, default_budget, improve_within, plan, plan_in_order_within, plan_within,
}
import ./support/helpers { as_added, kept, kept_early, totals }
import ./support/sample_graphs { loop_beside_idle_values }

test "a small idle value makes room for a whole loop" {
  unit = each(1, 1 << 46)
  graph = loop_beside_idle_values(turn_count: 200, unit: unit)
  planned = kept(graph, 1021 * unit)
  runs = as_added(graph).map(id => LimitedStep.run(id))
  expect totals(planned) == (11 * unit, 11 * unit, 11 * unit)
  expect planned.steps.filter(step => step is not :release(_))
    == runs[..3] + [:spill(1)] + runs[3..403] + [:load(1)] + runs[403..]

  early = kept_early(graph, 1021 * unit)
  expect totals(early) == totals(planned)
}

test "an order with a lower peak isn't taken if it moves more" {
  var graph = Graph.new()
  for size in [100, 100, 10] { _ = graph.add(size) }
  _ = graph.add(100, [1, 2])
  _ = graph.add(10, [0, 3])
  _ = graph.add(1, [0, 2])
  expect plan(graph).peak == 211 and plan(graph).is_optimal

  (budget, early_loads) = (each(0, default_budget, Size.largest()), each(false, true))
  planned = plan_within(graph, 210, budget, early_loads)
  improved = improve_within(graph, as_added(graph), 210, budget, early_loads)
  for chosen in [planned, improved] {
    expect (chosen.total_written, chosen.total_read) == (10, 10) and not chosen.is_optimal
  }
}

test "a higher limit may give more traffic" {
  var graph = Graph.new()
  for size in [7, 5, 2] { _ = graph.add(size) }
  _ = graph.add(0, scratch_size: 6)
  for value in [2, 1, 0] { _ = graph.add(0, [value]) }
  expect kept(graph, 11).traffic() == 18
  expect kept(graph, 12).traffic() <= 24
}
