// Where the package chooses the order, its peak is no higher than working on demand gives.

import ../lowmem {
  Graph, NodeId, default_budget, improve, improve_within, plan, plan_in_order, plan_within,
}
import ./support/helpers { as_added }
import ./support/sample_graphs { add_video }
import ./support/model { graph_of, order_on_demand }
import ./support/random_graphs { random_jobs, random_order, random_pipeline }

// With no order, and with the order as added supplied to be improved.
fn chosen_peaks(graph: Graph, budget: Size) -> List<Int> {
  [plan(graph, budget).peak, improve(graph, as_added(graph), budget).peak]
}

fn expect_nothing_moved(graph: Graph, limit: Int, budget: Size) {
  for early_loads in [false, true] {
    expect plan_within(graph, limit, budget, early_loads).traffic() == 0
    expect improve_within(graph, as_added(graph), limit, budget, early_loads).traffic() == 0
  }
}

test "frames are decoded and compared one at a time" {
  var graph = Graph.new()
  _ = add_video(edit graph, each(30, 1000))
  budget = each(0, default_budget)
  expect chosen_peaks(graph, budget) == [212, 212]
  expect_nothing_moved(graph, each(212, 300), budget)
}

test "a report on every difference doesn't keep the frames alive" {
  var graph = Graph.new()
  differences = add_video(edit graph, 1000)
  graph.request(graph.add(1, differences))
  for peak in chosen_peaks(graph, each(0, default_budget)) { expect peak <= 1209 }
}

const side = 32

// The 3 by 3 block around a place in a layer, cut off at the edges.
fn block_around(layer: [NodeId], place: Int) -> List<NodeId> {
  (row, column) = (place / side, place % side)
  var block = List<NodeId>()
  for y in max(row - 1, 0)..min(row + 2, side) {
    for x in max(column - 1, 0)..min(column + 2, side) { block.push(layer[y * side + x]) }
  }

  block
}

test "tiled filters don't hold whole layers" {
  var graph = Graph.new(), layer = List.filled_by(side * side, _ => graph.add(4))
  for _ in 0..3 {
    layer = List.filled_by(layer.size, at => graph.add(4, block_around(layer, at), scratch_size: 2))
  }

  for tile in layer { _ = graph.add(0, [tile]) }

  budget = each(0, default_budget)
  for peak in chosen_peaks(graph, budget) { expect peak <= 802 }
  expect_nothing_moved(graph, 802, budget)
}

test "no chosen order has a higher peak than working on demand, or moves a value if that fits" {
  budget = each(0, 10_000)
  for seed in 0..200 {
    for jobs in [random_jobs(seed, seed % 40), random_pipeline(seed)] {
      graph = graph_of(jobs)
      on_demand = plan_in_order(graph, order_on_demand(jobs))
      expect plan(graph, budget).peak <= on_demand.peak
      expect improve(graph, random_order(jobs, seed), budget).peak <= on_demand.peak
      expect_nothing_moved(graph, on_demand.peak, budget)
    }
  }
}
