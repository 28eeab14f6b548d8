// Which order is chosen when there's no limit, and which wins a tie.

import ../lowmem { Graph, NodeId, default_budget, improve, plan, plan_in_order }
import ./support/helpers { as_added }
import ./support/model { expect_replays, graph_of }
import ./support/random_graphs { random_jobs, random_order }
import ./support/sample_graphs { add_frames }

test "pages are loaded and summarized one at a time" {
  var graph = Graph.new()
  pages = List.filled_by(50, _ => graph.add(100))
  summaries = pages.map(page => graph.add(1, [page]))
  graph.request(graph.add(1, summaries))
  expect plan(graph).peak == 150
}

// This is the pipeline of 89 nodes that README.md warns of.
test "a supplied order guards against a plan that's far above the lowest peak" {
  var graph = Graph.new(), differences = List.filled(29, 0)
  frames = add_frames(edit graph, 30)
  for first in [0, 1] {
    for i in first..29 by 2 { differences[i] = graph.add(1, frames[i..i + 2]) }
  }

  planned = plan(graph)
  expect planned.peak == 387 and not planned.is_optimal

  var frame_by_frame: List<NodeId> = [0, frames[0]]
  for file in 1..30 {
    frame_by_frame.extend([file, frames[file], differences[file - 1]])
  }

  improved = improve(graph, frame_by_frame)
  expect improved.order == frame_by_frame and improved.peak == 212
}

test "a supplied order that can't be beaten is kept as it is" {
  var graph = Graph.new()
  for _ in 0..3 { _ = graph.add(7) }
  expect improve(graph, [2, 0, 1]).order == [2, 0, 1]
}

expect plan(Graph.new()).steps.is_empty()

test "a plan replays as reported, and is no worse than the supplied order" {
  budget = each(0, 1000, default_budget)
  for seed in 0..500 {
    jobs = random_jobs(seed, seed % 20)
    graph = graph_of(jobs)
    supplied = random_order(jobs, seed)
    planned = improve(graph, supplied, budget)
    expect_replays(jobs, planned)
    expect planned.peak <= plan_in_order(graph, supplied).peak
    expect planned.peak <= plan(graph, budget: 0).peak
  }
}

test "sizes that add up to the largest Int don't overflow" {
  var graph = Graph.new(), layer = [graph.add(1 << 56), graph.add(1 << 56)]
  for _ in 0..62 {
    layer = [graph.add(1 << 56, layer), graph.add(1 << 56, layer)]
  }

  everything = as_added(graph)
  _ = graph.add(1 << 56, everything, scratch_size: (1 << 56) - 1)
  expect plan(graph).peak == Int.max_value()
}

test "a supplied order is improved by releasing early, even with no search" {
  var wins = 0
  for seed in 0..100 {
    jobs = random_jobs(seed, 40)
    graph = graph_of(jobs)
    supplied = random_order(jobs, seed)
    peak = improve(graph, supplied, budget: 0).peak
    if peak < min(plan_in_order(graph, supplied).peak, plan(graph, budget: 0).peak) { wins += 1 }
  }

  expect wins > 0
}

test "the order that the nodes were added in wins a tie with a greedy one" {
  var graph = Graph.new()
  for _ in 0..2 { _ = graph.add(1, [graph.add(5)]) }

  // A greedy order that this guides is [2, 3, 0, 1], whose peak is just as low.
  expect improve(graph, [2, 0, 3, 1]).order == [0, 1, 2, 3]
}

test "when orders tie, the supplied one is kept, or else the one that the nodes were added in" {
  budget = each(0, default_budget)
  for seed in 0..500 {
    jobs = random_jobs(seed, seed % 12)
    (graph, supplied) = (graph_of(jobs), random_order(jobs, seed))
    added = plan_in_order(graph, as_added(graph))
    planned = plan(graph, budget)
    expect planned.peak < added.peak or planned.order == added.order

    improved = improve(graph, supplied, budget)
    if improved.peak == plan_in_order(graph, supplied).peak {
      expect improved.order == supplied
    } else {
      expect improved.peak < added.peak or improved.order == added.order
    }
  }
}
