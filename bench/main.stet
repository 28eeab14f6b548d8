// Times the package on graphs of several shapes and sizes. Pass the largest number of nodes to try.

import lowmem { Graph }
import random

type Shape = chain | tree | fan | banded | scattered

fn inputs_for(shape: Shape, id: Size, count: Size, edit rng: random.Rng) -> List<Int> {
  if id == 0 { return [] }

  match shape {
    :chain => [id - 1]
    :tree => if id > count / 2 { List.filled_by(2, i => 2 * (id - count / 2 - 1) + i) } else { [] }
    :fan => if id == count - 1 { List.filled_by(id, i => i) } else { [0] }
    :banded => List.filled_by(rng.below(4), _ => id - 1 - rng.below(min(id, 6)))
    :scattered => List.filled_by(rng.below(4), _ => rng.below(id))
  }
}

fn make_graph(shape: Shape, count: Size) -> Graph {
  var graph = Graph.new(), rng = random.new(1)
  for id in 0..count {
    inputs = inputs_for(shape, id, count, edit rng)
    _ = graph.add(1 + rng.below(100), inputs, scratch_size: rng.below(30))
  }

  graph.request(count - 1)
  graph
}

fn report(shape: Shape, count: Size) {
  graph = make_graph(shape, count)
  as_added = lowmem.plan_in_order(graph, List.filled_by(count, id => id))
  start = Clock.monotonic()
  plan = lowmem.plan(graph)
  time = Clock.monotonic() - start
  verdict = if plan.is_optimal { ", optimal" } else { "" }
  Console.print("{shape.name} of {count}: {as_added.peak} -> {plan.peak}{verdict}, in {time}")
  report_within(graph)
}

// The least limit is the one that moves most.
fn report_within(graph: Graph) {
  var limit = 0
  _ = lowmem.plan_within(graph, limit) catch error { limit = error.least_limit }
  for early_loads in [false, true] {
    start = Clock.monotonic()
    plan = lowmem.plan_within(graph, limit, early_loads: early_loads)
    time = Clock.monotonic() - start
    loads = if early_loads { ", loading early" } else { "" }
    Console.print("  within {limit}{loads}: traffic {plan.traffic()}, in {time}")
  }
}

fn main() -> u8 {
  [argument] = Env.args() else return usage()
  largest = argument.to_int() else return usage()
  for shape in Shape.all {
    for count in [30, 100, 1000, 100_000, 1_000_000, 10_000_000] {
      if count <= largest { report(shape, count) }
    }
  }

  0
}

fn usage() -> u8 {
  Log.line("usage: bench LARGEST_NODE_COUNT")
  2
}
