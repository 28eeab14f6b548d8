// What the search's budget pays for.

import tasks
import ../lowmem { Graph, Plan, improve, plan }
import ./support/helpers { as_added }
import ./support/model { graph_of }
import ./support/random_graphs { random_jobs }
import ./support/sample_graphs { tree }

type Call = plan | improve

fn plan_by(call: Call, graph: Graph, budget: Size) -> Plan {
  match call {
    :plan => plan(graph, budget)
    :improve => improve(graph, as_added(graph), budget)
  }
}

// The search runs the loose nodes first, and at each of them the rest are all ready.
fn tree_among_loose_nodes(loose_count: Size) -> Graph {
  var graph = tree(4)
  for _ in 0..loose_count { _ = graph.add(0) }
  graph
}

test "a budget that can't pay for a look at each node changes nothing" {
  call = each(Call.all)
  for seed in 0..100 {
    graph = graph_of(random_jobs(seed, seed % 20))
    expect plan_by(call, graph, budget: graph.nodes.size) == plan_by(call, graph, budget: 0)
  }
}

test "the budget pays for the nodes that are ready, and not just for those that run" {
  call = each(Call.all)
  graph = tree_among_loose_nodes(400)
  ready_nodes = 400 * 400 / 2
  expect not plan_by(call, graph, budget: ready_nodes).is_optimal
  expect plan_by(call, graph, budget: 2 * ready_nodes).is_optimal
}

test "a search that uses up its budget stays within memory in step with it" {
  call = each(Call.all)
  graph = each(tree(64), tree(1024), tree_among_loose_nodes(3000))
  budget = 200_000
  room_for_the_quick_orders = 1 << 20
  limits = tasks.Limits { memory: room_for_the_quick_orders + 32 * budget }
  expect not tasks.isolated(limits, () => plan_by(call, graph, budget)).is_optimal
}
