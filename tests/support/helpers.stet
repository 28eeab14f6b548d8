// Short ways to ask for a plan, and to read one. This isn't a .tests file, so that
// test/large_graphs.stet can import it too.

import ../../lowmem {
  Graph, LimitedPlan, NodeId, default_budget, improve_within, plan_in_order_within, plan_within,
}

pub fn as_added(graph: Graph) -> List<NodeId> { List.filled_by(graph.nodes.size, id => id) }

// The plan that keeps the order as added.
pub fn kept(graph: Graph, limit: Int) -> LimitedPlan {
  plan_in_order_within(graph, as_added(graph), limit)
}

pub fn kept_early(graph: Graph, limit: Int) -> LimitedPlan {
  plan_in_order_within(graph, as_added(graph), limit, early_loads: true)
}

// The plans from all three calls with a limit. The last is the one that keeps the order.
pub fn each_way(
  graph: Graph,
  order: [NodeId],
  limit: Int,
  budget: Size = default_budget,
  early_loads: Bool = false,
) -> [LimitedPlan; 3] {
  [
    plan_within(graph, limit, budget, early_loads),
    improve_within(graph, order, limit, budget, early_loads),
    plan_in_order_within(graph, order, limit, early_loads),
  ]
}

// What's written, what's read, and the most storage in use.
pub fn totals(planned: LimitedPlan) -> (i128, i128, Int) {
  (planned.total_written, planned.total_read, planned.peak_storage)
}
