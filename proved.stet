// Rules that compare two calls: asking for early loads never changes the order of the runs, the
// steps other than loads, or how much is written, read or stored. And giving the search a budget
// never means more traffic than giving it none.

import ./lowmem { Graph, NodeId, improve_within, plan_in_order_within, plan_within }
import ./src/promises { differs_only_in_loads }

pub proof fn only_loads_move_when_planning(graph: Graph, limit: Int, budget: Size) {
  claim if plan_within(graph, limit, budget) returns late {
    if plan_within(graph, limit, budget, early_loads: true) returns early {
      differs_only_in_loads(early, late)
    }
  }
}

pub proof fn only_loads_move_when_improving(
  graph: Graph,
  order: [NodeId],
  limit: Int,
  budget: Size,
) {
  claim if improve_within(graph, order, limit, budget) returns late {
    if improve_within(graph, order, limit, budget, early_loads: true) returns early {
      differs_only_in_loads(early, late)
    }
  }
}

pub proof fn only_loads_move_in_a_kept_order(graph: Graph, order: [NodeId], limit: Int) {
  claim if plan_in_order_within(graph, order, limit) returns late {
    if plan_in_order_within(graph, order, limit, early_loads: true) returns early {
      differs_only_in_loads(early, late)
    }
  }
}

pub proof fn budget_adds_no_traffic_when_planning(
  graph: Graph,
  limit: Int,
  budget: Size,
  early_loads: Bool,
) {
  claim if plan_within(graph, limit, 0, early_loads) returns quick {
    if plan_within(graph, limit, budget, early_loads) returns searched {
      searched.total_written + searched.total_read <= quick.total_written + quick.total_read
    }
  }
}

pub proof fn budget_adds_no_traffic_when_improving(
  graph: Graph,
  order: [NodeId],
  limit: Int,
  budget: Size,
  early_loads: Bool,
) {
  claim if improve_within(graph, order, limit, 0, early_loads) returns quick {
    if improve_within(graph, order, limit, budget, early_loads) returns searched {
      searched.total_written + searched.total_read <= quick.total_written + quick.total_read
    }
  }
}
