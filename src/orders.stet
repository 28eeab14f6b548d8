// What makes an order valid: it has every node once, and each comes after its inputs.

import ./graphs { Graph, NodeId }

pub type OrderError =
  | unknown_node(NodeId)
  | repeated(NodeId)
  | too_early(EarlyNode)
  | missing(NodeId)

pub data EarlyNode { node: NodeId, input: NodeId }

OrderError is Shown {
  fn text(self) -> Text {
    match self {
      :unknown_node(id) => "the order has node {id}, which isn't in the graph"
      :repeated(id) => "the order runs node {id} twice"
      :too_early(early) => "the order runs node {early.node} before its input {early.input}"
      :missing(id) => "the order leaves out node {id}"
    }
  }
}

pub spec fn is_valid_order(graph: Graph, order: [NodeId]) -> Bool {
  is_valid_start(graph, order) and every node in 0..graph.nodes.size { order.has(node) }
}

pub spec fn is_valid_start(graph: Graph, order: [NodeId]) -> Bool {
  every at, node in order {
    graph.is_node(node)
      and not order[..at].has(node)
      and every input in graph.nodes[node].inputs { order[..at].has(input) }
  }
}

// The error is true of the order, which is valid up to that point.
pub spec fn is_first_mistake(graph: Graph, order: [NodeId], error: OrderError) -> Bool {
  if error is :missing(id) {
    is_valid_start(graph, order) and graph.is_node(id) and not order.has(id)
  } else {
    any at, node in order {
      is_valid_start(graph, order[..at]) and is_mistake(graph, order[..at], node, error)
    }
  }
}

spec fn is_mistake(graph: Graph, earlier: [NodeId], node: NodeId, error: OrderError) -> Bool {
  match error {
    :unknown_node(id) => id == node and not graph.is_node(node)
    :repeated(id) => id == node and earlier.has(node)
    :too_early(early) => early.node == node
      and graph.is_node(node)
      and graph.nodes[node].inputs.has(early.input)
      and not earlier.has(early.input)
    :missing(_) => false
  }
}

pub fn check_order(graph: Graph, order: [NodeId]) fails OrderError {
  claim succeeds == is_valid_order(graph, order)
  claim if fails error { is_first_mistake(graph, order, error) }

  var done = List.filled(graph.nodes.size, false)
  for at, node in order {
    invariant done.size == graph.nodes.size
      and every id in 0..done.size { done[id] == order[..at].has(id) }

    if not graph.has(node) { fail :unknown_node(node) }
    if done[node] { fail :repeated(node) }
    if graph.nodes[node].inputs.first_where(input => not done[input]) is some(input) {
      fail :too_early(EarlyNode { node, input })
    }

    done[node] = true
  }

  if done.find(false) is some(node) { fail :missing(node) }
}

pub fn order_as_added(graph: Graph) -> List<NodeId> {
  claim result == range_list(0, graph.nodes.size)
  claim is_valid_order(graph, result)

  List.filled_by(graph.nodes.size, id => id)
}

// Each node's position in a valid order.
pub fn positions_in(graph: Graph, order: [NodeId]) -> List<Size> {
  proved require is_valid_order(graph, order)
  claim result.size == graph.nodes.size

  var positions = List<Size>.filled(graph.nodes.size, 0)
  for position, node in order { positions[node] = position }
  positions
}
