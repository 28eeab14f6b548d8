// What makes an order valid: it has every node once, and each comes after its inputs.

import ./graphs { Graph, NodeId }

pub type OrderError =
  | unknown_node(NodeId)
  | repeated(NodeId)
  | too_early(EarlyNode)
  | missing(NodeId)

pub data EarlyNode { node: NodeId, input: NodeId }

OrderError is Shown {
  fn text(self) -> Text {
    match self {
      :unknown_node(id) => "the order has node {id}, which isn't in the graph"
      :repeated(id) => "the order runs node {id} twice"
      :too_early(early) => "the order runs node {early.node} before its input {early.input}"
      :missing(id) => "the order leaves out node {id}"
    }
  }
}

// Fails with the first mistake in the order, if it has one.
pub fn check_order(graph: Graph, order: [NodeId]) fails OrderError {
  var done = List.filled(graph.nodes.size, false)
  for node in order {
    if not graph.has(node) { fail :unknown_node(node) }
    if done[node] { fail :repeated(node) }
    if graph.nodes[node].inputs.first_where(input => not done[input]) is some(input) {
      fail :too_early(EarlyNode { node, input })
    }

    done[node] = true
  }

  if done.find(false) is some(node) { fail :missing(node) }
}

pub fn order_as_added(graph: Graph) -> List<NodeId> { List.filled_by(graph.nodes.size, id => id) }

// Each node's position in a valid order.
pub fn positions_in(order: [NodeId]) -> List<Size> {
  var positions = List<Size>.filled(order.size, 0)
  for position, node in order { positions[node] = position }
  positions
}
