// The units that a budget is in, for the claims about cost to use. None of this is ever run.

import ./graphs { Graph, NodeId }

// What it takes to look at a node and its edges.
pub spec fn node_work(graph: Graph, node: NodeId) -> Int {
  require graph.has(node)

  1 + graph.nodes[node].inputs.size + graph.nodes[node].consumers.size
}

pub spec fn work_of(graph: Graph, nodes: [NodeId]) -> Int {
  require every node in nodes { graph.has(node) }
  claim result >= nodes.size + input_count(graph, nodes)

  nodes.sum(node => node_work(graph, node))
}

pub spec fn input_count(graph: Graph, nodes: [NodeId]) -> Int {
  require every node in nodes { graph.has(node) }
  claim result >= 0

  nodes.sum(node => Int(graph.nodes[node].inputs.size))
}

// What it takes to look at the whole graph once.
pub spec fn graph_work(graph: Graph) -> Int {
  claim result > graph.nodes.size

  1 + graph.nodes.sum(node => 1 + node.inputs.size + node.consumers.size)
}
