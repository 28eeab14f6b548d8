part of evaluations

// How many of the nodes haven't run.
pub spec fn count_left(nodes: [NodeId], done: [Bool]) -> Int {
  opaque

  claim 0 <= result <= nodes.size
    and (result == 0) == every node in nodes { done.get(node) != false }

  nodes.count(node => done.get(node) == false)
}

proof fn count_left_with_flag(nodes: [NodeId], done: [Bool], node: NodeId, flag: Bool) {
  require are_ascending(nodes, 0, done.size) and 0 <= node < done.size and done[node] != flag
  claim count_left(nodes, done.with_item_at(node, flag))
    == count_left(nodes, done) + if not nodes.has(node) { 0 } else if flag { -1 } else { 1 }
}

pub proof fn counts_with_flag(graph: Graph, done: [Bool], node: NodeId, flag: Bool) {
  require done.size == graph.nodes.size and graph.is_node(node) and done[node] != flag

  spec after = done.with_item_at(node, flag)
  spec change = if flag { -1 } else { 1 }
  claim every id, other in graph.nodes {
    count_left(other.inputs, after)
      == count_left(other.inputs, done)
        + if graph.nodes[node].consumers.has(id) { change } else { 0 }
  }

  claim every id, other in graph.nodes {
    count_left(other.consumers, after)
      == count_left(other.consumers, done)
        + if graph.nodes[node].inputs.has(id) { change } else { 0 }
  }
}
