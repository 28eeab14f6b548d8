part of depth_first

// A node's estimate is at most one whole graph more than an earlier node's.
spec fn most_needed(id: NodeId) -> Int { (id + 1) * (1 << 63) }

spec fn are_bounded(needs: [i128]) -> Bool {
  every id, need in needs { 0 <= need <= most_needed(id) }
}

spec fn lists_inputs_of(graph: Graph, id: NodeId, listed: [NodeId]) -> Bool {
  require graph.is_node(id)

  (every input in listed { 0 <= input < id })
    and every input in graph.nodes[id].inputs { listed.has(input) }
}

// With the node's output and scratch space, they take no more than the whole graph.
spec fn fit_beside(graph: Graph, id: NodeId, inputs: [NodeId]) -> Bool {
  require graph.is_node(id) and lists_inputs_of(graph, id, inputs)

  inputs.sum(input => Int(graph.nodes[input].output_size))
      + graph.nodes[id].output_size
      + graph.nodes[id].scratch_size
    <= graph.total_size
}

// For each of the first nodes, its inputs in some order.
spec fn lists_inputs(graph: Graph, inputs: [List<NodeId>]) -> Bool {
  require inputs.size <= graph.nodes.size

  every id, listed in inputs { lists_inputs_of(graph, id, listed) }
}

// Of the first `count` nodes, those that nothing reads.
spec fn lists_sinks(graph: Graph, sinks: [NodeId], count: Int) -> Bool {
  require count <= graph.nodes.size

  (every sink in sinks { 0 <= sink < count }) and every id in 0..count {
    if graph.nodes[id].consumers.is_empty() { sinks.has(id) }
  }
}

spec fn has_walked(
  graph: Graph,
  inputs: [List<NodeId>],
  order: [NodeId],
  is_done: [Bool],
  passed: [Size],
) -> Bool {
  require inputs.size == graph.nodes.size and lists_inputs(graph, inputs)

  is_done.size == inputs.size
    and passed.size == inputs.size
    and is_valid_start(graph, order)
    and (every id, flag in is_done { flag == order.has(id) })
    and every id, count in passed {
      count <= inputs[id].size and every at in 0..count { is_done[inputs[id][at]] }
    }
}

// The stack only has nodes that aren't done, and each is an earlier one than those under it.
spec fn is_descent(stack: [NodeId], is_done: [Bool]) -> Bool {
  every j, node in stack {
    0 <= node < is_done.size and not is_done[node] and every i in 0..j { stack[i] > node }
  }
}

// Every node leads to a sink, so once those have run, all have.
proof fn sinks_come_last(graph: Graph, order: [NodeId], node: NodeId) {
  require is_valid_start(graph, order) and graph.is_node(node)
  require every id, other in graph.nodes {
    if other.consumers.is_empty() { order.has(id) }
  }

  decreases graph.nodes.size - node
  claim order.has(node)

  if graph.nodes[node].consumers.first() is some(consumer) {
    sinks_come_last(graph, order, consumer)
  }
}
