// The spec's account of memory, in terms that the claims can use. None of this is ever run. `done`
// says for each node whether it has run.

part proofs/memory

import ./graphs { Graph, NodeId, are_ascending }

pub spec fn is_ready(graph: Graph, done: [Bool], node: NodeId) -> Bool {
  require done.size == graph.nodes.size

  graph.is_node(node) and not done[node] and every input in graph.nodes[node].inputs { done[input] }
}

// A value is needed until its last consumer has run, or for good if it was requested.
pub spec fn is_needed(graph: Graph, done: [Bool], value: NodeId) -> Bool {
  require done.size == graph.nodes.size and graph.is_node(value)

  graph.nodes[value].is_requested
    or any consumer in graph.nodes[value].consumers { not done[consumer] }
}

// For each node, whether its output has been made and is still needed.
pub spec fn alive(graph: Graph, done: [Bool]) -> [Bool] {
  opaque

  require done.size == graph.nodes.size
  claim result.size == done.size
  claim every value in 0..done.size {
    result[value] == (done[value] and is_needed(graph, done, value))
  }

  range_list(0, done.size).map(value => done[value] and is_needed(graph, done, value))
}

// The total size of the outputs that are flagged.
pub spec fn size_of(graph: Graph, flags: [Bool]) -> Int {
  opaque

  require flags.size == graph.nodes.size
  claim result >= 0

  range_list(0, flags.size)
    .sum(value => if flags[value] { graph.nodes[value].output_size } else { 0 })
}

pub spec fn held(graph: Graph, done: [Bool]) -> Int {
  require done.size == graph.nodes.size

  size_of(graph, alive(graph, done))
}

pub spec fn memory_to_run(graph: Graph, done: [Bool], node: NodeId) -> Int {
  require done.size == graph.nodes.size and graph.is_node(node)

  held(graph, done) + graph.nodes[node].output_size + graph.nodes[node].scratch_size
}

// For each node, whether it's one of these.
pub spec fn flags_of(graph: Graph, nodes: [NodeId]) -> [Bool] {
  opaque

  claim result.size == graph.nodes.size
  claim every node in 0..result.size { result[node] == nodes.has(node) }

  range_list(0, graph.nodes.size).map(node => nodes.has(node))
}

// The peak of an order, if each value is released as soon as it can be.
pub spec fn peak_of(graph: Graph, order: [NodeId]) -> Int {
  require every node in order { graph.is_node(node) }
  claim result >= 0

  last = order.last() else return 0
  earlier = order[..order.size - 1]
  max(peak_of(graph, earlier), memory_to_run(graph, flags_of(graph, earlier), last))
}

// A node's inputs, output and scratch space together.
pub spec fn memory_alone(graph: Graph, id: NodeId) -> Int {
  require graph.is_node(id)

  node = graph.nodes[id]
  node.inputs.sum(input => Int(graph.nodes[input].output_size))
    + node.output_size
    + node.scratch_size
}

pub spec fn requested_size(graph: Graph) -> Int {
  graph.nodes.sum(node => if node.is_requested { Int(node.output_size) } else { 0 })
}
