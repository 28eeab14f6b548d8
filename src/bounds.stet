// Peaks that no order can get below. They spare the search from trying every way to approach a node
// that will never fit.

import ./graphs { Graph, Node }

pub fn lower_bound(graph: Graph) -> Int { max(hungriest_node(graph), lightest_finish(graph)) }

// Every node runs at some point, with all its inputs alive.
fn hungriest_node(graph: Graph) -> Int {
  var most = 0
  for node in graph.nodes {
    inputs = node.inputs.sum(input => Int(graph.nodes[input].output_size))
    most = max(most, inputs + node.output_size + node.scratch_size)
  }

  most
}

// The last node to run is one that nothing reads, and every requested output is alive beside it.
fn lightest_finish(graph: Graph) -> Int {
  requested = graph.nodes.sum(node => node.output_size - unrequested_size(node))
  var least: Int? = none
  for node in graph.nodes {
    if not node.consumers.is_empty() { continue }
    inputs = node.inputs.sum(input => unrequested_size(graph.nodes[input]))
    memory = requested + inputs + unrequested_size(node) + node.scratch_size
    least = min(least else memory, memory)
  }

  least else 0
}

fn unrequested_size(node: Node) -> Int {
  if node.is_requested { 0 } else { node.output_size }
}
