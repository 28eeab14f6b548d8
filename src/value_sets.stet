// A set of a graph's values, which knows how much room they take together.

import ./graphs { Graph, NodeId }

pub type ValueSet {
  pub readonly graph: read Graph,
  // For each node, whether its output is in the set.
  pub readonly flags: List<Bool>,
  pub readonly total_size: Int,
}

pub fn ValueSet.new(graph: Graph) -> ValueSet {
  ValueSet { graph, flags: List.filled(graph.nodes.size, false), total_size: 0 }
}

pub fn ValueSet.add(edit self, value: NodeId) {
  if not @flags[value] { @total_size += @graph.nodes[value].output_size }
  @flags[value] = true
}

pub fn ValueSet.remove(edit self, value: NodeId) {
  if @flags[value] { @total_size -= @graph.nodes[value].output_size }
  @flags[value] = false
}
