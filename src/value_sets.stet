// A set of a graph's values, which knows how much room they take together.

import ./graphs { Graph, NodeId }
import ./memory

pub type ValueSet {
  pub readonly graph: read Graph,
  // For each node, whether its output is in the set.
  pub readonly flags: List<Bool>,
  pub readonly total_size: Int,
}
  claim @flags.size == @graph.nodes.size
  claim @total_size == memory.size_of(@graph, @flags)

pub fn ValueSet.new(graph: Graph) -> ValueSet {
  claim result.graph == graph and result.flags == memory.flags_of(graph, [])

  ValueSet { graph, flags: List.filled(graph.nodes.size, false), total_size: 0 }
}

pub fn ValueSet.add(edit self, value: NodeId) {
  proved require @graph.is_node(value)
  claim @graph == old @graph and @flags == (old @flags).with_item_at(value, true)

  proof memory.size_with_flag(@graph, @flags, value, true)
  proof memory.size_fits(@graph, @flags.with_item_at(value, true))
  if not @flags[value] { @total_size += @graph.nodes[value].output_size }
  @flags[value] = true
}

pub fn ValueSet.remove(edit self, value: NodeId) {
  proved require @graph.is_node(value)
  claim @graph == old @graph and @flags == (old @flags).with_item_at(value, false)

  proof memory.size_with_flag(@graph, @flags, value, false)
  if @flags[value] { @total_size -= @graph.nodes[value].output_size }
  @flags[value] = false
}
