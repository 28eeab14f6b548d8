// A depth-first order finishes all the work for one input before it starts on the next.

import graph as digraph
import ./graphs { Graph, NodeId }

// Takes a node's inputs by Sethi and Ullman's rule, as it's extended to sizes: first the one that
// needs the most memory beyond the output that it leaves behind. The nodes that nothing reads are
// taken in the same way.
pub fn depth_first_order(graph: Graph) -> List<NodeId> {
  // For each node, an estimate of the peak that it takes to compute it from nothing. Work
  // that its inputs share is counted for each of them, so the graph's total size doesn't bound it.
  var needs = List<i128>(), sorted_inputs = List<List<NodeId>>(), sinks = List<NodeId>()
  for id, node in graph.nodes {
    inputs = node.inputs.sorted_by(input => graph.nodes[input].output_size - needs[input])
    needs.push(estimated_need(graph, id, inputs, needs))
    sorted_inputs.push(inputs)
    if node.consumers.is_empty() { sinks.push(id) }
  }

  sinks.sort_by(sink => left_behind(graph, sink) - needs[sink])

  // allow(slow-guard): it's one pass over the sinks.
  digraph.Graph.of_lists(sorted_inputs).postorder(sinks).map(id => Int(id))
}

fn estimated_need(graph: Graph, id: NodeId, inputs: [NodeId], needs: [i128]) -> i128 {
  var held: i128 = 0, need: i128 = 0
  for input in inputs {
    need = max(need, held + needs[input])
    held += graph.nodes[input].output_size
  }

  max(need, held + graph.nodes[id].output_size + graph.nodes[id].scratch_size)
}

fn left_behind(graph: Graph, sink: NodeId) -> Int {
  if graph.nodes[sink].is_requested { graph.nodes[sink].output_size } else { 0 }
}
