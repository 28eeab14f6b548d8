// Peaks that no order can get below. They spare the search from trying every way to approach a node
// that will never fit.

part proofs/bounds

import ./graphs { Graph, Node, NodeId }
import ./memory { alive, flags_of, memory_alone, peak_of, requested_size }
import ./optimality { no_order_below, peak_covers_each_run }
import ./orders { is_valid_order }

pub fn lower_bound(graph: Graph) -> Int {
  claim result >= 0 and no_order_below(graph, result)

  max(hungriest_node(graph), lightest_finish(graph))
}

// Every node runs at some point, with all its inputs alive.
fn hungriest_node(graph: Graph) -> Int {
  claim result >= 0 and no_order_below(graph, result)

  var most = 0
  for id in 0..graph.nodes.size {
    proof every_order_runs(graph, id)
    most = max(most, need_of_node(graph, id))
  }

  most
}

// A node's inputs, output and scratch space together.
pub fn need_of_node(graph: Graph, id: NodeId) -> Int {
  proved require graph.is_node(id)
  claim result >= 0 and result == memory_alone(graph, id)

  node = graph.nodes[id]
  proof memory.inputs_fit(graph, id)
  prove 0 <= node.inputs.sum(input => Int(graph.nodes[input].output_size)) <= graph.total_size
  inputs = node.inputs.sum(input => Int(graph.nodes[input].output_size))
  inputs + node.output_size + node.scratch_size
}

// All the requested outputs together.
pub fn need_of_requests(graph: Graph) -> Int {
  claim result >= 0 and result == requested_size(graph)

  // With an i128, only the whole sum has to be proved to fit.
  prove 0 <= requested_size(graph) <= graph.total_size
  Int(graph.nodes.sum(node => i128(node.output_size - unrequested_size(node))))
}

// The last node to run is one that nothing reads, and every requested output is alive beside it.
fn lightest_finish(graph: Graph) -> Int {
  claim no_order_below(graph, result)

  requested = need_of_requests(graph)
  var least: Int? = none
  for id, node in graph.nodes {
    invariant every sink in 0..id {
      if graph.nodes[sink].consumers.is_empty() {
        least is some(low) and low <= memory_as_last(graph, sink)
      }
    }

    invariant id > 0 or least is none

    if not node.consumers.is_empty() { continue }
    proof last_run_fits(graph, id)
    prove node.inputs.sum(input => unrequested_size(graph.nodes[input])) >= 0
    inputs = node.inputs.sum(input => unrequested_size(graph.nodes[input]))
    in_use = requested + inputs + unrequested_size(node) + node.scratch_size
    least = min(least else in_use, in_use)
  }

  prove every order: List<NodeId> {
    if is_valid_order(graph, order) { peak_of(graph, order) >= (least else 0) }
  } by {
    if order.size > 0 { last_run_of(graph, order) }
  }

  least else 0
}

fn unrequested_size(node: Node) -> Int {
  if node.is_requested { 0 } else { node.output_size }
}
