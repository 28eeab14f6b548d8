// A depth-first order finishes all the work for one input before it starts on the next.

part proofs/depth_first

import ./graphs { Graph, NodeId }
import ./memory
import ./orders { is_valid_order, is_valid_start, order_as_added }

// Works as a program with no plan would. It takes the nodes that nothing reads, and each node's
// inputs, lowest id first. That keeps neighbours together, where they may share their inputs.
pub fn on_demand_order(graph: Graph) -> List<NodeId> {
  claim is_valid_order(graph, result)
  claim never panics
  claim terminates

  sinks = order_as_added(graph).filter(id => graph.nodes[id].consumers.is_empty())
  postorder(graph, graph.nodes.map(node => node.inputs), sinks)
}

// Takes a node's inputs by Sethi and Ullman's rule, as it's extended to sizes: first the one that
// needs the most memory beyond the output that it leaves behind. The nodes that nothing reads are
// taken in the same way.
pub fn depth_first_order(graph: Graph) -> List<NodeId> {
  claim is_valid_order(graph, result)
  claim terminates

  // For each node, an estimate of the peak that it takes to compute it from nothing. Work
  // that its inputs share is counted for each of them, so the graph's total size doesn't bound it.
  var needs = List<i128>(), sorted_inputs = List<List<NodeId>>(), sinks = List<NodeId>()
  for id, node in graph.nodes {
    invariant needs.size == id and are_bounded(needs)  // That's why an i128 is enough.
    invariant sorted_inputs.size == id and lists_inputs(graph, sorted_inputs)

    inputs = neediest_first(graph, id, needs)
    needs.push(estimated_need(graph, id, inputs, needs))
    sorted_inputs.push(inputs)
    if node.consumers.is_empty() { sinks.push(id) }
  }

  sort_sinks(edit sinks, graph, needs)
  postorder(graph, sorted_inputs, sinks)
}

fn neediest_first(graph: Graph, id: NodeId, needs: [i128]) -> List<NodeId> {
  proved require graph.is_node(id) and needs.size == id and are_bounded(needs)
  claim lists_inputs_of(graph, id, result) and fit_beside(graph, id, result)

  proof memory.inputs_fit(graph, id)
  graph.nodes[id].inputs.sorted_by(input => graph.nodes[input].output_size - needs[input])
}

fn sort_sinks(edit sinks: List<NodeId>, graph: Graph, needs: [i128]) {
  proved require needs.size == graph.nodes.size and are_bounded(needs)
  proved require lists_sinks(graph, sinks, graph.nodes.size)
  claim lists_sinks(graph, sinks, graph.nodes.size)

  sinks.sort_by(sink => left_behind(graph, sink) - needs[sink])
}

// Takes the sinks in turn, and puts each node right after the last of its inputs. It keeps its own
// stack, since a graph can be deeper than a recursion.
fn postorder(graph: Graph, inputs: [List<NodeId>], sinks: [NodeId]) -> List<NodeId> {
  proved require inputs.size == graph.nodes.size and lists_inputs(graph, inputs)
  proved require lists_sinks(graph, sinks, graph.nodes.size)
  claim is_valid_order(graph, result)

  var order = List<NodeId>(), is_done = List.filled(inputs.size, false)

  // For each node, how many of its first inputs are known to be done.
  var passed = List<Size>.filled(inputs.size, 0)
  var stack = List<NodeId>()
  for at, sink in sinks {
    invariant has_walked(graph, inputs, order, is_done, passed) and stack.is_empty()

    if is_done[sink] { continue }
    stack.push(sink)
    while stack.last() is some(node) {
      invariant has_walked(graph, inputs, order, is_done, passed) and is_descent(stack, is_done)
      invariant every earlier in sinks[..at] { is_done[earlier] }
      invariant if stack.is_empty() { is_done[sink] } else { stack[0] == sink }
      decreases (
        is_done.count(flag => not flag),
        stack.last() else 0,
        if stack.last() is some(top) { inputs[top].size - passed[top] } else { 0 },
      )

      input = inputs[node].get(passed[node]) else {
        order.push(node)
        is_done[node] = true
        _ = stack.pop()
        continue
      }

      if is_done[input] { passed[node] += 1 } else { stack.push(input) }
    }
  }

  prove every node in 0..graph.nodes.size { order.has(node) } by {
    sinks_come_last(graph, order, node)
  }

  order
}

fn estimated_need(graph: Graph, id: NodeId, inputs: [NodeId], needs: [i128]) -> i128 {
  proved require graph.is_node(id) and needs.size == id and are_bounded(needs)
  proved require lists_inputs_of(graph, id, inputs) and fit_beside(graph, id, inputs)
  claim 0 <= result <= most_needed(id)

  var held: i128 = 0, need: i128 = 0
  for at, input in inputs {
    invariant held == inputs[..at].sum(earlier => Int(graph.nodes[earlier].output_size))

    need = max(need, held + needs[input])
    held += graph.nodes[input].output_size
  }

  max(need, held + graph.nodes[id].output_size + graph.nodes[id].scratch_size)
}

fn left_behind(graph: Graph, sink: NodeId) -> Int {
  require graph.has(sink)

  if graph.nodes[sink].is_requested { graph.nodes[sink].output_size } else { 0 }
}
