// Turns an order into the steps that carry it out.

import ./evaluations { Evaluation }
import ./graphs { Graph, NodeId }
import ./orders { OrderError, check_order }

pub type Step = run(NodeId) | release(NodeId)

pub data Plan {
  // The nodes, in the order that the steps run them.
  order: List<NodeId>,
  steps: List<Step>,
  // The most memory that's ever in use: the values that are alive, and the running node's scratch.
  peak: Int,
  // The position in `steps` of the first run that reaches the peak. Only an empty graph has none.
  peak_step: Size?,
  // The values that are alive during that run, including its own output, in ascending order.
  alive_at_peak: List<NodeId>,
  // Whether a completed search has shown that no order has a lower peak.
  is_optimal: Bool,
}

// Plans the releases for an order, and leaves the order as it is.
pub fn schedule(graph: Graph, order: [NodeId]) -> Plan fails OrderError {
  check_order(graph, order)

  var evaluation = Evaluation.new(graph), steps = List<Step>()
  var peak = 0, peak_step: Size? = none
  for node in order {
    memory = evaluation.memory_to_run(node)
    if peak_step is none or memory > peak { (peak, peak_step) = (memory, steps.size) }
    evaluation.run(node)
    add_steps(edit steps, evaluation, node)
  }

  alive_at_peak = if peak_step is some(at) { alive_after(graph, steps[..at + 1]) } else { [] }
  Plan { order, steps, peak, peak_step, alive_at_peak, is_optimal: false }
}

// Adds the steps for the node that has just run. Only its inputs, and its own output if nothing
// reads that, can have stopped being needed.
fn add_steps(edit steps: List<Step>, evaluation: Evaluation, node: NodeId) {
  steps.push(:run(node))
  for input in evaluation.graph.nodes[node].inputs {
    if not evaluation.is_needed(input) { steps.push(:release(input)) }
  }

  if not evaluation.is_needed(node) { steps.push(:release(node)) }
}

fn alive_after(graph: Graph, steps: [Step]) -> List<NodeId> {
  var is_alive = List.filled(graph.nodes.size, false)
  for step in steps {
    match step {
      :run(node) => is_alive[node] = true
      :release(value) => is_alive[value] = false
    }
  }

  var alive = List<NodeId>()
  for value in 0..is_alive.size {
    if is_alive[value] { alive.push(value) }
  }

  alive
}
