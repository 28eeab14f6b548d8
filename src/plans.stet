// Turns an order into the steps that carry it out.

import ./evaluations { Evaluation }
import ./graphs { Graph, NodeId }
import ./memory
import ./node_flags { flagged, lists }
import ./orders { OrderError, check_order, is_first_mistake, is_valid_order }
import ./replays { Replay, after_run, loses_nothing, replay, replays_as_reported }

pub type Step = run(NodeId) | release(NodeId)

pub data Plan {
  // The nodes, in the order that the steps run them.
  order: List<NodeId>,
  steps: List<Step>,
  // The most memory that's ever in use: the values that are alive, and the running node's scratch.
  peak: Int,
  // The position in `steps` of the first run that reaches the peak. Only an empty graph has none.
  peak_step: Size?,
  // The values that are alive during that run, including its own output, in ascending order.
  alive_at_peak: List<NodeId>,
  // Whether a completed search has shown that no order has a lower peak.
  is_optimal: Bool,
}

// Plans the releases for an order, and leaves the order as it is.
pub fn schedule(graph: Graph, order: [NodeId]) -> Plan fails OrderError {
  claim succeeds == is_valid_order(graph, order)
  claim if fails error { is_first_mistake(graph, order, error) }
  claim if succeeds { result.order == order and not result.is_optimal }
  claim if succeeds { replays_as_reported(graph, result) }
  claim if succeeds { loses_nothing(graph, result.steps) }

  check_order(graph, order)

  var evaluation = Evaluation.new(graph), steps = List<Step>()
  var peak = 0, peak_step: Size? = none
  for at, node in order {
    spec so_far = replay(graph, steps)

    invariant evaluation.graph == graph
      and evaluation.state() == memory.flags_of(graph, order[..at])

    // Replaying the steps so far leads to where the evaluation is.
    invariant so_far.is_sound and so_far.order == order[..at] and so_far.done == evaluation.state()
    invariant so_far.alive == memory.alive(graph, so_far.done)
    invariant so_far.peak == peak
      and so_far.peak_step == (if peak_step is some(step) { Int(step) } else { -1 })
    invariant peak == memory.peak_of(graph, order[..at]) and (peak_step is not none or peak == 0)

    prove memory.is_ready(graph, so_far.done, node)
    prove so_far.done.with_item_at(node, true) == memory.flags_of(graph, order[..at + 1])
    proof memory.size_with_flag(graph, so_far.alive, node, true)
    prove every input in graph.nodes[node].inputs { so_far.alive[input] } by {
      prove graph.nodes[input].consumers.has(node)
    }

    in_use = evaluation.memory_to_run(node)
    if peak_step is none or in_use > peak { (peak, peak_step) = (in_use, steps.size) }
    evaluation.run(node)
    spec earlier = steps
    steps.push(:run(node))
    prove replay(graph, steps) == after_run(graph, so_far, node, earlier.size)
    add_releases(edit steps, evaluation, node)
    prove replay(graph, steps).alive == memory.alive(graph, evaluation.state()) by {
      memory.only_inputs_stop_being_needed(graph, so_far.done, node)
    }
  }

  proof replays.sound_steps_lose_nothing(graph, steps)
  proof replays.sound_steps_name_nodes(graph, steps)
  alive_at_peak = if peak_step is some(at) { alive_after(graph, steps[..at + 1]) } else { [] }
  Plan { order, steps, peak, peak_step, alive_at_peak, is_optimal: false }
}

// Adds the releases for the node that has just run. Only its inputs, and its own output if nothing
// reads that, can have stopped being needed.
fn add_releases(edit steps: List<Step>, evaluation: Evaluation, node: NodeId) {
  spec graph = evaluation.graph
  spec before = replay(graph, old steps)
  proved require graph.is_node(node) and replay(graph, steps).done == evaluation.state()
  proved require replay(graph, steps).alive[node]
    and every input in graph.nodes[node].inputs { replay(graph, steps).alive[input] }
  claim only_released(graph, before, replay(graph, steps), graph.nodes[node].inputs + [node])

  inputs = evaluation.graph.nodes[node].inputs
  for at, input in inputs {
    invariant only_released(graph, before, replay(graph, steps), inputs[..at])

    if not evaluation.is_needed(input) { steps.push(:release(input)) }
  }

  if not evaluation.is_needed(node) { steps.push(:release(node)) }
}

// The only change is that those of the values that aren't needed have been released.
spec fn only_released(graph: Graph, before: Replay, after: Replay, values: [NodeId]) -> Bool {
  require before.done.size == graph.nodes.size and before.alive.size == graph.nodes.size
  require after.alive.size == graph.nodes.size

  after == Replay { ..before, alive: after.alive } and every value in 0..graph.nodes.size {
    after.alive[value]
      == (before.alive[value]
        and (not values.has(value) or memory.is_needed(graph, before.done, value)))
  }
}

fn alive_after(graph: Graph, steps: [Step]) -> List<NodeId> {
  proved require every step in steps { graph.is_node(replays.node_of(step)) }
  claim lists(result, replay(graph, steps).alive)

  var is_alive = List.filled(graph.nodes.size, false)
  for at, step in steps {
    invariant is_alive == replay(graph, steps[..at]).alive

    match step {
      :run(node) => is_alive[node] = true
      :release(value) => is_alive[value] = false
    }
  }

  flagged(is_alive)
}
