// What it means to replay a plan's steps, for the claims to use. None of this is ever run.

part proofs/replays

import ./graphs { Graph, NodeId }
import ./memory
import ./node_flags { lists }
import ./orders { is_valid_order }
import ./plans { Plan, Step }

// The plan runs every node once, in steps that are all sound, and ends with just the requested
// outputs alive. What it reports is what a replay finds.
pub spec fn replays_as_reported(graph: Graph, plan: Plan) -> Bool {
  end = replay(graph, plan.steps)
  end.is_sound
    and end.order == plan.order
    and is_valid_order(graph, plan.order)
    and (every id, node in graph.nodes { end.alive[id] == node.is_requested })
    and end.peak == plan.peak
    and plan.peak == memory.peak_of(graph, plan.order)
    and match plan.peak_step {
      none => end.peak_step == -1 and plan.alive_at_peak.is_empty()
      some(at) =>
        end.peak_step == at and lists(plan.alive_at_peak, replay(graph, plan.steps[..at + 1]).alive)
    }
}

// The harm that the rules are there to prevent: losing a value that's requested, or that a later
// step reads.
pub spec fn loses_nothing(graph: Graph, steps: [Step]) -> Bool {
  every at, step in steps {
    if step is :release(value) {
      graph.is_node(value)
        and not graph.nodes[value].is_requested
        and every later in at..steps.size {
          if steps[later] is :run(node) {
            graph.is_node(node) and not graph.nodes[node].inputs.has(value)
          }
        }
    }
  }
}

pub spec data Replay {
  // For each node, whether it has run, and whether its output has been made and not released.
  done: List<Bool>,
  alive: List<Bool>,
  order: List<NodeId>,
  is_sound: Bool,
  peak: Int,
  // The position of the first run that reached the peak, or -1 before any run.
  peak_step: Int,
}

pub spec fn replay(graph: Graph, steps: [Step]) -> Replay {
  claim result.done.size == graph.nodes.size and result.alive.size == graph.nodes.size
  claim -1 <= result.peak_step < steps.size

  nothing = memory.flags_of(graph, [])
  step = steps.last() else return Replay {
    done: nothing,
    alive: nothing,
    order: [],
    is_sound: true,
    peak: 0,
    peak_step: -1,
  }

  before = replay(graph, steps[..steps.size - 1])
  match step {
    :run(node) if graph.is_node(node) => after_run(graph, before, node, steps.size - 1)
    :release(value) if graph.is_node(value) => after_release(graph, before, value)
    else => Replay { ..before, is_sound: false }
  }
}

// A node may run once, while its inputs are alive, and when all that isn't needed has been
// released.
pub spec fn after_run(graph: Graph, before: Replay, node: NodeId, position: Int) -> Replay {
  require before.done.size == graph.nodes.size and before.alive.size == graph.nodes.size
  require graph.is_node(node)

  alive = before.alive.with_item_at(node, true)
  in_use = memory.size_of(graph, alive) + graph.nodes[node].scratch_size
  is_new_peak = before.peak_step == -1 or in_use > before.peak
  Replay {
    done: before.done.with_item_at(node, true),
    alive,
    order: before.order + [node],
    is_sound: before.is_sound
      and not before.done[node]
      and (every input in graph.nodes[node].inputs { before.alive[input] })
      and before.alive == memory.alive(graph, before.done),
    peak: if is_new_peak { in_use } else { before.peak },
    peak_step: if is_new_peak { position } else { before.peak_step },
  }
}

// A value may be released if it's alive, and isn't needed.
pub spec fn after_release(graph: Graph, before: Replay, value: NodeId) -> Replay {
  require before.done.size == graph.nodes.size and before.alive.size == graph.nodes.size
  require graph.is_node(value)

  Replay {
    ..before,
    alive: before.alive.with_item_at(value, false),
    is_sound: before.is_sound
      and before.alive[value]
      and not memory.is_needed(graph, before.done, value),
  }
}
