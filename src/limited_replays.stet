// What it means to replay a plan that moves values, for the claims to use. None of this is ever
// run.

part proofs/limited_replays

import ./graphs { Graph, NodeId }
import ./limited_plans { LimitedPlan, LimitedStep, are_same_steps, is_unmoved }
import ./limits { is_enough }
import ./memory { size_of }
import ./node_flags { lists }
import ./orders { is_valid_order }
import ./plans { Plan, Step }
import ./replays

// The plan runs every node once, in steps that are all sound, and ends with just the requested
// outputs in memory. What it reports is what a replay finds.
pub spec fn replays_as_reported(graph: Graph, plan: LimitedPlan) -> Bool {
  end = replay(graph, plan.steps)
  end.is_sound
    and is_valid_order(graph, plan.order)
    and is_finished(graph, end)
    and reports(graph, plan)
}

pub spec fn is_finished(graph: Graph, end: Replay) -> Bool {
  require is_for(graph, end)

  every id, node in graph.nodes {
    end.done[id]
      and end.in_memory[id] == node.is_requested
      and (node.is_requested or not end.in_storage[id])
  }
}

pub spec fn reports(graph: Graph, plan: LimitedPlan) -> Bool {
  end = replay(graph, plan.steps)
  end.order == plan.order
    and end.peak == plan.peak
    and end.total_written == plan.total_written
    and end.total_read == plan.total_read
    and end.peak_storage == plan.peak_storage
    and match plan.peak_step {
      none => end.peak_step == -1 and plan.alive_at_peak.is_empty()
      some(at) => end.peak_step == at
        and lists(plan.alive_at_peak, replay(graph, plan.steps[..at + 1]).in_memory)
    }
}

// The harm of running out of memory, at any step.
pub spec fn stays_within(graph: Graph, steps: [LimitedStep], limit: Int) -> Bool {
  every at in 0..steps.size { memory_at_end(graph, steps[..at + 1]) <= limit }
}

// The memory that's in use during the last of the steps.
spec fn memory_at_end(graph: Graph, steps: [LimitedStep]) -> Int {
  held = size_of(graph, replay(graph, steps).in_memory)
  if steps.last() is some(:run(node)) and graph.is_node(node) {
    held + graph.nodes[node].scratch_size
  } else {
    held
  }
}

// The harm of losing a value: a step finds nothing where it looks, or a requested output is
// released or isn't in memory at the end. This goes by the steps alone, and not by a replay's
// rules.
pub spec fn loses_nothing(graph: Graph, steps: [LimitedStep]) -> Bool {
  (every at, step in steps { finds_its_values(graph, steps[..at], step) })
    and every id, node in graph.nodes {
      if node.is_requested { is_in_memory(steps, id) }
    }
}

spec fn finds_its_values(graph: Graph, earlier: [LimitedStep], step: LimitedStep) -> Bool {
  graph.is_node(node_of(step)) and match step {
    :run(node) => every input in graph.nodes[node].inputs { is_in_memory(earlier, input) }
    :release(value) => is_in_memory(earlier, value) and not graph.nodes[value].is_requested
    :spill(value) => is_in_memory(earlier, value)
    :load(value) | :evict(value) => is_in_storage(earlier, value)
  }
}

// The latest step that names the value is its run or a load.
spec fn is_in_memory(steps: [LimitedStep], value: NodeId) -> Bool {
  step = steps.last() else return false
  if node_of(step) != value { return is_in_memory(steps[..steps.size - 1], value) }
  step is :run(_) | :load(_)
}

// The value has been spilled, and not released since.
spec fn is_in_storage(steps: [LimitedStep], value: NodeId) -> Bool {
  step = steps.last() else return false
  if node_of(step) == value and step is :spill(_) | :release(_) { return step is :spill(_) }
  is_in_storage(steps[..steps.size - 1], value)
}

// Between two runs, and after the last, no release, spill or eviction follows a load.
pub spec fn loads_come_last(steps: [LimitedStep]) -> Bool {
  opaque

  every at in 1..steps.size {
    if steps[at - 1] is :load(_) { steps[at] is :load(_) | :run(_) }
  }
}

// What makes a refusal harmless: no plan, in any order, stays within the limit.
pub spec fn cannot_be_met(graph: Graph, limit: Int) -> Bool {
  every plan: LimitedPlan {
    if replays_as_reported(graph, plan) { plan.peak > limit }
  }
}

pub spec data Replay {
  // For each node, whether it has run, and where its output is.
  done: List<Bool>,
  in_memory: List<Bool>,
  in_storage: List<Bool>,
  order: List<NodeId>,
  is_sound: Bool,
  peak: Int,
  // The position of the first run or load that reached the peak, or -1 before any.
  peak_step: Int,
  total_written: Int,
  total_read: Int,
  peak_storage: Int,
}

pub spec fn is_for(graph: Graph, state: Replay) -> Bool {
  count = graph.nodes.size
  state.done.size == count and state.in_memory.size == count and state.in_storage.size == count
}

pub spec fn replay(graph: Graph, steps: [LimitedStep]) -> Replay {
  claim is_for(graph, result)
  claim -1 <= result.peak_step < steps.size

  nothing = memory.flags_of(graph, [])
  step = steps.last() else return Replay {
    done: nothing,
    in_memory: nothing,
    in_storage: nothing,
    order: [],
    is_sound: true,
    peak: 0,
    peak_step: -1,
    total_written: 0,
    total_read: 0,
    peak_storage: 0,
  }

  position = steps.size - 1
  before = replay(graph, steps[..position])
  if not graph.is_node(node_of(step)) { return Replay { ..before, is_sound: false } }
  match step {
    :run(node) => after_run(graph, before, node, position)
    :release(value) => after_release(graph, before, value)
    :spill(value) => after_spill(graph, before, value)
    :load(value) => after_load(graph, before, value, position)
    :evict(value) => after_evict(graph, before, value)
  }
}

pub spec fn node_of(step: LimitedStep) -> NodeId {
  match step {
    :run(node) | :release(node) | :spill(node) | :load(node) | :evict(node) => node
  }
}

// The values that are in memory or in storage are those that have been made and are still needed.
pub spec fn holds_what_is_needed(graph: Graph, state: Replay) -> Bool {
  require is_for(graph, state)

  every value in 0..graph.nodes.size {
    (state.in_memory[value] or state.in_storage[value]) == memory.alive(graph, state.done)[value]
  }
}

// A node may run once, while its inputs are in memory, and when all that isn't needed has been
// released.
pub spec fn after_run(graph: Graph, before: Replay, node: NodeId, position: Int) -> Replay {
  require is_for(graph, before) and graph.is_node(node)

  in_memory = before.in_memory.with_item_at(node, true)
  Replay {
    ..with_peak(before, size_of(graph, in_memory) + graph.nodes[node].scratch_size, position),
    done: before.done.with_item_at(node, true),
    in_memory,
    order: before.order + [node],
    is_sound: before.is_sound
      and not before.done[node]
      and (every input in graph.nodes[node].inputs { before.in_memory[input] })
      and holds_what_is_needed(graph, before),
  }
}

// A value may be released if it's in memory, and isn't needed.
pub spec fn after_release(graph: Graph, before: Replay, value: NodeId) -> Replay {
  require is_for(graph, before) and graph.is_node(value)

  Replay {
    ..before,
    in_memory: before.in_memory.with_item_at(value, false),
    in_storage: before.in_storage.with_item_at(value, false),
    is_sound: before.is_sound
      and before.in_memory[value]
      and not memory.is_needed(graph, before.done, value),
  }
}

// A value may be spilled if it's in memory, and has no stored copy.
pub spec fn after_spill(graph: Graph, before: Replay, value: NodeId) -> Replay {
  require is_for(graph, before) and graph.is_node(value)

  in_storage = before.in_storage.with_item_at(value, true)
  Replay {
    ..before,
    in_memory: before.in_memory.with_item_at(value, false),
    in_storage,
    is_sound: before.is_sound and before.in_memory[value] and not before.in_storage[value],
    total_written: before.total_written + graph.nodes[value].output_size,
    peak_storage: max(before.peak_storage, size_of(graph, in_storage)),
  }
}

// A value may be loaded if it's only in storage.
pub spec fn after_load(graph: Graph, before: Replay, value: NodeId, position: Int) -> Replay {
  require is_for(graph, before) and graph.is_node(value)

  in_memory = before.in_memory.with_item_at(value, true)
  Replay {
    ..with_peak(before, size_of(graph, in_memory), position),
    in_memory,
    is_sound: before.is_sound and before.in_storage[value] and not before.in_memory[value],
    total_read: before.total_read + graph.nodes[value].output_size,
  }
}

// A value may be evicted if it's in memory, and has a stored copy.
pub spec fn after_evict(graph: Graph, before: Replay, value: NodeId) -> Replay {
  require is_for(graph, before) and graph.is_node(value)

  Replay {
    ..before,
    in_memory: before.in_memory.with_item_at(value, false),
    is_sound: before.is_sound and before.in_memory[value] and before.in_storage[value],
  }
}

spec fn with_peak(before: Replay, in_use: Int, position: Int) -> Replay {
  is_new = before.peak_step == -1 or in_use > before.peak
  Replay {
    ..before,
    peak: if is_new { in_use } else { before.peak },
    peak_step: if is_new { position } else { before.peak_step },
  }
}
