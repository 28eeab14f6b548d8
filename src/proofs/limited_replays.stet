part of limited_replays

// The two kinds of replay agree about steps that move nothing.
pub proof fn unmoved_steps_replay_alike(graph: Graph, steps: [Step], limited: [LimitedStep]) {
  require are_same_steps(limited, steps)

  spec end = replays.replay(graph, steps)
  claim replay(graph, limited) == Replay {
    done: end.done,
    in_memory: end.alive,
    in_storage: memory.flags_of(graph, []),
    order: end.order,
    is_sound: end.is_sound,
    peak: end.peak,
    peak_step: end.peak_step,
    total_written: 0,
    total_read: 0,
    peak_storage: 0,
  }

  if not steps.is_empty() {
    unmoved_steps_replay_alike(graph, steps[..steps.size - 1], limited[..steps.size - 1])
  }
}

pub proof fn unmoved_plan_replays(graph: Graph, plan: Plan, limited: LimitedPlan) {
  require replays.replays_as_reported(graph, plan) and is_unmoved(limited, plan)
  claim replays_as_reported(graph, limited)

  unmoved_steps_replay_alike(graph, plan.steps, limited.steps)
  done_means_in_order(graph, limited.steps)
  if plan.peak_step is some(at) {
    unmoved_steps_replay_alike(graph, plan.steps[..at + 1], limited.steps[..at + 1])
  }
}

proof fn done_means_in_order(graph: Graph, steps: [LimitedStep]) {
  spec end = replay(graph, steps)
  claim every node in 0..graph.nodes.size { end.done[node] == end.order.has(node) }

  if not steps.is_empty() { done_means_in_order(graph, steps[..steps.size - 1]) }
}
