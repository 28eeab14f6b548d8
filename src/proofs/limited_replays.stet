part of limited_replays

// The two kinds of replay agree about steps that move nothing.
pub proof fn unmoved_steps_replay_alike(graph: Graph, steps: [Step], limited: [LimitedStep]) {
  require are_same_steps(limited, steps)

  spec end = replays.replay(graph, steps)
  claim replay(graph, limited) == Replay {
    done: end.done,
    in_memory: end.alive,
    in_storage: memory.flags_of(graph, []),
    order: end.order,
    is_sound: end.is_sound,
    peak: end.peak,
    peak_step: end.peak_step,
    total_written: 0,
    total_read: 0,
    peak_storage: 0,
  }

  if not steps.is_empty() {
    unmoved_steps_replay_alike(graph, steps[..steps.size - 1], limited[..steps.size - 1])
  }
}

pub proof fn unmoved_plan_replays(graph: Graph, plan: Plan, limited: LimitedPlan) {
  require replays.replays_as_reported(graph, plan) and is_unmoved(limited, plan)
  claim replays_as_reported(graph, limited)

  unmoved_steps_replay_alike(graph, plan.steps, limited.steps)
  done_means_in_order(graph, limited.steps)
  if plan.peak_step is some(at) {
    unmoved_steps_replay_alike(graph, plan.steps[..at + 1], limited.steps[..at + 1])
  }
}

proof fn done_means_in_order(graph: Graph, steps: [LimitedStep]) {
  spec end = replay(graph, steps)
  claim every node in 0..graph.nodes.size { end.done[node] == end.order.has(node) }

  if not steps.is_empty() { done_means_in_order(graph, steps[..steps.size - 1]) }
}

pub proof fn sound_plan_does_no_harm(graph: Graph, plan: LimitedPlan) {
  require replays_as_reported(graph, plan)
  claim stays_within(graph, plan.steps, plan.peak) and loses_nothing(graph, plan.steps)

  peak_covers_each_step(graph, plan.steps)
  sound_steps_find_their_values(graph, plan.steps)
}

pub proof fn peak_covers_each_step(graph: Graph, steps: [LimitedStep]) {
  require replay(graph, steps).is_sound

  spec end = replay(graph, steps)
  claim size_of(graph, end.in_memory) <= end.peak and (end.peak_step != -1 or end.peak == 0)
  claim stays_within(graph, steps, end.peak)

  if steps.last() is some(last) {
    spec earlier = steps[..steps.size - 1]
    peak_covers_each_step(graph, earlier)
  }
}

proof fn sound_steps_find_their_values(graph: Graph, steps: [LimitedStep]) {
  require replay(graph, steps).is_sound

  spec end = replay(graph, steps)
  claim every value in 0..graph.nodes.size {
    end.in_memory[value] == is_in_memory(steps, value)
      and end.in_storage[value] == is_in_storage(steps, value)
  }

  claim every at, step in steps { finds_its_values(graph, steps[..at], step) }

  if steps.last() is some(last) {
    spec earlier = steps[..steps.size - 1]
    sound_steps_find_their_values(graph, earlier)
  }
}

pub proof fn too_little_cannot_be_met(graph: Graph, limit: Int) {
  claim is_enough(graph, limit) or cannot_be_met(graph, limit)

  prove every plan: LimitedPlan {
    if replays_as_reported(graph, plan) { is_enough(graph, plan.peak) }
  } by {
    peak_is_enough(graph, plan)
  }
}

proof fn peak_is_enough(graph: Graph, plan: LimitedPlan) {
  require replays_as_reported(graph, plan)
  claim is_enough(graph, plan.peak)

  spec end = replay(graph, plan.steps)
  peak_covers_each_step(graph, plan.steps)
  peak_covers_each_node(graph, plan.steps)
  prove end.in_memory == memory.alive(graph, end.done)
  memory.held_at_the_end(graph, end.done)  // The requested outputs are all in memory together.
}

proof fn peak_covers_each_node(graph: Graph, steps: [LimitedStep]) {
  require replay(graph, steps).is_sound

  spec end = replay(graph, steps)
  claim every node in 0..graph.nodes.size {
    if end.done[node] {
      end.peak_step != -1 and memory.memory_alone(graph, node) <= end.peak
    }
  }

  if steps.last() is some(last) {
    spec earlier = steps[..steps.size - 1]
    peak_covers_each_node(graph, earlier)
    if last is :run(node) {
      spec all = replay(graph, earlier).in_memory
      spec inputs = graph.nodes[node].inputs
      spec others = range_list(0, all.size).map(value => all[value] and not inputs.has(value))
      memory.size_differs_among(graph, all, others, inputs)
      memory.size_with_flag(graph, all, node, true)
      prove memory.size_among(graph, inputs, others) == 0
      prove memory.size_among(graph, inputs, all)
        == inputs.sum(input => Int(graph.nodes[input].output_size))
    }
  }
}
