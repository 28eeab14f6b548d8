part of loading

// The steps load the value before they run anything.
spec fn is_due(steps: [LimitedStep], value: NodeId) -> Bool {
  step = steps.first() else return false
  if step is :run(_) { return false }
  (step is :load(loaded) and loaded == value) or is_due(steps[1..], value)
}

// The early steps get to where the late ones do, but have also read some of the values that are due
// in the steps to come.
spec fn is_ahead(
  graph: Graph,
  early: [LimitedStep],
  late: [LimitedStep],
  to_come: [LimitedStep],
) -> Bool {
  opaque

  (ahead, behind) = (replay(graph, early), replay(graph, late))
  ahead.is_sound
    and without_loads(early) == without_loads(late)
    and ahead.done == behind.done
    and ahead.order == behind.order
    and ahead.in_storage == behind.in_storage
    and ahead.peak_storage == behind.peak_storage
    and ahead.total_written == behind.total_written
    and ahead.total_read - behind.total_read
      == size_of(graph, ahead.in_memory) - size_of(graph, behind.in_memory)
    and every value in 0..graph.nodes.size {
      ahead.in_memory[value] == behind.in_memory[value]
        or (ahead.in_memory[value] and behind.in_storage[value] and is_due(to_come, value))
    }
}

spec fn has_room(graph: Graph, in_memory: [Bool], node: NodeId, limit: Int) -> Bool {
  require in_memory.size == graph.nodes.size and graph.is_node(node)

  size_of(graph, in_memory) + graph.nodes[node].output_size + graph.nodes[node].scratch_size
    <= limit
}

proof fn what_is_due(graph: Graph, steps: [LimitedStep], at: Int) {
  require 0 <= at < steps.size
  claim every value in 0..graph.nodes.size {
    is_due(steps[at..], value) == match steps[at] {
      :run(_) => false
      :load(loaded) => loaded == value or is_due(steps[at + 1..], value)
      else => is_due(steps[at + 1..], value)
    }
  }
}

// At a run and at the end, nothing is due, so the late steps have caught up.
proof fn is_level(graph: Graph, early: [LimitedStep], late: [LimitedStep], to_come: [LimitedStep]) {
  require is_ahead(graph, early, late, to_come) and (to_come.is_empty() or to_come[0] is :run(_))

  spec ahead = replay(graph, early)
  claim ahead == limited_replays.Replay {
    ..replay(graph, late),
    peak: ahead.peak,
    peak_step: ahead.peak_step,
    is_sound: true,
  }

  claim without_loads(early) == without_loads(late)

  prove ahead.in_memory == replay(graph, late).in_memory
}

proof fn load_gets_ahead(
  graph: Graph,
  early: [LimitedStep],
  late: [LimitedStep],
  to_come: [LimitedStep],
  step: LimitedStep,
) {
  spec value = node_of(step)
  spec ahead = replay(graph, early)

  require is_ahead(graph, early, late, to_come) and step is :load(_) and graph.is_node(value)
  require is_due(to_come, value) and ahead.in_storage[value] and not ahead.in_memory[value]

  claim is_ahead(graph, early + [step], late, to_come)
  claim size_of(graph, ahead.in_memory.with_item_at(value, true))
    == size_of(graph, ahead.in_memory) + graph.nodes[value].output_size

  one_more_step(graph, early, step)
}

// What one more step does to a replay.
proof fn one_more_step(graph: Graph, steps: [LimitedStep], step: LimitedStep) {
  spec value = node_of(step)
  spec before = replay(graph, steps)
  spec after = replay(graph, steps + [step])

  require graph.is_node(value)

  claim after == match step {
    :run(_) => limited_replays.after_run(graph, before, value, steps.size)
    :release(_) => limited_replays.after_release(graph, before, value)
    :spill(_) => limited_replays.after_spill(graph, before, value)
    :load(_) => limited_replays.after_load(graph, before, value, steps.size)
    :evict(_) => limited_replays.after_evict(graph, before, value)
  }

  claim without_loads(steps + [step])
    == if step is :load(_) { without_loads(steps) } else { without_loads(steps) + [step] }
  claim size_of(graph, after.in_memory)
    == size_of(graph, before.in_memory)
      + (if step is :run(_) | :load(_) { graph.nodes[value].output_size } else { 0 })
      - (if before.in_memory[value] { graph.nodes[value].output_size } else { 0 })

  memory.size_with_flag(graph, before.in_memory, value, step is :run(_) | :load(_))
}

// A step that's sound after the late steps is sound after the early ones, unless it's a load that
// they've made already.
proof fn step_stays_ahead(
  graph: Graph,
  early: [LimitedStep],
  late: [LimitedStep],
  to_come: [LimitedStep],
) {
  require not to_come.is_empty()

  spec step = to_come[0]

  require is_ahead(graph, early, late, to_come) and step is not :run(_)
  require graph.is_node(node_of(step)) and replay(graph, late + [step]).is_sound

  claim if step is :load(value) and replay(graph, early).in_memory[value] {
    is_ahead(graph, early, late + [step], to_come[1..])
  } else {
    is_ahead(graph, early + [step], late + [step], to_come[1..])
  }

  one_more_step(graph, early, step)
  one_more_step(graph, late, step)
  what_is_due(graph, to_come, 0)
}

proof fn run_stays_ahead(
  graph: Graph,
  loaded: [LimitedStep],
  early: [LimitedStep],
  steps: [LimitedStep],
  at: Int,
) {
  require 0 <= at < steps.size and steps[at] is :run(_) and replay(graph, steps).is_sound
  require is_ahead(graph, early, steps[..at], steps[at..])
    and is_ahead(graph, loaded, early, steps[at + 1..])
  claim is_ahead(graph, loaded + [steps[at]], steps[..at + 1], steps[at + 1..])
  claim graph.is_node(node_of(steps[at]))
    and limited_replays.after_run(graph, replay(graph, loaded), node_of(steps[at]), 0).is_sound

  sound_from_the_start(graph, steps, at + 1)
  prove steps[..at + 1] == steps[..at] + [steps[at]]
  is_level(graph, early, steps[..at], steps[at..])
  one_more_step(graph, loaded, steps[at])
  one_more_step(graph, steps[..at], steps[at])
}

proof fn sound_from_the_start(graph: Graph, steps: [LimitedStep], count: Int) {
  require replay(graph, steps).is_sound and 0 <= count <= steps.size
  claim replay(graph, steps[..count]).is_sound
  claim every step in steps { graph.is_node(node_of(step)) }

  if not steps.is_empty() {
    sound_from_the_start(graph, steps[..steps.size - 1], min(count, steps.size - 1))
  }
}

// Once the loads have begun, memory only grows until the next run, so all that's due fits.
proof fn what_is_due_fits(graph: Graph, flags: [Bool], steps: [LimitedStep], at: Int, limit: Int) {
  require replay(graph, steps).is_sound
    and stays_within(graph, steps, limit)
    and loads_come_last(steps)
  require 0 <= at < steps.size and steps[at] is :load(_) and flags.size == graph.nodes.size
  require every value, flag in flags {
    if flag {
      replay(graph, steps[..at + 1]).in_memory[value] or is_due(steps[at + 1..], value)
    }
  }

  decreases steps.size - at
  claim size_of(graph, flags) <= limit

  if steps.get(at + 1) is some(:load(_)) {
    what_is_due_fits(graph, flags, steps, at + 1, limit)
  } else {
    memory.size_of_part(graph, flags, replay(graph, steps[..at + 1]).in_memory)
  }
}

// What `load_early` needs to know to write down the plan's next step.
proof fn can_take_step(
  graph: Graph,
  early: [LimitedStep],
  steps: [LimitedStep],
  at: Int,
  limit: Int,
) {
  require replay(graph, steps).is_sound
    and stays_within(graph, steps, limit)
    and loads_come_last(steps)
  require 0 <= at < steps.size and is_ahead(graph, early, steps[..at], steps[at..])

  spec step = steps[at]
  spec ahead = replay(graph, early)
  claim every other in steps { graph.is_node(node_of(other)) }
  claim if at > 0 and steps[at - 1] is :load(_) { step is :load(_) | :run(_) }
  claim match step {
    :run(node) =>
      memory.is_ready(graph, ahead.done, node) and has_room(graph, ahead.in_memory, node, limit)
    :release(value) => limited_replays.after_release(graph, ahead, value).is_sound
    :spill(value) => ahead.in_memory[value] and not ahead.in_storage[value]
    :evict(value) => ahead.in_memory[value] and ahead.in_storage[value]
    :load(value) => ahead.in_memory[value]
      or (ahead.in_storage[value]
        and size_of(graph, ahead.in_memory.with_item_at(value, true)) <= limit)
  }

  claim if step is :load(value) and ahead.in_memory[value] {
    is_ahead(graph, early, steps[..at + 1], steps[at + 1..])
  } else {
    step is :run(_) or is_ahead(graph, early + [step], steps[..at + 1], steps[at + 1..])
  }

  sound_from_the_start(graph, steps, at + 1)
  prove steps[..at + 1] == steps[..at] + [step]
  one_more_step(graph, steps[..at], step)
  if step is :run(_) {
    is_level(graph, early, steps[..at], steps[at..])
  } else {
    prove steps[at..][1..] == steps[at + 1..]
    step_stays_ahead(graph, early, steps[..at], steps[at..])
  }

  if step is :load(value) {
    what_is_due(graph, steps, at)
    what_is_due_fits(graph, ahead.in_memory.with_item_at(value, true), steps, at, limit)
  }
}
