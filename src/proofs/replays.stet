part of replays

pub proof fn sound_steps_lose_nothing(graph: Graph, steps: [Step]) {
  require replay(graph, steps).is_sound

  spec end = replay(graph, steps)
  claim loses_nothing(graph, steps)
  claim every step in steps {
    if step is :release(value) {
      graph.is_node(value) and not memory.is_needed(graph, end.done, value)
    }
  }

  if steps.last() is some(last) {
    spec earlier = steps[..steps.size - 1]
    sound_steps_lose_nothing(graph, earlier)

    // What a run reads was still needed, so it isn't one of the values that were released.
    if last is :run(node) {
      prove every input in graph.nodes[node].inputs {
        memory.is_needed(graph, replay(graph, earlier).done, input)
      }
    }
  }
}

pub spec fn node_of(step: Step) -> NodeId {
  match step {
    :run(node) | :release(node) => node
  }
}

pub proof fn sound_steps_name_nodes(graph: Graph, steps: [Step]) {
  require replay(graph, steps).is_sound
  claim every step in steps { graph.is_node(node_of(step)) }

  if not steps.is_empty() { sound_steps_name_nodes(graph, steps[..steps.size - 1]) }
}
