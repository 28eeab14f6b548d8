part of greedy

spec fn Queue.holds(self, node: NodeId) -> Bool {
  any entry in @entries.items() { entry.node == node }
}

spec fn Queue.holds_all_of(self, other: Queue) -> Bool {
  every id: Int {
    if other.holds(id) { @holds(id) }
  }
}

// No ready node is missing, apart from those that are still to be offered.
spec fn Queue.holds_the_ready(self, graph: Graph, done: [Bool], to_offer: [NodeId]) -> Bool {
  require done.size == graph.nodes.size

  every id in 0..done.size {
    if is_ready(graph, done, id) { @holds(id) or to_offer.has(id) }
  }
}

// It only knows nodes whose inputs have run, and credits none with more than `released`.
spec fn Queue.is_sound(self, graph: Graph, done: [Bool], released: Int) -> Bool {
  require done.size == graph.nodes.size

  @positions_in_guide.size == done.size
    and @growths.size == done.size
    and (every id: Int {
      if @holds(id) { graph.is_node(id) and @growths[id] is not none }
    })
    and every id, known in @growths {
      if known is some(growth) {
        growth >= -released and every input in graph.nodes[id].inputs { done[input] }
      }
    }
}

proof fn nothing_ready_means_done(graph: Graph, done: [Bool], node: NodeId) {
  require done.size == graph.nodes.size and graph.is_node(node)
  require every id in 0..done.size { not is_ready(graph, done, id) }
  decreases node
  claim done[node]

  prove every input in graph.nodes[node].inputs { done[input] } by {
    nothing_ready_means_done(graph, done, input)
  }
}

// The rest of this file shows that a growth can't overflow. It's only credited with values that are
// down to their last consumer, and with each of those once.
spec fn nearly_used_up(graph: Graph, done: [Bool]) -> [Bool] {
  opaque

  claim result.size == graph.nodes.size
  claim every id, node in graph.nodes { result[id] == (count_left(node.consumers, done) <= 1) }

  graph.nodes.map(node => count_left(node.consumers, done) <= 1)
}

spec fn most_released(graph: Graph, done: [Bool]) -> Int {
  size_of(graph, nearly_used_up(graph, done))
}

// The total size of those of the values that have one consumer left.
spec fn credit_for(graph: Graph, done: [Bool], values: [NodeId]) -> Int {
  require every value in values { graph.is_node(value) }

  values.sum(value => if count_left(graph.nodes[value].consumers, done) == 1 {
    graph.nodes[value].output_size
  } else {
    0
  })
}

proof fn credit_fits(graph: Graph, done: [Bool], node: NodeId, count: Int) {
  require done.size == graph.nodes.size and graph.is_node(node) and not done[node]
  require 0 <= count <= graph.nodes[node].inputs.size

  spec after = done.with_item_at(node, true)
  spec inputs = graph.nodes[node].inputs
  claim most_released(graph, done) + credit_for(graph, after, inputs[..count])
    <= most_released(graph, after)
    <= graph.total_size

  spec flags = nearly_used_up(graph, done)
  spec flags_after = nearly_used_up(graph, after)
  evaluations.counts_with_flag(graph, done, node, true)
  memory.size_differs_among(graph, flags, flags_after, inputs)
  prove memory.size_among(graph, inputs, flags) + credit_for(graph, after, inputs)
    == memory.size_among(graph, inputs, flags_after)
  prove credit_for(graph, after, inputs[..count]) <= credit_for(graph, after, inputs)
  memory.size_fits(graph, flags_after)
}

proof fn growth_is_bounded(graph: Graph, done: [Bool], node: NodeId) {
  require done.size == graph.nodes.size and is_ready(graph, done, node)

  spec after = done.with_item_at(node, true)
  claim memory.held(graph, after) - memory.held(graph, done) >= -most_released(graph, done)

  spec inputs = graph.nodes[node].inputs
  spec flags = nearly_used_up(graph, done)
  spec others = range_list(0, done.size).map(value => flags[value] and not inputs.has(value))
  memory.held_after_run(graph, done, node)
  evaluations.counts_with_flag(graph, done, node, true)
  prove every input in inputs { memory.is_needed(graph, after, input) or flags[input] }
  prove memory.unneeded_size(graph, after, inputs) <= memory.size_among(graph, inputs, flags)
  memory.size_differs_among(graph, flags, others, inputs)
}
