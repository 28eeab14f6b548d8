part of bounds

proof fn run_needs_its_inputs(graph: Graph, done: [Bool], node: NodeId) {
  require done.size == graph.nodes.size and memory.is_ready(graph, done, node)
  claim memory.memory_to_run(graph, done, node) >= memory_alone(graph, node)

  spec inputs = graph.nodes[node].inputs
  spec all = alive(graph, done)
  spec others = range_list(0, done.size).map(value => all[value] and not inputs.has(value))
  prove every input in inputs { all[input] } by { prove graph.nodes[input].consumers.has(node) }
  memory.size_differs_among(graph, all, others, inputs)
}

proof fn every_order_runs(graph: Graph, node: NodeId) {
  require graph.is_node(node)
  claim no_order_below(graph, memory_alone(graph, node))

  prove every order: List<NodeId> {
    if is_valid_order(graph, order) { peak_of(graph, order) >= memory_alone(graph, node) }
  } by {
    if order.find(node) is some(at) {
      peak_covers_each_run(graph, order, at)
      run_needs_its_inputs(graph, flags_of(graph, order[..at]), node)
    }
  }
}

spec fn memory_as_last(graph: Graph, id: NodeId) -> Int {
  require graph.is_node(id)

  node = graph.nodes[id]
  requested_size(graph)
    + node.inputs.sum(input => unrequested_size(graph.nodes[input]))
    + unrequested_size(node)
    + node.scratch_size
}

proof fn last_run_of(graph: Graph, order: [NodeId]) {
  require is_valid_order(graph, order) and order.size > 0

  spec last = order[order.size - 1]
  claim graph.nodes[last].consumers.is_empty()
  claim peak_of(graph, order) >= memory_as_last(graph, last)

  if graph.nodes[last].consumers.first() is some(consumer) and order.find(consumer) is some(at) {
    prove graph.nodes[consumer].inputs.has(last)
  }

  spec done = flags_of(graph, order[..order.size - 1])
  spec all_done = done.with_item_at(last, true)
  memory.held_after_run(graph, done, last)
  memory.held_at_the_end(graph, all_done)
}

proof fn last_run_fits(graph: Graph, last: NodeId) {
  require graph.is_node(last) and graph.nodes[last].consumers.is_empty()
  claim memory_as_last(graph, last) <= graph.total_size

  spec done = range_list(0, graph.nodes.size).map(node => node != last)
  memory.run_fits(graph, done, last)
  memory.held_after_run(graph, done, last)
  memory.held_at_the_end(graph, done.with_item_at(last, true))
}
