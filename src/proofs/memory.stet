part of memory

// The total size of those of the values that are flagged.
pub spec fn size_among(graph: Graph, values: [NodeId], flags: [Bool]) -> Int {
  require flags.size == graph.nodes.size and every value in values { graph.is_node(value) }

  values.sum(value => if flags[value] { graph.nodes[value].output_size } else { 0 })
}

pub proof fn size_of_nothing(graph: Graph, flags: [Bool]) {
  require flags.size == graph.nodes.size and every flag in flags { not flag }
  claim size_of(graph, flags) == 0
}

pub proof fn size_with_flag(graph: Graph, flags: [Bool], value: NodeId, flag: Bool) {
  require flags.size == graph.nodes.size and graph.is_node(value)
  claim size_of(graph, flags.with_item_at(value, flag))
    == size_of(graph, flags)
      + (if flag { graph.nodes[value].output_size } else { 0 })
      - (if flags[value] { graph.nodes[value].output_size } else { 0 })
}

pub proof fn size_of_part(graph: Graph, fewer: [Bool], more: [Bool]) {
  require fewer.size == graph.nodes.size and more.size == fewer.size
  require every value, flag in fewer {
    if flag { more[value] }
  }

  claim size_of(graph, fewer) <= size_of(graph, more)
}

// If only some values' flags differ, those account for the difference in size.
pub proof fn size_differs_among(graph: Graph, a: [Bool], b: [Bool], values: [NodeId]) {
  require a.size == graph.nodes.size and b.size == a.size and are_ascending(values, 0, a.size)
  require every value in 0..a.size { values.has(value) or a[value] == b[value] }
  decreases values.size
  claim size_of(graph, a) - size_among(graph, values, a)
    == size_of(graph, b) - size_among(graph, values, b)

  if values.last() is some(last) {
    spec rest = values[..values.size - 1]
    spec between = a.with_item_at(last, b[last])
    size_with_flag(graph, a, last, b[last])
    size_differs_among(graph, between, b, rest)
  }
}

// The total size of those of the values that nothing needs.
pub spec fn unneeded_size(graph: Graph, done: [Bool], values: [NodeId]) -> Int {
  require done.size == graph.nodes.size and every value in values { graph.is_node(value) }

  values.sum(value => if is_needed(graph, done, value) {
    0
  } else {
    graph.nodes[value].output_size
  })
}

pub proof fn only_inputs_stop_being_needed(graph: Graph, done: [Bool], node: NodeId) {
  require done.size == graph.nodes.size and graph.is_node(node)
  claim every value in 0..done.size {
    graph.nodes[node].inputs.has(value)
      or is_needed(graph, done, value) == is_needed(graph, done.with_item_at(node, true), value)
  }
}

// Running a node adds its output, if that's needed, and takes away the inputs that no longer are.
pub proof fn held_after_run(graph: Graph, done: [Bool], node: NodeId) {
  require done.size == graph.nodes.size and is_ready(graph, done, node)

  spec after = done.with_item_at(node, true)
  spec inputs = graph.nodes[node].inputs
  claim held(graph, after)
    == held(graph, done)
      - unneeded_size(graph, after, inputs)
      + (if is_needed(graph, done, node) { graph.nodes[node].output_size } else { 0 })

  spec made = alive(graph, done).with_item_at(node, is_needed(graph, done, node))
  size_differs_among(graph, made, alive(graph, after), inputs)
  prove every input in inputs { made[input] } by { prove graph.nodes[input].consumers.has(node) }
  prove size_among(graph, inputs, made)
    == size_among(graph, inputs, alive(graph, after)) + unneeded_size(graph, after, inputs)
}

// Why no amount of memory overflows: it's a part of the graph's total size, which is an Int.
pub proof fn size_fits(graph: Graph, flags: [Bool]) {
  require flags.size == graph.nodes.size
  claim size_of(graph, flags) + graph.nodes.sum(node => Int(node.scratch_size)) <= graph.total_size
}

pub proof fn run_fits(graph: Graph, done: [Bool], node: NodeId) {
  require done.size == graph.nodes.size and graph.is_node(node) and not done[node]
  claim memory_to_run(graph, done, node) <= graph.total_size
}

pub proof fn inputs_fit(graph: Graph, node: NodeId) {
  require graph.is_node(node)

  spec inputs = graph.nodes[node].inputs
  claim inputs.sum(input => Int(graph.nodes[input].output_size))
      + graph.nodes[node].output_size
      + graph.nodes[node].scratch_size
    <= graph.total_size

  size_of_nothing(graph, flags_of(graph, []))
  size_differs_among(graph, flags_of(graph, inputs), flags_of(graph, []), inputs)
  size_with_flag(graph, flags_of(graph, inputs), node, true)
  size_fits(graph, flags_of(graph, inputs).with_item_at(node, true))
}

pub proof fn unneeded_inputs_fit(graph: Graph, done: [Bool], node: NodeId, count: Int) {
  require done.size == graph.nodes.size and graph.is_node(node)
  require 0 <= count <= graph.nodes[node].inputs.size
  claim 0 <= unneeded_size(graph, done, graph.nodes[node].inputs[..count]) <= graph.total_size

  inputs_fit(graph, node)
  prove unneeded_size(graph, done, graph.nodes[node].inputs[..count])
    <= graph.nodes[node].inputs[..count].sum(input => Int(graph.nodes[input].output_size))
}

pub proof fn held_at_the_end(graph: Graph, done: [Bool]) {
  require done.size == graph.nodes.size and every flag in done { flag }
  claim held(graph, done) == requested_size(graph)
}
