// Follows an evaluation of a graph, in which each value is released as soon as it can be.

part proofs/evaluations

import ./graphs { Graph, NodeId, are_ascending }
import ./memory
import ./node_sets { NodeSet }

pub type Evaluation {
  pub readonly graph: read Graph,
  pub readonly done: NodeSet,
  // For each node, how many of its inputs and how many of its consumers haven't run yet.
  inputs_left: List<Int>,
  consumers_left: List<Int>,
  // The total size of the values that are alive.
  pub readonly held: Int,
}
  claim @done.has_room_for(@graph.nodes.size)
  claim @inputs_left.size == @graph.nodes.size and @consumers_left.size == @graph.nodes.size
  claim every id, node in @graph.nodes {
    @inputs_left[id] == count_left(node.inputs, @done.flags(@graph.nodes.size))
  }
  claim every id, node in @graph.nodes {
    @consumers_left[id] == count_left(node.consumers, @done.flags(@graph.nodes.size))
  }
  claim @held == memory.held(@graph, @done.flags(@graph.nodes.size))

// For each node, whether it has run.
pub spec fn Evaluation.state(self) -> [Bool] { @done.flags(@graph.nodes.size) }

pub fn Evaluation.new(graph: Graph) -> Evaluation {
  claim result.graph == graph and result.state() == memory.flags_of(graph, [])
  claim result.done.word_count() == graph.nodes.size.ceil_div(64)

  proof memory.size_of_nothing(graph, memory.alive(graph, memory.flags_of(graph, [])))
  Evaluation {
    graph,
    done: NodeSet.new(graph.nodes.size),
    inputs_left: graph.nodes.map(node => Int(node.inputs.size)),
    consumers_left: graph.nodes.map(node => Int(node.consumers.size)),
    held: 0,
  }
}

pub fn Evaluation.is_ready(self, node: NodeId) -> Bool {
  require @graph.has(node)
  claim result == memory.is_ready(@graph, @state(), node)

  not @done.has(node) and @inputs_left[node] == 0
}

pub fn Evaluation.is_needed(self, value: NodeId) -> Bool {
  proved require @graph.is_node(value)
  claim result == memory.is_needed(@graph, @state(), value)

  @graph.nodes[value].is_requested or @consumers_left[value] > 0
}

// Whether running the value's next consumer lets it be released.
pub fn Evaluation.has_one_use_left(self, value: NodeId) -> Bool {
  proved require @graph.is_node(value)
  claim if result { count_left(@graph.nodes[value].consumers, @state()) == 1 }

  not @graph.nodes[value].is_requested and @consumers_left[value] == 1
}

// The memory that's in use while a ready node runs.
pub fn Evaluation.memory_to_run(self, node: NodeId) -> Int {
  proved require memory.is_ready(@graph, @state(), node)
  claim result == memory.memory_to_run(@graph, @state(), node)

  proof memory.run_fits(@graph, @state(), node)
  @held + @graph.nodes[node].output_size + @graph.nodes[node].scratch_size
}

// How much more is held once a ready node has run. It's negative if more is released than made.
pub fn Evaluation.growth(self, node: NodeId) -> Int {
  proved require memory.is_ready(@graph, @state(), node)
  claim @held + result == memory.held(@graph, @state().with_item_at(node, true))

  inputs = @graph.nodes[node].inputs
  var change = @size_if_needed(node)
  spec made = change
  spec after = @state().with_item_at(node, true)
  for at, input in inputs {
    invariant change == made - memory.unneeded_size(@graph, after, inputs[..at])

    prove @has_one_use_left(input) == not memory.is_needed(@graph, after, input) by {
      count_left_with_flag(@graph.nodes[input].consumers, @state(), node, true)
    }

    if @has_one_use_left(input) { change -= @graph.nodes[input].output_size }
  }

  proof memory.held_after_run(@graph, @state(), node)
  change
}

fn Evaluation.size_if_needed(self, value: NodeId) -> Int {
  proved require @graph.is_node(value)

  if @is_needed(value) { @graph.nodes[value].output_size } else { 0 }
}

pub fn Evaluation.run(edit self, node: NodeId) {
  require @graph.has(node) and @is_ready(node)
  claim @graph == old @graph and @state() == (old self).state().with_item_at(node, true)
  claim @done.word_count() == (old @done).word_count()

  spec before = @state()
  proof counts_with_flag(@graph, before, node, true)
  proof memory.size_fits(@graph, memory.alive(@graph, before.with_item_at(node, true)))
  @held += @growth(node)
  @done.add(node)
  prove @done.flags(@graph.nodes.size) == before.with_item_at(node, true)
  add_to_counts(edit @consumers_left, @graph.nodes[node].inputs, -1)
  add_to_counts(edit @inputs_left, @graph.nodes[node].consumers, -1)
}

// Takes back the latest run.
pub fn Evaluation.undo(edit self, node: NodeId) {
  require @graph.has(node) and @done.has(node) and @inputs_left[node] == 0
  claim @graph == old @graph and @state() == (old self).state().with_item_at(node, false)
  claim @done.word_count() == (old @done).word_count()

  inputs = @graph.nodes[node].inputs
  var released = 0
  for at, input in inputs {
    invariant released == memory.unneeded_size(@graph, @state(), inputs[..at])

    proof memory.unneeded_inputs_fit(@graph, @state(), node, at + 1)
    if not @is_needed(input) { released += @graph.nodes[input].output_size }
  }

  spec earlier = @state().with_item_at(node, false)
  prove earlier.with_item_at(node, true) == @state()
  prove memory.is_needed(@graph, earlier, node) == memory.is_needed(@graph, @state(), node)
  proof memory.held_after_run(@graph, earlier, node)
  proof counts_with_flag(@graph, @state(), node, false)
  proof memory.size_fits(@graph, memory.alive(@graph, earlier))
  @held += released - @size_if_needed(node)
  @done.remove(node)
  prove @done.flags(@graph.nodes.size) == earlier
  add_to_counts(edit @consumers_left, @graph.nodes[node].inputs, 1)
  add_to_counts(edit @inputs_left, @graph.nodes[node].consumers, 1)
}

fn add_to_counts(edit counts: [Int], nodes: [NodeId], change: Int) {
  proved require are_ascending(nodes, 0, counts.size)
  proved require -1 <= change <= 1 and every count in counts { 0 <= count <= 1 << 56 }
  claim every id in 0..counts.size {
    counts[id] == (old counts)[id] + if nodes.has(id) { change } else { 0 }
  }

  for node in nodes { counts[node] += change }
}
