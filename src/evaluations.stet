// Follows an evaluation of a graph, in which each value is released as soon as it can be.

import ./graphs { Graph, NodeId }
import ./node_sets { NodeSet }

pub type Evaluation {
  pub readonly graph: read Graph,
  pub readonly done: NodeSet,
  // For each node, how many of its inputs and how many of its consumers haven't run yet.
  inputs_left: List<Int>,
  consumers_left: List<Int>,
  // The total size of the values that are alive.
  pub readonly held: Int,
}

pub fn Evaluation.new(graph: Graph) -> Evaluation {
  Evaluation {
    graph,
    done: NodeSet.new(graph.nodes.size),
    inputs_left: graph.nodes.map(node => Int(node.inputs.size)),
    consumers_left: graph.nodes.map(node => Int(node.consumers.size)),
    held: 0,
  }
}

pub fn Evaluation.is_ready(self, node: NodeId) -> Bool {
  not @done.has(node) and @inputs_left[node] == 0
}

pub fn Evaluation.is_needed(self, value: NodeId) -> Bool {
  @graph.nodes[value].is_requested or @consumers_left[value] > 0
}

// Whether running the value's next consumer lets it be released.
pub fn Evaluation.has_one_use_left(self, value: NodeId) -> Bool {
  not @graph.nodes[value].is_requested and @consumers_left[value] == 1
}

// The memory that's in use while a ready node runs.
pub fn Evaluation.memory_to_run(self, node: NodeId) -> Int {
  @held + @graph.nodes[node].output_size + @graph.nodes[node].scratch_size
}

// How much more is held once a ready node has run. It's negative if more is released than made.
pub fn Evaluation.growth(self, node: NodeId) -> Int {
  var change: Int = if @is_needed(node) { @graph.nodes[node].output_size } else { 0 }
  for input in @graph.nodes[node].inputs {
    if @has_one_use_left(input) { change -= @graph.nodes[input].output_size }
  }

  change
}

pub fn Evaluation.run(edit self, node: NodeId) {
  require @is_ready(node)

  @held += @growth(node)
  @done.add(node)
  add_to_counts(edit @consumers_left, @graph.nodes[node].inputs, -1)
  add_to_counts(edit @inputs_left, @graph.nodes[node].consumers, -1)
}

// Takes back the latest run.
pub fn Evaluation.undo(edit self, node: NodeId) {
  require @done.has(node)

  @done.remove(node)
  add_to_counts(edit @consumers_left, @graph.nodes[node].inputs, 1)
  add_to_counts(edit @inputs_left, @graph.nodes[node].consumers, 1)
  @held -= @growth(node)
}

fn add_to_counts(edit counts: [Int], nodes: [NodeId], change: Int) {
  for node in nodes { counts[node] += change }
}
