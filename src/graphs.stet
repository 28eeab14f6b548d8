// A computation graph. A node can only read nodes that were added before it, so there's never a
// cycle, and the order in which they were added is always a valid one.

// Nodes are numbered from 0, in the order that they were added. A node's id also names its output.
pub type NodeId = Int

pub data Node {
  output_size: Size,
  scratch_size: Size,
  inputs: List<NodeId>,
  consumers: List<NodeId>,
  is_requested: Bool,
}

// total_size adds up every output and scratch space. It fits in an Int, so every peak does.
pub type Graph { pub readonly nodes: List<Node>, pub readonly total_size: Int }
  claim @total_size == @nodes.sum(node => node.output_size + node.scratch_size)
  claim every id, node in @nodes { are_ascending(node.inputs, 0, id) }
  claim every id, node in @nodes { are_ascending(node.consumers, id + 1, @nodes.size) }
  // A node's consumers are exactly the nodes that have it as an input.
  claim every id in 0..@nodes.size {
    every other in 0..@nodes.size {
      @nodes[id].consumers.has(other) == @nodes[other].inputs.has(id)
    }
  }

pub type GraphError = unknown_node(NodeId) | too_large

GraphError is Shown {
  fn text(self) -> Text {
    match self {
      :unknown_node(id) => "the graph has no node {id}"
      :too_large => "the graph's sizes add up to more than {Int.max_value()}"
    }
  }
}

pub fn Graph.new() -> Graph {
  claim result.nodes.is_empty()

  Graph { nodes: [], total_size: 0 }
}

pub fn Graph.has(self, id: NodeId) -> Bool {
  claim result == @is_node(id)

  0 <= id < @nodes.size
}

// The same for proofs, whose numbers may be too large to pass to `has`.
pub spec fn Graph.is_node(self, id: NodeId) -> Bool { 0 <= id < @nodes.size }

// Adds a node that reads the outputs of `inputs`. Its scratch space is only held while it runs.
// Sizes can be in any unit, as long as the whole graph uses the same one.
pub fn Graph.add(
  edit self,
  output_size: Size,
  inputs: [NodeId] = [],
  scratch_size: Size = 0,
) -> NodeId fails GraphError {
  claim succeeds
    == (inputs.all(input => (old self).has(input))
      and old @total_size + output_size + scratch_size <= Int.max_value())

  claim if fails { identical(self, old self) }
  claim if fails error {
    match error {
      :unknown_node(id) => inputs.has(id) and not @is_node(id)
      :too_large => every input in inputs { @is_node(input) }
    }
  }

  claim if succeeds {
    result == old @nodes.size
      and @nodes.size == result + 1
      and @nodes[result].output_size == output_size
      and @nodes[result].scratch_size == scratch_size
      and not @nodes[result].is_requested
      and every id in 0..result { @nodes[result].inputs.has(id) == inputs.has(id) }
  }

  claim every id, node in old @nodes { differs_only_in_consumers(@nodes[id], node) }

  if inputs.first_where(input => not @has(input)) is some(input) { fail :unknown_node(input) }
  total_size = @total_size.checked_add(output_size + scratch_size) else fail :too_large

  var distinct_inputs = inputs.sorted()
  distinct_inputs.dedup()

  id = @nodes.size
  add_consumer(edit @nodes, distinct_inputs, id)
  @nodes.push(Node {
    output_size,
    scratch_size,
    inputs: distinct_inputs,
    consumers: [],
    is_requested: false,
  })

  @total_size = total_size
  id
}

fn add_consumer(edit nodes: [Node], inputs: [NodeId], consumer: NodeId) {
  proved require are_ascending(inputs, 0, nodes.size)
  claim nodes.sum(node => node.output_size + node.scratch_size)
    == (old nodes).sum(node => node.output_size + node.scratch_size)
  claim every id, node in old nodes { differs_only_in_consumers(nodes[id], node) }
  claim every id, node in old nodes {
    nodes[id].consumers == if inputs.has(id) { node.consumers + [consumer] } else { node.consumers }
  }

  for input in inputs { nodes[input].consumers.push(consumer) }
}

// Marks a node's output as a result of the whole computation, so that it's never released.
pub fn Graph.request(edit self, id: NodeId) fails GraphError {
  claim succeeds == (old self).has(id)
  claim if fails error { error == :unknown_node(id) }
  claim @nodes.size == old @nodes.size
  claim every other, node in old @nodes {
    @nodes[other] == Node { ..node, is_requested: node.is_requested or other == id }
  }

  if not @has(id) { fail :unknown_node(id) }
  @nodes[id].is_requested = true
}

// The ids are all in from..to, in ascending order and with no repeats.
pub spec fn are_ascending(ids: [NodeId], from: Int, to: Int) -> Bool {
  (every id in ids { from <= id < to }) and every j in 0..ids.size {
    every i in 0..j { ids[i] < ids[j] }
  }
}

spec fn differs_only_in_consumers(a: Node, b: Node) -> Bool {
  a.output_size == b.output_size
    and a.scratch_size == b.scratch_size
    and a.inputs == b.inputs
    and a.is_requested == b.is_requested
}
