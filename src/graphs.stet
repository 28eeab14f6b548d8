// A computation graph. A node can only read nodes that were added before it, so there's never a
// cycle, and the order in which they were added is always a valid one.

// Nodes are numbered from 0, in the order that they were added. A node's id also names its output.
pub type NodeId = Int

pub data Node {
  output_size: Size,
  scratch_size: Size,
  inputs: List<NodeId>,
  consumers: List<NodeId>,
  is_requested: Bool,
}

// total_size adds up every output and scratch space. It fits in an Int, so every peak does.
pub type Graph { pub readonly nodes: List<Node>, pub readonly total_size: Int }

pub type GraphError = unknown_node(NodeId) | too_large

GraphError is Shown {
  fn text(self) -> Text {
    match self {
      :unknown_node(id) => "the graph has no node {id}"
      :too_large => "the graph's sizes add up to more than {Int.max_value()}"
    }
  }
}

pub fn Graph.new() -> Graph { Graph { nodes: [], total_size: 0 } }

pub fn Graph.has(self, id: NodeId) -> Bool { 0 <= id < @nodes.size }

// Adds a node that reads the outputs of `inputs`. Its scratch space is only held while it runs.
// Sizes can be in any unit, as long as the whole graph uses the same one.
pub fn Graph.add(
  edit self,
  output_size: Size,
  inputs: [NodeId] = [],
  scratch_size: Size = 0,
) -> NodeId fails GraphError {
  if inputs.first_where(input => not @has(input)) is some(input) { fail :unknown_node(input) }
  total_size = @total_size.checked_add(output_size + scratch_size) else fail :too_large

  var distinct_inputs = inputs.sorted()
  distinct_inputs.dedup()

  id = @nodes.size
  for input in distinct_inputs { @nodes[input].consumers.push(id) }
  @nodes.push(Node {
    output_size,
    scratch_size,
    inputs: distinct_inputs,
    consumers: [],
    is_requested: false,
  })

  @total_size = total_size
  id
}

// Marks a node's output as a result of the whole computation, so that it's never released.
pub fn Graph.request(edit self, id: NodeId) fails GraphError {
  if not @has(id) { fail :unknown_node(id) }
  @nodes[id].is_requested = true
}
