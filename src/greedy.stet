// A greedy order always runs the ready node that looks best at that moment.

import ./evaluations { Evaluation }
import ./graphs { Graph, NodeId }
import ./orders { is_valid_order, positions_in }

pub type Preference =
  // Run the node that adds least to the memory that's held.
  | least_growth
  // Follow the guide, but first run any node that releases at least as much as it makes.
  | early_release

// The guide settles ties.
pub fn greedy_order(graph: Graph, preference: Preference, guide: [NodeId]) -> List<NodeId> {
  proved require is_valid_order(graph, guide)

  var queue = Queue.new(graph, preference, guide), evaluation = Evaluation.new(graph)
  for node in guide { queue.offer(evaluation, node) }

  var order = List<NodeId>()
  while queue.next(evaluation) is some(node) {
    evaluation.run(node)
    order.push(node)
    for input in graph.nodes[node].inputs {
      if evaluation.has_one_use_left(input) { queue.credit_last_consumer(evaluation, input) }
    }

    for consumer in graph.nodes[node].consumers { queue.offer(evaluation, consumer) }
  }

  order
}

// The ready nodes, best first.
type Queue {
  preference: Preference,
  positions_in_guide: List<Size>,
  // The growth of each node that has been offered. It's kept up to date here, since working it out
  // afresh each time would be quadratic for a node with many inputs.
  growths: List<Int?>,
  // A node's score can only fall. It's then pushed again, and its older entries are skipped.
  entries: Heap<Entry>,
}

data Entry { score: Int, position_in_guide: Size, node: NodeId }

fn is_before(a: Entry, b: Entry) -> Bool {
  (a.score, a.position_in_guide) < (b.score, b.position_in_guide)
}

fn Queue.new(graph: Graph, preference: Preference, guide: [NodeId]) -> Queue {
  proved require is_valid_order(graph, guide)

  Queue {
    preference,
    positions_in_guide: positions_in(graph, guide),
    growths: List.filled(graph.nodes.size, none),
    entries: Heap(),
  }
}

// Adds the node if it's ready.
fn Queue.offer(edit self, evaluation: Evaluation, node: NodeId) {
  if evaluation.is_ready(node) { @push(node, evaluation.growth(node)) }
}

// The value's one remaining consumer would now release it.
fn Queue.credit_last_consumer(edit self, evaluation: Evaluation, value: NodeId) {
  node = evaluation.graph.nodes[value]
  for consumer in node.consumers {
    if not evaluation.done.has(consumer) and @growths[consumer] is some(growth) {
      @push(consumer, growth - node.output_size)
    }
  }
}

fn Queue.push(edit self, node: NodeId, growth: Int) {
  @growths[node] = growth
  score = match @preference {
    :least_growth => growth
    :early_release => Int(growth > 0)
  }

  @entries.push(Entry { score, position_in_guide: @positions_in_guide[node], node }, is_before)
}

fn Queue.next(edit self, evaluation: Evaluation) -> NodeId? {
  while @entries.pop(is_before) is some(entry) {
    if not evaluation.done.has(entry.node) { return entry.node }
  }

  none
}
