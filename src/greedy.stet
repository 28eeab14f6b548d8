// A greedy order always runs the ready node that looks best at that moment.

part proofs/greedy

import ./evaluations { Evaluation, count_left }
import ./graphs { Graph, NodeId }
import ./memory { flags_of, is_ready, size_of }
import ./orders { is_valid_order, is_valid_start, positions_in }

pub type Preference =
  // Run the node that adds least to the memory that's held.
  | least_growth
  // Follow the guide, but first run any node that releases at least as much as it makes.
  | early_release

// The guide settles ties.
pub fn greedy_order(graph: Graph, preference: Preference, guide: [NodeId]) -> List<NodeId> {
  proved require is_valid_order(graph, guide)
  claim is_valid_order(graph, result)
  claim terminates

  var queue = Queue.new(graph, preference, guide), evaluation = Evaluation.new(graph)
  for at, node in guide {
    invariant queue.is_sound(graph, evaluation.state(), most_released(graph, evaluation.state()))
    invariant queue.holds_the_ready(graph, evaluation.state(), guide[at..])

    queue.offer(evaluation, node)
  }

  var order = List<NodeId>()
  while queue.next(evaluation) is some(node) {
    spec before = evaluation.state()

    invariant evaluation.graph == graph and before == flags_of(graph, order)
    invariant is_valid_start(graph, order)
    invariant queue.is_sound(graph, before, most_released(graph, before))
    invariant queue.holds_the_ready(graph, before, [])
    decreases before.count(flag => not flag)

    evaluation.run(node)
    order.push(node)
    prove evaluation.state() == flags_of(graph, order)
    prove evaluation.state().with_item_at(node, false) == before
    queue.update_after(evaluation, node)
  }

  prove every node in 0..graph.nodes.size { order.has(node) } by {
    nothing_ready_means_done(graph, evaluation.state(), node)
  }

  order
}

// The ready nodes, best first.
type Queue {
  preference: Preference,
  positions_in_guide: List<Size>,
  // The growth of each node that has been offered. It's kept up to date here, since working it out
  // afresh each time would be quadratic for a node with many inputs.
  growths: List<Int?>,
  // A node's score can only fall. It's then pushed again, and its older entries are skipped.
  entries: Heap<Entry>,
}

data Entry { score: Int, position_in_guide: Size, node: NodeId }

fn is_before(a: Entry, b: Entry) -> Bool {
  (a.score, a.position_in_guide) < (b.score, b.position_in_guide)
}

fn Queue.new(graph: Graph, preference: Preference, guide: [NodeId]) -> Queue {
  proved require is_valid_order(graph, guide)
  claim result.is_sound(graph, flags_of(graph, []), 0)

  Queue {
    preference,
    positions_in_guide: positions_in(graph, guide),
    growths: List.filled(graph.nodes.size, none),
    entries: Heap(),
  }
}

// Catches up with the evaluation, which has just run the node.
fn Queue.update_after(edit self, evaluation: Evaluation, node: NodeId) {
  spec graph = evaluation.graph
  spec done = evaluation.state()
  proved require graph.is_node(node) and done[node]

  spec before = done.with_item_at(node, false)
  proved require @is_sound(graph, before, most_released(graph, before))
  proved require every id in 0..done.size {
    if id != node and is_ready(graph, before, id) { @holds(id) }
  }

  claim @is_sound(graph, done, most_released(graph, done)) and @holds_the_ready(graph, done, [])

  inputs = evaluation.graph.nodes[node].inputs
  consumers = evaluation.graph.nodes[node].consumers
  prove before.with_item_at(node, true) == done
  prove every id in 0..done.size { consumers.has(id) == graph.nodes[id].inputs.has(node) }
  for at, input in inputs {
    spec released = most_released(graph, before) + credit_for(graph, done, inputs[..at])

    invariant @is_sound(graph, done, released) and @holds_the_ready(graph, done, consumers)

    proof credit_fits(graph, before, node, at + 1)
    if evaluation.has_one_use_left(input) {
      @credit_last_consumer(evaluation, input, proof_only(released))
    }
  }

  proof credit_fits(graph, before, node, inputs.size)
  for at, consumer in consumers {
    invariant @is_sound(graph, done, most_released(graph, done))
    invariant @holds_the_ready(graph, done, consumers[at..])

    @offer(evaluation, consumer)
  }
}

// Adds the node if it's ready.
fn Queue.offer(edit self, evaluation: Evaluation, node: NodeId) {
  spec graph = evaluation.graph
  spec done = evaluation.state()
  proved require graph.is_node(node) and @is_sound(graph, done, most_released(graph, done))
  claim @is_sound(graph, done, most_released(graph, done)) and @holds_all_of(old self)
  claim if is_ready(graph, done, node) { @holds(node) }

  proof if is_ready(graph, done, node) { growth_is_bounded(graph, done, node) }
  if evaluation.is_ready(node) { @push(node, evaluation.growth(node)) }
}

// The value's one remaining consumer would now release it.
fn Queue.credit_last_consumer(
  edit self,
  evaluation: Evaluation,
  value: NodeId,
  released: ProofOnly<Int>,
) {
  spec graph = evaluation.graph
  spec done = evaluation.state()
  proved require graph.is_node(value) and @is_sound(graph, done, released)

  spec with_value = released + graph.nodes[value].output_size
  proved require with_value <= graph.total_size
  claim @is_sound(graph, done, with_value) and @holds_all_of(old self)

  node = evaluation.graph.nodes[value]
  for at, consumer in node.consumers {
    invariant every later in node.consumers[at..] { @growths[later] == (old @growths)[later] }

    if not evaluation.done.has(consumer) and @growths[consumer] is some(growth) {
      @push(consumer, growth - node.output_size)
    }
  }
}

fn Queue.push(edit self, node: NodeId, growth: Int) {
  proved require 0 <= node < @growths.size and @positions_in_guide.size == @growths.size
  claim @positions_in_guide == old @positions_in_guide
  claim @growths == (old @growths).with_item_at(node, some(growth))
  claim every id: Int { @holds(id) == (id == node or (old self).holds(id)) }

  @growths[node] = growth
  score = match @preference {
    :least_growth => growth
    :early_release => Int(growth > 0)
  }

  @entries.push(Entry { score, position_in_guide: @positions_in_guide[node], node }, is_before)
}

fn Queue.next(edit self, evaluation: Evaluation) -> NodeId? {
  claim @growths == old @growths and @positions_in_guide == old @positions_in_guide
  claim (old self).holds_all_of(self)
  claim if result is some(node) { (old self).holds(node) and not evaluation.done.has(node) }
  claim every id: Int {
    if (old self).holds(id) and not evaluation.done.has(id) {
      result is some(node) and (id == node or @holds(id))
    }
  }

  while @entries.pop(is_before) is some(entry) {
    invariant every id: Int {
      if (old self).holds(id) { evaluation.done.has(id) or @holds(id) }
    }

    decreases @entries.size

    if not evaluation.done.has(entry.node) { return entry.node }
  }

  none
}
