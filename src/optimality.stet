// What it means for a peak to be the lowest, and the facts that the search rests on. None of this
// is ever run. A `target` is the peak that the search is aiming for.

import ./graphs { Graph, NodeId }
import ./memory { alive, flags_of, held, is_ready, memory_to_run, peak_of, size_of }
import ./orders { is_valid_order }

pub spec fn no_order_below(graph: Graph, peak: Int) -> Bool {
  every order: List<NodeId> {
    if is_valid_order(graph, order) { peak_of(graph, order) >= peak }
  }
}

pub spec fn fits(graph: Graph, done: [Bool], node: NodeId, target: Int) -> Bool {
  require done.size == graph.nodes.size

  is_ready(graph, done, node) and memory_to_run(graph, done, node) <= target
}

// The nodes that are left can be run in some order that stays within the target.
pub spec fn can_finish(graph: Graph, done: [Bool], target: Int) -> Bool {
  opaque

  require done.size == graph.nodes.size
  decreases done.count(flag => not flag)

  (every flag in done { flag }) or any node in 0..done.size {
    fits(graph, done, node, target) and can_finish(graph, done.with_item_at(node, true), target)
  }
}

// The same, with this node first.
pub spec fn can_finish_via(graph: Graph, done: [Bool], node: NodeId, target: Int) -> Bool {
  require done.size == graph.nodes.size

  fits(graph, done, node, target) and can_finish(graph, done.with_item_at(node, true), target)
}

pub proof fn finishes_by_some_node(graph: Graph, done: [Bool], target: Int) {
  require done.size == graph.nodes.size
  claim can_finish(graph, done, target)
    == ((every flag in done { flag })
      or any node in 0..done.size { can_finish_via(graph, done, node, target) })
}

pub proof fn more_room_does_no_harm(graph: Graph, done: [Bool], target: Int, higher: Int) {
  require done.size == graph.nodes.size and target <= higher
  decreases done.count(flag => not flag)
  claim if can_finish(graph, done, target) { can_finish(graph, done, higher) }

  prove every node in 0..done.size {
    if can_finish_via(graph, done, node, target) { can_finish_via(graph, done, node, higher) }
  } by {
    more_room_does_no_harm(graph, done.with_item_at(node, true), target, higher)
  }
}

pub proof fn peak_covers_each_run(graph: Graph, order: [NodeId], at: Int) {
  require (every node in order { graph.is_node(node) }) and 0 <= at < order.size
  decreases order.size
  claim memory_to_run(graph, flags_of(graph, order[..at]), order[at]) <= peak_of(graph, order)

  if at < order.size - 1 { peak_covers_each_run(graph, order[..order.size - 1], at) }
}

proof fn an_order_finishes(graph: Graph, order: [NodeId], at: Int, target: Int) {
  require is_valid_order(graph, order) and peak_of(graph, order) <= target and 0 <= at <= order.size
  decreases order.size - at

  spec done = flags_of(graph, order[..at])
  claim can_finish(graph, done, target)

  if at < order.size {
    an_order_finishes(graph, order, at + 1, target)
    peak_covers_each_run(graph, order, at)
    prove done.with_item_at(order[at], true) == flags_of(graph, order[..at + 1])
    prove can_finish_via(graph, done, order[at], target)
  }
}

// Why a search that finds nothing has ruled out every order.
pub proof fn dead_start_rules_out_orders(graph: Graph, target: Int) {
  require not can_finish(graph, flags_of(graph, []), target)
  claim no_order_below(graph, target + 1)

  prove every order: List<NodeId> {
    if is_valid_order(graph, order) { peak_of(graph, order) > target }
  } by {
    if peak_of(graph, order) <= target { an_order_finishes(graph, order, 0, target) }
  }
}

// Running another node first can only make this one release more.
proof fn growth_only_falls(graph: Graph, done: [Bool], node: NodeId, other: NodeId) {
  require done.size == graph.nodes.size and node != other
  require is_ready(graph, done, node) and is_ready(graph, done, other)

  spec with_node = done.with_item_at(node, true)
  spec with_other = done.with_item_at(other, true)
  spec with_both = with_other.with_item_at(node, true)
  claim held(graph, with_both) - held(graph, with_other)
    <= held(graph, with_node) - held(graph, done)

  // Each side is the node's own output, less the inputs that it releases.
  memory.held_after_run(graph, done, node)
  memory.held_after_run(graph, with_other, node)
  prove memory.unneeded_size(graph, with_node, graph.nodes[node].inputs)
    <= memory.unneeded_size(graph, with_both, graph.nodes[node].inputs)
}

// Why the search needn't branch when a node can run without holding more.
pub proof fn free_run_does_no_harm(graph: Graph, done: [Bool], node: NodeId, target: Int) {
  require done.size == graph.nodes.size and is_ready(graph, done, node)
  require held(graph, done.with_item_at(node, true)) <= held(graph, done)
  decreases done.count(flag => not flag)

  spec with_node = done.with_item_at(node, true)
  claim if can_finish(graph, done, target) { can_finish(graph, with_node, target) }

  prove every other in 0..done.size {
    if other != node and can_finish_via(graph, done, other, target) {
      can_finish_via(graph, with_node, other, target)
    }
  } by {
    spec with_other = done.with_item_at(other, true)
    growth_only_falls(graph, done, node, other)
    free_run_does_no_harm(graph, with_other, node, target)

    // The two nodes can change places, and the rest of the order stays as it was.
    prove with_other.with_item_at(node, true) == with_node.with_item_at(other, true)
  }
}
