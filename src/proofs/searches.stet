part of searches

spec fn are_dead_ends(graph: Graph, sets: Set<NodeSet>, target: Int) -> Bool {
  every set in sets {
    set.has_room_for(graph.nodes.size)
      and not can_finish(graph, set.flags(graph.nodes.size), target)
  }
}

proof fn dead_ends_stay_dead(graph: Graph, sets: Set<NodeSet>, target: Int, lower: Int) {
  require are_dead_ends(graph, sets, target) and lower <= target
  claim are_dead_ends(graph, sets, lower)

  prove every set in sets { not can_finish(graph, set.flags(graph.nodes.size), lower) } by {
    optimality.more_room_does_no_harm(graph, set.flags(graph.nodes.size), lower, target)
  }
}

spec fn lists_ready(graph: Graph, done: [Bool], nodes: [NodeId]) -> Bool {
  require done.size == graph.nodes.size

  (every node in nodes { memory.is_ready(graph, done, node) }) and every node in 0..done.size {
    if memory.is_ready(graph, done, node) { nodes.has(node) }
  }
}

spec fn all_fit(graph: Graph, done: [Bool], nodes: [NodeId], target: Int) -> Bool {
  require done.size == graph.nodes.size

  every node in nodes { fits(graph, done, node, target) }
}

// If there's work left and a way to finish it, one such way starts with one of these nodes.
spec fn misses_nothing(graph: Graph, done: [Bool], nodes: [NodeId], target: Int) -> Bool {
  require done.size == graph.nodes.size

  if done.has(false) and can_finish(graph, done, target) {
    any node in nodes { can_finish_via(graph, done, node, target) }
  }
}

// The path runs just the nodes that are done, within the target. At each turn, the search has ruled
// out all but the untried nodes and the one that it ran.
spec fn leads_to(graph: Graph, path: [Turn], done: [Bool], target: Int) -> Bool {
  require done.size == graph.nodes.size
  decreases path.size
  claim if result { done.count(flag => flag) == path.size }

  turn = path.last() else return done == memory.flags_of(graph, [])
  if not (graph.is_node(turn.node) and done[turn.node]) { return false }
  before = done.with_item_at(turn.node, false)
  lists_ready(graph, before, turn.fork.ready)
    and fits(graph, before, turn.node, target)
    and all_fit(graph, before, turn.fork.untried, target)
    and misses_nothing(graph, before, turn.fork.untried + [turn.node], target)
    and leads_to(graph, path[..path.size - 1], before, target)
}

proof fn path_is_an_order(graph: Graph, path: [Turn], done: [Bool], target: Int) {
  require done.size == graph.nodes.size and target >= 0 and leads_to(graph, path, done, target)
  decreases path.size

  spec order = path.map(turn => turn.node)
  claim orders.is_valid_start(graph, order) and done == memory.flags_of(graph, order)
  claim memory.peak_of(graph, order) <= target

  if path.last() is some(last) {
    spec earlier = path[..path.size - 1]
    path_is_an_order(graph, earlier, done.with_item_at(last.node, false), target)
    prove order == earlier.map(turn => turn.node) + [last.node]
  }
}

// The size of the longer of its two lists.
spec fn Fork.length(self) -> Int { max(@ready.size, @untried.size) }
