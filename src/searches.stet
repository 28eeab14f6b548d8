// The exact search. What's held depends only on which nodes have run, and not on their order. So
// this goes depth first through those sets of nodes, and remembers the ones that led nowhere.

part proofs/searches

import ./bounds { lower_bound }
import ./budgets { Budget }
import ./evaluations { Evaluation }
import ./graphs { Graph, NodeId }
import ./memory
import ./node_sets { NodeSet }
import ./optimality { can_finish, can_finish_via, fits, no_order_below }
import ./orders { is_valid_order, order_as_added, positions_in }

pub type Outcome = found(List<NodeId>) | impossible | out_of_budget

pub type Search {
  pub readonly graph: read Graph,
  lower_bound: Int,
  // The peak that the search is aiming for. It never rises, so a dead end stays one.
  pub readonly target: Int,
  // The sets of finished nodes from which the rest can't be run within the target.
  dead_ends: Set<NodeSet>,
  // The work that's left, in units of about one node, edge or word that's looked at.
  pub readonly budget: Budget,
}
  claim @lower_bound >= 0 and no_order_below(@graph, @lower_bound)
  claim are_dead_ends(@graph, @dead_ends, @target)

// A point on the search's path. Of the nodes that are ready there, the last untried one is next.
data Fork { ready: List<NodeId>, untried: List<NodeId> }

// A fork that the path has passed, and the node that it ran there.
data Turn { fork: Fork, node: NodeId }

pub fn Search.new(graph: Graph, budget: Size) -> Search {
  claim result.graph == graph and result.budget.left == budget and result.target == Int.max_value()

  Search {
    graph,
    lower_bound: lower_bound(graph),
    target: Int.max_value(),
    dead_ends: Set(),
    budget: Budget.new(budget),
  }
}

// Looks for an order whose peak is at most `target`. It tries the nodes in the guide's order, so
// that it only departs from a good order where it has to.
pub fn Search.find_order(edit self, target: Int, guide: [NodeId]) -> Outcome {
  require target <= @target
  proved require is_valid_order(@graph, guide)
  claim @graph == old @graph and @target == target
  claim if result is :found(order) {
    is_valid_order(@graph, order) and memory.peak_of(@graph, order) <= target
  }

  claim if result is :impossible { no_order_below(@graph, target + 1) }
  claim result is :out_of_budget or @budget.left < old @budget.left
  claim @budget.left <= old @budget.left
  claim if result is :out_of_budget { Budget.spend returned false }

  // No node is run, and no fork is made, until it has been paid for.
  claim before Evaluation.run(evaluation, node) {
    last Budget.spend(work: paid) returned true
      and evaluation.graph.has(node)
      and paid >= evaluation.done.word_count() + node_work(evaluation.graph, node)
  }

  claim before Fork.new(evaluation, ready) {
    last Budget.spend(work: paid) returned true and paid >= fork_work(evaluation.graph, ready)
  }

  claim Evaluation.run.calls.size + Fork.new.calls.size <= old @budget.left - @budget.left
  claim if succeeds {
    Evaluation.run.calls.size + Fork.new.calls.size <= Budget.spend.calls.size
  }

  // The words of each new dead end are paid for, apart from the one for the empty path.
  spec words = (old @graph).nodes.size.ceil_div(64)
  claim (@dead_ends.size - old @dead_ends.size - 1) * words <= old @budget.left - @budget.left
  claim terminates

  proof dead_ends_stay_dead(@graph, @dead_ends, @target, target)
  @target = target
  if not @budget.spend(1 + @graph.nodes.size) { return :out_of_budget }
  if target < @lower_bound { return :impossible }

  positions = positions_in(@graph, guide)
  var evaluation = Evaluation.new(@graph), path = List<Turn>()
  var fork = Fork.new(evaluation, sources_of(@graph), target, positions)
  while path.size < @graph.nodes.size {
    invariant @graph == old @graph
      and evaluation.graph == @graph
      and @target == target
      and @lower_bound == old @lower_bound
    invariant are_dead_ends(@graph, @dead_ends, target)
    invariant leads_to(@graph, path, evaluation.state(), target)
    invariant lists_ready(@graph, evaluation.state(), fork.ready)
    invariant all_fit(@graph, evaluation.state(), fork.untried, target)
    invariant misses_nothing(@graph, evaluation.state(), fork.untried, target)
    invariant evaluation.done.word_count() == words
    invariant Evaluation.run.calls.size + Fork.new.calls.size <= old @budget.left - @budget.left
    invariant Evaluation.run.calls.size + Fork.new.calls.size <= Budget.spend.calls.size

    // The budget has paid for all that's kept: a set for each new dead end, one that each turn may
    // yet become, and the lists at each fork.
    invariant (@dead_ends.size - old @dead_ends.size + path.size) * words
        + path.sum(turn => turn.fork.length())
        + fork.length()
      <= old @budget.left - @budget.left

    // Going forward is paid for, and going back shortens the path. An importer's release doesn't
    // always find the proof if these are a tuple.
    decreases 2 * @budget.left + path.size

    spec done = evaluation.state()
    prove path.sum(turn => turn.fork.length()) >= 0 and path.size * words >= 0
    node = fork.untried.pop() else {
      prove not can_finish(@graph, done, target)
      proof if path.is_empty() { optimality.dead_start_rules_out_orders(@graph, target) }
      @dead_ends.add(evaluation.done)
      turn = path.pop() else return :impossible
      evaluation.undo(turn.node)
      fork = turn.fork
      continue
    }

    work = evaluation.done.word_count() + work_for(@graph, [node])
    if not @budget.spend(work) { return :out_of_budget }
    evaluation.run(node)
    prove evaluation.state().with_item_at(node, false) == done
    if @dead_ends.has(evaluation.done) {
      evaluation.undo(node)
      prove evaluation.state() == done
      continue
    }

    ready = ready_after(evaluation, fork.ready, node)
    if not @budget.spend(work_for(@graph, ready)) { return :out_of_budget }
    path.push(Turn { fork, node })
    fork = Fork.new(evaluation, ready, target, positions)
  }

  proof path_is_an_order(@graph, path, evaluation.state(), target)
  :found(path.map(turn => turn.node))
}

fn Fork.new(
  evaluation: Evaluation,
  take ready: List<NodeId>,
  target: Int,
  positions: [Size],
) -> Fork {
  spec graph = evaluation.graph
  spec done = evaluation.state()
  proved require lists_ready(graph, done, ready) and positions.size == graph.nodes.size
  claim result.ready == old ready and misses_nothing(graph, done, result.untried, target)
  claim all_fit(graph, done, result.untried, target) and result.length() == result.ready.size

  proof optimality.finishes_by_some_node(graph, done, target)
  var untried = List<NodeId>()
  for at, node in ready {
    invariant every other in ready[..at] {
      if fits(graph, done, other, target) { untried.has(other) }
    }

    if evaluation.memory_to_run(node) > target { continue }

    // If a node fits and releases as much as it makes, running it now can only lower what's held
    // later. So if any order works from here, one that starts with that node does.
    if evaluation.growth(node) <= 0 {
      proof optimality.free_run_does_no_harm(graph, done, node, target)
      return Fork { ready, untried: [node] }
    }

    untried.push(node)
  }

  untried.sort_by(node => -positions[node])
  Fork { ready, untried }
}

// The nodes that are ready at the start.
fn sources_of(graph: Graph) -> List<NodeId> {
  claim lists_ready(graph, memory.flags_of(graph, []), result)
  claim fork_work(graph, result) == result.size <= graph.nodes.size

  order_as_added(graph).filter(node => graph.nodes[node].inputs.is_empty())
}

// The nodes that are ready now that `node` has run.
fn ready_after(evaluation: Evaluation, ready_before: [NodeId], node: NodeId) -> List<NodeId> {
  spec graph = evaluation.graph
  spec done = evaluation.state()
  proved require graph.is_node(node) and done[node]
  proved require lists_ready(graph, done.with_item_at(node, false), ready_before)
  claim lists_ready(graph, done, result)

  var ready = ready_before.filter(other => other != node)
  ready.append(evaluation.graph.nodes[node].consumers.filter(other => evaluation.is_ready(other)))
  prove every other in 0..done.size {
    graph.nodes[node].consumers.has(other) == graph.nodes[other].inputs.has(node)
  }

  ready
}

// What it takes to run a node: a look at it, and at each of its edges.
spec fn node_work(graph: Graph, node: NodeId) -> Int {
  require graph.is_node(node)

  1 + graph.nodes[node].inputs.size + graph.nodes[node].consumers.size
}

// What it takes to make a fork: a look at each ready node, and at its inputs.
spec fn fork_work(graph: Graph, ready: [NodeId]) -> Int {
  ready.sum(node => if graph.is_node(node) { 1 + graph.nodes[node].inputs.size } else { 1 })
}

// What it costs to look at some nodes and their edges.
fn work_for(graph: Graph, nodes: [NodeId]) -> i128 {
  proved require every node in nodes { graph.is_node(node) }
  claim result >= fork_work(graph, nodes) >= nodes.size

  nodes.sum(node => i128(1 + graph.nodes[node].inputs.size + graph.nodes[node].consumers.size))
}
