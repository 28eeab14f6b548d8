// The exact search. What's held depends only on which nodes have run, and not on their order. So
// this goes depth first through those sets of nodes, and remembers the ones that led nowhere.

part proofs/searches

import cost
import ./bounds { lower_bound }
import ./evaluations { Evaluation }
import ./graphs { Graph, NodeId }
import ./memory
import ./node_sets { NodeSet }
import ./optimality { can_finish, can_finish_via, fits, no_order_below }
import ./orders { is_valid_order, order_as_added, positions_in }
import ./work { graph_work, input_count, node_work, work_of }

// The most loop passes, or copies of 16 bytes, that one unit of the budget pays for. Nearly all of
// it is the prover's allowance for sorting one item of the longest possible list.
pub const steps_per_unit = 400

pub type Outcome = found(List<NodeId>) | impossible | out_of_budget

pub type Search {
  pub readonly graph: read Graph,
  lower_bound: Int,
  // The most memory that an order may use. It never rises, so a dead end stays one.
  pub readonly limit: Int,
  // The sets of finished nodes from which the rest can't be run within the limit.
  dead_ends: Set<NodeSet>,
  // The work that's left, in units of about one node, edge or word that's looked at.
  pub readonly budget: Size,
}
  claim @lower_bound >= 0 and no_order_below(@graph, @lower_bound)
  claim are_dead_ends(@graph, @dead_ends, @limit)

// A point on the search's path. Of the nodes that are ready there, the last untried one is next.
data Fork { ready: List<NodeId>, untried: List<NodeId> }

// A fork that the path has passed, and the node that it ran there.
data Turn { fork: Fork, node: NodeId }

pub fn Search.new(graph: Graph, budget: Size) -> Search {
  claim result.graph == graph and result.budget == budget and result.limit == Int.max_value()
  claim cost.steps() <= 4 * graph_work(graph)

  Search {
    graph,
    lower_bound: lower_bound(graph),
    limit: Int.max_value(),
    dead_ends: Set(),
    budget,
  }
}

// Looks for an order whose peak is at most `limit`. It tries the nodes in the guide's order, so
// that it only departs from a good order where it has to.
pub fn Search.find_order(edit self, limit: Int, guide: [NodeId]) -> Outcome {
  require limit <= @limit
  proved require is_valid_order(@graph, guide)
  claim @graph == old @graph and @limit == limit
  claim if result is :found(order) {
    is_valid_order(@graph, order) and memory.peak_of(@graph, order) <= limit
  }

  claim if result is :impossible { no_order_below(@graph, limit + 1) }
  claim result is :out_of_budget or @budget < old @budget
  claim @budget <= old @budget
  claim if result is :found(order) {
    1 + @graph.nodes.size + work_of(@graph, order) <= old @budget - @budget
  }

  claim if result is :out_of_budget { spend returned false }

  // The budget pays for all the work, apart from listing the ready nodes that it can't afford.
  claim cost.steps()
    <= steps_per_unit * (old @budget - @budget)
      + if result is :out_of_budget { 8 * (1 + @graph.nodes.size) } else { 0 }

  proof dead_ends_stay_dead(@graph, @dead_ends, @limit, limit)
  @limit = limit
  if not spend(edit @budget, 1 + @graph.nodes.size) { return :out_of_budget }
  if limit < @lower_bound { return :impossible }

  positions = positions_in(@graph, guide)
  var evaluation = Evaluation.new(@graph), path = List<Turn>()
  spec words = evaluation.done.word_count()
  var fork = Fork.new(evaluation, sources_of(@graph), limit, positions)
  prove cost.steps() <= 330 * (1 + @graph.nodes.size)
  while path.size < @graph.nodes.size {
    invariant @graph == old @graph
      and evaluation.graph == @graph
      and @limit == limit
      and @lower_bound == old @lower_bound
    invariant are_dead_ends(@graph, @dead_ends, limit)
    invariant leads_to(@graph, path, evaluation.state(), limit)
    invariant lists_ready(@graph, evaluation.state(), fork.ready)
    invariant all_fit(@graph, evaluation.state(), fork.untried, limit)
    invariant misses_nothing(@graph, evaluation.state(), fork.untried, limit)
    invariant evaluation.done.word_count() == words
    invariant cost.steps() + 10 * (1 + words + path_work(@graph, path, words))
      <= steps_per_unit * (old @budget - @budget)
    invariant 1 + @graph.nodes.size + path_work(@graph, path, words) <= old @budget - @budget
    decreases (@budget, path.size)

    spec done = evaluation.state()
    spec paid = path_work(@graph, path, words)
    spec start = cost.steps()
    node = fork.untried.pop() else {
      prove not can_finish(@graph, done, limit)
      proof if path.is_empty() { optimality.dead_start_rules_out_orders(@graph, limit) }
      remember(edit @dead_ends, evaluation.done)
      prove cost.steps() <= start + 3 * (1 + words)
      turn = path.pop() else return :impossible
      prove paid == path_work(@graph, path, words) + words + node_work(@graph, turn.node)
      evaluation.undo(turn.node)
      prove cost.steps() <= start + 5 * (1 + words + node_work(@graph, turn.node))
      fork = turn.fork
      continue
    }

    work = evaluation.done.word_count() + work_for(@graph, [node])
    prove work == words + node_work(@graph, node)
    if not spend(edit @budget, work) { return :out_of_budget }
    evaluation.run(node)
    prove evaluation.state().with_item_at(node, false) == done
    if @dead_ends.has(evaluation.done) {
      evaluation.undo(node)
      prove evaluation.state() == done
      prove cost.steps() <= start + 10 * work
      continue
    }

    ready = ready_after(evaluation, fork.ready, node)
    proof few_are_ready(@graph, evaluation.state(), ready)
    prove cost.steps() <= start + 20 * work + 4 * ready.size
    if not spend(edit @budget, work_for(@graph, ready)) { return :out_of_budget }
    path.push(Turn { fork, node })
    prove path_work(@graph, path, words) == paid + work
    spec ready_work = work_of(@graph, ready)
    fork = Fork.new(evaluation, ready, limit, positions)
    prove cost.steps() <= start + 30 * work + 320 * ready_work
  }

  proof path_is_an_order(@graph, path, evaluation.state(), limit, words)
  :found(path.map(turn => turn.node))
}

fn Fork.new(
  evaluation: Evaluation,
  take ready: List<NodeId>,
  limit: Int,
  positions: [Size],
) -> Fork {
  spec graph = evaluation.graph
  spec done = evaluation.state()
  proved require lists_ready(graph, done, ready) and positions.size == graph.nodes.size
  claim result.ready == old ready and misses_nothing(graph, done, result.untried, limit)
  claim all_fit(graph, done, result.untried, limit)
  claim cost.steps() <= 310 * (old ready).size + input_count(graph, old ready)

  proof optimality.finishes_by_some_node(graph, done, limit)
  var untried = List<NodeId>()
  for at, node in ready {
    invariant every other in ready[..at] {
      if fits(graph, done, other, limit) { untried.has(other) }
    }

    invariant cost.steps() <= 3 * at + input_count(graph, ready[..at])

    if evaluation.memory_to_run(node) > limit { continue }

    // If a node fits and releases as much as it makes, running it now can only lower what's held
    // later. So if any order works from here, one that starts with that node does.
    if evaluation.growth(node) <= 0 {
      proof optimality.free_run_does_no_harm(graph, done, node, limit)
      return Fork { ready, untried: [node] }
    }

    untried.push(node)
  }

  untried.sort_by(node => -positions[node])
  Fork { ready, untried }
}

fn remember(edit dead_ends: Set<NodeSet>, done: NodeSet) {
  claim cost.steps() <= 2 * (1 + done.word_count())

  dead_ends.add(done)
}

// The nodes that are ready at the start.
fn sources_of(graph: Graph) -> List<NodeId> {
  claim lists_ready(graph, memory.flags_of(graph, []), result)
  claim result.size <= graph.nodes.size and input_count(graph, result) == 0
  claim cost.steps() <= 3 * graph.nodes.size

  order_as_added(graph).filter(node => graph.nodes[node].inputs.is_empty())
}

// The nodes that are ready now that `node` has run.
fn ready_after(evaluation: Evaluation, ready_before: [NodeId], node: NodeId) -> List<NodeId> {
  spec graph = evaluation.graph
  spec done = evaluation.state()
  proved require graph.has(node) and done[node]
  proved require lists_ready(graph, done.with_item_at(node, false), ready_before)
  claim lists_ready(graph, done, result)
  claim cost.steps() <= 4 * (result.size + node_work(graph, node))

  var ready = ready_before.filter(other => other != node)
  prove ready_before.size <= ready.size + 1
  ready.append(evaluation.graph.nodes[node].consumers.filter(other => evaluation.is_ready(other)))
  prove every other in 0..done.size {
    graph.nodes[node].consumers.has(other) == graph.nodes[other].inputs.has(node)
  }

  ready
}

// What it costs to look at some nodes and their edges.
fn work_for(graph: Graph, nodes: [NodeId]) -> i128 {
  proved require every node in nodes { graph.has(node) }
  claim result == work_of(graph, nodes)
  claim cost.steps() <= nodes.size

  nodes.sum(node => i128(1 + graph.nodes[node].inputs.size + graph.nodes[node].consumers.size))
}

// Returns false if the budget doesn't cover the work.
fn spend(edit budget: Size, work: i128) -> Bool {
  require work >= 0
  claim result == (work <= old budget) and budget == old budget - if result { work } else { 0 }

  budget = Size.of(budget - work) else return false
  true
}
