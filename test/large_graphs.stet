// Plans graphs that are deep enough to overflow a recursion, or wide enough to show up quadratic
// work, and two that the search can only leave by running out of budget.

import lowmem { Graph, default_budget }
import tasks

const node_count = 300_000

data WrongPlan { shape: Text }

fn check(shape: Str, graph: Graph, peak: Int, is_optimal: Bool) {
  plan = lowmem.plan(graph)
  Console.print("{shape}: peak {plan.peak}, optimal {plan.is_optimal}")
  if plan.peak != peak or plan.is_optimal != is_optimal { fail WrongPlan { shape } }
  if plan.steps.size != 2 * graph.nodes.size { fail WrongPlan { shape } }
}

fn chain() -> Graph {
  var graph = Graph.new(), last = graph.add(1)
  for _ in 1..node_count { last = graph.add(1, [last]) }
  graph
}

// Each page is read by its summary and by one last node, which also reads all the summaries.
fn fan() -> Graph {
  var graph = Graph.new()
  pages = List.filled_by(node_count / 2, _ => graph.add(2))
  summaries = pages.map(page => graph.add(1, [page]))
  _ = graph.add(1, pages + summaries)
  graph
}

// A full binary tree of 2^16 leaves, which is added a level at a time.
fn tree() -> Graph {
  var graph = Graph.new(), level = List.filled_by(1 << 16, _ => graph.add(1))
  while level.size > 1 { level = level.chunks(2).map(pair => graph.add(1, pair)) }
  graph
}

// The most memory that we've seen a budget buy. Each requested node is ready at every point, and
// the search keeps it in two lists for one unit.
fn crowd() -> Graph {
  var graph = Graph.new()
  first = graph.add(100_000)
  var last = first
  for _ in 0..3 { last = graph.add(100_000, [last]) }
  _ = graph.add(1, [first, last])
  for _ in 0..17_000 { graph.request(graph.add(1)) }
  graph
}

fn check_memory(shape: Str, graph: Graph) {
  limits = tasks.Limits { memory: 36 * default_budget }
  plan = tasks.isolated(limits, () => lowmem.plan(graph))
  Console.print("{shape}: peak {plan.peak}, optimal {plan.is_optimal}")
  if plan.peak != 300_000 or plan.is_optimal { fail WrongPlan { shape } }
}

fn main() {
  check("chain", chain(), peak: 2, is_optimal: true)
  check("fan", fan(), peak: 3 * node_count / 2 + 1, is_optimal: true)
  check("tree", tree(), peak: 18, is_optimal: false)
  check_memory("crowd", crowd())
}
