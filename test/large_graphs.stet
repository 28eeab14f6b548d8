// Plans graphs that are deep enough to overflow a recursion, or wide enough to show up quadratic
// work, two that the search can only leave by running out of budget, three that only fit a limit
// with most of their values in storage, one with 25,000 loads that can start early, a pipeline that
// has to be worked on demand, and a long loop that's slightly over its limit.

import lowmem { Graph, LimitedStep, default_budget }
import tasks

const node_count = 300_000

data WrongPlan { shape: Text }

fn check(shape: Str, graph: Graph, peak: Int, is_optimal: Bool) {
  plan = lowmem.plan(graph)
  Console.print("{shape}: peak {plan.peak}, optimal {plan.is_optimal}")
  if plan.peak != peak or plan.is_optimal != is_optimal { fail WrongPlan { shape } }
  if plan.steps.size != 2 * graph.nodes.size { fail WrongPlan { shape } }
}

fn chain() -> Graph {
  var graph = Graph.new(), last = graph.add(1)
  for _ in 1..node_count { last = graph.add(1, [last]) }
  graph
}

// Each page is read by its summary and by one last node, which also reads all the summaries.
fn fan() -> Graph {
  var graph = Graph.new()
  pages = List.filled_by(node_count / 2, _ => graph.add(2))
  summaries = pages.map(page => graph.add(1, [page]))
  _ = graph.add(1, pages + summaries)
  graph
}

// A full binary tree of 2^16 leaves, which is added a level at a time.
fn tree() -> Graph {
  var graph = Graph.new(), level = List.filled_by(1 << 16, _ => graph.add(1))
  while level.size > 1 { level = level.chunks(2).map(pair => graph.add(1, pair)) }
  graph
}

// The most memory that we've seen a budget buy. Each requested node is ready at every point, and
// the search keeps it in two lists for one unit.
fn crowd() -> Graph {
  var graph = Graph.new()
  first = graph.add(100_000)
  var last = first
  for _ in 0..3 { last = graph.add(100_000, [last]) }
  _ = graph.add(1, [first, last])
  for _ in 0..17_000 { graph.request(graph.add(1)) }
  graph
}

fn check_memory(shape: Str, graph: Graph) {
  limits = tasks.Limits { memory: 36 * default_budget }
  plan = tasks.isolated(limits, () => lowmem.plan(graph))
  Console.print("{shape}: peak {plan.peak}, optimal {plan.is_optimal}")
  if plan.peak != 300_000 or plan.is_optimal { fail WrongPlan { shape } }
}

// No other order would move less, so all three ways of planning have to agree.
fn check_within(shape: Str, graph: Graph, limit: Int, written: Int, total_read: Int) {
  order = List.filled_by(graph.nodes.size, id => id)
  plans = [false, true].flat_map(early_loads => [
    lowmem.plan_within(graph, limit, default_budget, early_loads),
    lowmem.improve_within(graph, order, limit, default_budget, early_loads),
    lowmem.plan_in_order_within(graph, order, limit, early_loads),
  ])

  for plan in plans {
    Console.print("{shape}: peak {plan.peak}, wrote {plan.total_written}, read {plan.total_read}")
    if plan.peak != limit or plan.total_written != written or plan.total_read != total_read {
      fail WrongPlan { shape }
    }
  }
}

// The second half of the nodes read the first half's outputs, in reverse.
fn training_run() -> Graph {
  var graph = Graph.new(), last = graph.add(10)
  for id in 1..100_000 {
    last = graph.add(10, if id > 50_000 { [last, 99_999 - id] } else { [last] })
  }

  graph.request(last)
  graph
}

// Every output is requested, and then a node that comes after them all needs all the memory.
fn requests() -> Graph {
  var graph = Graph.new()
  outputs = List.filled_by(100_000, _ => graph.add(1))
  for output in outputs { graph.request(output) }
  _ = graph.add(0, [graph.add(0, outputs)], scratch_size: 100_000)
  graph
}

// A chain whose nodes take turns at reading two values, with room for only one of them.
fn seesaw() -> Graph {
  var graph = Graph.new()
  first = graph.add(10)
  second = graph.add(10, [graph.add(0, [first])])
  var last = second
  for turn in 0..100_000 {
    last = graph.add(0, if turn % 2 == 0 { [last, second] } else { [last, first] })
  }

  graph
}

// In each group of four, the first value makes way for the second node, and the fourth reads it.
fn check_early_loads() {
  var graph = Graph.new(), steps = List<LimitedStep>()
  for _ in 0..25_000 {
    source = graph.add(10)
    hungry = graph.add(0, scratch_size: 15)
    other = graph.add(2)
    reader = graph.add(1, [source, other])
    steps.extend([:run(source), :spill(source), :run(hungry), :release(hungry), :load(source)])
    steps.extend([:run(other), :run(reader), :release(source), :release(other), :release(reader)])
  }

  order = List.filled_by(graph.nodes.size, id => id)
  plan = lowmem.plan_in_order_within(graph, order, limit: 15, early_loads: true)
  Console.print("groups: peak {plan.peak}, wrote {plan.total_written}, read {plan.total_read}")
  is_right = plan.steps == steps
    and plan.peak == 15
    and plan.peak_step == 2
    and (plan.total_written, plan.total_read, plan.peak_storage) == (250_000, 250_000, 10)
  if not is_right { fail WrongPlan { shape: "groups" } }
}

// 33,000 files are decoded into frames, and each frame is compared with the next.
fn check_video() {
  var graph = Graph.new()
  files = List.filled_by(33_000, i => graph.add(10 + i % 3))
  frames = files.map(file => graph.add(100, [file]))
  for i in 1..frames.size { _ = graph.add(1, frames[i - 1..i + 1]) }

  order = List.filled_by(graph.nodes.size, id => id)
  for budget in [0, default_budget] {
    peaks = [lowmem.plan(graph, budget).peak, lowmem.improve(graph, order, budget).peak]
    traffic = [212, 300].flat_map(limit => [
      lowmem.plan_within(graph, limit, budget).traffic(),
      lowmem.improve_within(graph, order, limit, budget).traffic(),
    ])

    Console.print("video: peaks {peaks}, traffic {traffic}")
    if peaks != [212, 212] or traffic != [0, 0, 0, 0] { fail WrongPlan { shape: "video" } }
  }
}

// Of the two values that sit idle through 50,000 turns of a loop, the small one makes enough room.
fn check_loop() {
  var graph = Graph.new()
  (busy, small, large) = (graph.add(10), graph.add(11), graph.add(1000))
  for _ in 0..50_000 {
    _ = graph.add(0, scratch_size: 10)
    _ = graph.add(0, [busy])
  }

  for idle in [small, large] { _ = graph.add(0, [idle]) }

  order = List.filled_by(graph.nodes.size, id => id)
  for early_loads in [false, true] {
    plan = lowmem.plan_in_order_within(graph, order, 1021, early_loads)
    Console.print("loop: peak {plan.peak}, wrote {plan.total_written}, read {plan.total_read}")
    if (plan.total_written, plan.total_read, plan.peak_storage) != (11, 11, 11) {
      fail WrongPlan { shape: "loop" }
    }
  }
}

fn main() {
  check("chain", chain(), peak: 2, is_optimal: true)
  check("fan", fan(), peak: 3 * node_count / 2 + 1, is_optimal: true)
  check("tree", tree(), peak: 18, is_optimal: false)
  check_memory("crowd", crowd())
  check_within("training", training_run(), limit: 100, written: 499_910, total_read: 499_910)
  check_within("requests", requests(), limit: 100_000, written: 100_000, total_read: 100_000)
  check_within("seesaw", seesaw(), limit: 10, written: 20, total_read: 999_990)
  check_early_loads()
  check_video()
  check_loop()
}
