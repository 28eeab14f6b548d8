// Plans graphs that are too large for an ordinary test, to show up a recursion that's too deep,
// work that's quadratic, or a search that takes too much memory. Each case has a function of its
// own.

import lowmem { Graph, LimitedStep, default_budget }
import tasks
import ../tests/support/helpers { as_added, each_way, kept, kept_early, totals }
import ../tests/support/sample_graphs {
  add_delayed_read, add_video, loop_beside_idle_values, training_run, tree,
}

fn main() {
  deep_chain()
  wide_fan()
  tree_that_uses_up_the_budget()
  crowd_of_ready_nodes()
  long_training_run()
  requests_that_all_make_way()
  seesaw_between_two_values()
  many_early_loads()
  long_video()
  long_loop()
}

fn deep_chain() {
  var graph = Graph.new(), last = graph.add(1)
  for _ in 1..300_000 { last = graph.add(1, [last]) }
  check_without_limit("chain", graph, peak: 2, is_optimal: true)
}

// Each page is read by its summary and by one last node, which also reads all the summaries.
fn wide_fan() {
  var graph = Graph.new()
  pages = List.filled_by(150_000, _ => graph.add(2))
  summaries = pages.map(page => graph.add(1, [page]))
  _ = graph.add(1, pages + summaries)
  check_without_limit("fan", graph, peak: 3 * pages.size + 1, is_optimal: true)
}

fn tree_that_uses_up_the_budget() {
  check_without_limit("tree", tree(leaf_count: 1 << 16), peak: 18, is_optimal: false)
}

// The most memory that we've seen a budget buy. Each requested node is ready at every point, and
// the search keeps it in two lists for one unit.
fn crowd_of_ready_nodes() {
  var graph = Graph.new()
  first = graph.add(100_000)
  var last = first
  for _ in 0..3 { last = graph.add(100_000, [last]) }
  _ = graph.add(1, [first, last])
  for _ in 0..17_000 { graph.request(graph.add(1)) }

  plan = tasks.isolated(tasks.Limits { memory: 36 * default_budget }, () => lowmem.plan(graph))
  check("crowd: peak", plan.peak, 300_000)
  check("crowd: is_optimal", plan.is_optimal, false)
}

fn long_training_run() {
  graph = training_run(100_000)
  check_each_way("training run", graph, limit: 100, total_written: 499_910, total_read: 499_910)
}

// Every output is requested, and then a node that comes after them all needs all the memory.
fn requests_that_all_make_way() {
  var graph = Graph.new()
  outputs = List.filled_by(100_000, _ => graph.add(1))
  for output in outputs { graph.request(output) }
  _ = graph.add(0, [graph.add(0, outputs)], scratch_size: 100_000)
  check_each_way("requests", graph, limit: 100_000, total_written: 100_000, total_read: 100_000)
}

// A chain whose nodes take turns at reading two values, with room for only one of them.
fn seesaw_between_two_values() {
  var graph = Graph.new()
  first = graph.add(10)
  second = graph.add(10, [graph.add(0, [first])])
  var last = second
  for turn in 0..100_000 {
    last = graph.add(0, if turn % 2 == 0 { [last, second] } else { [last, first] })
  }

  check_each_way("seesaw", graph, limit: 10, total_written: 20, total_read: 999_990)
}

fn many_early_loads() {
  var graph = Graph.new(), steps = List<LimitedStep>()
  for _ in 0..25_000 {
    (source, hungry, other, reader) = add_delayed_read(edit graph, scratch_size: 0)
    steps.extend([:run(source), :spill(source), :run(hungry), :release(hungry), :load(source)])
    steps.extend([:run(other), :run(reader), :release(source), :release(other), :release(reader)])
  }

  plan = kept_early(graph, limit: 15)
  check("early loads: step count", plan.steps.size, steps.size)
  for at, step in steps { check("early loads: step {at}", plan.steps[at], step) }
  check("early loads: (peak, peak_step)", (plan.peak, plan.peak_step), (15, 2))
  check("early loads: totals", totals(plan), (250_000, 250_000, 10))
}

// This has to be worked on demand.
fn long_video() {
  var graph = Graph.new()
  _ = add_video(edit graph, file_count: 33_000)
  order = as_added(graph)
  for budget in [0, default_budget] {
    case = "video with a budget of {budget}"
    check("{case}: plan's peak", lowmem.plan(graph, budget).peak, 212)
    check("{case}: improve's peak", lowmem.improve(graph, order, budget).peak, 212)
    for limit in [212, 300] {
      planned = lowmem.plan_within(graph, limit, budget)
      check("{case}: plan_within's traffic at {limit}", planned.traffic(), 0)
      improved = lowmem.improve_within(graph, order, limit, budget)
      check("{case}: improve_within's traffic at {limit}", improved.traffic(), 0)
    }
  }
}

// Of the two values that sit idle through the loop, the small one makes enough room.
fn long_loop() {
  graph = loop_beside_idle_values(turn_count: 50_000)
  check("loop: totals", totals(kept(graph, 1021)), (11, 11, 11))
  check("loop: totals with early loads", totals(kept_early(graph, 1021)), (11, 11, 11))
}

// Nothing is requested in these graphs, so each node has a run and a release.
fn check_without_limit(shape: Str, graph: Graph, peak: Int, is_optimal: Bool) {
  plan = lowmem.plan(graph)
  check("{shape}: peak", plan.peak, peak)
  check("{shape}: is_optimal", plan.is_optimal, is_optimal)
  check("{shape}: step count", plan.steps.size, 2 * graph.nodes.size)
}

// No other order of these graphs would move less, so all three calls have to agree.
fn check_each_way(shape: Str, graph: Graph, limit: Int, total_written: i128, total_read: i128) {
  calls = ["plan_within", "improve_within", "plan_in_order_within"]
  for early_loads in [false, true] {
    for at, plan in each_way(graph, as_added(graph), limit, default_budget, early_loads) {
      case = "{shape} by {calls[at]}{if early_loads { " with early loads" } else { "" }}"
      check("{case}: peak", plan.peak, limit)
      check("{case}: total_written", plan.total_written, total_written)
      check("{case}: total_read", plan.total_read, total_read)
    }
  }
}

data WrongPlan { message: Text }

WrongPlan is Shown {
  fn text(self) -> Text { @message }
}

fn check<T: Equal + Shown>(what: Str, actual: T, expected: T) {
  if actual != expected {
    fail WrongPlan { message: "{what} is {actual}, and not {expected}" }
  }
}
