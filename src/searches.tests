import ../tests/support/model { graph_of, least_peak }
import ../tests/support/random_graphs { random_jobs, random_order }
import ./plans { schedule }

// Independent chains, each of which swells and then shrinks. There are 4^count sets to search.
fn chains(count: Size) -> Graph {
  var graph = Graph.new()
  ends = List.filled_by(count, i => graph.add(10, [graph.add(1, [graph.add(1 + i)], 5)], 100))
  graph.request(graph.add(1, ends))
  graph
}

test "the dead ends that are kept never take more words than the budget has" {
  graph = chains(40)
  budget = each(0, 1, 121, 122, 1000, 100_000)
  var search = Search.new(graph, budget)
  expect search.find_order(450, order_as_added(graph)) == :out_of_budget
  expect search.dead_ends.size * 2 <= budget - search.budget.left
}

test "a guide that's within the target is found with no dead ends" {
  graph = graph_of(random_jobs(1, 100))
  var search = Search.new(graph, 1_000_000)
  expect search.find_order(graph.total_size, order_as_added(graph)) is :found(_)
  expect search.dead_ends.is_empty()
}

test "an order is found within the least peak, and none below it" {
  for seed in 0..500 {
    jobs = random_jobs(seed, seed % 11)
    (graph, least, guide) = (graph_of(jobs), least_peak(jobs), random_order(jobs, seed))
    var search = Search.new(graph, 1_000_000)
    expect search.find_order(least, guide) is :found(order) and schedule(graph, order).peak == least
    expect search.find_order(least - 1, guide) == :impossible
  }
}
