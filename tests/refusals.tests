// What's refused, and with which error.

import ../lowmem {
  EarlyNode, Graph, LimitError, OrderError, improve, improve_within, plan_in_order,
  plan_in_order_within, plan_within,
}
import ./support/helpers { kept }
import ./support/limit_model { expect_replays_within, refusal }
import ./support/model { graph_of }
import ./support/random_graphs { random_jobs, random_order }
import ./support/sample_graphs { stamped_photo }

test "a node that isn't in the graph can't be read or requested" {
  var graph = Graph.new()
  _ = graph.add(1)
  expect graph.add(1, [7]) fails error and "{error}" == "the graph has no node 7"
  expect graph.request(7) fails error and "{error}" == "the graph has no node 7"
}

test "a graph's sizes can't add up to more than an Int holds" {
  var graph = Graph.new()
  for _ in 0..127 { _ = graph.add(1 << 56) }
  expect graph.add(1 << 56) fails error
    and "{error}" == "the graph's sizes add up to more than 9223372036854775807"
}

test "an invalid order isn't kept" {
  var graph = Graph.new()
  first = graph.add(1)
  second = graph.add(1, [first])
  expect plan_in_order(graph, [second, first]) fails :too_early(_)
}

test "an invalid order isn't improved, or ignored" {
  var graph = Graph.new()
  for _ in 0..3 { _ = graph.add(7) }
  expect improve(graph, [2, 0]) fails :missing(1)
  expect improve(graph, []) fails :missing(0)
}

test "an invalid order is refused before the limit is" {
  expect plan_in_order_within(stamped_photo(), [2, 0, 1, 3], 0) fails OrderError.too_early(
    EarlyNode { node: 2, input: 0 }
  )
}

test "an order that's to be improved within too low a limit is refused for its own mistake" {
  var graph = Graph.new()
  source = graph.add(5)
  for _ in 0..2 { _ = graph.add(3, [source]) }

  expect improve_within(graph, [0, 3, 1], 0) fails error
    and "{error}" == "the order has node 3, which isn't in the graph"
  expect improve_within(graph, [0, 1, 2, 1], 0) fails error
    and "{error}" == "the order runs node 1 twice"
  expect improve_within(graph, [0], 0) fails error and "{error}" == "the order leaves out node 1"
}

test "a limit below what one node needs is refused" {
  (graph, limit) = (stamped_photo(), each(83, 0, Int.min_value()))
  expect kept(graph, limit) fails LimitError { least_limit: 84, needed_by: :node(2) }
  expect plan_within(graph, limit) fails LimitError { least_limit: 84, needed_by: :node(2) }
  expect improve_within(graph, [0, 1, 2, 3], limit) fails LimitError {
    least_limit: 84,
    needed_by: :node(2),
  }
}

test "a limit that's too low is refused, with the least that would work" {
  for seed in 0..500 {
    jobs = random_jobs(seed, seed % 20)
    (graph, order, expected) = (graph_of(jobs), random_order(jobs, seed), refusal(jobs))
    least = expected.least_limit
    _ = expect_replays_within(jobs, plan_in_order_within(graph, order, least), least)
    expect plan_in_order_within(graph, order, least - 1) fails LimitError(error)
      and error == expected
  }
}
