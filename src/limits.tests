// Nodes 1 and 2 each need 15 to run, and their outputs are requested.
fn twins(output_size: Size) -> Graph {
  var graph = Graph.new()
  source = graph.add(1)
  for _ in 0..2 {
    graph.request(graph.add(output_size, [source, source], scratch_size: 14 - output_size))
  }

  graph
}

expect check_limit(twins(2), 15) succeeds
expect check_limit(twins(2), 14) fails LimitError { least_limit: 15, needed_by: :node(1) }
expect check_limit(twins(10), 20) succeeds
expect check_limit(twins(10), 0) fails LimitError { least_limit: 20, needed_by: :requested_outputs }
expect check_limit(Graph.new(), 0) succeeds

expect check_limit(Graph.new(), -1) fails LimitError {
  least_limit: 0,
  needed_by: :requested_outputs,
}

test "a node that needs as much as the requested outputs is the one that's named" {
  var graph = twins(10)
  _ = graph.add(0, scratch_size: 20)
  expect check_limit(graph, 19) fails LimitError { least_limit: 20, needed_by: :node(3) }
}

expect "{LimitError { least_limit: 84, needed_by: :node(2) }}"
  == "the limit has to be at least 84, for node 2"

expect "{LimitError { least_limit: 20, needed_by: :requested_outputs }}"
  == "the limit has to be at least 20, for the requested outputs"
