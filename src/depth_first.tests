import graph as digraph
import ../tests/support/model { graph_of, order_on_demand }
import ../tests/support/random_graphs { random_jobs, random_pipeline }

test "a branch is finished before the next one starts" {
  var graph = Graph.new()
  (left, right) = (graph.add(9), graph.add(9))
  (small_left, small_right) = (graph.add(1, [left]), graph.add(1, [right]))
  both = graph.add(1, [small_left, small_right])
  expect depth_first_order(graph) == [left, small_left, right, small_right, both]
}

test "the input that needs the most room goes first, while nothing else is held" {
  var graph = Graph.new()
  light = graph.add(5)
  heavy = graph.add(2, scratch_size: 20)
  both = graph.add(1, [light, heavy])
  expect depth_first_order(graph) == [heavy, light, both]
}

test "a requested output is made after work that leaves nothing behind" {
  var graph = Graph.new()
  kept = graph.add(5, scratch_size: 1)
  dropped = graph.add(5)
  graph.request(kept)
  expect depth_first_order(graph) == [dropped, kept]
}

test "the walk agrees with the graph package's" {
  for seed in 0..300 {
    graph = graph_of(random_jobs(seed, seed % 40))
    inputs = graph.nodes.map(node => node.inputs.sorted_by(id => graph.nodes[id].output_size))
    sinks = orders.order_as_added(graph).filter(id => graph.nodes[id].consumers.is_empty())
    expected = digraph.Graph.of_lists(inputs).postorder(sinks).map(id => Int(id))
    expect postorder(graph, inputs, sinks) == expected
  }
}

test "the on-demand order is the model's" {
  for seed in 0..300 {
    for jobs in [random_jobs(seed, seed % 40), random_pipeline(seed)] {
      expect on_demand_order(graph_of(jobs)) == order_on_demand(jobs)
    }
  }
}
