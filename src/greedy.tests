import ../tests/support/model { graph_of }
import ../tests/support/random_graphs { random_jobs, random_order }

test "a node that releases memory runs ahead of its place in the guide" {
  var graph = Graph.new()
  photo = graph.add(10)
  small = graph.add(2, [photo])
  backdrop = graph.add(8)
  poster = graph.add(8, [small, backdrop])
  histogram = graph.add(1, [photo])
  graph.request(histogram)
  expect greedy_order(graph, :early_release, [photo, small, backdrop, poster, histogram])
    == [photo, small, histogram, backdrop, poster]
}

// Works out every ready node's growth afresh at each step.
fn plain_greedy_order(graph: Graph, preference: Preference, guide: [NodeId]) -> List<NodeId> {
  var evaluation = Evaluation.new(graph), order = List<NodeId>()
  loop {
    ready = guide.filter(node => evaluation.is_ready(node))
    best = match preference {
      :least_growth => ready.min_by(node => evaluation.growth(node))
      :early_release => ready.first_where(node => evaluation.growth(node) <= 0) else ready.first()
    }

    node = best else return order
    evaluation.run(node)
    order.push(node)
  }
}

test "the queue picks the same nodes as a plain scan" {
  preference = each(Preference.all)
  for seed in 0..300 {
    jobs = random_jobs(seed, seed % 30)
    (graph, guide) = (graph_of(jobs), random_order(jobs, seed))
    expect greedy_order(graph, preference, guide) == plain_greedy_order(graph, preference, guide)
  }
}
