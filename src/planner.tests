import ../lowmem { improve, plan, plan_in_order }
import ../tests/support/model { graph_of }
import ../tests/support/random_graphs { random_jobs, random_order }

// The lowest peak of the guide, and of the greedy orders that it guides.
fn best_peak_from(graph: Graph, guide: [NodeId]) -> Int {
  var peak = plan_in_order(graph, guide).peak
  for preference in Preference.all {
    peak = min(peak, plan_in_order(graph, greedy_order(graph, preference, guide)).peak)
  }

  peak
}

test "with no search, a plan is the best of the depth-first, on-demand, greedy and given orders" {
  for seed in 0..1000 {
    jobs = random_jobs(seed, seed % 40)
    (graph, supplied) = (graph_of(jobs), random_order(jobs, seed))
    guided = min(
      best_peak_from(graph, order_as_added(graph)),
      best_peak_from(graph, depth_first_order(graph)),
    )

    best = min(guided, plan_in_order(graph, on_demand_order(graph)).peak)
    expect plan(graph, budget: 0).peak == best
    expect improve(graph, supplied, budget: 0).peak == min(best, best_peak_from(graph, supplied))
  }
}
