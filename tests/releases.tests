// When the values of a given order are released, and what its peak is.

import ../lowmem { Graph, plan_in_order }
import ./support/model { expect_replays, graph_of }
import ./support/random_graphs { random_jobs, random_order }

test "a value lives until its last consumer finishes, and scratch only while its node runs" {
  var graph = Graph.new()
  photo = graph.add(10)
  blur = graph.add(10, [photo], scratch_size: 5)
  edges = graph.add(3, [photo])
  mix = graph.add(10, [blur, edges])
  graph.request(mix)

  plan = plan_in_order(graph, [photo, edges, blur, mix])
  expect plan.steps == [
    :run(photo),
    :run(edges),
    :run(blur),
    :release(photo),
    :run(mix),
    :release(blur),
    :release(edges),
  ]

  expect plan.peak == 28 and plan.peak_step == 2 and plan.alive_at_peak == [photo, blur, edges]
  expect plan_in_order(graph, [photo, blur, edges, mix]).peak == 25
}

test "a requested value stays after its last use, and one that nothing reads goes at once" {
  var graph = Graph.new()
  totals = graph.add(4)
  email = graph.add(1, [totals])
  graph.request(totals)
  expect plan_in_order(graph, [totals, email]).steps == [:run(totals), :run(email), :release(email)]
}

test "an empty graph has no steps, and no moment of its peak" {
  plan = plan_in_order(Graph.new(), [])
  expect plan.steps.is_empty() and plan.peak == 0 and plan.peak_step is none
  expect plan.alive_at_peak.is_empty()
}

test "the steps for any valid order replay as reported" {
  for seed in 0..500 {
    jobs = random_jobs(seed, seed % 20)
    order = random_order(jobs, seed)
    plan = plan_in_order(graph_of(jobs), order)
    expect plan.order == order
    expect_replays(jobs, plan)
  }
}
