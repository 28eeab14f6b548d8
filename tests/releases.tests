// When the values of a given order are released, and what its peak is.

import ../lowmem { Graph, plan, plan_in_order }
import ./support/model { expect_replays, graph_of }
import ./support/random_graphs { random_jobs, random_order }

test "a value lives until its last consumer finishes, and scratch only while its node runs" {
  var graph = Graph.new()
  photo = graph.add(10)
  blur = graph.add(10, [photo], scratch_size: 5)
  edges = graph.add(3, [photo])
  mix = graph.add(10, [blur, edges])
  graph.request(mix)

  planned = plan_in_order(graph, [photo, edges, blur, mix])
  expect planned.steps == [
    :run(photo),
    :run(edges),
    :run(blur),
    :release(photo),
    :run(mix),
    :release(blur),
    :release(edges),
  ]

  expect planned.peak == 28
    and planned.peak_step == 2
    and planned.alive_at_peak == [photo, blur, edges]
  expect plan_in_order(graph, [photo, blur, edges, mix]).peak == 25
}

test "a requested value stays after its last use, and one that nothing reads goes at once" {
  var graph = Graph.new()
  totals = graph.add(4)
  email = graph.add(1, [totals])
  graph.request(totals)
  expect plan_in_order(graph, [totals, email]).steps == [:run(totals), :run(email), :release(email)]
}

test "requesting an output twice is the same as requesting it once" {
  var graph = Graph.new()
  only = graph.add(1)
  for _ in 0..2 { graph.request(only) }
  expect plan(graph).steps == [:run(only)]
}

test "an empty graph has no steps, and no moment of its peak" {
  planned = plan_in_order(Graph.new(), [])
  expect planned.steps.is_empty() and planned.peak == 0 and planned.peak_step is none
  expect planned.alive_at_peak.is_empty()
}

test "the steps for any valid order replay as reported" {
  for seed in 0..500 {
    jobs = random_jobs(seed, seed % 20)
    order = random_order(jobs, seed)
    planned = plan_in_order(graph_of(jobs), order)
    expect planned.order == order
    expect_replays(jobs, planned)
  }
}
