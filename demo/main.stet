// Plans a pipeline of image filters, and then carries out the plan's steps. Sizes are in megabytes.

import lowmem { Graph, NodeId }

type Pipeline { graph: Graph = Graph.new(), names: List<Text> = [] }

fn Pipeline.add(
  edit self,
  name: Str,
  size: Size,
  inputs: [NodeId] = [],
  scratch: Size = 0,
) -> NodeId {
  id = @graph.add(size, inputs, scratch)
  @names.push(name)
  id
}

fn poster_pipeline() -> Pipeline {
  var pipeline = Pipeline {}
  photo = pipeline.add("photo", 48)
  backdrop = pipeline.add("backdrop", 48)
  denoised = pipeline.add("denoised", 48, [photo], scratch: 64)
  blurred = pipeline.add("blurred", 48, [backdrop], scratch: 16)
  mask = pipeline.add("mask", 12, [denoised], scratch: 80)
  poster = pipeline.add("poster", 48, [denoised, mask, blurred])
  histogram = pipeline.add("histogram", 1, [photo])
  pipeline.graph.request(poster)
  pipeline.graph.request(histogram)
  pipeline
}

fn main() {
  Pipeline { graph, names } = poster_pipeline()
  as_written = List.filled_by(names.size, id => id)
  plan = lowmem.improve(graph, as_written)

  // A real program would compute a value at each run, and drop it at its release.
  for at, step in plan.steps {
    match step {
      :run(node) =>
        Console.print("run {names[node]}{if plan.peak_step == at { " (the peak)" } else { "" }}")
      :release(value) => Console.print("  release {names[value]}")
    }
  }

  Console.print("As written, the peak is {lowmem.plan_in_order(graph, as_written).peak} MB.")
  Console.print(
    "As planned, it's {plan.peak} MB{if plan.is_optimal { ", which is optimal" } else { "" }}."
  )
  Console.print("Alive at the peak: {plan.alive_at_peak.map(value => names[value]).join(", ")}")
}
