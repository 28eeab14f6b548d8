// A slow, plain model of SPEC.md. It reads the description that a graph was built from, and not the
// graph, so that it shares no code with the package.

import random
import ../../lowmem { Graph, Plan }

pub data Job { size: Size, scratch: Size, inputs: List<Int>, is_requested: Bool }

pub fn graph_of(jobs: [Job]) -> Graph {
  var graph = Graph.new()
  for job in jobs {
    id = graph.add(job.size, job.inputs, job.scratch)
    if job.is_requested { graph.request(id) }
  }

  graph
}

// The seed also picks the graph's style, so that there are graphs full of ties and zeros, graphs
// with no edges, and inputs that are listed twice.
pub fn random_jobs(seed: Int, count: Size) -> List<Job> {
  var rng = random.new(seed), jobs = List<Job>()
  size_limit = [2, 5, 100, 1 << 40][rng.below(4)]
  scratch_limit = [1, size_limit, 3 * size_limit][rng.below(3)]
  input_limit = [1, 2, 3, 3, 4, 6][rng.below(6)]
  request_chance = [0.0, 0.2, 0.6][rng.below(3)]
  for id in 0..count {
    input_count = if id == 0 { 0 } else { rng.below(input_limit) }
    jobs.push(Job {
      size: rng.below(size_limit),
      scratch: rng.below(scratch_limit),
      inputs: List.filled_by(input_count, _ => rng.below(id)),
      is_requested: rng.chance(request_chance),
    })
  }

  jobs
}

// A pipeline that's added stage by stage. A stage's jobs have nearly the same size, and each reads
// a few neighbours in the stage before.
pub fn random_pipeline(seed: Int) -> List<Job> {
  var rng = random.new(seed), jobs = List<Job>()
  width = 2 + rng.below(20)
  for stage in 0..2 + rng.below(4) {
    (size, reach) = ([1, 10, 100][rng.below(3)], 1 + rng.below(3))
    for place in 0..width {
      input_count = if stage == 0 { 0 } else { min(reach, width - place) }
      jobs.push(Job {
        size: size + rng.below(3),
        scratch: rng.below(3),
        inputs: List.filled_by(input_count, i => (stage - 1) * width + place + i),
        is_requested: rng.chance(0.02),
      })
    }
  }

  jobs
}

// A few values, and then a chain of jobs that read some of them far more often than others. Sizes
// are small, and often tie, or else so large and so close that a float couldn't tell them apart.
pub fn random_loop(seed: Int) -> List<Job> {
  var rng = random.new(seed), jobs = List<Job>()
  (unit, value_count) = ([1, 1 << 53][rng.below(2)], 3 + rng.below(4))
  for _ in 0..value_count {
    size = [1, 2, 2, 3, 7][rng.below(5)] * unit + rng.below(2)
    jobs.push(Job { size, scratch: 0, inputs: [], is_requested: rng.chance(0.5) })
  }

  for _ in 0..rng.below(30) {
    inputs = [jobs.size - 1, rng.below(1 + rng.below(value_count))]
    jobs.push(Job { size: 0, scratch: rng.below(4) * unit, inputs, is_requested: false })
  }

  jobs
}

pub fn random_order(jobs: [Job], seed: Int) -> List<Int> {
  var rng = random.new(seed), order = List<Int>()
  while rng.choice(ready_after(jobs, order)) is some(id) { order.push(id) }
  order
}

pub fn order_on_demand(jobs: [Job]) -> List<Int> {
  var ran = List<Int>()
  for id in ids(jobs) {
    if not jobs.any(job => job.inputs.has(id)) { compute(jobs, id, edit ran) }
  }

  ran
}

fn compute(jobs: [Job], id: Int, edit ran: List<Int>) {
  for input in jobs[id].inputs.sorted() {
    if not ran.has(input) { compute(jobs, input, edit ran) }
  }

  ran.push(id)
}

pub fn ids(jobs: [Job]) -> List<Int> { List.filled_by(jobs.size, id => id) }

fn ready_after(jobs: [Job], ran: [Int]) -> List<Int> {
  ids(jobs).filter(id => not ran.has(id) and jobs[id].inputs.all(input => ran.has(input)))
}

pub fn is_needed_after(jobs: [Job], ran: [Int], value: Int) -> Bool {
  jobs[value].is_requested or ids(jobs).any(id => not ran.has(id) and jobs[id].inputs.has(value))
}

// The lowest peak of any order, found by trying every ready node at every point.
pub fn least_peak(jobs: [Job]) -> Int {
  var known = Map<List<Int>, Int>()
  least_peak_after(jobs, [], edit known)
}

fn least_peak_after(jobs: [Job], ran: [Int], edit known: Map<List<Int>, Int>) -> Int {
  if known.get(ran) is some(peak) { return peak }
  held = ran.filter(value => is_needed_after(jobs, ran, value)).sum(value => Int(jobs[value].size))
  var peaks = List<Int>()
  for id in ready_after(jobs, ran) {
    rest = least_peak_after(jobs, (ran + [id]).sorted(), edit known)
    peaks.push(max(held + jobs[id].size + jobs[id].scratch, rest))
  }

  least = peaks.min() else 0
  known[ran] = least
  least
}

// Carries out the steps, and expects all that a plan promises about them.
pub fn expect_replays(jobs: [Job], plan: Plan) {
  var ran = List<Int>(), alive = List<Int>()
  var peak = 0, peak_step: Size? = none, alive_at_peak = List<Int>()
  for at, step in plan.steps {
    match step {
      :run(id) => {
        expect not ran.has(id) and jobs[id].inputs.all(input => alive.has(input))
        expect alive.all(value => is_needed_after(jobs, ran, value))
        ran.push(id)
        alive.push(id)
        memory = alive.sum(value => Int(jobs[value].size)) + jobs[id].scratch
        if peak_step is none or memory > peak {
          (peak, peak_step, alive_at_peak) = (memory, at, alive.sorted())
        }
      }
      :release(value) => {
        expect alive.has(value) and not is_needed_after(jobs, ran, value)
        alive.retain(other => other != value)
      }
    }
  }

  expect ran.sorted() == ids(jobs) and ran == plan.order
  expect alive.sorted() == ids(jobs).filter(id => jobs[id].is_requested)
  expect (plan.peak, plan.peak_step, plan.alive_at_peak) == (peak, peak_step, alive_at_peak)
}
