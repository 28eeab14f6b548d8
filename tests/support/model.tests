// A slow, plain model of SPEC.md. It reads the description that a graph was built from, and not the
// graph, so that it shares no code with the package.

import ../../lowmem { Graph, Plan }

pub data Job { size: Size, scratch: Size, inputs: List<Int>, is_requested: Bool }

pub fn graph_of(jobs: [Job]) -> Graph {
  var graph = Graph.new()
  for job in jobs {
    id = graph.add(job.size, job.inputs, job.scratch)
    if job.is_requested { graph.request(id) }
  }

  graph
}

pub fn order_on_demand(jobs: [Job]) -> List<Int> {
  var ran = List<Int>()
  for id in ids(jobs) {
    if not jobs.any(job => job.inputs.has(id)) { compute(jobs, id, edit ran) }
  }

  ran
}

fn compute(jobs: [Job], id: Int, edit ran: List<Int>) {
  for input in jobs[id].inputs.sorted() {
    if not ran.has(input) { compute(jobs, input, edit ran) }
  }

  ran.push(id)
}

pub fn ids(jobs: [Job]) -> List<Int> { List.filled_by(jobs.size, id => id) }

pub fn ready_after(jobs: [Job], ran: [Int]) -> List<Int> {
  ids(jobs).filter(id => not ran.has(id) and jobs[id].inputs.all(input => ran.has(input)))
}

pub fn is_needed_after(jobs: [Job], ran: [Int], value: Int) -> Bool {
  jobs[value].is_requested or ids(jobs).any(id => not ran.has(id) and jobs[id].inputs.has(value))
}

// The lowest peak of any order, found by trying every ready node at every point.
pub fn least_peak(jobs: [Job]) -> Int {
  var known = Map<List<Int>, Int>()
  least_peak_after(jobs, [], edit known)
}

fn least_peak_after(jobs: [Job], ran: [Int], edit known: Map<List<Int>, Int>) -> Int {
  if known.get(ran) is some(peak) { return peak }
  held = ran.filter(value => is_needed_after(jobs, ran, value)).sum(value => Int(jobs[value].size))
  var peaks = List<Int>()
  for id in ready_after(jobs, ran) {
    rest = least_peak_after(jobs, (ran + [id]).sorted(), edit known)
    peaks.push(max(held + jobs[id].size + jobs[id].scratch, rest))
  }

  least = peaks.min() else 0
  known[ran] = least
  least
}

// Carries out the steps, and expects all that a plan promises about them.
pub fn expect_replays(jobs: [Job], plan: Plan) {
  var ran = List<Int>(), alive = List<Int>()
  var peak = 0, peak_step: Size? = none, alive_at_peak = List<Int>()
  for at, step in plan.steps {
    match step {
      :run(id) => {
        expect not ran.has(id) and jobs[id].inputs.all(input => alive.has(input))
        expect alive.all(value => is_needed_after(jobs, ran, value))
        ran.push(id)
        alive.push(id)
        memory = alive.sum(value => Int(jobs[value].size)) + jobs[id].scratch
        if peak_step is none or memory > peak {
          (peak, peak_step, alive_at_peak) = (memory, at, alive.sorted())
        }
      }
      :release(value) => {
        expect alive.has(value) and not is_needed_after(jobs, ran, value)
        alive.retain(other => other != value)
      }
    }
  }

  expect ran.sorted() == ids(jobs) and ran == plan.order
  expect alive.sorted() == ids(jobs).filter(id => jobs[id].is_requested)
  expect (plan.peak, plan.peak_step, plan.alive_at_peak) == (peak, peak_step, alive_at_peak)
}
