// Random graphs, orders and limits. The same seed always gives the same one.

import random
import ./limit_model { refusal }
import ./model { Job, ready_after }

// The seed also picks the graph's style, so that there are graphs full of ties and zeros, graphs
// with no edges, and inputs that are listed twice.
pub fn random_jobs(seed: Int, count: Size) -> List<Job> {
  var rng = random.new(seed), jobs = List<Job>()
  size_limit = [2, 5, 100, 1 << 40][rng.below(4)]
  scratch_limit = [1, size_limit, 3 * size_limit][rng.below(3)]
  input_limit = [1, 2, 3, 3, 4, 6][rng.below(6)]
  request_chance = [0.0, 0.2, 0.6][rng.below(3)]
  for id in 0..count {
    input_count = if id == 0 { 0 } else { rng.below(input_limit) }
    jobs.push(Job {
      size: rng.below(size_limit),
      scratch: rng.below(scratch_limit),
      inputs: List.filled_by(input_count, _ => rng.below(id)),
      is_requested: rng.chance(request_chance),
    })
  }

  jobs
}

// With few requests, there's more between the least limit and the peak.
pub fn jobs_with_few_requests(seed: Int) -> List<Job> {
  var jobs = random_jobs(seed, seed % 25)
  for id, edit job in jobs { job.is_requested = job.is_requested and id % 3 == 0 }
  jobs
}

// A pipeline that's added stage by stage. A stage's jobs have nearly the same size, and each reads
// a few neighbours in the stage before.
pub fn random_pipeline(seed: Int) -> List<Job> {
  var rng = random.new(seed), jobs = List<Job>()
  width = 2 + rng.below(20)
  for stage in 0..2 + rng.below(4) {
    (size, reach) = ([1, 10, 100][rng.below(3)], 1 + rng.below(3))
    for place in 0..width {
      input_count = if stage == 0 { 0 } else { min(reach, width - place) }
      jobs.push(Job {
        size: size + rng.below(3),
        scratch: rng.below(3),
        inputs: List.filled_by(input_count, i => (stage - 1) * width + place + i),
        is_requested: rng.chance(0.02),
      })
    }
  }

  jobs
}

// A few values, and then a chain of jobs that read some of them far more often than others. Sizes
// are small, and often tie, or else so large and so close that a float couldn't tell them apart.
pub fn random_loop(seed: Int) -> List<Job> {
  var rng = random.new(seed), jobs = List<Job>()
  (unit, value_count) = ([1, 1 << 53][rng.below(2)], 3 + rng.below(4))
  for _ in 0..value_count {
    size = [1, 2, 2, 3, 7][rng.below(5)] * unit + rng.below(2)
    jobs.push(Job { size, scratch: 0, inputs: [], is_requested: rng.chance(0.5) })
  }

  for _ in 0..rng.below(30) {
    inputs = [jobs.size - 1, rng.below(1 + rng.below(value_count))]
    jobs.push(Job { size: 0, scratch: rng.below(4) * unit, inputs, is_requested: false })
  }

  jobs
}

pub fn random_order(jobs: [Job], seed: Int) -> List<Int> {
  var rng = random.new(seed), order = List<Int>()
  while rng.choice(ready_after(jobs, order)) is some(id) { order.push(id) }
  order
}

// From the least limit that can be met up to a peak.
pub fn limits_up_to(jobs: [Job], peak: Int) -> List<Int> {
  least = refusal(jobs).least_limit
  var limits = List.filled_by(4, i => least + (peak - least) * i / 4) + [max(least, peak - 1), peak]
  limits.dedup()
  limits
}
