// A slow, plain model of the rules for a memory limit. Like model.tests, it shares no code with the
// package.

import ../../lowmem { LimitError, LimitedPlan, LimitedStep }
import ./model { Job, ids, is_needed_after }

fn size_of(jobs: [Job], values: [Int]) -> Int { values.sum(value => Int(jobs[value].size)) }

fn requested(jobs: [Job]) -> List<Int> { ids(jobs).filter(id => jobs[id].is_requested) }

// The memory that a node takes to run, if these values are in memory and the rest of its inputs are
// loaded.
fn memory_to_run(jobs: [Job], in_memory: [Int], id: Int) -> Int {
  values = ids(jobs).filter(value => in_memory.has(value) or jobs[id].inputs.has(value))
  size_of(jobs, values) + jobs[id].size + jobs[id].scratch
}

// The error for any limit that's too low.
pub fn refusal(jobs: [Job]) -> LimitError {
  needs = ids(jobs).map(id => memory_to_run(jobs, [], id))
  least_limit = max(needs.max() else 0, size_of(jobs, requested(jobs)))
  needed_by = needs.find(least_limit)
  LimitError {
    least_limit,
    needed_by: if needed_by is some(id) { :node(id) } else { :requested_outputs },
  }
}

pub type HandRule = needed_latest | smallest | least_size_per_wait

// The position of the next run that reads the value, or else of the end.
fn next_use(jobs: [Job], order: [Int], at: Int, value: Int) -> Int {
  later = order[at..]
  at + (later.find_where(id => jobs[id].inputs.has(value)) else later.size)
}

fn wait_of(jobs: [Job], order: [Int], at: Int, value: Int) -> Int {
  last_use = order[..at].find_last_where(id => id == value or jobs[id].inputs.has(value))
  next_use(jobs, order, at, value) - (last_use else panic("a value in memory has been made"))
}

// Whether the rule would sooner put out `a` than `b`, to make room for the run at this position.
fn prefers(jobs: [Job], order: [Int], at: Int, rule: HandRule, a: Int, b: Int) -> Bool {
  match rule {
    :needed_latest => next_use(jobs, order, at, a) > next_use(jobs, order, at, b)
    :smallest => jobs[a].size < jobs[b].size
    :least_size_per_wait => i128(jobs[a].size) * wait_of(jobs, order, at, b)
      < i128(jobs[b].size) * wait_of(jobs, order, at, a)
  }
}

pub fn traffic_by_hand(jobs: [Job], order: [Int], limit: Int, rule: HandRule) -> Int {
  var in_memory = List<Int>(), stored = List<Int>(), traffic = 0
  for at, id in order {
    while memory_to_run(jobs, in_memory, id) > limit {
      choices = in_memory.filter(value => not jobs[id].inputs.has(value)).sorted()
      var out = choices.first() else panic("the limit can be met")
      for choice in choices {
        if prefers(jobs, order, at, rule, choice, out) { out = choice }
      }

      in_memory.retain(value => value != out)
      if not stored.has(out) { traffic += jobs[out].size }
      stored.push(out)
    }

    for input in jobs[id].inputs {
      if not in_memory.has(input) { traffic += jobs[input].size }
      in_memory.push_unique(input)
    }

    in_memory.push(id)
    in_memory.retain(value => is_needed_after(jobs, order[..at + 1], value))
  }

  traffic + size_of(jobs, requested(jobs).filter(value => not in_memory.has(value)))
}

// The values that the run at this position reads, or that are wanted at the end.
fn wanted_at(jobs: [Job], order: [Int], at: Int) -> List<Int> {
  if order.get(at) is some(id) { jobs[id].inputs } else { requested(jobs) }
}

// Carries out the steps, and expects all that a plan promises about them. Returns the memory that's
// in use at each step.
pub fn expect_replays_within(
  jobs: [Job],
  plan: LimitedPlan,
  limit: Int,
  early_loads: Bool = false,
) -> List<Int> {
  var ran = List<Int>(), in_memory = List<Int>(), stored = List<Int>(), in_use = List<Int>()
  var peak = 0, peak_step: Size? = none, alive_at_peak = List<Int>()
  var written = List<Int>(), loaded = List<Int>(), peak_storage = 0
  for at, step in plan.steps {
    if step is not :release(_) {
      expect (in_memory + stored).all(value => is_needed_after(jobs, ran, value))
    }

    var scratch = 0
    match step {
      :run(id) => {
        expect not ran.has(id) and jobs[id].inputs.all(input => in_memory.has(input))
        ran.push(id)
        in_memory.push(id)
        scratch = jobs[id].scratch
      }
      :release(value) => {
        expect in_memory.has(value) and not is_needed_after(jobs, ran, value)
        in_memory.retain(other => other != value)
        stored.retain(other => other != value)
      }
      :spill(value) => {
        expect in_memory.has(value)
          and not written.has(value)
          and plan.steps[at - 1] is not :load(_)
        in_memory.retain(other => other != value)
        stored.push(value)
        written.push(value)
      }
      :evict(value) => {
        expect in_memory.has(value) and stored.has(value) and plan.steps[at - 1] is not :load(_)
        in_memory.retain(other => other != value)
      }
      :load(value) => {
        expect stored.has(value) and not in_memory.has(value)
        expect wanted_at(jobs, plan.order, ran.size).has(value)
          or (early_loads and wanted_at(jobs, plan.order, ran.size + 1).has(value))
        in_memory.push(value)
        loaded.push(value)
      }
    }

    memory = size_of(jobs, in_memory) + scratch
    expect memory <= limit
    in_use.push(memory)
    peak_storage = max(peak_storage, size_of(jobs, stored))
    if peak_step is none or memory > peak {
      (peak, peak_step, alive_at_peak) = (memory, at, in_memory.sorted())
    }
  }

  expect ran.sorted() == ids(jobs) and ran == plan.order
  expect in_memory.sorted() == requested(jobs) and stored.all(value => jobs[value].is_requested)
  expect (plan.peak, plan.peak_step, plan.alive_at_peak) == (peak, peak_step, alive_at_peak)
  expect plan.total_written == size_of(jobs, written) and plan.total_read == size_of(jobs, loaded)
  expect plan.peak_storage == peak_storage
  in_use
}

// `in_use` is the memory at each of the plan's steps.
pub fn expect_no_needless_trip(jobs: [Job], plan: LimitedPlan, in_use: [Int], limit: Int) {
  for from, step in plan.steps {
    if step is :spill(value) | :evict(value) {
      length = plan.steps[from..].find(:load(value)) else panic("what's put out is loaded again")

      // Only runs and loads count, since the value could as well have gone after the others.
      expect List.filled_by(length, i => from + i).any(at => {
        plan.steps[at] is :run(_) | :load(_) and in_use[at] + jobs[value].size > limit
      })
    }
  }
}

// Tries each load in turn directly before the last run ahead of it, and leaves it there if the
// steps can then still be carried out within the limit.
pub fn with_early_loads(jobs: [Job], steps: [LimitedStep], limit: Int) -> List<LimitedStep> {
  var moved = copy steps
  for at, step in steps {
    if step is not :load(_) { continue }
    run_at = moved[..at].find_last_where(other => other is :run(_)) else panic("a run comes first")
    tried = moved[..run_at] + [step] + moved[run_at..at] + moved[at + 1..]
    if can_carry_out(jobs, tried, limit) { moved = tried }
  }

  moved
}

fn can_carry_out(jobs: [Job], steps: [LimitedStep], limit: Int) -> Bool {
  var in_memory = List<Int>()
  for step in steps {
    match step {
      :load(value) if in_memory.has(value) => return false
      :run(value) | :load(value) => in_memory.push(value)
      :release(value) | :spill(value) | :evict(value) => in_memory.retain(other => other != value)
    }

    scratch = if step is :run(id) { jobs[id].scratch } else { 0 }
    if size_of(jobs, in_memory) + scratch > limit { return false }
  }

  true
}

// A program that reads in the background only has to wait at a run that reads the value, and at the
// end.
pub fn expect_no_other_wait(jobs: [Job], steps: [LimitedStep]) {
  var reading = List<Int>()
  for step in steps {
    match step {
      :load(value) => reading.push(value)
      :run(id) => reading.retain(value => not jobs[id].inputs.has(value))
      :release(value) | :spill(value) | :evict(value) => expect not reading.has(value)
    }
  }

  expect reading.all(value => jobs[value].is_requested)
}
