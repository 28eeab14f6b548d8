// Plans that keep within a memory limit. They have types of their own, so that a program that gives
// no limit only has to handle runs and releases.

import ./graphs { NodeId }
import ./plans { Plan, Step }

pub type LimitedStep =
  | run(NodeId)
  // Ends a value, and frees its stored copy too, if it has one.
  | release(NodeId)
  // Writes a value to storage, and frees its memory.
  | spill(NodeId)
  // Reads a value back into memory. The stored copy stays.
  | load(NodeId)
  // Frees the memory of a value that already has a stored copy.
  | evict(NodeId)

// A total of sizes. A value can be loaded many times, so it may be more than an Int holds. No list
// of steps is long enough to pass this bound.
pub type Total = i128 where 0 <= it <= 1 << 112

pub data LimitedPlan {
  // The nodes, in the order that the steps run them.
  order: List<NodeId>,
  steps: List<LimitedStep>,
  // The most memory that's ever in use: the values in memory, and the running node's scratch.
  peak: Int,
  // The position in `steps` of the first run or load that reaches the peak. Only an empty graph has
  // none.
  peak_step: Size?,
  // The values that are in memory during that step, including its own, in ascending order.
  alive_at_peak: List<NodeId>,
  // Whether nothing is moved, and a completed search has shown that no order has a lower peak.
  is_optimal: Bool,
  // The sizes of all the spills, and of all the loads.
  total_written: Total,
  total_read: Total,
  // The most storage that's in use at once.
  peak_storage: Int,
}

// What the plan writes, plus what it reads.
pub fn LimitedPlan.traffic(self) -> i128 { @total_written + @total_read }

pub spec fn is_unmoved(limited: LimitedPlan, plan: Plan) -> Bool {
  limited.order == plan.order
    and are_same_steps(limited.steps, plan.steps)
    and limited.peak == plan.peak
    and limited.peak_step == plan.peak_step
    and limited.alive_at_peak == plan.alive_at_peak
    and limited.is_optimal == plan.is_optimal
    and limited.total_written == 0
    and limited.total_read == 0
    and limited.peak_storage == 0
}

pub spec fn are_same_steps(limited: [LimitedStep], steps: [Step]) -> Bool {
  limited.size == steps.size and every at, step in steps {
    match step {
      :run(node) => limited[at] == :run(node)
      :release(value) => limited[at] == :release(value)
    }
  }
}

// The same plan, with nothing moved.
pub fn unmoved(take plan: Plan) -> LimitedPlan {
  claim is_unmoved(result, old plan)

  LimitedPlan {
    order: take plan.order,
    steps: plan.steps.map(limited_step),
    peak: plan.peak,
    peak_step: plan.peak_step,
    alive_at_peak: take plan.alive_at_peak,
    is_optimal: plan.is_optimal,
    total_written: 0,
    total_read: 0,
    peak_storage: 0,
  }
}

fn limited_step(step: Step) -> LimitedStep {
  match step {
    :run(node) => :run(node)
    :release(value) => :release(value)
  }
}
