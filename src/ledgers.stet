// Writes down the steps of a plan that moves values, and keeps count of memory and storage.

import ./evaluations { Evaluation }
import ./graphs { Graph, NodeId }
import ./limited_plans { LimitedPlan, LimitedStep }
import ./plans { flagged }
import ./value_sets { ValueSet }

pub type Ledger {
  pub readonly evaluation: Evaluation,
  order: List<NodeId>,
  steps: List<LimitedStep>,
  pub readonly memory: ValueSet,
  pub readonly storage: ValueSet,
  pub readonly peak: Int,
  peak_step: Size?,
  total_written: i128,
  total_read: i128,
  peak_storage: Int,
}

pub fn Ledger.new(graph: Graph) -> Ledger {
  Ledger {
    evaluation: Evaluation.new(graph),
    order: [],
    steps: [],
    memory: ValueSet.new(graph),
    storage: ValueSet.new(graph),
    peak: 0,
    peak_step: none,
    total_written: 0,
    total_read: 0,
    peak_storage: 0,
  }
}

pub fn Ledger.run(edit self, node: NodeId) {
  @evaluation.run(node)
  @order.push(node)
  @memory.add(node)
  in_use = @memory.total_size + @evaluation.graph.nodes[node].scratch_size
  if @peak_step is none or in_use > @peak { (@peak, @peak_step) = (in_use, @steps.size) }
  @steps.push(:run(node))
}

pub fn Ledger.release(edit self, value: NodeId) {
  @memory.remove(value)
  @storage.remove(value)
  @steps.push(:release(value))
}

// Frees a value's memory, and writes it to storage first unless it's there already.
pub fn Ledger.put_out(edit self, value: NodeId) {
  @memory.remove(value)
  if @storage.flags[value] {
    @steps.push(:evict(value))
  } else {
    @storage.add(value)
    @peak_storage = max(@peak_storage, @storage.total_size)
    @total_written += @evaluation.graph.nodes[value].output_size
    @steps.push(:spill(value))
  }
}

pub fn Ledger.load(edit self, value: NodeId) {
  @memory.add(value)
  @total_read += @evaluation.graph.nodes[value].output_size
  in_use = @memory.total_size
  if @peak_step is none or in_use > @peak { (@peak, @peak_step) = (in_use, @steps.size) }
  @steps.push(:load(value))
}

pub fn Ledger.into_plan(take self) -> LimitedPlan {
  alive_at_peak = if @peak_step is some(at) {
    in_memory_after(@evaluation.graph, @steps[..at + 1])
  } else {
    []
  }

  LimitedPlan {
    order: take @order,
    steps: take @steps,
    peak: @peak,
    peak_step: @peak_step,
    alive_at_peak,
    is_optimal: false,
    total_written: @total_written,
    total_read: @total_read,
    peak_storage: @peak_storage,
  }
}

fn in_memory_after(graph: Graph, steps: [LimitedStep]) -> List<NodeId> {
  var in_memory = List.filled(graph.nodes.size, false)
  for step in steps {
    match step {
      :run(value) | :load(value) => in_memory[value] = true
      :release(value) | :spill(value) | :evict(value) => in_memory[value] = false
    }
  }

  flagged(in_memory)
}
