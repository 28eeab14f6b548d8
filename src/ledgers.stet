// Writes down the steps of a plan that moves values, and keeps count of memory and storage.

import ./evaluations { Evaluation }
import ./graphs { Graph, NodeId }
import ./limited_plans { LimitedPlan, LimitedStep }
import ./limited_replays {
  Replay, after_release, after_run, loads_come_last, node_of, replay, reports,
}
import ./memory { is_ready, size_fits }
import ./node_flags { flagged, lists }
import ./value_sets { ValueSet }

pub type Ledger {
  pub readonly evaluation: Evaluation,
  pub readonly order: List<NodeId>,
  pub readonly steps: List<LimitedStep>,
  pub readonly memory: ValueSet,
  pub readonly storage: ValueSet,
  pub readonly peak: Int,
  peak_step: Size?,
  total_written: i128,
  total_read: i128,
  peak_storage: Int,
}
  claim @memory.graph == @evaluation.graph and @storage.graph == @evaluation.graph
  claim every step in @steps { @evaluation.graph.is_node(node_of(step)) }
  claim replay(@evaluation.graph, @steps) == @state()
  // So the totals can't overflow.
  claim 0 <= @total_written
    and 0 <= @total_read
    and @total_written + @total_read <= @steps.size * (1 << 56)

// The steps so far are sound, and a replay of them gets to here.
pub spec fn Ledger.state(self) -> Replay {
  Replay {
    done: @evaluation.state(),
    in_memory: @memory.flags,
    in_storage: @storage.flags,
    order: @order,
    is_sound: true,
    peak: @peak,
    peak_step: if @peak_step is some(at) { Int(at) } else { -1 },
    total_written: @total_written,
    total_read: @total_read,
    peak_storage: @peak_storage,
  }
}

pub spec fn Ledger.has_same_runs_as(self, other: Ledger) -> Bool {
  @evaluation.graph == other.evaluation.graph
    and @evaluation.state() == other.evaluation.state()
    and @order == other.order
}

pub spec fn Ledger.has_loads_last(self) -> Bool { loads_come_last(@steps) }

// The loads will still come last, whatever the next step is.
pub spec fn Ledger.is_before_loads(self) -> Bool {
  @has_loads_last() and @steps.last() is not some(:load(_))
}

pub fn Ledger.new(graph: Graph) -> Ledger {
  claim result.evaluation.graph == graph and result.state() == replay(graph, [])
  claim result.steps.is_empty() and result.is_before_loads()

  Ledger {
    evaluation: Evaluation.new(graph),
    order: [],
    steps: [],
    memory: ValueSet.new(graph),
    storage: ValueSet.new(graph),
    peak: 0,
    peak_step: none,
    total_written: 0,
    total_read: 0,
    peak_storage: 0,
  }
}

pub fn Ledger.run(edit self, node: NodeId) {
  spec graph = old @evaluation.graph
  proved require is_ready(graph, @evaluation.state(), node)
  proved require after_run(graph, @state(), node, 0).is_sound
  claim @evaluation.graph == old @evaluation.graph
  claim @evaluation.state() == (old @evaluation).state().with_item_at(node, true)
  claim @order == old @order + [node]
  claim @steps == old @steps + [:run(node)]
  claim @memory.flags == (old @memory.flags).with_item_at(node, true)
    and @storage.flags == old @storage.flags
  claim @peak <= max(old @peak, @memory.total_size + graph.nodes[node].scratch_size)
  claim if (old self).has_loads_last() { @is_before_loads() }

  proof size_fits(graph, @memory.flags.with_item_at(node, true))
  @evaluation.run(node)
  @order.push(node)
  @memory.add(node)
  in_use = @memory.total_size + @evaluation.graph.nodes[node].scratch_size
  track_peak(edit @peak, edit @peak_step, in_use, step: @steps.size)
  @steps.push(:run(node))
}

pub fn Ledger.release(edit self, value: NodeId) {
  spec graph = old @evaluation.graph
  proved require graph.is_node(value) and after_release(graph, @state(), value).is_sound
  claim @has_same_runs_as(old self) and @peak == old @peak
  claim @memory.flags == (old @memory.flags).with_item_at(value, false)
  claim @storage.flags == (old @storage.flags).with_item_at(value, false)
  claim @steps == old @steps + [:release(value)]
  claim if (old self).is_before_loads() { @is_before_loads() }

  @memory.remove(value)
  @storage.remove(value)
  @steps.push(:release(value))
}

// Frees a value's memory, and writes it to storage first unless it's there already.
pub fn Ledger.put_out(edit self, value: NodeId) {
  proved require @evaluation.graph.is_node(value) and @memory.flags[value]
  claim @has_same_runs_as(old self) and @peak == old @peak
  claim @memory.flags == (old @memory.flags).with_item_at(value, false)
  claim @storage.flags == (old @storage.flags).with_item_at(value, true)
  claim @steps
    == old @steps + [if (old @storage.flags)[value] { :evict(value) } else { :spill(value) }]
  claim if (old self).is_before_loads() { @is_before_loads() }

  @memory.remove(value)
  if @storage.flags[value] {
    @steps.push(:evict(value))
  } else {
    @storage.add(value)
    @peak_storage = max(@peak_storage, @storage.total_size)
    @total_written += @evaluation.graph.nodes[value].output_size
    @steps.push(:spill(value))
  }
}

pub fn Ledger.load(edit self, value: NodeId) {
  proved require @evaluation.graph.is_node(value)
    and @storage.flags[value]
    and not @memory.flags[value]
  claim @has_same_runs_as(old self) and @peak <= max(old @peak, @memory.total_size)
  claim @memory.flags == (old @memory.flags).with_item_at(value, true)
    and @storage.flags == old @storage.flags
  claim @steps == old @steps + [:load(value)]
  claim if (old self).has_loads_last() { @has_loads_last() }

  @memory.add(value)
  @total_read += @evaluation.graph.nodes[value].output_size
  track_peak(edit @peak, edit @peak_step, @memory.total_size, step: @steps.size)
  @steps.push(:load(value))
}

// A run or a load sets the peak if it's the first, or if it uses more memory than any before it.
fn track_peak(edit peak: Int, edit peak_step: Size?, in_use: Int, step: Size) {
  if peak_step is none or in_use > peak { (peak, peak_step) = (in_use, step) }
}

pub fn Ledger.into_plan(take self) -> LimitedPlan {
  spec graph = old @evaluation.graph
  claim replay(graph, result.steps) == (old self).state() and reports(graph, result)
  claim not result.is_optimal
  claim result.steps == old @steps

  alive_at_peak = if @peak_step is some(at) {
    in_memory_after(@evaluation.graph, @steps[..at + 1])
  } else {
    []
  }

  LimitedPlan {
    order: take @order,
    steps: take @steps,
    peak: @peak,
    peak_step: @peak_step,
    alive_at_peak,
    is_optimal: false,
    total_written: @total_written,
    total_read: @total_read,
    peak_storage: @peak_storage,
  }
}

fn in_memory_after(graph: Graph, steps: [LimitedStep]) -> List<NodeId> {
  proved require every step in steps { graph.is_node(node_of(step)) }
  claim lists(result, replay(graph, steps).in_memory)

  var in_memory = List.filled(graph.nodes.size, false)
  for at, step in steps {
    invariant in_memory == replay(graph, steps[..at]).in_memory

    match step {
      :run(value) | :load(value) => in_memory[value] = true
      :release(value) | :spill(value) | :evict(value) => in_memory[value] = false
    }
  }

  flagged(in_memory)
}
