// Moves a plan's loads one run earlier, so that a value can be read while that run works.

part proofs/loading

import ./graphs { Graph, NodeId }
import ./ledgers { Ledger }
import ./limited_plans { LimitedPlan, LimitedStep }
import ./limited_replays { loads_come_last, node_of, replay, stays_within }
import ./memory { size_of }
import ./promises { differs_only_in_loads, is_right_within, without_loads }

// Writes the steps down again, with each load ahead of the run before it, if that run has room.
pub fn load_early(graph: Graph, plan: LimitedPlan, limit: Int) -> LimitedPlan {
  proved require is_right_within(graph, limit, plan) and not plan.is_optimal
  claim is_right_within(graph, limit, result) and differs_only_in_loads(result, plan)
  claim never panics
  claim terminates

  var ledger = Ledger.new(graph)
  proof limited_replays.peak_covers_each_step(graph, plan.steps)
  for at, step in plan.steps {
    invariant ledger.evaluation.graph == graph and ledger.peak <= limit
    invariant is_ahead(graph, ledger.steps, plan.steps[..at], plan.steps[at..])
    invariant ledger.has_loads_last()
    invariant ledger.is_before_loads() or (at > 0 and plan.steps[at - 1] is :load(_))

    spec before = ledger.steps
    proof can_take_step(graph, before, plan.steps, at, limit)
    match step {
      :run(node) => {
        load_ahead_of(edit ledger, node, plan.steps[at + 1..], limit)
        proof run_stays_ahead(graph, ledger.steps, before, plan.steps, at)
        proof memory.size_with_flag(graph, ledger.memory.flags, node, true)
        ledger.run(node)
      }
      :release(value) => ledger.release(value)
      :spill(value) | :evict(value) => ledger.put_out(value)
      :load(value) => if not ledger.memory.flags[value] { ledger.load(value) }
    }
  }

  proof is_level(graph, ledger.steps, plan.steps, [])
  early = ledger.into_plan()
  proof limited_replays.sound_plan_does_no_harm(graph, early)
  early
}

// Of the loads between a node's run and the next one, makes those that leave room for it to run.
fn load_ahead_of(edit ledger: Ledger, node: NodeId, later: [LimitedStep], limit: Int) {
  spec graph = old ledger.evaluation.graph
  proved require graph.is_node(node) and has_room(graph, ledger.memory.flags, node, limit)
  proved require every step in later { graph.is_node(node_of(step)) }
  proved require ledger.peak <= limit and ledger.has_loads_last()
  claim ledger.has_same_runs_as(old ledger)
    and is_ahead(graph, ledger.steps, old ledger.steps, later)
  claim has_room(graph, ledger.memory.flags, node, limit)
  claim ledger.peak <= limit and ledger.has_loads_last()

  nodes = ledger.evaluation.graph.nodes
  room = limit - nodes[node].output_size - nodes[node].scratch_size
  for at, step in later {
    invariant ledger.has_same_runs_as(old ledger) and ledger.memory.total_size <= room

    // Only loads that were due before the next run have been made.
    invariant is_ahead(graph, ledger.steps, old ledger.steps, later)
    invariant every value in 0..nodes.size {
      if is_due(later[at..], value) { is_due(later, value) }
    }

    if step is :run(_) { return }

    // A load can't go ahead of the spill or eviction that it undoes.
    proof what_is_due(graph, later, at)
    if step is :load(value) and ledger.storage.flags[value] and not ledger.memory.flags[value] {
      proof load_gets_ahead(graph, ledger.steps, old ledger.steps, later, step)
      if nodes[value].output_size <= room - ledger.memory.total_size { ledger.load(value) }
    }
  }
}
