// Moves a plan's loads one run earlier, so that a value can be read while that run works.

import ./graphs { Graph, NodeId }
import ./ledgers { Ledger }
import ./limited_plans { LimitedPlan, LimitedStep }

// Writes the steps down again, with each load ahead of the run before it, if that run has room.
pub fn load_early(graph: Graph, plan: LimitedPlan, limit: Int) -> LimitedPlan {
  var ledger = Ledger.new(graph)
  for at, step in plan.steps {
    match step {
      :run(node) => {
        load_ahead_of(edit ledger, node, plan.steps[at + 1..], limit)
        ledger.run(node)
      }
      :release(value) => ledger.release(value)
      :spill(value) | :evict(value) => ledger.put_out(value)
      :load(value) => if not ledger.memory.flags[value] { ledger.load(value) }
    }
  }

  ledger.into_plan()
}

// Of the loads between a node's run and the next one, makes those that leave room for it to run.
fn load_ahead_of(edit ledger: Ledger, node: NodeId, later: [LimitedStep], limit: Int) {
  nodes = ledger.evaluation.graph.nodes
  room = limit - nodes[node].output_size - nodes[node].scratch_size
  for step in later {
    if step is :run(_) { return }

    // A load can't go ahead of the spill or eviction that it undoes.
    if step is :load(value) and ledger.storage.flags[value] and not ledger.memory.flags[value] {
      if nodes[value].output_size <= room - ledger.memory.total_size { ledger.load(value) }
    }
  }
}
