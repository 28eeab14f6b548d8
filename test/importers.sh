#!/bin/sh
# Adds the package to a new project, as a user would, and releases programs that import it. Such
# a release proves much of the package again, under stricter rules than our own proofs have.
set -eu

. test/importer_setup.sh

use_readme_example 'Planning an order'
stet release
expect_line 'peak 84, alive [0, 2], optimal true'

# slow/importers_with_a_limit.sh releases this one.
use_readme_example 'Planning within a memory limit'
expect_line 'stamp(logo(), shrink(photo())): peak 84, wrote 20, read 20'

# This one makes every call that has no limit, and asks for the most, so it fails if any of their
# proofs doesn't carry over.
cat > src/main.stet <<'END'
must not panic
must terminate

import local/lowmem { Graph, NodeId, Plan, Step }

spec fn keeps_requests(graph: Graph, steps: [Step]) -> Bool {
  every step in steps {
    if step is :release(value) {
      0 <= value < graph.nodes.size and not graph.nodes[value].is_requested
    }
  }
}

fn plan_each_way(graph: Graph, order: [NodeId]) -> (Plan, Plan, Plan) {
  claim if succeeds { keeps_requests(graph, result.0.steps) }
  claim if succeeds { keeps_requests(graph, result.1.steps) }
  claim if succeeds { keeps_requests(graph, result.2.steps) }
  claim if succeeds { result.1.peak <= result.2.peak }

  (lowmem.plan(graph), lowmem.improve(graph, order), lowmem.plan_in_order(graph, order))
}

fn main() {
  var graph = Graph.new()
  only = graph.add(7)
  if graph.has(only) { graph.request(only) }
  Console.print("peak {plan_each_way(graph, [only]).0.peak}")
}
END
stet release
expect_line 'peak 7'
