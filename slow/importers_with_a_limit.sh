#!/bin/sh
# Like test/importers.sh, for the calls with a limit. Run it from the package's top.
set -eu

. test/importer_setup.sh

use_readme_example 'Planning within a memory limit'
stet release
use_readme_example 'Starting loads early'
stet release
expect_line 'run 0, run 1, start reading 0, run 2, wait for 0, run 3'

# This one makes all three calls and asks for the most, so it fails if any proof doesn't carry over.
cat > src/main.stet <<'END'
must not panic
must terminate

import local/lowmem { Graph, LimitedPlan, NodeId }

fn plan_each_way(graph: Graph, order: [NodeId], limit: Int) -> (LimitedPlan, LimitedPlan, LimitedPlan) {
  claim if succeeds { result.0.peak <= limit and result.1.peak <= limit and result.2.peak <= limit }

  (
    lowmem.plan_within(graph, limit),
    lowmem.improve_within(graph, order, limit),
    lowmem.plan_in_order_within(graph, order, limit),
  )
}

fn main() {
  var graph = Graph.new()
  for _ in 0..2 { graph.request(graph.add(10, scratch_size: 5)) }
  Console.print("traffic {plan_each_way(graph, [1, 0], 20).1.traffic()}")
}
END
stet release
expect_line 'traffic 20'

# The same program, asking for early loads.
sed 's/limit),$/limit, early_loads: true),/' src/main.stet > early.stet
mv early.stet src/main.stet
test "$(grep -c early_loads src/main.stet)" = 3
stet release
expect_line 'traffic 20'
