# Notes

## Open questions about the spec
- **Does a node run if no requested output depends on it?** The spec speaks of ordering "the nodes", so every node runs, since it may be there for its effect, such as saving a file. To skip a node, leave it out of the graph.
- **Can a node write its output over an input?** The spec says that an output lives until its last consumer *finishes*, so it can't. A running node's inputs, output and scratch space all count at once.
- **What if the user's order isn't valid?** It's refused, with the first mistake in it. Ignoring it would silently drop the promise to do no worse.
- **When is a search complete?** When it has ruled out every lower peak. It may do that in its first move, as when one node and its inputs already need the whole peak, so a large graph can be called optimal too. "Small" is left to the budget, with no limit on the number of nodes.
- **What does the budget limit?** The exact search's work, in nodes and edges. It isn't a number of bytes, though memory grows in step with it: the default takes 180 MB on a graph with 4,100 nodes that are ready at once. The alternatives are a smaller default, which settles fewer graphs, or a separate limit on bytes. The quick orders, and one pass over the graph for a lower bound, run whatever the budget is.

## Rules that must always hold
1. Every node runs exactly once, and only after all of its inputs.
2. No value is released before its last use, and every value that I didn't request is released as soon as that use is over.
3. An output that I requested is never released.
4. Replaying the steps gives exactly the reported peak, and the reported values are the ones that are alive at that moment.
5. The plan is never worse than a valid order that I supplied.
6. A plan is called optimal only after a completed search, and then no valid order has a lower peak.
7. The search stays within the budget that I gave it.

## Other rules
- When orders tie, the supplied one is kept. If there's none, or it's beaten, a tie goes to the order in which the nodes were added.
- The same graph, order and budget always give the same plan. The budget counts work, and not time.
- With a budget of 0 there is no search, so nothing is called optimal, not even the plan for an empty graph.
- A node that lists an input twice, as in `x * x`, holds it once, and it's released once.
- Requesting an output twice is the same as requesting it once.
- A node that's refused leaves the graph as it was.
