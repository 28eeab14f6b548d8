# Notes

## Open questions about the spec
None.

## Rules that must always hold
1. Every node runs exactly once, and only after all of its inputs.
2. No value is released before its last use, and every value that I didn't request is released as soon as that use is over.
3. An output that I requested is never released.
4. Replaying the steps gives exactly the reported peak, and the reported values are the ones that are alive at that moment. With a limit, both count only what's in memory, and the replay also gives exactly the reported totals.
5. The plan is never worse than a valid order that I supplied. Once values have to be moved, worse means more traffic, and not a higher peak.
6. A plan is called optimal only after a completed search, and then no valid order has a lower peak. A plan that moves a value is never called optimal.
7. The search stays within the budget that I gave it.
8. Replaying a plan never uses more memory than my limit.
9. No value is lost: each is in memory whenever it's read, and every requested output is in memory at the end.
10. A limit that can be met is never refused.
11. Asking for early loads never changes the order of the runs, or how much is written or read.
12. If I don't ask for early loads, they make no difference at all to my plan.
13. Where the package chooses the order, my plan's peak is never higher than working on demand would give.
14. My plan never has more traffic than any of the three hand rules gives for its order.
15. Giving the search a budget never means more traffic than giving it none, for the same graph, limit and supplied order.

## Other rules
- Every node runs, even if no requested output depends on it, since it may be there for its effect.
- A node can't write its output over an input. Its inputs, output and scratch space all count at once.
- An order that isn't valid is refused, with the first mistake in it, before any limit is looked at.
- A search is complete when it has ruled out every lower peak. It may do that in its first move, so a large graph can be called optimal too.
- The budget limits the exact search's work, in nodes and edges, and not its bytes. The quick orders, the lower bound and the work of fitting a limit are done whatever the budget is.
- Working on demand takes the nodes that nothing reads, lowest id first. Before it runs a node, it computes each of that node's inputs that hasn't run yet, lowest id first, in the same way.
- When peaks tie, the supplied order is kept. If there's none, or it's beaten, a tie goes to the order in which the nodes were added.
- The same graph, order, limit and budget always give the same plan. The budget counts work, and not time.
- With a budget of 0 there is no search, so nothing is called optimal, not even the plan for an empty graph.
- A node that lists an input twice, as in `x * x`, holds it once, and it's loaded and released once.
- Requesting an output twice is the same as requesting it once.
- A node that's refused leaves the graph as it was.

With a memory limit:
- If the plan that I'd get without the limit fits, I get that plan, with nothing moved.
- A limit is refused exactly when it's below one node's inputs, output and scratch space together, or below all the requested outputs together. The error gives the least limit that would work, and the lowest-numbered node that needs that much, or else the requested outputs.
- A limit can be any Int, since a node can need more than the largest size. One below 0 is refused like any other that's too low, even for an empty graph.
- Between two runs come the releases, then spills and evictions, then loads. A value is put out just before the run that needs its room. Unless I ask for early loads, it's loaded just before a run that reads it, or after the last run if it's requested.
- A stored copy stays until its value is released, so no value is spilled twice.
- The peak's step is the first run or load that reaches it.
- No trip is needless: keeping any one value in memory, from a spill or eviction to its next load, would break the limit.
- Traffic is what's written plus what's read. Until the next run fits, the hand rules put out a value that it doesn't read: the one that's next needed latest, the smallest, or the one with the least size per run of its wait. Ties go to the lowest id.
- A value's wait is the position in the order of the next run that reads it, minus that of the last run that made or read it. The end counts as a use of requested outputs, one position after the last run. Size divided by wait is compared exactly.
- When the rules' plans for an order tie in traffic, once needless trips are dropped, I get the earlier rule's.
- Where the package chooses the order, traffic is no more than if it had kept my order, the order as added, or the order that it picks without a limit, which is `improve`'s if I supplied one. Ties in traffic go to my order, then to the order as added.

With early loads:
- I get the plan that I'd get without them, with each load moved one run earlier if that run has room for it. A load with no room stays.
- If a run has room for only some loads, each that fits beside those that have already moved is moved, in the plan's order. So a small load can overtake a large one. A load that stays comes before any that have moved up behind it.
- A load that moves goes directly before the last run that came ahead of it, after the releases, spills and evictions that come before that run. Loads that move together keep their order, and those of requested outputs at the end move too.
- The runs, releases, spills and evictions stay as they are, and so do the totals and the most storage in use.
- A value is in memory from its load step on. The peak, its step and the values alive at it describe the new steps.
- A plan with no loads is unchanged, and so is whether it's called optimal.
