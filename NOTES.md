# Notes

## Open questions about the spec
None.

## Rules that must always hold
1. Every node runs exactly once, and only after all of its inputs.
2. No value is lost. Each is in memory whenever it's read, and isn't released before its last use. An output that I requested is never released, and is in memory at the end.
3. Every value that I didn't request is released as soon as its last use is over.
4. Replaying the steps gives exactly the reported peak, and the reported values are the ones that are alive at that moment. With a limit, both count only what's in memory, and the replay also gives exactly the reported totals.
5. Replaying a plan never uses more memory than my limit, and a limit that can be met is never refused.
6. The plan is never worse than a valid order that I supplied. Once values have to be moved, worse means more traffic, and not a higher peak.
7. Where the package chooses the order, my plan's peak is never higher than working on demand would give.
8. My plan never has more traffic than any of the three hand rules gives for its order.
9. A plan is called optimal only after a completed search, and then no valid order has a lower peak. A plan that moves a value is never called optimal.
10. The search stays within the budget that I gave it.
11. Giving the search a budget never means more traffic than giving it none, for the same graph, limit and supplied order.
12. Early loads make no difference to my plan unless I ask for them, and never change the order of the runs, or how much is written or read.

## Other rules
- The same graph, order, limit and budget always give the same plan.
- Without a search, not even the plan for an empty graph is called optimal.
- Naming a value twice is the same as naming it once, whether I request it twice or a node lists it twice as an input, as in `x * x`. It's held, loaded and released once.

With a memory limit:
- A limit below 0 is refused like any other that's too low, even for an empty graph.
- Until the next run fits, a hand rule puts out values that the run doesn't read. When values tie, the lowest id goes first.
- A value's wait is the position in the order of the next run that reads it, minus that of the last run that made or read it. The end counts as a use of requested outputs, one position after the last run. Size divided by wait is compared exactly.
- A trip is needless if keeping that one value in memory, from its spill or eviction to its next load, wouldn't break the limit.
- When the hand rules' plans for an order tie in traffic, once needless trips are dropped, I get the earlier rule's.

With early loads:
- A load that moves goes directly before the last run that came ahead of it, so after the releases, spills, evictions and unmoved loads that come before that run. Loads that move together keep their order, and those of requested outputs at the end move too.
