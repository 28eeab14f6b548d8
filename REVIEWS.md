# Reviews

## 2027-01-08, at a9cd849: no bug found

Tried, from programs that import the package:
- 10,000 random graphs of up to 140 nodes, with many ties, sizes of 0 and 2^56, repeated inputs, four kinds of budget, and limits at and around the least. All six calls, with and without early loads, agreed with a separate model: the replay, the refusals, the two hand rules, needless trips, where each load goes and when to wait, and on up to 11 nodes the lowest peak.
- The same graphs on d9b102f, from before early loads. Without them, every plan and error is the same. A program that passes `plan_within` as a function of three arguments still runs, and both importer scripts pass.
- Sizes that add up to the largest Int and to one more, the least and largest limits, an empty graph, each kind of invalid order, and a total read that's more than an Int holds.
- 13 shapes of 30 to 100,000 nodes, with a shuffled order, and 8 of them at a million. No call took over 3 s at 100,000. The slowest at a million was `improve_within`, at 39 s, on nodes that each read three random earlier ones. README.md's figures add up to about 22 s for that size.

### For the owner to decide
README.md or NOTES.md names each of these gaps, but they could hurt a user.

1. **Many early loads don't move.** The ticket moves every load, but one stays if the run before it has no room. Its case 2 with a limit of 15 or 17 gives `run 2, load 0`, just as without early loads, since moving it takes 18. In the random plans, whose limits were mostly tight, 55% of the loads stayed. This is the first open question in NOTES.md.
2. **Traffic can be far above the least.** Nodes 0, 1 and 2 have sizes 10, 11 and 1000, and the rest have size 0. Then come 200 pairs, whose first node has scratch 10 and whose second reads 0, then a node that reads 1, and one that reads 2. Kept, with a limit of 1021, the plan writes 1000 and reads 1000. Spilling 1 would write 11 and read 11. Neither hand rule finds that, so the spec is met.
3. **Past about 25,000 nodes, a plan can spill though an order fits.** Nodes 0 to 4 have sizes 5, 5, 20, 20 and 10, and scratch 20, 0, 20, 0 and 10. Nodes 1 and 3 read 0, 2 reads 1, and 4 reads 3. Add a separate chain of nodes of size 0. With 24,000 of them, `plan` finds a peak of 45. With 26,000 it gives 50, and `plan_within` spills to meet a limit of 45, since the default budget can't pay for a whole order.
