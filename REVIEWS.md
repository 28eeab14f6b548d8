# Reviews

## 2027-01-08, at a9cd849: no bug found

Tried, from programs that import the package:
- 10,000 random graphs of up to 140 nodes, with many ties, sizes of 0 and 2^56, repeated inputs, four kinds of budget, and limits at and around the least. All six calls, with and without early loads, agreed with a separate model: the replay, the refusals, the two hand rules, needless trips, where each load goes and when to wait, and on up to 11 nodes the lowest peak.
- The same graphs on d9b102f, from before early loads. Without them, every plan and error is the same. A program that passes `plan_within` as a function of three arguments still runs, and both importer scripts pass.
- Sizes that add up to the largest Int and to one more, the least and largest limits, an empty graph, each kind of invalid order, and a total read that's more than an Int holds.
- 13 shapes of 30 to 100,000 nodes, with a shuffled order, and 8 of them at a million. No call took over 3 s at 100,000. The slowest at a million was `improve_within`, at 39 s, on nodes that each read three random earlier ones. README.md's figures add up to about 22 s for that size.

### For the owner to decide
README.md or NOTES.md names each of these gaps, but they could hurt a user.

1. **Many early loads don't move.** The ticket moves every load, but one stays if the run before it has no room. Its case 2 with a limit of 15 or 17 gives `run 2, load 0`, just as without early loads, since moving it takes 18. In the random plans, whose limits were mostly tight, 55% of the loads stayed. This is the first open question in NOTES.md.
2. **Traffic can be far above the least.** Nodes 0, 1 and 2 have sizes 10, 11 and 1000, and the rest have size 0. Then come 200 pairs, whose first node has scratch 10 and whose second reads 0, then a node that reads 1, and one that reads 2. Kept, with a limit of 1021, the plan writes 1000 and reads 1000. Spilling 1 would write 11 and read 11. Neither hand rule finds that, so the spec is met.
3. **Past about 25,000 nodes, a plan can spill though an order fits.** Nodes 0 to 4 have sizes 5, 5, 20, 20 and 10, and scratch 20, 0, 20, 0 and 10. Nodes 1 and 3 read 0, 2 reads 1, and 4 reads 3. Add a separate chain of nodes of size 0. With 24,000 of them, `plan` finds a peak of 45. With 26,000 it gives 50, and `plan_within` spills to meet a limit of 45, since the default budget can't pay for a whole order.

## 2027-01-08, second review, at e288b95: no bug found

This one looked where the first didn't. Tried, from programs that import the package:
- Changing one argument, on 5,000 random graphs of up to 25 nodes. Multiplying the sizes and the limit by 2^45 + 1 gives the same steps, and renumbering the nodes gives the same optimal peak. A larger budget never raises the peak without a limit, and handing `improve_within` its own order back never raises the traffic. Other budgets and limits, on 20,000 graphs and 30,000 kept orders, gave items 2 and 3 below.
- 45,000 calls without a limit, against f3d3038, from before limits. The orders, peaks and `is_optimal` are the same.
- Eight kinds of real pipeline, such as batches of images, training runs, sliding windows and stencils, of 12 to 100,000 nodes. Each was added item by item, stage by stage and shuffled, and compared with an order made by hand.
- Dense graphs, of 2 to 4.5 million edges. No call took over 4.2 s. With 1,000 to 66,000 nodes ready at once, and budgets of up to 50 million, memory stayed within README.md's figures.
- Other kinds of caller. Programs that store `plan_within` in a record, or prove claims of their own about traffic and ties, release both before and after early loads. `stet prove deps` passes. JavaScript and Wasm give the native answers on two graphs with sizes of 2^54 and more. Four tasks that plan one graph at once get the same plan. A graph of 100,000 nodes takes under 2 s in `stet test` and `stet run`. Passing a graph's own `inputs` or `consumers` to its `add` works too.

### For the owner to decide
The spec allows all three, and README.md says that a search can give up, and that traffic needn't be the least. But they could hurt a user.

1. **A simple pipeline, added stage by stage, can get 50 times the peak that it needs.** Add k files, where file i has size 10 + i % 3. Then add k frames of size 100, where frame i reads file i. Then add k - 1 differences of size 1, where difference i reads frames i and i + 1. Nothing is requested. Taking one frame at a time has a peak of 212 for every k below. With the default budget, none of these plans is called optimal, but that's the only sign, and it happens far below the 25,000 nodes that README.md warns of. If every file has size 10, `plan` finds the best order.

   | k | Nodes | `plan`'s peak | With 100 times the budget | `plan_within`'s traffic at a limit of 300 |
   |-|-|-|-|-|
   | 20 | 59 | 265 | 212 | 0 |
   | 30 | 89 | 387 | 298 | 666 |
   | 100 | 299 | 1,245 | 1,123 | 2,294 |
   | 1,000 | 2,999 | 11,188 | 11,188 | 21,780 |

2. **A larger budget can mean much more traffic.** Nodes 0 to 5 have sizes 100, 100, 10, 100, 10 and 1. Node 3 reads 1 and 2, node 4 reads 0 and 3, and node 5 reads 0 and 2. With a limit of 210, `plan_within`'s traffic is 20 with a budget of 0, and 200 with the default. The default did worse than 0 at some limit on 502 of the 20,000 graphs, by up to 100 times.
3. **A higher limit can mean more traffic.** Nodes 0, 1 and 2 have sizes 7, 5 and 2, and the rest have size 0. Node 3 has scratch 6, and nodes 4, 5 and 6 read 2, 1 and 0 in turn. Kept, the traffic is 18 with a limit of 11, and 24 with a limit of 12. With `plan_within`, that happened on 33 of the 20,000 graphs, by up to 42%.
