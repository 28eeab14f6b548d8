# lowmem

This is a Stet package for programs that work through a graph of steps, such as a pipeline of image filters or the parts of a report. The order of the work decides how much has to be held in memory. The package finds an order that holds little at once, and says exactly when each result can be released. If that order doesn't fit your memory limit, it also says what to move to storage, and when. It only makes the plan, and your program carries it out.

## How memory is counted

Each piece of work is a **node**. It reads the outputs of earlier nodes, which are its **inputs**, and makes one output, which is called a **value**. You give the size of that output, and of any **scratch space** that the node needs only while it runs, in any unit that you like. You also **request** the outputs that you want to have at the end. Every node runs once, even if nothing requested depends on it, since it may be there for its effect.

A value is **alive** from when its node starts until the last node that reads it has finished, or to the end if you requested it. While a node runs, the memory in use is its scratch space plus every value that's alive. So its inputs and its output all count at once, and it can't write its output over an input. A plan's **peak** is the most memory that's ever in use.

## Planning an order

In your own project, add the package with `stet add PATH_TO_THIS_FOLDER local/lowmem`. Then save this program as src/main.stet, and run it with `stet run src/main.stet`.

```stet
import local/lowmem

fn main() {
  var graph = lowmem.Graph.new()
  photo = graph.add(48)  // A node whose output takes 48, in any unit that you like.
  logo = graph.add(20)
  small = graph.add(6, inputs: [photo], scratch_size: 30)
  stamped = graph.add(6, inputs: [small, logo])
  graph.request(stamped)  // This output is never released.

  plan = lowmem.plan(graph)
  for step in plan.steps {
    match step {
      :run(node) => Console.print("run {node}")
      :release(value) => Console.print("release {value}")
    }
  }

  // Prints "peak 84, alive [0, 2], optimal true". In the order above, the peak would be 104.
  Console.print("peak {plan.peak}, alive {plan.alive_at_peak}, optimal {plan.is_optimal}")
}
```

A plan is called **optimal** when a search has shown that no order has a lower peak.

A longer example, with named nodes, is in demo/main.stet. Run it from this folder with `stet run demo/main.stet`.

## Planning within a memory limit

To stay within a limit, a plan can put a value out of memory until it's needed, so it has three more kinds of step. A **spill** writes a value to storage and frees its memory. A **load** reads it back. An **eviction** frees the memory of a value that already has a stored copy. A value that's only in storage doesn't count toward the peak. A plan's **traffic** is the size of all that it writes, plus all that it reads, and the package tries to keep that low.

This program carries out such a plan, with a Map that stands in for a disk.

```stet
import local/lowmem

fn main() {
  var graph = lowmem.Graph.new()
  photo = graph.add(48)
  logo = graph.add(20)
  small = graph.add(6, inputs: [photo], scratch_size: 30)
  stamped = graph.add(6, inputs: [small, logo])
  graph.request(stamped)

  // This order would take 104. With a limit of 83, the call would fail, and say that it needs 84.
  plan = lowmem.plan_in_order_within(graph, [photo, logo, small, stamped], limit: 84)

  names = ["photo", "logo", "shrink", "stamp"]
  var memory = Map<Int, Text>(), storage = Map<Int, Text>()
  for step in plan.steps {
    match step {
      :run(node) => {
        inputs = graph.nodes[node].inputs.map(input => read_from(memory, input))
        memory[node] = "{names[node]}({inputs.join(", ")})"
      }
      :release(value) => {  // The value is finished with, so its stored copy goes too.
        _ = memory.swap_remove(value)
        _ = storage.swap_remove(value)
      }
      :spill(value) => {
        storage[value] = read_from(memory, value)
        _ = memory.swap_remove(value)
      }
      :load(value) => memory[value] = read_from(storage, value)  // The stored copy stays.
      :evict(value) => _ = memory.swap_remove(value)  // It's already stored, so nothing is written.
    }
  }

  // Prints "stamp(logo(), shrink(photo())): peak 84, wrote 20, read 20".
  output = read_from(memory, stamped)
  Console.print("{output}: peak {plan.peak}, wrote {plan.total_written}, read {plan.total_read}")
}

fn read_from(place: Map<Int, Text>, value: Int) -> Text {
  place.get(value) else panic("a plan never reads a value that isn't there")
}
```

Requested outputs are all in memory at the end. One that was spilled still has its stored copy, which is yours to delete.

A limit can't be met if it's below one node's inputs, output and scratch space together, or below all the requested outputs together. The `LimitError` has the `least_limit` that would work, and what it's `needed_by`: the lowest `:node(id)` that needs that much, or else `:requested_outputs`.

## Starting loads early

A load normally comes just before the run that reads it, so your machine waits for it. Pass `early_loads: true` to any of the three calls with a limit, and you get the same plan with its loads one run sooner. Then you can read each value in the background while that run works.

```stet
import local/lowmem

fn main() {
  var graph = lowmem.Graph.new()
  photo = graph.add(10)
  cleanup = graph.add(0, scratch_size: 15)
  logo = graph.add(2)
  stamped = graph.add(1, inputs: [photo, logo])
  graph.request(stamped)

  order = [photo, cleanup, logo, stamped]
  plan = lowmem.plan_in_order_within(graph, order, limit: 15, early_loads: true)

  var reading = Set<Int>(), actions = List<Text>()
  for step in plan.steps {
    match step {
      :load(value) => {
        reading.add(value)
        actions.push("start reading {value}")
      }
      :run(node) => {
        for input in graph.nodes[node].inputs {
          if reading.swap_remove(input) { actions.push("wait for {input}") }
        }

        actions.push("run {node}")
      }
      :release(_) | :spill(_) | :evict(_) => {}  // Carry these out as above.
    }
  }

  for output in reading { actions.push("wait for {output}") }

  // Prints "run 0, run 1, start reading 0, run 2, wait for 0, run 3".
  Console.print(actions.join(", "))
}
```

**Wait for a read to finish** before the first run that reads the value, and after the last step for any requested output that's still being read. No other step needs a wait. A spill does have to finish before you go on, since the next steps use its memory.

**The limit still holds, so not every load moves.** A value counts as in memory from its load step on. If the run before a load has no room for it, the load stays where it is, and you wait for all of its read. If there's room for only some loads, they're taken in order, and each that still fits moves. A plan only puts out what it has to, so under a tight limit many loads may stay.

The peak can rise as far as the limit, and `peak`, `peak_step` and `alive_at_peak` describe the new steps. The other steps, the totals and `peak_storage` don't change.

## The calls

| Call | What it does |
|-|-|
| `graph.add(output_size, inputs, scratch_size)` | Adds a node, and returns its id: 0, 1, 2 and so on. It fails if an input hasn't been added yet, or if all the graph's sizes no longer add up to an Int. |
| `graph.request(id)` | Keeps a node's output to the end. It fails if there's no such node. |
| `plan(graph, budget)` | Finds an order with a low peak. |
| `improve(graph, order, budget)` | Does the same, but keeps your order unless it finds a lower peak. It fails if your order isn't valid. |
| `plan_in_order(graph, order)` | Plans the releases for your order, and leaves the order as it is. It fails in the same way. |
| `plan_within(graph, limit, budget, early_loads)` | Like `plan`, within a memory limit. It fails if the limit can't be met. |
| `improve_within(graph, order, limit, budget, early_loads)` | Like `improve`, within a limit. If values have to be moved, it keeps your order unless it finds one with less traffic. It fails if your order isn't valid, or else if the limit can't be met. |
| `plan_in_order_within(graph, order, limit, early_loads)` | Like `plan_in_order`, within a limit. It fails in the same ways. |

Since inputs are added first, a graph can't have a cycle. If your nodes come in any order, sort them with `dependency_order` from Stet's `graph` package.

The budget limits the search for a lower peak, as the next section explains, and you can leave it out. Each size and budget is a `Size`, from 0 to 2^56. Passing any other number panics in your code, before the call, so check one from outside with `Size.of`. A memory limit can be any Int. `early_loads` is false unless you pass it.

A `Plan` has the `steps`, the `order` that they run the nodes in, the `peak`, the `peak_step` that first reaches it, the values that are `alive_at_peak`, and `is_optimal`.

The calls with a limit return a `LimitedPlan`, whose steps are `LimitedStep`s. It has the same fields, which count only what's in memory, and its `peak_step` may be a load. It also has `total_written` and `total_read`, which are i128s and add up to its `traffic()`, and `peak_storage`, the most storage in use at once. If the plan without the limit fits, you get that plan, with nothing moved. Any other isn't called optimal.

## Choosing a budget

The package first tries a few quick orders, and then searches for a lower peak until it has ruled one out or used up its **budget**. The budget counts the nodes and edges that the search looks at, and not time or bytes. If it runs out, you get the best order so far, and `is_optimal` is false.

- **Start with the default of 10 million.** It usually finds an optimal plan for a graph of 30 nodes, unless most of them are ready to run at once. It can do that for a much larger graph if it's narrow, or if one node sets its peak.
- **Raise it if the plan isn't optimal and you can afford more.** The default takes about 0.1 to 0.3 s and 10 to 60 MB, or up to about 320 MB if thousands of nodes are ready at once. Time and memory both grow in step with the budget. For no limit on the search, pass `Size.largest()`.
- **Don't count on the search for a large graph.** The default can't pay to go through a whole order of more than about 25,000 nodes, so there it never improves on the quick orders, and a plan may move values though some order would fit.
- **Pass 0 to turn the search off.** You then get the best of the quick orders.

## What isn't promised

- **A plan that isn't called optimal can be far above the lowest peak, even on a small graph.** One pipeline of 89 nodes gets 387 with the default budget, where 212 would do. To guard against that, supply an order of your own to `improve` or `improve_within`, whose plan is never worse than yours.
- **Traffic needn't be the least possible,** since the package only tries a few orders, and three rules for each.
- **A higher limit can give more traffic.** One kept order of seven nodes has traffic of 18 with a limit of 11, and 24 with a limit of 12. A plan for a lower limit also fits yours, so you can try a few.
- **Of two budgets above 0, the larger may give more traffic,** since the search only looks for a lower peak. Neither gives more than a budget of 0.

## How it plans

**It chooses an order.** The quick orders are your order, the order in which the nodes were added, a depth-first order, two greedy orders that are guided by each of those, and working on demand. Working on demand takes the nodes that nothing reads, lowest id first. Before it runs a node, it computes each input that hasn't run yet, lowest id first, in the same way. The search then starts from the best of these.

**If that order is over your limit, it fits up to four orders into the limit,** and takes the one with the least traffic. They are your order, the order as added, the order from the search and the best quick order. A tie goes to the earlier of those.

**To fit an order, it puts out values** just before a run that wouldn't fit. It tries three hand rules, which pick the value that's next needed latest, the smallest, and the one with the least size per run of its wait, from its last use to its next. It drops each rule's needless trips to storage, and takes the best result.

The budget only limits the search. The rest of the work is done whatever the budget is, and takes about this long:

| Work | 100,000 nodes | A million nodes |
|-|-|-|
| Trying the quick orders, and finding a lower bound for the peak | Up to 1 s | Up to 15 s |
| Fitting a limit | Usually up to 1 s | Usually up to 15 s |

Fitting a limit can take four or five times as long if all four orders differ and nearly every value is moved. Early loads take one more pass over the chosen plan, which adds about 0.3 s for a million nodes. The program in bench/main.stet measures these times.

## What's proved

These hold for any graph, order, limit and budget.

- Every node runs once, and after its inputs, in every order that the package tries.
- No value is released before its last use, and a requested output is never released. Every other value is released once, and none is still held at a run that comes after its last use.
- Replaying the steps gives exactly the reported peak, its step, and the values that are alive then.
- `plan` keeps the order in which the nodes were added, unless it finds a lower peak. `improve` keeps your order, unless it finds a lower peak, and then the order as added wins a tie. Neither has a higher peak than the order as added.
- Where the package chooses the order, the peak is no higher than its on-demand order's. So if that order fits your limit, nothing is moved.
- `improve` and `plan_in_order` refuse an order exactly when it isn't valid, and the error names its first mistake.
- A plan is only called optimal after a completed search, and then no valid order has a lower peak.
- `plan` and `improve` search once, with exactly your budget, and only give up when what's left of it can't pay for the next move.
- The search stays within your budget. It pays before it tries a node or chooses among the ready ones, at least a unit for each node and each of its inputs. It also pays for what it remembers.
- No call panics, and the six that make plans always end. They can't read the clock or anything else outside their arguments.
- The graph holds the sizes, inputs and requests that you gave it. A refused `add` or `request` leaves it as it was, and names an id of yours that isn't in the graph, or else says that the sizes are too large.

These hold with a limit, whether or not loads are early.

- No step uses more memory than the limit. Replaying the steps gives exactly the reported peak, its step, the values in memory then, the totals written and read, and the most storage in use.
- No value is lost. Each is in memory when it's read or spilled, and has a stored copy when it's loaded or evicted. A value that has a stored copy isn't spilled again. Every requested output is in memory at the end.
- Nodes run and values are released by the same rules as above, and an invalid order is refused first, with its first mistake.
- Between two runs, and after the last, the loads come after any releases, spills and evictions.
- A limit is refused exactly when it's below one node's needs or the requested outputs, and then no valid plan could meet it. The error gives the least limit that works, and the lowest node that needs that much, if there is one.
- If the plan without the limit fits, that's the plan that you get. Otherwise your plan isn't called optimal. A limit adds no second search, and doesn't change the budget.
- When values have to be moved, `plan_within` and `improve_within` have no more traffic than `plan_in_order_within` has for your order, the order as added, or the one that's picked without a limit. A tie goes to your order, and then to the order as added.
- No budget gives more traffic than a budget of 0 does, for the same graph, limit and supplied order.
- Asking for early loads never changes the order of the runs, any step but a load, the totals written and read, the most storage in use, or whether the plan is called optimal.

**Where the proofs stop.** They don't cover running out of memory, and they rely on the claims of Stet's standard library, such as its sorts'. No limit is proved on time or bytes, or on any work outside the search. Nor is it proved how far a budget goes, since the proofs only say the least that a move costs.

The claims are in lowmem.stet, proved.stet, src/planner.stet, src/searches.stet, src/budgets.stet and src/graphs.stet. To look up their terms, start from src/promises.stet.

## What's only tested

- The search finishes on most small graphs, and its memory stays within about 32 bytes for each unit of the budget.
- A plan is no worse than the greedy and depth-first orders, and those are good ones.
- The package's on-demand order is the one that "How it plans" describes.
- Little is moved: no trip to storage is needless, and traffic is no more than under any of the three hand rules in "How it plans". The proofs only compare the package's plans with each other.
- Releases come before spills and evictions, and a load comes just before the run that reads it, or at the end.
- Early loads move at all, and each comes one run sooner exactly when there's room.
- You only have to wait for a read before a run that reads the value, or at the end.

Times are only measured. The tests compare plans with two slow models. One tries every order, on random graphs of up to 12 nodes. The other replays a limit's steps, follows the three hand rules and tries moving each load, on random graphs of up to 24 nodes. It also checks the steps and the traffic of loops of up to 35 nodes.

One script plans graphs of up to 300,000 nodes. Another releases two programs that import the package, one of them under `must not panic` and `must terminate`. slow/importers_with_a_limit.sh does the same with a limit, and has to be run by hand.
