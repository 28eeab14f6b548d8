test "a value is written once, however often it's put out, and its release frees the copy" {
  var graph = Graph.new()
  first = graph.add(10)
  second = graph.add(4, [first])

  var ledger = Ledger.new(graph)
  ledger.run(first)
  for _ in 0..2 {
    ledger.put_out(first)
    ledger.load(first)
  }

  ledger.run(second)
  ledger.release(first)
  ledger.put_out(second)

  plan = ledger.into_plan()
  expect plan.steps[1..5] == [:spill(first), :load(first), :evict(first), :load(first)]
  expect (plan.total_written, plan.total_read, plan.peak_storage) == (14, 20, 10)
  expect plan.peak == 14 and plan.peak_step == 5 and plan.alive_at_peak == [first, second]
}

test "a load can set the peak, and what's only in storage doesn't count" {
  var graph = Graph.new(), values = List.filled_by(3, _ => graph.add(10, scratch_size: 5))
  var ledger = Ledger.new(graph)
  for value in values {
    ledger.run(value)
    ledger.put_out(value)
  }

  ledger.load(2)
  ledger.load(0)

  plan = ledger.into_plan()
  expect plan.peak == 20 and plan.peak_step == 7 and plan.alive_at_peak == [0, 2]
}
