test "a node has a bit of its own, and removing it gives the same key as before" {
  var set = NodeSet.new(129)
  node = each(0, 1, 63, 64, 127, 128)
  set.add(node)
  expect every other in 0..129 { set.has(other) == (other == node) }
  set.remove(node)
  expect set == NodeSet.new(129)
}
