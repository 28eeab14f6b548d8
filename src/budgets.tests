test "a budget pays down to its last unit, and a refusal costs nothing" {
  var budget = Budget.new(5)
  expect budget.spend(3) and budget.left == 2
  expect not budget.spend(3) and budget.left == 2
  expect budget.spend(2) and not budget.spend(1)
}
