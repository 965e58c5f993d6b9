fn Budget.give(edit self, trials: Trials) -> GrantId { @grant(TargetId(0), InputId(1), trials).id }

test "unused trials return to the budget" {
  var budget = Budget.new(100)
  id = budget.give(60)
  expect budget.available == 40 and budget.spent == 0
  _ = budget.settle(id, 25)
  expect budget.available == 75 and budget.spent == 25
}

test "a grant is only settled once, even after another has been given" {
  var budget = Budget.new(100)
  id = budget.give(60)
  _ = budget.settle(id, 0)
  _ = budget.give(60)
  expect budget.settle(id, 0) fails :not_open(_)
  expect budget.available == 40
}

test "a grant that's overrun stays open, and can still be settled" {
  var budget = Budget.new(100)
  id = budget.give(60)
  expect budget.settle(id, 61) fails :overrun(_)
  _ = budget.settle(id, 60)
  expect budget.available == 40 and budget.spent == 60
}

test "the largest budget can be handed out and back again and again" {
  most = Int.max_value()
  var budget = Budget.new(most)
  for _ in 0..3 {
    id = budget.give(most)
    _ = budget.settle(id, 0)
  }

  expect budget.available == most
}
