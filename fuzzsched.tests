import ./tests/helpers { add_seeded, run, take_work }

fn engagement(budget: Trials, bonus_per_round: Trials = 0, max_grant: GrantSize = 10) -> Scheduler {
  Scheduler.new(Settings { budget, bonus_per_round, max_grant })
}

// Runs this many grants in full, and returns the target and the trials of each.
fn Scheduler.turns(edit self, count: Int) -> List<(Int, Int)> {
  given = run(edit self, count).grants
  expect given.size == count
  given.map(each => (Int(each.target), each.trials))
}

test "each target has its own branches" {
  var scheduler = engagement(100)
  vault = scheduler.add_target(1)
  token = scheduler.add_target(1)
  expect scheduler.report(vault, [1, 2, 1], 1ms) is :kept(_)
  expect scheduler.report(token, [2], 3ms) is :kept(_)
  expect scheduler.favored(vault)
    == [Favored { input: InputId(1), branches: [1, 2], run_time: 1ms }]
  expect scheduler.favored(token) == [Favored { input: InputId(1), branches: [2], run_time: 3ms }]
}

test "a target that was never added is refused" {
  var scheduler = engagement(100)
  _ = scheduler.add_target(1)
  stranger = TargetId(each(-1, 1))
  expect scheduler.report(stranger, [1], 1ms) fails :unknown_target(_)
  expect scheduler.favored(stranger) fails :unknown_target(_)
  expect scheduler.set_paused(stranger, true) fails :unknown_target(_)
  expect scheduler.target_progress(stranger) fails :unknown_target(_)
}

test "there's no work until a target has an input that reaches something" {
  var scheduler = engagement(100)
  expect scheduler.next() == :no_active_target
  vault = scheduler.add_target(5)
  _ = scheduler.report(vault, [], 1ms)
  expect scheduler.next() == :no_active_target
  _ = scheduler.report(vault, [1], 1ms)
  expect scheduler.turns(1) == [(0, 5)]
}

test "a worker waits while others hold the last trials, and gets those that they hand back" {
  var scheduler = engagement(10)
  _ = add_seeded(edit scheduler, 10)
  first = take_work(edit scheduler)
  expect scheduler.next() == :wait
  scheduler.settle(first.id, 7)
  expect scheduler.turns(1) == [(0, 3)]
  expect scheduler.next() == :finished
}

test "a round gives out the minimum shares in turn, and then its bonus" {
  var scheduler = engagement(1000, bonus_per_round: 12)
  _ = add_seeded(edit scheduler, 25)
  _ = add_seeded(edit scheduler, 4)
  expect scheduler.turns(6) == [(0, 10), (1, 4), (0, 10), (0, 5), (1, 10), (1, 2)]
  expect scheduler.round == 1
  expect scheduler.turns(1) == [(0, 10)] and scheduler.round == 2
}

test "a target that stays stalled gets its minimum in every round, and no more" {
  var scheduler = engagement(1_000_000, bonus_per_round: 10)
  busy = add_seeded(edit scheduler, 2)
  _ = add_seeded(edit scheduler, 3)
  for round in 1..=500 {
    expect scheduler.turns(2) == [(0, 2), (1, 3)]
    _ = scheduler.report(busy, [u64(1 + round)], 100us)
    expect scheduler.turns(1) == [(0, 10)] and scheduler.round == round
  }
}

test "a new branch brings the bonus back to a stalled target, but a faster input doesn't" {
  var scheduler = engagement(1000, bonus_per_round: 100)
  _ = add_seeded(edit scheduler, 1)
  stalled = add_seeded(edit scheduler, 50)
  _ = scheduler.turns(6)
  expect scheduler.report(stalled, [1], 5us) is :kept(_)
  expect scheduler.turns(1) == [(0, 10)]
  _ = scheduler.report(stalled, [1, 2], 100us)
  expect scheduler.turns(1) == [(1, 10)]
}

test "workers that ask at the same time are spread over equal targets" {
  var scheduler = engagement(1000, bonus_per_round: 100)
  _ = add_seeded(edit scheduler, 0)
  _ = add_seeded(edit scheduler, 0)
  for expected in [0, 1, 0, 1] {
    expect take_work(edit scheduler).target == TargetId(expected)
  }
}

test "a target that joins during a round gets its minimum in that round" {
  var scheduler = engagement(1000, bonus_per_round: 20)
  _ = add_seeded(edit scheduler, 5)
  _ = scheduler.turns(2)
  _ = add_seeded(edit scheduler, 7)
  expect scheduler.turns(1) == [(1, 7)] and scheduler.round == 1
}

test "the rest of a share is only owed again if some of it ran, and there was a discovery" {
  var scheduler = engagement(1000, bonus_per_round: 1)
  vault = add_seeded(edit scheduler, 10)
  (branch, used, next_size) = each((2, 3, 7), (1, 3, 1), (2, 0, 1))
  grant = take_work(edit scheduler)
  expect scheduler.report(vault, [1, u64(branch)], 5us) is :kept(_)
  scheduler.settle(grant.id, used)
  expect take_work(edit scheduler).trials == next_size
}

test "trials that are too few for another round lengthen the last one" {
  var scheduler = engagement(17)
  _ = add_seeded(edit scheduler, 6)
  _ = add_seeded(edit scheduler, 4)
  expect scheduler.turns(3) == [(0, 6), (1, 4), (1, 7)]
  expect scheduler.round == 1 and scheduler.next() == :finished
}

test "the budget wins when it can't pay for the first round" {
  var scheduler = engagement(25)
  _ = add_seeded(edit scheduler, Int.max_value())
  _ = add_seeded(edit scheduler, Int.max_value())
  expect scheduler.turns(3) == [(0, 10), (1, 10), (0, 5)]
  expect scheduler.next() == :finished
}

test "a slow input is handed out in smaller grants" {
  var scheduler = engagement(1000)
  _ = add_seeded(edit scheduler, 50, 300ms)
  _ = add_seeded(edit scheduler, 50, 1h)
  _ = add_seeded(edit scheduler, 50, 0s)
  expect scheduler.turns(3) == [(0, 3), (1, 1), (2, 10)]
}

test "a grant can be settled after its input has been dropped" {
  var scheduler = engagement(100)
  vault = add_seeded(edit scheduler, 10)
  grant = take_work(edit scheduler)
  :kept(kept) = scheduler.report(vault, [1, 2], 100us) else panic("it reached a new branch")
  expect kept.dropped == [grant.input]
  scheduler.settle(grant.id, 4)
  expect scheduler.budget.available == 96 and take_work(edit scheduler).input == kept.input
}

test "an input that gets a little faster during each of its grants doesn't keep its turn" {
  var scheduler = engagement(1000)
  vault = add_seeded(edit scheduler, 10, 1ms, seeds: [[1], [2]])
  steady = InputId(2)
  var steady_turns = 0
  for turn in 1..=4 {
    grant = take_work(edit scheduler)
    if grant.input == steady {
      steady_turns += 1
      _ = scheduler.report(vault, [2], 1ms)
    } else {
      _ = scheduler.report(vault, [1], (1000 - turn) * 1us)
    }

    scheduler.settle(grant.id, grant.trials)
  }

  expect steady_turns == 2
}

test "a paused target gets nothing, and its minimum again as soon as it's unpaused" {
  var scheduler = engagement(1000, bonus_per_round: 10)
  _ = add_seeded(edit scheduler, 2)
  paused = add_seeded(edit scheduler, 3)
  scheduler.set_paused(paused, true)
  expect scheduler.turns(3) == [(0, 2), (0, 10), (0, 2)]
  scheduler.set_paused(paused, false)
  expect scheduler.turns(1) == [(1, 3)] and scheduler.progress().round == 2
}

test "pausing and unpausing doesn't earn a second minimum in one round" {
  var scheduler = engagement(1000, bonus_per_round: 10)
  _ = add_seeded(edit scheduler, 2)
  flapping = add_seeded(edit scheduler, 3)
  _ = scheduler.turns(2)
  scheduler.set_paused(flapping, true)
  scheduler.set_paused(flapping, false)
  expect scheduler.turns(1) == [(0, 10)]
}

test "progress shows where the trials are, and which grants are still open" {
  var scheduler = engagement(100)
  vault = add_seeded(edit scheduler, 50)
  first = take_work(edit scheduler)
  second = take_work(edit scheduler)
  third = take_work(edit scheduler)
  scheduler.settle(first.id, 4)
  expect scheduler.open_grants() == [second, third]
  expect scheduler.progress() == Progress { round: 1, available: 76, held: 20, spent: 4 }
  expect scheduler.target_progress(vault) == TargetProgress {
    is_active: true,
    branches_seen: 1,
    favored_inputs: 1,
    trials_since_discovery: 4,
  }
}
