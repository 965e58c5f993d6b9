// Changes the budget of engagements that are under way, through the calls that a harness has.
import ../budget { GrantId }
import ../fuzzsched { Progress, Scheduler }
import ./helpers { a, b, finish, grant, round_one, two_targets }

fn Scheduler.take_both_shares(edit self) {
  expect @next() == :work(grant(1, a, 50))
  expect @next() == :work(grant(2, b, 50))
}

test "a top-up after the end" {
  var scheduler = two_targets()
  expect finish(edit scheduler).grants.size == 13 and scheduler.progress().round == 3

  scheduler.set_budget(1500)
  expect scheduler.progress() == Progress { round: 3, available: 500, held: 0, spent: 1000 }
  expect finish(edit scheduler).grants == [
    grant(14, b, 100),
    grant(15, a, 100),
    grant(16, a, 50),
    grant(17, b, 50),
    grant(18, b, 100),
    grant(19, a, 100),
  ]

  expect scheduler.progress() == Progress { round: 4, available: 0, held: 0, spent: 1500 }
}

test "a cut" {
  var scheduler = two_targets()
  scheduler.take_both_shares()
  for id in 1..=2 { scheduler.settle(GrantId(id), 50) }

  scheduler.set_budget(250)
  expect scheduler.progress() == round_one(150, 0, 100)
  expect finish(edit scheduler).grants == [grant(3, a, 100), grant(4, b, 50)]
  expect scheduler.progress().spent == 250
}

test "waiting workers get work" {
  var scheduler = two_targets(100)
  scheduler.take_both_shares()
  expect scheduler.next() == :wait

  scheduler.set_budget(300)
  expect scheduler.progress() == round_one(200, 100, 0)
  expect scheduler.next() == :work(grant(3, a, 100))
  scheduler.settle(GrantId(1), 20)
  expect scheduler.progress() == round_one(130, 150, 20)
}

test "a short share is made up" {
  var scheduler = two_targets(70)
  expect finish(edit scheduler).grants == [grant(1, a, 50), grant(2, b, 20)]

  scheduler.set_budget(200)
  expect finish(edit scheduler).grants == [grant(3, b, 30), grant(4, a, 100)]
  expect scheduler.progress().round == 1
}

test "a lengthened last round ends" {
  var scheduler = two_targets(450)
  expect finish(edit scheduler).grants.size == 6 and scheduler.progress().round == 1

  scheduler.set_budget(1000)
  expect scheduler.next() == :work(grant(7, a, 50))
  expect scheduler.progress() == Progress { round: 2, available: 500, held: 50, spent: 450 }
}

test "a budget below 0, or the same one again, changes nothing" {
  var scheduler = two_targets()
  expect scheduler.set_budget(each(-1, Int.min_value())) fails :negative(_)
  expect scheduler.progress() == round_one(1000, 0, 0)
  scheduler.set_budget(1000)
  expect scheduler.progress() == round_one(1000, 0, 0)
  expect scheduler.next() == :work(grant(1, a, 50))
}

test "a new budget is saved, with all that was learned" {
  var original = two_targets()
  _ = original.report(a, [2], 100us)
  _ = original.report(a, [1], 100us)
  original.set_paused(b, true)
  original.set_budget(2000)

  var scheduler = Scheduler.resume(original.save(0), none)
  expect scheduler.progress().available == 2000 and not scheduler.target_progress(b).is_active
  _ = scheduler.save(500)
  expect scheduler.next() == :work(grant(1, a, 50, input: 2))
  expect scheduler.next() == :work(grant(2, a, 100, input: 1))
}

test "a cut can reach the trials that are spent or held, but can't go below them" {
  var scheduler = two_targets()
  scheduler.take_both_shares()
  scheduler.settle(GrantId(1), 30)
  expect scheduler.set_budget(each(0, 29, 30, 79)) fails :too_low(_, 80)
  expect scheduler.progress() == round_one(920, 50, 30)

  scheduler.set_budget(80)
  expect scheduler.next() == :wait and scheduler.open_grants() == [grant(2, b, 50)]
  scheduler.settle(GrantId(2), 10)
  expect scheduler.progress() == round_one(40, 0, 40)

  scheduler.set_budget(40)
  expect scheduler.next() == :finished
}

test "an engagement that hasn't begun can be cut to 0, and then given the largest budget" {
  var scheduler = two_targets()
  scheduler.set_budget(0)
  expect scheduler.next() == :finished

  scheduler.set_budget(Int.max_value())
  scheduler.take_both_shares()
  expect scheduler.progress()
    == Progress { round: 1, available: Int.max_value() - 100, held: 100, spent: 0 }
}

test "a cut lowers the allowance to what's available, and a top-up doesn't raise it" {
  var scheduler = two_targets()
  _ = scheduler.save(130)
  (total, allowance) = each((70, 70), (130, 130), (500, 130))
  scheduler.set_budget(total)
  scheduler.set_budget(2000)
  while scheduler.next() is :work(_) {}
  expect scheduler.next() == :save_first and scheduler.progress().held == allowance
}

test "a crash undoes a change of budget that wasn't saved" {
  var scheduler = two_targets()
  before = scheduler.save(130)
  total = each(70, 2000)
  scheduler.set_budget(total)
  expect Scheduler.resume(before, 0).progress().available == 1000
  expect Scheduler.resume(scheduler.save(130), 0).progress().available == total
}
