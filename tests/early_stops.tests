// Runs engagements whose workers stop at a discovery, and hand back the rest of the grant.
import ../budget { GrantId }
import ../fuzzsched { Scheduler, Settings }
import ./helpers { a, b, grant, seeded, take_work, without_bonus }

// How a harness runs its grants, oldest first.
data Harness {
  workers: Int = 1,

  // It settles this many before it asks for more.
  batch: Int = 1,
  stops_early: Bool = true,

  // It's stopped and resumed each time that its workers have been given work.
  restarts: Bool = false,
}

// Runs an engagement to its end, and returns the trials that B ran. Every `period` of those reach a
// new branch, and no other target finds anything.
fn Harness.trials_of_b(self, start: Scheduler, period: Int) -> Int {
  var scheduler = copy start, run = 0
  loop {
    if @restarts { _ = scheduler.save(1_000_000) }
    while scheduler.open_grants().size < @workers and scheduler.next() is :work(_) {}
    if @restarts { scheduler = Scheduler.resume(scheduler.save(0), none) }
    open = scheduler.open_grants()
    if open.is_empty() { break }

    for given in open.first_items(@batch) {
      var used = given.trials
      if given.target == b {
        if @stops_early { used = min(used, period - run % period) }
        if (run + used) / period > run / period { _ = scheduler.report(b, [u64(2 + run)], 100us) }
        run += used
      }

      scheduler.settle(given.id, used)
    }
  }

  expect scheduler.next() == :finished
  run
}

test "a target that keeps discovering runs most of the trials, beside a stalled one" {
  scheduler = seeded(Settings { budget: 100_000, bonus_per_round: 4000 }, [200, 200])
  expect Harness { workers: each(1, 8) }.trials_of_b(scheduler, period: 20) >= 75_000
}

test "with no bonus, a target that keeps discovering runs about as many as a stalled one" {
  scheduler = seeded(Settings { budget: 100_000, bonus_per_round: 0 }, [1000, 1000])
  expect Harness { workers: each(1, 8) }.trials_of_b(scheduler, period: 20) >= 40_000
}

type Workers = Int where 1 <= it <= 8
type Period = Int where 2 <= it <= 12
type Share = Int where 0 <= it <= 20

test "stopping early at a discovery doesn't cost a target its part of the budget" (
  shares: [Share; 3],
  bonus: Share,
  period: Period,
  workers: Workers,
  batch: Workers,
) {
  settings = Settings { budget: 1500, bonus_per_round: bonus, max_grant: 10 }
  start = seeded(settings, shares.map(share => Size(share)))
  stopping = Harness { workers, batch }
  part = Harness { ..stopping, stops_early: false }.trials_of_b(start, period)

  // The budget can end anywhere in a round, and among the grants that are open.
  leeway = shares.sum() + bonus + workers * 10
  expect (stopping.trials_of_b(start, period) - part).abs() <= leeway
}

test "restarts don't change what a target runs when its workers stop early" {
  start = seeded(Settings { budget: 600, bonus_per_round: each(0, 15), max_grant: 10 }, [12, 12])
  steady = Harness { workers: 8, batch: each(1, 8) }
  expect Harness { ..steady, restarts: true }.trials_of_b(start, period: 3)
    == steady.trials_of_b(start, period: 3)
}

test "the rest of a share is only owed again if the discovery is reported before settling" {
  var scheduler = without_bonus([50, 50])
  expect scheduler.next() == :work(grant(1, a, 50))
  is_in_time = each(true, false)
  if is_in_time { _ = scheduler.report(a, [1, 2], 100us) }
  scheduler.settle(GrantId(1), 10)
  if not is_in_time { _ = scheduler.report(a, [1, 2], 100us) }

  turns = if is_in_time { [(b, 50), (a, 40), (a, 50)] } else { [(b, 50), (a, 50), (b, 50)] }
  for (target, trials) in turns {
    given = take_work(edit scheduler)
    expect given.target == target and given.trials == trials
    scheduler.settle(given.id, given.trials)
  }
}

test "a paused target loses what it handed back, once the round ends" {
  var scheduler = without_bonus([50, 50])
  expect scheduler.next() == :work(grant(1, a, 50))
  _ = scheduler.report(a, [1, 2], 100us)
  scheduler.settle(GrantId(1), 10)
  scheduler.set_paused(a, true)
  for id in 2..=3 {
    expect scheduler.next() == :work(grant(id, b, 50))
    scheduler.settle(GrantId(id), 50)
  }

  expect scheduler.progress().round == 2
  scheduler.set_paused(a, false)
  expect scheduler.next() == :work(grant(4, a, 50, input: 2)) and scheduler.progress().round == 2
  scheduler.settle(GrantId(4), 50)
  expect scheduler.next() is :work(_) and scheduler.progress().round == 3
}
