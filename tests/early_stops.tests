// Runs engagements whose workers stop at a discovery, and hand back the rest of the grant.
import ../budget { Grant }
import ../fuzzsched { Scheduler, Settings }
import ./helpers { b, seeded }

// Runs an engagement to its end, and returns the trials that B ran. Every `period` of those reach a
// new branch, and no other target finds anything. Of the workers' grants, the oldest is run first.
fn trials_of_b(take scheduler: Scheduler, period: Int, workers: Int) -> Int {
  var open = Deque<Grant>(), run = 0
  loop {
    while open.size < workers and scheduler.next() is :work(grant) { open.push_back(grant) }
    grant = open.pop_front() else break
    var used = grant.trials
    if grant.target == b {
      used = min(used, period - run % period)
      run += used
      if run % period == 0 { _ = scheduler.report(b, [u64(1 + run)], 100us) }
    }

    scheduler.settle(grant.id, used)
  }

  expect scheduler.next() == :finished
  run
}

test "a target that keeps discovering runs most of the trials, beside a stalled one" {
  scheduler = seeded(Settings { budget: 100_000, bonus_per_round: 4000 }, [200, 200])
  expect trials_of_b(scheduler, period: 20, workers: each(1, 8)) >= 75_000
}

test "with no bonus, a target that keeps discovering runs about as many as a stalled one" {
  scheduler = seeded(Settings { budget: 100_000, bonus_per_round: 0 }, [1000, 1000])
  expect trials_of_b(scheduler, period: 20, workers: each(1, 8)) >= 40_000
}
