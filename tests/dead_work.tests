// Runs engagements in which some work can't run, so that each of its grants is settled with 0.
import ../budget { Grant }
import ../fuzzsched { Scheduler, Settings }
import ../target { TargetId }
import ./helpers { a }

// What one worker did. `run` has the trials that were run, by target and input.
data Tally { run: Map<(Int, Int), Int> = Map(), in_a_row: Int = 0 }

fn Tally.trials(self, target: TargetId, input: Int) -> Int { @run.get((Int(target), input)) else 0 }

// Settles one grant, and reports each trial that's run as reaching some branches, if any are given.
fn Tally.work(edit self, edit scheduler: Scheduler, grant: Grant, is_dead: Bool, reached: [u64]) {
  used = if is_dead { 0 } else { grant.trials }
  if not reached.is_empty() {
    for _ in 0..used { _ = scheduler.report(grant.target, reached, 100us) }
  }

  scheduler.settle(grant.id, used)
  @run.get_or_insert((Int(grant.target), Int(grant.input)), 0) += used
  @in_a_row = if is_dead { @in_a_row + 1 } else { 0 }
}

// Runs the engagement to its end, with no more than `limit` dead grants in a row.
fn Scheduler.finish(edit self, limit: Int, reached: [u64], is_dead: fn(Grant) -> Bool) -> Tally {
  var tally = Tally {}
  while @next() is :work(grant) {
    tally.work(edit self, grant, is_dead(grant), reached)
    expect tally.in_a_row <= limit
  }

  expect @next() == :finished
  tally
}

test "an input that can't run doesn't shut out a seed that has had many trials" {
  var scheduler = Scheduler.new(Settings { budget: 1_000_000, bonus_per_round: 2000 })
  for _ in 0..each(1, 2) {
    _ = scheduler.report(scheduler.add_target(1000), [1, 2], 100us)
  }

  var before = Tally {}
  while before.trials(a, 1) < 100_000 and scheduler.next() is :work(grant) {
    before.work(edit scheduler, grant, is_dead: false, reached: [1, 2])
  }

  :kept(dead) = scheduler.report(a, [1, 3], 100us) else panic("it reached a new branch")
  after = scheduler.finish(10, [1, 2], grant => grant.target == a and grant.input == dead.input)
  expect after.trials(a, 1) >= 100_000
}

test "an input whose first grants come back unused goes on to get its part" {
  var scheduler = Scheduler.new(Settings { budget: 100_000, bonus_per_round: 2000 })
  _ = scheduler.add_target(1000)
  for branch in [u64(1), 2] { _ = scheduler.report(a, [branch], 100us) }
  var tally = Tally {}, failures = 0
  while scheduler.next() is :work(grant) {
    is_dead = Int(grant.input) == 2 and failures < 3
    failures += Int(is_dead)
    tally.work(edit scheduler, grant, is_dead, reached: [])
  }

  expect failures == 3 and tally.trials(a, 1) >= 40_000 and tally.trials(a, 2) >= 40_000
}
