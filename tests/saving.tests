// Saves and resumes engagements, through the calls that a harness has.
import ../budget { Grant, GrantId }
import ../cover { InputId }
import ../fuzzsched { Progress, Scheduler, Settings }
import ../target { TargetId }

const a = TargetId(0)
const b = TargetId(1)

fn seeded(settings: Settings, minimum_shares: [Size]) -> Scheduler {
  var scheduler = Scheduler.new(settings)
  for share in minimum_shares {
    _ = scheduler.report(scheduler.add_target(share), [1], 100us)
  }

  scheduler
}

fn two_targets() -> Scheduler {
  seeded(Settings { budget: 1000, bonus_per_round: 300, max_grant: 100 }, [50, 50])
}

fn one_grant_budget() -> Scheduler {
  seeded(Settings { budget: 100, bonus_per_round: 0, max_grant: 100 }, [100])
}

fn grant(id: Int, target: TargetId, trials: Size, input: Int = 1) -> Grant {
  Grant { id: GrantId(id), target, input: InputId(input), trials }
}

fn round_one(available: Size, held: Size, spent: Size) -> Progress {
  Progress { round: 1, available, held, spent }
}

test "the allowance runs out" {
  var scheduler = two_targets()
  _ = scheduler.save(130)
  expect scheduler.next() == :work(grant(1, a, 50))
  expect scheduler.next() == :work(grant(2, b, 50))
  expect scheduler.next() == :work(grant(3, a, 30))
  expect scheduler.next() == :save_first

  scheduler.settle(GrantId(3), 10)
  expect scheduler.progress() == round_one(890, 100, 10)
  expect scheduler.next() == :save_first

  expect scheduler.save(-1) fails :bad_allowance(-1)
  expect scheduler.save(1_000_000_000_001) fails :bad_allowance(_)
  expect scheduler.progress() == round_one(890, 100, 10)
  expect scheduler.next() == :save_first

  _ = scheduler.save(500)
  expect scheduler.next() == :work(grant(4, b, 100))
}

test "an allowance is cut to the trials that are available" {
  var scheduler = one_grant_budget()
  expect scheduler.next() == :work(grant(1, a, 100))
  _ = scheduler.save(each(500, 1_000_000_000_000))
  expect scheduler.next() == :wait
  scheduler.settle(GrantId(1), 40)
  expect scheduler.next() == :save_first
}

test "an allowance replaces the one before it" {
  var scheduler = two_targets()
  _ = scheduler.save(each(3, 500))
  _ = scheduler.save(7)
  expect scheduler.next() == :work(grant(1, a, 7))
  expect scheduler.next() == :save_first
}

test "a worker is only told to save if there's work, and no round begins until then" {
  var scheduler = seeded(Settings { budget: 20, bonus_per_round: 0 }, [10])
  _ = scheduler.save(10)
  expect scheduler.next() == :work(grant(1, a, 10))
  scheduler.set_paused(a, true)
  expect scheduler.next() == :no_active_target
  scheduler.set_paused(a, false)
  expect scheduler.next() == :save_first and scheduler.progress().round == 1

  _ = scheduler.save(10)
  expect scheduler.next() == :work(grant(2, a, 10))
  for id in 1..=2 { scheduler.settle(GrantId(id), 10) }
  expect scheduler.next() == :finished
}
