// The engagement that the tickets' cases start from, and short ways to write what's expected.
import ../budget { Grant, GrantId }
import ../cover { InputId }
import ../fuzzsched { Progress, Scheduler, Settings }
import ../target { TargetId }

pub const a = TargetId(0)
pub const b = TargetId(1)

pub fn seeded(settings: Settings, minimum_shares: [Size]) -> Scheduler {
  var scheduler = Scheduler.new(settings)
  for share in minimum_shares {
    _ = scheduler.report(scheduler.add_target(share), [1], 100us)
  }

  scheduler
}

pub fn two_targets(budget: Size = 1000) -> Scheduler {
  seeded(Settings { budget, bonus_per_round: 300, max_grant: 100 }, [50, 50])
}

pub fn without_bonus(minimum_shares: [Size]) -> Scheduler {
  seeded(Settings { budget: 1000, bonus_per_round: 0, max_grant: 100 }, minimum_shares)
}

// A is alone. Input 1's branch has been reached 1,000 times, and input 1001's only once.
pub fn with_rare_input() -> Scheduler {
  var scheduler = without_bonus([50])
  for _ in 0..999 { _ = scheduler.report(a, [1], 100us) }
  expect scheduler.report(a, [2], 100us) is :kept(kept) and kept.input == InputId(1001)
  scheduler
}

pub fn grant(id: Int, target: TargetId, trials: Size, input: Int = 1) -> Grant {
  Grant { id: GrantId(id), target, input: InputId(input), trials }
}

pub fn round_one(available: Size, held: Size, spent: Size) -> Progress {
  Progress { round: 1, available, held, spent }
}
