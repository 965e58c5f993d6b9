// What the tests of a whole scheduler share: setting one up, running its grants as one worker
// would, and short ways to write what's expected.
import ../budget { Grant, GrantId }
import ../cover { Branch, InputId, RunTime }
import ../fuzzsched { Progress, Scheduler, Settings }
import ../target { TargetId }
import ../usage { Trials }

pub const a = TargetId(0)
pub const b = TargetId(1)

// With so few values, generated steps often meet the same targets, branches and ties.
pub type Few = Int where 0 <= it <= 7

// Adds a target, and reports each of its seeds, which are given by the branches that they reached.
pub fn add_seeded(
  edit scheduler: Scheduler,
  minimum_share: Trials,
  run_time: RunTime = 100us,
  seeds: [List<Branch>] = [[1]],
) -> TargetId {
  target = scheduler.add_target(minimum_share)
  for branches in seeds { _ = scheduler.report(target, branches, run_time) }
  target
}

pub fn seeded(settings: Settings, minimum_shares: [Size]) -> Scheduler {
  var scheduler = Scheduler.new(settings)
  for share in minimum_shares { _ = add_seeded(edit scheduler, share) }
  scheduler
}

pub fn two_targets(budget: Size = 1000) -> Scheduler {
  seeded(Settings { budget, bonus_per_round: 300, max_grant: 100 }, [50, 50])
}

pub fn without_bonus(minimum_shares: [Size]) -> Scheduler {
  seeded(Settings { budget: 1000, bonus_per_round: 0, max_grant: 100 }, minimum_shares)
}

// A is alone. Input 1's branch has been reached 1,000 times, and input 1001's only once.
pub fn with_rare_input() -> Scheduler {
  var scheduler = without_bonus([50])
  for _ in 0..999 { _ = scheduler.report(a, [1], 100us) }
  expect scheduler.report(a, [2], 100us) is :kept(kept) and kept.input == InputId(1001)
  scheduler
}

pub fn take_work(edit scheduler: Scheduler) -> Grant {
  :work(given) = scheduler.next() else panic("there should be work")
  given
}

pub fn grant(id: Int, target: TargetId, trials: Size, input: Int = 1) -> Grant {
  Grant { id: GrantId(id), target, input: InputId(input), trials }
}

pub fn round_one(available: Size, held: Size, spent: Size) -> Progress {
  Progress { round: 1, available, held, spent }
}
