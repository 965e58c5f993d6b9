// What the tests of a whole scheduler share: setting one up, running its grants as one worker
// would, and short ways to write what's expected.
import ../budget { Grant, GrantId }
import ../cover { Branch, InputId, RunTime }
import ../fuzzsched { Progress, Refusal, Scheduler, Settings }
import ../target { TargetId }
import ../usage { Trials }

pub const a = TargetId(0)
pub const b = TargetId(1)

// With so few values, generated steps often meet the same targets, branches and ties.
pub type Few = Int where 0 <= it <= 7

// Adds a target, and reports each of its seeds, which are given by the branches that they reached.
pub fn add_seeded(
  edit scheduler: Scheduler,
  minimum_share: Trials,
  run_time: RunTime = 100us,
  seeds: [List<Branch>] = [[1]],
) -> TargetId {
  target = scheduler.add_target(minimum_share)
  for branches in seeds { _ = scheduler.report(target, branches, run_time) }
  target
}

pub fn seeded(settings: Settings, minimum_shares: [Size]) -> Scheduler {
  var scheduler = Scheduler.new(settings)
  for share in minimum_shares { _ = add_seeded(edit scheduler, share) }
  scheduler
}

pub fn two_targets(budget: Size = 1000) -> Scheduler {
  seeded(Settings { budget, bonus_per_round: 300, max_grant: 100 }, [50, 50])
}

pub fn without_bonus(minimum_shares: [Size]) -> Scheduler {
  seeded(Settings { budget: 1000, bonus_per_round: 0, max_grant: 100 }, minimum_shares)
}

// A is alone. Input 1's branch has been reached 1,000 times, and input 1001's only once.
pub fn with_rare_input() -> Scheduler {
  var scheduler = without_bonus([50])
  for _ in 0..999 { _ = scheduler.report(a, [1], 100us) }
  expect scheduler.report(a, [2], 100us) is :kept(kept) and kept.input == InputId(1001)
  scheduler
}

pub fn take_work(edit scheduler: Scheduler) -> Grant {
  :work(given) = scheduler.next() else panic("there should be work")
  given
}

// What one worker has done.
pub data Tally {
  grants: List<Grant> = [],

  // The trials that were run, by target and input.
  run: Map<(Int, Int), Int> = Map(),

  // How many grants in a row have just come back unused, and the most that ever did.
  wait: Int = 0,
  longest_wait: Int = 0,
}

pub fn Tally.trials(self, target: TargetId, input: Int) -> Int {
  @run.get((Int(target), input)) else 0
}

// Takes a grant and settles it, or returns false if there's no work. `worker` makes any reports,
// and returns the trials that it ran.
pub fn Tally.take_turn(
  edit self,
  edit scheduler: Scheduler,
  worker: fn(edit Scheduler, Grant) -> Trials fails Refusal,
) -> Bool {
  :work(given) = scheduler.next() else return false
  used = worker(edit scheduler, given)
  scheduler.settle(given.id, used)

  @grants.push(given)
  @run.get_or_insert((Int(given.target), Int(given.input)), 0) += used
  @wait = if used == 0 { @wait + 1 } else { 0 }
  @longest_wait = max(@longest_wait, @wait)
  true
}

// Takes turns until there's no work, or it has had `most` grants.
pub fn run(
  edit scheduler: Scheduler,
  most: Int,
  worker: fn(edit Scheduler, Grant) -> Trials fails Refusal = in_full,
) -> Tally {
  var tally = Tally {}
  while tally.grants.size < most and tally.take_turn(edit scheduler, worker) {}
  tally
}

// Runs an engagement to its end. The limit makes one that never ends fail, and not hang.
pub fn finish(
  edit scheduler: Scheduler,
  worker: fn(edit Scheduler, Grant) -> Trials fails Refusal = in_full,
) -> Tally {
  tally = run(edit scheduler, 100_000, worker)
  expect scheduler.next() == :finished
  tally
}

// The worker that runs every trial, and reports none.
pub fn in_full(edit _scheduler: Scheduler, given: Grant) -> Trials { given.trials }

pub fn grant(id: Int, target: TargetId, trials: Size, input: Int = 1) -> Grant {
  Grant { id: GrantId(id), target, input: InputId(input), trials }
}

pub fn round_one(available: Size, held: Size, spent: Size) -> Progress {
  Progress { round: 1, available, held, spent }
}
