// Runs engagements in which some work can't run, so that each of its grants is settled with 0.
import ../budget { Grant, GrantId }
import ../cover { InputId }
import ../fuzzsched { Scheduler, Settings }
import ../target { TargetId }
import ./helpers { a, add_seeded, b, grant, seeded, with_rare_input }

// What one worker did. `run` has the trials that were run, by target and input.
data Tally { run: Map<(Int, Int), Int> = Map(), in_a_row: Int = 0 }

fn Tally.trials(self, target: TargetId, input: Int) -> Int { @run.get((Int(target), input)) else 0 }

// Settles one grant, and reports each trial that's run as reaching some branches, if any are given.
fn Tally.work(edit self, edit scheduler: Scheduler, given: Grant, is_dead: Bool, reached: [u64]) {
  used = if is_dead { 0 } else { given.trials }
  if not reached.is_empty() {
    for _ in 0..used { _ = scheduler.report(given.target, reached, 100us) }
  }

  scheduler.settle(given.id, used)
  @run.get_or_insert((Int(given.target), Int(given.input)), 0) += used
  @in_a_row = if is_dead { @in_a_row + 1 } else { 0 }
}

// Runs the engagement to its end, with no more than `limit` dead grants in a row.
fn Scheduler.finish(edit self, limit: Int, reached: [u64], is_dead: fn(Grant) -> Bool) -> Tally {
  var tally = Tally {}
  while @next() is :work(given) {
    tally.work(edit self, given, is_dead(given), reached)
    expect tally.in_a_row <= limit
  }

  expect @next() == :finished
  tally
}

test "an input that can't run doesn't shut out a seed that has had many trials" {
  var scheduler = Scheduler.new(Settings { budget: 1_000_000, bonus_per_round: 2000 })
  for _ in 0..each(1, 2) { _ = add_seeded(edit scheduler, 1000, seeds: [[1, 2]]) }

  var before = Tally {}
  while before.trials(a, 1) < 100_000 and scheduler.next() is :work(given) {
    before.work(edit scheduler, given, is_dead: false, reached: [1, 2])
  }

  :kept(dead) = scheduler.report(a, [1, 3], 100us) else panic("it reached a new branch")
  after = scheduler.finish(10, [1, 2], given => given.target == a and given.input == dead.input)
  expect after.trials(a, 1) >= 100_000
}

test "an input whose first grants come back unused goes on to get its part" {
  var scheduler = Scheduler.new(Settings { budget: 100_000, bonus_per_round: 2000 })
  _ = add_seeded(edit scheduler, 1000, seeds: [[1], [2]])
  var tally = Tally {}, failures = 0
  while scheduler.next() is :work(given) {
    is_dead = Int(given.input) == 2 and failures < 3
    failures += Int(is_dead)
    tally.work(edit scheduler, given, is_dead, reached: [])
  }

  expect failures == 3 and tally.trials(a, 1) >= 40_000 and tally.trials(a, 2) >= 40_000
}

test "a target that can't run doesn't hold up the last trials" {
  var scheduler = seeded(Settings { budget: 100_500, bonus_per_round: 100 }, [1000])
  _ = add_seeded(edit scheduler, 10, 1s)
  expect scheduler.finish(200, [], given => given.target == b).trials(a, 1) == 100_500
}

test "with no bonus, a target that can't run doesn't shut out one that has no minimum share" {
  var scheduler = seeded(Settings { budget: 1000, bonus_per_round: 0 }, [0, 50])
  expect scheduler.finish(200, [], given => given.target == b).trials(a, 1) == 1000
}

type UpToTwo = Int where 0 <= it <= 2
type Micros = Int where 1 <= it <= 50

// An input whose grants come back unused this many times, or always if that's none.
data Flaky { failures: UpToTwo?, micros: Micros }

// Runs some grants in full, and leaves 100 trials to go.
fn Scheduler.warm_up(edit self, grants: Int) {
  for _ in 0..grants {
    if @next() is :work(given) { @settle(given.id, given.trials) }
  }

  @set_budget(@progress().spent + 100)
}

// Returns the most grants in a row that came back unused. `failures` has those that are still to
// come, by target and input. It's stopped and resumed before each grant, if `restarts` is true.
fn Scheduler.longest_wait(edit self, take failures: Map<(Int, Int), Int>, restarts: Bool) -> Int {
  var tally = Tally {}, longest = 0
  while longest < 1000 {
    if restarts {
      self = Scheduler.resume(@save(0), none)
      _ = @save(100)
    }

    :work(given) = @next() else break
    edit left = failures.get_or_insert((Int(given.target), Int(given.input)), 0)
    tally.work(edit self, given, is_dead: left > 0, reached: [])
    left -= 1
    longest = max(longest, tally.in_a_row)
  }

  expect longest == 1000 or @next() == :finished
  longest
}

fn Scheduler.add_flaky(
  edit self,
  target: TargetId,
  inputs: [Flaky],
  edit failures: Map<(Int, Int), Int>,
) {
  for at, input in inputs {
    :kept(kept) = @report(target, [u64(1 + at)], input.micros * 1us) else panic("it's a new branch")
    failures[(Int(target), Int(kept.input))] = input.failures else Int.max_value()
  }
}

fn small_engagement(bonus_per_round: Size) -> Scheduler {
  Scheduler.new(Settings { budget: 1 << 40, bonus_per_round, max_grant: 5, grant_time: 50us })
}

test "whatever came before, an input that can run is soon tried" (
  reports: u8,
  grants: u8,
  seed_failures: UpToTwo,
  inputs: [Flaky; 3],
  restarts: Bool,
) {
  var scheduler = small_engagement(20), failures = Map.of_pairs([((0, 1), Int(seed_failures))])

  // The seed has more trials and reports behind it than any input that follows.
  target = add_seeded(edit scheduler, 10, 1us, seeds: List.filled(1 + Int(reports), [0]))
  scheduler.warm_up(grants)
  scheduler.add_flaky(target, inputs, edit failures)

  // Each of the four inputs is tried once, for each time that the seed is.
  expect scheduler.longest_wait(failures, restarts) < 4 * (seed_failures + 1)
}

data FlakyTarget { minimum_share: UpToTwo, inputs: [Flaky; 2] }

test "whatever came before, a target that can run is soon tried" (
  grants: u8,
  bonus: UpToTwo,
  share: UpToTwo,
  seed_failures: UpToTwo,
  others: [FlakyTarget; 2],
  restarts: Bool,
) {
  var scheduler = small_engagement(20 * bonus)
  var failures = Map.of_pairs([((0, 1), Int(seed_failures))])
  _ = add_seeded(edit scheduler, share, 1us, seeds: [[0]])
  scheduler.warm_up(grants)
  for other in others {
    scheduler.add_flaky(scheduler.add_target(other.minimum_share), other.inputs, edit failures)
  }

  // Each time that it's tried, it may first wait for the shares, and then for each target once.
  shares = share + others.sum(other => other.minimum_share)
  expect scheduler.longest_wait(failures, restarts) <= (shares + 3) * (seed_failures + 1)
}

test "a target that can't run doesn't use up the bonus that another would have had" {
  var scheduler = seeded(Settings { budget: 1 << 40, bonus_per_round: 10, max_grant: 5 }, [10, 0])
  scheduler.warm_up(1000)
  dead = add_seeded(edit scheduler, each(0, 5))
  expect scheduler.finish(2, [], given => given.target == dead).trials(b, 1) >= 50
}

test "if nothing can run, the rounds go on, and everything is tried again" {
  var scheduler = seeded(Settings { budget: 1000, bonus_per_round: each(0, 20) }, [5, 0])
  _ = scheduler.report(a, [2], 1s)
  for _ in 0..3 {
    var tally = Tally {}
    round = scheduler.progress().round
    for _ in 0..20 {
      :work(given) = scheduler.next() else panic("there should be work")
      tally.work(edit scheduler, given, is_dead: true, reached: [])
    }

    expect tally.run.size == 3 and scheduler.progress().round > round
  }
}

test "a faster copy of a benched input isn't benched" {
  var scheduler = with_rare_input()
  expect scheduler.next() == :work(grant(1, a, 50, input: 1001))
  scheduler.settle(GrantId(1), 0)

  has_faster_copy = each(false, true)
  if has_faster_copy {
    expect scheduler.report(a, [2], 99us) is :kept(kept) and kept.input == InputId(1002)
  }

  expect scheduler.next() == :work(grant(2, a, 50, input: if has_faster_copy { 1002 } else { 1 }))
}

test "a target that can't run is still granted the whole of a large minimum share" {
  var scheduler = seeded(Settings { budget: 2000, bonus_per_round: 0, max_grant: 100 }, [100])
  _ = add_seeded(edit scheduler, 1000, 1s)
  expect scheduler.next() == :work(grant(1, a, 100))
  scheduler.settle(GrantId(1), 100)
  for id in 2..=1001 {
    expect scheduler.next() == :work(grant(id, b, 1))
    scheduler.settle(GrantId(id), 0)
  }

  expect scheduler.next() == :work(grant(1002, a, 100)) and scheduler.progress().round == 2
}
