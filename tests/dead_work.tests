// Runs engagements in which some work can't run, so that each of its grants is settled with 0.
import ../budget { Grant, GrantId }
import ../cover { InputId }
import ../fuzzsched { Scheduler, Settings }
import ../target { TargetId }
import ../usage { Trials }
import ./helpers { Tally, a, add_seeded, b, finish, grant, run, seeded, take_work, with_rare_input }

// Runs a grant in full, and reports each trial as reaching the seed's branches.
fn repeat_seed(edit scheduler: Scheduler, given: Grant) -> Trials {
  for _ in 0..given.trials { _ = scheduler.report(given.target, [1, 2], 100us) }
  given.trials
}

// Runs the engagement to its end, in full, except that one target's grants come back unused.
fn Scheduler.finish_without(edit self, dead: TargetId) -> Tally {
  finish(edit self, (edit _, given) => if given.target == dead { 0 } else { given.trials })
}

test "a target whose grants always come back unused doesn't hold up the others" {
  var scheduler = seeded(Settings { budget: 1000, bonus_per_round: 0, max_grant: 10 }, [5, 5])
  for _ in 0..3 {
    broken = take_work(edit scheduler)
    expect broken.target == a
    scheduler.settle(broken.id, 0)
    expect run(edit scheduler, 1).grants is [given] and given.target == b and given.trials == 5
  }
}

test "a target whose grants always come back unused doesn't keep the bonus or the last trials" {
  var scheduler = seeded(Settings { budget: 57, bonus_per_round: 20, max_grant: 10 }, [5, 5])
  expect scheduler.finish_without(a).grants.size <= 100
}

test "an input that kills each worker that's given it doesn't keep the others from their turn" {
  var scheduler = Scheduler.new(Settings { budget: 100, bonus_per_round: 0, max_grant: 10 })
  _ = add_seeded(edit scheduler, 10, seeds: [[1], [2]])
  deadly = take_work(edit scheduler)
  scheduler.settle(deadly.id, 0)
  expect take_work(edit scheduler).input != deadly.input
}

type UpToThree = Int where 0 <= it <= 3

// For each of a target's inputs, `runs` has the most trials that a worker ever gets through.
data Sketch { minimum_share: UpToThree, runs: [UpToThree; 2] }

test "an engagement finishes if any input can run" (
  budget: u8,
  bonus: UpToThree,
  sketches: [Sketch; 3],
) {
  var scheduler = Scheduler.new(Settings { budget, bonus_per_round: bonus, max_grant: 3 })
  for sketch in sketches {
    _ = add_seeded(edit scheduler, sketch.minimum_share, seeds: [[1], [2]])
  }

  _ = run(edit scheduler, 5000, (edit _, given) => {
    min(given.trials, sketches[Int(given.target)].runs[Int(given.input) - 1])
  })

  can_run = sketches.any(sketch => sketch.runs.any(most => most > 0))
  expect scheduler.progress().spent == if can_run { budget } else { 0 }
}

test "unused grants that add up to more than the largest Int leave the budget whole" {
  most = Int.max_value()
  settings = Settings {
    budget: most,
    bonus_per_round: 0,
    max_grant: most,
    grant_time: (1 << 60) * 1us,
  }

  var scheduler = Scheduler.new(settings)
  vault = add_seeded(edit scheduler, 0, 1us)
  for _ in 0..10 { scheduler.settle(take_work(edit scheduler).id, 0) }
  expect scheduler.target_progress(vault).trials_since_discovery == most
  expect scheduler.progress().available == most
}

test "an input that can't run doesn't shut out a seed that has had many trials" {
  var scheduler = Scheduler.new(Settings { budget: 1_000_000, bonus_per_round: 2000 })
  for _ in 0..each(1, 2) { _ = add_seeded(edit scheduler, 1000, seeds: [[1, 2]]) }
  var before = Tally {}
  while before.trials(a, 1) < 100_000 and before.take_turn(edit scheduler, repeat_seed) {}

  :kept(dead) = scheduler.report(a, [1, 3], 100us) else panic("it reached a new branch")
  after = finish(edit scheduler, (edit running, given) => {
    if given.target == a and given.input == dead.input {
      0
    } else {
      repeat_seed(edit running, given)
    }
  })

  expect after.longest_wait <= 10 and after.trials(a, 1) >= 100_000
}

test "an input whose first grants come back unused goes on to get its part" {
  var scheduler = Scheduler.new(Settings { budget: 100_000, bonus_per_round: 2000 })
  _ = add_seeded(edit scheduler, 1000, seeds: [[1], [2]])
  var failures = 0
  tally = finish(edit scheduler, (edit _, given) => {
    is_dead = Int(given.input) == 2 and failures < 3
    failures += Int(is_dead)
    if is_dead { 0 } else { given.trials }
  })

  expect failures == 3 and tally.trials(a, 1) >= 40_000 and tally.trials(a, 2) >= 40_000
}

test "a target that can't run doesn't hold up the last trials" {
  var scheduler = seeded(Settings { budget: 100_500, bonus_per_round: 100 }, [1000])
  _ = add_seeded(edit scheduler, 10, 1s)
  tally = scheduler.finish_without(b)
  expect tally.longest_wait <= 200 and tally.trials(a, 1) == 100_500
}

test "with no bonus, a target that can't run doesn't shut out one that has no minimum share" {
  var scheduler = seeded(Settings { budget: 1000, bonus_per_round: 0 }, [0, 50])
  tally = scheduler.finish_without(b)
  expect tally.longest_wait <= 200 and tally.trials(a, 1) == 1000
}

type UpToTwo = Int where 0 <= it <= 2
type Micros = Int where 1 <= it <= 50

// An input whose grants come back unused this many times, or always if that's none.
data Flaky { failures: UpToTwo?, micros: Micros }

// Runs some grants in full, and leaves 100 trials to go.
fn Scheduler.warm_up(edit self, grants: Int) {
  _ = run(edit self, grants)
  @set_budget(@progress().spent + 100)
}

// Returns the most grants in a row that came back unused. `failures` has those that are still to
// come, by target and input. It's stopped and resumed before each grant, if `restarts` is true.
fn Scheduler.longest_wait(edit self, take failures: Map<(Int, Int), Int>, restarts: Bool) -> Int {
  var tally = Tally {}
  while tally.longest_wait < 1000 {
    if restarts {
      self = Scheduler.resume(@save(0), none)
      _ = @save(100)
    }

    had_work = tally.take_turn(edit self, (edit _, given) => {
      edit left = failures.get_or_insert((Int(given.target), Int(given.input)), 0)
      left -= 1
      if left >= 0 { 0 } else { given.trials }
    })

    if not had_work { break }
  }

  expect tally.longest_wait == 1000 or @next() == :finished
  tally.longest_wait
}

fn Scheduler.add_flaky(
  edit self,
  target: TargetId,
  inputs: [Flaky],
  edit failures: Map<(Int, Int), Int>,
) {
  for at, input in inputs {
    :kept(kept) = @report(target, [u64(1 + at)], input.micros * 1us) else panic("it's a new branch")
    failures[(Int(target), Int(kept.input))] = input.failures else Int.max_value()
  }
}

fn small_engagement(bonus_per_round: Size) -> Scheduler {
  Scheduler.new(Settings { budget: 1 << 40, bonus_per_round, max_grant: 5, grant_time: 50us })
}

test "whatever came before, an input that can run is soon tried" (
  reports: u8,
  grants: u8,
  seed_failures: UpToTwo,
  inputs: [Flaky; 3],
  restarts: Bool,
) {
  var scheduler = small_engagement(20), failures = Map.of_pairs([((0, 1), Int(seed_failures))])

  // The seed has more trials and reports behind it than any input that follows.
  target = add_seeded(edit scheduler, 10, 1us, seeds: List.filled(1 + Int(reports), [0]))
  scheduler.warm_up(grants)
  scheduler.add_flaky(target, inputs, edit failures)

  // Each of the four inputs is tried once, for each time that the seed is.
  expect scheduler.longest_wait(failures, restarts) < 4 * (seed_failures + 1)
}

data FlakyTarget { minimum_share: UpToTwo, inputs: [Flaky; 2] }

test "whatever came before, a target that can run is soon tried" (
  grants: u8,
  bonus: UpToTwo,
  share: UpToTwo,
  seed_failures: UpToTwo,
  others: [FlakyTarget; 2],
  restarts: Bool,
) {
  var scheduler = small_engagement(20 * bonus)
  var failures = Map.of_pairs([((0, 1), Int(seed_failures))])
  _ = add_seeded(edit scheduler, share, 1us, seeds: [[0]])
  scheduler.warm_up(grants)
  for other in others {
    scheduler.add_flaky(scheduler.add_target(other.minimum_share), other.inputs, edit failures)
  }

  // Each time that it's tried, it may first wait for the shares, and then for each target once.
  shares = share + others.sum(other => other.minimum_share)
  expect scheduler.longest_wait(failures, restarts) <= (shares + 3) * (seed_failures + 1)
}

test "a target that can't run doesn't use up the bonus that another would have had" {
  var scheduler = seeded(Settings { budget: 1 << 40, bonus_per_round: 10, max_grant: 5 }, [10, 0])
  scheduler.warm_up(1000)
  dead = add_seeded(edit scheduler, each(0, 5))
  tally = scheduler.finish_without(dead)
  expect tally.longest_wait <= 2 and tally.trials(b, 1) >= 50
}

test "if nothing can run, the rounds go on, and everything is tried again" {
  var scheduler = seeded(Settings { budget: 1000, bonus_per_round: each(0, 20) }, [5, 0])
  _ = scheduler.report(a, [2], 1s)
  for _ in 0..3 {
    round = scheduler.progress().round
    tally = run(edit scheduler, 20, (edit _, _) => 0)
    expect tally.grants.size == 20
    expect tally.run.size == 3 and scheduler.progress().round > round
  }
}

test "a faster copy of a benched input isn't benched" {
  var scheduler = with_rare_input()
  expect scheduler.next() == :work(grant(1, a, 50, input: 1001))
  scheduler.settle(GrantId(1), 0)

  has_faster_copy = each(false, true)
  if has_faster_copy {
    expect scheduler.report(a, [2], 99us) is :kept(kept) and kept.input == InputId(1002)
  }

  expect scheduler.next() == :work(grant(2, a, 50, input: if has_faster_copy { 1002 } else { 1 }))
}

test "a target that can't run is still granted the whole of a large minimum share" {
  var scheduler = seeded(Settings { budget: 2000, bonus_per_round: 0, max_grant: 100 }, [100])
  _ = add_seeded(edit scheduler, 1000, 1s)
  expect scheduler.next() == :work(grant(1, a, 100))
  scheduler.settle(GrantId(1), 100)
  for id in 2..=1001 {
    expect scheduler.next() == :work(grant(id, b, 1))
    scheduler.settle(GrantId(id), 0)
  }

  expect scheduler.next() == :work(grant(1002, a, 100)) and scheduler.progress().round == 2
}
