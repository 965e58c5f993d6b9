// Shares one target's trials among its inputs, with the workers reporting what each trial reached.
import ../budget { GrantId }
import ../fuzzsched { Scheduler, Settings }
import ./helpers { Tally, a, add_seeded, finish, grant, with_rare_input }

// Runs the engagement to its end, and reports every trial. `reached` is given the input's id, and
// the trials that have been run on all inputs.
fn Scheduler.finish_reporting(edit self, reached: fn(Int, Int) -> List<u64>) -> Tally {
  var total = 0
  finish(edit self, (edit scheduler, given) => {
    for _ in 0..given.trials {
      total += 1
      expect scheduler.report(a, reached(Int(given.input), total), 100us) == :redundant
    }

    given.trials
  })
}

test "a branch that's never reached again doesn't starve the other input" {
  settings = Settings { budget: 100_000, bonus_per_round: 2000 }
  var scheduler = Scheduler.new(settings)
  _ = add_seeded(edit scheduler, 1000, seeds: [[1, 9], [1, 2]])
  tally = scheduler.finish_reporting((input, _) => if input == 1 { [1] } else { [1, 2] })
  expect tally.trials(a, 1) >= 10_000 and tally.trials(a, 2) >= 10_000
}

type OneToThree = Int where 1 <= it <= 3
type Small = Int where 1 <= it <= 20

// The start-up branches are reached by the first seed, and by the first `start_up - 1` trials.
test "whichever branches stop being reached, each input gets a real part of the trials" (
  siblings: OneToThree,
  one_offs: OneToThree,
  start_up: Small,
  max_grant: Small,
  are_siblings_common: Bool,
) {
  own = List.filled_by(siblings, at => u64(2 + at))
  first = [u64(1)] + List.filled_by(one_offs, at => u64(100 + at))
  settings = Settings { budget: 2000, bonus_per_round: 50, max_grant }
  var scheduler = Scheduler.new(settings)
  _ = add_seeded(edit scheduler, 10, seeds: [first] + own.map(branch => [1, branch]))
  tally = scheduler.finish_reporting((input, trial) => {
    if trial < start_up { return first }
    if are_siblings_common { [u64(1)] + own } else { [1, u64(input)] }
  })

  inputs = siblings + 1
  for input in 1..=inputs { expect tally.trials(a, input) >= 2000 / inputs / 4 }
}

test "a branch that's ten times as rare earns ten times the time, as the trials are reported" {
  (period, max_grant) = each((10, 1000), (10, 10), (100, 1000))
  settings = Settings { budget: 110_000, bonus_per_round: 2000, max_grant }
  var scheduler = Scheduler.new(settings)
  _ = add_seeded(edit scheduler, 1000, seeds: [[0, 1], [0, 2]])
  tally = scheduler.finish_reporting((_, trial) => {
    if trial % (10 * period) == 1 { [0, 2] } else if trial % period == 0 { [0, 1] } else { [0] }
  })

  expect 9 * tally.trials(a, 1) <= tally.trials(a, 2) <= 11 * tally.trials(a, 1)
}

test "reports from outside an input's grants don't make its branch less rare" {
  reports = List.filled(10, List.filled(1, u64(1))) + [[2]]
  var scheduler = Scheduler.new(Settings { budget: 110_000, bonus_per_round: 2000 })
  _ = add_seeded(edit scheduler, 1000, seeds: reports)
  between_grants = each(0, 50)
  var rarer = 0
  while scheduler.next() is :work(given) {
    if Int(given.input) == 11 { rarer += given.trials }
    scheduler.settle(given.id, given.trials)
    for _ in 0..between_grants { _ = scheduler.report(a, [], 100us) }
  }

  expect rarer == 100_000
}

test "one hit restores the rarity of a branch that kept being missed" {
  var scheduler = with_rare_input()
  for id in 1..=2 {
    expect scheduler.next() == :work(grant(id, a, 50, input: 1001))
    for _ in 0..50 { _ = scheduler.report(a, [], 100us) }
    scheduler.settle(GrantId(id), 50)
  }

  is_hit = each(false, true)
  if is_hit { expect scheduler.report(a, [2], 100us) == :redundant }
  expect scheduler.next() == :work(grant(3, a, 50, input: if is_hit { 1001 } else { 1 }))
}
