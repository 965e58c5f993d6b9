// Shares one target's trials among its inputs, with the workers reporting what each trial reached.
import ../fuzzsched { Scheduler, Settings }
import ./helpers { a }

// Runs the engagement to its end, and returns the trials that each input ran, by its id. `reached`
// is given that id, and the trials that have been run on all inputs.
fn Scheduler.run_reporting(edit self, reached: fn(Int, Int) -> List<u64>) -> Map<Int, Int> {
  var run = Map<Int, Int>(), total = 0
  while @next() is :work(grant) {
    for _ in 0..grant.trials {
      total += 1
      expect @report(a, reached(Int(grant.input), total), 100us) == :redundant
    }

    run.get_or_insert(Int(grant.input), 0) += grant.trials
    @settle(grant.id, grant.trials)
  }

  run
}

fn with_reports(settings: Settings, minimum_share: Size, reports: [List<u64>]) -> Scheduler {
  var scheduler = Scheduler.new(settings)
  _ = scheduler.add_target(minimum_share)
  for branches in reports { _ = scheduler.report(a, branches, 100us) }
  scheduler
}

test "a branch that's never reached again doesn't starve the other input" {
  settings = Settings { budget: 100_000, bonus_per_round: 2000 }
  var scheduler = with_reports(settings, 1000, [[1, 9], [1, 2]])
  run = scheduler.run_reporting((input, _) => if input == 1 { [1] } else { [1, 2] })
  expect run[1] >= 10_000 and run[2] >= 10_000
}
