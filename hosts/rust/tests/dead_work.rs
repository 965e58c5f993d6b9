//! Runs large engagements in which only the first target's seed can run.
use std::sync::Mutex;
use std::thread;
use stet_fuzzsched::stet::Micros;
use stet_fuzzsched::{Grant, InputId, Next, Scheduler, Settings, TargetId};

/// Everything else is far rarer than the seed, and so slow that its grants are of one trial.
fn among_dead_work(settings: &Settings, minimum_share: i64, dead_inputs: u64) -> Scheduler {
    let mut scheduler = Scheduler::new(settings).unwrap();
    let [alive, dead] = [minimum_share, 10].map(|share| scheduler.add_target(share).unwrap());
    for _ in 0..1_000_000 {
        scheduler.report(alive, &[0], Micros(100)).unwrap();
    }
    for own in 1..=dead_inputs {
        for target in [alive, dead] {
            scheduler.report(target, &[own], Micros(1_000_000)).unwrap();
        }
    }
    scheduler
}

fn trials_run(grant: &Grant) -> i64 {
    let is_seed = (grant.target, grant.input) == (TargetId(0), InputId(1));
    grant.trials * i64::from(is_seed)
}

#[test]
fn one_worker_soon_gets_back_to_the_seed_however_large_the_budget() {
    for (budget, dead_inputs) in [(10_000_500, 1), (5_500, 1_000)] {
        let settings = Settings::with_defaults(budget, 100);
        let mut scheduler = among_dead_work(&settings, 1_000, dead_inputs);
        let mut in_a_row = 0;
        while let Next::Work(grant) = scheduler.next().unwrap() {
            in_a_row = if trials_run(&grant) == 0 { in_a_row + 1 } else { 0 };
            assert!(in_a_row <= (dead_inputs + 1) * 12, "the shares, and a grant for each target");
            scheduler.settle(grant.id, trials_run(&grant)).unwrap();
        }
        assert_eq!(scheduler.progress().unwrap().spent, budget);
    }
}

#[test]
fn eight_workers_finish_though_the_seed_has_no_share_and_there_is_no_bonus() {
    let shared = Mutex::new(among_dead_work(&Settings::with_defaults(20_000, 0), 0, 3));
    let work = || {
        for _ in 0..1_000_000 {
            let Next::Work(grant) = shared.lock().unwrap().next().unwrap() else { return };
            thread::yield_now();
            shared.lock().unwrap().settle(grant.id, trials_run(&grant)).unwrap();
        }
    };
    thread::scope(|scope| (0..8).for_each(|_| _ = scope.spawn(work)));
    assert_eq!(shared.lock().unwrap().next().unwrap(), Next::Finished);
}
