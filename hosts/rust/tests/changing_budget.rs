//! Changes the budget while several threads take and settle grants.
use harness::Random;
use std::sync::atomic::{AtomicI64, Ordering::SeqCst};
use std::sync::Mutex;
use std::thread;
use stet_fuzzsched::stet::{Error, Micros};
use stet_fuzzsched::{BudgetError, Next, Scheduler, Settings};

/// Hands some trials back, and adds the rest to `run`, so the count isn't the library's word.
fn work_once(shared: &Mutex<Scheduler>, run: &AtomicI64, random: &mut Random) -> Next {
    let next = shared.lock().unwrap().next().unwrap();
    thread::yield_now();
    if let Next::Work(grant) = &next {
        let used = random.below(grant.trials as u64 + 1) as i64;
        run.fetch_add(used, SeqCst);
        shared.lock().unwrap().settle(grant.id, used).unwrap();
    }
    next
}

#[test]
fn eight_workers_never_run_more_than_a_budget_that_keeps_changing() {
    let mut budget = 1_000;
    let mut scheduler = Scheduler::new(&Settings::with_defaults(budget, 70)).unwrap();
    let target = scheduler.add_target(20).unwrap();
    scheduler.report(target, &[1], Micros(100)).unwrap();
    let (shared, run) = (&Mutex::new(scheduler), &AtomicI64::new(0));

    let mut random = Random(0);
    thread::scope(|scope| {
        let work =
            move |mut random| (0..2_000).for_each(|_| _ = work_once(shared, run, &mut random));
        let workers: Vec<_> = (1..=8).map(|seed| scope.spawn(move || work(Random(seed)))).collect();
        while !workers.iter().all(|worker| worker.is_finished()) {
            thread::yield_now();
            let mut scheduler = shared.lock().unwrap();
            let wanted = run.load(SeqCst) + random.below(300) as i64;
            assert!(run.load(SeqCst) <= budget);
            match scheduler.set_budget(wanted) {
                Ok(()) => budget = wanted,
                Err(Error::Failed(BudgetError::TooLow { lowest, .. })) => assert!(wanted < lowest),
                Err(other) => panic!("{other}"),
            }
            let now = scheduler.progress().unwrap();
            assert_eq!(now.available + now.held + now.spent, budget);
        }
    });

    while work_once(shared, run, &mut random) != Next::Finished {}
    assert_eq!(run.load(SeqCst), budget);
}
