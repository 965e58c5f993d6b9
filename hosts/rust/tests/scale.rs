//! Runs the library at sizes well beyond a usual audit's. Add `-- --nocapture` to see the times.
use harness::Random;
use std::collections::HashSet;
use std::time::{Duration, Instant};
use stet_fuzzsched::stet::Micros;
use stet_fuzzsched::{Next, Scheduler, Settings};

fn timed(what: &str, calls: u32, mut call: impl FnMut()) {
    let start = Instant::now();
    (0..calls).for_each(|_| call());
    println!("{what}: {:.1?} each", start.elapsed() / calls);
}

fn grant_and_settle(scheduler: &mut Scheduler) {
    let Next::Work(grant) = scheduler.next().unwrap() else { panic!("the budget is endless") };
    scheduler.settle(grant.id, grant.trials).unwrap();
}

/// A path of 1,000 branches: a common start, and then ten stretches of code out of 6,500.
fn path(random: &mut Random) -> Vec<u64> {
    let mut branches: Vec<u64> = (0..900).collect();
    for _ in 0..10 {
        let stretch = 900 + random.below(6_500) * 10;
        branches.extend(stretch..stretch + 10);
    }
    branches
}

#[test]
fn one_target_with_65_000_branches() {
    let mut scheduler = Scheduler::new(&Settings::with_defaults(i64::MAX, 10_000)).unwrap();
    let target = scheduler.add_target(100).unwrap();
    let mut random = Random(1);
    let paths: Vec<_> = (0..20_000).map(|_| path(&mut random)).collect();

    let mut unreported = paths.iter();
    timed("a report, while there's much to find", 20_000, || {
        let run_time = Micros(100 + random.below(900) as i64);
        scheduler.report(target, unreported.next().unwrap(), run_time).unwrap();
    });

    let mut report_again = |scheduler: &mut Scheduler| {
        let run_time = Micros(100 + random.below(900) as i64);
        scheduler.report(target, &paths[random.below(20_000) as usize], run_time).unwrap();
    };
    timed("a report, with nothing left to find", 50_000, || report_again(&mut scheduler));
    timed("a grant", 10_000, || grant_and_settle(&mut scheduler));
    timed("a grant and 100 reports", 500, || {
        grant_and_settle(&mut scheduler);
        (0..100).for_each(|_| report_again(&mut scheduler));
    });

    let favored = scheduler.favored(target).unwrap();
    let covered: HashSet<_> = favored.iter().flat_map(|each| &each.branches).collect();
    assert_eq!(covered, paths.iter().flatten().collect());
    println!("{} favored inputs reach {} branches", favored.len(), covered.len());
    assert!(favored.len() < 2_000);

    let mut resumed = stop_and_resume(&mut scheduler);
    assert_eq!(resumed.favored(target).unwrap(), favored);
    assert_eq!(resumed.save(1_000_000).unwrap(), scheduler.save(1_000_000).unwrap());
    for _ in 0..100 {
        assert_eq!(resumed.next().unwrap(), scheduler.next().unwrap());
    }
}

/// Checks that saving and resuming each take under a second.
fn stop_and_resume(scheduler: &mut Scheduler) -> Scheduler {
    let start = Instant::now();
    let save = scheduler.save(0).unwrap();
    let saving = start.elapsed();
    let resumed = Scheduler::resume(&save, None).unwrap();
    let resuming = start.elapsed() - saving;
    println!("a save of {} bytes: {saving:.1?}, and {resuming:.1?} to resume", save.len());
    assert!(saving.max(resuming) < Duration::from_secs(1));
    resumed
}

fn with_many_inputs_and_open_grants() -> Scheduler {
    let mut scheduler = Scheduler::new(&Settings::with_defaults(i64::MAX, 10_000)).unwrap();
    let target = scheduler.add_target(100).unwrap();
    for own in 1..=10_000 {
        scheduler.report(target, &[0, own], Micros(100)).unwrap();
        scheduler.next().unwrap();
    }
    scheduler
}

#[test]
fn many_inputs_and_open_grants_are_saved_and_resumed() {
    let mut scheduler = with_many_inputs_and_open_grants();
    let resumed = stop_and_resume(&mut scheduler);
    assert_eq!(resumed.open_grants().unwrap(), scheduler.open_grants().unwrap());
}

#[test]
fn a_large_engagement_is_cut_and_topped_up_and_loses_nothing() {
    let mut scheduler = with_many_inputs_and_open_grants();
    let (before, held) = (scheduler.save(0).unwrap(), scheduler.progress().unwrap().held);
    timed("a cut and a top-up", 100_000, || {
        scheduler.set_budget(held).unwrap();
        scheduler.set_budget(i64::MAX).unwrap();
    });
    assert_eq!(scheduler.save(0).unwrap(), before);
}

/// The median time of a grant, among seeds that share `shared` branches and have one of their own.
fn grant_time(run_times: &[i64], shared: u64, earlier_grants: u32) -> Duration {
    let mut scheduler = Scheduler::new(&Settings::with_defaults(i64::MAX, 10_000)).unwrap();
    let target = scheduler.add_target(100).unwrap();
    for (own, &run_time) in (shared..).zip(run_times) {
        let branches: Vec<u64> = (0..shared).chain([own]).collect();
        scheduler.report(target, &branches, Micros(run_time)).unwrap();
    }

    (0..earlier_grants).for_each(|_| grant_and_settle(&mut scheduler));
    let mut times = [Duration::ZERO; 101];
    for time in &mut times {
        let start = Instant::now();
        grant_and_settle(&mut scheduler);
        *time = start.elapsed();
    }
    times.sort();
    times[50]
}

#[test]
fn long_paths_do_not_slow_a_grant_down_however_the_costs_are_ordered() {
    let mut random = Random(1);
    let mut slow = Vec::new();
    for (order, run_times) in [
        ("equal", vec![100; 1_000]),
        ("rising", (100..1_100).collect()),
        ("falling", (100..1_100).rev().collect()),
        ("random", (0..1_000).map(|_| 100 + random.below(900) as i64).collect()),
    ] {
        for earlier_grants in [0, 1_500] {
            let [short, long] = [1, 1_000].map(|size| grant_time(&run_times, size, earlier_grants));
            if long > 10 * short {
                slow.push((order, earlier_grants, short, long));
            }
        }
    }
    assert_eq!(slow, []);
}

#[test]
fn a_thousand_targets() {
    let mut scheduler = Scheduler::new(&Settings::with_defaults(i64::MAX, 100_000)).unwrap();
    for _ in 0..1_000 {
        let target = scheduler.add_target(100).unwrap();
        scheduler.report(target, &[0], Micros(100)).unwrap();
    }

    timed("a grant among 1,000 targets", 110_000, || grant_and_settle(&mut scheduler));
    assert_eq!(scheduler.progress().unwrap().round, 100);
}
