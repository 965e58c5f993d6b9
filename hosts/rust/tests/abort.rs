//! Checks what a caller is left with when a call is aborted. No panic can be reached in a test, so
//! this one uses a memory limit, which ends a call in the same way.
use stet_fuzzsched::stet::{Error, ErrorKind, Limits, Micros};
use stet_fuzzsched::{Next, Scheduler, Settings};

#[test]
fn an_abort_closes_its_scheduler_and_the_harness_carries_on_with_a_new_one() {
    let (budget, saved) = (100, [[1, 2], [2, 3]]);
    let start = |budget| {
        let mut scheduler = Scheduler::new(&Settings::with_defaults(budget, 0)).unwrap();
        let target = scheduler.add_target(30).unwrap();
        for branches in &saved {
            scheduler.report(target, branches, Micros(1)).unwrap();
        }
        (scheduler, target)
    };

    let (mut lost, target) = start(budget);
    let (bystander, _) = start(budget);
    let Next::Work(open) = lost.next().unwrap() else { panic!("there should be work") };

    let many: Vec<u64> = (0..1_000_000).collect();
    let stopped = Limits::new().memory(16 << 20).run(|| lost.report(target, &many, Micros(1)));
    let Err(Error::Call(abort)) = stopped else { panic!("expected an abort, but got {stopped:?}") };
    assert_eq!((abort.kind, abort.handles_closed), (ErrorKind::TooLarge, true));

    // Nothing that's half changed can be read or handed out.
    assert_eq!(lost.next().unwrap_err().kind, ErrorKind::HandleClosed);
    assert_eq!(lost.progress().unwrap_err().kind, ErrorKind::HandleClosed);
    assert_eq!(lost.open_grants().unwrap_err().kind, ErrorKind::HandleClosed);
    let settled = lost.settle(open.id, 0);
    assert!(matches!(settled, Err(Error::Call(error)) if error.kind == ErrorKind::HandleClosed));
    assert_eq!(bystander.progress().unwrap().available, budget);

    // The open grant counts as spent, since its worker may still run it.
    let (mut rebuilt, target) = start(budget - open.trials);
    assert_eq!(rebuilt.target_progress(target).unwrap().branches_seen, 3);
    let mut granted = open.trials;
    while let Next::Work(grant) = rebuilt.next().unwrap() {
        rebuilt.settle(grant.id, grant.trials).unwrap();
        granted += grant.trials;
    }
    assert_eq!(granted, budget);
}

#[test]
fn the_latest_save_outlives_an_abort() {
    let mut scheduler = Scheduler::new(&Settings::with_defaults(100, 0)).unwrap();
    let target = scheduler.add_target(30).unwrap();
    let many: Vec<u64> = (0..1_000_000).collect();
    scheduler.report(target, &many[..10_000], Micros(1)).unwrap();
    scheduler.save(10).unwrap();

    // A save that's too large to hand over has still been made, so its allowance is in force.
    let stopped = Limits::new().memory(1 << 10).run(|| scheduler.save(50));
    assert!(matches!(stopped, Err(Error::Call(abort)) if abort.kind == ErrorKind::AnswerLost));
    assert!(matches!(scheduler.next().unwrap(), Next::Work(grant) if grant.trials == 30));
    let save = scheduler.save(10).unwrap();

    let stopped = Limits::new().memory(16 << 20).run(|| scheduler.report(target, &many, Micros(1)));
    assert!(matches!(stopped, Err(Error::Call(abort)) if abort.handles_closed));
    let resumed = Scheduler::resume(&save, None).unwrap();
    assert_eq!(resumed.target_progress(target).unwrap().branches_seen, 10_000);
    assert_eq!(resumed.progress().unwrap().available, 60);
}
