//! Checks what crosses between Rust and the library: answers, refusals and numbers out of range.
use stet_fuzzsched::stet::{Error, Micros};
use stet_fuzzsched::{BudgetError, ResumeError, SaveError};
use stet_fuzzsched::{Grant, Next, Refusal, Scheduler, Settings, SettleError, TargetId, Verdict};

fn seeded(settings: &Settings, minimum_share: i64) -> (Scheduler, TargetId) {
    let mut scheduler = Scheduler::new(settings).unwrap();
    let target = scheduler.add_target(minimum_share).unwrap();
    let verdict = scheduler.report(target, &[0, u64::MAX], Micros(0)).unwrap();
    assert!(matches!(verdict, Verdict::Kept(kept) if kept.new_branches == 2));
    (scheduler, target)
}

fn take_work(scheduler: &mut Scheduler) -> Grant {
    match scheduler.next().unwrap() {
        Next::Work(grant) => grant,
        other => panic!("expected work, but got {other:?}"),
    }
}

#[test]
fn unused_trials_are_granted_again() {
    let (mut scheduler, _) = seeded(&Settings::with_defaults(100, 0), 100);
    let first = take_work(&mut scheduler);
    assert_eq!(scheduler.next().unwrap(), Next::Wait);
    scheduler.settle(first.id, 60).unwrap();

    let second = take_work(&mut scheduler);
    assert_eq!((first.trials, second.trials), (100, 40));
    scheduler.settle(second.id, 40).unwrap();
    assert_eq!(scheduler.next().unwrap(), Next::Finished);
}

#[test]
fn a_refusal_arrives_as_its_own_type() {
    let (mut scheduler, _) = seeded(&Settings::with_defaults(100, 0), 10);
    let stranger = scheduler.report(TargetId(7), &[1], Micros(1)).unwrap_err();
    assert!(matches!(stranger, Error::Failed(Refusal::UnknownTarget(TargetId(7)))));
    assert_eq!(stranger.to_string(), "there's no target 7");

    let grant = take_work(&mut scheduler);
    let overrun = scheduler.settle(grant.id, 11).unwrap_err();
    assert!(matches!(overrun, Error::Failed(SettleError::Overrun(_))));
    assert_eq!(overrun.to_string(), "grant 1 was for only 10 trials");

    scheduler.settle(grant.id, 10).unwrap();
    let twice = scheduler.settle(grant.id, 0).unwrap_err();
    assert!(matches!(twice, Error::Failed(SettleError::NotOpen(_))));
    assert_eq!(twice.to_string(), "grant 1 isn't open");
}

#[test]
fn a_number_out_of_range_is_rejected_and_the_scheduler_carries_on() {
    let settings = Settings::with_defaults(100, 0);
    assert!(Scheduler::new(&Settings { budget: -1, ..settings }).is_err());
    assert!(Scheduler::new(&Settings { max_grant: 0, ..settings }).is_err());

    let (mut scheduler, target) = seeded(&settings, 10);
    let grant = take_work(&mut scheduler);
    assert!(scheduler.add_target(-1).is_err());
    assert!(matches!(scheduler.report(target, &[1], Micros(-1)), Err(Error::Call(_))));
    assert!(matches!(scheduler.settle(grant.id, -1), Err(Error::Call(_))));
    assert_eq!(scheduler.open_grants().unwrap(), [grant]);
    assert_eq!(scheduler.progress().unwrap().available, 90);
}

#[test]
fn the_largest_numbers_do_not_overflow() {
    let (most, longest) = (i64::MAX, Micros(1 << 60));
    let settings =
        Settings { budget: most, bonus_per_round: most, max_grant: most, grant_time: longest };
    let (mut scheduler, _) = seeded(&settings, most);
    let slow = scheduler.add_target(1).unwrap();
    scheduler.report(slow, &[1], longest).unwrap();

    for _ in 0..100 {
        let grant = take_work(&mut scheduler);
        scheduler.settle(grant.id, 0).unwrap();
    }
    scheduler.set_paused(slow, true).unwrap();
    while let Next::Work(grant) = scheduler.next().unwrap() {
        scheduler.settle(grant.id, grant.trials).unwrap();
    }
    assert_eq!(scheduler.progress().unwrap().spent, most);
}

#[test]
fn a_save_is_resumed_with_or_without_a_count() {
    let (mut lost, _) = seeded(&Settings::with_defaults(1_000, 0), 100);
    let open = take_work(&mut lost);
    let save = lost.save(30).unwrap();
    assert_eq!(take_work(&mut lost).trials, 30);
    assert_eq!(lost.next().unwrap(), Next::SaveFirst);

    for (trials_run, spent) in [(None, 30), (Some(12), 12)] {
        let mut resumed = Scheduler::resume(&save, trials_run).unwrap();
        assert_eq!(resumed.progress().unwrap().spent, spent);
        assert_eq!(resumed.open_grants().unwrap(), [open]);
        assert_eq!(resumed.next().unwrap(), Next::SaveFirst);
    }
}

#[test]
fn a_refused_save_or_resume_arrives_as_its_own_type() {
    let (mut scheduler, _) = seeded(&Settings::with_defaults(100, 0), 10);
    let negative = scheduler.save(-1).unwrap_err();
    assert!(matches!(negative, Error::Failed(SaveError::BadAllowance(-1))));
    assert_eq!(negative.to_string(), "an allowance is from 0 to a trillion, and not -1");

    let save = scheduler.save(500).unwrap();
    let too_many = Scheduler::resume(&save, Some(101)).unwrap_err();
    assert!(matches!(too_many, Error::Failed(ResumeError::BadCount { .. })));
    assert_eq!(too_many.to_string(), "the count has to be from 0 to 100, and not 101");

    for size in 0..save.len() {
        let short = Scheduler::resume(&save[..size], None).unwrap_err();
        assert!(matches!(short, Error::Failed(ResumeError::Damaged)));
    }
}

#[test]
fn a_refused_budget_arrives_as_its_own_type() {
    let (mut scheduler, _) = seeded(&Settings::with_defaults(100, 0), 10);
    take_work(&mut scheduler);
    let negative = scheduler.set_budget(-1).unwrap_err();
    assert!(matches!(negative, Error::Failed(BudgetError::Negative(-1))));
    assert_eq!(negative.to_string(), "a budget is at least 0, and not -1");

    let too_low = scheduler.set_budget(9).unwrap_err();
    assert!(matches!(too_low, Error::Failed(BudgetError::TooLow { budget: 9, lowest: 10 })));
    assert_eq!(too_low.to_string(), "the budget has to cover the 10 spent or held, and 9 doesn't");
    assert_eq!(scheduler.progress().unwrap().available, 90);
}
