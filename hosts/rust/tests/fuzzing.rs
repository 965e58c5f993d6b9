//! Runs whole engagements, with several threads sharing one scheduler.
use harness::contracts::{Contract, BACK_DOOR, REGISTRY, VAULT};
use harness::{execute, Engagement};
use std::collections::BTreeSet;
use std::sync::atomic::{AtomicBool, Ordering::SeqCst};
use std::sync::Mutex;
use stet_fuzzsched::Settings;

#[test]
fn eight_workers_run_exactly_the_budget_and_lose_no_branch() {
    // The contract keeps its own record of every run, so nothing here takes the library's word.
    static RUNS: Mutex<Vec<Vec<u64>>> = Mutex::new(Vec::new());
    let recorded = Contract {
        name: "recorded",
        call: |input, branches| {
            branches.extend((0..4).map(|at| at as u64 * 256 + u64::from(input[at])));
            RUNS.lock().unwrap().push(branches.clone());
            false
        },
    };

    let budget = 50_003;
    let mut engagement = Engagement::new(&Settings::with_defaults(budget, 700)).unwrap();
    let id = engagement.add(recorded, 50, &[0; 4]).unwrap();
    let engagement = engagement.fuzz(8).unwrap();

    let runs = std::mem::take(&mut *RUNS.lock().unwrap());
    assert_eq!(runs.len() as i64, budget + 1, "the budget, and one run of the seed");
    let progress = engagement.scheduler.progress().unwrap();
    assert_eq!((progress.spent, progress.held, progress.available), (budget, 0, 0));

    let saved = &engagement.targets[&id].saved;
    let favored = engagement.scheduler.favored(id).unwrap();
    assert_eq!(saved.len(), favored.len());
    let replayed = favored.iter().flat_map(|each| execute(recorded, &saved[&each.input]).branches);
    assert_eq!(replayed.collect::<BTreeSet<_>>(), runs.into_iter().flatten().collect());
}

#[test]
fn a_target_that_never_finds_anything_still_gets_its_minimum_in_every_round() {
    let barren = Contract {
        name: "barren",
        call: |_, branches| {
            branches.push(0);
            false
        },
    };

    let mut engagement = Engagement::new(&Settings::with_defaults(40_000, 100)).unwrap();
    let stalled = engagement.add(barren, 500, b"").unwrap();
    engagement.add(VAULT, 10, b"").unwrap();
    let engagement = engagement.fuzz(8).unwrap();

    let rounds = engagement.scheduler.progress().unwrap().round;
    assert!(rounds >= 40_000 / 610, "only {rounds} rounds");
    assert!(engagement.targets[&stalled].trials_run >= rounds * 500);
}

#[test]
fn a_deep_bug_is_found_beside_a_stalled_target() {
    let mut engagement = Engagement::new(&Settings::with_defaults(1_000_000, 4_000)).unwrap();
    engagement.add(REGISTRY, 200, b"").unwrap();
    let vault = engagement.add(VAULT, 200, &[b'.'; 15]).unwrap();
    let engagement = engagement.fuzz(4).unwrap();

    assert!(engagement.targets[&vault].finding.as_ref().unwrap().starts_with(BACK_DOOR));
}

#[test]
fn a_contract_that_keeps_discovering_runs_more_trials_than_a_stalled_one() {
    let wide = Contract {
        name: "wide",
        call: |input, branches| {
            let bytes = input.iter().take(32).zip(0..);
            branches.extend(bytes.map(|(&byte, at)| at * 256 + u64::from(byte)));
            false
        },
    };

    let mut engagement = Engagement::new(&Settings::with_defaults(100_000, 4_000)).unwrap();
    let ids = [REGISTRY, wide].map(|each| engagement.add(each, 200, &[b'.'; 32]).unwrap());
    let engagement = engagement.fuzz(4).unwrap();

    let [stalled, busy] = ids.map(|id| engagement.targets[&id].trials_run);
    assert!(busy > stalled, "it ran {busy}, and the registry {stalled}");
}

#[test]
fn a_deep_bug_is_found_though_start_up_code_ran_only_once() {
    static HAS_STARTED: AtomicBool = AtomicBool::new(false);
    let vault = Contract {
        name: "vault",
        call: |input, branches| {
            if !HAS_STARTED.swap(true, SeqCst) {
                branches.push(999);
            }
            (VAULT.call)(input, branches)
        },
    };

    let mut engagement = Engagement::new(&Settings::with_defaults(1_000_000, 4_000)).unwrap();
    let id = engagement.add(vault, 200, &[b'.'; 15]).unwrap();
    let engagement = engagement.fuzz(4).unwrap();

    let finding = engagement.targets[&id].finding.as_ref().expect("the back door was missed");
    assert!(finding.starts_with(BACK_DOOR));
}
