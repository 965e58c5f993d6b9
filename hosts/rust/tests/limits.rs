//! Checks where the sample harness falls short of a real one, as README.md says that it does.
mod common;

use common::scratch;
use harness::contracts::{Contract, REGISTRY, TOKEN};
use harness::{Engagement, Result};
use stet_fuzzsched::Settings;

fn start() -> Result<Engagement> {
    Engagement::new(&Settings::with_defaults(1_000, 4_000))
}

#[test]
fn only_the_first_finding_of_a_target_is_recorded() {
    let broken = Contract {
        name: "broken",
        call: |_, branches| {
            branches.push(1);
            true
        },
    };

    let mut engagement = start().unwrap();
    let id = engagement.add(broken, 200, b"seed").unwrap();
    let target = &engagement.fuzz(4).unwrap().targets[&id];
    assert_eq!(target.trials_run, 1_000);
    assert_eq!(target.finding.as_deref(), Some(&b"seed"[..]));
}

#[test]
fn a_target_whose_seed_reaches_no_branch_is_never_fuzzed() {
    let mut engagement = start().unwrap();
    let ids = [TOKEN, REGISTRY].map(|each| engagement.add(each, 200, b"").unwrap());
    let engagement = engagement.fuzz(4).unwrap();
    assert_eq!(ids.map(|id| engagement.targets[&id].trials_run), [0, 1_000]);
}

#[test]
fn an_allowance_of_0_is_refused_before_the_folder_is_made() {
    let folder = scratch("no_allowance");
    let refusal = Engagement::in_folder(&folder, 0, &[], start).err().unwrap();
    assert!(refusal.to_string().contains("at least 1"), "{refusal}");
    assert!(!folder.exists());
}
