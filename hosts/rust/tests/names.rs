//! A save names its targets' contracts, so the sample harness has to refuse a repeated name.
mod common;

use common::scratch;
use harness::contracts::{Contract, REGISTRY, TOKEN, VAULT};
use harness::{execute, Engagement, Result};
use std::fs;
use std::path::Path;
use stet_fuzzsched::{Settings, TargetId};

const NAMESAKE: Contract = Contract { name: "token", ..VAULT };

fn start(contracts: &[Contract]) -> Result<Engagement> {
    let mut engagement = Engagement::new(&Settings::with_defaults(1_000, 100))?;
    for &contract in contracts {
        engagement.add(contract, 200, &[b'.'; 15])?;
    }
    Ok(engagement)
}

fn refusal<T>(result: Result<T>) -> String {
    result.err().expect("it should have been refused").to_string()
}

#[test]
fn a_second_contract_with_one_name_is_not_added() {
    let mut engagement = start(&[TOKEN]).unwrap();
    assert!(refusal(engagement.add(NAMESAKE, 200, b"")).contains("token"));
    assert_eq!(engagement.targets.len(), 1);
    assert_eq!(engagement.add(VAULT, 200, b"").unwrap(), TargetId(1));
}

#[test]
fn a_folder_is_not_resumed_if_two_of_the_contracts_offered_have_one_name() {
    let folder = scratch("offered_twice");
    Engagement::in_folder(&folder, 500, &[TOKEN], || start(&[TOKEN])).unwrap().fuzz(4).unwrap();
    let save = fs::read(folder.join("save")).unwrap();

    let resumed = Engagement::in_folder(&folder, 500, &[TOKEN, NAMESAKE], || unreachable!());
    assert!(refusal(resumed).contains("token"));
    assert_eq!(fs::read(folder.join("save")).unwrap(), save);
}

/// Saves targets for these contracts, whatever their names, as older harnesses could.
fn save_in(folder: &Path, contracts: [Contract; 2]) {
    let renamed = || {
        let mut engagement = start(&[REGISTRY, TOKEN])?;
        for (id, target) in &mut engagement.targets {
            target.contract = contracts[id.0 as usize];
        }
        Ok(engagement)
    };
    Engagement::in_folder(folder, 1_000, &[], renamed).unwrap().fuzz(1).unwrap();
}

#[test]
fn however_contracts_are_named_each_resumed_target_runs_its_own_or_none_does() {
    // No two of the contracts take the same branches on this input.
    let fingerprint = |contract| execute(contract, b"dr").branches;
    let names = ["alpha", "beta", "gamma"];
    for naming in 0..27 {
        let all = [(REGISTRY, 1), (TOKEN, 3), (VAULT, 9)]
            .map(|(contract, place)| Contract { name: names[naming / place % 3], ..contract });
        let folder = scratch("named");
        save_in(&folder, [all[0], all[1]]);
        let save = fs::read(folder.join("save")).unwrap();

        for picks in [&[0][..], &[0, 1], &[1, 0], &[0, 1, 2], &[2, 1, 0]] {
            let offered: Vec<_> = picks.iter().map(|&at| all[at]).collect();
            let involved = &all[..picks.len().max(2)];
            let is_repeated = |name| involved.iter().filter(|each| each.name == name).count() > 1;
            let repeated = names.into_iter().find(|&name| is_repeated(name));
            match Engagement::in_folder(&folder, 500, &offered, || unreachable!()) {
                Ok(resumed) => {
                    for (id, target) in &resumed.targets {
                        let own = all[id.0 as usize];
                        assert_eq!(fingerprint(target.contract), fingerprint(own), "{}", own.name);
                    }
                    assert_eq!(repeated, None);
                }
                Err(error) => {
                    assert!(repeated.is_some() || picks == [0], "{error}");
                    assert!(error.to_string().contains(repeated.unwrap_or(all[1].name)), "{error}");
                }
            }
            assert_eq!(fs::read(folder.join("save")).unwrap(), save);
        }
    }
}
