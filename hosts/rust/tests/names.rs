//! A save names its targets' contracts, so the sample harness has to refuse a repeated name.
mod common;

use common::scratch;
use harness::contracts::{Contract, TOKEN, VAULT};
use harness::{Engagement, Result};
use std::fs;
use stet_fuzzsched::{Settings, TargetId};

const NAMESAKE: Contract = Contract { name: "token", ..VAULT };

fn start(contracts: &[Contract]) -> Result<Engagement> {
    let mut engagement = Engagement::new(&Settings::with_defaults(1_000, 100))?;
    for &contract in contracts {
        engagement.add(contract, 200, &[b'.'; 15])?;
    }
    Ok(engagement)
}

fn refusal<T>(result: Result<T>) -> String {
    result.err().expect("it should have been refused").to_string()
}

#[test]
fn a_second_contract_with_one_name_is_not_added() {
    let mut engagement = start(&[TOKEN]).unwrap();
    assert!(refusal(engagement.add(NAMESAKE, 200, b"")).contains("token"));
    assert_eq!(engagement.targets.len(), 1);
    assert_eq!(engagement.add(VAULT, 200, b"").unwrap(), TargetId(1));
}

#[test]
fn a_folder_is_not_resumed_if_two_of_the_contracts_offered_have_one_name() {
    let folder = scratch("offered_twice");
    Engagement::in_folder(&folder, 500, &[TOKEN], || start(&[TOKEN])).unwrap().fuzz(4).unwrap();
    let save = fs::read(folder.join("save")).unwrap();

    let resumed = Engagement::in_folder(&folder, 500, &[TOKEN, NAMESAKE], || unreachable!());
    assert!(refusal(resumed).contains("token"));
    assert_eq!(fs::read(folder.join("save")).unwrap(), save);
}
