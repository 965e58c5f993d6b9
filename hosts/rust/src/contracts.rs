//! Toy contracts, which stand in for a client's instrumented code.
use crate::Result;
use std::collections::HashSet;

#[derive(Clone, Copy)]
pub struct Contract {
    /// A save knows the contract by this alone.
    pub name: &'static str,
    /// Runs an input, lists the branches that it takes, and says whether it broke a rule.
    pub call: fn(&[u8], &mut Vec<u64>) -> bool,
}

/// Refuses a repeated name, since a resume couldn't tell which of the contracts a target was for.
pub(crate) fn check_names(contracts: impl IntoIterator<Item = Contract>) -> Result<()> {
    let mut names = HashSet::new();
    match contracts.into_iter().find(|each| !names.insert(each.name)) {
        Some(repeat) => Err(format!("two contracts are named {}", repeat.name).into()),
        None => Ok(()),
    }
}

/// Has two branches, and so stalls at once.
pub const REGISTRY: Contract = Contract {
    name: "registry",
    call: |input, branches| {
        branches.push(u64::from(input.first().is_some_and(|byte| byte % 2 == 1)));
        false
    },
};

/// Has many shallow branches: sixteen calls, each with four sizes of amount.
pub const TOKEN: Contract = Contract {
    name: "token",
    call: |input, branches| {
        let [call, amount, ..] = *input else { return false };
        branches.extend([u64::from(call / 16), 16 + u64::from(call / 16 * 4 + amount / 64)]);
        false
    },
};

pub const BACK_DOOR: &[u8] = b"drain the vault";

/// Can be emptied by one long input, each byte of which opens one more branch.
pub const VAULT: Contract = Contract {
    name: "vault",
    call: |input, branches| {
        let matched = input.iter().zip(BACK_DOOR).take_while(|(a, b)| a == b).count();
        branches.extend(0..=matched as u64);
        matched == BACK_DOOR.len()
    },
};
