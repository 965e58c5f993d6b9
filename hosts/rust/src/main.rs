//! Fuzzes three toy contracts on four threads, and prints where the trials went. Given a
//! folder, it saves there as it goes, and carries on from there if it's started again.
use harness::contracts::{Contract, REGISTRY, TOKEN, VAULT};
use harness::{Engagement, Result};
use std::path::Path;
use stet_fuzzsched::Settings;

const CONTRACTS: [Contract; 3] = [REGISTRY, TOKEN, VAULT];

/// It takes about twenty saves to spend the budget, and a crash costs a twentieth of it.
const ALLOWANCE: i64 = 5_000;

fn start() -> Result<Engagement> {
    let (budget, bonus_per_round, minimum_share) = (100_000, 4_000, 200);
    let mut engagement = Engagement::new(&Settings::with_defaults(budget, bonus_per_round))?;
    for contract in CONTRACTS {
        engagement.add(contract, minimum_share, &[b'.'; 15])?;
    }
    Ok(engagement)
}

fn main() -> Result<()> {
    let engagement = match std::env::args_os().nth(1) {
        Some(folder) => Engagement::in_folder(Path::new(&folder), ALLOWANCE, &CONTRACTS, start)?,
        None => start()?,
    };
    let engagement = engagement.fuzz(4)?;

    let mut ids: Vec<_> = engagement.targets.keys().copied().collect();
    ids.sort_by_key(|id| id.0);

    println!("target     trials  branches  favored  finding");
    for id in ids {
        let target = &engagement.targets[&id];
        let progress = engagement.scheduler.target_progress(id)?;
        let finding = target.finding.as_ref().map(|input| input.escape_ascii().to_string());
        println!(
            "{:<8} {:>8} {:>9} {:>8}  {}",
            target.contract.name,
            target.trials_run,
            progress.branches_seen,
            progress.favored_inputs,
            finding.as_deref().unwrap_or("none"),
        );
    }

    let progress = engagement.scheduler.progress()?;
    println!("{} trials in {} rounds", progress.spent, progress.round);
    let unsure =
        progress.spent - engagement.targets.values().map(|each| each.trials_run).sum::<i64>();
    if unsure > 0 {
        println!("{unsure} of them were lost in crashes, and may or may not have been run");
    }
    Ok(())
}
