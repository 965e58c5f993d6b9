//! Fuzzes three toy contracts on four threads, and prints where the trials went.
use harness::contracts::{REGISTRY, TOKEN, VAULT};
use harness::{Engagement, Result};
use stet_fuzzsched::Settings;

fn main() -> Result<()> {
    let (budget, bonus_per_round, minimum_share) = (100_000, 4_000, 200);
    let mut engagement = Engagement::new(&Settings::with_defaults(budget, bonus_per_round))?;
    let mut ids = Vec::new();
    for contract in [REGISTRY, TOKEN, VAULT] {
        ids.push(engagement.add(contract, minimum_share, &[b'.'; 15])?);
    }

    let engagement = engagement.fuzz(4)?;

    println!("target     trials  branches  favored  finding");
    for id in ids {
        let target = &engagement.targets[&id];
        let progress = engagement.scheduler.target_progress(id)?;
        let finding = target.finding.as_ref().map(|input| input.escape_ascii().to_string());
        println!(
            "{:<8} {:>8} {:>9} {:>8}  {}",
            target.contract.name,
            target.trials_run,
            progress.branches_seen,
            progress.favored_inputs,
            finding.as_deref().unwrap_or("none"),
        );
    }

    let progress = engagement.scheduler.progress()?;
    println!("{} trials in {} rounds", progress.spent, progress.round);
    Ok(())
}
