//! A small fuzzing harness. It keeps the inputs, the mutation and the threads, and asks the
//! scheduler what to run. It's only a sample, and README.md lists its limits.
pub mod contracts;
pub mod folder;
mod saving;

use contracts::{check_names, Contract};
use saving::Saving;
use std::collections::HashMap;
use std::sync::{Mutex, MutexGuard};
use std::time::{Duration, Instant};
use stet_fuzzsched::{Grant, InputId, Next, Scheduler, Settings, TargetId, Verdict};

pub type Result<T> = std::result::Result<T, Box<dyn std::error::Error + Send + Sync>>;

/// The scheduler and the saved inputs are behind one lock, so that no worker is handed an input
/// before it has been saved, or after it has been deleted.
pub struct Engagement {
    pub scheduler: Scheduler,
    pub targets: HashMap<TargetId, Target>,
    saving: Option<Saving>,
}

pub struct Target {
    pub contract: Contract,
    pub saved: HashMap<InputId, Vec<u8>>,
    /// Leaves out the trials of grants that were lost in a crash, or were open at the last save.
    pub trials_run: i64,
    /// The first input that broke one of the contract's rules. One that makes it panic isn't noted.
    pub finding: Option<Vec<u8>>,
}

/// What one run of an input did.
pub struct Run {
    pub branches: Vec<u64>,
    pub time: Duration,
    pub broke_a_rule: bool,
}

pub fn execute(contract: Contract, input: &[u8]) -> Run {
    let (mut branches, start) = (Vec::new(), Instant::now());
    let broke_a_rule = (contract.call)(input, &mut branches);
    Run { branches, time: start.elapsed(), broke_a_rule }
}

impl Engagement {
    pub fn new(settings: &Settings) -> Result<Self> {
        Ok(Self { scheduler: Scheduler::new(settings)?, targets: HashMap::new(), saving: None })
    }

    /// Refuses a contract that has the name of an earlier one. A target whose seed reaches no
    /// branch is added, but is never fuzzed.
    pub fn add(&mut self, contract: Contract, minimum_share: i64, seed: &[u8]) -> Result<TargetId> {
        check_names(self.targets.values().map(|each| each.contract).chain([contract]))?;
        let id = self.scheduler.add_target(minimum_share)?;
        let target = Target { contract, saved: HashMap::new(), trials_run: 0, finding: None };
        self.targets.insert(id, target);
        self.report(id, seed, &execute(contract, seed))?;
        Ok(id)
    }

    /// Fuzzes until the budget is spent, unless no target is active. A worker that fails doesn't
    /// stop the others, so its error is only returned once they've all ended.
    pub fn fuzz(self, workers: usize) -> Result<Self> {
        let shared = Mutex::new(self);
        std::thread::scope(|scope| {
            let threads: Vec<_> = (0..workers).map(|_| scope.spawn(|| work(&shared))).collect();
            threads.into_iter().try_for_each(|thread| thread.join().expect("a worker panicked"))
        })?;

        let mut engagement = shared.into_inner().expect("a worker panicked");
        engagement.save_for_stop()?;
        Ok(engagement)
    }

    /// Returns whether the input reached a new branch.
    fn report(&mut self, id: TargetId, input: &[u8], run: &Run) -> Result<bool> {
        let verdict = self.scheduler.report(id, &run.branches, run.time.into())?;
        let target = self.target(id);

        // The scheduler only cares about branches, so a target's first finding is recorded whatever
        // it says. Later ones aren't recorded.
        let is_first_finding = run.broke_a_rule && target.finding.is_none();
        if is_first_finding {
            target.finding = Some(input.to_vec());
        }

        if let Verdict::Kept(kept) = &verdict {
            target.saved.insert(kept.input, input.to_vec());
            for dropped in &kept.dropped {
                target.saved.remove(dropped);
            }
        }

        // This comes last, since a save needs the inputs to be those that the scheduler favors.
        if is_first_finding {
            self.save()?;
        }
        Ok(matches!(verdict, Verdict::Kept(kept) if kept.new_branches > 0))
    }

    fn target(&mut self, id: TargetId) -> &mut Target {
        self.targets.get_mut(&id).expect("every target was added here")
    }
}

fn lock(shared: &Mutex<Engagement>) -> MutexGuard<'_, Engagement> {
    shared.lock().expect("a worker panicked")
}

fn work(shared: &Mutex<Engagement>) -> Result<()> {
    loop {
        let mut engagement = lock(shared);
        if engagement.must_save() {
            engagement.save()?;
        }

        let grant = match engagement.scheduler.next()? {
            Next::Work(grant) => grant,
            // After Wait, the workers that hold the last trials will run any that they hand back.
            Next::Wait | Next::NoActiveTarget | Next::Finished => return Ok(()),
            Next::SaveFirst if engagement.saving.is_none() => {
                return Err("there's no folder to save in".into())
            }
            Next::SaveFirst => {
                engagement.save()?;
                continue;
            }
        };
        let target = engagement.target(grant.target);
        let (contract, input) = (target.contract, target.saved[&grant.input].clone());
        drop(engagement);

        let used = run_trials(shared, &grant, contract, &input)?;
        let mut engagement = lock(shared);
        engagement.scheduler.settle(grant.id, used)?;
        engagement.target(grant.target).trials_run += used;
    }
}

/// Returns how many trials it ran. It stops at a discovery, which is now the better place to look.
fn run_trials(
    shared: &Mutex<Engagement>,
    grant: &Grant,
    contract: Contract,
    input: &[u8],
) -> Result<i64> {
    let mut random = Random(grant.id.0 as u64);
    for trial in 1..=grant.trials {
        let altered = mutate(input, &mut random);
        let run = execute(contract, &altered);
        if lock(shared).report(grant.target, &altered, &run)? {
            return Ok(trial);
        }
    }
    Ok(grant.trials)
}

/// Changes one byte, or adds one at the end.
fn mutate(input: &[u8], random: &mut Random) -> Vec<u8> {
    let mut altered = input.to_vec();
    let byte = random.below(256) as u8;
    match altered.get_mut(random.below(input.len() as u64 + 1) as usize) {
        Some(place) => *place = byte,
        None => altered.push(byte),
    }
    altered
}

/// SplitMix64.
pub struct Random(pub u64);

impl Random {
    pub fn below(&mut self, limit: u64) -> u64 {
        self.0 = self.0.wrapping_add(0x9e37_79b9_7f4a_7c15);
        let mut mixed = (self.0 ^ (self.0 >> 30)).wrapping_mul(0xbf58_476d_1ce4_e5b9);
        mixed = (mixed ^ (mixed >> 27)).wrapping_mul(0x94d0_49bb_1331_11eb);
        (mixed ^ (mixed >> 31)) % limit
    }
}

/// Has `cargo test` run the README's examples.
#[cfg(doctest)]
#[doc = include_str!("../../../README.md")]
struct Readme;
