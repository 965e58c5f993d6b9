//! Kills harnesses that have a folder, and starts them again.
mod common;

use common::scratch;
use harness::contracts::Contract;
use harness::{Engagement, Result};
use std::collections::HashSet;
use std::fs::{self, File};
use std::io::Write;
use std::path::{Path, PathBuf};
use std::process::{Command, Stdio};
use std::sync::atomic::{AtomicI64, Ordering::SeqCst};
use std::sync::OnceLock;
use std::time::{Duration, Instant};
use std::{env, thread};
use stet_fuzzsched::Settings;

const BUDGET: i64 = 20_000;
const ALLOWANCE: i64 = 700;

type Call = fn(&[u8], &mut Vec<u64>) -> bool;

/// Fuzzes one contract on eight threads, until the budget is spent.
fn fuzz_in(folder: &Path, call: Call) -> Result<Engagement> {
    let contract = Contract { name: "counted", call };
    let start = || {
        let settings = Settings { max_grant: 50, ..Settings::with_defaults(BUDGET, 300) };
        let mut engagement = Engagement::new(&settings)?;
        engagement.add(contract, 50, &[0; 2])?;
        Ok(engagement)
    };
    Engagement::in_folder(folder, ALLOWANCE, &[contract], start)?.fuzz(8)
}

fn reach(input: &[u8], branches: &mut Vec<u64>) {
    branches.extend([u64::from(input[0]), 256 + u64::from(input[1])]);
}

/// A contract that finds nothing. Tests run at the same time, so each passes a count of its own.
fn count_run(runs: &AtomicI64, input: &[u8], branches: &mut Vec<u64>) -> bool {
    reach(input, branches);
    runs.fetch_add(1, SeqCst);
    false
}

/// Adds a byte to a file for each run. It finds something on its 1,000th, and hangs from its 3,000th.
#[test]
#[ignore = "it's the process that the next test kills"]
fn victim() {
    static LOG: OnceLock<File> = OnceLock::new();
    static RUNS: AtomicI64 = AtomicI64::new(0);
    let Some(folder) = env::var_os("VICTIM_FOLDER").map(PathBuf::from) else { return };
    LOG.set(File::options().append(true).open(folder.join("runs")).unwrap()).unwrap();

    let call: Call = |input, branches| {
        reach(input, branches);
        let run = RUNS.fetch_add(1, SeqCst) + 1;
        LOG.get().unwrap().write_all(b".").unwrap();
        if run >= 3_000 {
            thread::sleep(Duration::from_secs(120));
            std::process::exit(1);
        }
        run == 1_000
    };
    fuzz_in(&folder, call).unwrap();
}

#[test]
fn a_killed_harness_spends_exactly_the_budget_and_still_has_its_finding() {
    let folder = scratch("victim");
    fs::create_dir(&folder).unwrap();
    let log = File::create(folder.join("runs")).unwrap();
    let logged = || log.metadata().unwrap().len() as i64;
    let mut child = Command::new(env::current_exe().unwrap())
        .args(["victim", "--exact", "--ignored"])
        .env("VICTIM_FOLDER", &folder)
        .stdout(Stdio::null())
        .spawn()
        .unwrap();

    // Once all eight workers hang, the one that made the finding has saved it.
    let deadline = Instant::now() + Duration::from_secs(100);
    while logged() < 3_007 && Instant::now() < deadline {
        thread::sleep(Duration::from_millis(1));
    }
    child.kill().unwrap();
    child.wait().unwrap();
    assert_eq!(logged(), 3_007);

    // This one finds nothing, so the finding can only come from the save.
    static RUNS: AtomicI64 = AtomicI64::new(0);
    let call: Call = |input, branches| count_run(&RUNS, input, branches);
    let engagement = fuzz_in(&folder, call).unwrap();

    let progress = engagement.scheduler.progress().unwrap();
    assert_eq!((progress.spent, progress.held, progress.available), (BUDGET, 0, 0));
    let (&id, target) = engagement.targets.iter().next().unwrap();
    assert!(target.finding.is_some());
    let favored = engagement.scheduler.favored(id).unwrap();
    let ids: HashSet<_> = favored.iter().map(|each| &each.input).collect();
    assert_eq!(ids, target.saved.keys().collect());

    // One run was the seed's. The crash can cost the allowance, and the grants open at the save.
    let trials = logged() - 1 + RUNS.load(SeqCst);
    assert!((BUDGET - ALLOWANCE - 8 * 50..=BUDGET).contains(&trials), "{trials} trials were run");
}

#[test]
fn no_work_is_done_under_a_save_that_could_not_be_stored() {
    let folder = scratch("unwritable");
    fs::create_dir_all(folder.join("save.draft")).unwrap();
    static RUNS: AtomicI64 = AtomicI64::new(0);
    let call: Call = |input, branches| count_run(&RUNS, input, branches);
    assert!(fuzz_in(&folder, call).is_err());
    assert_eq!(RUNS.load(SeqCst), 1, "only the seed is run");
}

#[test]
fn the_demo_carries_on_whenever_it_is_killed() {
    let folder = scratch("demo");
    let mut demo = Command::new(env!("CARGO_BIN_EXE_harness"));
    demo.arg(&folder).stdout(Stdio::piped());
    for life in 0..12 {
        let mut child = demo.spawn().unwrap();
        thread::sleep(Duration::from_micros(life * 1_100));
        child.kill().unwrap();
        let status = child.wait().unwrap();
        assert!(status.code().is_none_or(|code| code == 0), "it failed by itself");
    }

    let mut finish = || String::from_utf8(demo.output().unwrap().stdout).unwrap();
    let printed = finish();
    assert!(printed.contains("\n100000 trials in "), "{printed}");
    assert_eq!(finish(), printed, "a finished engagement only prints its results again");
}
