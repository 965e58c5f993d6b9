# fuzzsched

A library for Rust fuzzing harnesses, which decides which saved inputs deserve more mutation time.
You report the branches that each input reached and how long it took. It keeps a small set of
*favored* inputs that covers them all, and hands each free worker an input and a number of trials.
The bytes, the mutation, the execution and the threads stay with you.

## Build it, and run the demo

```sh
stet release fuzzsched.stet --lib rust -o dist/rust
cargo run --release --manifest-path hosts/rust/Cargo.toml
```

The demo fuzzes three toy contracts on four threads. Its counts vary from run to run.

```text
target     trials  branches  favored  finding
registry    17803         2        2  none
token       21053        80       64  none
vault       61144        16        1  drain the vault
100000 trials in 35 rounds
```

## Use it

Add `stet_fuzzsched = { path = "dist/rust" }` to your dependencies. `cargo doc` describes each call.

```rust
use std::{collections::HashMap, time::Duration};
use stet_fuzzsched::{Next, Scheduler, Settings, Verdict};

fn main() -> Result<(), Box<dyn std::error::Error>> {
    let (budget, bonus_per_round, minimum_share) = (10_000, 2_000, 100);
    let mut scheduler = Scheduler::new(&Settings::with_defaults(budget, bonus_per_round))?;
    let vault = scheduler.add_target(minimum_share)?;

    // Report each seed, and save it if it's kept.
    let mut saved = HashMap::new();
    let (branches, run_time) = ([1, 2, 7], Duration::from_micros(250));
    if let Verdict::Kept(kept) = scheduler.report(vault, &branches, run_time.into())? {
        saved.insert((vault, kept.input), b"deposit 5".to_vec());
    }

    while let Next::Work(grant) = scheduler.next()? {
        let input = &saved[&(grant.target, grant.input)];
        // Run up to `grant.trials` altered copies of `input` here, and report each like a seed.
        println!("{} trials of {}", grant.trials, input.escape_ascii());
        scheduler.settle(grant.id, grant.trials)?; // Pass the number that you really ran.
    }

    assert_eq!(scheduler.progress()?.spent, budget);
    Ok(())
}
```

[hosts/rust/src/lib.rs](hosts/rust/src/lib.rs) is a whole harness to start from. Like it, keep the
scheduler and the saved inputs behind one lock, and save findings yourself, whatever `report` says.
Settle every grant, even a dead worker's, which `open_grants` lists. `set_paused` takes a target out
of the rounds, and `favored`, `progress` and `target_progress` show how things stand.

## How it decides

- **What's favored.** An input is kept if it reaches a new branch, or can replace a slower favored
  one. Those that are then unnecessary are dropped, slowest first.
- **Which target.** A round gives every active target its minimum share. Then each grant of the
  round's bonus goes to the target that has had the fewest trials since it last reached a new branch.
- **Which input.** The favored one with the lowest (trials so far + 1) × run time × reports that
  reached its rarest branch. So a branch that's ten times as rare earns ten times the time.
- **How many trials.** At most `max_grant` (1,000), and as many as fit in `grant_time` (a second).

With 65,900 branches and 1,100 favored inputs, a report of 1,000 branches took 16 to 29 µs, and a
grant 90 µs. [NOTES.md](NOTES.md) has the finer rules, and the open questions.

## What's proved

- A target's favored inputs together reach every branch reported for it, and each reaches one that
  no other does. An input is credited with just the branches that were reported for it.
- Trials spent and trials held never add up to more than the budget. Settling returns exactly the
  unused trials, and a grant can't be settled twice, or for more than it gave.
- A round only ends when every active target has been granted its minimum share. The next only
  begins if the budget can pay them all again. No bonus is granted while an active target is owed.
  A budget that's too small for the first round, or for a target that joins late, leaves shares short.
- A target only gets more than its minimum if no active target has a lower count of trials since its
  last discovery. Keeping those counts is only tested.
- A worker gets a favored input of an active target, and at least one trial, whenever a target is
  active and a trial is available.

## What's only tested

These are compared with a plain model: which input is chosen, and so the reward for rare branches;
when a faster input replaces a slower one; the list of dropped inputs; that input ids are distinct;
and the exact size of a grant. The Rust side is tested with up to eight threads.

The proofs are about calls that return. The ranges of arguments, and the library's own sums and
lookups, are checked at run time. The library takes your word for branches, times and trials used.
