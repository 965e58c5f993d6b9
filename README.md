# fuzzsched

A library for Rust fuzzing harnesses, which decides which saved inputs deserve more mutation time.
You report the branches that each input reached and how long it took. It keeps a small set of
*favored* inputs that covers them all, and hands each free worker an input and a number of trials.
The bytes, the mutation, the execution and the threads stay with you.

## Build it, and run the demo

```sh
stet release fuzzsched.stet --lib rust -o dist/rust
cargo run --release --manifest-path hosts/rust/Cargo.toml
```

The demo fuzzes three toy contracts on four threads. Its counts vary from run to run.

```text
target     trials  branches  favored  finding
registry    17803         2        2  none
token       21053        80       64  none
vault       61144        16        1  drain the vault
100000 trials in 35 rounds
```

## Use it

Add `stet_fuzzsched = { path = "dist/rust" }` to your dependencies. `cargo doc` describes each call.

```rust
use std::{collections::HashMap, time::Duration};
use stet_fuzzsched::{Next, Scheduler, Settings, Verdict};

fn main() -> Result<(), Box<dyn std::error::Error>> {
    let (budget, bonus_per_round, minimum_share) = (10_000, 2_000, 100);
    let mut scheduler = Scheduler::new(&Settings::with_defaults(budget, bonus_per_round))?;
    let vault = scheduler.add_target(minimum_share)?;

    // Report each seed. If it's kept, save it, and delete the inputs that it replaces.
    let mut saved = HashMap::new();
    let (branches, run_time) = ([1, 2, 7], Duration::from_micros(250));
    if let Verdict::Kept(kept) = scheduler.report(vault, &branches, run_time.into())? {
        saved.insert((vault, kept.input), b"deposit 5".to_vec());
        for dropped in kept.dropped {
            saved.remove(&(vault, dropped));
        }
    }

    while let Next::Work(grant) = scheduler.next()? {
        let input = &saved[&(grant.target, grant.input)];
        // Run up to `grant.trials` altered copies of `input` here, and report each like a seed.
        println!("{} trials of {}", grant.trials, input.escape_ascii());
        scheduler.settle(grant.id, grant.trials)?; // Pass the number that you really ran.
    }

    assert_eq!(scheduler.progress()?.spent, budget);
    Ok(())
}
```

[hosts/rust/src/lib.rs](hosts/rust/src/lib.rs) is a whole harness to start from. Like it, keep the
scheduler and the saved inputs behind one lock, and save findings yourself, whatever `report` says.
Settle every grant, even a dead worker's, which `open_grants` lists. `set_paused` takes a target out
of the rounds, and `favored`, `progress` and `target_progress` show how things stand.

## How it decides

- **What's favored.** An input is kept if it reaches a new branch, or can replace a slower favored
  one. Those that are then unnecessary are dropped, slowest first.
- **Which target.** A round gives every active target its minimum share. Then each grant of the
  round's bonus goes to the target that has had the fewest trials since it last reached a new branch.
- **Which input.** The favored one with the lowest (trials so far + 1) × run time × reports that
  reached its rarest branch. So a branch that's ten times as rare earns ten times the time.
- **What can't run.** A grant that's settled with no trials used costs no budget, but counts in full
  against its input and its target, so the others still get their turn.
- **How many trials.** At most `max_grant` (1,000), and as many as fit in `grant_time` (a second).

With 65,900 branches and 1,100 favored inputs, a report of 1,000 branches took 9 to 16 µs, and a
grant 13 µs. Both grow in step with the favored inputs: with 40,000, a grant took 1 ms.
[NOTES.md](NOTES.md) has the finer rules, and the open questions.

## If a call is aborted

A refusal, or an argument that's out of range, changes nothing, and the scheduler carries on. An
*abort* is different. It happens if a call passes a memory limit that you set with `stet::Limits`,
or panics, which is proved to take 2^63 reports or grants. If the machine itself runs out of
memory, the process may end instead.

An abort returns a `CallError`. If its `handles_closed` is true, the scheduler and all that it held
are gone, and every later call on it returns `HandleClosed`, even `progress`. So you never get an
answer from one that's half changed. To be able to carry on, keep your own count of trials:

1. Make a new scheduler, whose budget leaves out the trials that were spent and those in open grants.
2. Add the targets again, and report your saved inputs. Save them under their new ids.
3. Throw the old grants away. Ids start again, so settling an old one could close a new one.

Coverage survives that, but rarity, stalls and rounds start afresh.
[hosts/rust/tests/abort.rs](hosts/rust/tests/abort.rs) shows it. The sample harness just stops.

## What's proved

- **Coverage.** A target's favored inputs together reach every branch reported for it, and each
  reaches one that no other does. An input is credited with just the branches and the run time that
  were reported for it, and `favored` lists it once with those, under its own id.
- **What to save.** An input is kept exactly when it reaches a new branch, or can replace a slower
  one. It's then favored, under an id that its target has never used. `dropped` lists exactly the
  inputs that stopped being favored, once each. So if you save what's kept and delete what's
  dropped, you hold exactly the favored inputs. The counts `new_branches`, `branches_seen` and
  `favored_inputs` are exact.
- **Which input.** A grant is for the favored input with the lowest cost by the formula above,
  worked out exactly, at any size, and a tie goes to the older. So a rare branch is never passed
  over for an input with only commoner ones, if its own is no slower and has no more trials counted
  against it. Each report counts once for each of its branches, and an input's trials are those that
  are held on it or were charged to it. One that's kept for being faster starts with the most that
  counted against any input that it replaces, held ones included.
- **Budget.** Trials spent and trials held never add up to more than the budget. Settling returns
  exactly the unused trials, and a grant can't be settled twice, or for more than it gave.
- **Minimum shares.** A target is active exactly when a branch has been reported for it and you
  haven't paused it. A round only ends when every active target has been granted its minimum share.
  The next only begins if the budget can pay them all again, and starts with its whole bonus. No
  bonus is granted while an active target is owed, and those that are owed take turns. A budget
  that's too small for the first round, or for a target that joins late, leaves shares short.
- **Stalls.** A target only gets more than its minimum if no active target is less stalled. Its
  stall is the trials that were charged to it since it last reached a new branch, and those in its
  open grants. Nothing but a new branch resets it.
- **Charges.** Settling a grant charges its target and its input with the trials that were run, or
  with all of them if none were, so no grant is free. Those counts stop at 2^63 - 1.
- **Grants.** A worker gets at least one trial whenever a target is active and a trial is
  available. It gets as many as `max_grant`, `grant_time`, the budget and what's left of the share
  or the bonus allow.
- **Panics.** No call panics, for any arguments that are in range, until a count of reports, grants
  or rounds passes 2^63 - 1. That assumes that memory doesn't run out.

The proofs are about one call at a time. Every call is proved to end, but not how soon.

## What's only tested, or checked at run time

These are compared with a plain model, on small numbers and on huge ones: which inputs are dropped
when there's a choice, and the order of each list. That the choices add up to ten times the time for
a branch that's ten times as rare is tested on examples. That an engagement finishes beside work
that can't run is tested on drawn cases. The Rust side is tested with up to eight threads, and with
an abort, and it checks that long paths don't slow a grant down.

The ranges of arguments are checked on every call. The library takes your word for branches, times
and trials used.
