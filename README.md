# fuzzsched

Fuzzing tests a program by running many altered copies of saved inputs. This library tells a Rust
fuzzing harness which input each free worker should alter next, and how many times. It prefers
inputs that reach rare branches, and moves workers away from code where nothing new is being found.
Your harness keeps the inputs' bytes, the mutation, the execution and the threads.

## The words that it uses

- A *trial* is one run of one altered input. An *engagement* is one whole job, and its *budget* is
  the most trials that it may run.
- A *target* is one thing to fuzz, such as a contract. You *report* the branches that a run of it
  reached, starting with your first inputs, the *seeds*. Reaching a new branch is a *discovery*.
- A target's *favored* inputs are a small set that reaches every branch reported for it. A target is
  *active* if it has one, and you haven't paused it.
- A *grant* gives a worker an input and some trials, which are *held* until you *settle* it. Those
  that were run are then *spent*, and the rest return to the budget.
- A *round* grants each active target its *minimum share* of trials, and then hands out a further
  number, the *bonus*.
- A target's *stall* is the trials that it has had since its last discovery, including held ones.
- A *finding* is an input that shows up a bug. Your harness keeps those, and the library doesn't.

## Run it

These commands build the library, and have the sample harness fuzz three toy contracts on four
threads. They need Stet, and Rust 1.89 or later.

```sh
stet release fuzzsched.stet --lib rust -o dist/rust
cargo run --release --manifest-path hosts/rust/Cargo.toml
```

The counts vary, and not every run makes the finding. If you add `-- FOLDER`, it saves there as it
goes, and the same command carries on after a crash.

```text
target     trials  branches  favored  finding
registry    15400         2        2  none
token       18360        80       64  none
vault       66240        16        1  drain the vault
100000 trials in 22 rounds
```

To use the library yourself, add `stet_fuzzsched = { path = "dist/rust" }` to your dependencies.
This program runs a whole engagement, and `cargo doc` describes each call.

```rust
use std::{collections::HashMap, time::Duration};
use stet_fuzzsched::{Next, Scheduler, Settings, Verdict};

fn main() -> Result<(), Box<dyn std::error::Error>> {
    let (budget, bonus_per_round, minimum_share) = (10_000, 2_000, 100);
    let mut scheduler = Scheduler::new(&Settings::with_defaults(budget, bonus_per_round))?;
    let vault = scheduler.add_target(minimum_share)?;

    // Report each seed. If it's kept, save it, and delete the inputs that it replaces.
    let mut saved = HashMap::new();
    let (branches, run_time) = ([1, 2, 7], Duration::from_micros(250));
    if let Verdict::Kept(kept) = scheduler.report(vault, &branches, run_time.into())? {
        saved.insert((vault, kept.input), b"deposit 5".to_vec());
        for dropped in kept.dropped {
            saved.remove(&(vault, dropped));
        }
    }

    while let Next::Work(grant) = scheduler.next()? {
        let input = &saved[&(grant.target, grant.input)];
        // Run up to `grant.trials` altered copies of `input` here, and report each like a seed.
        println!("{} trials of {}", grant.trials, input.escape_ascii());
        scheduler.settle(grant.id, grant.trials)?; // Pass the number that you really ran.
    }

    assert_eq!(scheduler.progress()?.spent, budget);
    Ok(())
}
```

Keep the scheduler and the saved inputs behind one lock. Record each finding, whatever `report` says
of it. Settle every grant, even a dead worker's, which `open_grants` lists.

## How it decides

- **Keeping inputs.** An input is kept if it reaches a new branch, or can replace a slower favored
  one. Those that are then unnecessary are dropped, slowest first.
- **Rounds.** Targets take turns until each has been granted its share, and then each grant of the
  bonus goes to the least stalled. A new round only begins if the budget can pay every share. The
  last one can still leave a target short, or with nothing, if the budget was too small, if the
  target joins or is unpaused late, or after a crash or a lowered budget.
- **Choosing an input.** A grant is for the favored input with the lowest (trials so far + 1) × run
  time × reports that reached its rarest branch. So a branch that's ten times as rare earns ten
  times the time. A tie, between inputs or between targets, goes to the older.
- **Sizing a grant.** It's as large as the budget and the share or bonus allow, up to `max_grant`
  (1,000 by default) and the trials that fit in `grant_time` (a second). It's at least one trial.
- **Misses.** An input's *misses* are its reported trials since its rarest branch was last reached.
  The branch counts as reached at least once for every four, so start-up code can't stay rare for
  ever. One hit restores its rarity, so a branch that's reached now and then can still take most of
  the trials.
- **Stopping early.** If a target makes a discovery while a grant is open, and some of its trials
  were run, the rest go back to the share or the bonus that they came from. So report a discovery
  before you settle. With no discovery, the target loses the rest of that turn.
- **Work that can't run.** A grant that's settled with 0 costs no budget, but counts in full against
  its input and its target, and both are *benched*. The input goes after its target's others, until
  one runs or all have failed. So each input can waste one grant of its target's for every one that
  runs. The target gets only its share, until any grant runs or every active target has failed.
  Meanwhile its unused bonus goes to the others, and so does its share if one of them has none.
- **How long that can take.** With one worker, at most two rounds' shares and two grants for each
  target can fail in a row before a target is tried. A share is still granted in full, so one of
  1,000 on a one-second input is 1,000 failed grants in each round. Use `set_paused` on a target
  that you know is broken.

With 65,900 branches and 1,100 favored inputs, a report of 1,000 branches took 9 to 16 µs, a grant
13 µs, a save 35 ms and a resume 130 ms. Reports and grants slow down in step with the favored
inputs, and with 40,000 a grant took 1 ms. [NOTES.md](NOTES.md) has the finer rules.

## Change the budget

`set_budget` sets a new total for the whole engagement, at any time, and nothing that was learned is
lost. A total below the trials that are spent or held is refused, and the old budget stays in force.
Workers that were told `Wait` or `Finished` have to ask again.

```rust
use stet_fuzzsched::{stet::Micros, Next, Scheduler, Settings};

fn main() -> Result<(), Box<dyn std::error::Error>> {
    let mut scheduler = Scheduler::new(&Settings::with_defaults(10_000, 2_000))?;
    let vault = scheduler.add_target(100)?;
    scheduler.report(vault, &[1, 2, 7], Micros(250))?;
    while let Next::Work(grant) = scheduler.next()? {
        scheduler.settle(grant.id, grant.trials)?;
    }
    assert_eq!(scheduler.next()?, Next::Finished);

    // The client buys 5,000 more. If you keep saves, save now, and then start your workers again.
    scheduler.set_budget(15_000)?;
    assert_eq!(scheduler.progress()?.available, 5_000);
    assert!(matches!(scheduler.next()?, Next::Work(_)));

    // The client calls it off. This is the lowest budget that's accepted.
    let now = scheduler.progress()?;
    scheduler.set_budget(now.spent + now.held)?;
    assert_eq!(scheduler.next()?, Next::Wait);
    Ok(())
}
```

## Save and resume

`save` returns the whole engagement as bytes, at any time. You pass it an *allowance*, from 0 to a
trillion, which is the most trials that may be granted until the next save. Once that's used up,
workers get `SaveFirst` in place of a grant. Before the first save, there's no such limit.

```rust
use stet_fuzzsched::{stet::Micros, Next, Scheduler, Settings};

fn main() -> Result<(), Box<dyn std::error::Error>> {
    let mut scheduler = Scheduler::new(&Settings::with_defaults(10_000, 2_000))?;
    let vault = scheduler.add_target(100)?;
    scheduler.report(vault, &[1, 2, 7], Micros(250))?;

    // Store this and your inputs, safely on disk, before you ask for more work.
    let save = scheduler.save(500)?;
    while let Next::Work(grant) = scheduler.next()? {
        scheduler.settle(grant.id, grant.trials)?;
    }
    assert_eq!(scheduler.next()?, Next::SaveFirst); // Here you'd save again, and carry on.

    // After a crash, load the latest save and the inputs that were stored with it.
    let mut scheduler = Scheduler::resume(&save, None)?;
    for grant in scheduler.open_grants()? {
        scheduler.settle(grant.id, grant.trials)?; // Its worker may have run them all.
    }
    assert_eq!(scheduler.progress()?.spent, 500);
    assert_eq!(scheduler.next()?, Next::SaveFirst);
    Ok(())
}
```

A resumed engagement differs from the saved one in three ways. The allowance counts as spent, unless
you pass the number of its trials that were run. Grant ids that could have been given since the save
are skipped. The allowance is 0 until you save again. So stopping after `save(0)` loses nothing.

Choose an allowance that you could bear to lose, well above `max_grant` times your workers and well
below the budget. However often you crash, the trials run fit the budget, provided that you do this:

- Store each save before any worker asks for more work, and save as soon as you change the budget.
- Resume from the latest save, in one process. The library can't tell that a save is stale.
- Count truly. Settle each grant that was open at the save with all that was ever run under it, or
  in full if you don't know, and don't run it again.
- Keep your inputs as they were at the save. Later reports are lost, and their ids may be reused.

A damaged save is refused, and so is one in a newer format. Saves aren't signed or encrypted, so a
forged one that breaks no rule is believed.

A call that panics, or passes a memory limit that you set with `stet::Limits`, is aborted with a
`CallError`. If its `handles_closed` is true, the scheduler is gone, and you have to resume from a
save. [abort.rs](hosts/rust/tests/abort.rs) shows how. If the machine itself runs out of memory, the
process may end instead.

## The limits of the sample harness

You can start from [the sample harness](hosts/rust/src/lib.rs), but it falls short in these ways:

- If a save can't be stored and the fault then clears, the other workers carry on, and the error
  only comes at the end.
- It records, and saves at, only a target's first finding.
- It doesn't record an input that makes a contract panic.
- It never fuzzes a target whose seed reaches no branch, and gives no error.
- It starts afresh if its save is a link to a missing file.
- It knows a contract only by name, so it can't notice different code under a saved name.

## What's proved

The proofs cover one call at a time, and leave out the Rust wrapper and the sample harness.

- The favored inputs reach every reported branch, and each reaches one that no other does. If you
  save what's kept and delete what's dropped, you hold exactly those inputs.
- Trials spent and held never exceed the budget, even as it changes. Settling returns exactly the
  unused trials, and a grant can't be settled twice, or for more than it gave.
- No round ends until every active target has been granted its share, though those trials may not
  have been run. A worker gets a grant whenever a target is active, a trial is available and the
  allowance isn't used up.
- Each call follows the rules in "How it decides", apart from what's listed below as only tested.
  One exception is that a grant from a save in the old, first format has no early stop or misses,
  and passes no trials on.
- A new budget is accepted exactly when it covers the trials that are spent or held, and it changes
  only the trials available and the allowance.
- Between saves, trials spent and held grow by at most the allowance, and each grant's id is higher
  than those before it. A save that the library wrote resumes with just the three differences above,
  unless you pass a bad count. That assumes that maps with the same entries in order behave alike.
- A save that's cut short, lengthened or has one byte changed is refused. Whatever the bytes, this
  list holds of a scheduler that `resume` returns, taking the save's word for what came before.
- Every call ends, though it isn't proved how soon. None panics while memory lasts, unless an
  engagement that has never been saved reaches 2^63 - 1 grants or rounds.

## What's only tested

- A plain model checks which inputs are dropped when there's a choice, and the order of each list.
- Examples and random cases check what the rules add up to over many calls. A branch that's ten
  times as rare gets ten times the time, start-up code starves no input, and stopping early costs a
  target about nothing. Work that can't run wastes only so many grants, and an engagement finishes
  if anything can run.
- Random cases check that a resumed scheduler answers as the original would have, and that the
  trials really run, over many crashes and changes of budget, fit the budget in force.
- Rust tests cover eight threads, an abort, and killing the sample harness, but not a power cut.
  They also check that long paths don't slow a grant down, and that a large save and resume each
  take under a second.

The ranges of arguments are checked on every call, and a save's contents on every resume. The
library takes your word for branches, times and trials used.
