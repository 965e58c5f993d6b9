# fuzzsched

A library for Rust fuzzing harnesses, which decides which saved inputs deserve more mutation time.
You report the branches that each input reached and how long it took. It keeps a small set of
*favored* inputs that covers them all, and hands each free worker an input and a number of trials.
The bytes, the mutation, the execution and the threads stay with you.

## Build it, and run the demo

```sh
stet release fuzzsched.stet --lib rust -o dist/rust
cargo run --release --manifest-path hosts/rust/Cargo.toml
```

The demo fuzzes three toy contracts on four threads. Its counts vary from run to run.

```text
target     trials  branches  favored  finding
registry    15400         2        2  none
token       18360        80       64  none
vault       66240        16        1  drain the vault
100000 trials in 22 rounds
```

Add `-- FOLDER` to have it save there as it goes, with its inputs and findings. If it's killed, the
same command carries on from its last save. It knows each contract by its name, and refuses a name
that's repeated. It needs Rust 1.89 or later.

## Use it

Add `stet_fuzzsched = { path = "dist/rust" }` to your dependencies. `cargo doc` describes each call.

```rust
use std::{collections::HashMap, time::Duration};
use stet_fuzzsched::{Next, Scheduler, Settings, Verdict};

fn main() -> Result<(), Box<dyn std::error::Error>> {
    let (budget, bonus_per_round, minimum_share) = (10_000, 2_000, 100);
    let mut scheduler = Scheduler::new(&Settings::with_defaults(budget, bonus_per_round))?;
    let vault = scheduler.add_target(minimum_share)?;

    // Report each seed. If it's kept, save it, and delete the inputs that it replaces.
    let mut saved = HashMap::new();
    let (branches, run_time) = ([1, 2, 7], Duration::from_micros(250));
    if let Verdict::Kept(kept) = scheduler.report(vault, &branches, run_time.into())? {
        saved.insert((vault, kept.input), b"deposit 5".to_vec());
        for dropped in kept.dropped {
            saved.remove(&(vault, dropped));
        }
    }

    while let Next::Work(grant) = scheduler.next()? {
        let input = &saved[&(grant.target, grant.input)];
        // Run up to `grant.trials` altered copies of `input` here, and report each like a seed.
        println!("{} trials of {}", grant.trials, input.escape_ascii());
        scheduler.settle(grant.id, grant.trials)?; // Pass the number that you really ran.
    }

    assert_eq!(scheduler.progress()?.spent, budget);
    Ok(())
}
```

[hosts/rust/src/lib.rs](hosts/rust/src/lib.rs) is a whole harness to start from. Like it, keep the
scheduler and the saved inputs behind one lock, and save findings yourself, whatever `report` says.
Settle every grant, even a dead worker's, which `open_grants` lists. `set_paused` takes a target out
of the rounds, and `favored`, `progress` and `target_progress` show how things stand.

## Top it up, or cut it short

`set_budget(total)` sets a new budget at any time, even with grants open or after the end. The
number is the total for the whole engagement, counted from its start, and isn't an amount to add.

```rust
use stet_fuzzsched::{stet::Micros, Next, Scheduler, Settings};

fn main() -> Result<(), Box<dyn std::error::Error>> {
    let mut scheduler = Scheduler::new(&Settings::with_defaults(10_000, 2_000))?;
    let vault = scheduler.add_target(100)?;
    scheduler.report(vault, &[1, 2, 7], Micros(250))?;
    while let Next::Work(grant) = scheduler.next()? {
        scheduler.settle(grant.id, grant.trials)?;
    }
    assert_eq!(scheduler.next()?, Next::Finished);

    // The client buys 5,000 more. If you keep saves, save now, and then start your workers again.
    scheduler.set_budget(15_000)?;
    assert_eq!(scheduler.progress()?.available, 5_000);
    assert!(matches!(scheduler.next()?, Next::Work(_)));

    // The client calls it off. This is the lowest budget that's accepted.
    let now = scheduler.progress()?;
    scheduler.set_budget(now.spent + now.held)?;
    assert_eq!(scheduler.next()?, Next::Wait);
    Ok(())
}
```

The trials available rise or fall by the difference at once. Nothing that was learned is lost, and
open grants are settled as usual. A finished engagement carries on in the same round, with any
shares that were left short and then the rest of its bonus. Workers that were told `Wait` or
`Finished` have to ask again.

A budget below 0 is refused as `Negative`. One below the trials that are spent or held is refused as
`TooLow`, which gives the lowest that would do. A refusal changes nothing, so the old budget is
still being granted. To cut into held trials, have their workers stop and settle first.

## Save it, and resume it

`save(allowance)` returns the whole engagement as bytes, at any time, even with grants open.
`Scheduler::resume` needs only those bytes.

```rust
use stet_fuzzsched::{stet::Micros, Next, Scheduler, Settings};

fn main() -> Result<(), Box<dyn std::error::Error>> {
    let mut scheduler = Scheduler::new(&Settings::with_defaults(10_000, 2_000))?;
    let vault = scheduler.add_target(100)?;
    scheduler.report(vault, &[1, 2, 7], Micros(250))?;

    // Store this and your inputs, safely on disk, before you ask for more work.
    let save = scheduler.save(500)?;
    while let Next::Work(grant) = scheduler.next()? {
        scheduler.settle(grant.id, grant.trials)?;
    }
    assert_eq!(scheduler.next()?, Next::SaveFirst); // Here you'd save again, and carry on.

    // After a crash, load the latest save and the inputs that were stored with it.
    let mut scheduler = Scheduler::resume(&save, None)?;
    for grant in scheduler.open_grants()? {
        scheduler.settle(grant.id, grant.trials)?; // Its worker may have run them all.
    }
    assert_eq!(scheduler.progress()?.spent, 500);
    assert_eq!(scheduler.next()?, Next::SaveFirst);
    Ok(())
}
```

**The allowance** is the most trials that may be granted until the next save. It's from 0 to a
trillion, and any other number is refused. It's cut to the trials that are available, and replaces
any earlier one. Saving changes nothing else. Each grant comes out of the allowance, and is no
larger than what's left of it. Trials that are handed back return to the budget, but not to the
allowance. Once it's used up, a worker that would have got a grant gets `SaveFirst`, and nothing
changes. The other answers come first. An engagement that has never been saved has no such limit.
A new budget never raises the allowance, but cuts it if fewer trials are then available.

**Resuming** gives back the settings, targets, pauses, favored inputs and their ids, rarity,
charges, stalls, what's benched, the round and the open grants. There are three differences:

- The save's whole allowance counts as spent, since it may have been run. If you know how many
  trials were run under grants given after the save, pass `Some(count)`, and only those are spent. A
  count below 0 or above the allowance, as it was cut, is refused. These trials count against no
  target, input, share or bonus. Shares that were owed are still owed, as far as the budget goes.
- No new grant has an id that could have been given after the save, and settling such a lost grant
  is refused.
- The allowance is 0 until you save again.

So a planned stop is a save with an allowance of 0, and loses nothing. However often you crash, the
trials run stay within the budget and no grant id is given twice, so long as you do your part:

- **Store each save before any worker asks for more work.** If that fails, ask for none until
  another has been stored.
- **Save as soon as you change the budget.** A save holds the budget as it then stood, so a crash
  undoes a later change. A cut that's lost no longer limits the trials.
- **Resume from the latest save, in one process.** The library can't tell that a save is stale, or
  has been resumed elsewhere too.
- **Count truly.** Grants that were open at the save are open again, even if you settled them later.
  Settle each with all that was ever run under it, or in full if you don't know. Don't run it
  afresh.
- **Keep your inputs as they were at the save.** Later reports are lost, and their input ids may be
  given again. So an input that was dropped since is needed again, and one that was kept since
  isn't. The sample harness writes the save, its inputs and its findings as one file.

**Choosing an allowance.** It's what a crash can cost the budget, and it also sets how often you
save. So take the trials that you run in the time that you could bear to lose. At 2,000 trials a
second, 600,000 means a save every five minutes. Keep it well above `max_grant` times your workers,
or you'll save for nearly every grant. Keep it well below the budget, or one crash with no count
ends the engagement. Since reports aren't limited, save at once if there's one that you can't lose.

**Bad bytes.** A save that's empty, cut short, lengthened or has a byte changed is refused as
`Damaged`, and one from a newer format as `NewerFormat`. Saves aren't signed or encrypted. A forged
one is refused if it breaks a rule, but one that only lies, say about the budget, is believed.
Saves are written in the second format, and those in the first are still read.

## How it decides

- **What's favored.** An input is kept if it reaches a new branch, or can replace a slower favored
  one. Those that are then unnecessary are dropped, slowest first.
- **Which target.** A round gives every active target its minimum share. Then each grant of the
  round's bonus goes to the target that has had the fewest trials since it last reached a new
  branch.
- **Which input.** The favored one with the lowest (trials so far + 1) × run time × reports that
  reached its rarest branch. So a branch that's ten times as rare earns ten times the time.
- **A branch that isn't reached again,** such as start-up code. Until a report reaches an input's
  rarest branch again, it counts as reached at least once for every four of that input's reported
  trials since. The input then gets twice the time of one whose every trial reaches its own branch.
  Trials count as reported if as many reports came while their grant was open. One hit restores the
  branch's rarity, so one that's reached now and then can still take most of the trials.
- **Stopping early.** If a target reaches a new branch while a grant is open, and some of the
  grant's trials were run, the rest go back to the share or the bonus that they came from. So report
  a discovery before you settle. A grant that's cut short with no discovery still loses the rest of
  its turn.
- **An input that can't run.** A grant that's settled with no trials used costs no budget, but
  counts in full against its input and its target. The input is *benched*: it goes after its
  target's other inputs, until one of them runs or all have failed too. So each input can waste one
  grant for every one that runs, and those come out of its target's share.
- **A target that can't run.** The target is benched too: it gets no more than its minimum share,
  until any grant runs or every active target has failed. Meanwhile a bonus that it leaves unused
  goes to the others, and so does its share, if one of them has none. With one worker, the grants
  that fail in a row before a target is tried are at most two rounds' minimum shares and two for
  each target, whatever the budget or the past. But shares are still granted, so one of 1,000 on a
  one-second input is 1,000 failed grants in each round. Pause a target that you know is broken.
- **How many trials.** At most `max_grant` (1,000), and as many as fit in `grant_time` (a second).

With 65,900 branches and 1,100 favored inputs, a report of 1,000 branches took 9 to 16 µs, and a
grant 13 µs. Both grow in step with the favored inputs: with 40,000, a grant took 1 ms. At the
first size, a save of 3.3 MB took 35 ms, and resuming it 130 ms.
[NOTES.md](NOTES.md) has the finer rules.

## If a call is aborted

A refusal, or an argument that's out of range, changes nothing, and the scheduler carries on. An
*abort* is different. It happens if a call passes a memory limit that you set with `stet::Limits`,
or panics, which is proved to take 2^63 grants with no save. If the machine itself runs out of
memory, the process may end instead.

An abort returns a `CallError`. If its `handles_closed` is true, the scheduler and all that it held
are gone, and every later call on it returns `HandleClosed`, even `progress`. So you never get an
answer from one that's half changed. To carry on, resume from your latest save, as after a crash. If
`save` ends with `AnswerLost`, the new allowance is in force but you have no bytes, so treat it as a
save that couldn't be stored. [hosts/rust/tests/abort.rs](hosts/rust/tests/abort.rs) shows both. The
sample harness just stops, and resumes when it's started again.

## What's proved

- **Coverage.** A target's favored inputs together reach every branch reported for it, and each
  reaches one that no other does. An input is credited with just the branches and the run time that
  were reported for it, and `favored` lists it once with those, under its own id.
- **What to save.** An input is kept exactly when it reaches a new branch, or can replace a slower
  one. It's then favored, under an id that its target has never used, except in reports that a crash
  lost. `dropped` lists exactly the inputs that stopped being favored, once each. So if you save
  what's kept and delete what's dropped, you hold exactly the favored inputs. The counts
  `new_branches`, `branches_seen` and `favored_inputs` are exact.
- **Which input.** A grant is for its target's favored input with the lowest cost, by the formula in
  "How it decides", worked out exactly. Benched inputs come last, and a tie goes to the older. So an
  input with a rare branch is never passed over for one with only commoner branches, unless it's
  benched, slower, has had more trials, or its reported trials keep missing that branch. Each report
  counts once for each of its branches. An input's trials are those that workers hold on it, and
  those charged to it. One that's kept for being faster starts with the most trials of any input
  that it replaces.
- **Budget.** Trials spent and trials held never add up to more than the budget. Settling returns
  exactly the unused trials, and a grant can't be settled twice, or for more than it gave.
- **Changing the budget.** A new budget is accepted exactly when it covers the trials that are spent
  or held. Those available move by the difference, the allowance is cut to them, and nothing else
  changes. A budget that's refused, or is the same as before, changes nothing at all.
- **Minimum shares.** A target is active exactly when a branch has been reported for it and you
  haven't paused it. A round only ends when every active target has been granted its minimum share,
  whether or not those trials were run. The next only begins if the budget can pay them all again,
  and starts with its whole bonus. No bonus is granted while an active target is owed, and those
  that are owed take turns. The last round can still give a target less than its share, or nothing:
  if the budget was too small from the start, if a target joins or is unpaused late, or after a cut
  or a crash.
- **Early stops.** Trials go back to a share or to the bonus exactly as "Stopping early" says,
  except from a grant that was open in a save of the first format.
- **Stalls.** A target only gets more than its minimum if no active target is less stalled, apart
  from benched ones. Its stall is the trials that were charged to it since it last reached a new
  branch, and those in its open grants. Nothing but a new branch resets it.
- **Work that can't run.** Inputs and targets are benched, and come back, exactly as "How it
  decides" says, and their unused trials are passed on as it says. A benched input never goes before
  one of its target's that isn't. A benched target gets only its share while an active one isn't.
- **Charges.** Settling a grant charges its target with the trials that were run, or with all of
  them if none were. It charges its input too, if that's still favored. Those counts stop at
  2^63 - 1.
- **Grants.** A worker gets at least one trial whenever a target is active, a trial is available and
  the allowance isn't used up. It gets as many as `max_grant`, `grant_time`, the budget, the
  allowance and what's left of the share or the bonus allow.
- **Allowance.** A save sets it, cut to what's available, and changes nothing else. Each grant comes
  out of it, and only a save raises it. `SaveFirst` is given exactly when it's all that's lacking.
- **Resuming.** A save that the library wrote is accepted, unless you pass a bad count. It gives
  back all that "Save it, and resume it" lists, with just the three differences given there. The
  proof assumes that two maps behave alike if they have the same entries in the same order.
- **Crashes.** From one save to the next, trials spent and held grow by at most the allowance. Each
  grant's id is higher than those before it, and a resume skips every id that could have been given
  since its save.
- **Bad bytes.** A save that's cut short, lengthened or has one byte changed is refused as damaged.
  Whatever the bytes, `resume` doesn't panic, and all of this list holds of a scheduler that it
  returns, taking the save's word for what happened before.
- **Panics.** No call panics, for any arguments that are in range, until a count of grants or rounds
  passes 2^63 - 1, which can't happen once it has been saved or resumed. That assumes that memory
  doesn't run out.

The proofs are about one call at a time, and leave out the Rust wrapper and the sample harness.
Every call is proved to end, but not how soon.

## What's only tested, or checked at run time

- **Against a plain model,** on small numbers and huge ones: which inputs are dropped when there's a
  choice, and the order of each list.
- **On examples:** that a branch that's ten times as rare ends up with ten times the time.
- **On random cases:** that a resumed scheduler goes on answering as the original would have, and
  that the trials really run, over many crashes and changes of budget, fit the budget in force.
- **What the rules add up to,** also on random cases. A target whose workers stop early runs about
  as many trials as if they hadn't. Each input gets a real part of the trials, beside a branch that
  isn't reached again. Work that can't run takes only so many grants in a row, and the engagement
  finishes if anything can run.
- **From Rust:** up to eight threads, an abort, and killing the sample harness, though not a power
  cut. Also that long paths don't slow a grant down, and that a large save and resume each take
  under a second.

The ranges of arguments are checked on every call, and a save's contents on every resume. The
library takes your word for branches, times and trials used.
