// Decides which saved inputs a fuzzing harness should mutate next, and for how many trials.

// A panic would cost the harness its scheduler, in the middle of an engagement.
must only panic explicitly

part granting, saving, settling

import bytes { Bytes }
import ./budget { Budget, BudgetError, Grant, GrantId, SavedBudget, SettleError }
import ./corpus { Choice, Corpus, Verdict }
import ./cover { Branch, InputId, RunTime }
import ./envelope
import ./target {
  SavedTarget, Target, TargetId, can_pay_minimums, next_in_line, renew_shares, total_minimum,
  total_owed,
}
import ./usage { Count, Trials, capped }

pub type GrantSize = Int where it >= 1

pub data Settings {
  // The most trials that the engagement may run, over all its targets. `set_budget` changes it.
  budget: Trials,

  // A round gives each active target its minimum share, and then this many more trials to those
  // that are least stalled.
  bonus_per_round: Trials,

  // The most trials in one grant.
  max_grant: GrantSize = 1000,

  // A slow input gets only as many trials at once as should fit in this time, but at least one.
  grant_time: RunTime = 1s,
}

// What a free worker should do.
pub type Next =
  // Run these trials, and then call `settle`.
  | work(Grant)
  // Other workers hold all the trials that are left. Ask again after a `settle` or a top-up.
  | wait
  // There are trials left, but no target is active.
  | no_active_target
  // The whole budget has been spent. There's only more work if `set_budget` raises it.
  | finished
  // There's work, but the allowance is used up. Call `save`, store the bytes, and ask again.
  | save_first

// Why a call was refused. A refused call changes nothing.
pub type Refusal =
  | unknown_target(TargetId)
  // The target has had 2^63 - 1 reports, which takes centuries or a forged save.
  | too_many_reports

Refusal is Shown {
  fn text(self) -> Text {
    match self {
      :unknown_target(id) => "there's no target {Int(id)}"
      :too_many_reports => "the target has had too many reports to count"
    }
  }
}

// A favored input, as it was reported, but with each branch listed once.
pub data Favored { input: InputId, branches: List<Branch>, run_time: RunTime }

// `available`, `held` and `spent` add up to the budget.
pub data Progress { round: Int, available: Trials, held: Trials, spent: Trials }

pub data TargetProgress {
  // It's active if it has a favored input and isn't paused.
  is_active: Bool,
  branches_seen: Size,
  favored_inputs: Size,

  // The trials used in the grants that have been settled since it last reached a new branch. One
  // that came back wholly unused counts in full.
  trials_since_discovery: Trials,
}

// The part of a round that a grant's trials came out of. The last round can run on past both.
type Source = share | bonus | leftover

// How things stood when a grant was given, which settling it has to know.
data Origin {
  source: Source,
  branches_seen: Size,
  reports: Count,

  // How many of those reports had reached the input's rarest branch.
  rarest_hits: Count,
}

// Schedules one engagement. The workers share it, and the harness keeps the inputs' bytes.
pub type Scheduler {
  settings: Settings,
  budget: Budget,
  targets: List<Target> = [],
  round: Int = 1,
  bonus_left: Trials,

  // Each open grant has one, unless it was resumed from a save in the first format.
  origins: Map<GrantId, Origin> = Map(),
}
  // **Budget.** The trials that are spent, and those that workers hold, never exceed the budget.
  claim @budget.spent + @budget.open.values().sum(grant => grant.trials) <= @settings.budget
  claim @budget.total == @settings.budget
  claim every method except [set_budget] { @settings == old @settings }
  claim every method except [add_target] { @targets.size == (old @targets).size }
  claim every method except [next, settle, save, set_budget] { identical(@budget, old @budget) }

  // **Crashes.** Until the next save, no call can use a trial or an id that the last one didn't set
  // aside, and those are what a resume gives up.
  claim every method except [save] {
    if old @budget.allowance is some(had) {
      @budget.allowance is some(left)
        and @budget.taken() + left <= (old @budget).taken() + had
        and @budget.grants_given + left <= old @budget.grants_given + had
    }
  }
  claim every method except [next] { @budget.grants_given == old @budget.grants_given }

  // A grant's origin is kept as it was, until the grant is settled.
  claim every id, _ in @origins { @budget.open.has(id) }
  claim every method except [next, settle] { identical(@origins, old @origins) }

  // No round is without a grant, so the ids that a save sets aside keep rounds in range too.
  claim 1 <= @round <= @budget.grants_given + 1

  // **Minimum share.** Only `next` can end a round, or lower what a target is owed.
  claim every method except [next] { @round == old @round }
  claim every method except [next, settle] {
    @bonus_left == old @bonus_left
      and every at, was in old @targets { at < @targets.size and @targets[at].owed == was.owed }
  }
  claim every method {
    every at, was in old @targets {
      at < @targets.size and @targets[at].minimum_share == was.minimum_share
    }
  }
  claim every method except [set_paused] {
    every at, was in old @targets {
      at < @targets.size and @targets[at].is_paused == was.is_paused
    }
  }

  // **Covering.** No call loses a branch.
  claim every method {
    every at in 0..(old @targets).size {
      at < @targets.size and every branch: Branch {
        if (old @targets)[at].corpus.cover.reaches(branch) {
          @targets[at].corpus.cover.reaches(branch)
        }
      }
    }
  }
  claim every method except [report] {
    every at, was in old @targets {
      at < @targets.size and identical(@targets[at].corpus.cover, was.corpus.cover)
    }
  }

  // **Rarity.** Only a report changes how common a branch is.
  claim every method except [report] {
    every at, was in old @targets {
      at < @targets.size
        and every branch: Branch { @targets[at].corpus.hits(branch) == was.corpus.hits(branch) }
    }
  }
  claim every method except [report, next, settle] {
    every at, was in old @targets {
      at < @targets.size and identical(@targets[at].corpus, was.corpus)
    }
  }

  // **Work that can't run.** Only settling a grant changes what's benched.
  claim every method except [settle] {
    every at, was in old @targets {
      at < @targets.size
        and @targets[at].is_benched == was.is_benched
        and identical(@targets[at].corpus.benched, was.corpus.benched)
    }
  }

  // **Stalls.** The trials that count as held, for a target or an input, are those of its open
  // grants.
  claim every _, grant in @budget.open {
    1 <= grant.trials <= @settings.max_grant
      and 0 <= Int(grant.target) < @targets.size
      and @targets[Int(grant.target)].corpus.has_issued(grant.input)
  }
  claim every at, each in @targets { each.since_discovery.held == @budget.held_for(TargetId(at)) }
  claim every at, each in @targets {
    every id: InputId {
      if each.corpus.usage(id) is some(usage) { usage.held == @budget.held_on(TargetId(at), id) }
    }
  }

  // Only a report can end a stall, and only settling a grant adds to what it's charged.
  claim every method except [report, settle] {
    every at, was in old @targets {
      at < @targets.size and @targets[at].since_discovery.charged == was.since_discovery.charged
    }
  }

  // **Ids.** An id that has been used stays used, even once its input is dropped.
  claim every method {
    every at, was in old @targets {
      at < @targets.size and every id: InputId {
        if was.corpus.has_issued(id) { @targets[at].corpus.has_issued(id) }
      }
    }
  }

export fn Scheduler.new(settings: Settings) -> Scheduler {
  claim never panics
  claim terminates
  claim result.settings == settings and result.budget.available == settings.budget
  claim result.targets.is_empty() and result.budget.open.is_empty()
  claim result.round == 1 and result.bonus_left == settings.bonus_per_round

  Scheduler { settings, budget: Budget.new(settings.budget), bonus_left: settings.bonus_per_round }
}

// Adds a target that gets at least `minimum_share` trials in each round, starting with this one. It
// becomes active when its first input is kept.
export fn Scheduler.add_target(edit self, minimum_share: Trials) -> TargetId {
  claim never panics
  claim terminates
  claim @targets[Int(result)].minimum_share == minimum_share
  claim @targets[Int(result)].owed == minimum_share

  // It's a new target, which isn't paused or stalled, and has seen nothing.
  claim Int(result) == (old @targets).size and @targets.size == Int(result) + 1
  claim not @targets[Int(result)].is_paused and @targets[Int(result)].stalled_for() == 0
  claim every branch: Branch { @targets[Int(result)].corpus.hits(branch) == 0 }
  claim not @targets[Int(result)].is_benched and @targets[Int(result)].corpus.benched.is_empty()

  @targets.push(Target { corpus: Corpus.new(), minimum_share, owed: minimum_share })
  TargetId(@targets.size - 1)
}

// Stops handing out a target, or starts again. It keeps its inputs, and can still be reported on.
// Its open grants still have to be settled.
export fn Scheduler.set_paused(edit self, target: TargetId, is_paused: Bool) fails Refusal {
  claim never panics
  claim terminates
  claim succeeds == (0 <= Int(target) < (old @targets).size)
  claim if succeeds {
    every at, was in old @targets {
      @targets[at].is_paused == if at == Int(target) { is_paused } else { was.is_paused }
    }
  } else {
    identical(self, old self)
  }

  at = @position(target)
  @targets[at].is_paused = is_paused
}

// Sets a new total for the whole engagement, counted from its start, even if it has finished. It
// can't be less than the trials that are spent or held. If you save the engagement, save again
// now, or a crash would bring the old budget back.
export fn Scheduler.set_budget(edit self, total: Int) fails BudgetError {
  claim never panics
  claim terminates

  // **Budget.** It's refused just when the trials that are spent or held wouldn't fit.
  claim if total < 0 {
    fails :negative(_)
  } else if total < (old @budget).taken() {
    fails :too_low(_, lowest) and lowest == (old @budget).taken()
  } else {
    succeeds
      and @settings == Settings { ..old @settings, budget: total }
      and @budget.available == old @budget.available + total - old @settings.budget
  }

  // Nothing that was learned is lost, and no trial that's spent or held is forgotten.
  claim identical(self, Scheduler { ..old self, settings: @settings, budget: @budget })
  claim @budget.spent == old @budget.spent and identical(@budget.open, old @budget.open)
  claim if fails or total == old @settings.budget { identical(self, old self) }

  // **Allowance.** It's cut to the trials that are available, and is never raised.
  claim @budget.allowance == (old @budget.allowance).map(left => min(left, @budget.available))

  @budget.set_total(total)
  @settings.budget = @budget.total
}

// Records the branches that one run of an input reached, in any order, and how long it took. Report
// the seeds first. Rarity is judged from these reports, so report every trial if you can afford to,
// before you settle its grant. Reporting costs no trials.
export fn Scheduler.report(
  edit self,
  target: TargetId,
  branches: [Branch],
  run_time: RunTime,
) -> Verdict fails Refusal {
  claim never panics
  claim terminates

  claim succeeds
    == (0 <= Int(target) < (old @targets).size
      and (old @targets)[Int(target)].corpus.reports < Int.max_value())

  claim if fails { identical(self, old self) }

  // **Covering.** Each branch that's reported is reached by a favored input.
  claim if succeeds {
    every branch in branches { @targets[Int(target)].corpus.cover.reaches(branch) }
  }

  // An input only becomes favored when the harness is told to save it, and is credited with just
  // the branches and the run time that were reported for it.
  claim if succeeds {
    every at, was in old @targets {
      if at == Int(target) {
        @targets[at].corpus.follows(was.corpus, branches, run_time, result)
      } else {
        identical(@targets[at], was)
      }
    }
  }

  // **Ids.** The harness is told exactly which input to save, and which to delete.
  claim if succeeds {
    @targets[Int(target)].corpus.is_told_by((old @targets)[Int(target)].corpus, result)
  }

  claim if succeeds {
    (result is :kept(_)) == (old @targets)[Int(target)].corpus.would_keep(branches, run_time)
  }

  claim if succeeds and result is :kept(kept) {
    kept.new_branches
      == @targets[Int(target)].corpus.branches_hit()
        - (old @targets)[Int(target)].corpus.branches_hit()
  }

  // **Rarity.** The counts that inputs are chosen by are kept true.
  claim if succeeds {
    @targets[Int(target)].corpus.has_counted((old @targets)[Int(target)].corpus, branches, result)
  }

  // Being faster wipes out no trials, whether their grants are open or settled. Otherwise ground
  // that has just been worked on would go ahead of rarer branches.
  claim if succeeds and result is :kept(kept) and kept.new_branches == 0 {
    was = (old @targets)[Int(target)].corpus
    every id in kept.dropped {
      @targets[Int(target)].corpus.trials_against(kept.input) >= was.trials_against(id)
    }
  }

  // **Stalls.** A branch that no earlier report reached ends the stall, and nothing else does.
  claim if succeeds {
    was = (old @targets)[Int(target)]
    is_discovery = any branch in branches { was.corpus.hits(branch) == 0 }
    @targets[Int(target)].since_discovery.charged
      == if is_discovery { 0 } else { was.since_discovery.charged }
  }

  at = @position(target)
  if @targets[at].corpus.reports == Int.max_value() { fail :too_many_reports }

  // If the input is kept, no open grant is for it, since its id hasn't been issued.
  prove every id: InputId {
    @targets[at].corpus.has_issued(id) or @budget.held_on(target, id) == 0
  }

  verdict = @targets[at].corpus.report(branches, run_time)
  if verdict is :kept(kept) and kept.new_branches > 0 { @targets[at].since_discovery.charged = 0 }
  verdict
}

// Lists a target's favored inputs, slowest first. Between them, they reach every branch that has
// been reported for it.
export fn Scheduler.favored(self, target: TargetId) -> List<Favored> fails Refusal {
  claim never panics
  claim terminates
  claim succeeds == (0 <= Int(target) < @targets.size)
  claim if succeeds {
    every branch: Branch {
      @targets[Int(target)].corpus.cover.reaches(branch)
        == result.any(each => each.branches.has(branch))
    }
  }

  // Each favored input is listed once, under its own id, with its own branches and run time.
  claim if succeeds {
    members = @targets[Int(target)].corpus.cover.members
    result.size == members.size and every at, member in members {
      result[at].input == member.input.id
        and result[at].run_time == member.input.run_time
        and every branch: Branch {
          result[at].branches.count_of(branch) == Int(member.input.branches.has(branch))
        }
    }
  }

  @targets[@position(target)].corpus.cover.members.map(member => {
    input = member.input
    Favored { input: input.id, branches: input.branches.keys(), run_time: input.run_time }
  })
}

export fn Scheduler.progress(self) -> Progress {
  claim never panics
  claim terminates
  claim result.round == @round
  claim result.available == @budget.available and result.spent == @budget.spent
  claim result.held == @budget.open.values().sum(grant => grant.trials)

  held = @budget.total - @budget.available - @budget.spent
  Progress { round: @round, available: @budget.available, held, spent: @budget.spent }
}

export fn Scheduler.target_progress(self, target: TargetId) -> TargetProgress fails Refusal {
  claim never panics
  claim terminates
  claim succeeds == (0 <= Int(target) < @targets.size)
  claim if succeeds {
    result.is_active == @targets[Int(target)].is_active()
      and result.branches_seen == @targets[Int(target)].corpus.branches_hit()
      and result.favored_inputs == @targets[Int(target)].corpus.cover.members.size
      and result.trials_since_discovery == @targets[Int(target)].since_discovery.charged
  }

  found = @targets[@position(target)]
  TargetProgress {
    is_active: found.is_active(),
    branches_seen: found.corpus.branch_count(),
    favored_inputs: found.corpus.cover.members.size,
    trials_since_discovery: found.since_discovery.charged,
  }
}

// Lists the grants that haven't been settled, oldest first, so that a dead worker's can be found.
export fn Scheduler.open_grants(self) -> List<Grant> {
  claim never panics
  claim terminates
  claim is_permutation(result, @budget.open.values())

  @budget.open.values().sorted_by(grant => Int(grant.id))
}

fn Scheduler.position(self, target: TargetId) -> Size fails Refusal {
  if not 0 <= Int(target) < @targets.size { fail :unknown_target(target) }
  Int(target)
}
