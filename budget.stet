// Accounts for every trial of an engagement: each is available, held by a worker, or spent.
import ./cover { InputId }
import ./target { TargetId }
import ./usage { Count, Trials }

// No two grants of one engagement have the same id.
pub type GrantId = distinct Int

// One worker's job, which is to run up to `trials` altered copies of an input.
pub data Grant { id: GrantId, target: TargetId, input: InputId, trials: Trials }

// Why a grant couldn't be settled. Nothing has changed.
pub type SettleError =
  // It has been settled already, or was never given.
  | not_open(GrantId)
  // The worker says that it ran more trials than it was given. The grant is still open.
  | overrun(Grant)

SettleError is Shown {
  fn text(self) -> Text {
    match self {
      :not_open(id) => "grant {Int(id)} isn't open"
      :overrun(grant) =>
        "grant {Int(grant.id)} was for only {grant.trials.with_noun("trial", "trials")}"
    }
  }
}

// Why the budget wasn't changed. Nothing else has changed either.
pub type BudgetError =
  // It's below 0.
  | negative(Int)
  // It's less than the trials that are spent or held, which add up to `lowest`.
  | too_low(budget: Trials, lowest: Trials)

BudgetError is Shown {
  fn text(self) -> Text {
    match self {
      :negative(budget) => "a budget is at least 0, and not {budget}"
      :too_low(budget, lowest) =>
        "the budget has to cover the {lowest} spent or held, and {budget} doesn't"
    }
  }
}

pub type Budget {
  pub readonly total: Trials,
  pub readonly available: Trials,
  pub readonly spent: Trials = 0,
  pub readonly open: Map<GrantId, Grant> = Map(),
  pub readonly grants_given: Count = 0,

  // The most trials that may be granted until the next save. Before the first, there's no limit.
  pub readonly allowance: Trials? = none,
}
  // **Budget.** No trial appears or vanishes.
  claim @available + @open.values().sum(grant => grant.trials) + @spent == @total
  claim every id, grant in @open { grant.id == id and Int(id) <= @grants_given }
  claim every method except [set_total] { @total == old @total }
  claim every method { @grants_given >= old @grants_given }

  // **Allowance.** There are trials for all of it, and ids for as many grants as it could make.
  claim if @allowance is some(left) {
    left <= @available and @grants_given + left < Int.max_value()
  }

// All that a save holds of a budget.
pub data SavedBudget {
  spent: Trials,
  open: Map<GrantId, Grant>,
  grants_given: Count,
  allowance: Trials,
}

pub spec fn SavedBudget.held(self) -> Int { @open.values().sum(grant => grant.trials) }

pub spec fn SavedBudget.is_sound(self, total: Trials) -> Bool {
  @spent + @held() + @allowance <= total
    and @grants_given + @allowance < Int.max_value()
    and every id, grant in @open { grant.id == id and Int(id) <= @grants_given }
}

pub spec fn Budget.is_saved_as(self, saved: SavedBudget) -> Bool {
  @spent == saved.spent
    and identical(@open, saved.open)
    and @grants_given == saved.grants_given
    and @allowance == saved.allowance
}

pub spec fn trials_for_target(grants: [Grant], target: TargetId) -> Int {
  grants.sum(grant => if grant.target == target { grant.trials } else { 0 })
}

pub spec fn trials_for_input(grants: [Grant], target: TargetId, input: InputId) -> Int {
  grants.sum(grant => if grant.target == target and grant.input == input {
    grant.trials
  } else {
    0
  })
}

pub proof fn held_is_part_of_all(grants: [Grant], target: TargetId, input: InputId) {
  claim trials_for_target(grants, target) <= grants.sum(grant => grant.trials)
  claim trials_for_input(grants, target, input) <= grants.sum(grant => grant.trials)
}

// The trials that are spent, and those that workers hold.
pub spec fn Budget.taken(self) -> Int { @spent + @open.values().sum(grant => grant.trials) }

// The trials in a target's open grants.
pub spec fn Budget.held_for(self, target: TargetId) -> Int {
  trials_for_target(@open.values(), target)
}

// The trials in the open grants for one of its inputs.
pub spec fn Budget.held_on(self, target: TargetId, input: InputId) -> Int {
  trials_for_input(@open.values(), target, input)
}

pub proof fn held_is_in_budget(budget: Budget, target: TargetId, input: InputId) {
  claim budget.held_for(target) <= budget.total - budget.available - budget.spent
  claim budget.held_on(target, input) <= budget.total - budget.available - budget.spent
}

// It holds `trials` more than another budget for one input, and the same for all the rest.
pub spec fn Budget.holds_more(
  self,
  other: Budget,
  target: TargetId,
  input: InputId,
  trials: Int,
) -> Bool {
  every each: TargetId {
    more = if each == target { trials } else { 0 }
    @held_for(each) == other.held_for(each) + more and every id: InputId {
      @held_on(each, id) == other.held_on(each, id) + if id == input { more } else { 0 }
    }
  }
}

pub fn Budget.new(total: Trials) -> Budget {
  claim result.total == total and result.available == total and result.open.is_empty()
  claim result.grants_given == 0 and result.allowance is none

  Budget { total, available: total }
}

// Only trials that are available can be cut, since the others have been run, or may be running.
pub fn Budget.set_total(edit self, total: Int) fails BudgetError {
  if total < 0 { fail :negative(total) }
  lowest = @total - @available
  if total < lowest { fail :too_low(total, lowest) }

  @total = total
  @available = total - lowest

  // The allowance never rises here, since a resume only gives up what the save set aside.
  if @allowance is some(left) { @allowance = min(left, @available) }
}

// The most trials that a grant could have now.
pub fn Budget.grantable(self) -> Trials { @allowance else @available }

// The last id is kept back, since the round's number can be one more than the grants given.
pub fn Budget.has_ids_for(self, allowance: Trials) -> Bool {
  allowance < Int.max_value() - @grants_given
}

pub fn Budget.allow(edit self, allowance: Trials) {
  proved require allowance <= @available and @has_ids_for(allowance)

  @allowance = allowance
}

pub fn Budget.saved(self, allowance: Trials) -> SavedBudget {
  SavedBudget { spent: @spent, open: @open, grants_given: @grants_given, allowance }
}

pub fn Budget.restore(total: Trials, saved: SavedBudget) -> Budget? {
  claim (result is not none) == saved.is_sound(total)
  claim if result is some(restored) { restored.total == total and restored.is_saved_as(saved) }

  SavedBudget { spent, open, grants_given, allowance } = saved
  if not open.all((id, grant) => grant.id == id and Int(id) <= grants_given) { return none }
  available = i128(total) - spent - open.values().sum(grant => i128(grant.trials))
  if allowance > available or allowance >= Int.max_value() - grants_given { return none }
  Budget { total, available: Int(available), spent, open, grants_given, allowance }
}

// Gives up the allowance, of which `used` trials may have been run under grants that are lost. Each
// of its trials could have been a grant, even one that wasn't run, so that many ids are skipped.
pub fn Budget.write_off(edit self, used: Trials) {
  proved require @allowance is some(left) and used <= left
  claim @allowance == 0 and @spent == old @spent + used and identical(@open, old @open)
  claim @grants_given == old @grants_given + (old self).grantable()

  @grants_given += @grantable()
  @available -= used
  @spent += used
  @allowance = 0
}

pub fn Budget.grant(edit self, target: TargetId, input: InputId, trials: Trials) -> Grant {
  require 1 <= trials <= @grantable()
  claim @allowance == (old @allowance).map(left => left - trials)
  claim result.target == target and result.input == input and result.trials == trials
  claim @available == old @available - trials and @spent == old @spent
  claim not (old @open).has(result.id) and @open.get(result.id) == result
  claim every other: GrantId {
    other == result.id or @open.get(other) == (old @open).get(other)
  }

  claim @holds_more(old self, target, input, trials)

  // An id is never used again, so a stale one can't settle a later grant.
  claim Int(result.id) == @grants_given and @grants_given == old @grants_given + 1

  @grants_given = usage.one_more(@grants_given)
  grant = Grant { id: GrantId(@grants_given), target, input, trials }
  @available -= trials
  if @allowance is some(left) { @allowance = left - trials }
  @open[grant.id] = grant
  grant
}

// Closes a grant, and returns it. The trials that weren't used are available again.
pub fn Budget.settle(edit self, id: GrantId, used: Trials) -> Grant fails SettleError {
  claim succeeds == ((old @open).get(id) is some(grant) and used <= grant.trials)
  claim if fails { identical(self, old self) }
  claim @grants_given == old @grants_given and @allowance == old @allowance
  claim if succeeds {
    (old @open).get(id) == result
      and not @open.has(id)
      and @available == old @available + result.trials - used
      and @spent == old @spent + used
  }

  claim every other: GrantId { other == id or @open.get(other) == (old @open).get(other) }

  claim if succeeds {
    (old self).holds_more(self, result.target, result.input, result.trials)
  }

  grant = copy (@open.get(id) else fail :not_open(id))
  if used > grant.trials { fail :overrun(grant) }
  @open.swap_remove(id)
  @available += grant.trials - used
  @spent += used
  grant
}
