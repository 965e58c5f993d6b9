// Gives a grant: begins a round if one is due, and then picks the target, the input and the trials.
part of fuzzsched

// Gives a free worker an input and a number of trials, which are held until the grant is settled.
export fn Scheduler.next(edit self) -> Next {
  claim never panics except [usage.too_many]
  claim before usage.too_many(count) { count == old @round or count == old @budget.grants_given }
  claim before usage.too_many(_) { old @budget.allowance is none }
  claim terminates

  spec was = old @targets
  spec has_trials = old @budget.available > 0
  spec is_allowed = old @budget.allowance != 0

  // A worker is only turned away when there's nothing that it may be given, and then nothing
  // changes.
  claim match result {
    :work(_) => has_trials and was.any(each => each.is_active()) and is_allowed
    :save_first => has_trials and was.any(each => each.is_active()) and not is_allowed
    :no_active_target => has_trials and not was.any(each => each.is_active())
    :wait => not has_trials and not @budget.open.is_empty()
    :finished => @budget.spent == @settings.budget
  }

  claim result is :work(_) or identical(self, old self)

  // Trials that a target is owed are never given away, and a new round can always pay what it owes.
  claim if @round_since(old self).is_new or total_owed(was) <= old @budget.available {
    total_owed(@targets) <= @budget.available
  }

  // Each of these rules is spelled out below.
  claim if result is :work(grant) { @has_booked(old self, grant) }
  claim if result is :work(grant) { @has_kept_rounds(old self, grant) }
  claim if result is :work(grant) { @has_picked_target(old self, grant) }
  claim if result is :work(grant) { has_picked_input(was[Int(grant.target)].corpus, grant) }
  claim if result is :work(grant) { @has_sized(old self, grant) }
  claim if result is :work(grant) { @has_noted(old self, grant) }

  if @budget.available == 0 {
    return if @budget.open.is_empty() { :finished } else { :wait }
  }

  if not @targets.any(each => each.is_active()) { return :no_active_target }
  if @budget.grantable() == 0 { return :save_first }
  if @can_begin_round() {
    @round = usage.one_more(@round)
    @bonus_left = @settings.bonus_per_round
    renew_shares(edit @targets)
  }

  at = next_in_line(@targets)

  // A new round has changed nothing that the steps at the end rely on.
  prove every i, each in @targets { each.since_discovery.held == @budget.held_for(TargetId(i)) }
  prove every i, each in @targets { identical(each.corpus, was[i].corpus) }
  spec before = @targets
  spec books = @budget

  edit chosen = @targets[at]
  Choice { input, run_time, rarest_hits } = chosen.corpus.choose()
  var trials = min(@settings.grant_size(run_time), @budget.grantable())
  var source = Source.leftover
  if chosen.owed > 0 {
    (source, trials) = (:share, min(trials, chosen.owed))
    chosen.owed -= trials
  } else if @bonus_left > 0 {
    (source, trials) = (:bonus, min(trials, @bonus_left))
    @bonus_left -= trials
  }

  proof budget.held_is_in_budget(@budget, TargetId(at), input)
  chosen.corpus.hold(input, trials)
  chosen.since_discovery.hold(trials)
  given = @budget.grant(TargetId(at), input, trials)
  @origins[given.id] = Origin {
    source,
    branches_seen: chosen.corpus.branch_count(),
    reports: chosen.corpus.reports,
    rarest_hits,
  }

  // The targets and the budget still agree on what's held, and on which inputs have been issued.
  prove every i, each in @targets {
    each.since_discovery.held == before[i].since_discovery.held + if i == at { trials } else { 0 }
  }

  prove every i in 0..@targets.size {
    @budget.held_for(TargetId(i)) == books.held_for(TargetId(i)) + if i == at { trials } else { 0 }
  }

  prove every i, each in @targets { each.corpus.reports == was[i].corpus.reports }
  prove every _, open in @budget.open { identical(open, given) or books.open.get(open.id) == open }
  :work(given)
}

// A round that can't pay every minimum share never begins. The last one runs on instead, and what's
// left of the budget goes the same way as its bonus.
fn Scheduler.can_begin_round(self) -> Bool {
  @bonus_left == 0
    and not @targets.any(each => each.is_owed())
    and can_pay_minimums(@targets, @budget.available)
}

fn Settings.grant_size(self, run_time: RunTime) -> GrantSize {
  (@grant_time.micros() / cover.micros_per_trial(run_time)).clamp(1, @max_grant)
}

// The round that a grant was given in. `bonus` is what it had left just before the grant.
spec data Round { is_new: Bool, bonus: Int }

spec fn Scheduler.round_since(self, earlier: Scheduler) -> Round {
  is_new = @round != earlier.round
  Round { is_new, bonus: if is_new { @settings.bonus_per_round } else { earlier.bonus_left } }
}

spec fn Scheduler.has_booked(self, earlier: Scheduler, grant: Grant) -> Bool {
  // **Budget.** A grant's trials come out of those that are available, and are on the books.
  is_paid_for = 1 <= grant.trials <= @settings.max_grant
    and @budget.available == earlier.budget.available - grant.trials
    and @budget.spent == earlier.budget.spent
    and not earlier.budget.open.has(grant.id)
    and @budget.open.get(grant.id) == grant

  // **Allowance.** They come out of that too, if there is one.
  is_allowed = match earlier.budget.allowance {
    some(left) => grant.trials <= left and @budget.allowance == left - grant.trials
    none => @budget.allowance is none
  }

  // Its id is higher than any before it.
  has_next_id = Int(grant.id) == @budget.grants_given
    and @budget.grants_given == earlier.budget.grants_given + 1

  is_paid_for and is_allowed and has_next_id
}

// **Minimum share.**
spec fn Scheduler.has_kept_rounds(self, earlier: Scheduler, grant: Grant) -> Bool {
  round = @round_since(earlier)
  was = earlier.targets

  // The next round begins just when no bonus is left, no active target is owed anything, and the
  // budget can pay for it.
  is_round_due = earlier.bonus_left == 0
    and total_minimum(was) <= earlier.budget.available
    and every each in was { not each.is_active() or each.owed == 0 }

  // Each target is then owed its whole share again, and only a grant to that target pays it off.
  has_paid_share = every at, each in was {
    paid = if at == Int(grant.target) { grant.trials } else { 0 }
    @targets[at].owed == max(each.due(round.is_new) - paid, 0)
  }

  // A round starts with its whole bonus. Just the trials beyond a minimum come out of it, so it
  // can't drag a round out.
  is_bonus = was[Int(grant.target)].due(round.is_new) == 0 and round.bonus > 0
  has_paid_bonus = @bonus_left == round.bonus - if is_bonus { grant.trials } else { 0 }

  @round == earlier.round + Int(is_round_due) and has_paid_share and has_paid_bonus
}

spec fn Scheduler.has_picked_target(self, earlier: Scheduler, grant: Grant) -> Bool {
  round = @round_since(earlier)
  served = earlier.targets[Int(grant.target)]
  is_within_share = grant.trials <= served.due(round.is_new)

  // Targets that are owed take turns, and then the least stalled goes. A tie goes to the older.
  is_first = every at, other in earlier.targets {
    if other.is_active() {
      (served.place(round.is_new), Int(grant.target)) <= (other.place(round.is_new), at)
    }
  }

  // **Stalls.** A target only gets more than its minimum if no active one is owed, or less stalled,
  // apart from any that it goes before because they're benched.
  has_earned_more = every other in earlier.targets {
    not other.is_active()
      or (other.due(round.is_new) == 0
        and (served.is_benched, served.stalled_for()) <= (other.is_benched, other.stalled_for()))
  }

  // **Work that can't run.** However little it has stalled, a benched target only gets its share
  // while one isn't benched.
  must_wait = served.is_benched
    and any other in earlier.targets { other.is_active() and not other.is_benched }

  served.is_active() and is_first and (is_within_share or (has_earned_more and not must_wait))
}

spec fn has_picked_input(served: Corpus, grant: Grant) -> Bool {
  // **Rarity.** It's its target's first choice among the favored inputs.
  is_first = any member in served.cover.members {
    member.input.id == grant.input and served.is_first_choice(member.input)
  }

  // **Work that can't run.** However cheap a benched input is, it never goes before one that isn't.
  must_wait = served.benched.has(grant.input)
    and any member in served.cover.members { not served.benched.has(member.input.id) }

  is_first and not must_wait
}

// A grant is as large as the settings, the budget, the allowance and what's left of its share or
// bonus allow.
spec fn Scheduler.has_sized(self, earlier: Scheduler, grant: Grant) -> Bool {
  round = @round_since(earlier)
  served = earlier.targets[Int(grant.target)]
  due = served.due(round.is_new)
  left = if due > 0 {
    due
  } else if round.bonus > 0 {
    round.bonus
  } else {
    earlier.budget.available
  }

  most = min(earlier.budget.available, earlier.budget.allowance else Int.max_value())
  any member in served.corpus.cover.members {
    fit = max(@settings.grant_time.micros() / max(member.input.run_time.micros(), 1), 1)
    member.input.id == grant.input
      and grant.trials == min(min(fit, @settings.max_grant), min(left, most))
  }
}

spec fn Scheduler.has_noted(self, earlier: Scheduler, grant: Grant) -> Bool {
  round = @round_since(earlier)
  served = earlier.targets[Int(grant.target)]
  due = served.due(round.is_new)

  // Its origin is noted truly, and the other grants keep theirs.
  has_origin = @origins.get(grant.id) is some(origin)
    and (origin.source is :share) == (due > 0)
    and (origin.source is :bonus) == (due == 0 and round.bonus > 0)
    and origin.branches_seen == served.corpus.branches_hit()
    and origin.reports == served.corpus.reports
    and (any member in served.corpus.cover.members {
      member.input.id == grant.input
        and served.corpus.are_rarest_hits(member.input, origin.rarest_hits)
    })
    and every id: GrantId {
      id == grant.id or @origins.get(id) == earlier.origins.get(id)
    }

  // The trials count against its input, and no other.
  is_held = every at, each in earlier.targets {
    held = if at == Int(grant.target) { grant.trials } else { 0 }
    @targets[at].corpus.has_added(each.corpus, grant.input, held, charge: 0)
      and @targets[at].corpus.has_misses_of(each.corpus)
  }

  has_origin and is_held
}
