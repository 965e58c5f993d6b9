// Settles a grant: charges for it, counts its misses, returns the rest and benches what didn't run.
part of fuzzsched

// Closes a grant, of which `used` trials were run, and returns the rest to the budget. Every
// grant has to be settled, even if its worker has died. If none were run, its input and its target
// are charged as if all had been, and wait for the others to have a turn. If you stop at a
// discovery, report it first, and the rest then goes back to the share or the bonus that it came
// from.
export fn Scheduler.settle(edit self, grant: GrantId, used: Trials) fails SettleError {
  claim never panics
  claim terminates

  // **Refunds.** Exactly the unused trials come back, and the grant can't be settled again.
  claim match (old @budget).open.get(grant) {
    some(given) if used <= given.trials => succeeds
      and not @budget.open.has(grant)
      and @budget.available == old @budget.available + given.trials - used
      and @budget.spent == old @budget.spent + used
    else => fails and identical(self, old self)
  }

  // **Allowance.** They don't come back to that.
  claim @budget.allowance == old @budget.allowance

  claim every id: GrantId { id == grant or @origins.get(id) == (old @origins).get(id) }

  // Each of these rules is spelled out below.
  claim if succeeds and (old @budget).open.get(grant) is some(given) {
    @has_charged(old self, given, used)
      and @has_counted_misses(old self, given, used)
      and @has_returned_rest(old self, given, used)
      and @has_benched_input(old self, given, used)
      and @has_benched_target(old self, given, used)
  }

  closed = @budget.settle(grant, used)
  at = Int(closed.target)
  edit served = @targets[at]
  served.charge(closed.input, closed.trials, used)

  if @origins.swap_remove(grant) is some(origin) {
    reported = min(used, served.corpus.reports - origin.reports)
    if reported > 0 {
      served.corpus.add_misses(closed.input, origin.rarest_hits, reported)
    }

    // Later rounds may have begun by now, so a share or the bonus can grow past its usual size.
    rest = closed.trials - used
    match origin.destination(@targets, at, has_run: used > 0) {
      :share => @targets[at].owed = @targets[at].owed.saturating_add(rest)
      :bonus => @bonus_left = @bonus_left.saturating_add(rest)
      :leftover => {}
    }
  }

  // These come last, since `destination` has to see the bench before it's cleared.
  @targets[at].corpus.end_turn(closed.input, has_run: used > 0)
  target.end_turn(edit @targets, at, has_run: used > 0)
}

// Returns the part of the round that gets the unused trials of a grant to the target at `served`.
// If that's `:leftover`, they only return to the budget.
fn Origin.destination(self, targets: [Target], served: Size, has_run: Bool) -> Source {
  proved require served < targets.size
  claim if has_run {
    result
      == if targets[served].corpus.branches_hit() > @branches_seen { @source } else { :leftover }
  } else {
    can_pass = any at, other in targets { at != served and @source.can_pass_to(other) }
    result == if can_pass { :bonus } else { :leftover }
  }

  if has_run {
    has_discovered = targets[served].corpus.branch_count() > @branches_seen
    return if has_discovered { @source } else { :leftover }
  }

  for at, other in targets {
    if @source.can_pass_to(other) and at != served { return :bonus }
  }

  :leftover
}

// Says whether a grant that came back unused should join the bonus, for another target's sake. One
// that has a minimum share doesn't need someone else's, since the next round gives it a turn.
fn Source.can_pass_to(self, other: Target) -> Bool {
  match self {
    :share => other.is_ready() and other.minimum_share == 0
    :bonus => other.is_ready()
    :leftover => false
  }
}

// **Stalls.** The trials that were run, or the whole grant if none were, count against its target
// and its input, and no other. So no grant is free.
spec fn Scheduler.has_charged(self, earlier: Scheduler, given: Grant, used: Trials) -> Bool {
  counted = if used > 0 { used } else { given.trials }
  every at, was in earlier.targets {
    (held, charge) = if at == Int(given.target) { (-given.trials, counted) } else { (0, 0) }
    @targets[at].corpus.has_added(was.corpus, given.input, held, charge)
      and @targets[at].since_discovery.charged == capped(was.since_discovery.charged + charge)
  }
}

// **Rarity.** Its input's misses grow by the trials that were run, but by no more than its
// target's reports while it was open.
spec fn Scheduler.has_counted_misses(self, earlier: Scheduler, given: Grant, used: Trials) -> Bool {
  every at, was in earlier.targets {
    if at == Int(given.target)
        and earlier.origins.get(given.id) is some(origin)
        and min(used, was.corpus.reports - origin.reports) > 0 {
      reported = min(used, was.corpus.reports - origin.reports)
      @targets[at].corpus.has_added_misses(was.corpus, given.input, origin.rarest_hits, reported)
    } else {
      @targets[at].corpus.has_misses_of(was.corpus)
    }
  }
}

spec fn Scheduler.has_returned_rest(self, earlier: Scheduler, given: Grant, used: Trials) -> Bool {
  origin = earlier.origins.get(given.id)
  seen = earlier.targets[Int(given.target)].corpus.branches_hit()

  // **Early stops.** If its target has made a discovery, a grant that ran only costs its share or
  // the bonus what it ran.
  has_stopped_early = used > 0 and seen > (origin?.branches_seen else seen)
  to_share = has_stopped_early and origin?.source == :share

  // **Work that can't run.** It costs no bonus while another target is ready for that, and its
  // share is passed on if one that's ready has none.
  is_passed_on = used == 0 and any at, other in earlier.targets {
    at != Int(given.target)
      and other.is_active()
      and not other.is_benched
      and (origin?.source == :bonus or (origin?.source == :share and other.minimum_share == 0))
  }

  // No other trials go back to a share or to the bonus.
  to_bonus = is_passed_on or (has_stopped_early and origin?.source == :bonus)
  rest = given.trials - used
  @bonus_left == capped(earlier.bonus_left + if to_bonus { rest } else { 0 })
    and every at, was in earlier.targets {
      @targets[at].owed
        == capped(was.owed + if to_share and at == Int(given.target) { rest } else { 0 })
    }
}

// **Work that can't run.** An input that didn't run waits for the others of its target.
spec fn Scheduler.has_benched_input(self, earlier: Scheduler, given: Grant, used: Trials) -> Bool {
  every at, was in earlier.targets {
    if at == Int(given.target) {
      @targets[at].corpus.has_ended_turn(was.corpus, given.input, has_run: used > 0)
    } else {
      identical(@targets[at].corpus.benched, was.corpus.benched)
    }
  }
}

// A target waits in the same way, until any grant is run, or no other active one is left to try.
spec fn Scheduler.has_benched_target(self, earlier: Scheduler, given: Grant, used: Trials) -> Bool {
  is_another_due = any at, other in earlier.targets {
    at != Int(given.target) and other.is_active() and not other.is_benched
  }

  every at, was in earlier.targets {
    @targets[at].is_benched
      == (used == 0 and is_another_due and (at == Int(given.target) or was.is_benched))
  }
}
