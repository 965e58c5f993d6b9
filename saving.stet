// Saves an engagement as bytes, and resumes it from them.
part of fuzzsched

const max_allowance = 1_000_000_000_000

// Why an engagement wasn't saved. Nothing has changed.
pub type SaveError =
  // It's below 0, or above a trillion.
  | bad_allowance(Int)
  // There are fewer grant ids left than the allowance could use. That takes nine million crashes,
  // each with the largest allowance, and a smaller one may still fit.
  | out_of_ids

SaveError is Shown {
  fn text(self) -> Text {
    match self {
      :bad_allowance(allowance) => "an allowance is from 0 to a trillion, and not {allowance}"
      :out_of_ids => "there are too few grant ids left for that allowance"
    }
  }
}

// Why a save wasn't resumed.
pub type ResumeError =
  // The bytes aren't a whole save, as it was written.
  | damaged
  // It's in this version of the format, which only a later release can read.
  | newer_format(u32)
  // The count of trials is below 0, or above the save's allowance, after any cut.
  | bad_count(count: Int, allowance: Trials)

ResumeError is Shown {
  fn text(self) -> Text {
    match self {
      :damaged => "the save is damaged"
      :newer_format(version) => "the save is in a newer format, version {version}"
      :bad_count(count, allowance) => "the count has to be from 0 to {allowance}, and not {count}"
    }
  }
}

// The body of a save. Any change to it, or to a type in it, needs a new `envelope.current_version`.
// The fields that the first format lacks have defaults, which is how it's still read.
data Saved is Bytes {
  settings: Settings,
  budget: SavedBudget,
  targets: List<SavedTarget>,
  round: Int,
  bonus_left: Trials,
  origins: Map<GrantId, Origin> = Map(),
}

// A scheduler could have been saved as this. Its checksum can't show that, since it can be forged.
spec fn Saved.is_sound(self) -> Bool {
  @budget.is_sound(@settings.budget)
    and @budget.allowance <= max_allowance
    and 1 <= @round <= @budget.grants_given + 1
    and (every id, _ in @origins { @budget.open.has(id) })
    and (every each in @targets { each.corpus.is_sound() })
    and every _, grant in @budget.open {
      grant.trials >= 1 and grant.trials <= @settings.max_grant and is_for_one_of(grant, @targets)
    }
}

spec fn is_for_one_of(grant: Grant, targets: [SavedTarget]) -> Bool {
  0 <= Int(grant.target) < targets.size
    and Int(grant.input) <= targets[Int(grant.target)].corpus.reports
}

// Apart from its budget, which a crash changes, the scheduler is just as the save says.
spec fn Scheduler.has_work_of(self, saved: Saved) -> Bool {
  @settings == saved.settings
    and @round == saved.round
    and @bonus_left == saved.bonus_left
    and identical(@origins, saved.origins)
    and are_saved_as(@targets, saved.targets)
}

spec fn are_saved_as(targets: [Target], saved: [SavedTarget]) -> Bool {
  targets.size == saved.size and every at, each in saved { targets[at].is_saved_as(each) }
}

// **Resuming.** Only the trials that are spent, the next id and the allowance differ from the save.
spec fn Scheduler.resumes(self, saved: Saved, lost: Int) -> Bool {
  @has_work_of(saved)
    and identical(@budget.open, saved.budget.open)
    and @budget.spent == saved.budget.spent + lost
    and @budget.grants_given == saved.budget.grants_given + saved.budget.allowance
    and @budget.allowance == 0
}

spec fn is_readable(save: [u8]) -> Bool {
  envelope.is_intact(save) and 1 <= envelope.version_of(save) <= envelope.current_version
}

spec fn is_save_of(save: [u8], saved: Saved) -> Bool {
  is_readable(save) and bytes.spells(envelope.body_of(save), saved) and saved.is_sound()
}

// Returns the whole engagement as bytes. Store them before you ask for more work, together with the
// favored inputs as they are now. Until the next save, at most `allowance` trials are granted, and
// a crash costs that many. It's from 0 to a trillion, and is cut to the trials that are available.
export fn Scheduler.save(edit self, allowance: Int) -> List<u8> fails SaveError {
  claim never panics
  claim terminates

  spec in_force = min(allowance, old @budget.available)
  claim if not 0 <= allowance <= 1_000_000_000_000 {
    fails :bad_allowance(_)
  } else if old @budget.grants_given + in_force >= Int.max_value() {
    fails :out_of_ids
  } else {
    succeeds and @budget.allowance == in_force
  }

  // Saving changes nothing else.
  claim if fails { identical(self, old self) }
  claim identical(self, Scheduler { ..old self, budget: @budget })
  claim @budget.spent == old @budget.spent
    and identical(@budget.open, old @budget.open)
    and @budget.grants_given == old @budget.grants_given

  // **Resuming.** The bytes hold the scheduler as it now stands, and will be accepted.
  claim if succeeds {
    any saved: Saved {
      is_save_of(result, saved) and @has_work_of(saved) and @budget.is_saved_as(saved.budget)
    }
  }

  if not 0 <= allowance <= max_allowance { fail :bad_allowance(allowance) }
  cut = min(allowance, @budget.available)
  if not @budget.has_ids_for(cut) { fail :out_of_ids }

  // The one change comes last, so that an abort before it doesn't close the scheduler.
  wrapped = envelope.wrap(envelope.current_version, bytes.encode(@saved(cut)))
  @budget.allow(cut)
  wrapped
}

// Returns the scheduler as it stood at a save, which has to be the latest. The save's allowance
// counts as spent, or just `trials_run`, if you know how many were run under grants given after the
// save. Grants that were open at the save are open again. Save again before you ask for work.
export fn Scheduler.resume(save: [u8], trials_run: Int?) -> Scheduler fails ResumeError {
  // **Bad bytes.** Whatever they are, what's returned keeps all the claims on Scheduler.
  claim never panics
  claim terminates
  claim if not envelope.is_intact(save) {
    fails :damaged
  } else if envelope.version_of(save) > envelope.current_version {
    fails :newer_format(_)
  }

  claim if is_readable(save) and bytes.try_decode<Saved>(envelope.body_of(save)) returns read_back {
    if read_back is some(saved) and saved.is_sound() {
      lost = trials_run else saved.budget.allowance
      if 0 <= lost <= saved.budget.allowance {
        succeeds and result.resumes(saved, lost)
      } else {
        fails :bad_count(_, _)
      }
    } else {
      fails :damaged
    }
  }

  contents = envelope.unwrap(save) else fail :damaged
  if contents.version > envelope.current_version { fail :newer_format(contents.version) }
  if contents.version == 0 { fail :damaged }
  saved = bytes.try_decode<Saved>(contents.body) else fail :damaged
  var scheduler = Scheduler.restore(saved) else fail :damaged

  allowance = saved.budget.allowance
  used = trials_run else allowance
  if not 0 <= used <= allowance { fail :bad_count(used, allowance) }
  scheduler.budget.write_off(used)
  scheduler
}

// This joins the claims of `save` to those of `resume`: what the one writes, the other reads. It's
// a lemma because it leaves out hash tables, which the proofs of running code may not do.
pub proof fn a_save_is_read_back(body: [u8]) {
  claim every saved: Saved {
    if bytes.spells(body, saved) and bytes.try_decode<Saved>(body) returns read_back {
      read_back is some(copied) and identical(copied, saved)
    }
  } by {
    if bytes.spells(body, saved) and bytes.try_decode<Saved>(body) is some(copied) {
      copy_is_identical(copied, saved)
    }
  }
}

proof fn copy_is_identical(copied: Saved, saved: Saved) {
  require bytes.is_copy(copied, saved)
  claim identical(copied, saved)

  maps_go_by_entries()
  prove every at, each in saved.targets {
    every i, one in each.corpus.favored { identical(copied.targets[at].corpus.favored[i], one) }
  }
}

fn Scheduler.saved(self, allowance: Trials) -> Saved {
  proved require allowance <= min(max_allowance, @budget.available)
    and @budget.has_ids_for(allowance)
  claim result.is_sound() and @has_work_of(result)

  Saved {
    settings: @settings,
    budget: @budget.saved(allowance),
    targets: @targets.map(each => each.saved()),
    round: @round,
    bonus_left: @bonus_left,
    origins: @origins,
  }
}

fn Scheduler.restore(saved: Saved) -> Scheduler? {
  claim (result is not none) == saved.is_sound()
  claim if result is some(restored) {
    restored.has_work_of(saved) and restored.budget.is_saved_as(saved.budget)
  }

  settings = saved.settings
  if saved.round < 1 or saved.round - 1 > saved.budget.grants_given { return none }
  if not saved.origins.all((id, _) => saved.budget.open.has(id)) { return none }
  if saved.budget.allowance > max_allowance { return none }
  restored = try Budget.restore(settings.budget, saved.budget)
  for _, grant in restored.open {
    if not 1 <= grant.trials <= settings.max_grant { return none }
    served = try saved.targets.get(Int(grant.target))
    if Int(grant.input) > served.corpus.reports { return none }
  }

  var targets = List<Target>()
  for at, each in saved.targets {
    invariant are_saved_as(targets, saved.targets[..at])

    targets.push(try Target.restore(each))
  }

  hold_again(edit targets, restored.open.values())
  Scheduler {
    settings,
    budget: restored,
    targets,
    round: saved.round,
    bonus_left: saved.bonus_left,
    origins: saved.origins,
  }
}

// The trials that count as held, for a target or an input, are those of these grants.
spec fn are_holding(targets: [Target], grants: [Grant]) -> Bool {
  every at, each in targets {
    each.since_discovery.held == budget.trials_for_target(grants, TargetId(at))
      and every id: InputId {
        if each.corpus.usage(id) is some(usage) {
          usage.held == budget.trials_for_input(grants, TargetId(at), id)
        }
      }
  }
}

// Counts the trials of the open grants as held again, since a save leaves those totals out.
fn hold_again(edit targets: List<Target>, grants: [Grant]) {
  proved require are_holding(targets, [])
  proved require every grant in grants { 0 <= Int(grant.target) < targets.size }
  proved require grants.sum(grant => grant.trials) <= Int.max_value()
  claim are_holding(targets, grants) and are_saved_alike(targets, old targets)

  for at, grant in grants {
    invariant are_holding(targets, grants[..at]) and are_saved_alike(targets, old targets)

    prove grants[..at].sum(each => each.trials) + grant.trials <= Int.max_value()
    proof budget.held_is_part_of_all(grants[..at], grant.target, grant.input)
    edit served = targets[Int(grant.target)]
    served.corpus.hold(grant.input, grant.trials)
    served.since_discovery.hold(grant.trials)
  }
}

spec fn are_saved_alike(targets: [Target], others: [Target]) -> Bool {
  targets.size == others.size and every at, other in others {
    every saved: SavedTarget {
      if other.is_saved_as(saved) { targets[at].is_saved_as(saved) }
    }
  }
}
