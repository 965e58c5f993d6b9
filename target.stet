// One contract, or one entry point, that's being fuzzed, and the rule for whose turn it is.
import ./corpus { Corpus, SavedCorpus }
import ./cover { Branch, InputId }
import ./usage { Trials, Usage, capped }

// Targets are numbered from 0, in the order that they were added.
pub type TargetId = distinct Int

pub data Target {
  corpus: Corpus,
  minimum_share: Trials,

  // The part of its minimum share that it hasn't been granted yet in this round, and any that its
  // workers have handed back after a discovery.
  owed: Trials,

  // The larger this is, the more stalled the target is.
  since_discovery: Usage = Usage {},
  is_paused: Bool = false,

  // It's waiting for the others to have a turn, since a grant came back unused.
  is_benched: Bool = false,
}

// All that a save holds of a target. The trials that workers hold are known from the open grants.
pub data SavedTarget {
  corpus: SavedCorpus,
  minimum_share: Trials,
  owed: Trials,
  charged_since_discovery: Trials,
  is_paused: Bool,
  is_benched: Bool = false,
}

pub spec fn Target.is_saved_as(self, saved: SavedTarget) -> Bool {
  @corpus.is_saved_as(saved.corpus)
    and @minimum_share == saved.minimum_share
    and @owed == saved.owed
    and @since_discovery.charged == saved.charged_since_discovery
    and @is_paused == saved.is_paused
    and @is_benched == saved.is_benched
}

pub fn Target.saved(self) -> SavedTarget {
  claim @is_saved_as(result) and result.corpus.is_sound()

  SavedTarget {
    corpus: @corpus.saved(),
    minimum_share: @minimum_share,
    owed: @owed,
    charged_since_discovery: @since_discovery.charged,
    is_paused: @is_paused,
    is_benched: @is_benched,
  }
}

pub fn Target.restore(saved: SavedTarget) -> Target? {
  claim (result is not none) == saved.corpus.is_sound()
  claim if result is some(restored) {
    restored.is_saved_as(saved)
      and restored.since_discovery.held == 0
      and restored.corpus.holds_none()
  }

  Target {
    corpus: try Corpus.restore(saved.corpus),
    minimum_share: saved.minimum_share,
    owed: saved.owed,
    since_discovery: Usage { charged: saved.charged_since_discovery },
    is_paused: saved.is_paused,
    is_benched: saved.is_benched,
  }
}

pub fn Target.is_active(self) -> Bool {
  // The claims on minimum shares call this too, so it has its own, in the harness's terms.
  claim result == (not @is_paused and any branch: Branch { @corpus.hits(branch) > 0 })

  not @is_paused and not @corpus.cover.members.is_empty()
}

pub fn Target.is_owed(self) -> Bool { @is_active() and @owed > 0 }

pub fn Target.is_ready(self) -> Bool { @is_active() and not @is_benched }

// Closes the books on a grant for one of its inputs. One that came back wholly unused is charged in
// full, or work that can't run would never grow any costlier.
pub fn Target.charge(edit self, input: InputId, granted: Trials, used: Trials) {
  proved require granted <= @since_discovery.held
  proved require if @corpus.usage(input) is some(usage) { granted <= usage.held }

  charge = if used == 0 { granted } else { used }
  @corpus.settle(input, granted, charge)
  @since_discovery.settle(granted, charge)
}

pub spec fn Target.due(self, is_new_round: Bool) -> Int {
  if is_new_round { @minimum_share } else { @owed }
}

pub spec fn Target.stalled_for(self) -> Int {
  capped(@since_discovery.charged + @since_discovery.held)
}

// Of two active targets, the one with the lower place is served first. A place starts with 0 for a
// target that's owed trials, 2 for another that's benched, and 1 for the rest.
pub spec fn Target.place(self, is_new_round: Bool) -> (Int, Int) {
  due = @due(is_new_round)
  if due > 0 { (0, @minimum_share - due) } else { (1 + Int(@is_benched), @stalled_for()) }
}

pub spec fn total_owed(targets: [Target]) -> Int {
  targets.sum(target => if target.is_active() { target.owed } else { 0 })
}

pub spec fn total_minimum(targets: [Target]) -> Int {
  targets.sum(target => if target.is_active() { target.minimum_share } else { 0 })
}

// Says whether `available` trials are enough to give every active target its minimum share.
pub fn can_pay_minimums(targets: [Target], available: Trials) -> Bool {
  claim result == (total_minimum(targets) <= available)

  targets.sum(target => if target.is_active() { i128(target.minimum_share) } else { 0 })
    <= available
}

pub fn renew_shares(edit targets: List<Target>) {
  claim targets.size == (old targets).size
  claim every at, was in old targets {
    identical(targets[at], Target { ..was, owed: was.minimum_share })
  }

  claim total_owed(targets) == total_minimum(old targets)

  for edit target in targets { target.owed = target.minimum_share }
}

// A grant that ran clears the bench. One that didn't benches its target, unless every other active
// target is there already, and then they all get another turn.
pub fn end_turn(edit targets: List<Target>, served: Size, has_run: Bool) {
  spec is_another_due = any at, other in old targets { at != served and other.is_ready() }

  proved require served < targets.size
  claim targets.size == (old targets).size
  claim every at, was in old targets {
    is_benched = not has_run and is_another_due and (at == served or was.is_benched)
    identical(targets[at], Target { ..was, is_benched })
  }

  if not has_run { targets[served].is_benched = true }
  if has_run or not targets.any(target => target.is_ready()) {
    for edit target in targets { target.is_benched = false }
  }
}

// Returns the position of the active target that's served next. Those that are owed trials come
// first, and take turns, so that a budget too small for them all is spread a grant at a time. After
// that it's the least stalled, with those that are benched last. A tie goes to the older target.
pub fn next_in_line(targets: [Target]) -> Size {
  require targets.any(target => target.is_active())
  claim result < targets.size and targets[result].is_active()
  claim targets[result].owed > 0 or every other in targets {
    if other.is_active() {
      other.owed == 0
        and (targets[result].is_benched, targets[result].stalled_for())
          <= (other.is_benched, other.stalled_for())
    }
  }

  claim every at, other in targets {
    if other.is_active() {
      (targets[result].place(false), result) <= (other.place(false), at)
    }
  }

  targets.find_min_by(target => target.rank()) else panic("one target is active")
}

// Every target in one tier is served before any in the next.
type Tier = owed | ready | benched | inactive

// Within a tier, the target that has had the fewest trials goes first. For one that's owed, those
// are the trials of this round's share. For the others, they're the trials since a discovery.
fn Target.rank(self) -> (Int, Int) {
  if not @is_active() {
    (Int(Tier.inactive), 0)
  } else if @owed > 0 {
    (Int(Tier.owed), @minimum_share - @owed)
  } else {
    (Int(if @is_benched { Tier.benched } else { Tier.ready }), @since_discovery.total())
  }
}
