// What's known about one target's inputs: which are favored, how often each branch is reached, and
// so which input deserves the next trials.
import ./cost { Cost }
import ./cover { Branch, Cover, Input, InputId, Member, RunTime }
import ./drought { Drought }
import ./usage { Count, Trials, Usage, capped }

// What became of an input that was reported.
pub type Verdict =
  // It's now favored, so the harness has to save it under its id.
  | kept(Kept)
  // The favored inputs already do its job. It won't be handed out, and needn't be saved.
  | redundant

pub data Kept {
  input: InputId,

  // How many branches it was the first to reach. If none, it was kept for being faster.
  new_branches: Size,

  // The inputs that it made unnecessary. They won't be handed out again.
  dropped: List<InputId>,
}

// `hits` counts the reports that reached a branch. Noting the last of them lets a report be read
// without building a set of its branches, which matters since nearly all reports are redundant.
type Sightings { hits: Count = 0, last_report: Int = 0 }

// `rarest` is the input's rarest branch when that was last looked for, and `rarest_hits` is how
// often it had been reached. Hits only grow, so that's never too high.
type Standing {
  usage: Usage,
  drought: Drought = Drought {},
  rarest: Branch? = none,
  rarest_hits: Count = 1,
}

pub type Corpus {
  pub readonly cover: Cover,
  seen: Map<Branch, Sightings> = Map(),
  standings: Map<InputId, Standing> = Map(),
  pub readonly reports: Count = 0,

  // The inputs that are waiting for the others to have a turn, since a grant came back unused.
  pub readonly benched: Set<InputId> = Set(),
}
  // **Covering.** The favored inputs reach every branch that has been seen.
  claim every branch: Branch { @seen.has(branch) == @cover.reaches(branch) }

  // An input's id is the number of its report, so the next one hasn't been used.
  claim every id: InputId {
    if @cover.favors(id) { Int(id) <= @reports }
  }
  claim every _, sightings in @seen { 1 <= sightings.hits <= sightings.last_report <= @reports }
  claim every id: InputId { @standings.has(id) == @cover.favors(id) }
  claim standings_fit(@standings, @cover.members, @seen)
  claim every method except [report] {
    identical(@cover, old @cover) and identical(@seen, old @seen) and @reports == old @reports
  }
  claim every method except [report, count_reported] { @has_droughts_of(old self) }
  claim every method except [end_turn] { identical(@benched, old @benched) }

// All that a save holds of a corpus. The rest can be worked out again.
pub data SavedCorpus {
  favored: List<SavedInput>,
  hits: Map<Branch, Count>,
  reports: Count,
  benched: Set<InputId> = Set(),
}

pub data SavedInput { input: Input, charged: Trials, drought: Drought = Drought {} }

pub spec fn SavedCorpus.inputs(self) -> [Input] { @favored.map(each => each.input) }

pub spec fn SavedCorpus.is_sound(self) -> Bool {
  cover.make_a_cover(@inputs())
    and (every each in @favored { Int(each.input.id) <= @reports })
    and (every _, hits in @hits { 1 <= hits <= @reports })
    and every branch: Branch {
      @hits.has(branch) == any each in @favored { each.input.branches.has(branch) }
    }
}

pub spec fn Corpus.is_saved_as(self, saved: SavedCorpus) -> Bool {
  cover.are_made_of(@cover.members, saved.inputs())
    and @reports == saved.reports
    and identical(@benched, saved.benched)
    and (every branch: Branch { @hits(branch) == (saved.hits.get(branch) else 0) })
    and every each in saved.favored {
      @usage(each.input.id)?.charged == each.charged and @drought(each.input.id) == each.drought
    }
}

spec fn standings_fit(
  standings: Map<InputId, Standing>,
  members: [Member],
  seen: Map<Branch, Sightings>,
) -> Bool {
  every member in members {
    standings.get(member.input.id) is some(standing) and standing.fits(member.input.branches, seen)
  }
}

spec fn Standing.fits(self, branches: Set<Branch>, seen: Map<Branch, Sightings>) -> Bool {
  (every branch in branches { @rarest_hits <= hits_in(seen, branch) })
    and if @rarest is some(rarest) { branches.has(rarest) }
}

spec fn hits_in(seen: Map<Branch, Sightings>, branch: Branch) -> Int {
  seen.get(branch)?.hits else 0
}

// How many reports have reached a branch.
pub spec fn Corpus.hits(self, branch: Branch) -> Int { hits_in(@seen, branch) }

// How many branches at least one report has reached.
pub spec fn Corpus.branches_hit(self) -> Int { @seen.count((_, sightings) => sightings.hits > 0) }

// The trials that count against an input, or none if it isn't favored.
pub spec fn Corpus.usage(self, id: InputId) -> Usage? { @standings.get(id)?.usage }

pub spec fn Corpus.drought(self, id: InputId) -> Drought? { @standings.get(id)?.drought }

pub spec fn Corpus.has_droughts_of(self, earlier: Corpus) -> Bool {
  every id: InputId { @drought(id) == earlier.drought(id) }
}

pub spec fn Corpus.has_issued(self, id: InputId) -> Bool { Int(id) <= @reports }

pub fn Corpus.new() -> Corpus {
  claim result.cover.members.is_empty() and result.reports == 0 and result.benched.is_empty()
  claim every branch: Branch { result.hits(branch) == 0 }

  Corpus { cover: Cover.new() }
}

pub fn Corpus.saved(self) -> SavedCorpus {
  claim @is_saved_as(result) and result.is_sound()

  favored = @cover.members.map(member => {
    standing = @standings[member.input.id]
    SavedInput { input: member.input, charged: standing.usage.charged, drought: standing.drought }
  })

  var hits = Map<Branch, Count>()
  for branch, sightings in @seen { hits[branch] = sightings.hits }
  proof cover.own_inputs_make_a_cover(@cover, favored.map(each => each.input))
  SavedCorpus { favored, hits, reports: @reports, benched: @benched }
}

pub spec fn Corpus.holds_none(self) -> Bool {
  every id: InputId {
    if @usage(id) is some(usage) { usage.held == 0 }
  }
}

pub fn Corpus.restore(saved: SavedCorpus) -> Corpus? {
  claim (result is not none) == saved.is_sound()
  claim if result is some(restored) { restored.is_saved_as(saved) and restored.holds_none() }

  reports = saved.reports
  if not saved.hits.all((_, hits) => 1 <= hits <= reports) { return none }
  if not saved.favored.all(each => Int(each.input.id) <= reports) { return none }
  restored = try Cover.restore(saved.favored.map(each => each.input))
  if not restored.reaches_just(Set.of(saved.hits.keys())) { return none }

  var seen = Map<Branch, Sightings>()
  for branch, hits in saved.hits { seen[branch] = Sightings { hits, last_report: reports } }
  prove every branch: Branch { seen.get(branch)?.hits == saved.hits.get(branch) }
  prove every i, each in saved.favored { identical(restored.members[i].input, each.input) }

  standings = restore_standings(saved.favored, seen)
  Corpus { cover: restored, seen, standings, reports, benched: saved.benched }
}

// The rarest branches are found now, so that the first grant is as fast as any other.
fn restore_standings(
  favored: [SavedInput],
  seen: Map<Branch, Sightings>,
) -> Map<InputId, Standing> {
  proved require every i, each in favored {
    not each.input.branches.is_empty()
      and (every branch in each.input.branches { seen.has(branch) })
      and every j in 0..i { favored[j].input.id != each.input.id }
  }

  claim every id: InputId {
    result.has(id) == any each in favored { each.input.id == id }
  }

  claim every each in favored {
    result.get(each.input.id) is some(standing)
      and standing.usage == Usage { charged: each.charged }
      and standing.drought == each.drought
      and standing.fits(each.input.branches, seen)
  }

  var standings = Map<InputId, Standing>()
  for each in favored {
    (rarest, rarest_hits) = find_rarest(each.input.branches, seen)
    standings[each.input.id] = Standing {
      usage: Usage { charged: each.charged },
      drought: each.drought,
      rarest,
      rarest_hits,
    }
  }

  standings
}

pub fn Corpus.branch_count(self) -> Size { @seen.size }

// Each favored input was favored before, or else is the one that the verdict kept.
pub spec fn Corpus.follows(
  self,
  earlier: Corpus,
  branches: [Branch],
  run_time: RunTime,
  verdict: Verdict,
) -> Bool {
  every member in @cover.members {
    cover.holds(earlier.cover.members, member.input)
      or (verdict is :kept(kept)
        and member.input.id == kept.input
        and member.input.run_time == run_time
        and every branch: Branch { member.input.branches.has(branch) == branches.has(branch) })
  }
}

// The verdict says exactly what the harness has to save and delete, under an id that's new.
pub spec fn Corpus.is_told_by(self, earlier: Corpus, verdict: Verdict) -> Bool {
  match verdict {
    :redundant => identical(@cover, earlier.cover)
    :kept(kept) => not earlier.has_issued(kept.input)
      and @has_issued(kept.input)
      and @cover.favors(kept.input)
      and every id: InputId {
        Int(@cover.favors(id)) + kept.dropped.count_of(id)
          == Int(earlier.cover.favors(id) or id == kept.input)
      }
  }
}

// A report adds one hit to each of its branches. The inputs that stay keep their trials, and a new
// one starts with none if it's a discovery, or else with the most of any that it replaces. Those
// that stay keep their droughts too, and a new one has none.
pub spec fn Corpus.has_counted(
  self,
  earlier: Corpus,
  branches: [Branch],
  verdict: Verdict,
) -> Bool {
  (every branch: Branch {
    @hits(branch) == earlier.hits(branch) + Int(branches.has(branch))
  })
    and every id: InputId {
      match @usage(id) {
        none => true
        some(usage) => if verdict is :kept(kept) and id == kept.input {
          usage.held == 0
            and @drought(id) == Drought {}
            and if earlier.lacks_any(branches) {
              usage.charged == 0
            } else {
              is_most_trials(usage.charged, earlier.standings, kept.dropped)
            }
        } else {
          earlier.usage(id) == usage and @drought(id) == earlier.drought(id)
        }
      }
    }
}

spec fn is_most_trials(most: Int, standings: Map<InputId, Standing>, inputs: [InputId]) -> Bool {
  (every id in inputs {
    standings.get(id) is some(standing) and standing.usage.total() <= most
  })
    and (most == 0 or any id in inputs {
      standings.get(id) is some(standing) and standing.usage.total() == most
    })
}

// An input is worth keeping if it reaches a new branch, or can replace a slower input.
pub spec fn Corpus.would_keep(self, branches: [Branch], run_time: RunTime) -> Bool {
  @lacks_any(branches) or @cover.has_slower(run_time, branches)
}

pub spec fn Corpus.lacks_any(self, branches: [Branch]) -> Bool {
  any branch in branches { not @cover.reaches(branch) }
}

// Records one run of an input. It's kept if it reaches a new branch, or can replace a slower input.
pub fn Corpus.report(edit self, branches: [Branch], run_time: RunTime) -> Verdict {
  claim every branch: Branch {
    @cover.reaches(branch) == ((old self).cover.reaches(branch) or branches.has(branch))
  }

  claim @reports == old @reports + 1
  claim @follows(old self, branches, run_time, result)
  claim @is_told_by(old self, result)
  claim @has_counted(old self, branches, result)
  claim (result is :kept(kept) and kept.new_branches > 0)
    == any branch in branches { (old self).hits(branch) == 0 }
  claim if result is :kept(kept) {
    kept.new_branches == @branches_hit() - (old self).branches_hit()
  }

  claim (result is :kept(_)) == (old self).would_keep(branches, run_time)
  claim every id: InputId {
    if (old self).has_issued(id) { @has_issued(id) }
  }

  @reports = usage.one_more(@reports)
  number = @reports
  new_branches = count_hits(edit @seen, branches, number)
  if new_branches == 0
      and not @cover.can_speed_up(run_time, branch => @seen.get(branch)?.last_report == number) {
    return :redundant
  }

  id = InputId(number)
  dropped = @cover.add(Input { id, branches: Set.of(branches), run_time })
  most_trials = forget(edit @standings, dropped)

  // A faster way to do the same thing takes over its trials. Otherwise noise in the timings would
  // keep sending the same ground back to the front of the line. Those that workers hold are charged
  // now, since their grants name the dropped input.
  @standings[id] = Standing {
    usage: Usage { charged: if new_branches == 0 { most_trials } else { 0 } },
  }

  prove every member in @cover.members { @cover.favors(member.input.id) }
  :kept(Kept { input: id, new_branches, dropped })
}

pub spec fn Corpus.trials_on(self, id: InputId) -> Int {
  if @usage(id) is some(usage) { capped(usage.charged + usage.held) } else { 0 }
}

// Whether no branch of an input has been reached by fewer than `hits` reports, and one has by that
// many.
pub spec fn Corpus.are_rarest_hits(self, input: Input, hits: Int) -> Bool {
  (any branch in input.branches { @hits(branch) == hits })
    and every branch in input.branches { hits <= @hits(branch) }
}

// While an input's trials miss its rarest branch, every fourth of them counts as a hit.
pub spec fn Corpus.hits_for_misses(self, input: Input) -> Int {
  drought = @drought(input.id) else return 0
  if @are_rarest_hits(input, drought.hits) { drought.trials / 4 } else { 0 }
}

// Whether an input is benched, then what it would cost if it were judged by one of its branches,
// and then its age.
pub spec fn Corpus.rank(self, input: Input, branch: Branch) -> (Bool, Int, Int) {
  hits = max(@hits(branch), @hits_for_misses(input))
  (@benched.has(input.id), cost.exact(@trials_on(input.id), input.run_time, hits), Int(input.id))
}

// Judged by its rarest branch, an input ranks ahead of every favored one, by any of theirs.
pub spec fn Corpus.is_first_choice(self, input: Input) -> Bool {
  any rarest in input.branches {
    every other in @cover.members {
      every branch in other.input.branches { @rank(input, rarest) <= @rank(other.input, branch) }
    }
  }
}

// Whatever the formula, a rare branch is never passed over for commoner ones, if its input is no
// slower, has had no more trials, and is neither benched nor in a drought that outweighs its hits.
pub proof fn rare_is_not_passed_over(corpus: Corpus, chosen: Input, other: Input, rare: Branch) {
  require corpus.is_first_choice(chosen)
  require cover.holds(corpus.cover.members, other), other.branches.has(rare)
  require other.run_time <= chosen.run_time
  require corpus.trials_on(other.id) <= corpus.trials_on(chosen.id)
  require corpus.hits_for_misses(other) <= corpus.hits(rare), not corpus.benched.has(other.id)
  claim any branch in chosen.branches { corpus.hits(branch) <= corpus.hits(rare) }

  prove every branch in chosen.branches {
    corpus.hits(branch) <= corpus.hits(rare)
      or corpus.rank(other, rare) < corpus.rank(chosen, branch)
  }
}

// Returns the favored input with the lowest cost, its run time, and how many reports have reached
// its rarest branch. Benched inputs come last, and a tie goes to the older.
pub fn Corpus.choose(edit self) -> (InputId, RunTime, Count) {
  require not @cover.members.is_empty()
  claim any member in @cover.members {
    (member.input.id, member.input.run_time) == (result.0, result.1)
      and (old self).is_first_choice(member.input)
      and (old self).are_rarest_hits(member.input, result.2)
  }

  claim @cover.favors(result.0) and @has_issued(result.0)
  claim every id: InputId { @usage(id) == (old self).usage(id) }

  var best = 0, lowest = (true, Cost { high: i128.max_value(), low: 0 }, 0)
  var best_hits: Count = 0
  for at, member in @cover.members {
    invariant every id: InputId { @standings.get(id)?.usage == (old self).usage(id) }
    invariant every id: InputId { @standings.get(id)?.drought == (old self).drought(id) }
    invariant standings_fit(@standings, @cover.members, @seen)
    invariant if at == 0 {
      lowest.0 and lowest.1.high == i128.max_value()
    } else {
      best < at
        and (old self).are_rarest_hits(@cover.members[best].input, best_hits)
        and any rarest in @cover.members[best].input.branches {
          (lowest.0, lowest.1.value(), lowest.2)
            == (old self).rank(@cover.members[best].input, rarest)
        }
    }

    invariant every i in 0..at {
      every branch in @cover.members[i].input.branches {
        (lowest.0, lowest.1.value(), lowest.2) <= (old self).rank(@cover.members[i].input, branch)
      }
    }

    input = member.input
    is_benched = @benched.has(input.id)
    edit standing = @standings[input.id]

    // An input that loses on its old count would lose on its new one, so few have to be looked up.
    if standing.rank(input, is_benched, standing.rarest_hits) > lowest { continue }
    standing.refresh(input.branches, @seen)
    rank = standing.rank(input, is_benched, standing.drought.counted_hits(standing.rarest_hits))
    if rank < lowest { (best, best_hits, lowest) = (at, standing.rarest_hits, rank) }
  }

  chosen = @cover.members[best].input
  (chosen.id, chosen.run_time, best_hits)
}

// Trials have been added to one input, if it's still favored, and to no other.
pub spec fn Corpus.has_added(
  self,
  earlier: Corpus,
  input: InputId,
  held: Int,
  charge: Int,
) -> Bool {
  every id: InputId {
    if id == input and earlier.usage(id) is some(was) {
      @usage(id) is some(now)
        and now.held == was.held + held
        and now.charged == capped(was.charged + charge)
    } else {
      @usage(id) == earlier.usage(id)
    }
  }
}

// Notes that a worker holds trials on an input. After a resume, it may be one that has been
// dropped.
pub fn Corpus.hold(edit self, input: InputId, trials: Trials) {
  proved require if @usage(input) is some(usage) { usage.held + trials <= Int.max_value() }
  claim @has_added(old self, input, held: trials, charge: 0)

  if edit @standings.get(input) is some(standing) { standing.usage.hold(trials) }
}

// Notes that a worker has finished with an input, which may have been dropped in the meantime.
pub fn Corpus.settle(edit self, input: InputId, granted: Trials, charge: Trials) {
  proved require if @usage(input) is some(usage) { granted <= usage.held }
  claim @has_added(old self, input, held: -granted, charge)

  if edit @standings.get(input) is some(standing) { standing.usage.settle(granted, charge) }
}

// A grant that ran clears the bench. One that didn't benches its input, unless every other favored
// input is there already, and then they all get another turn.
pub spec fn Corpus.has_ended_turn(self, earlier: Corpus, input: InputId, has_run: Bool) -> Bool {
  is_another_due = any member in earlier.cover.members {
    member.input.id != input and not earlier.benched.has(member.input.id)
  }

  every id: InputId {
    @benched.has(id)
      == (not has_run and is_another_due and (id == input or earlier.benched.has(id)))
  }
}

pub fn Corpus.end_turn(edit self, input: InputId, has_run: Bool) {
  claim @has_ended_turn(old self, input, has_run)
  claim identical(self, Corpus { ..old self, benched: @benched })

  if not has_run { @benched.add(input) }
  if has_run or @cover.members.all(member => @benched.has(member.input.id)) { @benched.clear() }
}

// An input's drought has been lengthened, if it's still favored, and no other's.
pub spec fn Corpus.has_lengthened(
  self,
  earlier: Corpus,
  input: InputId,
  hits: Count,
  trials: Count,
) -> Bool {
  every id: InputId {
    if id == input and earlier.drought(id) is some(was) {
      @drought(id) == was.with_trials(hits, trials)
    } else {
      @drought(id) == earlier.drought(id)
    }
  }
}

// Notes the reported trials of a grant that was given when the input's rarest branch had `hits`.
pub fn Corpus.count_reported(edit self, input: InputId, hits: Count, trials: Count) {
  claim @has_lengthened(old self, input, hits, trials)
  claim every id: InputId { @usage(id) == (old self).usage(id) }

  if edit @standings.get(input) is some(standing) {
    standing.drought = standing.drought.with_trials(hits, trials)
  }
}

fn Standing.rank(self, input: Input, is_benched: Bool, hits: Count) -> (Bool, Cost, Int) {
  (is_benched, Cost(@usage.total(), input.run_time, hits), Int(input.id))
}

// Brings `rarest_hits` up to date. That takes one lookup, unless a report has reached the rarest
// branch since, because no other can have become rarer.
fn Standing.refresh(edit self, branches: Set<Branch>, seen: Map<Branch, Sightings>) {
  proved require not branches.is_empty() and every branch in branches { seen.has(branch) }
  proved require @fits(branches, seen)
  claim @fits(branches, seen) and @usage == old @usage and @drought == old @drought
  claim any branch in branches { @rarest_hits == hits_in(seen, branch) }

  if @rarest is some(rarest) and seen[rarest].hits == @rarest_hits { return }
  (@rarest, @rarest_hits) = find_rarest(branches, seen)
}

// Returns the branch that the fewest reports have reached, and how many have.
fn find_rarest(branches: Set<Branch>, seen: Map<Branch, Sightings>) -> (Branch, Count) {
  proved require not branches.is_empty() and every branch in branches { seen.has(branch) }
  claim branches.has(result.0) and result.1 == hits_in(seen, result.0)
  claim every branch in branches { result.1 <= hits_in(seen, branch) }

  var rarest = branches.key_at(0)
  var fewest = seen[rarest].hits
  for branch in branches {
    hits = seen[branch].hits
    if hits < fewest { (rarest, fewest) = (branch, hits) }
  }

  (rarest, fewest)
}

// Removes the standings of some inputs, and returns the most trials that counted against any one.
fn forget(edit standings: Map<InputId, Standing>, inputs: [InputId]) -> Trials {
  proved require every id in inputs { standings.has(id) and inputs.count_of(id) == 1 }
  claim is_most_trials(result, old standings, inputs)
  claim every id: InputId {
    standings.get(id) == if inputs.has(id) { none } else { (old standings).get(id) }
  }

  var most_trials: Trials = 0
  for input in inputs {
    standing = standings.swap_remove(input) else panic("a favored input has a standing")
    most_trials = max(most_trials, standing.usage.total())
  }

  most_trials
}

// Counts one hit on each branch, however often it's listed, and returns how many were new.
fn count_hits(edit seen: Map<Branch, Sightings>, branches: [Branch], report: Int) -> Size {
  proved require every _, sightings in seen {
    1 <= sightings.hits <= sightings.last_report < report
  }

  proved require report > 0
  claim every branch, sightings in seen {
    1 <= sightings.hits <= sightings.last_report <= report
      and (sightings.last_report == report) == branches.has(branch)
  }

  claim every branch: Branch {
    seen.has(branch) == ((old seen).has(branch) or branches.has(branch))
  }

  claim every branch: Branch {
    hits_in(seen, branch) == hits_in(old seen, branch) + Int(branches.has(branch))
  }

  claim result == seen.size - (old seen).size
  claim (result == 0) == every branch in branches { (old seen).has(branch) }

  known = seen.size
  for branch in branches {
    edit sightings = seen.get_or_insert(branch, Sightings {})
    if sightings.last_report != report {
      sightings.hits += 1
      sightings.last_report = report
    }
  }

  seen.size - known
}
