// What's known about one target's inputs. This file keeps those that are worth keeping, and counts
// their trials. Its parts choose among them, bench them and save them.
part corpus/benching, corpus/choosing, corpus/restoring

import bytes { Bytes }
import ./cost
import ./cover { Branch, Cover, Input, InputId, RunTime }
import ./misses { Misses }
import ./sightings { Sightings, count_hits, find_rarest, hits_in }
import ./standing { Standing, behind_every_input, forget, is_most_trials, standings_fit }
import ./usage { Count, Trials, Usage, capped }

// What became of an input that was reported.
pub type Verdict =
  // It's now favored, so the harness has to save it under its id.
  | kept(Kept)
  // The favored inputs already do its job. It won't be handed out, and needn't be saved.
  | redundant

pub data Kept {
  input: InputId,

  // How many branches it was the first to reach. If none, it was kept for being faster.
  new_branches: Size,

  // The inputs that it made unnecessary. They won't be handed out again.
  dropped: List<InputId>,
}

pub type Corpus {
  pub readonly cover: Cover,
  seen: Map<Branch, Sightings> = Map(),
  standings: Map<InputId, Standing> = Map(),
  pub readonly reports: Count = 0,

  // The inputs that are waiting for the others to have a turn, since a grant came back unused.
  pub readonly benched: Set<InputId> = Set(),
}
  // **Covering.** The favored inputs reach every branch that has been seen.
  claim every branch: Branch { @seen.has(branch) == @cover.reaches(branch) }

  // An input's id is the number of its report, so the next one hasn't been used.
  claim every id: InputId {
    if @cover.favors(id) { Int(id) <= @reports }
  }
  claim every _, sightings in @seen { 1 <= sightings.hits <= sightings.last_report <= @reports }
  claim every id: InputId { @standings.has(id) == @cover.favors(id) }
  claim standings_fit(@standings, @cover.members, @seen)
  claim every method except [report] {
    identical(@cover, old @cover) and identical(@seen, old @seen) and @reports == old @reports
  }
  claim every method except [report, add_misses] { @has_misses_of(old self) }
  claim every method except [end_turn] { identical(@benched, old @benched) }

// How many reports have reached a branch.
pub spec fn Corpus.hits(self, branch: Branch) -> Int { hits_in(@seen, branch) }

// How many branches at least one report has reached.
pub spec fn Corpus.branches_hit(self) -> Int { @seen.count((_, sightings) => sightings.hits > 0) }

// The trials that count against an input, or none if it isn't favored.
pub spec fn Corpus.usage(self, id: InputId) -> Usage? { @standings.get(id)?.usage }

pub spec fn Corpus.trials_against(self, id: InputId) -> Int {
  if @usage(id) is some(usage) { capped(usage.charged + usage.held) } else { 0 }
}

pub spec fn Corpus.misses(self, id: InputId) -> Misses? { @standings.get(id)?.misses }

pub spec fn Corpus.has_misses_of(self, earlier: Corpus) -> Bool {
  every id: InputId { @misses(id) == earlier.misses(id) }
}

pub spec fn Corpus.has_issued(self, id: InputId) -> Bool { Int(id) <= @reports }

pub fn Corpus.new() -> Corpus {
  claim result.cover.members.is_empty() and result.reports == 0 and result.benched.is_empty()
  claim every branch: Branch { result.hits(branch) == 0 }

  Corpus { cover: Cover.new() }
}

pub fn Corpus.branch_count(self) -> Size {
  claim result == @branches_hit()

  @seen.size
}

// Each favored input was favored before, or else is the one that the verdict kept.
pub spec fn Corpus.follows(
  self,
  earlier: Corpus,
  branches: [Branch],
  run_time: RunTime,
  verdict: Verdict,
) -> Bool {
  every member in @cover.members {
    cover.holds(earlier.cover.members, member.input)
      or (verdict is :kept(kept)
        and member.input.id == kept.input
        and member.input.run_time == run_time
        and every branch: Branch { member.input.branches.has(branch) == branches.has(branch) })
  }
}

// The verdict says exactly what the harness has to save and delete, under an id that's new.
pub spec fn Corpus.is_told_by(self, earlier: Corpus, verdict: Verdict) -> Bool {
  match verdict {
    :redundant => identical(@cover, earlier.cover)
    :kept(kept) => not earlier.has_issued(kept.input)
      and @has_issued(kept.input)
      and @cover.favors(kept.input)
      and every id: InputId {
        Int(@cover.favors(id)) + kept.dropped.count_of(id)
          == Int(earlier.cover.favors(id) or id == kept.input)
      }
  }
}

// A report adds one hit to each of its branches. The inputs that stay keep their trials, and a new
// one starts with none if it's a discovery, or else with the most of any that it replaces. Those
// that stay keep their misses too, and a new one has none.
pub spec fn Corpus.has_counted(
  self,
  earlier: Corpus,
  branches: [Branch],
  verdict: Verdict,
) -> Bool {
  (every branch: Branch {
    @hits(branch) == earlier.hits(branch) + Int(branches.has(branch))
  })
    and every id: InputId {
      match @usage(id) {
        none => true
        some(usage) => if verdict is :kept(kept) and id == kept.input {
          usage.held == 0
            and @misses(id) == Misses {}
            and if earlier.lacks_any(branches) {
              usage.charged == 0
            } else {
              is_most_trials(usage.charged, earlier.standings, kept.dropped)
            }
        } else {
          earlier.usage(id) == usage and @misses(id) == earlier.misses(id)
        }
      }
    }
}

// An input is worth keeping if it reaches a new branch, or can replace a slower input.
pub spec fn Corpus.would_keep(self, branches: [Branch], run_time: RunTime) -> Bool {
  @lacks_any(branches) or @cover.has_slower(run_time, branches)
}

pub spec fn Corpus.lacks_any(self, branches: [Branch]) -> Bool {
  any branch in branches { not @cover.reaches(branch) }
}

// Records one run of an input. It's kept if it reaches a new branch, or can replace a slower input.
pub fn Corpus.report(edit self, branches: [Branch], run_time: RunTime) -> Verdict {
  claim every branch: Branch {
    @cover.reaches(branch) == ((old self).cover.reaches(branch) or branches.has(branch))
  }

  claim @reports == old @reports + 1
  claim @follows(old self, branches, run_time, result)
  claim @is_told_by(old self, result)
  claim @has_counted(old self, branches, result)
  claim (result is :kept(kept) and kept.new_branches > 0)
    == any branch in branches { (old self).hits(branch) == 0 }
  claim if result is :kept(kept) {
    kept.new_branches == @branches_hit() - (old self).branches_hit()
  }

  claim (result is :kept(_)) == (old self).would_keep(branches, run_time)
  claim every id: InputId {
    if (old self).has_issued(id) { @has_issued(id) }
  }

  @reports = usage.one_more(@reports)
  number = @reports
  new_branches = count_hits(edit @seen, branches, number)
  if new_branches == 0
      and not @cover.can_speed_up(run_time, branch => @seen.get(branch)?.last_report == number) {
    return :redundant
  }

  id = InputId(number)
  dropped = @cover.add(Input { id, branches: Set.of(branches), run_time })
  most_trials = forget(edit @standings, dropped)

  // A faster way to do the same thing takes over its trials. Otherwise noise in the timings would
  // keep sending the same ground back to the front of the line. Those that workers hold are charged
  // now, since their grants name the dropped input.
  @standings[id] = Standing {
    usage: Usage { charged: if new_branches == 0 { most_trials } else { 0 } },
  }

  prove every member in @cover.members { @cover.favors(member.input.id) }
  :kept(Kept { input: id, new_branches, dropped })
}

// Trials have been added to one input, if it's still favored, and to no other.
pub spec fn Corpus.has_added(
  self,
  earlier: Corpus,
  input: InputId,
  held: Int,
  charge: Int,
) -> Bool {
  every id: InputId {
    if id == input and earlier.usage(id) is some(was) {
      @usage(id) is some(now)
        and now.held == was.held + held
        and now.charged == capped(was.charged + charge)
    } else {
      @usage(id) == earlier.usage(id)
    }
  }
}

// Notes that a worker holds trials on an input. After a resume, it may be one that has been
// dropped.
pub fn Corpus.hold(edit self, input: InputId, trials: Trials) {
  proved require if @usage(input) is some(usage) { usage.held + trials <= Int.max_value() }
  claim @has_added(old self, input, held: trials, charge: 0)

  if edit @standings.get(input) is some(standing) { standing.usage.hold(trials) }
}

// Notes that a worker has finished with an input, which may have been dropped in the meantime.
pub fn Corpus.settle(edit self, input: InputId, granted: Trials, charge: Trials) {
  proved require if @usage(input) is some(usage) { granted <= usage.held }
  claim @has_added(old self, input, held: -granted, charge)

  if edit @standings.get(input) is some(standing) { standing.usage.settle(granted, charge) }
}

// Misses have been added to one input, if it's still favored, and to no other.
pub spec fn Corpus.has_added_misses(
  self,
  earlier: Corpus,
  input: InputId,
  hits: Count,
  trials: Count,
) -> Bool {
  every id: InputId {
    if id == input and earlier.misses(id) is some(was) {
      @misses(id) == was.with_more(hits, trials)
    } else {
      @misses(id) == earlier.misses(id)
    }
  }
}

// Adds the reported trials of a grant that was given when the input's rarest branch had `hits`.
// They only count as misses for as long as it has no more.
pub fn Corpus.add_misses(edit self, input: InputId, hits: Count, trials: Count) {
  claim @has_added_misses(old self, input, hits, trials)
  claim every id: InputId { @usage(id) == (old self).usage(id) }

  if edit @standings.get(input) is some(standing) {
    standing.misses = standing.misses.with_more(hits, trials)
  }
}
