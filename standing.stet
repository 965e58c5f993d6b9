// What counts for and against one favored input, when the next grant's input is chosen.
import ./cost { Cost }
import ./cover { Branch, Input, InputId, Member }
import ./misses { Misses }
import ./sightings { Sightings, find_rarest, hits_in }
import ./usage { Count, Trials, Usage }

// `rarest` is the input's rarest branch when that was last looked for, and `rarest_hits` is how
// often it had been reached. Hits only grow, so that's never too high.
pub data Standing {
  usage: Usage,
  misses: Misses = Misses {},
  rarest: Branch? = none,
  rarest_hits: Count = 1,
}

pub spec fn standings_fit(
  standings: Map<InputId, Standing>,
  members: [Member],
  seen: Map<Branch, Sightings>,
) -> Bool {
  every member in members {
    standings.get(member.input.id) is some(standing) and standing.fits(member.input.branches, seen)
  }
}

pub spec fn Standing.fits(self, branches: Set<Branch>, seen: Map<Branch, Sightings>) -> Bool {
  (every branch in branches { @rarest_hits <= hits_in(seen, branch) })
    and if @rarest is some(rarest) { branches.has(rarest) }
}

// An input's place in line. The fields are compared in this order, and the lowest goes first.
pub data Rank { is_benched: Bool, cost: Cost, id: Int }

pub Rank is Ordered

// Where a search for the lowest starts. No input costs this much, as `Cost.new` claims.
pub const behind_every_input = Rank {
  is_benched: true,
  cost: Cost { high: i128.max_value(), low: 0 },
  id: 0,
}

pub spec fn Rank.value(self) -> (Bool, Int, Int) { (@is_benched, @cost.value(), @id) }

// The input's rank, if its rarest branch counts as having been reached by `hits` reports.
pub fn Standing.rank(self, input: Input, is_benched: Bool, hits: Count) -> Rank {
  Rank { is_benched, cost: Cost(@usage.total(), input.run_time, hits), id: Int(input.id) }
}

// Brings `rarest_hits` up to date. That takes one lookup, unless a report has reached the rarest
// branch since, because no other can have become rarer.
pub fn Standing.refresh(edit self, branches: Set<Branch>, seen: Map<Branch, Sightings>) {
  proved require not branches.is_empty() and every branch in branches { seen.has(branch) }
  proved require @fits(branches, seen)
  claim @fits(branches, seen) and @usage == old @usage and @misses == old @misses
  claim any branch in branches { @rarest_hits == hits_in(seen, branch) }

  if @rarest is some(rarest) and seen[rarest].hits == @rarest_hits { return }
  (@rarest, @rarest_hits) = find_rarest(branches, seen)
}

pub spec fn is_most_trials(
  most: Int,
  standings: Map<InputId, Standing>,
  inputs: [InputId],
) -> Bool {
  (every id in inputs {
    standings.get(id) is some(standing) and standing.usage.total() <= most
  })
    and (most == 0 or any id in inputs {
      standings.get(id) is some(standing) and standing.usage.total() == most
    })
}

// Removes the standings of some inputs, and returns the most trials that counted against any one.
pub fn forget(edit standings: Map<InputId, Standing>, inputs: [InputId]) -> Trials {
  proved require every id in inputs { standings.has(id) and inputs.count_of(id) == 1 }
  claim is_most_trials(result, old standings, inputs)
  claim every id: InputId {
    standings.get(id) == if inputs.has(id) { none } else { (old standings).get(id) }
  }

  var most_trials: Trials = 0
  for input in inputs {
    standing = standings.swap_remove(input) else panic("a favored input has a standing")
    most_trials = max(most_trials, standing.usage.total())
  }

  most_trials
}
