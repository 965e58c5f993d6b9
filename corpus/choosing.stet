// Chooses the favored input that deserves the next trials.
part of corpus

// Whether no branch of an input has been reached by fewer than `hits` reports, and one has by that
// many.
pub spec fn Corpus.are_rarest_hits(self, input: Input, hits: Int) -> Bool {
  (any branch in input.branches { @hits(branch) == hits })
    and every branch in input.branches { hits <= @hits(branch) }
}

// While an input's trials miss its rarest branch, every fourth of them counts as a hit.
pub spec fn Corpus.hits_for_misses(self, input: Input) -> Int {
  misses = @misses(input.id) else return 0
  if @are_rarest_hits(input, misses.hits) { misses.trials / 4 } else { 0 }
}

// Whether an input is benched, then what it would cost if it were judged by one of its branches,
// and then its age.
pub spec fn Corpus.rank(self, input: Input, branch: Branch) -> (Bool, Int, Int) {
  hits = max(@hits(branch), @hits_for_misses(input))
  (
    @benched.has(input.id),
    cost.exact(@trials_against(input.id), input.run_time, hits),
    Int(input.id),
  )
}

// Judged by its rarest branch, an input ranks ahead of every favored one, by any of theirs.
pub spec fn Corpus.is_first_choice(self, input: Input) -> Bool {
  any rarest in input.branches {
    every other in @cover.members {
      every branch in other.input.branches { @rank(input, rarest) <= @rank(other.input, branch) }
    }
  }
}

// Whatever the formula, a rare branch is never passed over for commoner ones, if its input is no
// slower, has had no more trials, isn't benched, and has no misses that outweigh its hits.
pub proof fn rare_is_not_passed_over(corpus: Corpus, chosen: Input, other: Input, rare: Branch) {
  require corpus.is_first_choice(chosen)
  require cover.holds(corpus.cover.members, other), other.branches.has(rare)
  require other.run_time <= chosen.run_time
  require corpus.trials_against(other.id) <= corpus.trials_against(chosen.id)
  require corpus.hits_for_misses(other) <= corpus.hits(rare), not corpus.benched.has(other.id)
  claim any branch in chosen.branches { corpus.hits(branch) <= corpus.hits(rare) }

  prove every branch in chosen.branches {
    corpus.hits(branch) <= corpus.hits(rare)
      or corpus.rank(other, rare) < corpus.rank(chosen, branch)
  }
}

// However cheap a benched input is, it's only the first choice if they're all benched.
pub proof fn benched_is_last(corpus: Corpus, chosen: Input) {
  about corpus.is_first_choice(chosen)
  claim if corpus.is_first_choice(chosen) and corpus.benched.has(chosen.id) {
    every member in corpus.cover.members { corpus.benched.has(member.input.id) }
  }
}

// The input that `choose` picked, and how many reports have reached its rarest branch.
pub data Choice { input: InputId, run_time: RunTime, rarest_hits: Count }

// Returns the favored input with the lowest cost. Benched inputs come last, and a tie goes to the
// older.
pub fn Corpus.choose(edit self) -> Choice {
  require not @cover.members.is_empty()
  claim any member in @cover.members {
    (member.input.id, member.input.run_time) == (result.input, result.run_time)
      and (old self).is_first_choice(member.input)
      and (old self).are_rarest_hits(member.input, result.rarest_hits)
  }

  claim @branches_hit() == (old self).branches_hit()
  claim @cover.favors(result.input) and @has_issued(result.input)
  claim every id: InputId { @usage(id) == (old self).usage(id) }

  var best = 0, best_hits: Count = 0, lowest = behind_every_input
  for at, member in @cover.members {
    invariant every id: InputId { @standings.get(id)?.usage == (old self).usage(id) }
    invariant every id: InputId { @standings.get(id)?.misses == (old self).misses(id) }
    invariant standings_fit(@standings, @cover.members, @seen)
    invariant if at == 0 {
      lowest == behind_every_input
    } else {
      best < at
        and (old self).are_rarest_hits(@cover.members[best].input, best_hits)
        and any rarest in @cover.members[best].input.branches {
          lowest.value() == (old self).rank(@cover.members[best].input, rarest)
        }
    }

    invariant every i in 0..at {
      every branch in @cover.members[i].input.branches {
        lowest.value() <= (old self).rank(@cover.members[i].input, branch)
      }
    }

    input = member.input
    is_benched = @benched.has(input.id)
    edit standing = @standings[input.id]

    // An input that loses on its old count would lose on its new one, so few have to be looked up.
    if standing.rank(input, is_benched, standing.rarest_hits) > lowest { continue }
    standing.refresh(input.branches, @seen)
    rank = standing.rank(input, is_benched, standing.misses.counted_hits(standing.rarest_hits))
    if rank < lowest { (best, best_hits, lowest) = (at, standing.rarest_hits, rank) }
  }

  chosen = @cover.members[best].input
  Choice { input: chosen.id, run_time: chosen.run_time, rarest_hits: best_hits }
}
