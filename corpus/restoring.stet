// Turns a corpus into what a save holds of it, and back again.
part of corpus

// All that a save holds of a corpus. The rest can be worked out again.
pub data SavedCorpus {
  favored: List<SavedInput>,
  hits: Map<Branch, Count>,
  reports: Count,
  benched: Set<InputId> = Set(),
}

pub data SavedInput { input: Input, charged: Trials, misses: Misses = Misses {} }

// A save's bytes depend on the names of its fields, and this one was first saved under another.
pub SavedInput is Bytes { misses as "drought" }

pub spec fn SavedCorpus.inputs(self) -> [Input] { @favored.map(each => each.input) }

pub spec fn SavedCorpus.is_sound(self) -> Bool {
  cover.make_a_cover(@inputs())
    and (every each in @favored { Int(each.input.id) <= @reports })
    and (every _, hits in @hits { 1 <= hits <= @reports })
    and every branch: Branch {
      @hits.has(branch) == any each in @favored { each.input.branches.has(branch) }
    }
}

pub spec fn Corpus.is_saved_as(self, saved: SavedCorpus) -> Bool {
  cover.are_made_of(@cover.members, saved.inputs())
    and @reports == saved.reports
    and identical(@benched, saved.benched)
    and (every branch: Branch { @hits(branch) == (saved.hits.get(branch) else 0) })
    and every each in saved.favored {
      @usage(each.input.id)?.charged == each.charged and @misses(each.input.id) == each.misses
    }
}

pub fn Corpus.saved(self) -> SavedCorpus {
  claim @is_saved_as(result) and result.is_sound()

  favored = @cover.members.map(member => {
    standing = @standings[member.input.id]
    SavedInput { input: member.input, charged: standing.usage.charged, misses: standing.misses }
  })

  var hits = Map<Branch, Count>()
  for branch, sightings in @seen { hits[branch] = sightings.hits }
  proof cover.own_inputs_make_a_cover(@cover, favored.map(each => each.input))
  SavedCorpus { favored, hits, reports: @reports, benched: @benched }
}

pub spec fn Corpus.holds_none(self) -> Bool {
  every id: InputId {
    if @usage(id) is some(usage) { usage.held == 0 }
  }
}

pub fn Corpus.restore(saved: SavedCorpus) -> Corpus? {
  claim (result is not none) == saved.is_sound()
  claim if result is some(restored) { restored.is_saved_as(saved) and restored.holds_none() }

  reports = saved.reports
  if not saved.hits.all((_, hits) => 1 <= hits <= reports) { return none }
  if not saved.favored.all(each => Int(each.input.id) <= reports) { return none }
  restored = try Cover.restore(saved.favored.map(each => each.input))
  if not restored.reaches_just(Set.of(saved.hits.keys())) { return none }

  var seen = Map<Branch, Sightings>()
  for branch, hits in saved.hits { seen[branch] = Sightings { hits, last_report: reports } }
  prove every branch: Branch { seen.get(branch)?.hits == saved.hits.get(branch) }
  prove every i, each in saved.favored { identical(restored.members[i].input, each.input) }

  standings = restore_standings(saved.favored, seen)
  Corpus { cover: restored, seen, standings, reports, benched: saved.benched }
}

// The rarest branches are found now, so that the first grant is as fast as any other.
fn restore_standings(
  favored: [SavedInput],
  seen: Map<Branch, Sightings>,
) -> Map<InputId, Standing> {
  proved require every i, each in favored {
    not each.input.branches.is_empty()
      and (every branch in each.input.branches { seen.has(branch) })
      and every j in 0..i { favored[j].input.id != each.input.id }
  }

  claim every id: InputId {
    result.has(id) == any each in favored { each.input.id == id }
  }

  claim every each in favored {
    result.get(each.input.id) is some(standing)
      and standing.usage == Usage { charged: each.charged }
      and standing.misses == each.misses
      and standing.fits(each.input.branches, seen)
  }

  var standings = Map<InputId, Standing>()
  for each in favored {
    (rarest, rarest_hits) = find_rarest(each.input.branches, seen)
    standings[each.input.id] = Standing {
      usage: Usage { charged: each.charged },
      misses: each.misses,
      rarest,
      rarest_hits,
    }
  }

  standings
}
