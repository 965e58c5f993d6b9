// What's known about one target's inputs: which are favored, and how often each branch is reached.
import ./cover { Branch, Cover, Input, InputId, RunTime }

// What became of an input that was reported.
pub type Verdict =
  // It's now favored, so the harness has to save it under its id.
  | kept(Kept)
  // The favored inputs already do its job. It won't be handed out, and needn't be saved.
  | redundant

pub data Kept {
  input: InputId,

  // How many branches it was the first to reach. If none, it was kept for being faster.
  new_branches: Size,

  // The inputs that it made unnecessary. They won't be handed out again.
  dropped: List<InputId>,
}

// `hits` counts the reports that reached a branch. Noting the last of them lets a report be read
// without building a set of its branches, which matters since nearly all reports are redundant.
type Sightings { hits: Int = 0, last_report: Int = 0 }

pub type Corpus {
  pub readonly cover: Cover,
  seen: Map<Branch, Sightings> = Map(),
  reports: Int = 0,
}
  // **Covering.** The favored inputs reach every branch that has been seen.
  claim every branch: Branch { @seen.has(branch) == @cover.reaches(branch) }

pub fn Corpus.new() -> Corpus {
  claim result.cover.members.is_empty()

  Corpus { cover: Cover.new() }
}

pub fn Corpus.branch_count(self) -> Size { @seen.size }

// Records one run of an input. It's kept if it reaches a new branch, or can replace a slower input.
pub fn Corpus.report(edit self, branches: [Branch], run_time: RunTime) -> Verdict {
  claim every branch: Branch {
    @cover.reaches(branch) == ((old self).cover.reaches(branch) or branches.has(branch))
  }

  @reports += 1
  number = @reports
  new_branches = count_hits(edit @seen, branches, number)
  if new_branches == 0
      and not @cover.can_speed_up(run_time, branch => @seen[branch].last_report == number) {
    return :redundant
  }

  id = InputId(number)
  dropped = @cover.add(Input { id, branches: Set.of(branches), run_time })
  :kept(Kept { input: id, new_branches, dropped })
}

// Counts one hit on each branch, however often it's listed, and returns how many were new.
fn count_hits(edit seen: Map<Branch, Sightings>, branches: [Branch], report: Int) -> Size {
  claim every branch: Branch {
    seen.has(branch) == ((old seen).has(branch) or branches.has(branch))
  }

  claim if result == 0 {
    every branch in branches { (old seen).has(branch) }
  }

  known = seen.size
  for branch in branches {
    edit sightings = seen.get_or_insert(branch, Sightings {})
    if sightings.last_report != report {
      sightings.hits += 1
      sightings.last_report = report
    }
  }

  seen.size - known
}
