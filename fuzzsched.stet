// Decides which saved inputs a fuzzing harness should mutate next, and for how many trials.
import ./corpus { Corpus, Verdict }
import ./cover { Branch, InputId, RunTime }
import ./target { Target, TargetId }

// Why a call was refused. A refused call changes nothing.
pub type Refusal = unknown_target(TargetId)

Refusal is Shown {
  fn text(self) -> Text {
    match self {
      :unknown_target(id) => "there's no target {Int(id)}"
    }
  }
}

// A favored input, as it was reported, but with each branch listed once.
pub data Favored { input: InputId, branches: List<Branch>, run_time: RunTime }

// Schedules one engagement. The workers share it, and the harness keeps the inputs' bytes.
pub type Scheduler { targets: List<Target> = [] }
  // **Covering.** No call loses a branch.
  claim every method {
    every at in 0..(old @targets).size {
      at < @targets.size and every branch: Branch {
        if (old @targets)[at].corpus.cover.reaches(branch) {
          @targets[at].corpus.cover.reaches(branch)
        }
      }
    }
  }

export fn Scheduler.new() -> Scheduler { Scheduler {} }

// Adds a target, which has no inputs until some are reported.
export fn Scheduler.add_target(edit self) -> TargetId {
  @targets.push(Target { corpus: Corpus.new() })
  TargetId(@targets.size - 1)
}

// Records the branches that one run of an input reached, in any order, and how long it took. Report
// the seeds first. Rarity is judged from these reports, so report every trial if you can afford to.
// Reporting costs no trials.
export fn Scheduler.report(
  edit self,
  target: TargetId,
  branches: [Branch],
  run_time: RunTime,
) -> Verdict fails Refusal {
  claim succeeds == (0 <= Int(target) < (old @targets).size)
  claim if fails { identical(self, old self) }

  // **Covering.** Each branch that's reported is reached by a favored input.
  claim if succeeds {
    every branch in branches { @targets[Int(target)].corpus.cover.reaches(branch) }
  }

  at = @position(target)
  @targets[at].corpus.report(branches, run_time)
}

// Lists a target's favored inputs, slowest first. Between them, they reach every branch that has
// been reported for it.
export fn Scheduler.favored(self, target: TargetId) -> List<Favored> fails Refusal {
  claim succeeds == (0 <= Int(target) < @targets.size)
  claim if succeeds {
    every branch: Branch {
      @targets[Int(target)].corpus.cover.reaches(branch)
        == result.any(each => each.branches.has(branch))
    }
  }

  @targets[@position(target)].corpus.cover.members.map(member => {
    input = member.input
    Favored { input: input.id, branches: input.branches.keys(), run_time: input.run_time }
  })
}

fn Scheduler.position(self, target: TargetId) -> Size fails Refusal {
  if not 0 <= Int(target) < @targets.size { fail :unknown_target(target) }
  Int(target)
}
