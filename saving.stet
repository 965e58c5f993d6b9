// Saves an engagement as bytes, and resumes it from them.
part of fuzzsched

const max_allowance = 1_000_000_000_000

// Why an engagement wasn't saved. Nothing has changed.
pub type SaveError =
  // It's below 0, or above a trillion.
  | bad_allowance(Int)
  // There are fewer grant ids left than the allowance could use. That takes nine million crashes,
  // each with the largest allowance, and a smaller one may still fit.
  | out_of_ids

SaveError is Shown {
  fn text(self) -> Text {
    match self {
      :bad_allowance(allowance) => "an allowance is from 0 to a trillion, and not {allowance}"
      :out_of_ids => "there are too few grant ids left for that allowance"
    }
  }
}

// The body of a save. Any change to it, or to a type in it, needs a new `envelope.current_version`.
data Saved is Bytes {
  settings: Settings,
  budget: SavedBudget,
  targets: List<SavedTarget>,
  round: Int,
  bonus_left: Trials,
}

// Returns the whole engagement as bytes. Store them before you ask for more work, together with the
// favored inputs as they are now. Until the next save, at most `allowance` trials are granted, and
// a crash costs that many. It's from 0 to a trillion, and is cut to the trials that are available.
export fn Scheduler.save(edit self, allowance: Int) -> List<u8> fails SaveError {
  if not 0 <= allowance <= max_allowance { fail :bad_allowance(allowance) }
  cut = min(allowance, @budget.available)
  if not @budget.has_ids_for(cut) { fail :out_of_ids }

  // The one change comes last, so that a save which runs into a memory limit loses nothing.
  wrapped = envelope.wrap(envelope.current_version, bytes.encode(@saved(cut)))
  @budget.allow(cut)
  wrapped
}

fn Scheduler.saved(self, allowance: Trials) -> Saved {
  Saved {
    settings: @settings,
    budget: @budget.saved(allowance),
    targets: @targets.map(each => each.saved()),
    round: @round,
    bonus_left: @bonus_left,
  }
}
