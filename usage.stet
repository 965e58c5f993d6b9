// Counts the trials that have gone to one input or one target.

// A number of trials. One trial is one run of one altered copy of an input.
pub type Trials = Int where it >= 0

// A number of reports.
pub type Count = Int where it >= 0

// No other panic can be reached, and at a call each nanosecond, this one would take 292 years.
pub fn one_more(count: Int) -> Int { count.checked_add(1) else too_many(count) }

pub fn too_many(count: Int) -> never {
  proved require count == Int.max_value()

  panic("there have been too many reports or grants to count")
}

// Trials that workers still hold count too, or every free worker would be sent to the same place.
// What's charged can pass the budget, so it stops at the largest Int, and so does the total.
pub data Usage { charged: Trials = 0, held: Trials = 0 }

pub spec fn capped(trials: Int) -> Int { min(trials, Int.max_value()) }

pub fn Usage.total(self) -> Trials { @charged.saturating_add(@held) }

pub fn Usage.hold(edit self, trials: Trials) {
  proved require @held + trials <= Int.max_value()

  @held += trials
}

pub fn Usage.settle(edit self, granted: Trials, charge: Trials) {
  proved require granted <= @held

  @held -= granted
  @charged = @charged.saturating_add(charge)
}
