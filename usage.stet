// Counts the trials that have gone to one input or one target.

// A number of trials. One trial is one run of one altered copy of an input.
pub type Trials = Int where it >= 0

// A number of reports.
pub type Count = Int where it >= 0

// No other panic can be reached, and at a call each nanosecond, this one would take 292 years.
pub fn one_more(count: Int) -> Int {
  count.checked_add(1) else panic("there have been too many reports or grants to count")
}

// Trials that workers still hold count too, or every free worker would be sent to the same place.
pub data Usage { spent: Trials = 0, held: Trials = 0 } where held <= Int.max_value() - spent

pub fn Usage.total(self) -> Trials { @spent + @held }

pub spec fn Usage.has_grown(self, earlier: Usage) -> Bool {
  @spent > earlier.spent or @spent == Int.max_value()
}

pub fn Usage.hold(edit self, trials: Trials) {
  proved require @spent + @held + trials <= Int.max_value()

  @held += trials
}

pub fn Usage.settle(edit self, granted: Trials, used: Trials) {
  proved require used <= granted <= @held

  @held -= granted
  @spent += used
}
