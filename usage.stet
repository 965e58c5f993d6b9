// Counts the trials that have gone to one input or one target.

// A number of trials. One trial is one run of one altered copy of an input.
pub type Trials = Int where it >= 0

// A number of reports, or of anything else that's counted one at a time.
pub type Count = Int where it >= 0

// Trials that workers still hold count too, or every free worker would be sent to the same place.
pub data Usage { spent: Trials = 0, held: Trials = 0 }

pub fn Usage.total(self) -> Trials { @spent + @held }

pub fn Usage.settle(edit self, granted: Trials, used: Trials) {
  @held -= granted
  @spent += used
}
