// Notices a branch that has stopped being reached, such as start-up code. It would otherwise stay
// the rarest for ever, and its input would take nearly every trial.
import ./usage { Count, capped }

// The reported trials of one input, since its rarest branch came to have `hits`. They're all misses
// for as long as it has no more.
pub data Misses { hits: Count = 0, trials: Count = 0 }

// The time that an input gets goes by the square root of this, so one whose branch is never reached
// gets twice as much as one whose every trial reaches its own.
const misses_per_hit = 4

// How common an input's rarest branch is taken to be, when `hits` reports have reached it.
pub fn Misses.counted_hits(self, hits: Count) -> Count {
  if hits == @hits { max(hits, @trials / misses_per_hit) } else { hits }
}

// Adds the trials of a grant that was given when the rarest branch had `hits`. One that was given
// before these misses began adds nothing.
pub fn Misses.with_more(self, hits: Count, trials: Count) -> Misses {
  claim result.hits == max(hits, @hits)
  claim result.trials
    == capped((if @hits >= hits { @trials } else { 0 }) + if hits >= @hits { trials } else { 0 })

  if hits > @hits { return Misses { hits, trials } }
  if hits < @hits { return self }
  Misses { hits, trials: @trials.saturating_add(trials) }
}
