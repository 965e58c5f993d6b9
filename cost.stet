// Works out what it costs to give an input another trial. The lowest cost is served first.
import ./cover { RunTime }
import ./usage { Count, Trials }

// The time that an input will have had after one more trial, multiplied by how common its rarest
// branch is. Serving the lowest first gives ten times the time to a branch that's ten times as
// rare.
pub spec fn exact(trials: Int, run_time: RunTime, hits: Int) -> Int {
  opaque

  (trials + 1) * max(run_time.micros(), 1) * hits
}

pub proof fn commoner_costs_more(trials: Int, run_time: RunTime, fewer: Int, more: Int) {
  about exact(trials, run_time, fewer), exact(trials, run_time, more)
  claim if trials >= 0 and fewer <= more {
    exact(trials, run_time, fewer) <= exact(trials, run_time, more)
  }
}

const base = 1 << 62

// That product can pass 128 bits, and a float would round it, so it's kept as two large digits.
pub data Cost { high: i128, low: Digit }
pub type Digit = Int where 0 <= it < base

pub Cost is Ordered

pub spec fn Cost.value(self) -> Int { @high * base + @low }

pub fn Cost.new(trials: Trials, run_time: RunTime, hits: Count) -> Cost {
  claim result.value() == exact(trials, run_time, hits)
  claim result.high < i128.max_value()

  micros = cover.micros_per_trial(run_time)
  time = i128(trials) * micros + micros
  low = i128(Int(time % base)) * hits
  Cost { high: i128(Int(time / base)) * hits + low / base, low: Int(low % base) }
}
