// One contract, or one entry point, that's being fuzzed.
import ./corpus { Corpus }

// Targets are numbered from 0, in the order that they were added.
pub type TargetId = distinct Int

pub data Target { corpus: Corpus }
