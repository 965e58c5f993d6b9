// Decides which saved inputs a fuzzing harness should mutate next, and for how many trials.
