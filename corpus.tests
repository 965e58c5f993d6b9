fn kept(id: Int, new_branches: Size, dropped: [Int] = []) -> Verdict {
  :kept(Kept { input: InputId(id), new_branches, dropped: dropped.map(each => InputId(each)) })
}

test "an input that reaches a new branch is kept, however slow it is" {
  var corpus = Corpus.new()
  expect corpus.report([1, 2], 1ms) == kept(1, 2)
  expect corpus.report([2, 3], 1h) == kept(2, 1)
  expect corpus.branch_count() == 3
}

test "an input that reaches nothing new is only kept if it replaces a slower one" {
  var corpus = Corpus.new()
  _ = corpus.report([1, 2], 5ms)
  expect corpus.report([1, 2], 5ms) == :redundant
  expect corpus.report([1], 1ms) == :redundant
  expect corpus.report([], 0s) == :redundant
  expect corpus.report([2, 1], 4ms) == kept(5, 0, [1])
}

test "a branch that's listed twice is counted once" {
  var corpus = Corpus.new()
  expect corpus.report([7, 7, 0, 7], 1ms) == kept(1, 2)
  _ = corpus.report([7, 7], 1ms)
  expect corpus.seen[7].hits == 2 and corpus.seen[0].hits == 1
}
