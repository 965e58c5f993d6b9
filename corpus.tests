fn kept(id: Int, new_branches: Size, dropped: [Int] = []) -> Verdict {
  :kept(Kept { input: InputId(id), new_branches, dropped: dropped.map(each => InputId(each)) })
}

test "an input that reaches a new branch is kept, however slow it is" {
  var corpus = Corpus.new()
  expect corpus.report([1, 2], 1ms) == kept(1, 2)
  expect corpus.report([2, 3], 1h) == kept(2, 1)
  expect corpus.branch_count() == 3
}

test "an input that reaches nothing new is only kept if it replaces a slower one" {
  var corpus = Corpus.new()
  _ = corpus.report([1, 2], 5ms)
  expect corpus.report([1, 2], 5ms) == :redundant
  expect corpus.report([1], 1ms) == :redundant
  expect corpus.report([], 0s) == :redundant
  expect corpus.report([2, 1], 4ms) == kept(5, 0, [1])
}

test "a faster input stays, even when its arrival also frees an input that's faster still" {
  var corpus = Corpus.new()
  _ = corpus.report([1], 9ms)
  _ = corpus.report([2], 1ms)
  expect corpus.report([1, 2], 5ms) == kept(3, 0, [1, 2])
  expect corpus.cover.members.map(member => member.input.id) == [InputId(3)]
}

test "a branch that's listed twice is counted once" {
  var corpus = Corpus.new()
  expect corpus.report([7, 7, 0, 7], 1ms) == kept(1, 2)
  _ = corpus.report([7, 7], 1ms)
  expect corpus.seen[7].hits == 2 and corpus.seen[0].hits == 1
}

fn Corpus.chosen_id(edit self) -> InputId { @choose().input }

// Hands out trials one at a time, and returns how many each input got, in order of their ids.
fn Corpus.share_out(edit self, trials: Int) -> List<Int> {
  var given = List<Int>()
  for _ in 0..trials {
    id = @chosen_id()
    @hold(id, 1)
    @settle(id, 1, 1)
    given.push(Int(id))
  }

  ids = @cover.members.map(member => Int(member.input.id)).sorted()
  ids.map(id => given.count(each => each == id))
}

test "a branch that's nine times as rare earns nine times the trials" {
  var corpus = Corpus.new()
  _ = corpus.report([0, 1], 1ms)
  _ = corpus.report([0, 2], 1ms)
  for _ in 0..8 { _ = corpus.report([0, 1], 1ms) }
  expect corpus.share_out(100) == [10, 90]
}

test "a branch stops being rewarded once it's common" {
  var corpus = Corpus.new()
  _ = corpus.report([1], 1ms)
  _ = corpus.report([2], 1ms)
  expect corpus.chosen_id() == InputId(1)
  _ = corpus.report([1], 1ms)
  expect corpus.chosen_id() == InputId(2)
}

test "inputs that are equally rare get equal time, and not equal trials" {
  var corpus = Corpus.new()
  _ = corpus.report([1], 4ms)
  _ = corpus.report([2], 1ms)
  expect corpus.share_out(100) == [20, 80]
}

test "an input that's too quick to measure doesn't take every trial" {
  var corpus = Corpus.new()
  _ = corpus.report([1], 0s)
  _ = corpus.report([2], 3us)
  expect corpus.share_out(100) == [75, 25]
}

test "one trial or one microsecond still decides the choice when the numbers are huge" {
  huge = 1 << 59
  var by_trials = Corpus.new(), by_time = Corpus.new()
  for (branch, extra) in [(u64(1), 1), (2, 0)] {
    _ = by_trials.report([branch], huge * 1us)
    by_trials.hold(InputId(Int(branch)), huge + extra)
    _ = by_time.report([branch], (huge + extra) * 1us)
  }

  expect by_trials.chosen_id() == InputId(2)
  expect by_time.chosen_id() == InputId(2)
}

test "trials count against an input while they're held, and not once they're handed back" {
  var corpus = Corpus.new()
  _ = corpus.report([1], 1ms)
  _ = corpus.report([2], 1ms)
  corpus.hold(InputId(1), 50)
  expect corpus.chosen_id() == InputId(2)
  corpus.settle(InputId(1), 50, 0)
  expect corpus.chosen_id() == InputId(1)
}

test "a faster copy of an input doesn't start afresh, but a discovery does" {
  var corpus = Corpus.new()
  _ = corpus.report([1], 9ms)
  expect corpus.share_out(30) == [30]
  _ = corpus.report([1], 8ms)
  expect corpus.standings[InputId(2)].usage.charged == 30
  _ = corpus.report([1, 2], 8ms)
  expect corpus.standings[InputId(3)].usage.charged == 0
}
