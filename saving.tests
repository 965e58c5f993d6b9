// Resumes from bytes that pass their checksum, but that this build didn't write.
import codec

// It has a pause, a second round, a dropped input, and open grants on that and on a favored one.
fn sample() -> Scheduler {
  var scheduler = Scheduler.new(Settings { budget: 100, bonus_per_round: 4, max_grant: 5 })
  vault = scheduler.add_target(3)
  scheduler.set_paused(scheduler.add_target(2), true)
  _ = scheduler.report(vault, [1, 9], 3ms)
  _ = scheduler.report(vault, [2, 9], 2ms)
  for _ in 0..3 { _ = scheduler.next() }
  scheduler.settle(GrantId(1), 2)
  _ = scheduler.report(vault, [1, 3], 1ms)
  scheduler
}

// Makes a save that passes its checksum, whatever its body.
fn forge_body(body: [u8]) -> List<u8> { envelope.wrap(envelope.current_version, body) }

fn forge(saved: Saved) -> List<u8> { forge_body(bytes.encode(saved)) }

test "a save in the first format is still read" {
  hex = [
    "669534f8aa0000000000000001000000850e137a1d329930ad17fc849b2f2b5e32992ad8051a40420f186404",
    "0484971796272d7ac9e56403843d15d85da39628ba0303020002843d15d85da39628ba04020100020a0302a2",
    "058b00777b36e922fcb3fc00030083b53123b7fbd2a202a3963aa9830607d85d67e26202090219d007028306",
    "07d85d67e26201030319e80300680102090202010301030001020083b53123b7fbd260600002",
  ]

  first_format = codec.from_hex(hex.join("")) else panic("it's hex")
  expect Scheduler.resume(first_format, 0).saved(0).targets == sample().saved(0).targets

  // These bytes are from before a budget could be changed.
  var resumed = Scheduler.resume(first_format, 0)
  resumed.set_budget(200)
  expect resumed.progress() == Progress { round: 2, available: 191, held: 7, spent: 2 }

  // They don't say where the open grants came from, so what's handed back only goes to the budget.
  _ = resumed.report(TargetId(0), [4], 1ms)
  for open in resumed.open_grants() { resumed.settle(open.id, 1) }
  expect resumed.progress().available == 196 and resumed.targets[0].owed == 0
}

test "a save in the second format is still written and read" {
  // It has misses, a benched input and target, and an open grant's origin.
  var original = sample()
  original.set_paused(TargetId(1), false)
  _ = original.report(TargetId(1), [1], 1ms)
  original.settle(GrantId(3), 2)
  original.settle(GrantId(2), 0)
  _ = original.next()

  hex = [
    "6a6ad2f7e80000000000000002000000860e137a1dab53329930ad17fc849b2f2b5e32992ad8051a40420f18",
    "6404086204844d151732d1c4fbd201c0f155010184971796272d7ac9e56204843d15d85da39628ba02040101",
    "040a0402a2068b00bc5b777b36e922fcb3fc0001030684b53123b788cffbd2a203a39611a03aa9830607d85d",
    "67e26202090219d007823d1523b7010104830607d85d67e26201030319e803823d1523b70000006801020902",
    "02010301610103010000020084b53123b788cffbd2a103a39611a03aa9830607d85d67e261010119e803823d",
    "1523b7000000620101600100",
  ]

  second_format = codec.from_hex(hex.join("")) else panic("it's hex")
  expect original.save(10) == second_format
  expect Scheduler.resume(second_format, 0).saved(0).targets == original.saved(0).targets
}

test "a save in a newer format is refused as that, whatever its body" {
  body = if each(false, true) { bytes.encode(sample().saved(0)) } else { [] }
  expect Scheduler.resume(envelope.wrap(3, body), none) fails :newer_format(3)
  expect Scheduler.resume(envelope.wrap(0, body), none) fails :damaged
}

type Forgery =
  | overspent
  | overheld
  | allowance_past_budget
  | allowance_past_trillion
  | allowance_past_ids
  | grant_under_other_id
  | grant_not_yet_given
  | empty_grant
  | oversized_grant
  | grant_for_no_target
  | grant_for_future_input
  | round_zero
  | more_rounds_than_grants
  | origin_of_settled_grant
  | lost_branch
  | unseen_branch
  | no_hits
  | more_hits_than_reports
  | future_input
  | shared_id
  | spare_input
  | empty_input
  | fastest_first

fn Saved.tamper(edit self, forgery: Forgery) {
  edit books = @budget
  edit vault = @targets[0]
  open = GrantId(2)
  match forgery {
    :overspent => books.spent = Int.max_value()
    :overheld => @settings.budget = 8
    :allowance_past_budget => books.allowance = 92
    :allowance_past_trillion => (@settings.budget, books.allowance) = (1 << 50, max_allowance + 1)
    :allowance_past_ids => (books.grants_given, books.allowance) = (Int.max_value() - 1, 1)
    :grant_under_other_id => books.open[open].id = GrantId(3)
    :grant_not_yet_given => books.grants_given = 2
    :empty_grant => books.open[open].trials = 0
    :oversized_grant => books.open[open].trials = 6
    :grant_for_no_target => books.open[open].target = TargetId(2)
    :grant_for_future_input => books.open[open].input = InputId(4)
    :round_zero => @round = 0
    :more_rounds_than_grants => @round = 5
    :origin_of_settled_grant => @origins[GrantId(1)] = @origins[open]
    :lost_branch => vault.corpus.hits[4] = 1
    :unseen_branch => vault.corpus.favored[0].input.branches.add(4)
    :no_hits => vault.corpus.hits[1] = 0
    :more_hits_than_reports => vault.corpus.hits[1] = 4
    :future_input => vault.corpus.favored[0].input.id = InputId(4)
    :shared_id => vault.corpus.favored[0].input.id = InputId(3)
    :spare_input => vault.corpus.favored[0].input.branches = Set.of([1, 2, 3, 9])
    :empty_input => {
      input = cover.Input { id: InputId(1), branches: Set(), run_time: 0s }
      vault.corpus.favored.push(corpus.SavedInput { input, charged: 0 })
    }
    :fastest_first => vault.corpus.favored.reverse()
  }
}

test "a forged save that breaks a rule is refused" {
  var saved = sample().saved(0)
  expect Scheduler.resume(forge(saved), none).progress()
    == Progress { round: 2, available: 91, held: 7, spent: 2 }

  saved.tamper(each(Forgery.all))
  expect Scheduler.resume(forge(saved), none) fails :damaged
}

// Makes every kind of call, and checks that the result can be saved and resumed in its turn.
fn Scheduler.exercise(edit self) {
  _ = @save(20)
  for at in 0..@targets.size {
    seen = Set.of(@favored(TargetId(at)).flat_map(each => copy each.branches))
    expect seen.size == @target_progress(TargetId(at)).branches_seen
    _ = @report(TargetId(at), [2, 9], 1us)
  }

  while @next() is :work(_) {}
  for open in @open_grants() { @settle(open.id, open.trials) }
  now = @progress()
  expect now.held == 0 and now.available + now.spent == @settings.budget
  expect Scheduler.resume(@save(0), none).saved(0) == @saved(0)
}

test "a forged save with any byte changed is refused, or gives a scheduler that works" {
  body = bytes.encode(sample().saved(10))
  var accepted = 0
  for at in 0..body.size {
    for byte in 0..256 {
      var changed = copy body
      changed[at] = u8(byte)
      var scheduler = Scheduler.resume(forge_body(changed), none) catch :damaged { continue }
      scheduler.exercise()
      accepted += 1
    }
  }

  expect accepted > 2 * body.size
}

test "a forged time that no call could have passed in is refused" {
  body = bytes.encode(sample().saved(0))
  two_ms: List<u8> = [0x19, 0xd0, 0x07]
  with_micros = body.replace(two_ms, concat([[u8(0x1f)], (u64(1) << 60).le_bytes()]))
  expect Scheduler.resume(forge_body(with_micros), none).favored(TargetId(0))[0].run_time
    == (1 << 60) * 1us

  too_long = body.replace(two_ms, concat([[u8(0x1f)], (u64(1) << each(61, 62, 63)).le_bytes()]))
  expect Scheduler.resume(forge_body(too_long), none) fails :damaged
}

test "a forged save of any bytes is refused" (body: List<u8>) {
  expect Scheduler.resume(forge_body(body), none) fails :damaged
}

test "a forged count of reports causes a refusal, and no panic" {
  var saved = sample().saved(0)
  saved.targets[0].corpus.reports = Int.max_value() - 1
  var scheduler = Scheduler.resume(forge(saved), none)
  expect scheduler.report(TargetId(0), [7], 1ms) is :kept(_)

  scheduler = Scheduler.resume(scheduler.save(0), none)
  expect scheduler.report(TargetId(0), [8], 1ms) fails :too_many_reports
  expect scheduler.target_progress(TargetId(0)).branches_seen == 5
}

test "when ids run out, a save is refused, and neither an id nor the round overflows" {
  most = Int.max_value()
  var saved = sample().saved(5)
  (saved.budget.grants_given, saved.bonus_left) = (most - 7, 0)
  var scheduler = Scheduler.resume(forge(saved), 0)
  expect scheduler.save(2) fails :out_of_ids
  expect scheduler.next() == :save_first

  saved = scheduler.saved(0)
  saved.round = most - 1
  scheduler = Scheduler.resume(forge(saved), none)
  _ = scheduler.save(1)
  expect scheduler.next() is :work(grant) and grant.id == GrantId(most - 1)
  expect scheduler.save(1) fails :out_of_ids
  expect Scheduler.resume(scheduler.save(0), none).progress().round == most
}
