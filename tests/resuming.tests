// Saves and resumes engagements, through the calls that a harness has.
import ../budget { Grant, GrantId }
import ../corpus { Kept }
import ../cover { InputId }
import ../fuzzsched { Scheduler, Settings }
import ./helpers { Few, a, b, grant, round_one, run, seeded, take_work, two_targets }

fn one_grant_budget() -> Scheduler {
  seeded(Settings { budget: 100, bonus_per_round: 0, max_grant: 100 }, [100])
}

// Returns a scheduler that has just been saved with a grant open, and the save.
fn planned_stop() -> (Scheduler, List<u8>) {
  var scheduler = two_targets()
  expect scheduler.next() == :work(grant(1, a, 50))
  expect scheduler.next() == :work(grant(2, b, 50))
  scheduler.settle(GrantId(1), 50)
  save = scheduler.save(0)
  (scheduler, save)
}

test "a planned stop loses nothing" {
  (original, save) = planned_stop()
  var scheduler = if each(false, true) { Scheduler.resume(save, none) } else { original }
  expect scheduler.progress() == round_one(900, 50, 50)
  expect scheduler.open_grants() == [grant(2, b, 50)]
  expect scheduler.next() == :save_first

  _ = scheduler.save(500)
  expect scheduler.next() == :work(grant(3, a, 100))
  scheduler.settle(GrantId(2), 50)
}

test "what was learned is kept" {
  var original = two_targets()
  expect original.report(a, [2], 100us)
    == :kept(Kept { input: InputId(2), new_branches: 1, dropped: [] })
  expect original.report(a, [1], 100us) == :redundant
  original.set_paused(b, true)

  var scheduler = Scheduler.resume(original.save(0), none)
  _ = scheduler.save(500)
  expect scheduler.next() == :work(grant(1, a, 50, input: 2))
  expect scheduler.next() == :work(grant(2, a, 100, input: 1))
  expect scheduler.report(a, [2], 100us) == :redundant
  expect not scheduler.target_progress(b).is_active
}

test "the allowance runs out" {
  var scheduler = two_targets()
  _ = scheduler.save(130)
  expect scheduler.next() == :work(grant(1, a, 50))
  expect scheduler.next() == :work(grant(2, b, 50))
  expect scheduler.next() == :work(grant(3, a, 30))
  expect scheduler.next() == :save_first

  scheduler.settle(GrantId(3), 10)
  expect scheduler.progress() == round_one(890, 100, 10)
  expect scheduler.next() == :save_first

  expect scheduler.save(-1) fails :bad_allowance(-1)
  expect scheduler.save(1_000_000_000_001) fails :bad_allowance(_)
  expect scheduler.progress() == round_one(890, 100, 10)
  expect scheduler.next() == :save_first

  _ = scheduler.save(500)
  expect scheduler.next() == :work(grant(4, b, 100))
}

test "an allowance is cut to the trials that are available" {
  var scheduler = one_grant_budget()
  expect scheduler.next() == :work(grant(1, a, 100))
  save = scheduler.save(each(500, 1_000_000_000_000))
  expect scheduler.next() == :wait
  scheduler.settle(GrantId(1), 40)
  expect scheduler.next() == :save_first

  expect Scheduler.resume(save, 1) fails :bad_count(1, 0)
  var resumed = Scheduler.resume(save, none)
  expect resumed.progress() == round_one(0, 100, 0)
  resumed.settle(GrantId(1), 40)
  expect resumed.progress().available == 60
}

test "a crash costs the allowance, or the trials that are known to have run" {
  var lost = two_targets()
  save = lost.save(130)
  for _ in 0..3 { _ = take_work(edit lost) }

  var scheduler = Scheduler.resume(save, none)
  expect scheduler.progress() == round_one(870, 0, 130)
  for target in [a, b] {
    expect scheduler.target_progress(target).trials_since_discovery == 0
  }

  expect scheduler.next() == :save_first

  _ = scheduler.save(500)
  expect scheduler.next() == :work(grant(131, a, 50))
  expect scheduler.settle(GrantId(1), 0) fails :not_open(_)

  expect Scheduler.resume(save, 40).progress() == round_one(960, 0, 40)
  expect Scheduler.resume(save, each(-1, 131)) fails :bad_count(_, 130)
}

test "the ids of lost grants aren't given again, even if none of them was run" {
  var scheduler = seeded(Settings { budget: 10, bonus_per_round: 0, max_grant: 1 }, [1])
  save = scheduler.save(5)
  for _ in 0..5 { scheduler.settle(take_work(edit scheduler).id, 0) }

  scheduler = Scheduler.resume(save, 0)
  _ = scheduler.save(5)
  expect scheduler.next() == :work(grant(6, a, 1))
}

test "crash after crash" {
  var scheduler = two_targets(), lives = List<Int>(), ids = Set<GrantId>()
  for _ in 0..4 {
    save = scheduler.save(300)
    var run = 0
    while scheduler.next() is :work(given) {
      expect not ids.has(given.id)
      ids.add(given.id)
      scheduler.settle(given.id, given.trials)
      run += given.trials
    }

    lives.push(run)
    scheduler = Scheduler.resume(save, none)
  }

  expect lives == [300, 300, 300, 100]
  expect scheduler.next() == :finished and scheduler.progress().spent == 1000
}

test "a save that's cut short, lengthened or changed is refused as damaged" {
  (_, save) = planned_stop()
  for size in 0..save.size { expect Scheduler.resume(save[..size], none) fails :damaged }
  for byte in 0..256 {
    expect Scheduler.resume(save + [u8(byte)], none) fails :damaged
  }

  for at in 0..save.size {
    for flipped in 1..256 {
      var changed = copy save
      changed[at] ^= u8(flipped)
      expect Scheduler.resume(changed, none) fails :damaged
    }
  }

  expect Scheduler.resume(save, none).progress() == round_one(900, 50, 50)
}

test "an allowance replaces the one before it" {
  var scheduler = two_targets()
  _ = scheduler.save(each(3, 500))
  _ = scheduler.save(7)
  expect scheduler.next() == :work(grant(1, a, 7))
  expect scheduler.next() == :save_first
}

test "a worker is only told to save if there's work, and no round begins until then" {
  var scheduler = seeded(Settings { budget: 20, bonus_per_round: 0 }, [10])
  _ = scheduler.save(10)
  expect scheduler.next() == :work(grant(1, a, 10))
  scheduler.set_paused(a, true)
  expect scheduler.next() == :no_active_target
  scheduler.set_paused(a, false)
  expect scheduler.next() == :save_first and scheduler.progress().round == 1

  _ = scheduler.save(10)
  expect scheduler.next() == :work(grant(2, a, 10))
  for id in 1..=2 { scheduler.settle(GrantId(id), 10) }
  expect scheduler.next() == :finished
}

// A number picks among the grants that workers hold, or says how many trials.
type Event =
  | save(Few)
  | take_work
  | run(Few, Few)
  | settle(Few)
  | set_budget(Few)
  | crash(has_count: Bool)

test "however it crashes, the trials run fit the budget, and no id is given twice" (
  budget: Few,
  events: List<Event>,
) {
  var scheduler = seeded(Settings { budget: 3 * budget, bonus_per_round: 2, max_grant: 3 }, [1, 2])
  var save = scheduler.save(5)
  var total = 3 * budget, saved_total = total

  // These outlive a crash. `run` has the trials that were really run under each grant ever given.
  var run = Map<GrantId, Size>(), given_since_save = List<GrantId>()
  for event in events + events + events {
    open = scheduler.open_grants()
    match event {
      :save(allowance) =>
        (save, saved_total, given_since_save) = (scheduler.save(allowance), total, [])
      :take_work => if scheduler.next() is :work(given) {
        expect run.put(given.id, 0) is none
        given_since_save.push(given.id)
      }
      :run(pick, trials) => if not open.is_empty() {
        held = open[pick % open.size]
        run[held.id] = min(run[held.id] + trials, held.trials)
      }
      :settle(pick) => if not open.is_empty() {
        id = open[pick % open.size].id
        scheduler.settle(id, run[id])
      }
      :set_budget(few) => {
        scheduler.set_budget(3 * few) catch :too_low(_, _) { continue }
        total = 3 * few
      }
      :crash(has_count) => {
        total = saved_total
        count = given_since_save.sum(id => run[id])
        scheduler = Scheduler.resume(save, if has_count { count } else { none })
        for id in given_since_save { expect scheduler.settle(id, 0) fails :not_open(_) }
      }
    }

    // Whatever could still be run has to fit too.
    unused = scheduler.open_grants().sum(held => held.trials - run[held.id])
    expect run.values().sum() + unused + scheduler.progress().available <= total
  }
}
