// Runs the scheduler beside a slow, plain model that keeps a full history and caches nothing.
import big { Integer }
import random
import ../budget { Grant, GrantId }
import ../corpus { Kept, Verdict }
import ../cover { InputId }
import ../fuzzsched { Next, Progress, Scheduler, Settings }
import ../target { TargetId }
import ./helpers { Few }

data ModelInput {
  id: Int,
  branches: List<u64>,
  micros: Int,
  charged: Int = 0,
  is_benched: Bool = false,
}

data ModelTarget {
  minimum: Int,
  is_paused: Bool = false,
  is_benched: Bool = false,
  reports: List<List<u64>> = [],
  favored: List<ModelInput> = [],
  charged_since_discovery: Int = 0,
}

type Part = share | bonus | leftover

data Given {
  grant: Grant,
  round: Int,
  part: Part,

  // How many reports its target had had.
  reports: Int,
  used: Int? = none,

  // The trials that were run, or its target's reports while it was open, if those were fewer.
  reported: Int = 0,

  // The round in which its unused trials could be granted again, and how many those were.
  returned: (Int, Int) = (0, 0),

  // The round whose bonus it was added to, since it couldn't run.
  passed_on: Int? = none,
}

data Model {
  settings: Settings,
  targets: List<ModelTarget> = [],
  history: List<Given> = [],
  round: Int = 1,
  allowance: Int? = none,

  // What crashes have cost.
  lost_trials: Int = 0,
  lost_ids: Int = 0,
}

fn is_spare(input: ModelInput, all: [ModelInput]) -> Bool {
  input.branches.all(
    branch => all.any(other => other.id != input.id and other.branches.has(branch))
  )
}

fn ModelTarget.hits(self, branch: u64) -> Int { @reports.count(report => report.has(branch)) }

// How many of the target's first reports reached the input's rarest branch.
fn ModelTarget.rarest_hits(self, input: ModelInput, reports: Int) -> Int {
  input.branches.map(branch => @reports[..reports].count(each => each.has(branch))).sorted()[0]
}

fn ModelTarget.slowest_first(self) -> List<ModelInput> {
  @favored.sorted_by(each => (-each.micros, -each.id))
}

fn ModelTarget.report(edit self, branches: [u64], micros: Int, open: [Grant]) -> Verdict {
  new_branches = Set.of(branches).count(branch => @hits(branch) == 0)
  @reports.push(copy branches)
  var input = ModelInput { id: @reports.size, branches: copy branches, micros }
  var all = @favored + [input]
  replaces_slower = @favored.any(other => other.micros > micros and is_spare(other, all))
  if new_branches == 0 and not replaces_slower { return :redundant }

  var dropped = List<InputId>()
  for other in @slowest_first() {
    if not is_spare(other, all) { continue }
    all.retain(each => each.id != other.id)
    dropped.push(InputId(other.id))
    held = open.sum(grant => if Int(grant.input) == other.id { grant.trials } else { 0 })
    if new_branches == 0 { input.charged = max(input.charged, other.charged + held) }
  }

  @favored = all.filter(each => each.id != input.id) + [input]
  if new_branches > 0 { @charged_since_discovery = 0 }
  :kept(Kept { input: InputId(input.id), new_branches, dropped })
}

fn Model.trials_where(self, matches: fn(Given) -> Bool) -> Int {
  @history.sum(given => if matches(given) { given.grant.trials } else { 0 })
}

fn Model.progress(self) -> Progress {
  held = @trials_where(given => given.used is none)
  spent = @history.sum(given => given.used else 0) + @lost_trials
  Progress { round: @round, available: @settings.budget - held - spent, held, spent }
}

// The trials of some grants that were given in this round, less those that were returned in it.
fn Model.net_trials_where(self, matches: fn(Given) -> Bool) -> Int {
  @trials_where(given => given.round == @round and matches(given)) - @history.sum(given => {
    (round, trials) = given.returned
    if round == @round and matches(given) { trials } else { 0 }
  })
}

fn Model.granted_this_round(self, at: Int) -> Int {
  @net_trials_where(given => given.part == :share and Int(given.grant.target) == at)
}

fn Model.owed(self, at: Int) -> Int { @targets[at].minimum - @granted_this_round(at) }

fn Model.bonus_left(self) -> Int {
  @settings.bonus_per_round
    - @net_trials_where(given => given.part == :bonus)
    + @trials_where(given => given.passed_on == @round)
}

fn Model.stall(self, at: Int) -> Int {
  held = @trials_where(given => given.used is none and Int(given.grant.target) == at)
  @targets[at].charged_since_discovery + held
}

// The reported trials of the input's grants that were given since its rarest branch was reached.
fn Model.misses(self, at: Int, input: ModelInput) -> Int {
  served = @targets[at]
  hits = served.rarest_hits(input, served.reports.size)
  @history
    .filter(given => Int(given.grant.target) == at and Int(given.grant.input) == input.id)
    .sum(given => if served.rarest_hits(input, given.reports) == hits { given.reported } else { 0 })
}

fn Model.cost(self, at: Int, input: ModelInput) -> Integer {
  held = @trials_where(
    given => given.used is none
      and Int(given.grant.target) == at
      and Int(given.grant.input) == input.id
  )
  hits = max(@targets[at].rarest_hits(input, @targets[at].reports.size), @misses(at, input) / 4)
  Integer.from_int(input.charged + held).add_int(1).mul_int(max(input.micros, 1)).mul_int(hits)
}

// The favored inputs are oldest first, so a tie goes to the older.
fn Model.cheapest(self, at: Int) -> ModelInput {
  ready = @targets[at].favored.filter(input => not input.is_benched)
  choices = if ready.is_empty() { @targets[at].favored } else { ready }
  var best = choices[0]
  for input in choices {
    if @cost(at, input).compare(@cost(at, best)) < 0 { best = input }
  }

  best
}

fn Model.active(self) -> List<Int> {
  List
    .filled_by(@targets.size, at => at)
    .filter(at => not @targets[at].is_paused and @targets[at].favored.size > 0)
}

fn Model.next(edit self) -> Next {
  now = @progress()
  if now.available == 0 {
    return if now.held == 0 { :finished } else { :wait }
  }

  active = @active()
  if active.is_empty() { return :no_active_target }
  if @allowance == 0 { return :save_first }

  is_round_done = @bonus_left() <= 0 and active.all(at => @owed(at) <= 0)
  if is_round_done and active.sum(at => @targets[at].minimum) <= now.available { @round += 1 }

  short = active.filter(at => @owed(at) > 0)
  is_bonus = short.is_empty()
  line = if is_bonus {
    active.sorted_by(at => (@targets[at].is_benched, @stall(at)))
  } else {
    short.sorted_by(at => @granted_this_round(at))
  }

  first = line[0]
  input = @cheapest(first)

  fit_in_time = max(@settings.grant_time.micros() / max(input.micros, 1), 1)
  var limits: List<Int> = [now.available, @settings.max_grant, fit_in_time]
  if not is_bonus { limits.push(@owed(first)) }
  if is_bonus and @bonus_left() > 0 { limits.push(@bonus_left()) }
  if @allowance is some(left) { limits.push(left) }

  grant = Grant {
    id: GrantId(@history.size + @lost_ids + 1),
    target: TargetId(first),
    input: InputId(input.id),
    trials: limits.sorted()[0],
  }

  if @allowance is some(left) { @allowance = left - grant.trials }
  part: Part = if not is_bonus { :share } else if @bonus_left() > 0 { :bonus } else { :leftover }
  @history.push(Given { grant, round: @round, part, reports: @targets[first].reports.size })
  :work(grant)
}

fn Model.settle(edit self, grant: Grant, used: Int) {
  @targets[Int(grant.target)].is_benched = used == 0
  ready = @active().filter(at => not @targets[at].is_benched)
  if used > 0 or ready.is_empty() {
    for edit each in @targets { each.is_benched = false }
  }

  edit given = @history.first_where(each => each.grant.id == grant.id) else panic("it was given")
  given.used = used
  takers = if given.part == :share { ready.filter(at => @targets[at].minimum == 0) } else { ready }
  if used == 0 and given.part != :leftover and not takers.is_empty() { given.passed_on = @round }

  edit served = @targets[Int(grant.target)]
  given.reported = min(used, served.reports.size - given.reports)
  known = served.reports[..given.reports].flat_map(report => copy report)
  has_discovered = served.reports.any(report => report.any(branch => not known.has(branch)))
  if used > 0 and has_discovered { given.returned = (@round, grant.trials - used) }

  charge = if used == 0 { grant.trials } else { used }
  served.charged_since_discovery += charge
  for edit input in served.favored {
    if input.id == Int(grant.input) { input.charged += charge }
    if input.id == Int(grant.input) and used == 0 { input.is_benched = true }
  }

  if used > 0 or served.favored.all(input => input.is_benched) {
    for edit input in served.favored { input.is_benched = false }
  }
}

// Returns false if it's refused.
fn Model.set_budget(edit self, total: Int) -> Bool {
  now = @progress()
  if now.spent + now.held > total { return false }
  @settings.budget = total
  if @allowance is some(left) { @allowance = min(left, @progress().available) }
  true
}

fn Model.open_grants(self) -> List<Grant> {
  @history.filter(given => given.used is none).map(given => given.grant)
}

// A step's numbers pick among the targets or the open grants that there are at the time.
type Step =
  | add_target(Few)
  | set_paused(Few, Bool)
  | report(Few, List<Few>, Few)
  | next
  | settle(Few, Few)
  | set_budget(Few)

// These are added to a step's numbers, so that they can be huge and still be close together.
data Offsets { branch: Int = 0, trials: Int = 0, micros: Int = 0 }

fn take_step(edit scheduler: Scheduler, edit model: Model, step: Step, offsets: Offsets) {
  match step {
    :add_target(few) => {
      minimum = offsets.trials + few
      expect scheduler.add_target(minimum) == TargetId(model.targets.size)
      model.targets.push(ModelTarget { minimum })
    }
    :set_paused(pick, is_paused) => {
      at = pick % model.targets.size
      scheduler.set_paused(TargetId(at), is_paused)
      model.targets[at].is_paused = is_paused
    }
    :report(pick, few, time) => {
      at = pick % model.targets.size
      branches = few.map(branch => u64(offsets.branch + branch))
      micros = offsets.micros + time
      open = model.open_grants().filter(grant => Int(grant.target) == at)
      expected = model.targets[at].report(branches, micros, open)
      expect scheduler.report(TargetId(at), branches, micros * 1us) == expected
    }
    :next => {
      expected = model.next()
      expect scheduler.next() == expected
    }
    :settle(pick, few) => {
      open = model.open_grants()
      if open.is_empty() { return }
      grant = open[pick % open.size]
      used = max(grant.trials - 4, 0) + few
      if used > grant.trials {
        expect scheduler.settle(grant.id, used) fails :overrun(_)
      } else {
        scheduler.settle(grant.id, used)
        model.settle(grant, used)
        expect scheduler.settle(grant.id, used) fails :not_open(_)
      }
    }
    :set_budget(pick) => {
      now = model.progress()
      (same, taken) = (model.settings.budget, now.spent + now.held)
      totals = [-1, taken - 1, taken, taken + 1, taken + 9, same - 5, same, same + 20]
      change_budget(edit scheduler, edit model, totals[pick])
    }
  }

  expect_same_progress(scheduler, model)
}

fn change_budget(edit scheduler: Scheduler, edit model: Model, total: Int) {
  if model.set_budget(total) {
    scheduler.set_budget(total)
  } else if total < 0 {
    expect scheduler.set_budget(total) fails :negative(_)
  } else {
    expect scheduler.set_budget(total) fails :too_low(_, _)
  }

  expect_same_progress(scheduler, model)
  expect_same_inputs(scheduler, model)
}

fn expect_same_progress(scheduler: Scheduler, model: Model) {
  expect scheduler.progress() == model.progress()
  expect scheduler.open_grants() == model.open_grants()
  for at, expected in model.targets {
    found = scheduler.target_progress(TargetId(at))
    expect found.trials_since_discovery == expected.charged_since_discovery
    expect found.favored_inputs == expected.favored.size
    expect found.is_active == (not expected.is_paused and expected.favored.size > 0)
  }
}

fn start(settings: Settings, offsets: Offsets) -> (Scheduler, Model) {
  var scheduler = Scheduler.new(settings), model = Model { settings }
  take_step(edit scheduler, edit model, :add_target(3), offsets)
  (scheduler, model)
}

fn small_settings(budget: Int, bonus_per_round: Few) -> Settings {
  Settings { budget, bonus_per_round, max_grant: 4, grant_time: 12us }
}

fn expect_same_inputs(scheduler: Scheduler, model: Model) {
  for at, expected in model.targets {
    favored = scheduler.favored(TargetId(at))
    expect favored.map(each => (Int(each.input), Set.of(each.branches), each.run_time.micros()))
      == expected.slowest_first().map(each => (each.id, Set.of(each.branches), each.micros))

    seen = Set.of(expected.reports.flat_map(report => copy report))
    expect Set.of(favored.flat_map(each => copy each.branches)) == seen
    expect scheduler.target_progress(TargetId(at)).branches_seen == seen.size
  }
}

test "any calls get the model's answers" (budget: u8, bonus: Few, steps: List<Step>) {
  var (scheduler, model) = start(small_settings(budget, bonus), Offsets {})
  for step in steps { take_step(edit scheduler, edit model, step, Offsets {}) }
  expect_same_inputs(scheduler, model)
}

fn random_step(edit rng: random.Rng) -> Step {
  match rng.below(100) {
    0 => :add_target(rng.below(8))
    1..=4 => :set_paused(rng.below(8), rng.below(4) == 0)
    5..=29 => :report(rng.below(8), List.filled_by(rng.below(5), _ => rng.below(8)), rng.below(8))
    30..=54 => :next
    else => :settle(rng.below(8), rng.below(5))
  }
}

// Generated lists are short, and seldom get through many rounds or to the end of the budget.
fn run_engagement(edit rng: random.Rng, settings: Settings, offsets: Offsets) {
  var (scheduler, model) = start(settings, offsets)
  for count in 0..5000 {
    if model.progress().spent == model.settings.budget { break }
    step = random_step(edit rng)

    // The branches drift, so that discoveries keep coming.
    take_step(edit scheduler, edit model, step, Offsets { ..offsets, branch: count / 50 })
  }

  expect_same_inputs(scheduler, model)
  expect model.round > 1 and scheduler.next() == :finished
}

test "a whole engagement gets the model's answers" {
  var rng = random.new(each(0..20))
  settings = small_settings(150 + rng.below(100), rng.below(8))
  run_engagement(edit rng, settings, Offsets {})
}

test "an engagement with huge trial counts or run times gets the model's answers" {
  var rng = random.new(each(0..4))
  (trials, micros) = each((0, 1 << 59), (1 << 56, 0), (1 << 29, 1 << 30))
  settings = Settings {
    budget: 60 * trials + 150,
    bonus_per_round: trials + rng.below(8),
    max_grant: trials + 4,
    grant_time: (1 << 60) * 1us,
  }

  run_engagement(edit rng, settings, Offsets { trials, micros })
}

// A save, and the model as it stood then.
data Stored { save: List<u8>, model: Model }

fn store(edit scheduler: Scheduler, edit model: Model, allowance: Int) -> Stored {
  model.allowance = min(allowance, model.progress().available)
  save = scheduler.save(allowance)
  expect_same_progress(scheduler, model)
  Stored { save, model }
}

fn Stored.resume(self, trials_run: Int?) -> (Scheduler, Model) {
  var model = copy @model
  allowance = model.allowance else panic("it has been saved")
  model.lost_trials += trials_run else allowance
  model.lost_ids += allowance
  model.allowance = 0

  scheduler = Scheduler.resume(@save, trials_run)
  expect_same_progress(scheduler, model)
  expect_same_inputs(scheduler, model)
  (scheduler, model)
}

test "an engagement that's saved, stopped and crashed gets the model's answers" {
  var rng = random.new(each(0..20))
  var (scheduler, model) = start(small_settings(250 + rng.below(100), rng.below(8)), Offsets {})
  var stored = store(edit scheduler, edit model, 0)
  for count in 0..5000 {
    if model.progress().spent == model.settings.budget { break }
    match rng.below(100) {
      0..=7 => stored = store(edit scheduler, edit model, rng.below(20))
      8 => (scheduler, model) = stored.resume(none)
      9 => (scheduler, model) = stored.resume(rng.below((stored.model.allowance else 0) + 1))
      10..=12 => {
        stored = store(edit scheduler, edit model, 0)
        (scheduler, model) = stored.resume(none)
      }
      else =>
        take_step(edit scheduler, edit model, random_step(edit rng), Offsets { branch: count / 50 })
    }
  }

  expect model.round > 1 and model.lost_trials > 0 and scheduler.next() == :finished
}

test "an engagement that's topped up, cut and crashed gets the model's answers" {
  var rng = random.new(each(0..20))
  var (scheduler, model) = start(small_settings(rng.below(20), rng.below(8)), Offsets {})
  var stored = store(edit scheduler, edit model, 0), revivals = 0
  for count in 0..1500 {
    now = model.progress()
    match rng.below(100) {
      0..=7 => stored = store(edit scheduler, edit model, rng.below(20))
      8 => (scheduler, model) = stored.resume(none)
      9 => take_step(edit scheduler, edit model, :set_budget(rng.below(8)), Offsets {})
      10..=12 => {
        change_budget(edit scheduler, edit model, now.spent + rng.below(40))
        if now.available + now.held == 0 and model.progress().available > 0 { revivals += 1 }
      }
      else =>
        take_step(edit scheduler, edit model, random_step(edit rng), Offsets { branch: count / 50 })
    }
  }

  expect model.round > 1 and revivals > 0
}

test "after a planned stop, any calls get the model's answers" (
  budget: u8,
  bonus: Few,
  is_huge: Bool,
  lives: List<List<Step>>,
) {
  huge = if is_huge { 1 << 55 } else { 0 }
  offsets = Offsets { branch: huge, trials: huge, micros: huge }
  var (scheduler, model) = start(small_settings(huge + budget, bonus), offsets)
  for steps in lives {
    for step in steps { take_step(edit scheduler, edit model, step, offsets) }
    (scheduler, model) = store(edit scheduler, edit model, 0).resume(none)
    _ = store(edit scheduler, edit model, 1000)
  }
}
