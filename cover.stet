// Keeps a target's favored inputs: a set that reaches every branch, and has no input to spare.

// The harness's own number for a branch, such as a program counter or a hash of an edge.
pub type Branch = u64

// Names an input among those of its target.
pub type InputId = distinct Int

// How long an input takes to run once.
pub type RunTime = Duration where it >= 0s

// A run that was too quick to measure still took some time.
pub fn micros_per_trial(run_time: RunTime) -> Int { max(run_time.micros(), 1) }

pub data Input { id: InputId, branches: Set<Branch>, run_time: RunTime }

// `witness` is a branch that no other member reaches. While that stays so, one lookup shows that
// the member is still needed.
pub data Member { input: Input, witness: Branch }

pub type Cover {
  // These are kept slowest first, so that of two that could be dropped, the slower one is.
  pub readonly members: List<Member> = [],

  // How many members reach each branch that has been seen.
  holders: Map<Branch, Int> = Map(),
}
  claim are_counted(@holders, @members)
  claim is_slowest_first(@members)

  // **Ids.** No two members have the same id.
  claim every id: InputId { id_count(@members, id) <= 1 }

  // **Small.** Each member reaches a branch that no other one does.
  claim every member in @members {
    member.input.branches.has(member.witness) and holder_count(@members, member.witness) == 1
  }

pub spec fn holder_count(members: [Member], branch: Branch) -> Int {
  members.count(member => member.input.branches.has(branch))
}

pub spec fn id_count(members: [Member], id: InputId) -> Int {
  members.count(member => member.input.id == id)
}

pub spec fn holds(members: [Member], input: Input) -> Bool {
  any member in members { identical(member.input, input) }
}

spec fn are_counted(holders: Map<Branch, Int>, members: [Member]) -> Bool {
  every branch: Branch {
    (holders.get(branch) else 0) == holder_count(members, branch)
  }
}

spec fn is_slowest_first(members: [Member]) -> Bool {
  every i in 0..members.size {
    every j in i..members.size { members[i].input.run_time >= members[j].input.run_time }
  }
}

spec fn is_spare(member: Member, holders: Map<Branch, Int>) -> Bool {
  every branch in member.input.branches { holders.get(branch) != 1 }
}

pub spec fn Cover.reaches(self, branch: Branch) -> Bool { holder_count(@members, branch) > 0 }

pub spec fn Cover.favors(self, id: InputId) -> Bool { id_count(@members, id) > 0 }

// Says whether there's a slower member that would be spare beside an input with these branches.
pub spec fn Cover.has_slower(self, run_time: RunTime, branches: [Branch]) -> Bool {
  any member in @members {
    member.input.run_time > run_time and every branch in member.input.branches {
      branches.has(branch) or holder_count(@members, branch) > 1
    }
  }
}

pub fn Cover.new() -> Cover {
  claim result.members.is_empty()

  Cover {}
}

pub spec fn are_made_of(members: [Member], inputs: [Input]) -> Bool {
  members.size == inputs.size and every at, input in inputs { identical(members[at].input, input) }
}

// These could be a cover's inputs: slowest first, each with its own id and a branch of its own.
pub spec fn make_a_cover(inputs: [Input]) -> Bool {
  every i, input in inputs {
    (every j in 0..i {
      inputs[j].run_time >= input.run_time and inputs[j].id != input.id
    }) and any branch in input.branches { inputs.count(each => each.branches.has(branch)) == 1 }
  }
}

pub proof fn same_holders(members: [Member], inputs: [Input]) {
  require are_made_of(members, inputs)
  claim every branch: Branch {
    holder_count(members, branch) == inputs.count(each => each.branches.has(branch))
  }
}

pub proof fn own_inputs_make_a_cover(original: Cover, inputs: [Input]) {
  require are_made_of(original.members, inputs)
  claim make_a_cover(inputs)

  same_holders(original.members, inputs)
  prove every i in 0..inputs.size {
    every j in 0..i { inputs[j].id != inputs[i].id }
  } by {
    ids_differ(original.members, j, i)
  }
}

proof fn ids_differ(members: [Member], first: Int, second: Int) {
  require 0 <= first < second < members.size, id_count(members, members[second].input.id) <= 1
  claim members[first].input.id != members[second].input.id
}

pub fn Cover.restore(inputs: [Input]) -> Cover? {
  claim (result is not none) == make_a_cover(inputs)
  claim if result is some(restored) { are_made_of(restored.members, inputs) }

  var holders = Map<Branch, Int>(), ids = Set<InputId>(), members = List<Member>()
  for at, input in inputs {
    invariant are_made_of(members, inputs[..at])
    invariant are_counted(holders, members) and is_slowest_first(members)
    invariant every id: InputId { id_count(members, id) == Int(ids.has(id)) }

    if input.branches.is_empty() or ids.has(input.id) { return none }
    if members.last() is some(last) and last.input.run_time < input.run_time { return none }
    ids.add(input.id)
    count_in(edit holders, input.branches)
    members.push(Member { witness: input.branches.key_at(0), input })
  }

  for at in 0..members.size {
    invariant are_counted(holders, members) and is_slowest_first(members)
    invariant every member in members { member.input.branches.has(member.witness) }
    invariant every i in 0..at { holders.get(members[i].witness) == 1 }

    proof same_holders(members, inputs)
    members[at].witness = try find_witness(members[at], holders)
  }

  restored = Cover { members, holders }
  proof own_inputs_make_a_cover(restored, inputs)
  restored
}

// Says whether the members reach these branches, and no others.
pub fn Cover.reaches_just(self, branches: Set<Branch>) -> Bool {
  claim result == every branch: Branch { @reaches(branch) == branches.has(branch) }

  branches.all(branch => (@holders.get(branch) else 0) > 0)
    and @holders.all((branch, count) => count == 0 or branches.has(branch))
}

// Says whether an input could take the place of a member that's slower than it is.
pub fn Cover.can_speed_up(self, run_time: RunTime, reaches: fn(Branch) -> Bool) -> Bool {
  claim every branches: List<Branch> {
    if (every branch: Branch { reaches(branch) == branches.has(branch) }) {
      result == @has_slower(run_time, branches)
    }
  }

  for member in @members {
    if member.input.run_time <= run_time { break }
    if not reaches(member.witness) { continue }
    if member.input.branches.all(branch => reaches(branch) or @holders[branch] > 1) { return true }
  }

  false
}

// Adds an input, and then drops the members that are no longer needed, and returns their ids.
pub fn Cover.add(edit self, take input: Input) -> List<InputId> {
  proved require not @favors(input.id)

  // **Covering.** No branch is lost, and none is made up.
  claim every branch: Branch {
    @reaches(branch) == ((old self).reaches(branch) or input.branches.has(branch))
  }

  // No input is credited with another's branches.
  claim every member in @members {
    identical(member.input, input) or holds((old self).members, member.input)
  }

  // Each input ends up as a member, or else is listed once as dropped.
  claim every id: InputId {
    id_count(@members, id) + result.count_of(id)
      == id_count((old self).members, id) + Int(id == input.id)
  }

  // An input that reaches a new branch stays.
  claim every branch in input.branches { (old self).reaches(branch) or @favors(input.id) }

  // An input that can replace a slower member does so, and isn't dropped itself.
  claim if (old self).has_slower(input.run_time, input.branches.keys()) {
    @favors(input.id) and any member in (old self).members {
      member.input.run_time > input.run_time and not @favors(member.input.id)
    }
  }

  if input.branches.is_empty() { return [input.id] }
  spec before = @members
  spec added = input
  spec is_faster = @has_slower(input.run_time, input.branches.keys())
  count_in(edit @holders, input.branches)
  place = @members.partition_point(member => member.input.run_time > input.run_time)
  @members.insert(place, Member { witness: input.branches.key_at(0), input })

  // A slower member is now spare, so the first to be dropped comes before the new input.
  prove every i in 0..place { identical(@members[i], before[i]) }
  prove if is_faster {
    any i in 0..place { is_spare(@members[i], @holders) }
  }

  dropped = drop_spare(edit @members, edit @holders)
  prove if is_faster {
    any i in 0..place { dropped.has(before[i].input.id) }
  }

  // Only the new input can reach a new branch, or the witness of a member that was dropped.
  prove every branch in added.branches {
    holder_count(before, branch) > 0 or id_count(@members, added.id) > 0
  } by {
    newcomer_stays(before, @members, added, branch)
  }

  prove every member in before {
    if dropped.has(member.input.id) {
      id_count(@members, member.input.id) == 0 and id_count(@members, added.id) > 0
    }
  } by {
    prove id_count(before, member.input.id) == 1
    prove id_count(@members, member.input.id) == 0
    prove every other in before {
      if other.input.branches.has(member.witness) { other.input.id == member.input.id }
    }

    newcomer_stays(before, @members, added, member.witness)
  }

  dropped
}

// If a branch is still reached, and none of the members that reached it is left, the new input is.
proof fn newcomer_stays(before: [Member], after: [Member], added: Input, branch: Branch) {
  require every member in after {
    identical(member.input, added) or holds(before, member.input)
  }

  require holder_count(after, branch) > 0
  claim id_count(after, added.id) > 0 or any member in before {
    member.input.branches.has(branch) and id_count(after, member.input.id) > 0
  }
}

fn drop_spare(edit members: List<Member>, edit holders: Map<Branch, Int>) -> List<InputId> {
  proved require are_counted(holders, members)
  proved require every member in members { member.input.branches.has(member.witness) }
  claim are_counted(holders, members)
  claim every member in members {
    member.input.branches.has(member.witness) and holders.get(member.witness) == 1
  }

  claim every branch: Branch {
    (holder_count(members, branch) > 0) == (holder_count(old members, branch) > 0)
  }

  claim every member in members { holds(old members, member.input) }
  claim every id: InputId {
    id_count(members, id) + result.count_of(id) == id_count(old members, id)
  }

  claim if is_slowest_first(old members) { is_slowest_first(members) }

  // The first member that's spare is dropped.
  claim every at, member in old members {
    if is_spare(member, old holders) {
      any first in 0..=at { result.has((old members)[first].input.id) }
    }
  }

  var dropped = List<InputId>(), at = 0
  while at < members.size {
    invariant every member in members { member.input.branches.has(member.witness) }
    invariant every i in 0..at { holders.get(members[i].witness) == 1 }
    invariant if is_slowest_first(old members) { is_slowest_first(members) }
    invariant if dropped.is_empty() {
      identical(holders, old holders)
        and members.size == (old members).size
        and every i, member in members { identical(member.input, (old members)[i].input) }
    }

    invariant every i, member in old members {
      if is_spare(member, old holders) {
        if dropped.is_empty() {
          at <= i
        } else {
          any first in 0..=i { dropped[0] == (old members)[first].input.id }
        }
      }
    }

    invariant every branch: Branch {
      ((holders.get(branch) else 0) > 0) == (((old holders).get(branch) else 0) > 0)
    }

    if find_witness(members[at], holders) is some(witness) {
      members[at].witness = witness
      at += 1
    } else {
      spare = members.remove(at).input
      count_out(edit holders, spare.branches)
      dropped.push(spare.id)
    }
  }

  dropped
}

fn find_witness(member: Member, holders: Map<Branch, Int>) -> Branch? {
  proved require member.input.branches.has(member.witness)
  proved require every branch in member.input.branches { holders.has(branch) }
  claim match result {
    some(branch) => member.input.branches.has(branch) and holders.get(branch) == 1
    none => every branch in member.input.branches { holders.get(branch) != 1 }
  }

  if holders[member.witness] == 1 { return member.witness }
  for branch in member.input.branches {
    if holders[branch] == 1 { return branch }
  }

  none
}

fn count_in(edit holders: Map<Branch, Int>, branches: Set<Branch>) {
  proved require every branch in branches { (holders.get(branch) else 0) < Int.max_value() }
  claim every branch: Branch {
    (holders.get(branch) else 0) == ((old holders).get(branch) else 0) + Int(branches.has(branch))
  }

  for branch in branches { holders.get_or_insert(branch, 0) += 1 }
}

fn count_out(edit holders: Map<Branch, Int>, branches: Set<Branch>) {
  proved require every branch in branches { (holders.get(branch) else 0) > 0 }
  claim every branch: Branch {
    (holders.get(branch) else 0) == ((old holders).get(branch) else 0) - Int(branches.has(branch))
  }

  for branch in branches { holders[branch] -= 1 }
}
