// Keeps a target's favored inputs: a set that reaches every branch, and has no input to spare.

// The harness's own number for a branch, such as a program counter or a hash of an edge.
pub type Branch = u64

// Names an input among those of its target.
pub type InputId = distinct Int

// How long an input takes to run once.
pub type RunTime = Duration where it >= 0s

// A run that was too quick to measure still took some time.
pub fn micros_per_trial(run_time: RunTime) -> Int { max(run_time.micros(), 1) }

pub data Input { id: InputId, branches: Set<Branch>, run_time: RunTime }

// `witness` is a branch that no other member reaches. While that stays so, one lookup shows that
// the member is still needed.
pub data Member { input: Input, witness: Branch }

pub type Cover {
  // These are kept slowest first, so that of two that could be dropped, the slower one is.
  pub readonly members: List<Member> = [],

  // How many members reach each branch that has been seen.
  holders: Map<Branch, Int> = Map(),
}
  claim are_counted(@holders, @members)

  // **Ids.** No two members have the same id.
  claim every id: InputId { id_count(@members, id) <= 1 }

  // **Small.** Each member reaches a branch that no other one does.
  claim every member in @members {
    member.input.branches.has(member.witness) and holder_count(@members, member.witness) == 1
  }

pub spec fn holder_count(members: [Member], branch: Branch) -> Int {
  members.count(member => member.input.branches.has(branch))
}

pub spec fn id_count(members: [Member], id: InputId) -> Int {
  members.count(member => member.input.id == id)
}

pub spec fn holds(members: [Member], input: Input) -> Bool {
  any member in members { identical(member.input, input) }
}

spec fn are_counted(holders: Map<Branch, Int>, members: [Member]) -> Bool {
  every branch: Branch {
    (holders.get(branch) else 0) == holder_count(members, branch)
  }
}

pub spec fn Cover.reaches(self, branch: Branch) -> Bool { holder_count(@members, branch) > 0 }

pub spec fn Cover.favors(self, id: InputId) -> Bool { id_count(@members, id) > 0 }

pub fn Cover.new() -> Cover {
  claim result.members.is_empty()

  Cover {}
}

// Says whether an input could take the place of a member that's slower than it is.
pub fn Cover.can_speed_up(self, run_time: RunTime, reaches: fn(Branch) -> Bool) -> Bool {
  for member in @members {
    if member.input.run_time <= run_time { break }
    if not reaches(member.witness) { continue }
    if member.input.branches.all(branch => reaches(branch) or @holders[branch] > 1) { return true }
  }

  false
}

// Adds an input, and then drops the members that are no longer needed, and returns their ids.
pub fn Cover.add(edit self, take input: Input) -> List<InputId> {
  proved require not @favors(input.id)

  // **Covering.** No branch is lost, and none is made up.
  claim every branch: Branch {
    @reaches(branch) == ((old self).reaches(branch) or input.branches.has(branch))
  }

  // No input is credited with another's branches.
  claim every member in @members {
    identical(member.input, input) or holds((old self).members, member.input)
  }

  // Each input ends up as a member, or else is listed once as dropped.
  claim every id: InputId {
    id_count(@members, id) + result.count_of(id)
      == id_count((old self).members, id) + Int(id == input.id)
  }

  if input.branches.is_empty() { return [input.id] }
  count_in(edit @holders, input.branches)
  place = @members.partition_point(member => member.input.run_time > input.run_time)
  @members.insert(place, Member { witness: input.branches.key_at(0), input })
  drop_spare(edit @members, edit @holders)
}

fn drop_spare(edit members: List<Member>, edit holders: Map<Branch, Int>) -> List<InputId> {
  proved require are_counted(holders, members)
  proved require every member in members { member.input.branches.has(member.witness) }
  claim are_counted(holders, members)
  claim every member in members {
    member.input.branches.has(member.witness) and holders.get(member.witness) == 1
  }

  claim every branch: Branch {
    (holder_count(members, branch) > 0) == (holder_count(old members, branch) > 0)
  }

  claim every member in members { holds(old members, member.input) }
  claim every id: InputId {
    id_count(members, id) + result.count_of(id) == id_count(old members, id)
  }

  var dropped = List<InputId>(), at = 0
  while at < members.size {
    invariant every member in members { member.input.branches.has(member.witness) }
    invariant every i in 0..at { holders.get(members[i].witness) == 1 }
    invariant every branch: Branch {
      ((holders.get(branch) else 0) > 0) == (((old holders).get(branch) else 0) > 0)
    }

    if find_witness(members[at], holders) is some(witness) {
      members[at].witness = witness
      at += 1
    } else {
      spare = members.remove(at).input
      count_out(edit holders, spare.branches)
      dropped.push(spare.id)
    }
  }

  dropped
}

fn find_witness(member: Member, holders: Map<Branch, Int>) -> Branch? {
  proved require member.input.branches.has(member.witness)
  claim match result {
    some(branch) => member.input.branches.has(branch) and holders.get(branch) == 1
    none => every branch in member.input.branches { holders.get(branch) != 1 }
  }

  if holders[member.witness] == 1 { return member.witness }
  for branch in member.input.branches {
    if holders[branch] == 1 { return branch }
  }

  none
}

fn count_in(edit holders: Map<Branch, Int>, branches: Set<Branch>) {
  claim every branch: Branch {
    (holders.get(branch) else 0) == ((old holders).get(branch) else 0) + Int(branches.has(branch))
  }

  for branch in branches { holders.get_or_insert(branch, 0) += 1 }
}

fn count_out(edit holders: Map<Branch, Int>, branches: Set<Branch>) {
  claim every branch: Branch {
    (holders.get(branch) else 0) == ((old holders).get(branch) else 0) - Int(branches.has(branch))
  }

  for branch in branches { holders[branch] -= 1 }
}
