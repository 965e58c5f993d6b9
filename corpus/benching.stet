// Has an input that didn't run wait until the others have had a turn.
part of corpus

// A grant that ran clears the bench. One that didn't benches its input, unless every other favored
// input is there already, and then they all get another turn.
pub spec fn Corpus.has_ended_turn(self, earlier: Corpus, input: InputId, has_run: Bool) -> Bool {
  is_another_due = any member in earlier.cover.members {
    member.input.id != input and not earlier.benched.has(member.input.id)
  }

  every id: InputId {
    @benched.has(id)
      == (not has_run and is_another_due and (id == input or earlier.benched.has(id)))
  }
}

pub fn Corpus.end_turn(edit self, input: InputId, has_run: Bool) {
  claim @has_ended_turn(old self, input, has_run)
  claim identical(self, Corpus { ..old self, benched: @benched })

  if not has_run { @benched.add(input) }
  if has_run or @cover.members.all(member => @benched.has(member.input.id)) { @benched.clear() }
}
