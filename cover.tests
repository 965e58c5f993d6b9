fn Cover.offer(edit self, id: Int, branches: [Branch], run_time: RunTime = 1ms) -> List<Int> {
  dropped = @add(Input { id: InputId(id), branches: Set.of(branches), run_time })
  dropped.map(each => Int(each))
}

fn Cover.ids(self) -> List<Int> { @members.map(member => Int(member.input.id)).sorted() }

test "an input that reaches all that another does takes its place" {
  var cover = Cover.new()
  expect cover.offer(0, [1, 2]) == []
  expect cover.offer(1, [1, 2, 3]) == [0]
  expect cover.ids() == [1]
}

test "an input is dropped once several others reach its branches between them" {
  var cover = Cover.new()
  expect cover.offer(0, [1, 2]) == []
  expect cover.offer(1, [1, 3]) == []
  expect cover.offer(2, [2, 4]) == [0]
}

test "of two inputs that alone share a branch, only the slower is dropped" {
  var cover = Cover.new()
  _ = cover.offer(0, [1, 9], 1ms)
  _ = cover.offer(1, [2, 9], 2ms)
  expect cover.offer(2, [1, 2, 3]) == [1]
  expect cover.ids() == [0, 2]
}

test "an input that reaches nothing isn't kept" {
  var cover = Cover.new()
  expect cover.offer(0, []) == [0]
  expect cover.ids() == []
}

test "to speed the set up, an input has to be faster, and reach all that only the other does" {
  var cover = Cover.new()
  _ = cover.offer(0, [1, 2, 9], 5ms)
  _ = cover.offer(1, [3, 9], 1ms)
  expect cover.can_speed_up(4ms, branch => branch is 1 | 2)
  expect not cover.can_speed_up(5ms, branch => branch is 1 | 2)
  expect not cover.can_speed_up(4ms, branch => branch is 1 | 9)
}
