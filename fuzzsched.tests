test "each target has its own branches" {
  var scheduler = Scheduler.new()
  vault = scheduler.add_target()
  token = scheduler.add_target()
  expect scheduler.report(vault, [1, 2, 1], 1ms) is :kept(_)
  expect scheduler.report(token, [2], 3ms) is :kept(_)
  expect scheduler.favored(vault)
    == [Favored { input: InputId(1), branches: [1, 2], run_time: 1ms }]
  expect scheduler.favored(token) == [Favored { input: InputId(1), branches: [2], run_time: 3ms }]
}

test "a target that was never added is refused" {
  var scheduler = Scheduler.new()
  _ = scheduler.add_target()
  stranger = TargetId(each(-1, 1))
  expect scheduler.report(stranger, [1], 1ms) fails :unknown_target(_)
  expect scheduler.favored(stranger) fails :unknown_target(_)
}
