test "independent calls run together, and a failure reaches only the calls that needed it" {
  var schedule = Schedule([[], [], [0], [1], [2, 3]])
  expect schedule.next() == :run(0)
  expect schedule.next() == :run(1)
  expect schedule.next() is none

  schedule.finish(1, is_answered: false)
  expect schedule.next() == :skip(3, 1)
  expect schedule.next() == :skip(4, 3)
  expect schedule.next() is none

  schedule.finish(0, is_answered: true)
  expect schedule.next() == :run(2)
  schedule.finish(2, is_answered: true)
  expect schedule.statuses == [:answered, :failed, :answered, :skipped, :skipped]
}
