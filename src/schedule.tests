test "a report that comes late puts off the next" {
  var schedule = Schedule.new(15s, none)
  expect not schedule.is_due(2) and schedule.is_due(3)

  schedule.count_report(5)
  expect not schedule.is_due(7) and schedule.is_due(8)
}

test "only a count finishes it" {
  count = each(2, none)
  var schedule = Schedule.new(5s, count)
  for updates in 1..=2 {
    expect not schedule.is_finished()
    schedule.count_report(updates)
  }

  expect schedule.is_finished() == (count == 2)
}
