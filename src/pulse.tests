import ./average { Load }

// A reading of figures that have changed this many times.
fn reading(changes: Size, time: Duration, taking: Duration = 0s) -> Reading {
  began = MonotonicTime.distant_past() + time
  Reading { load: [Load.units(changes), 0, 0], began, ended: began + taking }
}

fn exact(updates: Size) -> Progress { Progress { updates, trust: :exact } }
fn estimate(updates: Size) -> Progress { Progress { updates, trust: :estimate } }

fn in_doubt(updates: Size, doubt: Doubt) -> Progress {
  Progress { updates, trust: :in_doubt(doubt) }
}

test "a change is an update, however soon it comes" {
  var pulse = Pulse.new(reading(0, 0s))
  expect pulse.count_updates(reading(0, 100ms)).updates == 0
  expect pulse.count_updates(reading(1, 200ms)).updates == 1
  expect pulse.count_updates(reading(1, 300ms)).updates == 0
}

test "steady figures are updated by the clock" {
  var pulse = Pulse.new(reading(0, 0s))
  expect pulse.count_updates(reading(0, 5.5s)).updates == 0
  expect pulse.count_updates(reading(0, 5.6s)).updates == 1
  expect pulse.count_updates(reading(0, 10.5s)).updates == 0
  expect pulse.count_updates(reading(0, 10.6s)).updates == 1
}

test "the updates during a pause are counted" {
  var pulse = Pulse.new(reading(0, 0s))
  expect pulse.count_updates(reading(each(0, 12), 62s)).updates == 12
}

test "a slow reading doesn't count an update twice" {
  var pulse = Pulse.new(reading(0, 0s))
  expect pulse.count_updates(reading(0, 4s, taking: 3s)).updates == 0
  expect pulse.count_updates(reading(1, 7.1s)).updates == 1
}

test "a count that may be one short is in doubt, and so is the update that catches up" {
  // The kernel updates every 5 seconds from the start, and the program sees the first at 5.1s.
  var pulse = Pulse.new(reading(0, 100ms))
  expect pulse.count_updates(reading(1, 5.1s)) == exact(1)
  expect pulse.count_updates(reading(4, 20.05s)) == in_doubt(2, :maybe_short)
  expect pulse.count_updates(reading(4, 20.65s)) == in_doubt(1, :catching_up)
  expect pulse.count_updates(reading(5, 25.05s)) == exact(1)
}

test "a program that isn't held up has no doubt, whichever updates change the figures" (
  is_changing: [Bool; 8],
) {
  period = each(5001ms, 5004ms, 5010ms)
  first_update = 10ms * each(1, 45, 50, 52, 55, 58, 60, 250, 499)
  var pulse = Pulse.new(reading(0, 0s))
  for poll in 1..350 {
    time = 100ms * poll
    made = (time + period - first_update) / period
    progress = pulse.count_updates(reading(is_changing[..made].count(changed => changed), time))
    expect progress.updates == 0 or progress == exact(1)
  }
}

test "a program that's only slow has no doubt" {
  var pulse = Pulse.new(reading(0, 0s))
  expect pulse.count_updates(reading(1, 100ms)) == exact(1)
  expect pulse.count_updates(reading(2, 8.5s)) == estimate(1)
  expect pulse.count_updates(reading(4, 17s)) == estimate(2)
  expect pulse.count_updates(reading(4, 25.5s)) == estimate(1)
}

test "a hold-up is more than 5 seconds between readings, wherever in a reading it may have come" {
  var pulse = Pulse.new(reading(0, 0s))
  expect pulse.count_updates(reading(1, 100ms)).updates == 1
  expect pulse.count_updates(reading(2, 5.1s)) == exact(1)
  expect pulse.count_updates(reading(3, 10.101s)) == estimate(1)
  expect pulse.count_updates(reading(4, 14s, taking: 2s)) == estimate(1)
  expect pulse.count_updates(reading(5, 20.2s)) == estimate(1)
}

test "steady figures that change during a hold-up are in doubt" {
  var pulse = Pulse.new(reading(0, 0s))
  expect pulse.count_updates(reading(1, 8.5s)) == in_doubt(1, :was_steady)
  expect pulse.count_updates(reading(1, 14s)) == estimate(1)
  expect pulse.count_updates(reading(2, 22s)) == in_doubt(2, :was_steady)
}

test "a third change in a row isn't waited out, unless it may span more than 30 seconds" {
  var pulse = Pulse.new(reading(0, 0s))
  for (changes, time) in [(1, 9s), (1, 11s), (2, 19s), (2, 21s)] {
    expect pulse.count_updates(reading(changes, time)).trust is :in_doubt(_)
  }

  time = each(54.5s, 54.7s)
  expect pulse.count_updates(reading(3, time))
    == if time == 54.7s { in_doubt(6, :after_long_gap) } else { estimate(6) }
}

test "a long pause isn't one of the two waits" {
  var pulse = Pulse.new(reading(0, 0s))
  for (changes, time) in [(1, 75s), (2, 84.9s), (3, 94.9s)] {
    expect pulse.count_updates(reading(changes, time)).trust is :in_doubt(_)
  }

  expect pulse.count_updates(reading(4, 104.9s)) == estimate(2)
}

test "a count that's certain is too old once it spans more than 30 seconds" {
  var pulse = Pulse.new(reading(0, 0s))
  expect pulse.count_updates(reading(1, 100ms)) == exact(1)
  expect pulse.count_updates(reading(2, 32s)) == estimate(6)
  expect pulse.count_updates(reading(3, 67s)) == Progress { updates: 7, trust: :too_old }
}

test "unchanged figures are in doubt if they took a whole period to read" {
  var pulse = Pulse.new(reading(0, 0s))
  expect pulse.count_updates(reading(0, 6s, taking: 5.1s)) == in_doubt(1, :slow_reading)
}

// Each step waits for up to 25 seconds, and is followed by a reading.
test "it's never ahead of the kernel, or more than two updates behind" (
  phase: u8,
  steps: List<(u8, Bool)>,
) {
  period = each(5001ms, 5004ms, 5010ms)
  first_update_early_by = 19ms * Int(phase)
  var pulse = Pulse.new(reading(0, 0s)), time = 0s, counted = 0, changes = 0, actual = 0
  for (tenths, is_changing) in steps.first_items(50) {
    time += 100ms * Int(tenths)
    so_far = (time + first_update_early_by) / period
    if so_far > actual and is_changing { changes += 1 }
    actual = so_far
    counted += pulse.count_updates(reading(changes, time)).updates
    expect actual - 2 <= counted <= actual
  }
}
