import ./average { max_threads }
import ./helpers { Kernel }

test "if every active thread is watched, only the kernel's rounding is left over" (
  earlier: u8,
  steps: List<(u8, u8, u8)>,
) {
  var kernel = Kernel {}
  for _ in 0..20 { kernel.update(earlier) }
  var watch = Watch.new(2, kernel.figures())
  for (a, b, c) in steps {
    kernel.update(Int(a) + b + c)
    watch.record(1, kernel.figures(), [
      Count { runnable: a, uninterruptible: b },
      Count { runnable: c },
    ])
    for span in Span.all {
      // Six figures are each rounded by up to half a hundredth.
      expect watch.average(span).remainder.units.abs() <= 3 + 100 / (2048 - span.kept)
    }
  }
}

test "load that nobody saw goes to the remainder" {
  var kernel = Kernel {}, watch = Watch.new(1, [0, 0, 0])
  for _ in 0..11 { kernel.update(10) }
  watch.skip(11, kernel.figures())
  kernel.update(10)
  watch.record(1, kernel.figures(), [Count { runnable: 10 }])

  average = watch.average(:one_minute)
  expect (average.shares[0].runnable, average.remainder, average.total) == (0.80, 5.53, 6.33)
  expect (watch.updates, watch.missed) == (12, 11)
}

test "last 30s is the last six updates" {
  var kernel = Kernel {}, watch = Watch.new(1, [0, 0, 0])
  for threads in [90, 6, 0, 0, 0, 0, 3] {
    kernel.update(threads + 1)
    watch.record(1, kernel.figures(), [Count { uninterruptible: threads }])
  }

  expect (watch.now().shares[0].uninterruptible, watch.now().total) == (3, 4)
  expect (watch.last_30s().shares[0].uninterruptible, watch.last_30s().total) == (1.50, 2.50)
  expect watch.memory(:one_minute) == watch.load[0] - 2.50
  expect watch.memory(:fifteen_minutes) == 0
}

test "samples from before a pause aren't in the last 30s" {
  var watch = Watch.new(1, [0, 0, 0])
  watch.record(1, [0, 0, 0], [Count { runnable: 8 }])
  watch.record(6, [0, 0, 0], [Count {}])
  expect watch.last_30s().shares[0].runnable == 0
}

test "earlier load that's still going on isn't called a memory" {
  var watch = Watch.new(1, [8, 8, 8])
  watch.record(1, [8, 8, 8], [Count { runnable: 8 }])
  expect watch.average(:one_minute).unknown == 7.36
  expect watch.memory(each(Span.all)) == 0
}

test "rounding can take the ongoing activity past Linux's limit on threads" {
  var watch = Watch.new(4, [0, 0, 0])
  for last_thread_in in [1, 2, 3, 3, 3, 3] {
    var counts: List<Count> = [Count { runnable: max_threads - 1 }, Count {}, Count {}, Count {}]
    counts[last_thread_in].runnable = 1
    watch.record(1, [0, 0, 0], counts)
  }

  expect watch.last_30s().shares.map(share => share.runnable) == [4_194_303, 0.17, 0.17, 0.67]
  expect watch.memory(:one_minute) == 0
  expect forecast.figure_after(0, watch.last_30s(), none, :one_minute, 1000) == 4_194_304.01
}

test "after a short pause, last 30s is the mean of the samples that were taken" {
  var watch = Watch.new(1, [0, 0, 0])
  for (updates, threads) in [(1, 90), (1, 8), (5, 3)] {
    watch.record(updates, [0, 0, 0], [Count { runnable: threads }])
  }

  expect watch.last_30s().shares[0].runnable == 5.50
}

test "an estimate across a pause is in the last 30s only as long as all of the pause is" {
  var kernel = Kernel {}, watch = Watch.new(1, [0, 0, 0])
  for threads in [100, 0, 0, 0, 0, 0] { kernel.update(threads) }
  watch.record(6, kernel.figures(), [Count {}])
  expect watch.last_30s().total == 13

  kernel.update(0)
  watch.record(1, kernel.figures(), [Count {}])
  expect watch.last_30s().total == 0
}
