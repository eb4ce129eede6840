import ./helpers { Kernel }

test "if every active thread is watched, only the kernel's rounding is left over" (
  earlier: u8,
  steps: List<(u8, u8, u8)>,
) {
  var kernel = Kernel {}
  for _ in 0..20 { kernel.update(earlier) }
  var watch = Watch.new(2, kernel.figures())
  for (a, b, c) in steps {
    kernel.update(Int(a) + b + c)
    watch.record(1, kernel.figures(), [
      Count { runnable: a, uninterruptible: b },
      Count { runnable: c },
    ])
    for span in Span.all {
      // Six figures are each rounded by up to half a hundredth.
      expect watch.average(span).remainder.units.abs() <= 3 + 100 / (2048 - span.kept)
    }
  }
}

test "load that nobody saw goes to the remainder" {
  var kernel = Kernel {}, watch = Watch.new(1, [0, 0, 0])
  for _ in 0..12 { kernel.update(10) }
  watch.record(12, kernel.figures(), [Count { runnable: 10 }])

  average = watch.average(:one_minute)
  expect (average.shares[0].runnable, average.remainder, average.total) == (0.80, 5.53, 6.33)
  expect (watch.updates, watch.missed) == (12, 11)
}
