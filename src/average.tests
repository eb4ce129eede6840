import ./helpers { Kernel }

fn shown_after(from: Threads, to: Threads, span: Span, updates: Size) -> Text {
  rounded(after(from * one_thread, to * one_thread, span, updates)).text()
}

test "each average covers 63% of the way in its own span" {
  span = each(Span.all)
  expect shown_after(0, 1, span, 12 * span.minutes)
    == if span.minutes == 15 { "0.62" } else { "0.63" }
  expect shown_after(1, 0, span, 12 * span.minutes)
    == if span.minutes == 15 { "0.38" } else { "0.37" }
}

test "a steady number of threads is reached exactly" {
  span = each(Span.all)
  expect after(0, max_threads * one_thread, span, 10_000) == max_threads * one_thread
  expect after(max_threads * one_thread, 0, span, 10_000) == 0
}

test "a half rounds up" {
  expect rounded(4_999) == 0
  expect rounded(5_000) == 0.01
}

// The kernel loses under 1/2048 at each update, which adds up to under 1/(2048 - kept). Each side's
// display adds half a hundredth.
test "it follows the kernel, apart from the kernel's rounding" (counts: List<u8>, span: Span) {
  var kernel = Kernel {}, level: Level = 0
  for count in counts {
    kernel.update(count)
    level = step(level, Int(count) * one_thread, span)
    gap = rounded(level).units - kernel.figures()[Int(span)].units
    expect gap.abs() <= 1 + 100 / (2048 - span.kept)
  }
}
