import ./average { Load }
import ./helpers { Kernel }

test "it predicts what the kernel goes on to show" (
  earlier: u8,
  others: u8,
  stopped: u8,
  updates: u8,
  span: Span,
) {
  var kernel = Kernel {}
  for _ in 0..30 { kernel.update(earlier) }
  predicted = figure_after(
    kernel.figures()[Int(span)],
    Load.units(100 * (Int(others) + stopped)),
    Load.units(100 * Int(stopped)),
    span,
    updates,
  )

  // The kernel's rounding is allowed for as in average.tests.
  for _ in 0..updates { kernel.update(others) }
  expect (predicted - kernel.figures()[Int(span)]).units.abs() <= 2 + 100 / (2048 - span.kept)
}

test "stopping more threads than the kernel counted leads to zero" {
  expect figure_after(5, 2, 3, :one_minute, 12) == 1.84
  expect figure_after(5, 2, 3, :one_minute, 180) == 0
}
