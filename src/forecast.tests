import ./average { one_thread }
import ./helpers { Kernel }
import ./ledger { Account }

fn one_service(threads: Int, machine: Int) -> Breakdown {
  Breakdown.new([Account { runnable: threads * one_thread }], 0, rounded(machine * one_thread))
}

test "it predicts what the kernel goes on to show" (
  earlier: u8,
  others: u8,
  stopped: u8,
  updates: u8,
  span: Span,
) {
  var kernel = Kernel {}
  for _ in 0..30 { kernel.update(earlier) }
  predicted = figure_after(
    kernel.figures()[Int(span)],
    one_service(stopped, machine: Int(others) + stopped),
    0,
    span,
    updates,
  )

  // The kernel's rounding is allowed for as in average.tests.
  for _ in 0..updates { kernel.update(others) }
  expect (predicted - kernel.figures()[Int(span)]).units.abs() <= 2 + 100 / (2048 - span.kept)
}

test "stopping more threads than the kernel counted leads to zero" {
  expect figure_after(5, one_service(3, machine: 2), 0, :one_minute, 12) == 1.84
  expect figure_after(5, one_service(3, machine: 2), 0, :one_minute, 180) == 0
}
