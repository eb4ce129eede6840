test "earlier load fades as unknown, even while a service is busy" {
  var ledger = Ledger.new(:one_minute, 2, [10.00, 5.00, 1.00])
  for _ in 0..12 { ledger.update([Count { uninterruptible: 10 }, Count {}]) }

  expect average.rounded(ledger.unknown) == 3.67
  expect average.rounded(ledger.accounts[0].uninterruptible) == 6.33
  expect ledger.accounts[0].runnable == 0
  expect ledger.accounts[1] == Account {}
}

test "the accounts don't depend on the earlier load" (
  span: Span,
  load: Figures,
  counts: List<Count>,
) {
  var quiet = Ledger.new(span, 1, [0, 0, 0]), busy = Ledger.new(span, 1, load)
  for count in counts {
    quiet.update([count])
    busy.update([count])
    expect quiet.accounts == busy.accounts
  }
}

test "updates that nobody saw are like idle ones" (
  span: Span,
  load: Figures,
  count: Count,
  missed: u8,
) {
  var paused = Ledger.new(span, 1, load)
  paused.update([count])
  var idle = copy paused
  paused.fade(missed)
  for _ in 0..missed { idle.update([Count {}]) }
  expect paused == idle
}
