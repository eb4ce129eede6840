test "the remainder takes up the rounding" {
  third = Account { runnable: 333_333 }
  breakdown = Breakdown.new([third, third, third], 0, 1.00)
  expect breakdown.shares.all(share => share.runnable == 0.33)
  expect breakdown.remainder == 0.01
}

test "the remainder is negative if more was seen than the kernel counted" {
  breakdown = Breakdown.new([Account { runnable: 500_000, uninterruptible: 250_000 }], 40_000, 0.70)
  expect breakdown.shares == [Share { runnable: 0.50, uninterruptible: 0.25 }]
  expect breakdown.unknown == 0.04
  expect breakdown.remainder == -0.09
}
