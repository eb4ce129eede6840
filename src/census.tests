import ./helpers { Kernel }

test "a steady count is recovered across several updates" (earlier: u16, threads: u16, gap: u8) {
  var kernel = Kernel {}
  for _ in 0..7 { kernel.update(earlier) }
  before = kernel.figures()[0]
  for _ in 0..=gap { kernel.update(threads) }
  expect threads_counted(before, kernel.figures()[0], Int(gap) + 1) == threads
}

test "a jump that no count explains gives the closest possible one" {
  expect threads_counted(50.00, 0, 1) == 0
  expect threads_counted(0, 4_194_304, 1) == max_threads
}
