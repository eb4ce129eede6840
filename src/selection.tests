import ./ledger { Account }

// Each service's two averages are in millionths of a thread.
fn column_of(levels: [(Int, Int)]) -> Breakdown {
  accounts = levels.map(((runnable, uninterruptible)) => Account { runnable, uninterruptible })
  Breakdown.new(accounts, 0, 0)
}

test "the busiest come first, by both states together" {
  column = column_of([(0, 0), (240_000, 0), (0, 0), (160_000, 160_000)])
  expect Selection.busiest(column, 1).shown == [3]
  expect Selection.busiest(column, 3).shown == [3, 1, 0]
  expect Selection.busiest(column, each(4, 5, Int.max_value())).shown == [3, 1, 0, 2]
}

test "services are compared as they're displayed" {
  // Both show as 0.32.
  expect Selection.busiest(column_of([(316_000, 0), (324_000, 0)]), 2).shown == [0, 1]

  // The first shows as 0.01 in all, and the second as 0.02.
  expect Selection.busiest(column_of([(14_000, 4000), (5000, 5000)]), 2).shown == [1, 0]
}

test "many services that tie stay in the order that they were named" {
  column = column_of(List.filled_by(1000, at => (at % 2 * 10_000, 0)))
  expect Selection.busiest(column, 500).shown == List.filled_by(500, at => 2 * at + 1)
}

test "the others are the hidden services' displayed figures, in any column" {
  selection = Selection.busiest(column_of([(0, 0), (10_000, 0), (0, 0)]), 1)
  column = column_of([(5000, 20_000), (900_000, 900_000), (5000, 30_000)])
  expect selection.others(column) == Others { runnable: 0.02, uninterruptible: 0.05 }
  expect selection.hides_load(column)
  expect selection.hides_load(column_of([(0, 0), (0, 0), each((5000, 0), (0, 5000))]))
  expect not selection.hides_load(column_of([(4000, 4000), (900_000, 0), (4000, 4000)]))
  expect not Selection.everything(3).hides_load(column)
}
