import ./average { level_of }
import ./ledger { Account }

// A "last 30s" column, given each service's runnable and uninterruptible threads.
fn column(shares: [(Figure, Figure)], machine: Figure) -> Breakdown {
  accounts = shares.map(((runnable, uninterruptible)) => Account {
    runnable: level_of(runnable),
    uninterruptible: level_of(uninterruptible),
  })

  Breakdown.new(accounts, 0, machine)
}

test "equal to the CPUs isn't above them, and a hundredth more is" {
  expect judge(column([(4, 0)], 4), false, 4, 4) == :calm
  expect judge(column([(4.01, 0)], 4), false, 4, 4) == :unexplained
  expect judge(column([(4, 0)], 9), false, 4, 4) == :unexplained
  expect judge(column([(4.01, 0)], 4.01), false, 4, 4) == :short_of_cpu
  expect judge(column([(4, 0)], 4.01), false, 4, 4) == :unexplained
  expect judge(column([(4, 0.01)], 4.01), false, 4, 4) == :waiting
  expect judge(column([(4, 0)], 4), false, 4.01, 4) == :fading_memory
}

test "the services' runnable threads count together" {
  expect judge(column([(2.5, 0), (2, 9)], 13.5), false, 20, 4) == :short_of_cpu
}

test "a negative remainder takes nothing away" {
  expect judge(column([(5, 0)], 0), false, 0, 4) == :unexplained
  expect judge(column([(5, 0), (0, 9)], 5), false, 0, 4) == :short_of_cpu
  expect judge(column([(3, 0), (0, 3)], 2), false, 0, 4) == :waiting
}

test "an estimate leaves every verdict but a shortage unexplained" {
  expect judge(column([(5, 0)], 5), true, 5, 4) == :short_of_cpu
  expect judge(column([(0, each(0, 9))], 0), true, each(0, 9), 4) == :unexplained
}

test "any number of CPUs can be given" {
  expect judge(column([(9, 9)], 99), false, 99, Int.max_value()) == :calm
}
