import ./average { Figures }
import ./ledger { Count }

type FewThreads = Int where 0 <= it <= 100_000

// This reads the table as a user would, so it covers the printing, which the claims don't.
test "each printed column adds up to the machine's load" (
  start: Figures,
  first: (Figures, FewThreads, FewThreads),
  rest: List<(Figures, FewThreads, FewThreads)>,
) {
  var watch = Watch.new(2, start)
  for (load, a, b) in [first] + rest.first_items(10) {
    watch.record(1, load, [Count { runnable: a, uninterruptible: b }, Count { runnable: b }])
    rows = contributions(["a", "b"], watch).lines()[1..8].map(line => {
      line.words()
        .list()
        .last_items(5)
        .map(word => word.replace(".", "").to_int() else panic("{word}"))
    })

    for column in 0..5 {
      expect rows[..6].sum(cells => cells[column]) == rows[6][column]
    }

    expect rows[6][2..] == load.map(figure => figure.units)
  }
}
