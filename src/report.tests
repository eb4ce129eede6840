import ./average { Figures }
import ./helpers { Kernel }
import ./ledger { Count }

type FewThreads = Int where 0 <= it <= 100_000

// The last few numbers on a line, in hundredths.
fn numbers(line: Str, count: Size) -> List<Int> {
  words = line.words().list()
  words.last_items(count).map(word => word.replace(".", "").to_int() else panic("{word}"))
}

// This reads the table as a user would, so it covers the printing, which the claims don't.
test "each printed column adds up to the machine's load" (
  start: Figures,
  first: (Figures, FewThreads, FewThreads),
  rest: List<(Figures, FewThreads, FewThreads)>,
) {
  var watch = Watch.new(2, start)
  for (load, a, b) in [first] + rest.first_items(10) {
    watch.record(1, load, [Count { runnable: a, uninterruptible: b }, Count { runnable: b }])
    rows = contributions(["a", "b"], Selection.everything(2), watch)
      .lines()[1..8]
      .map(line => numbers(line, 5))
    for column in 0..5 {
      expect rows[..6].sum(cells => cells[column]) == rows[6][column]
    }

    expect rows[6][2..] == load.map(figure => figure.units)
  }
}

// What the kernel counted at an update, and the two states of three services. They're drawn
// separately, since bursts of work can put either side ahead.
data Update { counted: u16, seen: [(u8, u8); 3] }

// Checks a forecast row against the formula in floats, which is good to the rounding of its cells.
fn expect_heads_for(cells: [Int], load: Int, target: Int, span: Span) {
  for at, updates in [0, 6, 12, 24, 60, 180] {
    exact = F64(target) + F64(load - target) * (F64(span.kept) / 2048.0).powi(updates)
    expect (F64(cells[at]) - exact).abs() < 0.52
  }
}

test "the printed forecasts and memory follow from the printed last 30s" (
  earlier: u16,
  first: Update,
  rest: List<Update>,
  span: Span,
) {
  labels: List<Text> = ["a", "b", "c"]
  var kernel = Kernel { averages: [Int(earlier) * 2048; 3] }
  var watch = Watch.new(3, kernel.figures())
  for update in [first] + rest.first_items(10) {
    kernel.update(update.counted)
    counts = update.seen.map(((r, d)) => Count { runnable: r, uninterruptible: d })
    watch.record(1, kernel.figures(), counts)
  }

  lines = contributions(labels, Selection.everything(3), watch).lines()
  lately = lines[1..9].map(line => numbers(line, 4)[0])
  used = [lately[0] + lately[1], lately[2] + lately[3], lately[4] + lately[5]]
  ongoing = used.sum() + max(lately[7], 0)
  figures = numbers(lines[9], 3)
  expect numbers(lines[10], 3) == figures.map(figure => max(figure - ongoing, 0))

  load = figures[Int(span)]
  rows = forecasts(labels, Selection.everything(3), watch, span)
    .lines()[1..]
    .map(line => numbers(line, 6))
  for at, stopped in [0, used[0], used[1], used[2]] {
    expect rows[at].all(cell => cell >= min(load, used.sum() - stopped))
    expect_heads_for(rows[at], load, ongoing - stopped, span)
  }
}
