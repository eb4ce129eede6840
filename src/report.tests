import ./average { Figures }
import ./helpers { Kernel }
import ./ledger { Count }

type FewThreads = Int where 0 <= it <= 100_000

// The last few numbers on a line, in hundredths.
fn numbers(line: Str, count: Size) -> List<Int> {
  words = line.words().list()
  words.last_items(count).map(word => word.replace(".", "").to_int() else panic("{word}"))
}

// This reads the table as a user would, so it covers the printing, which the claims don't.
test "each printed column adds up to the machine's load" (
  start: Figures,
  first: (Figures, FewThreads, FewThreads),
  rest: List<(Figures, FewThreads, FewThreads)>,
) {
  var watch = Watch.new(2, start)
  for (load, a, b) in [first] + rest.first_items(10) {
    watch.record(1, load, [Count { runnable: a, uninterruptible: b }, Count { runnable: b }])
    rows = contributions(["a", "b"], Selection.everything(2), watch)
      .lines()[1..8]
      .map(line => numbers(line, 5))
    for column in 0..5 {
      expect rows[..6].sum(cells => cells[column]) == rows[6][column]
    }

    expect rows[6][2..] == load.map(figure => figure.units)
  }
}

// What the kernel counted at an update, and the two states of three services. They're drawn
// separately, since bursts of work can put either side ahead.
data Update { counted: u16, seen: [(u8, u8); 3] }

// Checks a forecast row against the formula in floats, which is good to the rounding of its cells.
fn expect_heads_for(cells: [Int], load: Int, target: Int, span: Span) {
  for at, updates in [0, 6, 12, 24, 60, 180] {
    exact = F64(target) + F64(load - target) * (F64(span.kept) / 2048.0).powi(updates)
    expect (F64(cells[at]) - exact).abs() < 0.52
  }
}

test "the printed forecasts and memory follow from the printed last 30s" (
  earlier: u16,
  first: Update,
  rest: List<Update>,
  span: Span,
) {
  labels: List<Text> = ["a", "b", "c"]
  var kernel = Kernel { averages: [Int(earlier) * 2048; 3] }
  var watch = Watch.new(3, kernel.figures())
  for update in [first] + rest.first_items(10) {
    kernel.update(update.counted)
    counts = update.seen.map(((r, d)) => Count { runnable: r, uninterruptible: d })
    watch.record(1, kernel.figures(), counts)
  }

  lines = contributions(labels, Selection.everything(3), watch).lines()
  lately = lines[1..9].map(line => numbers(line, 4)[0])
  used = [lately[0] + lately[1], lately[2] + lately[3], lately[4] + lately[5]]
  ongoing = used.sum() + max(lately[7], 0)
  figures = numbers(lines[9], 3)
  expect numbers(lines[10], 3) == figures.map(figure => max(figure - ongoing, 0))

  load = figures[Int(span)]
  rows = forecasts(labels, Selection.everything(3), watch, span)
    .lines()[1..]
    .map(line => numbers(line, 6))
  for at, stopped in [0, used[0], used[1], used[2]] {
    expect rows[at].all(cell => cell >= min(load, used.sum() - stopped))
    expect_heads_for(rows[at], load, ongoing - stopped, span)
  }
}

type Couple = Int where 0 <= it <= 2
type FewServices = Int where 1 <= it <= 5

// After some updates that were missed, four services are seen. They have so few threads that they
// often tie, and a long gap leaves load in the slower averages alone.
data Look { missed: u8?, counted: u8, seen: [(Couple, Couple)?; 4] }

// Returns a report's sections, with their lines' padding removed.
fn sections_of(report: Str) -> List<List<Text>> {
  sections = report.trim_end().split_text("\n\n").list()
  sections.map(section => section.lines().map(line => line.words().list().join(" ")))
}

// Works out what --top should print, from the report of four services that's printed without it.
fn cut_down(whole: [List<Text>], top: Size) -> List<List<Text>> {
  [heading, table_rows, forecast_rows, notes] = whole else panic("a report has four sections")
  var left: List<Size> = [0, 1, 2, 3]
  var rows: List<Text> = [table_rows[0]], stops = copy forecast_rows[..2]
  while not left.is_empty() and stops.size - 2 < top {
    loads = left.map(at => table_rows[1 + 2 * at..3 + 2 * at].sum(line => numbers(line, 3)[0]))
    busiest = left.remove(loads.find_where(load => load == loads.max()) else panic("none is left"))
    rows.extend(table_rows[1 + 2 * busiest..3 + 2 * busiest])
    stops.push(forecast_rows[2 + busiest])
  }

  var others = List<Text>(), hidden_load = 0
  for offset, state in ["runnable", "uninterruptible"] {
    var line = "Other services {state}"
    for column in 0..5 {
      sum = left.sum(at => numbers(table_rows[1 + 2 * at + offset], 5)[column])
      line.add(" {sum / 100}.{(sum % 100).zero_pad(2)}")
      hidden_load += sum
    }

    others.push(line)
  }

  if hidden_load > 0 { rows.append(others) }
  rows.extend(table_rows[9..])
  [heading, rows, stops, notes]
}

test "--top prints the busiest services' own lines, keeps the rest of a report, and adds up" (
  looks: List<Look>,
  top: FewServices,
  span: Span,
) {
  named = services.parse(["a", "b", "c,e", "d"])
  var kernel = Kernel {}
  var watch = Watch.new(4, kernel.figures())
  for look in looks.first_items(8) {
    watch.skip(look.missed else 0, kernel.figures())
    kernel.update(look.counted)
    counts =
      look.seen.map(seen => Count { runnable: seen?.0 else 0, uninterruptible: seen?.1 else 0 })
    watch.record(1, kernel.figures(), counts)

    sample = Sample { counts, has_own: [false, true, false, false], matched: Set.of(["b", "c"]) }
    whole = sections_of(render("now", named, watch, sample, span, 4, none))
    printed = sections_of(render("now", named, watch, sample, span, 4, top))
    expect printed == cut_down(whole, top)

    rows = printed[1][1..printed[1].size - 1].map(line => numbers(line, 5))
    for column in 0..5 {
      expect rows[..rows.size - 1].sum(cells => cells[column]) == rows[rows.size - 1][column]
    }
  }
}
