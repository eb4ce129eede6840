import ./average { Figures }
import ./found { Found }
import ./helpers { Kernel }
import ./ledger { Count }
import ./printed { PrintedReport, Row, Table }

type FewThreads = Int where 0 <= it <= 100_000

// This reads the table as a user would, so it covers the printing, which the claims don't.
test "each printed column adds up to the machine's load" (
  start: Figures,
  first: (Figures, FewThreads, FewThreads),
  rest: List<(Figures, FewThreads, FewThreads)>,
) {
  var watch = Watch.new(2, start)
  for (load, a, b) in [first] + rest.first_items(10) {
    watch.record(1, load, [Count { runnable: a, uninterruptible: b }, Count { runnable: b }])
    shown = Table.read(contributions(["a", "b"], Selection.everything(2), watch))
    shown.expect_adds_up()
    expect shown.rows[6].numbers()[2..] == load.map(figure => figure.units)
  }
}

// What the kernel counted at an update, and the two states of three services. They're drawn
// separately, since bursts of work can put either side ahead.
data Update { counted: u16, seen: [(u8, u8); 3] }

// Checks a forecast row against the formula in floats, which is good to the rounding of its cells.
fn expect_heads_for(cells: [Int], load: Int, target: Int, span: Span) {
  for at, updates in [0, 6, 12, 24, 60, 180] {
    exact = F64(target) + F64(load - target) * (F64(span.kept) / 2048.0).powi(updates)
    expect (F64(cells[at]) - exact).abs() < 0.52
  }
}

test "the printed forecasts and memory follow from the printed last 30s" (
  earlier: u16,
  first: Update,
  rest: List<Update>,
  span: Span,
) {
  labels: List<Text> = ["a", "b", "c"]
  var kernel = Kernel { averages: [Int(earlier) * 2048; 3] }
  var watch = Watch.new(3, kernel.figures())
  for update in [first] + rest.first_items(10) {
    kernel.update(update.counted)
    counts = update.seen.map(((r, d)) => Count { runnable: r, uninterruptible: d })
    watch.record(1, kernel.figures(), counts)
  }

  rows = Table.read(contributions(labels, Selection.everything(3), watch)).rows
  last_30s = rows[..8].map(row => row.numbers()[1])
  used = [last_30s[0] + last_30s[1], last_30s[2] + last_30s[3], last_30s[4] + last_30s[5]]
  ongoing = used.sum() + max(last_30s[7], 0)
  figures = copy rows[8].numbers()[2..]
  expect rows[9].numbers() == figures.map(figure => max(figure - ongoing, 0))

  load = figures[Int(span)]
  stops = Table.read(forecasts(labels, Selection.everything(3), watch, span)).rows
  for at, stopped in [0, used[0], used[1], used[2]] {
    expect stops[at].numbers().all(cell => cell >= min(load, used.sum() - stopped))
    expect_heads_for(stops[at].numbers(), load, ongoing - stopped, span)
  }
}

type Couple = Int where 0 <= it <= 2
type FewServices = Int where 1 <= it <= 5

// After some updates that were missed, four services are seen. They have so few threads that they
// often tie, and a long gap leaves load in the slower averages alone.
data Look { missed: u8?, counted: u8, seen: [(Couple, Couple)?; 4] }

// Works out what --top should print, from the report of four services that's printed without it.
fn cut_down(whole: PrintedReport, top: Size) -> PrintedReport {
  all_rows = whole.contributions.rows
  var left: List<Size> = [0, 1, 2, 3]
  var rows = List<Row>(), stops: List<Row> = [whole.forecasts.rows[0]]
  while not left.is_empty() and stops.size - 1 < top {
    loads = left.map(at => all_rows[2 * at..2 * at + 2].sum(row => row.numbers()[2]))
    busiest = left.remove(loads.find_where(load => load == loads.max()) else panic("none is left"))
    rows.extend(all_rows[2 * busiest..2 * busiest + 2])
    stops.push(whole.forecasts.rows[1 + busiest])
  }

  var others = List<Row>()
  for offset, state in ["runnable", "uninterruptible"] {
    sums = List.filled_by(5, column => left.sum(at => all_rows[2 * at + offset].numbers()[column]))
    cells = sums.map(sum => "{sum / 100}.{(sum % 100).zero_pad(2)}")
    others.push(Row { name: "Other services", state, cells })
  }

  if others.any(row => row.numbers().sum() > 0) { rows.append(others) }
  rows.extend(all_rows[8..])
  PrintedReport {
    ..whole,
    contributions: Table { ..whole.contributions, rows },
    forecasts: Table { ..whole.forecasts, rows: stops },
  }
}

test "--top prints the busiest services' own lines, keeps the rest of a report, and adds up" (
  looks: List<Look>,
  top: FewServices,
  span: Span,
) {
  named = services.parse(["a", "b", "c,e", "d"])
  var kernel = Kernel {}
  var watch = Watch.new(4, kernel.figures())
  for look in looks.first_items(8) {
    watch.skip(look.missed else 0, kernel.figures())
    kernel.update(look.counted)
    counts =
      look.seen.map(seen => Count { runnable: seen?.0 else 0, uninterruptible: seen?.1 else 0 })
    watch.record(1, kernel.figures(), counts)

    found = Found { has_own: [false, true, false, false], matched: Set.of(["b", "c"]) }
    sample = Sample { counts, found }
    whole = printed.reports_in(render("now", named, watch, sample, span, 4, none))[0]
    shown = printed.reports_in(render("now", named, watch, sample, span, 4, top))
    expect shown == [cut_down(whole, top)]
    shown[0].contributions.expect_adds_up()
  }
}
