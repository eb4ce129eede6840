// Works out each verdict and the whole summary from the printed reports of drawn watches.
import sim
import server/scenarios { start_command }
import /src/average { Load }
import /src/printed { PrintedReport, PrintedSummary, Table, seconds_in }
import ./scene { Scene, on_machine }
import ./times { Length, Phase, Tick }

const verdict_names: List<Text> = [
  "short of CPU", "unexplained", "waiting", "fading memory", "calm",
]

// A column of web's and db's table, in hundredths.
fn column_of(contributions: Table, column: Size) -> List<Int> {
  contributions.rows[..7].map(row => row.numbers()[column])
}

fn expected_verdict(report: PrintedReport) -> Text {
  [web_runs, web_waits, db_runs, db_waits, _, remainder, machine] =
    column_of(report.contributions, 1) else panic("a report has seven rows")
  fits = [
    web_runs + db_runs > 400 and machine > 400,
    web_runs + db_runs + max(remainder, 0) > 400 or report.has_estimate(),
    web_runs + web_waits + db_runs + db_waits + max(remainder, 0) > 400,
    column_of(report.contributions, 2)[6] > 400,
  ]

  verdict_names[fits.find(true) else 4]
}

fn expect_sums_up(summary: PrintedSummary, reports: [PrintedReport]) {
  summary.contributions.expect_adds_up()
  means = column_of(summary.contributions, 0)
  for at in [0, 1, 2, 3, 4, 6] {
    total = reports.sum(report => column_of(report.contributions, 0)[at])
    expect means[at] == (2 * total + reports.size) / (2 * reports.size)
  }

  figures = reports.map(report => column_of(report.contributions, 2)[6])
  peak = reports[figures.find_where(figure => figure == figures.max()) else panic("no report")]
  expect column_of(summary.contributions, 1) == column_of(peak.contributions, 2)
  expect summary.peak_time == peak.time

  expect summary.verdicts.rows.map(row => row.name) == verdict_names + ["missed"]
  for at, name in verdict_names {
    own = reports.filter(report => report.verdict == name)
    cells = summary.verdicts.rows[at].cells
    expect seconds_in(cells[0]) == 5 * own.size

    // Each spell is given by the positions of its first and last reports.
    var longest = 0, from = ""
    for first in 0..own.size {
      for last in first..own.size {
        seconds = 5 * (last - first + 1)
        if own[last].seconds - own[first].seconds + 5 == seconds and seconds > longest {
          longest = seconds
          from = own[first].time
        }
      }
    }

    expect own.is_empty() or (seconds_in(cells[1]), cells[2]) == (longest, from)
  }

  expect summary.seconds == reports[reports.size - 1].seconds
  expect seconds_in(summary.row("missed")) == summary.seconds - 5 * reports.size
}

type Handful = Int where 0 <= it <= 6
type Stages = List<Stage> where 1 <= it.size <= 4

// The threads change, and the program runs for a while, and may then be paused.
data Stage { web: Handful, db: Handful, counted: Handful?, runs: Length, pause: Length? }

test "however it's held up, the summary agrees with the reports, whatever --every is" (
  phase: Phase,
  load: Handful,
  stages: Stages,
  every_steps: Tick,
) with scenarios {
  set_time_limit(120s)

  // If reads and writes take no time, two programs that start together have the same watch.
  sim.set_max_delay(0ms)
  on_machine(() => {
    var scene = Scene.new("--summary web db", load: Load(load), first_update: 100ms * phase - 30ms)
    other = start_command("--summary --every {5 * every_steps + 5}s --forecast 15 web db")
    var time = 50ms
    for stage in stages {
      scene.set_threads(stage.web, stage.db)
      if stage.counted is some(counted) { scene.threads = 2 * counted }
      time += stage.runs.duration()
      scene.run_until(time)
      pause = stage.pause else continue
      other.signal(:stop)
      scene.stop_at(time)
      time += pause.duration()
      scene.continue_at(time)
      other.signal(:cont)
    }

    scene.run_until(time + 16s)
    for tool in [scene.tool, other] { tool.signal(:int) }
    for tool in [scene.tool, other] { expect tool.wait_for_exit(1s) == 130 }

    reports = scene.reports()
    for report in reports {
      expect (report.cpus, report.verdict) == ("4 CPUs", expected_verdict(report))
    }

    expect_sums_up(scene.summary(), reports)
    expect printed.summary_text_in(other.stdout()) == scene.summary_text()
  })
}
