// These tests run the real main on a simulated machine, where the test plays the kernel.
import sim
import unix { SignalKind }
import server/scenarios { CommandResult, main_host, run_command, start_command }
import ./average { Load }
import ./printed { PrintedReport, PrintedSummary, Table, seconds_in }
import ./scenarios/scene { Scene, make_unreadable, on_machine, set_process }
import ./scenarios/times { Length, Phase, Tick }

fn watch_an_exam(arguments: Str) -> Scene {
  var scene = Scene.new("{arguments} web db")
  for (until, web, db, unnamed) in [
    (15s, 2, 0, 1),
    (45s, 2, 12, 1),
    (60s, 20, 0, 1),
    (180s, 1, 0, 0),
  ] {
    scene.set_threads(web, db, unnamed)
    scene.run_until(until)
  }

  expect scene.tool.wait_for_exit(1s) == 0
  scene
}

test "an exam has a verdict in each report, and no summary unless it's asked for" with scenarios {
  on_machine(() => {
    is_asked_for = each(true, false)
    scene = watch_an_exam("--every 1m --count 3" + if is_asked_for { " --summary" } else { "" })
    expect scene.verdicts() == ["4 CPUs: short of CPU", "4 CPUs: fading memory", "4 CPUs: calm"]
    expect scene.tool.stdout().count("Summary") == if is_asked_for { 1 } else { 0 }
  })
}

test "an exam's summary is the same however it's reported" with scenarios {
  on_machine(() => {
    reports = each("--every 1m --count 3", "--every 5s --count 36")
    expect watch_an_exam("--summary {reports} --forecast {each(1, 15)}").summary_text() == """
      Summary of 3m00s on 4 CPUs

      Service          Threads           mean   peak
      web              runnable          2.83   5.25
      web              uninterruptible   0.00   0.00
      db               runnable          0.00   0.00
      db               uninterruptible   2.00   3.68
      Before watching  unknown           0.00   0.00
      Remainder        unexplained      +0.34  +0.64
      Machine's load                     5.17   9.57

      The 1 min figure peaked at 2027-03-01 09:00:57 UTC.

      Verdict         time  longest  from
      short of CPU   0m40s    0m40s  2027-03-01 09:00:47 UTC
      unexplained    0m00s
      waiting        0m30s    0m30s  2027-03-01 09:00:17 UTC
      fading memory  0m35s    0m35s  2027-03-01 09:01:27 UTC
      calm           1m15s    1m00s  2027-03-01 09:02:02 UTC
      missed         0m00s

      """
  })
}

test "a summary puts none of the earlier load down to a service" with scenarios {
  on_machine(() => {
    var scene = Scene.new("--summary --count 24 web", load: 20)
    scene.run_until(120s)
    expect scene.tool.wait_for_exit(1s) == 0
    expect scene.summary().row("web runnable") == "0.00 0.00"
    expect scene.summary().row("Before watching unknown") == "0.00 18.40"
    expect scene.summary().row("Machine's load") == "0.00 18.40"
    expect scene.summary().peak_time == "2027-03-01 09:00:02 UTC"
    expect scene.summary().row("fading memory") == "1m35s 1m35s 2027-03-01 09:00:02 UTC"
    expect scene.summary().row("calm") == "0m25s 0m25s 2027-03-01 09:01:37 UTC"
  })
}

test "the peak of figures that never change is the first sample" with scenarios {
  on_machine(() => {
    var scene = Scene.new("--summary --count 3 web", load: 3)
    scene.set_threads(3, 0)
    scene.run_until(20s)
    expect scene.tool.wait_for_exit(1s) == 0
    expect scene.summary().row("web runnable") == "3.00 0.24"
    expect scene.summary().row("Before watching unknown") == "0.00 2.76"
    expect scene.summary().row("Machine's load") == "3.00 3.00"
    expect scene.summary().row("calm") == "0m15s 0m15s 2027-03-01 09:00:05 UTC"
  })
}

test "a summary's notes are about the whole watch, and come in order" with scenarios {
  on_machine(() => {
    // All of twin's processes are web's, and db only has one at first.
    var scene = Scene.new("--summary --count 5 --cpus 1 nginx web twin=web db")
    scene.set_threads(1, 1)
    scene.run_until(3s)
    set_process(2000, "db", "")
    for id in [3000, 4000] {
      set_process(id, "mail", "S")
      make_unreadable("/proc/{id}/stat")
    }

    scene.stop_at(8s)
    scene.continue_at(18.5s)
    scene.run_until(23s)
    main_host().edit_disk((edit disk) => disk.denied.clear())
    scene.run_until(28s)
    expect scene.tool.wait_for_exit(1s) == 0
    expect scene.summary_text().starts_with("Summary of 0m30s on 1 CPU\n")
    expect scene.summary_text().ends_with("""
      missed         0m05s

      Note: no process was ever counted for nginx.
      Note: no process was ever counted for twin.
      Note: the threads were estimated in 1 sample.
      Note: some processes couldn't be read in 3 samples.

      """)
  })
}

test "a signal gives a summary at once, and then ends the program" with scenarios {
  on_machine(() => {
    (signal, exit_code) = each((SignalKind.int, 130), (SignalKind.term, 143), (SignalKind.hup, 129))
    var scene = Scene.new("--summary --every 1m web db nginx")
    scene.set_threads(2, 6)
    scene.run_until(19s)
    scene.tool.signal(signal)
    expect scene.tool.wait_for_exit(50ms) == exit_code
    expect scene.tool.stderr() == ""
    expect scene.tool.stdout() == report.legend + """
      Summary of 0m20s on 4 CPUs

      Service          Threads          mean  peak
      web              runnable         2.00  0.57
      web              uninterruptible  0.00  0.00
      db               runnable         0.00  0.00
      db               uninterruptible  6.00  1.70
      nginx            runnable         0.00  0.00
      nginx            uninterruptible  0.00  0.00
      Before watching  unknown          0.00  0.00
      Remainder        unexplained      0.00  0.00
      Machine's load                    8.00  2.27

      The 1 min figure peaked at 2027-03-01 09:00:17 UTC.

      Verdict         time  longest  from
      short of CPU   0m00s
      unexplained    0m00s
      waiting        0m20s    0m20s  2027-03-01 09:00:02 UTC
      fading memory  0m00s
      calm           0m00s
      missed         0m00s

      Note: no process was ever counted for nginx.

      """
  })
}

test "without --summary, a signal gives none" with scenarios {
  on_machine(() => {
    (signal, exit_code) = each((SignalKind.int, 130), (SignalKind.term, 143), (SignalKind.hup, 129))
    var scene = Scene.new("--every 1m web db nginx")
    scene.set_threads(2, 6)
    scene.run_until(each(1s, 19s))
    scene.tool.signal(signal)
    expect scene.tool.wait_for_exit(50ms) == exit_code
    expect scene.tool.stdout() == report.legend
  })
}

// The early times fall in each read at the start.
test "a signal before the first sample says that there was none" with scenarios {
  on_machine(() => {
    var scene = Scene.new("--summary --every 1m web=pid:1000 db nginx")
    scene.run_until(if each(true, false) { 1s } else { 1ms * each(1..30) })
    scene.tool.signal(:int)
    expect scene.tool.wait_for_exit(100ms) == 130
    expect scene.tool.stderr() == ""
    expect scene.tool.stdout().trim_prefix(report.legend) == "Summary: no sample was taken.\n"
  })
}

// Between them, these offsets fall in every read of a poll and of a sample.
test "a sample that a signal cuts short is left out of the summary" with scenarios {
  on_machine(() => {
    var scene = Scene.new("--summary web db")
    scene.set_threads(2, 6)
    scene.run_until(7s + 1ms * each(0..170))
    scene.tool.signal(:term)
    expect scene.tool.wait_for_exit(50ms) == 143
    expect scene.tool.stderr() == ""

    expect scene.summary().seconds == 5 * scene.reports().size
    expect scene.summary().row("web runnable").starts_with("2.00 ")
    expect scene.summary().row("db uninterruptible").starts_with("6.00 ")
    expect not scene.tool.stdout().contains("Note:")
  })
}

test "a signal that closes the output too still ends the program" with scenarios {
  on_machine(() => {
    var scene = Scene.new("--summary web")
    scene.run_until(6s)
    scene.tool.close_output()
    scene.tool.signal(:int)
    expect scene.tool.wait_for_exit(50ms) == 130
    expect scene.tool.stderr() == ""
  })
}

// The threads are there from 1s, the program is paused from 8s to 18.5s, and Ctrl-C comes at 24s.
fn watch_with_a_pause(service: Str, web: Size, db: Size) -> Scene {
  var scene = Scene.new("--summary {service}")
  scene.run_until(1s)
  scene.set_threads(web, db)
  scene.stop_at(8s)
  scene.continue_at(18.5s)
  scene.run_until(24s)
  scene.tool.signal(:int)
  expect scene.tool.wait_for_exit(50ms) == 130
  scene
}

test "a summary has the time that a pause missed, and notes the estimate" with scenarios {
  on_machine(() => {
    expect watch_with_a_pause("db", web: 0, db: 40).summary_text() == """
      Summary of 0m25s on 4 CPUs

      Service          Threads           mean   peak
      db               runnable          0.00   0.00
      db               uninterruptible  40.00  10.94
      Before watching  unknown           0.00   0.00
      Remainder        unexplained       0.00  +2.71
      Machine's load                    40.00  13.65

      The 1 min figure peaked at 2027-03-01 09:00:22 UTC.

      Verdict         time  longest  from
      short of CPU   0m00s
      unexplained    0m10s    0m10s  2027-03-01 09:00:18 UTC
      waiting        0m10s    0m10s  2027-03-01 09:00:02 UTC
      fading memory  0m00s
      calm           0m00s
      missed         0m05s

      Note: the threads were estimated in 1 sample.

      """
  })
}

test "a missed sample breaks a spell" with scenarios {
  on_machine(() => {
    scene = watch_with_a_pause("web", web: 40, db: 0)
    expect scene.summary().row("short of CPU") == "0m20s 0m10s 2027-03-01 09:00:02 UTC"
  })
}

test "updates that were missed after the last sample are in the summary" with scenarios {
  on_machine(() => {
    var scene = Scene.new("--summary web")
    scene.set_threads(5, 0)
    scene.stop_at(3s)
    scene.continue_at(59s)
    scene.run_until(60s)
    scene.tool.signal(:int)
    expect scene.tool.wait_for_exit(50ms) == 130
    expect scene.summary().seconds == 60
    expect scene.summary().row("short of CPU") == "0m05s 0m05s 2027-03-01 09:00:02 UTC"
    expect scene.summary().row("missed") == "0m55s"
  })
}

// The offsets fall in every read of the poll and the sample that follow the update at 7s.
test "the summary has the updates that were missed in a pause that a signal ends" with scenarios {
  on_machine(() => {
    var scene = Scene.new("--summary web")
    scene.set_threads(5, 0)
    scene.stop_at(7s + 2ms * each(0..70))
    scene.run_until(59s)
    scene.tool.signal(:term)
    scene.tool.signal(:cont)
    expect scene.tool.wait_for_exit(100ms) == 143

    seconds = 5 * scene.reports().size
    expect scene.summary().seconds == 60
    expect scene.summary().row("short of CPU").starts_with("0m{seconds.zero_pad(2)}s ")
    expect scene.summary().row("missed") == "0m{60 - seconds}s"
  })
}

// A column of web's and db's table, in hundredths.
fn column_of(contributions: Table, column: Size) -> List<Int> {
  contributions.rows[..7].map(row => row.numbers()[column])
}

fn expected_verdict(report: PrintedReport) -> Text {
  [web_runs, web_waits, db_runs, db_waits, _, remainder, machine] =
    column_of(report.contributions, 1) else panic("a report has seven rows")
  fits = [
    web_runs + db_runs > 400 and machine > 400,
    web_runs + db_runs + max(remainder, 0) > 400 or report.has_estimate(),
    web_runs + web_waits + db_runs + db_waits + max(remainder, 0) > 400,
    column_of(report.contributions, 2)[6] > 400,
  ]

  verdict_names[fits.find(true) else 4]
}

const verdict_names: List<Text> = [
  "short of CPU", "unexplained", "waiting", "fading memory", "calm",
]

fn expect_sums_up(summary: PrintedSummary, reports: [PrintedReport]) {
  summary.contributions.expect_adds_up()
  means = column_of(summary.contributions, 0)
  for at in [0, 1, 2, 3, 4, 6] {
    total = reports.sum(report => column_of(report.contributions, 0)[at])
    expect means[at] == (2 * total + reports.size) / (2 * reports.size)
  }

  figures = reports.map(report => column_of(report.contributions, 2)[6])
  peak = reports[figures.find_where(figure => figure == figures.max()) else panic("no report")]
  expect column_of(summary.contributions, 1) == column_of(peak.contributions, 2)
  expect summary.peak_time == peak.time

  expect summary.verdicts.rows.map(row => row.name) == verdict_names + ["missed"]
  for at, name in verdict_names {
    own = reports.filter(report => report.verdict == name)
    cells = summary.verdicts.rows[at].cells
    expect seconds_in(cells[0]) == 5 * own.size

    // Each spell is given by the positions of its first and last reports.
    var longest = 0, from = ""
    for first in 0..own.size {
      for last in first..own.size {
        seconds = 5 * (last - first + 1)
        if own[last].seconds - own[first].seconds + 5 == seconds and seconds > longest {
          longest = seconds
          from = own[first].time
        }
      }
    }

    expect own.is_empty() or (seconds_in(cells[1]), cells[2]) == (longest, from)
  }

  expect summary.seconds == reports[reports.size - 1].seconds
  expect seconds_in(summary.row("missed")) == summary.seconds - 5 * reports.size
}

type Handful = Int where 0 <= it <= 6
type Stages = List<Stage> where 1 <= it.size <= 4

// The threads change, and the program runs for a while, and may then be paused.
data Stage { web: Handful, db: Handful, counted: Handful?, runs: Length, pause: Length? }

test "however it's held up, the summary agrees with the reports, whatever --every is" (
  phase: Phase,
  load: Handful,
  stages: Stages,
  every_steps: Tick,
) with scenarios {
  set_time_limit(120s)

  // If reads and writes take no time, two programs that start together have the same watch.
  sim.set_max_delay(0ms)
  on_machine(() => {
    var scene = Scene.new("--summary web db", load: Load(load), first_update: 100ms * phase - 30ms)
    other = start_command("--summary --every {5 * every_steps + 5}s --forecast 15 web db")
    var time = 50ms
    for stage in stages {
      scene.set_threads(stage.web, stage.db)
      if stage.counted is some(counted) { scene.threads = 2 * counted }
      time += stage.runs.duration()
      scene.run_until(time)
      pause = stage.pause else continue
      other.signal(:stop)
      scene.stop_at(time)
      time += pause.duration()
      scene.continue_at(time)
      other.signal(:cont)
    }

    scene.run_until(time + 16s)
    for tool in [scene.tool, other] { tool.signal(:int) }
    for tool in [scene.tool, other] { expect tool.wait_for_exit(1s) == 130 }

    reports = scene.reports()
    for report in reports {
      expect (report.cpus, report.verdict) == ("4 CPUs", expected_verdict(report))
    }

    expect_sums_up(scene.summary(), reports)
    expect printed.summary_text_in(other.stdout()) == scene.summary_text()
  })
}

test "a watch that fails, or whose output is closed, has no summary" with scenarios {
  on_machine(() => {
    var scene = Scene.new("--summary web")
    scene.set_threads(1, 0)
    scene.run_until(3s)
    if each(true, false) {
      scenarios.write_file("/proc/loadavg", "")
      expect scene.tool.wait_for_exit(1s) == 1
    } else {
      scene.tool.close_output()
      scene.run_until(8s)
      expect scene.tool.wait_for_exit(1s) == 141
      expect scene.tool.stderr() == ""
    }

    expect scene.reports().size == 1 and scene.summary_text() == ""
  })
}

test "mistakes in the command line exit with 2" with scenarios {
  on_machine(() => {
    expect run_command(
      each("", "a --every 7s", "a --every 0s", "a --count 0", "a --forecast 2", "a a")
    ).exit_code == 2
    expect run_command("a --cpus {each("0", "1.5", "-1")}").exit_code == 2
    expect run_command("pid:9") == CommandResult {
      exit_code: 2,
      stderr: "whyload: \"pid:9\": there's no process with that id, or it can't be read\n",
    }
  })
}

test "a machine with no /proc exits with 1" with scenarios {
  scenarios.run(main, autostart: false, () => {
    expect run_command("web")
      == CommandResult { exit_code: 1, stderr: "whyload: \"/proc\": no such file or folder\n" }
  })
}

test "a reader that goes away ends it quietly" with scenarios {
  on_machine(() => {
    tool = start_command("web")
    tool.close_output()
    expect tool.wait_for_exit(10s) == 141
    expect tool.stderr() == ""
  })
}
