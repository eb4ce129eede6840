// When threads are sampled, when reports come, and what one looks like.
import server/scenarios
import /src/report
import ./scene { Scene, on_machine, set_process }

test "a minute of an exam is reported with the legend, the verdict and both tables" with scenarios {
  on_machine(() => {
    var scene = Scene.new(
      "--every 1m --count 1 exams=php* mysqld",
      load: 4,
      first_update: 4004ms,
      period: 5004ms,
    )
    set_process(1000, "php-fpm", "SRRS")
    set_process(2000, "mysqld", "SDDDDDDRS")
    set_process(3000, "backup", "R")
    scene.run_updates(12, threads: 10)

    expect scene.tool.wait_for_exit(1s) == 0
    expect scene.tool.stdout() == report.legend + """
      2027-03-01 09:00:59 UTC, after watching for 1m00s
      Verdict for 4 CPUs: waiting

      Service          Threads            now  last 30s  1 min  5 min  15 min
      exams            runnable          2.00      2.00   1.27   0.36    0.13
      exams            uninterruptible   0.00      0.00   0.00   0.00    0.00
      mysqld           runnable          1.00      1.00   0.63   0.18    0.06
      mysqld           uninterruptible   6.00      6.00   3.80   1.09    0.38
      Before watching  unknown           0.00      0.00   1.47   3.27    3.75
      Remainder        unexplained      +1.00     +1.00  +0.63  +0.19   +0.06
      Machine's load                    10.00     10.00   7.80   5.09    4.38
        of which       fading memory                      0.00   0.00    0.00

      The 1 min figure   now  in 30s  in 1m  in 2m  in 5m  in 15m
      if nothing stops  7.80    8.67   9.19   9.70   9.99   10.00
      if exams stops    7.80    7.88   7.93   7.97   8.00    8.00
      if mysqld stops   7.80    5.91   4.76   3.65   3.03    3.00


      """
  })
}

test "it reports at each update, even on an idle machine" with scenarios {
  on_machine(() => {
    var scene = Scene.new()
    set_process(1000, "web", "SS")
    scene.run_until(21s)
    expect scene.reports().size == 4
    expect scene.latest().row("Machine's load") == "0.00 0.00 0.00 0.00 0.00"
    scene.tool.signal(:int)
    expect scene.tool.wait_for_exit(1s) == 130
  })
}

test "--every spaces all of the reports" with scenarios {
  on_machine(() => {
    var scene = Scene.new("--every 15s --count 3 web")
    set_process(1000, "web", "R")
    scene.run_updates(9, threads: 1)
    expect scene.tool.wait_for_exit(1s) == 0
    expect scene.reports().map(report => report.seconds) == [15, 30, 45]
  })
}

test "a service that restarts keeps its average" with scenarios {
  on_machine(() => {
    var scene = Scene.new("web --count 12")
    set_process(1000, "web", "RR")
    scene.run_updates(6, threads: 2)
    set_process(1000, "web", "")
    set_process(2000, "web", "RR")
    scene.run_updates(6, threads: 2)
    expect scene.latest().row("web runnable") == "2.00 2.00 1.27 0.36 0.13"
  })
}

// The case with 150ms holds the program to "about a tenth of a second".
test "threads are sampled just after each update, wherever it starts between two" with scenarios {
  set_time_limit(120s)
  on_machine(() => {
    var scene = Scene.new(first_update: 110ms * each(1..=45))
    scene.threads = 3
    request_time = each(250ms, 150ms)
    for reports in 1..=6 {
      update = scene.next_update
      scene.run_until(update - 10ms)
      set_process(1000, "web", "RRR")
      scene.run_until(update + request_time)
      set_process(1000, "web", "SSS")
      scene.run_until(update + 1s)
      expect scene.reports().size == reports
      expect scene.latest().row("web runnable").starts_with("3.00 ")
      expect scene.latest().row("Remainder unexplained").starts_with("0.00 ")
    }
  })
}

test "times of day are in the local time zone" with scenarios {
  on_machine(settings: ["TZ=IST-5:30"], () => {
    var scene = Scene.new("--summary --count 1 web")
    scene.run_until(1s)
    scene.set_threads(2, 0)
    scene.run_until(3s)
    expect scene.latest().time == "2027-03-01 14:30:02 IST"
    expect scene.summary().peak_time == "2027-03-01 14:30:02 IST"
    expect scene.summary().row("calm") == "0m05s 0m05s 2027-03-01 14:30:02 IST"
  })
}

test "a control character in a label or a pick is never printed" with scenarios {
  on_machine(() => {
    var scene = Scene.new("--summary --count 1 'a\tb=web,x\u{1b}[2Jy' 'c\nd=nope'")
    scene.run_until(1s)
    scene.set_threads(2, 0)
    scene.run_until(3s)
    expect not scene.tool.stdout().has('\t') and not scene.tool.stdout().has('\u{1b}')
    for rows in [scene.latest().contributions.rows, scene.summary().contributions.rows] {
      expect rows[..4].map(row => row.name) == ["a�b", "a�b", "c�d", "c�d"]
    }

    expect scene.latest().forecasts.rows[1..].map(row => row.name)
      == ["if a�b stops", "if c�d stops"]
    expect scene.latest().notes
      == ["no process was found for \"x�[2Jy\" in a�b.", "no process was found for c�d."]
    expect scene.summary().notes == [
      "no process was ever found for \"x�[2Jy\" in a�b.",
      "no process was ever counted for c�d.",
    ]
  })
}

test "a wide character in a label takes two columns" with scenarios {
  on_machine(() => {
    var scene = Scene.new("--count 1 試験=web db")
    scene.run_until(1s)
    scene.set_threads(2, 1)
    scene.run_until(3s)
    expect scene.tool.stdout().contains("\n試験{" ".repeat(13)}runnable ")
    expect scene.tool.stdout().contains("\ndb{" ".repeat(15)}runnable ")
  })
}
