// Which services --top shows, and what it leaves as it was.
import server/scenarios { run_command, start_command }
import /src/printed
import /src/report
import ./scene { Scene, on_machine, set_process }

// Adds cron and mail, which only sleep.
fn four_services(arguments: Str) -> Scene {
  set_process(3000, "cron", "S")
  set_process(4000, "mail", "S")
  Scene.new(arguments)
}

// Returns the services in each report so far, whose two tables have to agree on them.
fn shown_services(scene: Scene) -> List<Text> {
  scene.reports().map(report => {
    names =
      report.forecasts.rows[1..].map(row => "{row.name.trim_prefix("if ").trim_suffix(" stops")}")
    own_rows = report.contributions.rows.filter(
      row => row.state is "runnable" | "uninterruptible" and row.name != "Other services"
    )
    expect own_rows.map(row => row.name) == names.flat_map(name => [name, name])
    names.join(" ")
  })
}

test "--top shows only the busiest services, busiest first" with scenarios {
  on_machine(() => {
    var scene = four_services("--top 2 --count 1 cron web mail db")
    scene.set_threads(2, 6)
    scene.run_until(3s)
    expect scene.tool.wait_for_exit(1s) == 0
    expect scene.tool.stdout() == report.legend + """
      2027-03-01 09:00:02 UTC, after watching for 0m05s
      Verdict for 4 CPUs: waiting

      Service          Threads           now  last 30s  1 min  5 min  15 min
      db               runnable         0.00      0.00   0.00   0.00    0.00
      db               uninterruptible  6.00      6.00   0.48   0.10    0.03
      web              runnable         2.00      2.00   0.16   0.03    0.01
      web              uninterruptible  0.00      0.00   0.00   0.00    0.00
      Before watching  unknown          0.00      0.00   0.00   0.00    0.00
      Remainder        unexplained      0.00      0.00   0.00   0.00    0.00
      Machine's load                    8.00      8.00   0.64   0.13    0.04
        of which       fading memory                     0.00   0.00    0.00

      The 1 min figure   now  in 30s  in 1m  in 2m  in 5m  in 15m
      if nothing stops  0.64    3.54   5.30   7.01   7.95    8.00
      if db stops       0.64    1.18   1.50   1.82   1.99    2.00
      if web stops      0.64    2.75   4.03   5.28   5.96    6.00


      """
  })
}

test "a larger --top shows idle services too, and without it nothing is sorted" with scenarios {
  on_machine(() => {
    (top, expected) = each(
      ("--top 3", "db web cron"),
      ("--top 4", "db web cron mail"),
      ("--top 99", "db web cron mail"),
      ("", "cron web mail db"),
    )

    var scene = four_services("{top} --count 1 cron web mail db")
    scene.set_threads(2, 6)
    scene.run_until(3s)
    expect shown_services(scene) == [expected]
  })
}

test "both states make a service busy, and a tie goes to the one named first" with scenarios {
  on_machine(() => {
    (web, figure, named, expected) = each(
      (3, "0.24", "web db", "db web"),
      (4, "0.32", "web db", "web db"),
      (4, "0.32", "db web", "db web"),
    )

    var scene = Scene.new("--top 2 {named}")
    scene.set_threads(web, 4)
    set_process(2000, "db", "RRDD")
    scene.run_until(3s)
    expect shown_services(scene) == [expected]
    expect scene.latest().row("db runnable").starts_with("2.00 2.00 0.16 ")
    expect scene.latest().row("db uninterruptible").starts_with("2.00 2.00 0.16 ")
    expect scene.latest().row("web runnable").starts_with("{web}.00 {web}.00 {figure} ")
  })
}

test "each report chooses afresh by the 1 min column, whatever is forecast" with scenarios {
  on_machine(() => {
    var scene = four_services("--top 2 --count 10 {each("", "--forecast 15")} cron db web")
    scene.set_threads(12, 3)
    scene.run_until(13s)
    scene.set_threads(0, 3)
    for (time, web, db) in [(43s, "1.61", "1.58"), (48s, "1.48", "1.70")] {
      scene.run_until(time)
      expect scene.latest().row("web runnable").starts_with("0.00 0.00 {web} ")
      expect scene.latest().row("db uninterruptible").starts_with("3.00 3.00 {db} ")
    }

    expect scene.tool.wait_for_exit(1s) == 0
    expect shown_services(scene) == List<Text>.filled(9, "web db") + ["db web"]
    expect not scene.tool.stdout().contains("cron")
  })
}

test "the notes and the summary are about every service, shown or not" with scenarios {
  on_machine(() => {
    var scene = Scene.new("--top 1 --summary --count 1 nginx web")
    plain = start_command("--summary --count 1 nginx web")
    scene.set_threads(2, 0)
    scene.run_until(3s)
    expect shown_services(scene) == ["web"]
    expect scene.tool.stdout().contains("\n\nNote: no process was found for nginx.\n\nSummary")

    expect scene.summary().contributions.rows[..4].map(row => row.name)
      == ["nginx", "nginx", "web", "web"]
    expect scene.summary_text() == printed.summary_text_in(plain.stdout())
  })
}

test "the columns still add up when --top leaves out a service that has load" with scenarios {
  on_machine(() => {
    var scene = four_services("--top 1 --count 1 cron web mail db")
    scene.set_threads(2, 6, unnamed: 1)
    set_process(4000, "mail", "D")
    scene.run_until(3s)
    expect scene.tool.stdout() == report.legend + """
      2027-03-01 09:00:02 UTC, after watching for 0m05s
      Verdict for 4 CPUs: waiting

      Service          Threads           now  last 30s  1 min  5 min  15 min
      db               runnable         0.00      0.00   0.00   0.00    0.00
      db               uninterruptible  6.00      6.00   0.48   0.10    0.03
      Other services   runnable         2.00      2.00   0.16   0.03    0.01
      Other services   uninterruptible  1.00      1.00   0.08   0.02    0.01
      Before watching  unknown          0.00      0.00   0.00   0.00    0.00
      Remainder        unexplained      0.00      0.00   0.00   0.00    0.00
      Machine's load                    9.00      9.00   0.72   0.15    0.05
        of which       fading memory                     0.00   0.00    0.00

      The 1 min figure   now  in 30s  in 1m  in 2m  in 5m  in 15m
      if nothing stops  0.72    3.98   5.96   7.88   8.94    9.00
      if db stops       0.72    1.62   2.16   2.69   2.98    3.00


      """
  })
}

test "--top takes a whole number, at least 1, and --help says so" with scenarios {
  on_machine(() => {
    result = run_command("--top {each("0", "-1", "1.5", "all")} web")
    expect result.exit_code == 2 and result.stdout == "" and result.stderr.contains("--top")
    expect run_command("--help").stdout
      .lines()
      .has(
        "  --top N             show only this many services in each report, busiest first (at least 1)"
      )
  })
}

test "a service that --top leaves out can make the machine short of CPU" with scenarios {
  on_machine(() => {
    var scene = Scene.new("--count 1 --top 1 db web")
    scene.run_until(1s)
    scene.set_threads(5, 6)
    scene.run_until(3s)
    expect shown_services(scene) == ["db"]
    expect scene.latest().activity("db runnable") == "0.00 0.00"
    expect scene.latest().activity("Other services runnable") == "5.00 5.00"
    expect scene.verdicts() == ["4 CPUs: short of CPU"]
  })
}
