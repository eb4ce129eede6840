// The forecasts and the fading memory, which both follow from the ongoing activity.
import server/scenarios
import /src/average { Load }
import ./scene { Scene, on_machine, set_process }

// Watches 3 runnable threads in web and `waiting` uninterruptible ones in db, up to the report
// after six updates. The kernel may count another number at each, as it does if work comes in
// bursts.
fn watch_web_and_db(
  arguments: Str,
  counted: [Size; 6],
  start: Load = 6,
  waiting: Size = 5,
) -> Scene {
  var scene = Scene.new("--every 30s --count 1 {arguments}", load: start)
  set_process(1000, "web", "RRR")
  set_process(2000, "db", "D".repeat(waiting))
  for threads in counted { scene.run_updates(1, threads) }
  expect scene.tool.wait_for_exit(1s) == 0
  scene
}

test "a frightening load on a quiet machine is only a memory" with scenarios {
  on_machine(() => {
    var scene = Scene.new("web --count 3 --forecast 15", load: 40)
    set_process(1000, "web", "SRSS")
    scene.run_updates(3, threads: 1)
    expect scene.latest().row("web runnable") == "1.00 1.00 0.22 0.05 0.02"
    expect scene.latest().row("Before watching unknown") == "0.00 0.00 31.14 38.04 39.36"
    expect scene.latest().row("Machine's load") == "1.00 1.00 31.36 38.09 39.37"
    expect scene.latest().row("of which fading memory") == "30.36 37.09 38.37"
    expect scene.latest().forecasts.headings
      == ["The 15 min figure", "now", "in 30s", "in 1m", "in 2m", "in 5m", "in 15m"]
    expect scene.latest().row("if web stops") == "39.37 38.12 36.91 34.60 28.50 14.93"
  })
}

test "stopping one busy service leaves the load of the others" with scenarios {
  on_machine(() => {
    var scene = Scene.new("--every 30s --count 1 php-fpm mysqld cgi", load: 8.11)
    set_process(1000, "php-fpm", "RRR")
    set_process(2000, "mysqld", "RDDD")
    set_process(3000, "cgi", "R")
    scene.run_updates(3, threads: 4)
    set_process(2000, "mysqld", "RDDDD")
    set_process(3000, "cgi", "S")
    scene.run_updates(2, threads: 4)
    scene.run_updates(1, threads: 5)

    expect scene.latest().row("Remainder unexplained").starts_with("-3.00 -3.83 ")
    expect scene.latest().row("Machine's load").starts_with("5.00 4.17 6.57 ")
    expect scene.latest().row("if mysqld stops") == "6.57 5.36 4.63 3.91 3.52 3.50"
    expect scene.latest().row("of which fading memory").starts_with("0.00 ")
  })
}

test "a negative remainder takes nothing from the ongoing activity" with scenarios {
  on_machine(() => {
    scene = watch_web_and_db("web db", counted: [4; 6])
    expect scene.latest().row("Remainder unexplained").starts_with("-4.00 -4.00 ")
    expect scene.latest().row("Machine's load") == "4.00 4.00 5.21 5.81 5.94"
    expect scene.latest().row("of which fading memory") == "0.00 0.00 0.00"
    expect scene.latest().row("if nothing stops") == "5.21 6.31 6.98 7.62 7.98 8.00"
    expect scene.latest().row("if web stops") == "5.21 5.13 5.08 5.03 5.00 5.00"
    expect scene.latest().row("if db stops") == "5.21 4.34 3.81 3.30 3.01 3.00"
  })
}

test "the 15-minute forecast heads for the ongoing activity" with scenarios {
  on_machine(() => {
    scene = watch_web_and_db("web db --forecast 15", counted: [4; 6])
    expect scene.latest().row("if nothing stops") == "5.94 6.01 6.07 6.19 6.51 7.22"
    expect scene.latest().row("if web stops") == "5.94 5.91 5.88 5.83 5.68 5.36"
    expect scene.latest().row("if db stops") == "5.94 5.85 5.76 5.58 5.13 4.12"
  })
}

test "a positive remainder is part of the ongoing activity" with scenarios {
  on_machine(() => {
    scene = watch_web_and_db("web db", counted: [10; 6])
    expect scene.latest().row("Remainder unexplained").starts_with("+2.00 +2.00 ")
    expect scene.latest().row("if nothing stops") == "7.58 8.53 9.11 9.67 9.98 10.00"
    expect scene.latest().row("if web stops") == "7.58 7.35 7.21 7.08 7.00 7.00"
    expect scene.latest().row("if db stops") == "7.58 6.56 5.95 5.35 5.02 5.00"
  })
}

test "the remainder that counts is that of the last 30s, not of each sample" with scenarios {
  on_machine(() => {
    scene = watch_web_and_db("web db", counted: [4, 12, 4, 12, 4, 12])
    expect scene.latest().row("Remainder unexplained").starts_with("+4.00 0.00 ")
    expect scene.latest().row("if nothing stops") == "6.85 7.30 7.58 7.84 7.99 8.00"
    expect scene.latest().row("if db stops") == "6.85 5.33 4.41 3.52 3.03 3.00"
  })
}

test "only the load above the ongoing activity is a memory" with scenarios {
  on_machine(() => {
    scene = watch_web_and_db("web db", counted: [1; 6], start: 40, waiting: 2)
    expect scene.latest().row("Machine's load") == "1.00 1.00 24.63 36.27 38.76"
    expect scene.latest().row("of which fading memory") == "19.63 31.27 33.76"
    expect scene.latest().row("if nothing stops") == "24.63 16.90 12.21 7.65 5.13 5.00"
    expect scene.latest().row("if web stops") == "24.63 15.71 10.31 5.05 2.15 2.00"
    expect scene.latest().row("if db stops") == "24.63 16.11 10.94 5.92 3.14 3.00"
  })
}

test "a service's threads are ongoing even if the kernel counts none" with scenarios {
  on_machine(() => {
    scene = watch_web_and_db("web", counted: [0; 6])
    expect scene.latest().row("Machine's load") == "0.00 0.00 3.64 5.43 5.81"
    expect scene.latest().row("of which fading memory") == "0.64 2.43 2.81"
    expect scene.latest().row("if nothing stops") == "3.64 3.39 3.24 3.09 3.00 3.00"
    expect scene.latest().row("if web stops") == "3.64 2.21 1.34 0.49 0.02 0.00"
  })
}

test "--forecast 5 starts from the 5-minute figure, and fades as that does" with scenarios {
  on_machine(() => {
    var scene = Scene.new("--every 30s --count 1 --forecast 5 web db", load: 20)
    scene.run_until(1s)
    scene.set_threads(3, 5)
    scene.run_until(28s)
    expect scene.tool.wait_for_exit(1s) == 0
    expect scene.verdicts() == ["4 CPUs: waiting"]
    expect scene.latest().row("Machine's load") == "8.00 8.00 15.27 18.85 19.62"
    expect scene.latest().row("of which fading memory") == "7.27 10.85 11.62"
    expect scene.tool.stdout().ends_with("""

      The 5 min figure    now  in 30s  in 1m  in 2m  in 5m  in 15m
      if nothing stops  18.85   17.81  16.88  15.26  11.97    8.53
      if web stops      18.85   17.53  16.33  14.27  10.07    5.68
      if db stops       18.85   17.34  15.97  13.61   8.80    3.78


      """)
  })
}
