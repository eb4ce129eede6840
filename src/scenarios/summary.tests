// What a summary says about a watch.
import server/scenarios { main_host }
import ./scene { Scene, make_unreadable, on_machine, set_process }

fn watch_an_exam(arguments: Str) -> Scene {
  var scene = Scene.new("{arguments} web db")
  for (until, web, db, unnamed) in [
    (15s, 2, 0, 1),
    (45s, 2, 12, 1),
    (60s, 20, 0, 1),
    (180s, 1, 0, 0),
  ] {
    scene.set_threads(web, db, unnamed)
    scene.run_until(until)
  }

  expect scene.tool.wait_for_exit(1s) == 0
  scene
}

// The threads are there from 1s, the program is paused from 8s to 18.5s, and Ctrl-C comes at 24s.
fn watch_with_a_pause(service: Str, web: Size, db: Size) -> Scene {
  var scene = Scene.new("--summary {service}")
  scene.run_until(1s)
  scene.set_threads(web, db)
  scene.stop_at(8s)
  scene.continue_at(18.5s)
  scene.run_until(24s)
  scene.tool.signal(:int)
  expect scene.tool.wait_for_exit(50ms) == 130
  scene
}

test "an exam has a verdict in each report, and no summary unless it's asked for" with scenarios {
  on_machine(() => {
    is_asked_for = each(true, false)
    scene = watch_an_exam("--every 1m --count 3" + if is_asked_for { " --summary" } else { "" })
    expect scene.verdicts() == ["4 CPUs: short of CPU", "4 CPUs: fading memory", "4 CPUs: calm"]
    expect scene.tool.stdout().count("Summary") == if is_asked_for { 1 } else { 0 }
  })
}

test "an exam's summary is the same however it's reported" with scenarios {
  on_machine(() => {
    reports = each("--every 1m --count 3", "--every 5s --count 36")
    expect watch_an_exam("--summary {reports} --forecast {each(1, 15)}").summary_text() == """
      Summary of 3m00s on 4 CPUs

      Service          Threads           mean   peak
      web              runnable          2.83   5.25
      web              uninterruptible   0.00   0.00
      db               runnable          0.00   0.00
      db               uninterruptible   2.00   3.68
      Before watching  unknown           0.00   0.00
      Remainder        unexplained      +0.34  +0.64
      Machine's load                     5.17   9.57

      The 1 min figure peaked at 2027-03-01 09:00:57 UTC.

      Verdict         time  longest  from
      short of CPU   0m40s    0m40s  2027-03-01 09:00:47 UTC
      unexplained    0m00s
      waiting        0m30s    0m30s  2027-03-01 09:00:17 UTC
      fading memory  0m35s    0m35s  2027-03-01 09:01:27 UTC
      calm           1m15s    1m00s  2027-03-01 09:02:02 UTC
      missed         0m00s

      """
  })
}

test "a summary puts none of the earlier load down to a service" with scenarios {
  on_machine(() => {
    var scene = Scene.new("--summary --count 24 web", load: 20)
    scene.run_until(120s)
    expect scene.tool.wait_for_exit(1s) == 0
    expect scene.summary().row("web runnable") == "0.00 0.00"
    expect scene.summary().row("Before watching unknown") == "0.00 18.40"
    expect scene.summary().row("Machine's load") == "0.00 18.40"
    expect scene.summary().peak_time == "2027-03-01 09:00:02 UTC"
    expect scene.summary().row("fading memory") == "1m35s 1m35s 2027-03-01 09:00:02 UTC"
    expect scene.summary().row("calm") == "0m25s 0m25s 2027-03-01 09:01:37 UTC"
  })
}

test "the peak of figures that never change is the first sample" with scenarios {
  on_machine(() => {
    var scene = Scene.new("--summary --count 3 web", load: 3)
    scene.set_threads(3, 0)
    scene.run_until(20s)
    expect scene.tool.wait_for_exit(1s) == 0
    expect scene.summary().row("web runnable") == "3.00 0.24"
    expect scene.summary().row("Before watching unknown") == "0.00 2.76"
    expect scene.summary().row("Machine's load") == "3.00 3.00"
    expect scene.summary().row("calm") == "0m15s 0m15s 2027-03-01 09:00:05 UTC"
  })
}

test "a summary's notes are about the whole watch, and come in order" with scenarios {
  on_machine(() => {
    // All of twin's processes are web's, and db only has one at first.
    var scene = Scene.new("--summary --count 5 --cpus 1 nginx web twin=web db")
    scene.set_threads(1, 1)
    scene.run_until(3s)
    set_process(2000, "db", "")
    for id in [3000, 4000] {
      set_process(id, "mail", "S")
      make_unreadable("/proc/{id}/stat")
    }

    scene.stop_at(8s)
    scene.continue_at(18.5s)
    scene.run_until(23s)
    main_host().edit_disk((edit disk) => disk.denied.clear())
    scene.run_until(28s)
    expect scene.tool.wait_for_exit(1s) == 0
    expect scene.summary_text().starts_with("Summary of 0m30s on 1 CPU\n")
    expect scene.summary_text().ends_with("""
      missed         0m05s

      Note: no process was ever counted for nginx.
      Note: no process was ever counted for twin.
      Note: the threads were estimated in 1 sample.
      Note: some processes couldn't be read in 3 samples.

      """)
  })
}

test "a summary has the time that a pause missed, and notes the estimate" with scenarios {
  on_machine(() => {
    expect watch_with_a_pause("db", web: 0, db: 40).summary_text() == """
      Summary of 0m25s on 4 CPUs

      Service          Threads           mean   peak
      db               runnable          0.00   0.00
      db               uninterruptible  40.00  10.94
      Before watching  unknown           0.00   0.00
      Remainder        unexplained       0.00  +2.71
      Machine's load                    40.00  13.65

      The 1 min figure peaked at 2027-03-01 09:00:22 UTC.

      Verdict         time  longest  from
      short of CPU   0m00s
      unexplained    0m10s    0m10s  2027-03-01 09:00:18 UTC
      waiting        0m10s    0m10s  2027-03-01 09:00:02 UTC
      fading memory  0m00s
      calm           0m00s
      missed         0m05s

      Note: the threads were estimated in 1 sample.

      """
  })
}

test "a missed sample breaks a spell" with scenarios {
  on_machine(() => {
    scene = watch_with_a_pause("web", web: 40, db: 0)
    expect scene.summary().row("short of CPU") == "0m20s 0m10s 2027-03-01 09:00:02 UTC"
  })
}

test "updates that were missed after the last sample are in the summary" with scenarios {
  on_machine(() => {
    var scene = Scene.new("--summary web")
    scene.set_threads(5, 0)
    scene.stop_at(3s)
    scene.continue_at(59s)
    scene.run_until(60s)
    scene.tool.signal(:int)
    expect scene.tool.wait_for_exit(50ms) == 130
    expect scene.summary().seconds == 60
    expect scene.summary().row("short of CPU") == "0m05s 0m05s 2027-03-01 09:00:02 UTC"
    expect scene.summary().row("missed") == "0m55s"
  })
}

test "a watch that fails, or whose output is closed, has no summary" with scenarios {
  on_machine(() => {
    var scene = Scene.new("--summary web")
    scene.set_threads(1, 0)
    scene.run_until(3s)
    if each(true, false) {
      scenarios.write_file("/proc/loadavg", "")
      expect scene.tool.wait_for_exit(1s) == 1
    } else {
      scene.tool.close_output()
      scene.run_until(8s)
      expect scene.tool.wait_for_exit(1s) == 141
      expect scene.tool.stderr() == ""
    }

    expect scene.reports().size == 1 and scene.summary_text() == ""
  })
}

test "a watch of over an hour has its length in minutes" with scenarios {
  set_time_limit(120s)
  on_machine(() => {
    var scene = Scene.new("--summary --every 61m --count 1 web")
    scene.run_until(1s)
    scene.set_threads(2, 0)
    scene.run_until(61m)
    expect scene.tool.wait_for_exit(1s) == 0
    expect scene.tool.stdout().contains("\n2027-03-01 10:00:58 UTC, after watching for 61m00s\n")
    expect scene.latest().row("web runnable").ends_with(" 1.96")
    expect scene.latest().row("Remainder unexplained").ends_with(" +0.04")
    expect scene.latest().row("Machine's load").ends_with(" 2.00")

    expect scene.summary_text().starts_with("Summary of 61m00s on 4 CPUs\n")
    expect scene.summary().row("calm") == "61m00s 61m00s 2027-03-01 09:00:02 UTC"
    expect scene.summary().peak_time == "2027-03-01 09:05:27 UTC"
  })
}
