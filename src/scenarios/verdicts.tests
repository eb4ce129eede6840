// A report's verdict, and the number of CPUs that it goes by.
import server/scenarios { CommandResult, run_command }
import ./scene { Scene, make_unreadable, on_machine }

test "a report's verdict is the first of the five that fits" with scenarios {
  on_machine(() => {
    (web, db, unnamed, expected) = each(
      (5, 0, 0, "short of CPU"),
      (5, 0, -3, "unexplained"),
      (4, 0, 0, "calm"),
      (4, 1, 0, "waiting"),
      (3, 0, 2, "unexplained"),
      (3, 6, 1, "waiting"),
      (3, 3, -4, "waiting"),
    )

    var scene = Scene.new("web db")
    scene.set_threads(web, db, unnamed)
    scene.run_until(3s)
    expect scene.verdicts() == ["4 CPUs: {expected}"]
  })
}

test "there's no shortage of CPU unless the kernel counts more threads than CPUs" with scenarios {
  on_machine(() => {
    (counted, remainder, expected) =
      each((3, "-5.00", "unexplained"), (4, "-4.00", "unexplained"), (5, "-3.00", "short of CPU"))

    var scene = Scene.new()
    scene.run_until(1s)
    scene.set_threads(8, 0, unnamed: counted - 8)
    for time in [3s, 8s, 13s] {
      scene.run_until(time)
      expect scene.latest().row("web runnable").starts_with("8.00 8.00 ")
      expect scene.latest().row("Remainder unexplained").starts_with("{remainder} {remainder} ")
    }

    expect scene.verdicts() == List<Text>.filled(3, "4 CPUs: {expected}")
  })
}

test "a verdict goes by the 1-minute figure, whatever is forecast" with scenarios {
  on_machine(() => {
    // The 1-minute figure falls to 3.68, and the others stay above 4.
    var scene = Scene.new("web --forecast {each(1, 5, 15)}", load: 5)
    scene.run_until(18s)
    expect scene.verdicts()
      == ["4 CPUs: fading memory", "4 CPUs: fading memory", "4 CPUs: calm", "4 CPUs: calm"]
  })
}

test "--cpus gives the number for the verdict, even if none can be read" with scenarios {
  on_machine(() => {
    if each(false, true) { make_unreadable("/proc/stat") }

    (cpus, expected) = each((5, "5 CPUs: calm"), (1, "1 CPU: short of CPU"))
    var scene = Scene.new("web db --cpus {cpus}")
    scene.set_threads(5, 0)
    scene.run_until(3s)
    expect scene.verdicts() == [expected]
  })
}

test "the CPUs are those that were online at the start" with scenarios {
  on_machine(() => {
    scenarios.write_file("/proc/stat", "cpu  2 0\ncpu0 1 0\ncpu12 1 0\nintr 5 0\n")
    var scene = Scene.new()
    scene.run_until(1s)
    scenarios.write_file("/proc/stat", "cpu  2 0\ncpu0 1 0\nintr 5 0\n")
    scene.run_until(6s)
    expect scene.verdicts() == ["2 CPUs: calm"]
  })
}

test "if the CPUs can't be counted, it exits with 1 and suggests --cpus" with scenarios {
  on_machine(() => {
    scenarios.write_file("/proc/stat", "cpu  4 0\n")
    expect run_command("web") == CommandResult {
      exit_code: 1,
      stderr: "whyload: can't count the CPUs (\"/proc/stat\": it isn't in the form that Linux writes), so give their number with --cpus\n",
    }

    make_unreadable("/proc/stat")
    result = run_command("web")
    expect result.exit_code == 1 and result.stdout == "" and result.stderr.ends_with(" --cpus\n")
  })
}
