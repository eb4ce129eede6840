// How a signal ends a watch, with and without --summary.
import unix { SignalKind }
import server/scenarios
import /src/report
import ./scene { Scene, on_machine }

test "a signal gives a summary at once, and then ends the program" with scenarios {
  on_machine(() => {
    (signal, exit_code) = each((SignalKind.int, 130), (SignalKind.term, 143), (SignalKind.hup, 129))
    var scene = Scene.new("--summary --every 1m web db nginx")
    scene.set_threads(2, 6)
    scene.run_until(19s)
    scene.tool.signal(signal)
    expect scene.tool.wait_for_exit(50ms) == exit_code
    expect scene.tool.stderr() == ""
    expect scene.tool.stdout() == report.legend + """
      Summary of 0m20s on 4 CPUs

      Service          Threads          mean  peak
      web              runnable         2.00  0.57
      web              uninterruptible  0.00  0.00
      db               runnable         0.00  0.00
      db               uninterruptible  6.00  1.70
      nginx            runnable         0.00  0.00
      nginx            uninterruptible  0.00  0.00
      Before watching  unknown          0.00  0.00
      Remainder        unexplained      0.00  0.00
      Machine's load                    8.00  2.27

      The 1 min figure peaked at 2027-03-01 09:00:17 UTC.

      Verdict         time  longest  from
      short of CPU   0m00s
      unexplained    0m00s
      waiting        0m20s    0m20s  2027-03-01 09:00:02 UTC
      fading memory  0m00s
      calm           0m00s
      missed         0m00s

      Note: no process was ever counted for nginx.

      """
  })
}

test "without --summary, a signal gives none" with scenarios {
  on_machine(() => {
    (signal, exit_code) = each((SignalKind.int, 130), (SignalKind.term, 143), (SignalKind.hup, 129))
    var scene = Scene.new("--every 1m web db nginx")
    scene.set_threads(2, 6)
    scene.run_until(each(1s, 19s))
    scene.tool.signal(signal)
    expect scene.tool.wait_for_exit(50ms) == exit_code
    expect scene.tool.stdout() == report.legend
  })
}

// The early times fall in each read at the start.
test "a signal before the first sample says that there was none" with scenarios {
  on_machine(() => {
    var scene = Scene.new("--summary --every 1m web=pid:1000 db nginx")
    scene.run_until(if each(true, false) { 1s } else { 1ms * each(1..30) })
    scene.tool.signal(:int)
    expect scene.tool.wait_for_exit(100ms) == 130
    expect scene.tool.stderr() == ""
    expect scene.tool.stdout().trim_prefix(report.legend) == "Summary: no sample was taken.\n"
  })
}

// Between them, these offsets fall in every read of a poll and of a sample.
test "a sample that a signal cuts short is left out of the summary" with scenarios {
  on_machine(() => {
    var scene = Scene.new("--summary web db")
    scene.set_threads(2, 6)
    scene.run_until(7s + 1ms * each(0..170))
    scene.tool.signal(:term)
    expect scene.tool.wait_for_exit(50ms) == 143
    expect scene.tool.stderr() == ""

    expect scene.summary().seconds == 5 * scene.reports().size
    expect scene.summary().row("web runnable").starts_with("2.00 ")
    expect scene.summary().row("db uninterruptible").starts_with("6.00 ")
    expect not scene.tool.stdout().contains("Note:")
  })
}

test "a signal that closes the output too still ends the program" with scenarios {
  on_machine(() => {
    var scene = Scene.new("--summary web")
    scene.run_until(6s)
    scene.tool.close_output()
    scene.tool.signal(:int)
    expect scene.tool.wait_for_exit(50ms) == 130
    expect scene.tool.stderr() == ""
  })
}

// The offsets fall in every read of the poll and the sample that follow the update at 7s.
test "the summary has the updates that were missed in a pause that a signal ends" with scenarios {
  on_machine(() => {
    var scene = Scene.new("--summary web")
    scene.set_threads(5, 0)
    scene.stop_at(7s + 2ms * each(0..70))
    scene.run_until(59s)
    scene.tool.signal(:term)
    scene.tool.signal(:cont)
    expect scene.tool.wait_for_exit(100ms) == 143

    seconds = 5 * scene.reports().size
    expect scene.summary().seconds == 60
    expect scene.summary().row("short of CPU").starts_with("0m{seconds.zero_pad(2)}s ")
    expect scene.summary().row("missed") == "0m{60 - seconds}s"
  })
}
