// A sample that's held up partway can see load from long after its figures, and is then an
// estimate.
import server/scenarios
import /src/printed { estimates_note, missed_note }
import ./scene { Scene, on_machine, set_process }
import ./times { Length }

// Db is read before web, and these sleeping threads keep a sample going from 110 ms after an update
// until past `mid_sample`.
const crowd = "S".repeat(200)
const mid_sample = 150ms

fn Scene.set_threads_in_a_crowd(edit self, web: Size, db: Size) {
  @set_threads(web, db)
  set_process(2000, "db", "D".repeat(db) + crowd)
}

type Offset = Int where 0 <= it <= 500
type Pauses = List<Length> where 1 <= it.size <= 3

test "load that began during a pause in a sample is only shown as an estimate" with scenarios {
  on_machine(() => {
    var scene = Scene.new("--summary --count 3 web db")
    scene.run_until(1s)
    scene.set_threads_in_a_crowd(0, 6)
    scene.stop_at(7s + mid_sample)
    scene.run_until(20s)
    scene.set_threads_in_a_crowd(0, 0)
    scene.run_until(52s)
    scene.set_threads_in_a_crowd(20, 0)
    scene.continue_at(68s)
    scene.run_until(74s)
    expect scene.tool.wait_for_exit(1s) == 0

    reports = scene.reports()
    expect reports.map(report => report.time[11..19]) == ["09:00:02", "09:00:07", "09:01:12"]
    expect reports[0].verdict == "waiting" and reports[2].activity("web runnable") == "20.00 20.00"
    expect scene.notes() == [[], [estimates_note], [missed_note("12 samples")]]
    expect scene.summary().seconds == 75
    expect scene.summary().row("missed") == "1m00s"
    expect scene.summary().notes == ["the threads were estimated in 1 sample."]
  })
}

test "a sample is an estimate if it ends over 5 seconds after its figures" with scenarios {
  on_machine(() => {
    (pause, is_estimate) = each((8s, true), (5s, true), (4s, false), (3s, false))
    var scene = Scene.new("--summary --count 2 db")
    scene.run_until(1s)
    scene.set_threads_in_a_crowd(0, 6)
    scene.stop_at(7s + mid_sample)
    scene.continue_at(7s + mid_sample + pause)
    expect scene.tool.wait_for_exit(1s) == 0

    expect scene.latest().time == "2027-03-01 09:00:07 UTC"
    expect scene.tool.stdout().count("uninterruptible  6.00 ") == 3
    if is_estimate {
      expect scene.verdicts() == ["4 CPUs: waiting", "4 CPUs: unexplained"]
      expect scene.notes() == [[], [estimates_note]]
      expect scene.summary().notes == ["the threads were estimated in 1 sample."]
    } else {
      expect scene.verdicts() == ["4 CPUs: waiting", "4 CPUs: waiting"]
      expect not scene.tool.stdout().contains("Note:")
    }
  })
}

test "wherever it's paused, load is shown within 5 seconds of its time, or with the note" (
  offset: Offset,
  pauses: Pauses,
) with scenarios {
  set_time_limit(120s)
  on_machine(() => {
    // The pauses follow each other closely, and web only wakes as the last one ends.
    var scene = Scene.new("--summary web db")
    scene.set_threads_in_a_crowd(0, 6)
    var time = 7s + 1ms * offset
    for pause in pauses {
      scene.continue_at(time)
      scene.stop_at(time + 10ms)
      time += 10ms + pause.duration()
    }

    scene.run_until(time)
    scene.set_threads_in_a_crowd(3, 6)
    busy_since = Clock.now()
    scene.continue_at(time)
    scene.run_until(time + 30s)
    scene.tool.signal(:int)
    expect scene.tool.wait_for_exit(1s) == 130

    reports = scene.reports()
    for at, first in reports {
      // A report's time is cut down to a whole second.
      if first.row("web runnable").starts_with("0.00 ") or busy_since - first.moment() <= 6s {
        continue
      }

      // A sample that follows a gap leaves "last 30s" when the start of the gap does.
      since = reports[at - 1].seconds + 5
      including_it = [first] + reports[at + 1..].filter(later => later.seconds - since < 30)
      expect including_it.all(report => report.has_estimate() and report.verdict == "unexplained")
      expect scene.summary().notes.any(note => note.contains("were estimated"))
    }

    expect not scene.tool.stdout().contains("couldn't be read")
  })
}
