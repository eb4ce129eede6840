// When a hold-up makes the program wait for the next update, and when it estimates instead.
import server/scenarios
import /src/average { Load }
import /src/printed { estimates_note, missed_note }
import ./scene { Scene, on_machine, set_process }
import ./times { Length, Phase, Tick }

// Web has 40 runnable threads from 1s, and the program is paused from 0.5s.
fn paused_as_web_gets_busy() -> Scene {
  var scene = Scene.new()
  scene.stop_at(500ms)
  scene.run_until(1s)
  scene.make_web_busy()
  scene
}

type Lead = Int where 0 <= it <= 50
type Turns = List<Turn> where 1 <= it.size <= 4

// The program runs, the machine's threads may change, and the program is paused `lead` tenths of a
// second later.
data Turn { runs: Length, threads: u8?, lead: Lead, pause: Length }

// `changes` has each number of threads that the machine had, and when it began to.
fn expect_no_false_count(scene: Scene, changes: [(Moment, Size)]) {
  for report in scene.reports() {
    // A report's time is cut down to a whole second, and an update can take half a second to see.
    so_far = changes.filter(((moment, _)) => moment < report.moment() + 1s)
    (since, threads) = so_far[so_far.size - 1]
    if report.moment() - since >= 30.5s and not report.has_estimate() {
      expect report.activity("Machine's load") == "{threads}.00 {threads}.00"
    }
  }
}

type HoldUp = Int where 51 <= it <= 200

test "a program that's never held up has nothing to note" with scenarios {
  on_machine(() => {
    var scene = Scene.new()
    scene.run_until(1s)
    scene.make_web_busy()
    for (time, figure) in [(3s, "3.20"), (8s, "6.15"), (13s, "8.86")] {
      scene.run_until(time)
      expect scene.latest().row("web runnable").starts_with("40.00 40.00 {figure} ")
      expect scene.latest().row("Machine's load").starts_with("40.00 40.00 {figure} ")
    }

    scene.run_until(60s)
    expect scene.reports().size == 12 and scene.notes().all(given => given.is_empty())
  })
}

test "a pause of under 5 seconds isn't a hold-up" with scenarios {
  on_machine(() => {
    var scene = paused_as_web_gets_busy()
    scene.continue_at(3.5s)
    scene.run_until(4s)
    expect scene.machine_activity() == ["40.00 40.00"]
    expect scene.notes() == [[]]
  })
}

test "load that starts during a hold-up is counted at the next update" with scenarios {
  on_machine(() => {
    var scene = paused_as_web_gets_busy()
    scene.continue_at(9s)
    scene.run_until(11.9s)
    expect scene.machine_activity() == []

    scene.run_until(13s)
    expect scene.latest().row("web runnable").starts_with("40.00 40.00 3.20 ")
    expect scene.latest().row("Machine's load").starts_with("40.00 40.00 8.86 ")
    expect scene.notes() == [[missed_note("2 samples")]]
  })
}

test "figures are steady if the last update left them as they were" with scenarios {
  on_machine(() => {
    var scene = Scene.new()
    scene.stop_at(11s)
    scene.run_until(11.5s)
    scene.make_web_busy()
    scene.continue_at(19.5s)
    scene.run_until(21.9s)
    expect scene.machine_activity() == ["0.00 0.00", "0.00 0.00"]

    scene.run_until(23s)
    expect scene.machine_activity()[2..] == ["40.00 13.33"]
    expect scene.notes()[2] == [missed_note("2 samples")]
  })
}

test "a count across a hold-up is called an estimate while it's in the last 30s" with scenarios {
  on_machine(() => {
    var scene = Scene.new()
    scene.run_until(1s)
    scene.make_web_busy()
    scene.stop_at(8s)
    scene.continue_at(18.5s)
    scene.run_until(19s)
    expect scene.latest().row("Machine's load").starts_with("40.00 40.00 11.35 ")
    expect scene.reports().size == 3

    // The next reports follow the updates at 22s, 27s, 32s, 37s and 42s.
    scene.run_until(43s)
    expect scene.notes()[2..7].all(given => given == [missed_note("1 sample"), estimates_note])
    expect scene.notes()[7..] == [[missed_note("1 sample")]]
  })
}

test "a program that's held up from the start reports estimates" with scenarios {
  on_machine(() => {
    var scene = paused_as_web_gets_busy()
    for reports, time in [8.2s, 16.2s, 24.2s, 32.2s] {
      scene.continue_at(time)
      scene.stop_at(time + 300ms)
      expect scene.reports().size == reports
      expect reports == 0 or scene.latest().row("web runnable").starts_with("40.00 ")
    }

    expect scene.notes().all(given => given.last() == estimates_note)
  })
}

test "a program that's held up at every update still reports" with scenarios {
  on_machine(() => {
    var scene = Scene.new(period: 5004ms)
    set_process(1000, "web", "RRRR")
    scene.run_updates(1, threads: 5)
    for _ in 0..3 {
      scene.tool.signal(:stop)
      second_update = scene.next_update + scene.period
      scene.continue_at(second_update + 700ms)
      scene.run_until(second_update + 1s)
    }

    expect scene.machine_activity() == List.filled(4, "5.00 5.00")
  })
}

test "two doubtful counts in a row are both waited out" with scenarios {
  on_machine(() => {
    // Each hold-up ends so soon after an update that it's counted one short.
    var scene = Scene.new()
    scene.threads = 40
    scene.stop_at(3s)
    scene.continue_at(12.005s)
    scene.stop_at(16s)
    scene.continue_at(22.005s)
    scene.run_until(28s)
    expect scene.machine_activity() == ["40.00 40.00", "40.00 40.00"]
    expect scene.notes()[1] == [missed_note("4 samples")]
  })
}

test "a program whose every count of updates is in doubt still reports" with scenarios {
  on_machine(() => {
    // In the first, each stretch includes an update that only catches up, and leaves the figures as
    // they were. In the second, each comes just before one of the kernel's updates.
    (first_stop, first_stretch, length) = each((500ms, 9s, 2s), (3s, 11.7s, 250ms))
    var scene = Scene.new()
    scene.threads = 40
    scene.stop_at(first_stop)
    for stretch in 0..9 {
      scene.continue_at(first_stretch + 10s * stretch)
      scene.stop_at(first_stretch + 10s * stretch + length)
    }

    expect scene.reports().count(report => report.has_estimate()) >= 3
  })
}

test "a count that's still one short doesn't pass an old sample off as recent" with scenarios {
  on_machine(() => {
    // The last idle sample is of the update at 7s. Five more are made during the hold-up, of which
    // four are counted, and a short pause then hides both the one that would catch up and the next.
    var scene = Scene.new()
    scene.run_until(7.5s)
    scene.threads = 40
    scene.stop_at(11s)
    scene.continue_at(34s)
    scene.stop_at(34.5s)
    scene.continue_at(38.5s)
    scene.run_until(39s)
    expect scene.machine_activity() == ["0.00 0.00", "0.00 0.00", "40.00 20.00"]
    expect scene.reports()[2].has_estimate()
  })
}

// Drawn pauses seldom follow each other this closely.
test "a short pause straight after a hold-up doesn't give a false count" with scenarios {
  set_time_limit(120s)
  on_machine(() => {
    first_update = each(1s, 2.5s, 4s)
    var scene = Scene.new(first_update: first_update)
    scene.run_until(first_update + 5.1s)
    scene.threads = 40
    busy_since = Clock.now()
    scene.stop_at(11s)
    time = 11s + 1s * each(6..=30)
    scene.continue_at(time)
    scene.stop_at(time + 300ms)
    scene.continue_at(time + each(2.5s, 4.5s))
    scene.run_until(50s)
    expect_no_false_count(scene, [(Moment.epoch(), 0), (busy_since, 40)])
  })
}

test "however it's held up, an unchanging number of threads is shown, or called an estimate" (
  phase: Phase,
  tick: Tick,
  load: u8,
  first_threads: u8?,
  turns: Turns,
) with scenarios {
  set_time_limit(120s)
  on_machine(() => {
    var scene = Scene.new(load: Load(load), first_update: 100ms * phase, period: 5s + 1ms * tick)
    scene.threads = first_threads else load
    var time = 0s
    var changes: List<(Moment, Size)> = [(Moment.epoch(), scene.threads)]
    for turn in turns {
      time += turn.runs.duration()
      scene.run_until(time)
      if turn.threads is some(number) and number != scene.threads {
        scene.threads = number
        changes.push((Clock.now(), number))
      }

      time += 100ms * turn.lead
      scene.stop_at(time)
      time += turn.pause.duration()
      scene.continue_at(time)
    }

    scene.run_until(time + 45s)
    expect_no_false_count(scene, changes)
    expect not scene.latest().has_estimate()
  })
}

test "however it's held up, last 30s reaches back 35 seconds at most, and then with the note" (
  phase: Phase,
  tick: Tick,
  turns: Turns,
) with scenarios {
  set_time_limit(120s)
  on_machine(() => {
    // Web is busy only at first, so any sample from then shows in its mean.
    var scene = Scene.new(first_update: 100ms * phase, period: 5s + 1ms * tick)
    scene.make_web_busy()
    var time = 0s, idle_since: Moment? = none
    for turn in turns {
      time += turn.runs.duration()
      scene.run_until(time)
      set_process(1000, "web", "S")
      idle_since = idle_since else Clock.now()
      scene.threads = turn.threads else scene.threads
      time += 100ms * turn.lead
      scene.stop_at(time)
      time += turn.pause.duration()
      scene.continue_at(time)
    }

    scene.run_until(time + 45s)
    for report in scene.reports() {
      // An update can take half a second to see.
      reach = if report.has_estimate() { 35.5s } else { 30.5s }
      if idle_since is some(since) and report.moment() - since >= reach {
        expect report.activity("web runnable") == "0.00 0.00"
      }
    }
  })
}

test "held up again and again, it reports in at least one of any three stretches of running" (
  phase: Phase,
  tick: Tick,
  threads: u8,
  first_run: Length,
  pause: HoldUp,
  stretch: Phase,
) with scenarios {
  set_time_limit(120s)
  on_machine(() => {
    var scene = Scene.new(first_update: 100ms * phase, period: 5s + 1ms * tick)
    scene.threads = threads
    var time = first_run.duration(), reports = List<Size>()
    for _ in 0..8 {
      scene.stop_at(time)
      reports.push(scene.reports().size)
      time += 100ms * pause
      scene.continue_at(time)

      // A stretch is long enough for a poll and a sample.
      time += 100ms + 100ms * stretch
    }

    for at in 3..reports.size { expect reports[at] > reports[at - 3] }
  })
}
