// A long pause misses updates. Their load goes to no service, and isn't taken for recent activity.
import server/scenarios
import /src/average { Load }
import /src/printed { missed_note }
import ./scene { Scene, on_machine, set_process }

type StretchLength = Int where 1 <= it <= 10
type Stretches = List<Stretch> where it.size <= 4

// For some updates the kernel counts the same number of threads. The program is paused or continued
// `offset` milliseconds into the first, and with `is_long` a pause lasts 15 times as long.
data Stretch { threads: u8, updates: StretchLength, is_paused: Bool, is_long: Bool, offset: u16 }

// The last 30 seconds are six updates, and the program's count of them may be two behind.
const settled_updates = 8

test "it catches up after being paused" with scenarios {
  on_machine(() => {
    var scene = Scene.new(load: 10, period: 5004ms)
    scene.run_updates(1, threads: 0)
    scene.tool.signal(:stop)
    scene.run_updates(10, threads: 0)
    scene.tool.signal(:cont)
    scene.run_updates(1, threads: 0)
    expect scene.latest().row("Before watching unknown") == "0.00 0.00 3.67 8.18 9.37"
    expect scene.latest().notes == [missed_note("10 samples")]
  })
}

test "a service that's busy after a pause gets nothing for the pause" with scenarios {
  on_machine(() => {
    var scene = Scene.new(load: 4, period: 5004ms)
    set_process(1000, "web", "RRRRRRRRRR")
    scene.run_updates(1, threads: 10)
    scene.tool.signal(:stop)
    scene.run_updates(10, threads: 10)
    scene.tool.signal(:cont)
    scene.run_updates(1, threads: 10)

    // Two updates were sampled, 11 apart: 10 * (164 / 2048) * (1 + (1884 / 2048)^11) is 1.12.
    expect scene.latest().row("web runnable") == "10.00 10.00 1.12 0.30 0.10"
    expect scene.latest().row("Before watching unknown") == "0.00 0.00 1.47 3.27 3.75"
    expect scene.latest().row("Remainder unexplained") == "0.00 0.00 +5.21 +1.52 +0.53"
  })
}

// Between them, these offsets fall in every read of a poll and of a sample.
test "a long pause in the middle of a read doesn't end the watch" with scenarios {
  on_machine(() => {
    var scene = Scene.new(load: 10, period: 5004ms)
    set_process(1000, "web", "SS")
    scene.stop_at(scene.next_update + 2ms * each(0..70))
    scene.run_updates(8, threads: 0)
    scene.tool.signal(:cont)
    scene.run_updates(2, threads: 0)

    expect scene.tool.stderr() == ""
    expect scene.latest().row("Machine's load")
      == "0.00 0.00 {scene.kernel.figures().map(figure => figure.text()).join(" ")}"
  })
}

test "a report that a pause interrupts has the time of its figures" with scenarios {
  on_machine(() => {
    var scene = Scene.new("web --count 1", load: 10, first_update: 4004ms, period: 5004ms)
    set_process(1000, "web", "SS")
    scene.threads = 15
    scene.stop_at(scene.next_update + 2ms * each(0..70))
    scene.run_updates(8, threads: 0)
    scene.tool.signal(:cont)
    scene.run_updates(1, threads: 0)

    is_from_before = scene.machine_activity() == ["15.00 15.00"]
    expect scene.latest().time
      == if is_from_before { "2027-03-01 09:00:04 UTC" } else { "2027-03-01 09:00:49 UTC" }
  })
}

test "a pause while steady figures are being read doesn't make them look new" with scenarios {
  on_machine(() => {
    var scene = Scene.new("web --count 1", first_update: 4500ms, period: 5004ms)
    scene.stop_at(5500ms + 2ms * each(0..70))
    scene.run_updates(8, threads: 9)
    scene.tool.signal(:cont)
    scene.run_updates(1, threads: 9)

    is_from_before = scene.machine_activity() == ["0.00 0.00"]
    expect scene.latest().time
      == if is_from_before { "2027-03-01 09:00:05 UTC" } else { "2027-03-01 09:00:49 UTC" }
  })
}

test "load that ended during a pause is only a memory" with scenarios {
  on_machine(() => {
    var scene = Scene.new(load: 10, period: 5004ms)
    scene.run_updates(1, threads: 0)
    scene.tool.signal(:stop)
    scene.run_updates(14, threads: 100)
    scene.run_updates(7, threads: 0)
    scene.tool.signal(:cont)
    scene.run_updates(1, threads: 0)

    expect scene.machine_activity().filter(cells => cells != "0.00 0.00") == []
    [one, five, fifteen] = scene.kernel.figures()
    expect scene.latest().row("of which fading memory") == "{one} {five} {fifteen}"
    expect scene.latest().row("if nothing stops").ends_with(" 0.00")
  })
}

test "however it's paused, load from before the last 30s isn't shown as activity" (
  earlier: u8,
  stretches: Stretches,
  last_offset: u16,
) with scenarios {
  set_time_limit(120s)
  on_machine(() => {
    var scene = Scene.new(load: Load(earlier), first_update: 6001ms, period: 5001ms)
    var counted = List<(Moment, u8)>()
    scene.run_until(1s)

    // The machine stays as it was while the program goes on, and has to be reported on again.
    ending = Stretch {
      threads: stretches.last()?.threads else 0,
      updates: 4,
      is_paused: false,
      is_long: false,
      offset: last_offset,
    }

    var stretch_began = Clock.now()
    for stretch in stretches + [ending] {
      stretch_began = Clock.now()
      scene.threads = stretch.threads
      time = scene.next_update - scene.period + 1ms * (stretch.offset % 5001)
      if stretch.is_paused { scene.stop_at(time) } else { scene.continue_at(time) }
      for _ in 0..stretch.updates * (if stretch.is_paused and stretch.is_long { 15 } else { 1 }) {
        scene.run_until(scene.next_update)
        counted.push((Clock.now(), stretch.threads))
      }
    }

    reports = scene.reports()
    expect reports.count(report => report.moment() >= stretch_began) >= 2
    for report in reports {
      // A report's time is cut down to a whole second.
      so_far = counted.filter(((moment, _)) => moment < report.moment() + 1s)
      recent = so_far.last_items(settled_updates).map(((_, threads)) => threads)
      if recent.size == settled_updates and recent.all(threads => threads == recent[0]) {
        expect report.activity("Machine's load") == "{recent[0]}.00 {recent[0]}.00"
      }
    }
  })
}
