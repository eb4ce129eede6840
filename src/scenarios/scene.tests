// The tests of the whole program run the real main on a simulated machine. A Scene plays the kernel
// there.
import server/scenarios { HostProcess, main_host, start_command, wait }
import /src/average { Load }
import /src/helpers { Fake, Kernel }
import /src/main
import /src/printed { PrintedReport, PrintedSummary }

// Runs a test on an idle machine with 4 CPUs. `settings` are its environment variables.
pub fn on_machine(settings: [Str] = [], test_body: fn()) {
  scenarios.run(main.main, autostart: false, settings: settings, () => {
    scenarios.write_file("/proc/stat", "cpu  4 0\ncpu0 1 0\ncpu1 1 0\ncpu2 1 0\ncpu3 1 0\nctxt 9\n")
    publish(Kernel {})
    test_body()
  })
}

fn publish(kernel: Kernel) {
  [one, five, fifteen] = kernel.figures()
  scenarios.write_file("/proc/loadavg", "{one} {five} {fifteen} 1/153 1926\n")
}

// `states` has a letter for each of its threads. With none, the process is gone.
pub fn set_process(id: Int, name: Str, states: Str) {
  main_host().edit_disk((edit disk) => Fake { id, name, states }.install(edit disk.files))
}

pub fn make_unreadable(path: Str) { main_host().edit_disk((edit disk) => disk.denied.push(path)) }

// A kernel that keeps its own time, and a whyload that started at `began`. Every other time is from
// then. The kernel counts `threads` at each update, whatever the processes show.
pub data Scene {
  tool: HostProcess,
  kernel: Kernel,
  began: Moment,
  next_update: Duration,
  period: Duration,
  threads: Size = 0,
}

// All three figures start at `load`, and process 1000 is web, with one sleeping thread.
pub fn Scene.new(
  arguments: Str = "web",
  load: Load = 0,
  first_update: Duration = 2s,
  period: Duration = 5s,
) -> Scene {
  kernel = Kernel { averages: [load.units * 2048 / 100; 3] }
  publish(kernel)
  set_process(1000, "web", "S")
  began = Clock.now()
  Scene { tool: start_command(arguments), kernel, began, next_update: first_update, period }
}

pub fn Scene.run_until(edit self, time: Duration) {
  while @next_update <= time {
    wait(@began + @next_update - Clock.now())
    @kernel.update(@threads)
    publish(@kernel)
    @next_update += @period
  }

  wait(@began + time - Clock.now())
}

// Runs until a second after this many more updates, each of which counts this many threads.
pub fn Scene.run_updates(edit self, updates: Size, threads: Size) {
  @threads = threads
  @run_until(@next_update + @period * (updates - 1) + 1s)
}

pub fn Scene.stop_at(edit self, time: Duration) {
  @run_until(time)
  @tool.signal(:stop)
}

pub fn Scene.continue_at(edit self, time: Duration) {
  @run_until(time)
  @tool.signal(:cont)
}

// Gives web runnable threads and db uninterruptible ones. The kernel counts `unnamed` more.
pub fn Scene.set_threads(edit self, web: Size, db: Size, unnamed: Int = 0) {
  set_process(1000, "web", "S" + "R".repeat(web))
  set_process(2000, "db", "S" + "D".repeat(db))
  @threads = web + db + unnamed
}

pub fn Scene.make_web_busy(edit self) {
  @threads = 40
  set_process(1000, "web", "R".repeat(@threads))
}

// Returns the reports so far.
pub fn Scene.reports(self) -> List<PrintedReport> { printed.reports_in(@tool.stdout()) }

pub fn Scene.latest(self) -> PrintedReport { @reports().last() else panic("there's no report") }

// Each of these three has an item for each report so far.
pub fn Scene.notes(self) -> List<List<Text>> { @reports().map(report => report.notes) }

pub fn Scene.verdicts(self) -> List<Text> {
  @reports().map(report => "{report.cpus}: {report.verdict}")
}

pub fn Scene.machine_activity(self) -> List<Text> {
  @reports().map(report => report.activity("Machine's load"))
}

pub fn Scene.summary(self) -> PrintedSummary { printed.summary_in(@tool.stdout()) }
pub fn Scene.summary_text(self) -> Text { printed.summary_text_in(@tool.stdout()) }
