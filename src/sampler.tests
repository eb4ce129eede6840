import system { At, FakeDisk }
import ./helpers { Fake, stat_line }
import ./printed
import ./report
import ./summary { Summary }
import ./watch { Watch }

with Fs, Disk, FileInfo, FileControl = FakeDisk.new()
with Process = unix.FakeProcess.new()

fn run(id: Int, name: Str, states: Str) { Fake { id, name, states }.install(edit Fs.files) }
fn sample_of(arguments: [Text]) -> Sample { sample(enroll(services.parse(arguments))) }

test "threads are added up across a service's processes" {
  run(100, "exams", "SRRDS")
  run(200, "exams", "DDI")
  run(300, "web", "SSS")
  run(400, "other", "RD")
  expect sample_of(["exams", "web", "mail"]) == Sample {
    counts: [Count { runnable: 2, uninterruptible: 3 }, Count {}, Count {}],
    found: Found { has_own: [true, true, false], matched: Set.of(["exams", "web"]) },
  }
}

test "a process that's picked several times counts once" {
  run(100, "exams", "RD")
  expect sample_of(["a=exams,ex*,pid:100", "b=exams"]).counts
    == [Count { runnable: 1, uninterruptible: 1 }, Count {}]
}

test "it doesn't count itself" {
  run(Process.pid(), "whyload", "R")
  expect sample_of(["*"]).counts == [Count {}]
}

test "a process that can't be read is reported, and the others still count" {
  run(100, "exams", "R")
  run(200, "exams", "D")
  Fs.denied = [each("/proc/100/stat", "/proc/100/task", "/proc/100/task/100/stat")]
  expect sample_of(["exams"]) == Sample {
    counts: [Count { uninterruptible: 1 }],
    found: Found { has_own: [true], matched: Set.of(["exams"]) },
    unreadable: 1,
  }
}

test "a process or a thread that ends during the sample is left out" {
  run(100, "exams", "RR")
  run(200, "exams", "DD")
  Fs.files.swap_remove("/proc/100/stat")
  Fs.files.swap_remove("/proc/200/task/201/stat")
  Fs.files["/proc/200/task/201/comm"] = []
  expect sample_of(["exams"]) == Sample {
    counts: [Count { uninterruptible: 1 }],
    found: Found { has_own: [true], matched: Set.of(["exams"]) },
  }
}

test "a unit picks the processes inside it, whatever their names" {
  for (id, unit) in [
    (100, "exams.service"),
    (200, "exams.service/workers"),
    (300, "exams2.service"),
  ] {
    run(id, "python3", "R")
    Fs.files["/proc/{id}/cgroup"] = "0::/system.slice/{unit}\n".bytes
  }

  expect sample_of([each("unit:exams", "unit:exams.service"), "unit:system.slice"]).counts
    == [Count { runnable: 2 }, Count { runnable: 1 }]
}

type Name = php | php_fpm | db
type Letter = r | d | s | i | t | z | x
type Slot = Int where 0 <= it < 5
type Choice = name(Name) | starts_with_php | family(Slot) | unit(Name)
type Letters = List<Letter> where 1 <= it.size <= 6
type Choices = List<Choice> where 1 <= it.size <= 2
type Chosen = List<Choices> where 1 <= it.size <= 3

// A process that's at some slot of a small machine. Its parent counts only if it's in an earlier
// slot, so that the family tree has no loops.
data Drawn { name: Name, unit: Name, parent: Slot, threads: Letters, is_locked: Bool }

fn id_at(slot: Slot) -> Int { 1000 + 100 * slot }

fn Drawn.install(self, slot: Slot) {
  id = id_at(slot)
  states = @threads.map(letter => letter.name.upper_ascii()).join("")
  parent = if @parent < slot { id_at(@parent) } else { 1 }
  Fake { id, name: @name.name, states, parent }.install(edit Fs.files)
  Fs.files["/proc/{id}/cgroup"] = "0::/system.slice/{@unit.name}.service\n".bytes
  if @is_locked { Fs.denied.push("/proc/{id}/task") }
}

// If its threads can't be read, any but the first has to be taken as living.
fn Drawn.is_living(self, has_hidden_unit: Bool = false) -> Bool {
  is_read = not @is_locked and not has_hidden_unit
  @threads.any(letter => letter is not :z | :x) or (not is_read and @threads.size > 1)
}

fn Choice.argument(self) -> Text {
  match self {
    :name(name) => name.name
    :starts_with_php => "php*"
    :family(slot) => "pid:{id_at(slot)}"
    :unit(unit) => "unit:{unit.name}"
  }
}

// The services are labeled s0, s1 and so on.
fn arguments_for(chosen: Chosen) -> List<Text> {
  List.filled_by(
    chosen.size,
    at => "s{at}=" + chosen[at].map(choice => choice.argument()).join(","),
  )
}

fn Choice.picks(self, machine: [Drawn], slot: Slot) -> Bool {
  drawn = machine[slot]
  match self {
    :name(name) => drawn.name == name
    :starts_with_php => drawn.name != :db
    :family(head) => slot == head or (drawn.parent < slot and @picks(machine, drawn.parent))
    :unit(unit) => drawn.unit == unit
  }
}

test "it agrees with a plain count, however the picks overlap" (
  machine: [Drawn; 5],
  chosen: Chosen,
) {
  var expected = Sample {
    counts: List.filled(chosen.size, Count {}),
    found: Found { has_own: List.filled(chosen.size, false) },
  }

  for slot, drawn in machine {
    drawn.install(slot)
    owner =
      chosen.find_where(choices => choices.any(choice => choice.picks(machine, slot))) else continue
    if drawn.is_living() { expected.found.has_own[owner] = true }
    for choice in chosen.flat_map(choices => choices) {
      if drawn.is_living() and choice.picks(machine, slot) {
        expected.found.matched.add(choice.argument())
      }
    }

    if drawn.is_locked {
      expected.unreadable += 1
    } else {
      expected.counts[owner].runnable += drawn.threads.count(letter => letter is :r)
      expected.counts[owner].uninterruptible += drawn.threads.count(letter => letter is :d)
    }
  }

  expect sample_of(arguments_for(chosen)) == expected
}

// The machine at one sample.
data Look { machine: [Drawn; 5], has_hidden_unit: [Bool; 5] }
type Looks = List<Look> where 1 <= it.size <= 3

fn Look.install(self) {
  Fs.denied.clear()
  for slot, drawn in @machine {
    drawn.install(slot)
    if @has_hidden_unit[slot] { Fs.denied.push("/proc/{id_at(slot)}/cgroup") }
  }
}

fn Look.finds(self, chosen: Chosen, choice: Choice, slot: Slot) -> Bool {
  needs_units = chosen.any(choices => choices.any(other => other is :unit(_)))
  is_hidden = needs_units and @has_hidden_unit[slot]
  @machine[slot].is_living(is_hidden)
    and choice.picks(@machine, slot)
    and not (is_hidden and choice is :unit(_))
}

fn Look.owner(self, chosen: Chosen, slot: Slot) -> Size? {
  chosen.find_where(choices => choices.any(choice => @finds(chosen, choice, slot)))
}

// The notes on the services that a report should have for its one look, or a summary for them all.
fn expected_notes(chosen: Chosen, looks: [Look], is_summary: Bool) -> List<Text> {
  slots: List<Slot> = [0, 1, 2, 3, 4]
  ever = if is_summary { "ever " } else { "" }
  var notes = List<Text>()
  for at, choices in chosen {
    has_own = looks.any(look => slots.any(slot => look.owner(chosen, slot) == at))
    idle = choices.filter(
      choice => not looks.any(look => slots.any(slot => look.finds(chosen, choice, slot)))
    )
    if is_summary and not has_own {
      notes.push("no process was ever counted for s{at}.")
    } else if idle == choices {
      notes.push("no process was found for s{at}.")
    } else if not has_own {
      notes.push("every process that s{at} picks is counted under an earlier service.")
    }

    if idle == choices { continue }
    for choice in idle {
      notes.push("no process was {ever}found for \"{choice.argument()}\" in s{at}.")
    }
  }

  notes
}

fn on_services(notes: [Text]) -> List<Text> { notes.filter(note => not note.contains("be read")) }

test "a service or a pick is said to have no process just when it matches none" (
  looks: Looks,
  chosen: Chosen,
) {
  looks[0].install()
  roster = enroll(services.parse(arguments_for(chosen)))
  var watch = Watch.new(chosen.size, [0, 0, 0]), summary = Summary.new(chosen.size, 4)
  for look in looks {
    look.install()
    seen = sample(roster)
    watch.record(1, [0, 0, 0], seen.counts)
    summary.record(watch, seen, "now")
    text = report.render("now", roster.services, watch, seen, :one_minute, 4, none)
    expect on_services(printed.reports_in(text)[0].notes)
      == expected_notes(chosen, [look], is_summary: false)
  }

  expect on_services(printed.summary_in(report.render_summary(roster.services, summary)).notes)
    == expected_notes(chosen, looks, is_summary: true)
}

test "a process whose files make no sense is unreadable, and the others still count" {
  run(100, "exams", "R")
  run(200, "exams", "D")
  Fs.files[each("/proc/100/stat", "/proc/100/task/100/stat")] = each("", "100 (exams) R").bytes
  expect sample_of(["exams"]) == Sample {
    counts: [Count { uninterruptible: 1 }],
    found: Found { has_own: [true], matched: Set.of(["exams"]) },
    unreadable: 1,
  }
}

// A /proc that goes on changing while it's read, with time counted in calls. The service "exams"
// always has `workers` runnable jobs. One ends and another starts every `calls_per_job` calls, so a
// sample that isn't held up by the idle ones loses one at most.
const workers = 5
const calls_per_job = 40
const lowest_id = 300
const job_ids = 500

// Whether the jobs and the idle ones are the children of process 2, or its threads.
type Form = processes | threads

type BusyProc { form: Form, idle: Size, calls: Size = 0 }

// Jobs have the odd ids, which wrap around as Linux's do, and the idle ones have the even ids.
fn job_id(job: Int) -> Int { lowest_id + 2 * (job % job_ids) + 1 }

fn BusyProc.jobs(self) -> List<Int> {
  List.filled_by(workers, at => job_id(@calls / calls_per_job + at))
}

fn BusyProc.ids(self, form: Form) -> List<Int> {
  var ids: List<Int> = [2]
  if form != @form { return ids }
  ids + List.filled_by(@idle, at => lowest_id + 2 * at) + @jobs()
}

fn BusyProc.stat(self, id: Int) -> Text? {
  jobs = @jobs()
  if jobs.find(id) is some(at) {
    return stat_line(id, "exams", "R", parent: 2, started: 100 + @calls / calls_per_job + at)
  }

  if id % 2 == 1 { return none }
  stat_line(id, "exams", "S", parent: if id == 2 { 1 } else { 2 }, started: 1)
}

fn BusyProc.contents(self, names: [Text]) -> Text? {
  match names {
    ["loadavg"] => "0.00 0.00 0.00 5/400 {@jobs()[workers - 1]}\n"
    [_, "cgroup"] => "0::/system.slice/exams.service\n"
    [id, "stat"] => @stat(try id.to_int())
    [_, "task", id, "stat"] => @stat(try id.to_int())
    else => none
  }
}

fn names_below_proc(at: At) -> List<Text> {
  :path(path) = at else panic("only paths are read")
  var names = List<Text>()
  for name in path.display().split('/') {
    if name is not "" | "." | "proc" { names.push(name) }
  }

  names
}

BusyProc is Fs {
  fn read(edit self, at: At, _max_bytes: Int) -> Fs.read {
    @calls += 1
    contents = @contents(names_below_proc(at)) else return :failed(:missing)
    :ok(contents.bytes)
  }

  fn list(edit self, at: At) -> Fs.list {
    @calls += 1
    names = names_below_proc(at)
    match names {
      [] => :ok(@ids(:processes).map(id => "{id}").sorted())
      ["2", "task"] => :ok(@ids(:threads).map(id => "{id}").sorted())
      [id, "task"] => :ok([id])
      else => :failed(:missing)
    }
  }

  forward begin, write, list_with_stat, stat_path, prefetch, mkdir, mkdir_above, rename, remove
}

test "short jobs are counted on a machine with many idle processes or threads" {
  with Fs = BusyProc { form: each(Form.all), idle: 300, calls: 12_000 } {
    expect sample_of(["exams"]).counts[0].runnable >= workers - 1
  }
}

type Idle = Int where 0 <= it <= 400

test "what a sample finds doesn't depend on how much is idle, or on where the ids wrap" (
  form: Form,
  idle: Idle,
  calls: u16,
) {
  with Fs = BusyProc { form, idle, calls } {
    seen = sample_of([each("exams", "pid:2", "unit:exams")])
    expect workers - 1 <= seen.counts[0].runnable <= workers
    expect seen.unreadable == 0
  }
}

// A machine on which this program shares a CPU with the service "exams", with time counted in
// microseconds. Left alone, the service's threads would have one runnable on average. But any that
// wakes while this program is running has to queue until this program sleeps.
type Crowd = Int where 50 <= it <= 1500
type WakesPerMs = Int where 0 <= it <= 10
type ReadTime = Int where 3 <= it <= 30

// `chance` adds up how likely each thread that's read is to be runnable, and one is shown so
// whenever that reaches a whole thread. A sleep ends with `queue_time` spent waiting for the CPU.
type SharedCpu {
  form: Form,
  threads: Size,
  wakes_per_ms: Size,
  read_time: Size,
  machine_runnable: Size = 2,
  queue_time: Size = 0,
  now: Size = 0,
  running_since: Size = 0,
  time_asleep: Size = 0,
  chance: Size = 0,
}

fn SharedCpu.next_state(edit self) -> Text {
  @chance += 1000 + @wakes_per_ms * (@now - @running_since)
  if @chance < 1000 * @threads { return "S" }
  @chance -= 1000 * @threads
  "R"
}

SharedCpu is Fs {
  fn read(edit self, at: At, _max_bytes: Int) -> Fs.read {
    @now += @read_time
    contents = match names_below_proc(at) {
      ["loadavg"] => "0.00 0.00 0.00 {@machine_runnable}/400 {lowest_id + @threads}\n"
      [_, "cgroup"] => "0::/system.slice/exams.service\n"
      [id, "stat"] => stat_line(id.to_int() else panic("{id}"), "exams", "S")
      [_, "task", id, "stat"] => stat_line(id.to_int() else panic("{id}"), "exams", @next_state())
      else => return :failed(:missing)
    }

    :ok(contents.bytes)
  }

  fn list(edit self, at: At) -> Fs.list {
    names: List<Text> = match (@form, names_below_proc(at)) {
      (:threads, []) => ["{lowest_id}"]
      (:processes, [id, "task"]) => [id]
      else => List.filled_by(@threads, offset => "{lowest_id + offset}")
    }

    @now += @read_time + names.size
    :ok(names)
  }

  forward begin, write, list_with_stat, stat_path, prefetch, mkdir, mkdir_above, rename, remove
}

SharedCpu is Clock {
  fn now(self) -> Moment { Moment.epoch() + 1us * @now }
  fn monotonic(self) -> MonotonicTime { MonotonicTime.distant_past() + 1us * @now }
  fn monotonic_micros(self) -> Int { @now }
}

SharedCpu is Timer {
  fn sleep(edit self, time: Duration) -> Timer.sleep {
    @time_asleep += time.micros() + @queue_time
    @now += time.micros() + @queue_time
    @running_since = @now
    :woke
  }

  forward block_core
}

test "a service isn't given the threads that only queue because they're being read" (
  form: Form,
  threads: Crowd,
  wakes_per_ms: WakesPerMs,
  read_time: ReadTime,
) {
  roster = Roster.new(services.parse([each("exams", "unit:exams")]), Processes())
  with Fs, Clock, Timer = SharedCpu { form, threads, wakes_per_ms, read_time } {
    expect 1 <= sample(roster).counts[0].runnable <= 2
  }
}

// Returns how much longer a sample takes than its reads do.
fn time_added(take machine: SharedCpu) -> Duration {
  roster = Roster.new(services.parse(["exams"]), Processes())
  with Fs, Clock, Timer = edit machine {
    _ = sample(roster)
    1us * Fs.time_asleep
  }
}

test "a sample takes no longer than its reads on an overloaded machine" (
  form: Form,
  threads: Crowd,
) {
  machine = SharedCpu { form, threads, wakes_per_ms: 0, read_time: 10, queue_time: 300_000 }
  expect time_added(SharedCpu { ..machine, machine_runnable: each(101, 400) }) == 0s
}

test "however slow it is to get a CPU back, that costs a sample about a second at most" (
  form: Form,
  threads: Crowd,
  queue_time: u16,
) {
  machine = SharedCpu { form, threads, wakes_per_ms: 0, read_time: 30, queue_time }
  expect time_added(machine) <= 1.1s

  // It only goes to the back of a long queue once.
  expect time_added(SharedCpu { ..machine, queue_time: 300_000 }) <= 301ms
}

test "nothing comes between listing a process's threads and reading its newest" {
  with Fs, Clock, Timer = SharedCpu { form: :threads, threads: 8, wakes_per_ms: 0, read_time: 60 } {
    var pace = Pace.new(1)
    expect proc.thread_states(lowest_id, edit pace).size == 8
    expect Fs.time_asleep == 0
  }
}
