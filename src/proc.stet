// Reads Linux's /proc. It stays away from cmdline and other files that read a process's memory,
// since those block while the process is stuck on a disk, which is just when this tool is needed.
import io
import ./average { Figure, Figures, Load, max_threads }
import ./pace { Pace }
import ./verdict { Cpus }

// `resting` is every living state that isn't load: asleep, idle, stopped, traced or parked.
pub type State = runnable | uninterruptible | resting | ended

// What a process's or a thread's stat file says. `id` and `started` together identify a process,
// even after the id has been given to another. A name is whatever bytes the process chose.
// `threads` is how many its process has, including any that have ended but aren't yet reaped.
pub data Stat { id: Int, name: List<u8>, state: State, parent: Int, started: u64, threads: Int = 1 }

// A process looks like a zombie once its first thread has ended, though others may live on.
// `states` has those that were still there, and any other that it had is taken to be living. It's
// none if the threads couldn't be read.
pub fn Stat.is_living(self, states: List<State>?) -> Bool {
  if @state is not :ended { return true }

  seen = states else return @threads > 1
  seen.any(state => state is not :ended) or @threads > max(seen.size, 1)
}

fn state_of(letter: u8) -> State {
  claim (result == :runnable) == (letter == 'R')
  claim (result == :uninterruptible) == (letter == 'D')
  claim (result == :ended) == (letter == 'Z' or letter == 'X')

  match letter {
    'R' => :runnable
    'D' => :uninterruptible
    'Z' | 'X' => :ended
    else => :resting
  }
}

// A name can hold spaces, brackets and line breaks, so it ends at the last closing bracket.
fn parse_stat(contents: [u8]) -> Stat? {
  (id, some(after_id)) = contents.cut('(') else return none
  (name, some(after_name)) = after_id.cut_last(')') else return none
  fields = after_name.words().list()
  [[letter], parent, ..] = fields else return none
  Stat {
    id: try id.trim().to_int(),
    name,
    state: state_of(letter),
    parent: try parent.to_int(),
    started: try (try fields.get(19)).to_u64(),
    threads: try (try fields.get(17)).to_int(),
  }
}

pub data Unrecognized { path: Text }

Unrecognized is Shown {
  fn text(self) -> LogLine { "{@path}: it isn't in the form that Linux writes" }
}

// What a file is about. The watch can go on without any one process, but not without the machine.
type Subject = machine | process

// A file call is `busy` both when it times out, which takes 30 seconds, and when it's refused at
// once. Any limit between the two tells them apart.
const longest_refusal = 1s

// Whether to make a call again, after it has failed this many times.
fn is_worth_retrying(subject: Subject, failure: io.Error, failures: Size, took: Duration) -> Bool {
  match subject {
    // It times out whenever this program is paused in the middle of it. A refusal could be
    // repeated forever.
    :machine => failure.reason is :busy and took > longest_refusal

    // It may time out in the same way, but if it does so twice, the process may really be stuck.
    // One that ends partway through a call gives ESRCH, which arrives as `other`, and a second try
    // then finds that it's missing.
    :process => failure.reason is :busy | :other and failures == 1
  }
}

fn with_retries<T: Owned>(subject: Subject, attempt: fn() -> T fails io.Error) -> T {
  var failures = 0
  loop {
    began = Clock.monotonic()
    return attempt() catch e {
      failures += 1
      if is_worth_retrying(subject, e, failures, took: Clock.monotonic() - began) { continue }
      fail e
    }
  }
}

// /proc/loadavg is a line such as "0.20 0.18 0.12 1/80 11206". A part is none if it's in another
// form, which only matters to the caller that needs that part.
data Loadavg { figures: Figures?, runnable: Int?, last_id: Int? }

fn parse_figure(word: Str) -> Figure? {
  figure = try Figure.of(try Load.read(word))
  if figure.units <= max_threads * 100 { figure } else { none }
}

fn parse_figures(words: [Str]) -> Figures? {
  [one, five, fifteen, ..] = words else return none
  [try parse_figure(one), try parse_figure(five), try parse_figure(fifteen)]
}

fn parse_loadavg(contents: Str) -> Loadavg {
  words = contents.words().list()
  Loadavg {
    figures: parse_figures(words),
    runnable: words.get(3)?.cut('/').0.to_int(),
    last_id: words.get(4)?.to_int(),
  }
}

fn read_loadavg<T: Owned>(part: fn(Loadavg) -> T?) -> T {
  contents = with_retries(:machine, () => io.read_text("/proc/loadavg"))
  part(parse_loadavg(contents)) else fail Unrecognized { path: "/proc/loadavg" }
}

pub fn load() -> Figures { read_loadavg(file => file.figures) }

// How many threads on the whole machine are runnable at this moment.
pub fn runnable_threads() -> Int { read_loadavg(file => file.runnable) }

// The id that Linux last gave to a process or a thread.
fn last_id() -> Int { read_loadavg(file => file.last_id) }

// /proc/stat has a line such as "cpu3 ..." for each CPU that's online, even if this program may not
// run on it. The line for plain "cpu" is their total.
pub fn online_cpus() -> Cpus {
  lines = with_retries(:machine, () => io.read_text("/proc/stat")).lines()
  count = lines.count(line => line.strip_prefix("cpu")?.get(0)?.is_digit() else false)
  Cpus.of(count) else fail Unrecognized { path: "/proc/stat" }
}

// Returns none if the process or the thread has ended.
fn unless_ended<T: Owned>(attempt: fn() -> T fails io.Error) -> T? {
  with_retries(:process, attempt) catch io.Error { reason: :missing, .. } { return none }
}

fn read_stat(folder: Path) -> Stat? {
  contents = try unless_ended(() => io.read("{folder}/stat"))
  parse_stat(contents) else fail Unrecognized { path: "{folder.display()}/stat" }
}

pub fn process_ids() -> List<Int> {
  with_retries(:machine, () => io.list_names("/proc")).filter_map(name => name.to_int())
}

// Returns none if the process has ended.
pub fn process(id: Int) -> Stat? { read_stat("/proc/{id}") }

// The newest come first, since one that serves a single request would end while thousands of idle
// ones were being read. Ids count up and wrap around, so those above the last are from before that.
fn thread_ids(id: Int) -> List<Int> {
  names = unless_ended(() => io.list_names("/proc/{id}/task")) else return []
  threads = names.filter_map(name => name.to_int())
  if threads.size <= 1 { return threads }

  last = last_id()
  threads.sorted_by(thread => (thread > last, -thread))
}

fn thread_state(id: Int, thread: Int) -> State? { read_stat("/proc/{id}/task/{thread}")?.state }

// Returns the state of each thread that's still there. The process's own stat file only has the
// state of its first thread.
pub fn thread_states(id: Int, edit pace: Pace) -> List<State> {
  // Each thread that's listed is read once, and gives one state unless it has ended.
  claim if succeeds {
    result == thread_state.calls.filter_map(call => call.result else none)
  }

  claim if succeeds {
    any thread_ids(listed) returned threads {
      listed == id
        and thread_state.calls.size == threads.size
        and every thread in threads { thread_state(id, thread) called }
    }
  }

  pace.before_listing()
  threads = thread_ids(id)
  var states = List<State>()
  for at, thread in threads {
    invariant thread_state.calls.size == at
    invariant every done in threads[..at] { thread_state(id, done) called }

    pace.before_thread(at)
    if thread_state(id, thread) is some(state) { states.push(state) }
  }

  states
}

// systemd names each control group after its unit, in the unified hierarchy or else in its own.
fn parse_units(contents: Str) -> List<Text> {
  var names = List<Text>()
  for line in contents.lines() {
    (_, some(rest)) = line.cut(':') else continue
    ("" | "name=systemd", some(path)) = rest.cut(':') else continue
    for name in path.split('/') {
      if not name.is_empty() { names.push(name) }
    }
  }

  names
}

// Returns the systemd units that a process is inside, from the outermost slice down.
pub fn units(id: Int) -> List<Text> {
  contents = unless_ended(() => io.read("/proc/{id}/cgroup")) else return []
  parse_units(contents.utf8_lossy())
}
