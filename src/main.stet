// whyload [--every DURATION] [--count N] [--forecast MINUTES] [--cpus N] [--top N] [--summary]
//   SERVICE...
import cli
import error
import io
import sockets
import system
import tasks
import unix
import zone
import ./average { Span }
import ./proc
import ./pulse { Pulse }
import ./report
import ./sampler { Sample }
import ./schedule { Interval, ReportCount, Schedule }
import ./selection { Top }
import ./services
import ./summary { Summary }
import ./verdict { Cpus }
import ./watch { Watch }
import ./watcher { Watcher }

// Shows which services the machine's load averages come from. A SERVICE is [LABEL=]PICK[,PICK...],
// and a PICK is a process's name, the start of one followed by *, pid:ID for a process and its
// descendants, or unit:NAME for a systemd unit.
data Options {
  services: Arguments,
  every: Interval = 5s,   // how often to report, in steps of 5s
  count: ReportCount?,    // stop after this many reports
  forecast: Minutes = 1,  // which average to forecast: 1, 5 or 15
  cpus: Cpus?,            // how many CPUs to judge the load by, in place of those that are online
  top: Top?,              // show only this many services in each report, busiest first
  summary: Bool,          // sum up the whole watch when it ends
}

Options is cli.Cli {
  services as "SERVICE"
  every as "--every DURATION"
  count as "--count N"
  forecast as "--forecast MINUTES"
  cpus as "--cpus N"
  top as "--top N"
}

type Arguments = List<Text> where it.size > 0
type Minutes = Int where Span.lasting(it) is not none, "has to be 1, 5 or 15"

// Threads are sampled just after each of the kernel's updates, so this is how much later than the
// kernel they're seen. That also keeps the work of sampling out of the kernel's count.
const poll_interval = 100ms

// How long a signal waits for the summary, before it ends the program anyway.
const grace = 10s

// What a shell shows for SIGPIPE. A reader such as `head` is free to leave.
const closed_pipe_code: u8 = 141

// Watching changes nothing on the machine.
claim never uses files except [files.read]
claim never uses programs
claim never uses network
claim never uses unix.ProcessControl

// The rules on these calls are claims of Watcher's methods, so nothing else may make them.
claim never uses Watch.new except [Watcher.start]
claim never uses Pulse.count_updates except [Watcher.count_updates]
claim never uses Watcher.take_sample except [Watcher.poll]
claim never uses sampler.sample except [Watcher.take_sample]
claim never uses Watch.record except [Watcher.take_sample]
claim never uses Watch.skip except [Watcher.poll]
claim never uses Summary.record except [Watcher.take_sample]

// A signal doesn't cut this short, so the summary follows the whole of the last sample's report.
fn print_whole(text: Str) { tasks.uncanceled(forever, () => io.write_stdout(text)) }

fn count_cpus() -> Cpus {
  proc.online_cpus() catch e {
    fail error.other("can't count the CPUs ({e}), so give their number with --cpus")
  }
}

fn start(options: Options) -> Watcher {
  // A read that a signal cut short would be reported as a failure.
  (roster, local, cpus) = tasks.uncanceled(
    forever,
    () => (
      sampler.enroll(services.parse(options.services)),
      zone.local(system.time_zone()),
      options.cpus else count_cpus(),
    ),
  )

  Watcher.start(roster, local, cpus)
}

fn print_report(options: Options, watcher: Watcher, time: Str, sample: Sample) {
  proved require watcher.watch.is_sampled()

  span = Span.lasting(options.forecast) else panic("Minutes rules out any other number")
  cpus = watcher.summary.cpus
  print_whole(
    report.render(time, watcher.roster.services, watcher.watch, sample, span, cpus, options.top)
  )
}

// How many updates have been counted so far.
spec fn updates_counted() -> Int {
  Pulse.count_updates.calls.sum(call => call.result?.updates else 0)
}

fn run(options: Options) {
  // There's one watch.
  claim Watch.new.calls.size <= 1

  // A report is of the latest figures, and leaves out no update.
  claim before report.render(_, _, watch, _, _, _, _) {
    last watcher.read_load returned reading
      and watch.load == reading.load
      and watch.updates == updates_counted()
  }

  // The summary is printed once, with every sample. It leaves out no update, apart from one that a
  // signal came too soon after.
  claim before report.render_summary(_, summary) {
    report.render_summary never called
      and summary.snapshots.size == Watch.record.calls.size
      and 0 <= updates_counted() - summary.updates <= 1
  }

  var watcher = start(options), schedule = Schedule.new(options.every, options.count)
  print_whole(report.legend)
  while not schedule.is_finished() and tasks.sleep(poll_interval) is :woke {
    invariant watcher.is_in_step() and watcher.watch.updates == updates_counted()
    invariant watcher.watch.samples.size == Watch.record.calls.size

    match watcher.poll() {
      :no_sample => {}
      :interrupted => break
      :sampled(time, sample) => if schedule.is_due(watcher.watch.updates) {
        print_report(options, watcher, time, sample)
        schedule.count_report(watcher.watch.updates)
      }
    }
  }

  if not options.summary { return }
  if not schedule.is_finished() { watcher.end_by_signal() }
  print_whole(report.render_summary(watcher.roster.services, watcher.summary))
}

fn exit_code_of(options: Options) -> u8 {
  run(options) catch e {
    return match e {
      services.BadService(_) => io.report(2, "whyload: {e}")
      io.Error { reason: :closed, .. } => closed_pipe_code
      else => io.report(1, "whyload: {e}")
    }
  }

  0
}

pub fn main() -> u8 {
  options = cli.read<Options>("whyload") catch e { return cli.report(e) }
  if not options.summary { return exit_code_of(options) }

  (code, received) = sockets.until_signal([:int, :term, :hup], grace, () => exit_code_of(options))
  if received is some(signal) { Signals.exit_with_signal(signal) }
  code
}
