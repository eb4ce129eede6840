// whyload [--every DURATION] [--count N] [--forecast MINUTES] [--cpus N] [--top N] [--summary]
//   SERVICE...
import cli
import error
import io
import sockets
import system
import tasks
import unix
import zone
import ./average { Span }
import ./proc
import ./pulse { Pulse, Reading }
import ./report
import ./sampler { Sample }
import ./selection { Top }
import ./services { Roster }
import ./summary { Summary }
import ./timing { time_of, update_period }
import ./verdict { Cpus }
import ./watch { Watch }

// Shows which services the machine's load averages come from. A SERVICE is [LABEL=]PICK[,PICK...],
// and a PICK is a process's name, the start of one followed by *, pid:ID for a process and its
// descendants, or unit:NAME for a systemd unit.
data Options {
  services: Arguments,
  every: Interval = 5s,   // how often to report, in steps of 5s
  count: ReportCount?,    // stop after this many reports
  forecast: Minutes = 1,  // which average to forecast: 1, 5 or 15
  cpus: Cpus?,            // how many CPUs to judge the load by, in place of those that are online
  top: Top?,              // show only this many services in each report, busiest first
  summary: Bool,          // sum up the whole watch when it ends
}

Options is cli.Cli {
  services as "SERVICE"
  every as "--every DURATION"
  count as "--count N"
  forecast as "--forecast MINUTES"
  cpus as "--cpus N"
  top as "--top N"
}

type Arguments = List<Text> where it.size > 0

type Interval = Duration
  where it >= update_period and it.round_down(update_period) == it, "has to be a multiple of 5s"

type ReportCount = Int where it >= 1
type Minutes = Int where Span.lasting(it) is not none, "has to be 1, 5 or 15"

// Threads are sampled just after each of the kernel's updates, so this is how much later than the
// kernel they're seen. That also keeps the work of sampling out of the kernel's count.
const poll_interval = 100ms

// How long a signal waits for the summary, before it ends the program anyway.
const grace = 10s

// What a shell shows for SIGPIPE. A reader such as `head` is free to leave.
const closed_pipe_code: u8 = 141

// Watching changes nothing on the machine.
claim never uses files except [files.read]
claim never uses programs
claim never uses network
claim never uses unix.ProcessControl

fn read_load() -> Reading {
  claim if succeeds { proc.load returned result.load }

  began = Clock.monotonic()
  load = tasks.uncanceled(forever, () => proc.load())
  Reading { load, began, ended: Clock.monotonic() }
}

// A signal doesn't cut this short, so the summary follows the whole of the last sample's report.
fn print_whole(text: Str) { tasks.uncanceled(forever, () => io.write_stdout(text)) }

fn count_cpus() -> Cpus {
  proc.online_cpus() catch e {
    fail error.other("can't count the CPUs ({e}), so give their number with --cpus")
  }
}

// Returns none after a signal, since no more processes can then be read, and some may be left out.
fn whole_sample(roster: Roster) -> Sample? {
  sample = sampler.sample(roster) catch e {
    if tasks.is_canceled() { return none }
    fail e
  }

  if tasks.is_canceled() { none } else { sample }
}

fn run(options: Options) {
  // There's one watch, and it starts from the kernel's figures.
  claim before Watch.new(_, load) {
    Watch.new never called and last read_load returned first and load == first.load
  }

  // It's given the latest figures, the updates that led to them, and a sample that's used once.
  claim before Pulse.count_updates(_, reading) {
    last read_load returned latest and reading == latest
  }

  claim before sampler.sample(_) {
    last Pulse.count_updates returned progress and progress.updates > 0
  }

  claim before Watch.record(_, updates, load, counts, is_estimate) {
    last read_load returned reading
      and load == reading.load
      and last Pulse.count_updates returned progress
      and updates == progress.updates
      and progress.trust is :exact | :estimate
      and last Clock.monotonic returned now
      and is_estimate == (progress.trust is :estimate or now - reading.began > 5s)
      and last sampler.sample returned sample
      and counts == sample.counts
      and sampler.sample.calls.size == Watch.record.calls.size + 1
  }

  // Each sample is timed once it has ended.
  claim before Watch.record(_) {
    after sampler.sample(_) returned _ { Clock.monotonic called }
  }

  // Updates only go without a sample if their count is in doubt, or they span more than 30 seconds.
  claim before Watch.skip(_, updates, load) {
    last read_load returned reading
      and load == reading.load
      and last Pulse.count_updates returned progress
      and updates == progress.updates
      and (progress.trust is :in_doubt(_) or updates > 6)
  }

  // A report is of the latest figures, and leaves out no update.
  claim before report.render(_, _, watch, _, _, _, _) {
    last read_load returned reading
      and watch.load == reading.load
      and watch.updates == Pulse.count_updates.calls.sum(call => call.result?.updates else 0)
  }

  // The summary is given each sample in turn, whether or not that's reported.
  claim before Summary.record(summary, watch, _, _) {
    watch.samples.size == Watch.record.calls.size
      and watch.samples == summary.snapshots + [watch.latest()]
  }

  // It's printed once, with every sample. It leaves out no update, apart from one that a signal
  // came too soon after.
  claim before report.render_summary(_, summary) {
    report.render_summary never called
      and summary.snapshots.size == Watch.record.calls.size
      and 0
        <= Pulse.count_updates.calls.sum(call => call.result?.updates else 0) - summary.updates
        <= 1
  }

  // A read that a signal cut short would be reported as a failure.
  (roster, local, cpus) = tasks.uncanceled(
    forever,
    () => (
      sampler.enroll(services.parse(options.services)),
      zone.local(system.time_zone()),
      options.cpus else count_cpus(),
    ),
  )

  forecast_span = Span.lasting(options.forecast) else panic("Minutes rules out any other number")

  first = read_load()
  print_whole(report.legend)

  var pulse = Pulse.new(first), watch = Watch.new(roster.services.size, first.load)
  var summary = Summary.new(roster.services.size, cpus)
  var reports = 0, reported_at = 0
  while reports != options.count and tasks.sleep(poll_interval) is :woke {
    invariant sampler.sample.calls.size == Watch.record.calls.size
    invariant pulse.updates == watch.updates
    invariant watch.updates == Pulse.count_updates.calls.sum(call => call.result?.updates else 0)
    invariant summary.updates == watch.updates and summary.snapshots == watch.samples
    invariant summary.snapshots.size == Watch.record.calls.size

    reading = read_load()
    progress = pulse.count_updates(reading)
    updates = progress.updates
    if updates == 0 { continue }

    // These figures don't tell what the machine is doing now, and the next update's will.
    if progress.trust is :in_doubt(_) | :too_old {
      watch.skip(updates, reading.load)
      summary.skip(updates)
      continue
    }

    // A report has the time of its figures, since a sample can be held up for any length of time.
    time = local.format("%F %T %Z", Clock.now())
    sample = whole_sample(roster) else break
    is_estimate = progress.is_estimate(reading, sample_ended: Clock.monotonic())
    watch.record(updates, reading.load, sample.counts, is_estimate)
    summary.record(watch, sample, time)
    if time_of(watch.updates - reported_at) < options.every { continue }

    print_whole(
      report.render(time, roster.services, watch, sample, forecast_span, cpus, options.top)
    )
    reported_at = watch.updates
    reports += 1
  }

  if not options.summary { return }

  // A signal may have ended a long pause, as `kill` does after Ctrl-Z. But if there's been just one
  // update, it was about to be sampled, and so wasn't missed.
  if reports != options.count {
    _ = pulse.count_updates(read_load())
    unsampled = pulse.updates - summary.updates
    if unsampled > 1 { summary.skip(unsampled) }
  }

  print_whole(report.render_summary(roster.services, summary))
}

fn exit_code_of(options: Options) -> u8 {
  run(options) catch e {
    return match e {
      services.BadService(_) => io.report(2, "whyload: {e}")
      io.Error { reason: :closed, .. } => closed_pipe_code
      else => io.report(1, "whyload: {e}")
    }
  }

  0
}

pub fn main() -> u8 {
  options = cli.read<Options>("whyload") catch e { return cli.report(e) }
  if not options.summary { return exit_code_of(options) }

  (code, received) = sockets.until_signal([:int, :term, :hup], grace, () => exit_code_of(options))
  if received is some(signal) { Signals.exit_with_signal(signal) }
  code
}
