// Keeps a watch and its summary in step with the kernel, by sampling the services at each update.
import tasks
import zone { Zone }
import ./proc
import ./pulse { Progress, Pulse, Reading }
import ./sampler { Sample }
import ./services { Roster }
import ./summary { Summary }
import ./verdict { Cpus }
import ./watch { Watch }

pub type Watcher {
  pub readonly roster: Roster,
  pub readonly pulse: Pulse,
  pub readonly watch: Watch,
  pub readonly summary: Summary,
  local: Zone,
}
  claim @watch.service_count == @roster.services.size
    and @summary.totals.size == @watch.service_count

// What a poll came to. `time` is when the figures were read, and `interrupted` is a sample that a
// signal cut short.
pub type Polled = no_sample | sampled(time: Text, sample: Sample) | interrupted

// Whether the watch and the summary both have every counted update, and the same samples. Only a
// sample that's cut short leaves them behind.
pub spec fn Watcher.is_in_step(self) -> Bool {
  @watch.updates == @pulse.updates
    and @summary.updates == @watch.updates
    and @summary.snapshots == @watch.samples
}

fn read_load() -> Reading {
  claim if succeeds { proc.load returned result.load }

  began = Clock.monotonic()
  load = tasks.uncanceled(forever, () => proc.load())
  Reading { load, began, ended: Clock.monotonic() }
}

// Returns none after a signal, since no more processes can then be read, and some may be left out.
fn whole_sample(roster: Roster) -> Sample? {
  claim if succeeds and result is some(sample) { sample.counts.size == roster.services.size }

  sample = sampler.sample(roster) catch e {
    if tasks.is_canceled() { return none }
    fail e
  }

  if tasks.is_canceled() { none } else { sample }
}

pub fn Watcher.start(take roster: Roster, take local: Zone, cpus: Cpus) -> Watcher {
  // The watch starts from the kernel's figures.
  claim before Watch.new(_, load) {
    Watch.new never called and last read_load returned first and load == first.load
  }

  first = read_load()
  service_count = roster.services.size
  Watcher {
    roster,
    pulse: Pulse.new(first),
    watch: Watch.new(service_count, first.load),
    summary: Summary.new(service_count, cpus),
    local,
  }
}

fn Watcher.count_updates(edit self) -> (Reading, Progress) {
  claim before Pulse.count_updates(_, reading) {
    last read_load returned latest and reading == latest
  }

  reading = read_load()
  (reading, @pulse.count_updates(reading))
}

// Samples the services for the latest of these updates.
fn Watcher.take_sample(edit self, reading: Reading, progress: Progress) -> Polled {
  proved require @summary.updates == @watch.updates and @summary.snapshots == @watch.samples
  proved require 1 <= progress.updates <= 6

  // One sample is taken, and it's used once unless a signal cuts it short.
  claim sampler.sample.calls.size == 1
  claim if succeeds {
    Watch.record.calls.size == if result is :interrupted { 0 } else { 1 }
  }

  // The watch is given these figures and updates, and that sample, which is timed once it has
  // ended.
  claim before Watch.record(_, updates, load, counts, is_estimate) {
    updates == progress.updates
      and load == reading.load
      and last sampler.sample returned sample
      and counts == sample.counts
      and after sampler.sample(_) returned _ { Clock.monotonic called }
      and last Clock.monotonic returned now
      and is_estimate == (progress.trust is :estimate or now - reading.began > 5s)
  }

  // The summary is given each sample in turn, whether or not that's reported.
  claim before Summary.record(summary, watch, _, _) {
    watch.samples == summary.snapshots + [watch.latest()]
  }

  // A report has the time of its figures, since a sample can be held up for any length of time.
  time = @local.format("%F %T %Z", Clock.now())
  sample = whole_sample(@roster) else return :interrupted
  is_estimate = progress.is_estimate(reading, sample_ended: Clock.monotonic())
  @watch.record(progress.updates, reading.load, sample.counts, is_estimate)
  @summary.record(@watch, sample, time)
  :sampled(time, sample)
}

// Reads the figures, and takes in any updates that the kernel has made.
pub fn Watcher.poll(edit self) -> Polled {
  proved require @is_in_step()

  // A sample is of the latest figures and the updates that led to them, if those aren't in doubt.
  claim before Watcher.take_sample(_, reading, progress) {
    last read_load returned latest
      and reading == latest
      and last Pulse.count_updates returned counted
      and progress == counted
      and progress.trust is :exact | :estimate
  }

  // Updates only go without a sample if their count is in doubt, or they span more than 30 seconds.
  claim before Watch.skip(_, updates, load) {
    last read_load returned reading
      and load == reading.load
      and last Pulse.count_updates returned progress
      and updates == progress.updates
      and (progress.trust is :in_doubt(_) or updates > 6)
  }

  // No update or sample is lost.
  claim if succeeds and result is not :interrupted { @is_in_step() }
  claim if succeeds and result is :sampled(_, _) { @watch.is_sampled() }

  (reading, progress) = @count_updates()
  if progress.updates == 0 { return :no_sample }

  match progress.trust {
    :exact | :estimate => @take_sample(reading, progress)

    // These figures don't tell what the machine is doing now, and the next update's will.
    :too_old | :in_doubt(_) => {
      @watch.skip(progress.updates, reading.load)
      @summary.skip(progress.updates)
      :no_sample
    }
  }
}

// A signal may have ended a long pause, as `kill` does after Ctrl-Z, and its updates were missed.
// But if there's been just one, it was about to be sampled, and so is left out.
pub fn Watcher.end_by_signal(edit self) {
  _ = @count_updates()
  unsampled = @pulse.updates - @summary.updates
  if unsampled > 1 { @summary.skip(unsampled) }
}
