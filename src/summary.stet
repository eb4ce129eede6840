// Adds up a whole watch as it goes, in memory that doesn't grow with its length.
import ./average { mean_level, rounded }
import ./breakdown { Breakdown }
import ./ledger { Account }
import ./sampler { Sample }
import ./verdict { Cpus, Verdict }
import ./watch { Watch }

// One service's threads, added up over the samples, and whether it ever had a process of its own.
pub data Total { runnable: Size = 0, uninterruptible: Size = 0, was_present: Bool = false }

// The "1 min" column at one sample.
pub data Peak { time: Text, column: Breakdown }

// Samples of successive updates that had the same verdict. The first was taken at `from`, and the
// last is of the update `until`.
pub data Spell { samples: Size = 0, from: Text = "", until: Size = 0 }

// The samples that had one verdict.
pub data Tally { samples: Size = 0, latest: Spell = Spell {}, longest: Spell = Spell {} }

fn Tally.add(edit self, update: Size, time: Str) {
  @samples += 1
  if @latest.samples == 0 or @latest.until != update - 1 { @latest = Spell { from: time } }
  @latest.samples += 1
  @latest.until = update
  if @latest.samples > @longest.samples { @longest = @latest }
}

// `totals` has an item for each service, and `tallies` for each Verdict. `estimated` and
// `incomplete` count the samples with an estimate, and with a process that couldn't be read.
pub type Summary {
  pub readonly cpus: Cpus,
  pub readonly totals: List<Total>,
  pub readonly tallies: List<Tally>,
  pub readonly peak: Peak? = none,
  pub readonly updates: Size = 0,
  pub readonly missed: Size = 0,
  pub readonly estimated: Size = 0,
  pub readonly incomplete: Size = 0,
  samples: Size = 0,
  machine_total: Size = 0,
}

pub fn Summary.new(service_count: Size, cpus: Cpus) -> Summary {
  Summary {
    cpus,
    totals: List.filled(service_count, Total {}),
    tallies: List.filled(Verdict.all.size, Tally {}),
  }
}

// Records that the kernel has made some updates that have no sample.
pub fn Summary.skip(edit self, updates: Size) {
  @updates += updates
  @missed += updates
}

// Records the sample that the watch has just been given, which a report would give this time.
pub fn Summary.record(edit self, watch: Watch, sample: Sample, time: Str) {
  proved require watch.is_sampled() and watch.updates > @updates

  latest = watch.latest()
  for at, edit total in @totals {
    total.runnable += latest.counts[at].runnable
    total.uninterruptible += latest.counts[at].uninterruptible
    if sample.presence[at] is :present { total.was_present = true }
  }

  column = watch.average(:one_minute)
  if @peak.map(peak => column.total > peak.column.total) else true { @peak = Peak { time, column } }

  @tallies[Int(watch.verdict(@cpus))].add(watch.updates, time)
  if latest.is_estimate { @estimated += 1 }
  if sample.unreadable > 0 { @incomplete += 1 }
  @machine_total += latest.machine
  @samples += 1
  @missed += watch.updates - @updates - 1
  @updates = watch.updates
}

// The plain mean of all the samples.
pub fn Summary.mean(self) -> Breakdown {
  proved require @peak is not none

  accounts = @totals.map(total => Account {
    runnable: mean_level(total.runnable, @samples),
    uninterruptible: mean_level(total.uninterruptible, @samples),
  })

  Breakdown.new(accounts, 0, rounded(mean_level(@machine_total, @samples)))
}
