// Adds up a whole watch as it goes, in memory that doesn't grow with its length.
import ./average { mean_level, rounded }
import ./breakdown { Breakdown }
import ./found { Found }
import ./history { Snapshot, shows_mean, threads_in }
import ./ledger { Account }
import ./sampler { Sample }
import ./verdict { Cpus, Verdict }
import ./watch { Watch }

// One service's threads, added up over the samples.
pub data Total { runnable: Size = 0, uninterruptible: Size = 0 }

// The "1 min" column at one sample.
pub data Peak { time: Text, column: Breakdown }

// Samples of successive updates that had the same verdict. The first was taken at `from`, and the
// last is of the update `until`.
pub data Spell { samples: Size = 0, from: Text = "", until: Size = 0 }

// The samples that had one verdict.
pub data Tally { samples: Size = 0, latest: Spell = Spell {}, longest: Spell = Spell {} }

fn Tally.add(edit self, update: Size, time: Str) {
  @samples += 1
  if @latest.samples == 0 or @latest.until != update - 1 { @latest = Spell { from: time } }
  @latest.samples += 1
  @latest.until = update
  if @latest.samples > @longest.samples { @longest = @latest }
}

// What the report of one sample would have said.
pub data Entry { time: Text, column: Breakdown, verdict: Verdict }

// `totals` has an item for each service, and `tallies` for each Verdict. `estimated` and
// `incomplete` count the samples with an estimate, and with a process that couldn't be read.
// `found` has whatever any sample found.
// For proofs, `snapshots` and `entries` have an item for every sample.
pub type Summary {
  pub readonly cpus: Cpus,
  pub readonly totals: List<Total>,
  pub readonly tallies: List<Tally>,
  pub readonly found: Found,
  pub readonly peak: Peak? = none,
  pub readonly updates: Size = 0,
  pub readonly missed: Size = 0,
  pub readonly estimated: Size = 0,
  pub readonly incomplete: Size = 0,
  samples: Size = 0,
  machine_total: Size = 0,
  pub readonly snapshots: ProofOnly<List<Snapshot>> = proof_only([]),
  entries: ProofOnly<List<Entry>> = proof_only([]),
}
  claim @snapshots.size == @samples and @entries.size == @samples and @tallies.size == 5
  // The six times add up to the length, and each sample is under its own verdict.
  claim @tallies.sum(tally => tally.samples) + @missed == @updates
  claim @missed == @updates - @samples
  claim every at, tally in @tallies {
    tally.samples == @entries.count(entry => Int(entry.verdict) == at)
  }
  claim @machine_total == @snapshots.sum(snapshot => snapshot.machine)
  claim every service, total in @totals {
    total.runnable == threads_in(@snapshots, service, :runnable)
      and total.uninterruptible == threads_in(@snapshots, service, :uninterruptible)
  }
  claim if @peak is some(peak) { is_peak(peak, @entries) } else { @samples == 0 }
  claim if @peak is some(peak) { peak.column.shares.size == @totals.size }
  claim every method { @cpus == old @cpus and @totals.size == (old @totals).size }

// Whether it's the first entry with the highest figure.
spec fn is_peak(peak: Peak, entries: [Entry]) -> Bool {
  entries.first_where(entry => entry.column.total >= peak.column.total) is some(first)
    and first.time == peak.time
    and first.column == peak.column
    and every entry in entries { entry.column.total <= peak.column.total }
}

pub fn Summary.new(service_count: Size, cpus: Cpus) -> Summary {
  claim result.cpus == cpus and result.totals.size == service_count
  claim result.updates == 0 and result.snapshots.is_empty()

  Summary {
    cpus,
    totals: List.filled(service_count, Total {}),
    tallies: List.filled(Verdict.all.size, Tally {}),
    found: Found.nothing(service_count),
  }
}

// Records that the kernel has made some updates that have no sample.
pub fn Summary.skip(edit self, updates: Size) {
  claim @updates == old @updates + updates and @snapshots == old @snapshots

  @updates += updates
  @missed += updates
}

// Records the sample that the watch has just been given, which a report would give this time.
pub fn Summary.record(edit self, watch: Watch, sample: Sample, time: Str) {
  proved require watch.is_sampled() and watch.updates > @updates
  proved require watch.service_count == @totals.size

  spec entry = Entry { time, column: watch.average(:one_minute), verdict: watch.verdict(old @cpus) }
  claim @entries == old @entries + [entry]
  claim @snapshots == old @snapshots + [watch.latest()] and @updates == watch.updates
  claim every typed: Text {
    @found.matched.has(typed)
      == ((old @found).matched.has(typed) or sample.found.matched.has(typed))
  }

  latest = watch.latest()
  for at, edit total in @totals {
    total.runnable += latest.counts[at].runnable
    total.uninterruptible += latest.counts[at].uninterruptible
  }

  column = watch.average(:one_minute)
  if @peak.map(peak => column.total > peak.column.total) else true { @peak = Peak { time, column } }

  @tallies[Int(watch.verdict(@cpus))].add(watch.updates, time)
  @found.add_all(sample.found)
  if latest.is_estimate { @estimated += 1 }
  if sample.unreadable > 0 { @incomplete += 1 }
  @machine_total += latest.machine
  @samples += 1
  @missed += watch.updates - @updates - 1
  @updates = watch.updates
  @snapshots = proof_only(@snapshots + [latest])
  @entries = proof_only(@entries + [entry])
}

// The plain mean of all the samples.
pub fn Summary.mean(self) -> Breakdown {
  proved require @peak is not none

  claim result.shares.size == @totals.size and shows_mean(result, @snapshots)

  accounts = @totals.map(total => Account {
    runnable: mean_level(total.runnable, @samples),
    uninterruptible: mean_level(total.uninterruptible, @samples),
  })

  Breakdown.new(accounts, 0, rounded(mean_level(@machine_total, @samples)))
}
