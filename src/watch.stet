// All that's known after some time spent watching.
import ./average { Figure, Figures, Level, Span, max_threads, mean_level, rounded, stepped }
import ./breakdown { Breakdown }
import ./census { Updates }
import ./forecast
import ./history {
  Kind, Snapshot, earned, earned_by, inherited, is_mean, last_30s, last_update, shows_mean,
  threads_in,
}
import ./ledger { Account, Count, Ledger }
import ./timing { last_30s_updates }
import ./verdict { Cpus, Verdict, called_for, judge }

// `updates` counts the kernel's updates since watching began, and `missed` those with no sample.
// For proofs, `first_load` is the load at the start, and `samples` is every snapshot since.
pub type Watch {
  ledgers: List<Ledger>,
  last_30s_samples: List<Snapshot> = [],
  pub readonly load: Figures,
  pub readonly updates: Size = 0,
  pub readonly missed: Size = 0,
  pub readonly service_count: ProofOnly<Size>,
  first_load: ProofOnly<Figures>,
  pub readonly samples: ProofOnly<List<Snapshot>> = proof_only([]),
}
  claim @updates >= last_update(@samples) and @missed == @updates - @samples.size
  claim every snapshot in @samples { snapshot.is_possible(@service_count) }
  claim every snapshot in @samples { snapshot.update - 6 < snapshot.since <= snapshot.update }
  claim every snapshot in @samples { 1 <= snapshot.update <= last_update(@samples) }
  claim @last_30s_samples == last_30s(@samples)
  claim @ledgers.size == 3
  claim every at, ledger in @ledgers {
    Int(ledger.span) == at and is_kept(ledger, @service_count, @first_load, @samples, @updates)
  }
  claim every method {
    @service_count == old @service_count and @first_load == old @first_load
  }
  claim every method { (old @samples).is_prefix_of(@samples) }

// Whether a ledger holds just what the samples and the first load have put there.
spec fn is_kept(
  ledger: Ledger,
  service_count: Int,
  first_load: Figures,
  samples: [Snapshot],
  updates: Int,
) -> Bool {
  ledger.unknown == inherited(first_load, ledger.span, updates)
    and ledger.accounts.size == service_count
    and every service, account in ledger.accounts {
      account.runnable == earned_by(updates, samples, service, :runnable, ledger.span)
        and account.uninterruptible
          == earned_by(updates, samples, service, :uninterruptible, ledger.span)
    }
}

// A ledger that's right stays so, if it fades for the updates that are missed.
proof fn fading_keeps(
  ledger: Ledger,
  faded: Ledger,
  service_count: Int,
  first_load: Figures,
  samples: [Snapshot],
  updates: Size,
  missed: Size,
) {
  require updates >= last_update(samples)
    and is_kept(ledger, service_count, first_load, samples, updates)
  require faded.span == ledger.span and faded.accounts.size == service_count
  require faded.unknown == stepped(ledger.unknown, 0, ledger.span, missed)
  require every at, account in ledger.accounts {
    faded.accounts[at].runnable == stepped(account.runnable, 0, ledger.span, missed)
      and faded.accounts[at].uninterruptible
        == stepped(account.uninterruptible, 0, ledger.span, missed)
  }

  claim is_kept(faded, service_count, first_load, samples, updates + missed)

  span = ledger.span
  gap = updates - last_update(samples)
  history.fading_adds_up(first_load[Int(span)].units * 10_000, span, updates, missed)
  prove every at, account in faded.accounts {
    account.runnable == earned_by(updates + missed, samples, at, :runnable, span)
      and account.uninterruptible
        == earned_by(updates + missed, samples, at, :uninterruptible, span)
  } by {
    history.fading_adds_up(earned(samples, at, :runnable, span), span, gap, missed)
    history.fading_adds_up(earned(samples, at, :uninterruptible, span), span, gap, missed)
  }
}

pub fn Watch.new(service_count: Size, load: Figures) -> Watch {
  claim result.service_count == service_count and result.samples.is_empty()
  claim result.first_load == load and result.load == load

  Watch {
    ledgers: Span.all.map(span => Ledger.new(span, service_count, load)),
    load,
    service_count: proof_only(service_count),
    first_load: proof_only(load),
  }
}

// Whether the latest update has a sample, as it must for a report.
pub spec fn Watch.is_sampled(self) -> Bool {
  @samples.last() is some(latest) and latest.update == @updates
}

// Records that the kernel has made some updates, which left `load`. Nobody saw what ran at them, so
// that load ends up in the remainder.
pub fn Watch.skip(edit self, updates: Size, load: Figures) {
  claim @load == load and @updates == old @updates + updates and @samples == old @samples

  // The load from before watching never grows.
  claim every span: Span { @average(span).unknown <= (old self).average(span).unknown }

  spec before = @ledgers
  for at, edit ledger in @ledgers {
    invariant every i in at..3 { @ledgers[i] == before[i] }
    invariant every i in 0..at {
      Int(@ledgers[i].span) == i
        and is_kept(@ledgers[i], @service_count, @first_load, @samples, @updates + updates)
    }

    ledger.fade(updates)
    proof fading_keeps(before[at], ledger, @service_count, @first_load, @samples, @updates, updates)
  }

  @load = load
  @updates += updates
  @missed += updates
}

// Records that the kernel has made some updates, which left `load`, with counts for the last of
// them. `is_estimate` is whether those, or the machine's number of threads, may be wrong for them.
pub fn Watch.record(
  edit self,
  updates: Updates,
  load: Figures,
  counts: [Count],
  is_estimate: Bool = false,
) {
  require counts.sum(count => count.runnable + count.uninterruptible) <= max_threads
  proved require counts.size == @service_count and updates <= last_30s_updates

  claim @load == load and @updates == old @updates + updates
  spec counted = census.threads_counted((old @load)[0], load[0], updates)
  claim @samples
    == old @samples + [
      Snapshot { since: old @updates + 1, update: @updates, counts, machine: counted, is_estimate },
    ]

  // The load from before watching never grows, whatever the kernel or the services do.
  claim every span: Span { @average(span).unknown <= (old self).average(span).unknown }

  update = @updates + updates
  machine = census.threads_counted(@load[0], load[0], updates)
  latest = Snapshot { since: @updates + 1, update, counts, machine, is_estimate }
  spec samples = @samples + [latest]
  spec before = @ledgers
  for at, edit ledger in @ledgers {
    invariant every i in 0..at {
      Int(@ledgers[i].span) == i
        and is_kept(@ledgers[i], @service_count, @first_load, samples, update)
    }

    ledger.fade(updates - 1)
    proof fading_keeps(
      before[at],
      ledger,
      @service_count,
      @first_load,
      @samples,
      @updates,
      updates - 1,
    )
    ledger.update(counts)
    prove samples[..samples.size - 1] == @samples
    prove every service, account in ledger.accounts {
      account.runnable == earned(samples, service, :runnable, ledger.span)
    }

    prove every service, account in ledger.accounts {
      account.uninterruptible == earned(samples, service, :uninterruptible, ledger.span)
    }
  }

  proof history.window_slides(@samples, latest)
  @last_30s_samples.retain(snapshot => update - snapshot.since < last_30s_updates)
  @last_30s_samples.push(latest)
  @samples = proof_only(samples)

  @load = load
  @updates = update
  @missed += updates - 1
}

pub fn Watch.average(self, span: Span) -> Breakdown {
  claim result.total == @load[Int(span)]
  claim result.unknown == rounded(inherited(@first_load, span, @updates))
  claim result.shares.size == @service_count
  claim every service, share in result.shares {
    share.runnable == rounded(earned_by(@updates, @samples, service, :runnable, span))
      and share.uninterruptible
        == rounded(earned_by(@updates, @samples, service, :uninterruptible, span))
  }

  ledger = @ledgers[Int(span)]
  Breakdown.new(ledger.accounts, ledger.unknown, @load[Int(span)])
}

fn mean(snapshots: [Snapshot], threads: fn(Snapshot) -> Int) -> Level {
  claim is_mean(rounded(result), snapshots.sum(threads), snapshots.size)

  mean_level(snapshots.sum(threads), snapshots.size)
}

// The plain mean of some samples, in which nothing from earlier lingers.
fn activity(snapshots: [Snapshot]) -> Breakdown {
  require not snapshots.is_empty()
  proved require every snapshot in snapshots { snapshot.counts.size == snapshots[0].counts.size }

  claim result.shares.size == snapshots[0].counts.size and shows_mean(result, snapshots)

  accounts = List.filled_by(snapshots[0].counts.size, at => Account {
    runnable: mean(snapshots, snapshot => snapshot.counts[at].runnable),
    uninterruptible: mean(snapshots, snapshot => snapshot.counts[at].uninterruptible),
  })

  // These are the sums that `shows_mean` asks about.
  prove every at in 0..accounts.size {
    threads_in(snapshots, at, :runnable) == snapshots.sum(snapshot => snapshot.counts[at].runnable)
      and threads_in(snapshots, at, :uninterruptible)
        == snapshots.sum(snapshot => snapshot.counts[at].uninterruptible)
  }

  Breakdown.new(accounts, 0, rounded(mean(snapshots, snapshot => snapshot.machine)))
}

pub fn Watch.latest(self) -> read Snapshot {
  proved require @is_sampled()

  claim @samples.last() == result
  claim result.update == @updates and result.counts.size == @service_count

  @last_30s_samples[@last_30s_samples.size - 1]
}

pub fn Watch.now(self) -> Breakdown {
  proved require @is_sampled()

  claim result.shares.size == @service_count and result.unknown == 0
  claim @samples.last() is some(latest)
    and result.total.units == latest.machine * 100
    and every service, share in result.shares {
      share.runnable.units == latest.counts[service].runnable * 100
        and share.uninterruptible.units == latest.counts[service].uninterruptible * 100
    }

  activity(@last_30s_samples.last_items(1))
}

pub fn Watch.last_30s(self) -> Breakdown {
  proved require @is_sampled()

  claim result.shares.size == @service_count and shows_mean(result, last_30s(@samples))
  claim forecast.is_activity(result)

  column = activity(@last_30s_samples)
  proof history.means_fit_in_a_figure(column, @last_30s_samples)
  column
}

// Whether the threads in "last 30s" rest on any estimate.
pub fn Watch.has_estimate(self) -> Bool {
  claim result == last_30s(@samples).any(snapshot => snapshot.is_estimate)

  @last_30s_samples.any(snapshot => snapshot.is_estimate)
}

pub fn Watch.memory(self, span: Span) -> Figure {
  proved require @is_sampled()

  claim result.units == max(@load[Int(span)].units - forecast.heads_for(@last_30s(), none), 0)

  forecast.memory(@load[Int(span)], @last_30s())
}

pub fn Watch.verdict(self, cpus: Cpus) -> Verdict {
  proved require @is_sampled()

  spec has_estimate = last_30s(@samples).any(snapshot => snapshot.is_estimate)
  claim result == called_for(@last_30s(), has_estimate, @load[0], cpus)

  judge(@last_30s(), @has_estimate(), @average(:one_minute).total, cpus)
}

spec fn Watch.saw_at_most(self, service: Int, kind: Kind, most: Int) -> Bool {
  every snapshot in @samples { snapshot.threads(service, kind) <= most }
}

// However high the machine's load was or is, no average shows a service with more threads than it
// was seen to have. So one that was never seen busy stays at zero.
pub proof fn blames_only_what_was_seen(watch: Watch, span: Span, service: Size, most: Count) {
  require service < watch.service_count
  require watch.saw_at_most(service, :runnable, most.runnable)
  require watch.saw_at_most(service, :uninterruptible, most.uninterruptible)

  spec share = watch.average(span).shares[service]
  claim share.runnable.units <= most.runnable * 100
  claim share.uninterruptible.units <= most.uninterruptible * 100

  history.earns_at_most(watch.samples, service, :runnable, span, most.runnable)
  history.earns_at_most(watch.samples, service, :uninterruptible, span, most.uninterruptible)
}
