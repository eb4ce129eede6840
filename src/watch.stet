// All that's known after some time spent watching.
import ./average { Figure, Figures, Level, Span, Threads, one_thread, rounded }
import ./breakdown { Breakdown }
import ./census { Updates }
import ./forecast
import ./ledger { Account, Count, Ledger }

// "Lately" is this many updates, or 30 seconds. A single sample of a busy server is too erratic to
// say where its load is heading.
pub const recent_updates = 6

// The threads that were active at one update, in each service and on the whole machine.
type Snapshot { update: Size, counts: List<Count>, machine: Threads }

// `updates` counts the kernel's updates since watching began, and `missed` those with no sample.
pub type Watch {
  ledgers: List<Ledger>,
  recent: List<Snapshot> = [],
  pub readonly load: Figures,
  pub readonly updates: Size = 0,
  pub readonly missed: Size = 0,
}

pub fn Watch.new(service_count: Size, load: Figures) -> Watch {
  Watch { ledgers: Span.all.map(span => Ledger.new(span, service_count, load)), load }
}

// Records that the kernel has made some updates, which left `load`. The counts only stand for the
// last of them. Nobody saw what ran at the others, so that load ends up in the remainder.
pub fn Watch.record(edit self, updates: Updates, load: Figures, counts: [Count]) {
  unseen = List.filled(counts.size, Count {})
  for edit ledger in @ledgers {
    for _ in 1..updates { ledger.update(unseen) }
    ledger.update(counts)
  }

  machine = census.threads_counted(@load[0], load[0], updates)
  update = @updates + updates
  @recent.retain(snapshot => update - snapshot.update < recent_updates)
  @recent.push(Snapshot { update, counts, machine })

  @load = load
  @updates = update
  @missed += updates - 1
}

pub fn Watch.average(self, span: Span) -> Breakdown {
  claim result.total == @load[Int(span)]

  ledger = @ledgers[Int(span)]
  Breakdown.new(ledger.accounts, ledger.unknown, @load[Int(span)])
}

fn mean(snapshots: [Snapshot], threads: fn(Snapshot) -> Int) -> Level {
  snapshots.sum(threads) * one_thread / snapshots.size
}

// The plain mean of some samples, in which nothing from earlier lingers.
fn activity(snapshots: [Snapshot]) -> Breakdown {
  require not snapshots.is_empty()

  accounts = List.filled_by(snapshots[0].counts.size, at => Account {
    runnable: mean(snapshots, snapshot => snapshot.counts[at].runnable),
    uninterruptible: mean(snapshots, snapshot => snapshot.counts[at].uninterruptible),
  })

  Breakdown.new(accounts, 0, rounded(mean(snapshots, snapshot => snapshot.machine)))
}

// These three need an update to have been recorded.
pub fn Watch.now(self) -> Breakdown { activity(@recent.last_items(1)) }
pub fn Watch.lately(self) -> Breakdown { activity(@recent) }
pub fn Watch.memory(self, span: Span) -> Figure { forecast.memory(@load[Int(span)], @lately()) }
