// Says what a watch should show, given every sample that it has taken. Only Snapshot is built into
// the program.
import ./breakdown { Breakdown }
import ./average { Figure, Figures, Level, Span, Threads, max_threads, step, stepped }
import ./forecast
import ./ledger { Count }

// The threads that were active at one update, in each service and on the whole machine. After a
// hold-up, the machine's number is an estimate across all the updates from `since` to this one.
// `is_estimate` marks that, and also counts that were read too long after the update.
pub data Snapshot {
  since: Size,
  update: Size,
  counts: List<Count>,
  machine: Threads,
  is_estimate: Bool,
}

pub spec fn last_update(samples: [Snapshot]) -> Int { samples.last()?.update else 0 }

// Whether it has a count for each service, and no more threads in all than Linux allows.
pub spec fn Snapshot.is_possible(self, service_count: Int) -> Bool {
  @counts.size == service_count
    and @counts.sum(count => count.runnable + count.uninterruptible) <= max_threads
}

// The two states that count as load.
pub spec type Kind = runnable | uninterruptible

pub spec fn Snapshot.threads(self, service: Int, kind: Kind) -> Threads {
  count = @counts.get(service) else return 0
  if kind is :runnable { count.runnable } else { count.uninterruptible }
}

// What a service's average should be. It starts at zero, and only the service's own threads add to
// it. A count stands for one update, and the missed ones before that count as idle.
pub spec fn earned(samples: [Snapshot], service: Int, kind: Kind, span: Span) -> Level {
  last = samples.last() else return 0
  earlier = samples[..samples.size - 1]
  missed = last.update - last_update(earlier) - 1
  faded = stepped(earned(earlier, service, kind, span), 0, span, missed)
  step(faded, last.threads(service, kind) * 1_000_000, span)
}

// The same, once any updates after the last sample have been missed too.
pub spec fn earned_by(
  updates: Int,
  samples: [Snapshot],
  service: Int,
  kind: Kind,
  span: Span,
) -> Level {
  stepped(earned(samples, service, kind, span), 0, span, updates - last_update(samples))
}

// What should be left of the load from before watching.
pub spec fn inherited(first_load: Figures, span: Span, updates: Int) -> Level {
  stepped(first_load[Int(span)].units * 10_000, 0, span, updates)
}

// The samples that rest on nothing but the last six updates.
pub spec fn last_30s(samples: [Snapshot]) -> [Snapshot] {
  samples.filter(snapshot => snapshot.since > last_update(samples) - 6)
}

// Whether a figure is the mean of `count` numbers that add up to `total`, to the nearest hundredth.
pub spec fn is_mean(figure: Figure, total: Int, count: Int) -> Bool {
  2 * (figure.units * count - 100 * total).abs() <= count
}

// Whether a column is the plain mean of these samples, with nothing from before watching.
pub spec fn shows_mean(column: Breakdown, samples: [Snapshot]) -> Bool {
  column.unknown == 0
    and is_mean(column.total, samples.sum(snapshot => snapshot.machine), samples.size)
    and every service, share in column.shares {
      is_mean(share.runnable, threads_in(samples, service, :runnable), samples.size)
        and is_mean(
          share.uninterruptible,
          threads_in(samples, service, :uninterruptible),
          samples.size,
        )
    }
}

pub spec fn threads_in(samples: [Snapshot], service: Int, kind: Kind) -> Int {
  samples.sum(snapshot => snapshot.threads(service, kind))
}

// No average gets above the most threads that any sample had.
pub proof fn earns_at_most(
  samples: [Snapshot],
  service: Int,
  kind: Kind,
  span: Span,
  most: Threads,
) {
  require every snapshot in samples { snapshot.threads(service, kind) <= most }

  claim earned(samples, service, kind, span) <= most * 1_000_000

  if samples.size > 0 {
    earns_at_most(samples[..samples.size - 1], service, kind, span, most)
  }
}

pub proof fn fading_adds_up(level: Level, span: Span, first: Size, second: Size) {
  claim stepped(stepped(level, 0, span, first), 0, span, second)
    == stepped(level, 0, span, first + second)

  if second > 0 { fading_adds_up(level, span, first, second - 1) }
}

pub proof fn window_slides(samples: [Snapshot], latest: Snapshot) {
  require latest.update > last_update(samples) and latest.since > latest.update - 6

  claim last_30s(samples + [latest])
    == last_30s(samples).filter(snapshot => latest.update - snapshot.since < 6) + [latest]

  later_window(samples, last_update(samples), latest.update)
}

proof fn later_window(samples: [Snapshot], early: Int, late: Int) {
  require early <= late

  claim samples
      .filter(snapshot => snapshot.since > early - 6)
      .filter(snapshot => late - snapshot.since < 6)
    == samples.filter(snapshot => snapshot.since > late - 6)
}

// Rounding at most doubles a mean, and the exact means add up to no more than `max_threads`.
pub proof fn means_fit_in_a_figure(column: Breakdown, samples: [Snapshot]) {
  require samples.size > 0 and shows_mean(column, samples)
  require every snapshot in samples { snapshot.is_possible(column.shares.size) }

  claim forecast.is_activity(column)

  services = range_list(0, column.shares.size)
  all_threads_fit(samples, column.shares.size)
  prove every service in services {
    column.load_of(service) * samples.size <= 200 * seen(samples, service)
  } by {
    at_most_doubled(
      column.shares[service].runnable,
      threads_in(samples, service, :runnable),
      samples.size,
    )
    at_most_doubled(
      column.shares[service].uninterruptible,
      threads_in(samples, service, :uninterruptible),
      samples.size,
    )
  }

  sum_le(
    services,
    service => column.load_of(service) * samples.size,
    service => 200 * seen(samples, service),
  )
  sum_scaled(
    services,
    samples.size,
    service => column.load_of(service),
    service => column.load_of(service) * samples.size,
  )
  prove services.sum(service => column.load_of(service))
    == column.shares.sum(share => share.runnable.units + share.uninterruptible.units)
}

// A service's threads in both states, added up over the samples.
spec fn seen(samples: [Snapshot], service: Int) -> Int {
  threads_in(samples, service, :runnable) + threads_in(samples, service, :uninterruptible)
}

proof fn at_most_doubled(figure: Figure, total: Int, count: Int) {
  require is_mean(figure, total, count) and total >= 0

  claim figure.units * count <= 200 * total
}

proof fn all_threads_fit(samples: [Snapshot], service_count: Size) {
  require every snapshot in samples { snapshot.is_possible(service_count) }

  claim range_list(0, service_count).sum(service => seen(samples, service))
    <= max_threads * samples.size

  services = range_list(0, service_count)

  sum_by_rows_or_columns(
    services,
    samples,
    (service, snapshot) => snapshot.threads(service, :runnable)
      + snapshot.threads(service, :uninterruptible),
    service => seen(samples, service),
    snapshot => snapshot.counts.sum(count => count.runnable + count.uninterruptible),
  )
}
