// Says what a watch should show, given every sample that it has taken. Only Snapshot is built into
// the program.
import ./average { Figures, Level, Span, Threads, step, stepped }
import ./ledger { Count }

// The threads that were active at one update, in each service and on the whole machine.
pub data Snapshot { update: Size, counts: List<Count>, machine: Threads }

pub spec fn last_update(samples: [Snapshot]) -> Int { samples.last()?.update else 0 }

// The two states that count as load.
pub spec type Kind = runnable | uninterruptible

pub spec fn Snapshot.threads(self, service: Int, kind: Kind) -> Threads {
  count = @counts.get(service) else return 0
  if kind is :runnable { count.runnable } else { count.uninterruptible }
}

// What a service's average should be. It starts at zero, and only the service's own threads add to
// it. A count stands for one update, and the missed ones before that count as idle.
pub spec fn earned(samples: [Snapshot], service: Int, kind: Kind, span: Span) -> Level {
  last = samples.last() else return 0
  earlier = samples[..samples.size - 1]
  missed = last.update - last_update(earlier) - 1
  faded = stepped(earned(earlier, service, kind, span), 0, span, missed)
  step(faded, last.threads(service, kind) * 1_000_000, span)
}

// What should be left of the load from before watching.
pub spec fn inherited(first_load: Figures, span: Span, updates: Int) -> Level {
  stepped(first_load[Int(span)].units * 10_000, 0, span, updates)
}

// No average gets above the most threads that any sample had.
pub proof fn earns_at_most(
  samples: [Snapshot],
  service: Int,
  kind: Kind,
  span: Span,
  most: Threads,
) {
  require every snapshot in samples { snapshot.threads(service, kind) <= most }

  claim earned(samples, service, kind, span) <= most * 1_000_000

  if samples.size > 0 {
    earns_at_most(samples[..samples.size - 1], service, kind, span, most)
  }
}

pub proof fn fading_adds_up(level: Level, span: Span, first: Size, second: Size) {
  claim stepped(stepped(level, 0, span, first), 0, span, second)
    == stepped(level, 0, span, first + second)

  if second > 0 { fading_adds_up(level, span, first, second - 1) }
}
