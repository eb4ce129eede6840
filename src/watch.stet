// All that's known after some time spent watching.
import ./average { Figures, Span }
import ./breakdown { Breakdown }
import ./census { Updates }
import ./ledger { Count, Ledger }

// `updates` counts the kernel's updates since watching began, and `missed` those with no sample.
pub type Watch {
  ledgers: List<Ledger>,
  pub readonly load: Figures,
  pub readonly updates: Size = 0,
  pub readonly missed: Size = 0,
}

pub fn Watch.new(service_count: Size, load: Figures) -> Watch {
  Watch { ledgers: Span.all.map(span => Ledger.new(span, service_count, load)), load }
}

// Records that the kernel has made some updates, which left `load`. The counts only stand for the
// last of them. Nobody saw what ran at the others, so that load ends up in the remainder.
pub fn Watch.record(edit self, updates: Updates, load: Figures, counts: [Count]) {
  unseen = List.filled(counts.size, Count {})
  for edit ledger in @ledgers {
    for _ in 1..updates { ledger.update(unseen) }
    ledger.update(counts)
  }

  @load = load
  @updates += updates
  @missed += updates - 1
}

pub fn Watch.average(self, span: Span) -> Breakdown {
  claim result.total == @load[Int(span)]

  ledger = @ledgers[Int(span)]
  Breakdown.new(ledger.accounts, ledger.unknown, @load[Int(span)])
}
