// Keeps a fading average for each service and state, and one for the load that was there before
// watching began.
import ./average { Figures, Level, Span, Threads, after, one_thread, step, stepped }

// How many of one service's threads were in each of the two states that count as load.
pub data Count { runnable: Threads = 0, uninterruptible: Threads = 0 }

// One service's averages.
pub data Account { runnable: Level = 0, uninterruptible: Level = 0 }

// The parts of one of the three load averages. The machine's load is only given to `new`, which
// puts it in `unknown`, so it has no way into an account.
pub type Ledger {
  pub readonly span: Span,
  pub readonly accounts: List<Account>,
  pub readonly unknown: Level,
}

pub fn Ledger.new(span: Span, service_count: Size, load: Figures) -> Ledger {
  claim result.span == span and result.accounts.size == service_count
  claim result.unknown == load[Int(span)].units * 10_000
  claim every account in result.accounts { account.runnable == 0 and account.uninterruptible == 0 }

  Ledger {
    span,
    accounts: List.filled(service_count, Account {}),
    unknown: average.level_of(load[Int(span)]),
  }
}

// Applies one of the kernel's updates, given a count for each service.
pub fn Ledger.update(edit self, counts: [Count]) {
  require counts.size == @accounts.size

  claim @span == old @span and @accounts.size == counts.size
  claim @unknown == step(old @unknown, 0, @span)
  claim every at, count in counts {
    @accounts[at].runnable == step((old @accounts)[at].runnable, count.runnable * one_thread, @span)
      and @accounts[at].uninterruptible
        == step((old @accounts)[at].uninterruptible, count.uninterruptible * one_thread, @span)
  }

  // The unknown load always shrinks, and no service is blamed for more threads than it had.
  claim @unknown == 0 or @unknown < old @unknown
  claim every at, count in counts {
    @accounts[at].runnable <= max((old @accounts)[at].runnable, count.runnable * 1_000_000)
      and @accounts[at].uninterruptible
        <= max((old @accounts)[at].uninterruptible, count.uninterruptible * 1_000_000)
  }

  @unknown = step(@unknown, 0, @span)
  for at, count in counts {
    account = @accounts[at]
    @accounts[at] = Account {
      runnable: step(account.runnable, count.runnable * one_thread, @span),
      uninterruptible: step(account.uninterruptible, count.uninterruptible * one_thread, @span),
    }
  }
}

// Applies updates at which nobody looked, and so gives no service anything for them.
pub fn Ledger.fade(edit self, updates: Size) {
  claim @span == old @span and @accounts.size == (old @accounts).size
  claim @unknown == stepped(old @unknown, 0, @span, updates)
  claim every at, account in old @accounts {
    @accounts[at].runnable == stepped(account.runnable, 0, @span, updates)
      and @accounts[at].uninterruptible == stepped(account.uninterruptible, 0, @span, updates)
  }

  @unknown = after(@unknown, 0, @span, updates)
  for edit account in @accounts {
    account.runnable = after(account.runnable, 0, @span, updates)
    account.uninterruptible = after(account.uninterruptible, 0, @span, updates)
  }
}
