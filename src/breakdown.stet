// Splits a displayed figure into parts that add up to it.
import ./average { Figure, Level, Load, rounded }
import ./ledger { Account }

pub data Share { runnable: Figure, uninterruptible: Figure }

// One column of a report, with a share for each service. Each part is rounded by itself, and the
// remainder takes up the difference, so no service's figure is adjusted to make the sum come out.
pub type Breakdown {
  pub readonly shares: List<Share>,
  pub readonly unknown: Figure,
  pub readonly remainder: Load,
  pub readonly total: Figure,
}
  claim @shares.sum(share => share.runnable.units + share.uninterruptible.units)
      + @unknown.units
      + @remainder.units
    == @total.units

pub fn Breakdown.new(accounts: [Account], unknown: Level, total: Figure) -> Breakdown {
  claim result.total == total and result.unknown == rounded(unknown)
  claim result.shares.size == accounts.size
  claim every at, account in accounts {
    result.shares[at].runnable == rounded(account.runnable)
      and result.shares[at].uninterruptible == rounded(account.uninterruptible)
  }

  shares = accounts.map(account => Share {
    runnable: rounded(account.runnable),
    uninterruptible: rounded(account.uninterruptible),
  })

  explained = shares.sum(share => share.runnable.units + share.uninterruptible.units)
  remainder = Load.units(total.units - explained - rounded(unknown).units)
  Breakdown { shares, unknown: rounded(unknown), remainder, total }
}

// A service's two figures together, in hundredths.
pub spec fn Breakdown.load_of(self, service: Int) -> Int {
  share = @shares.get(service) else return 0
  share.runnable.units + share.uninterruptible.units
}
