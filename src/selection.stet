// Chooses which services a report shows, and adds up the rest.
import ./average { Load }
import ./breakdown { Breakdown }

pub type Top = Int where it >= 1

// The positions of the services that have rows of their own, in the order of those rows, and of
// the services that don't.
pub type Selection { pub readonly shown: List<Size>, hidden: List<Size> }
  // No service is lost, or counted twice.
  claim is_permutation(@shown + @hidden, range_list(0, @shown.size + @hidden.size))

// The hidden services' shares of one column, added together.
pub data Others { runnable: Load, uninterruptible: Load }

pub spec fn Selection.is_of(self, service_count: Int) -> Bool {
  @shown.size + @hidden.size == service_count
    and every at in @shown + @hidden { at < service_count }
}

spec fn is_ahead(column: Breakdown, a: Int, b: Int) -> Bool {
  column.load_of(a) > column.load_of(b) or (column.load_of(a) == column.load_of(b) and a < b)
}

pub fn Selection.everything(service_count: Size) -> Selection {
  claim result.is_of(service_count) and result.shown == range_list(0, service_count)

  Selection { shown: List.filled_by(service_count, at => at), hidden: [] }
}

// The sort is stable, so a tie goes to the service that was named first.
pub fn Selection.busiest(column: Breakdown, top: Top) -> Selection {
  claim result.is_of(column.shares.size) and result.shown.size == min(top, column.shares.size)

  spec order = result.shown + result.hidden
  claim every j in 0..order.size {
    every i in 0..j { is_ahead(column, order[i], order[j]) }
  }

  // A service is never out of sight while a quieter one is in view.
  claim every service in 0..column.shares.size {
    result.shown.has(service)
      or every at in result.shown { column.load_of(at) >= column.load_of(service) }
  }

  var shown: List<Size> = List.filled_by(column.shares.size, at => at)
  shown.sort_by_int(at => -(column.shares[at].runnable + column.shares[at].uninterruptible).units)
  hidden = shown.split_off(min(top, shown.size))
  Selection { shown, hidden }
}

// This adds up figures that are already rounded, so hiding a service never moves the remainder.
pub fn Selection.others(self, column: Breakdown) -> Others {
  proved require @is_of(column.shares.size)

  // Whatever is hidden, the column still adds up to the machine's load.
  claim @shown.sum(at => column.load_of(at))
      + result.runnable.units
      + result.uninterruptible.units
      + column.unknown.units
      + column.remainder.units
    == column.total.units

  Others {
    runnable: Load.units(@hidden.sum(at => column.shares[at].runnable.units)),
    uninterruptible: Load.units(@hidden.sum(at => column.shares[at].uninterruptible.units)),
  }
}

// Whether the column needs `others` in order to add up.
pub fn Selection.hides_load(self, column: Breakdown) -> Bool {
  proved require @is_of(column.shares.size)

  claim result
    == (@shown.sum(at => column.load_of(at)) + column.unknown.units + column.remainder.units
      != column.total.units)

  @others(column) != Others { runnable: 0, uninterruptible: 0 }
}
