// Chooses which services a report shows, and adds up the rest.
import ./average { Load }
import ./breakdown { Breakdown }

pub type Top = Int where it >= 1

// The positions of the services that have rows of their own, in the order of those rows, and of
// the services that don't.
pub type Selection { pub readonly shown: List<Size>, hidden: List<Size> }

// The hidden services' shares of one column, added together.
pub data Others { runnable: Load, uninterruptible: Load }

pub fn Selection.everything(service_count: Size) -> Selection {
  Selection { shown: List.filled_by(service_count, at => at), hidden: [] }
}

// The sort is stable, so a tie goes to the service that was named first.
pub fn Selection.busiest(column: Breakdown, top: Top) -> Selection {
  var shown: List<Size> = List.filled_by(column.shares.size, at => at)
  shown.sort_by_int(at => -(column.shares[at].runnable + column.shares[at].uninterruptible).units)
  hidden = shown.split_off(min(top, shown.size))
  Selection { shown, hidden }
}

// This adds up figures that are already rounded, so hiding a service never moves the remainder.
pub fn Selection.others(self, column: Breakdown) -> Others {
  Others {
    runnable: Load.units(@hidden.sum(at => column.shares[at].runnable.units)),
    uninterruptible: Load.units(@hidden.sum(at => column.shares[at].uninterruptible.units)),
  }
}

// Whether the column needs `others` in order to add up.
pub fn Selection.hides_load(self, column: Breakdown) -> Bool {
  @others(column) != Others { runnable: 0, uninterruptible: 0 }
}
