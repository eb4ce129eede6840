// Works out when the kernel updates its averages, so that ours can move at the same moments. If
// they were out of step, a load of 40 could leave a remainder of 3 that meant nothing.
import ./average { Figures }
import ./timing { last_30s_updates, update_period }

// The kernel adds one tick to its period, and a tick is 10 ms at most.
const longest_period = update_period + 10ms

// Readings that are any further apart can have two updates between them. That's a hold-up.
const longest_gap = update_period

// After this many doubtful changes in a row, the next is estimated. Otherwise a program that's held
// up at every update might never report.
const most_waits = 2

// How long to wait for a late update before deciding that it left the figures as they were.
const patience = 500ms

// The figures, as they were at some time between `began` and `ended`. On an overloaded machine
// those can be far apart.
pub data Reading { load: Figures, began: MonotonicTime, ended: MonotonicTime }

// How many more updates are certain to have happened. After a hold-up the count can be one short,
// and catch up later. `is_in_doubt` marks both, since those updates don't match the change in the
// figures, and would give a wrong number of threads for the machine. It also marks a reading that
// took so long that its figures may be out of date, and a hold-up during which steady figures began
// to change. `is_estimate` marks updates whose number of threads may be wrong even without that.
pub data Progress { updates: Size, is_in_doubt: Bool, is_estimate: Bool = false }

// The last update that was counted happened no later than `updated_by`. Every reading since
// `steady_since` has shown `load`, and the latest began at `read_at`. `is_steady` is whether that
// update left the figures as they were, or there's been none. Only the clock has then timed it.
// `waits` counts the doubtful changes of up to 30 seconds since the last update that was trusted.
pub type Pulse {
  load: Figures,
  updated_by: MonotonicTime,
  steady_since: MonotonicTime,
  read_at: MonotonicTime,
  is_steady: Bool = true,
  waits: Size = 0,
}

pub fn Pulse.new(first: Reading) -> Pulse {
  claim result.load == first.load and result.updated_by == first.ended
  claim result.steady_since == first.ended and result.read_at == first.began

  Pulse {
    load: first.load,
    updated_by: first.ended,
    steady_since: first.ended,
    read_at: first.began,
  }
}

// What the program can't see. The kernel makes its update number n at `start + n * period`, in
// microseconds. The last reading showed the first `shown` of them, of which `counted` were counted,
// and the next one shows the first `made`.
spec data Truth { start: Int, period: Int, counted: Int, shown: Int, made: Int }

spec fn Truth.is_made_by(self, update: Int, time: MonotonicTime) -> Bool {
  @start + update * @period <= (time - MonotonicTime.distant_past()).micros()
}

// Whether a kernel with a steady period, of up to 5.01 seconds, could have given this reading.
spec fn Truth.explains(self, pulse: Pulse, reading: Reading) -> Bool {
  0 < @period <= 5_010_000
    and @counted <= @shown <= @made
    and @is_made_by(@counted, pulse.updated_by)
    and @is_made_by(@made, reading.ended)
    and not @is_made_by(@made + 1, reading.began)
    and (@made > @shown or reading.load == pulse.load)
}

// A change in the figures shows an update. Those on a steady machine, or while this program wasn't
// running, only show by the clock.
pub fn Pulse.count_updates(edit self, reading: Reading) -> Progress {
  claim @load == reading.load and @read_at == reading.began
  claim @steady_since == if reading.load == old @load { old @steady_since } else { reading.ended }
  claim reading.load == old @load or result.updates >= 1

  // It never gets ahead of the kernel, however slow or late the reading is.
  claim every truth: Truth {
    if truth.explains(old self, reading) {
      truth.counted + result.updates <= truth.made
        and truth.is_made_by(truth.counted + result.updates, @updated_by)
    }
  }

  // Unchanged figures are only trusted if the kernel's latest update really left them as they were.
  claim every truth: Truth {
    if truth.explains(old self, reading) and reading.load == old @load and not result.is_in_doubt {
      not truth.is_made_by(truth.made, @steady_since)
    }
  }

  // A count that's neither in doubt nor an estimate is of one update, and the kernel made no other
  // since the last reading. So the two figures are those that `census.recovers_the_count` needs.
  claim every truth: Truth {
    if truth.explains(old self, reading)
        and truth.period >= 5_000_000
        and not truth.is_made_by(truth.shown + 1, old @read_at)
        and not result.is_in_doubt
        and not result.is_estimate {
      result.updates <= 1 and truth.made <= truth.shown + 1
    }
  }

  elapsed = reading.began - @updated_by
  is_changed = reading.load != @load
  is_held_up = reading.ended - @read_at > longest_gap
  is_seen_at_once = reading.ended - @read_at <= patience
  updates = if is_changed {
    max(elapsed / longest_period, 1)
  } else {
    max((elapsed - patience) / longest_period, 0)
  }

  // `updated_by` is a little late, so an update that's nearly due may have been made already.
  most_updates = (reading.ended + patience - @updated_by) / longest_period
  may_be_short = is_changed and (most_updates > updates or (is_held_up and @is_steady))
  can_estimate = most_updates <= last_30s_updates

  // A count that was left short stays so, until it catches up or a change is seen at once.
  may_still_be_short = @waits > 0 and not @is_steady and is_changed and not is_seen_at_once
  is_estimate = is_held_up or updates > 1 or may_be_short or may_still_be_short

  is_in_doubt = if is_changed {
    may_be_short and not (can_estimate and @waits >= most_waits)
  } else {
    reading.began - @steady_since < longest_period or reading.ended - reading.began > longest_period
  }

  // A change between two close readings shows just when the kernel updates.
  @updated_by = if is_changed and is_seen_at_once {
    reading.ended
  } else {
    min(@updated_by + longest_period * updates, reading.ended)
  }

  if is_changed { @steady_since = reading.ended }
  if updates > 0 {
    @is_steady = not is_changed
    if not is_in_doubt { @waits = 0 } else if is_changed and can_estimate { @waits += 1 }
  }

  @load = reading.load
  @read_at = reading.began
  Progress { updates, is_in_doubt, is_estimate }
}
