// Works out when the kernel updates its averages, so that ours can move at the same moments. If
// they were out of step, a load of 40 could leave a remainder of 3 that meant nothing.
import ./average { Figures }

// The kernel's period is five seconds and one tick, and a tick is 10 ms at most.
const longest_period = 5010ms

// How long to wait for a late update before deciding that it left the figures as they were.
const patience = 500ms

// The figures, as they were at some time between `began` and `ended`. On an overloaded machine
// those can be far apart.
pub data Reading { load: Figures, began: MonotonicTime, ended: MonotonicTime }

// The last update that was counted happened no later than `updated_by`.
pub type Pulse { load: Figures, updated_by: MonotonicTime }

pub fn Pulse.new(first: Reading) -> Pulse {
  claim result.load == first.load and result.updated_by == first.ended

  Pulse { load: first.load, updated_by: first.ended }
}

// What the program can't see. The kernel makes its update number n at `start + n * period`, in
// microseconds. The last reading showed the first `shown` of them, of which `counted` were counted,
// and the next one shows the first `made`.
spec data Truth { start: Int, period: Int, counted: Int, shown: Int, made: Int }

spec fn Truth.is_made_by(self, update: Int, time: MonotonicTime) -> Bool {
  @start + update * @period <= (time - MonotonicTime.distant_past()).micros()
}

// Whether a kernel with a steady period, of up to 5.01 seconds, could have given this reading.
spec fn Truth.explains(self, pulse: Pulse, reading: Reading) -> Bool {
  0 < @period <= 5_010_000
    and @counted <= @shown <= @made
    and @is_made_by(@counted, pulse.updated_by)
    and @is_made_by(@made, reading.ended)
    and not @is_made_by(@made + 1, reading.began)
    and (@made > @shown or reading.load == pulse.load)
}

// Returns how many more updates are now certain to have happened. A change in the figures shows
// one. Those on a steady machine, or while this program wasn't running, only show by the clock.
pub fn Pulse.count_updates(edit self, reading: Reading) -> Size {
  claim @load == reading.load
  claim reading.load == old @load or result >= 1

  // It never gets ahead of the kernel, however slow or late the reading is.
  claim every truth: Truth {
    if truth.explains(old self, reading) {
      truth.counted + result <= truth.made and truth.is_made_by(truth.counted + result, @updated_by)
    }
  }

  elapsed = reading.began - @updated_by
  updates = if reading.load != @load {
    max(elapsed / longest_period, 1)
  } else {
    max((elapsed - patience) / longest_period, 0)
  }

  @load = reading.load
  @updated_by = min(@updated_by + longest_period * updates, reading.ended)
  updates
}
