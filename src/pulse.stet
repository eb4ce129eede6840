// Works out when the kernel updates its averages, so that ours can move at the same moments. If
// they were out of step, a load of 40 could leave a remainder of 3 that meant nothing.
import ./average { Figures }

// The kernel's period is five seconds and one tick, and a tick is 10 ms at most.
const longest_period = 5010ms

// How long to wait for a late update before deciding that it left the figures as they were.
const patience = 500ms

// The figures, as they were at some time between `began` and `ended`. On an overloaded machine
// those can be far apart.
pub data Reading { load: Figures, began: MonotonicTime, ended: MonotonicTime }

// The last update that was counted happened no later than `updated_by`.
pub type Pulse { load: Figures, updated_by: MonotonicTime }

pub fn Pulse.new(first: Reading) -> Pulse { Pulse { load: first.load, updated_by: first.ended } }

// Returns how many more updates are now certain to have happened. A change in the figures shows
// one. Those on a steady machine, or while this program wasn't running, only show by the clock.
pub fn Pulse.count_updates(edit self, reading: Reading) -> Size {
  elapsed = reading.began - @updated_by
  updates = if reading.load != @load {
    max(elapsed / longest_period, 1)
  } else {
    max((elapsed - patience) / longest_period, 0)
  }

  @load = reading.load
  @updated_by = min(@updated_by + longest_period * updates, reading.ended)
  updates
}
