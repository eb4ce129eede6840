// Works out when the kernel updates its averages, so that ours can move at the same moments. If
// they were out of step, a load of 40 could leave a remainder of 3 that meant nothing.
import ./average { Figures }
import ./timing { last_30s_updates, update_period }

// The kernel adds one tick to its period, and a tick is 10 ms at most.
const longest_period = update_period + 10ms

// Readings that are any further apart can have two updates between them. That's a hold-up.
const longest_gap = update_period

// A sample that ends any longer after its figures were read may have threads from a later update.
const longest_sample = update_period

// Readings that are no further apart than this show just when a change came. So the time of an
// update is only known to within this much.
const close_gap = 500ms

// How long to wait for a late update before deciding that it left the figures as they were.
const patience = 500ms

// After this many waits in a row, the next count is estimated. Otherwise a program that's held up
// at every update might never report.
const most_waits = 2

// The figures, as they were at some time between `began` and `ended`. On an overloaded machine
// those can be far apart.
pub data Reading { load: Figures, began: MonotonicTime, ended: MonotonicTime }

// Why a count of updates may not match the change in the figures, and so would give a wrong number
// of threads for the machine. Only those that have `uses_a_wait` count toward `most_waits`.
pub table Doubt  | uses_a_wait: Bool {
  // The figures changed, and the kernel may have made one more update than is certain.
  maybe_short    | true

  // Steady figures changed during a hold-up, and nobody knows at which update they began to.
  was_steady     | true

  // It's one of those two, but over so long that an estimate might not fit in the last 30 seconds.
  after_long_gap | false

  // The figures changed too lately for this to be a new update. It's one that a count was short of.
  catching_up    | false

  // The figures hadn't changed, but took so long to read that they may have since.
  slow_reading   | false
}

// What the figures say about the machine's threads at the latest update. The first two are sampled,
// and the other two wait for the next update.
pub type Trust =
  | exact     // They give the kernel's own count.
  | estimate  // They give a mean over what may be several updates.
  | too_old   // That mean would reach back over 30 seconds.
  | in_doubt(Doubt)

// How many more updates are certain to have happened. After a hold-up the count can be one short,
// and catch up later.
pub data Progress { updates: Size, trust: Trust }

// Whether a sample of the latest update is an estimate. Either the machine's number of threads is,
// or the services' were read too late.
pub fn Progress.is_estimate(self, reading: Reading, sample_ended: MonotonicTime) -> Bool {
  claim result == (@trust is :estimate or sample_ended - reading.began > 5s)

  @trust is :estimate or sample_ended - reading.began > longest_sample
}

// It has counted `updates` in all, and the last happened no later than `updated_by`. Every reading
// since `steady_since` has shown `load`, and the latest began at `read_at`. `is_steady` is whether
// that update left the figures as they were, or there's been none. Only the clock has then timed
// it. `waits` is how many waits have been used since the last count that wasn't in doubt.
pub type Pulse {
  pub readonly updates: Size = 0,
  load: Figures,
  updated_by: MonotonicTime,
  steady_since: MonotonicTime,
  read_at: MonotonicTime,
  is_steady: Bool = true,
  waits: Size = 0,
}

pub fn Pulse.new(first: Reading) -> Pulse {
  claim result.updates == 0 and result.load == first.load and result.updated_by == first.ended
  claim result.steady_since == first.ended and result.read_at == first.began

  Pulse {
    load: first.load,
    updated_by: first.ended,
    steady_since: first.ended,
    read_at: first.began,
  }
}

// What the program can't see. The kernel makes its update number n at `start + n * period`, in
// microseconds. The last reading showed the first `shown` of them, of which `counted` were counted,
// and the next one shows the first `made`.
spec data Truth { start: Int, period: Int, counted: Int, shown: Int, made: Int }

spec fn Truth.is_made_by(self, update: Int, time: MonotonicTime) -> Bool {
  @start + update * @period <= (time - MonotonicTime.distant_past()).micros()
}

// Whether a kernel with a steady period, of up to 5.01 seconds, could have given this reading.
spec fn Truth.explains(self, pulse: Pulse, reading: Reading) -> Bool {
  0 < @period <= 5_010_000
    and @counted <= @shown <= @made
    and @is_made_by(@counted, pulse.updated_by)
    and @is_made_by(@made, reading.ended)
    and not @is_made_by(@made + 1, reading.began)
    and (@made > @shown or reading.load == pulse.load)
}

// Whether the reading and the one before it were both made within this long.
fn Pulse.is_within(self, gap: Duration, reading: Reading) -> Bool {
  reading.ended - @read_at <= gap
}

// A change in the figures shows an update. Those on a steady machine, or while this program wasn't
// running, only show by the clock.
fn Pulse.certain_updates(self, reading: Reading) -> Size {
  elapsed = reading.began - @updated_by
  if reading.load == @load {
    max((elapsed - patience) / longest_period, 0)
  } else {
    max(elapsed / longest_period, 1)
  }
}

fn Pulse.doubt_if_unchanged(self, reading: Reading) -> Doubt? {
  if reading.began - @steady_since < longest_period { return :catching_up }
  if reading.ended - reading.began > longest_period { :slow_reading } else { none }
}

fn Pulse.doubt_if_changed(self, reading: Reading, updates: Size) -> Doubt? {
  // `updated_by` is a little late, so an update that's nearly due may have been made already.
  most_updates = (reading.ended + close_gap - @updated_by) / longest_period
  doubt: Doubt = if most_updates > updates {
    :maybe_short
  } else if @is_steady and not @is_within(longest_gap, reading) {
    :was_steady
  } else {
    return none
  }

  if most_updates > last_30s_updates { :after_long_gap } else { doubt }
}

// A count that was left short stays so, until it catches up or a change is seen at once.
fn Pulse.may_still_be_short(self, reading: Reading) -> Bool {
  @waits > 0 and not @is_steady and reading.load != @load and not @is_within(close_gap, reading)
}

// The first of these that fits decides whether the program waits, estimates or trusts the count.
fn Pulse.trust_in(self, reading: Reading, updates: Size) -> Trust {
  doubt = if reading.load == @load {
    @doubt_if_unchanged(reading)
  } else {
    @doubt_if_changed(reading, updates)
  }

  if doubt is some(reason) and not (reason.uses_a_wait and @waits >= most_waits) {
    return :in_doubt(reason)
  }

  if updates > last_30s_updates { return :too_old }
  if doubt is not none or @may_still_be_short(reading) { return :estimate }
  if updates > 1 or not @is_within(longest_gap, reading) { return :estimate }
  :exact
}

fn Pulse.advance(edit self, reading: Reading, progress: Progress) {
  is_changed = reading.load != @load
  @updated_by = if is_changed and @is_within(close_gap, reading) {
    reading.ended
  } else {
    min(@updated_by + longest_period * progress.updates, reading.ended)
  }

  if is_changed { @steady_since = reading.ended }
  @load = reading.load
  @read_at = reading.began
  if progress.updates == 0 { return }

  @updates += progress.updates
  @is_steady = not is_changed
  match progress.trust {
    :in_doubt(doubt) => if doubt.uses_a_wait { @waits += 1 }
    :exact | :estimate | :too_old => @waits = 0
  }
}

pub fn Pulse.count_updates(edit self, reading: Reading) -> Progress {
  claim @updates == old @updates + result.updates
  claim @load == reading.load and @read_at == reading.began
  claim @steady_since == if reading.load == old @load { old @steady_since } else { reading.ended }
  claim reading.load == old @load or result.updates >= 1

  // It never gets ahead of the kernel, however slow or late the reading is.
  claim every truth: Truth {
    if truth.explains(old self, reading) {
      truth.counted + result.updates <= truth.made
        and truth.is_made_by(truth.counted + result.updates, @updated_by)
    }
  }

  // Unchanged figures are only trusted if the kernel's latest update really left them as they were.
  claim every truth: Truth {
    if truth.explains(old self, reading)
        and reading.load == old @load
        and result.trust is not :in_doubt(_) {
      not truth.is_made_by(truth.made, @steady_since)
    }
  }

  // An exact count is of one update, and the kernel made no other
  // since the last reading. So the two figures are those that `census.recovers_the_count` needs.
  claim every truth: Truth {
    if truth.explains(old self, reading)
        and truth.period >= 5_000_000
        and not truth.is_made_by(truth.shown + 1, old @read_at)
        and result.trust is :exact {
      result.updates <= 1 and truth.made <= truth.shown + 1
    }
  }

  // A count that spans more than 30 seconds is never sampled, and no other is called too old.
  claim result.trust is :in_doubt(_) or (result.trust is :too_old) == (result.updates > 6)

  updates = @certain_updates(reading)
  progress = Progress { updates, trust: @trust_in(reading, updates) }
  @advance(reading, progress)
  progress
}
