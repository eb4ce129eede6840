// Says whether the load matters, which depends on what it's made of and how many CPUs there are.
import ./average { Figure, Load }
import ./breakdown { Breakdown }
import ./forecast

pub type Cpus = Int where it >= 1

pub table Verdict | label: Str {
  short_of_cpu    | "short of CPU"
  unexplained     | "unexplained"
  waiting         | "waiting"
  fading_memory   | "fading memory"
  calm            | "calm"
}

// Any number of CPUs can be given, so it's not turned into hundredths, which could overflow.
fn is_above(threads: Load, cpus: Cpus) -> Bool { threads.units.ceil_div(100) > cpus }

// The verdict that's called for, in hundredths of a thread.
pub spec fn called_for(
  last_30s: Breakdown,
  has_estimate: Bool,
  load: Figure,
  cpus: Int,
) -> Verdict {
  runnable = last_30s.shares.sum(share => share.runnable.units)
  if runnable > 100 * cpus and last_30s.total.units > 100 * cpus {
    :short_of_cpu
  } else if runnable + max(last_30s.remainder.units, 0) > 100 * cpus or has_estimate {
    :unexplained
  } else if forecast.heads_for(last_30s, none) > 100 * cpus {
    :waiting
  } else if load.units > 100 * cpus {
    :fading_memory
  } else {
    :calm
  }
}

// `load` is the 1-minute figure.
pub fn judge(last_30s: Breakdown, has_estimate: Bool, load: Figure, cpus: Cpus) -> Verdict {
  proved require forecast.is_activity(last_30s)

  claim result == called_for(last_30s, has_estimate, load, cpus)

  // The CPUs are never cleared on a guess, or while more of the machine's threads than there are
  // CPUs may be runnable, since they weren't seen waiting.
  spec seen_waiting = last_30s.shares.sum(share => share.uninterruptible.units)
  claim if has_estimate or last_30s.total.units - seen_waiting > 100 * cpus {
    result is :short_of_cpu | :unexplained
  }

  // Nobody is told to buy CPUs for a machine whose threads would all fit on those that it has.
  claim if result is :short_of_cpu { last_30s.total.units > 100 * cpus }

  // Nobody is told to relax about a load that won't settle within the CPUs.
  claim if result is :fading_memory | :calm {
    last_30s.total.units <= 100 * cpus
      and (load - forecast.memory(load, last_30s)).units <= 100 * cpus
  }

  runnable = Load.units(last_30s.shares.sum(share => share.runnable.units))
  if is_above(runnable, cpus) and is_above(last_30s.total, cpus) { return :short_of_cpu }
  if is_above(runnable + max(last_30s.remainder, 0), cpus) or has_estimate { return :unexplained }
  if is_above(forecast.activity_left(last_30s, none), cpus) { return :waiting }
  if is_above(load, cpus) { :fading_memory } else { :calm }
}
