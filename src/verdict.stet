// Says whether the load matters, which depends on what it's made of and how many CPUs there are.
import ./average { Figure, Load }
import ./breakdown { Breakdown }
import ./forecast

pub type Cpus = Int where it >= 1

pub table Verdict | label: Str {
  short_of_cpu    | "short of CPU"
  unexplained     | "unexplained"
  waiting         | "waiting"
  fading_memory   | "fading memory"
  calm            | "calm"
}

// Any number of CPUs can be given, so it's not turned into hundredths, which could overflow.
fn is_above(threads: Load, cpus: Cpus) -> Bool { threads.units.ceil_div(100) > cpus }

// `lately` is the "last 30s" column, and `load` is the 1-minute figure.
pub fn judge(lately: Breakdown, has_estimate: Bool, load: Figure, cpus: Cpus) -> Verdict {
  proved require forecast.is_activity(lately)

  runnable = Load.units(lately.shares.sum(share => share.runnable.units))
  if is_above(runnable, cpus) { return :short_of_cpu }
  if is_above(runnable + max(lately.remainder, 0), cpus) or has_estimate { return :unexplained }
  if is_above(forecast.activity_left(lately, none), cpus) { return :waiting }
  if is_above(load, cpus) { :fading_memory } else { :calm }
}
