// Predicts a load average, supposing that whatever isn't stopped stays as busy as it's been lately.
import ./average { Figure, Level, Load, Span, after, level_of, max_figure, rounded, stepped }
import ./breakdown { Breakdown, Share }

// The threads of these services, in hundredths.
spec fn used_by(shares: [Share]) -> Int {
  shares.sum(share => share.runnable.units + share.uninterruptible.units)
}

spec fn used_by_the_rest(shares: [Share], stopped: Size?) -> Int {
  at = stopped else return used_by(shares)
  used_by(shares[..at]) + used_by(shares[at + 1..])
}

// The activity that goes on if the service at position `stopped` stops, or if none does.
fn activity_left(lately: Breakdown, stopped: Size?) -> Figure {
  require lately.unknown == 0

  claim result.units == used_by_the_rest(lately.shares, stopped) + max(lately.remainder.units, 0)

  // A negative remainder means that the services were seen with more threads than the kernel
  // counted an instant earlier. They're no less busy for that, so it's put back.
  ongoing: Load = lately.total - min(lately.remainder, 0)
  at = stopped else return ongoing
  ongoing - lately.shares[at].runnable - lately.shares[at].uninterruptible
}

// Returns what the figure `load` will be after some updates, if that service stops now. Its past
// load doesn't vanish, but fades like any other.
pub fn figure_after(
  load: Figure,
  lately: Breakdown,
  stopped: Size?,
  span: Span,
  updates: Size,
) -> Figure {
  claim min(load, activity_left(lately, stopped))
    <= result
    <= max(load, activity_left(lately, stopped))

  // It never promises relief from the load of a service that's still running.
  claim result.units >= min(load.units, used_by_the_rest(lately.shares, stopped))

  rounded(after(level_of(load), level_of(activity_left(lately, stopped)), span, updates))
}

// How much of a figure is above the ongoing activity, and so will fade by itself.
pub fn memory(load: Figure, lately: Breakdown) -> Figure {
  claim result.units == max(load.units - used_by(lately.shares) - max(lately.remainder.units, 0), 0)

  max(load - activity_left(lately, none), 0)
}

// If nothing stops, the memory fades as any load does once its threads are gone, and the rest of
// the figure stays.
pub proof fn memory_fades(load: Figure, lately: Breakdown, span: Span, updates: Size) {
  spec fading = memory(load, lately)
  claim if fading > 0 {
    figure_after(load, lately, none, span, updates)
      == load - fading + rounded(after(level_of(fading), 0, span, updates))
  }

  if fading > 0 {
    excess_fades_alone(level_of(load), level_of(load - fading), span, updates)
  }
}

proof fn excess_fades_alone(level: Level, target: Level, span: Span, updates: Size) {
  require target <= level

  claim stepped(level, target, span, updates) == target + stepped(level - target, 0, span, updates)

  if updates > 0 { excess_fades_alone(level, target, span, updates - 1) }
}

pub proof fn stopping_is_never_worse(
  load: Figure,
  lately: Breakdown,
  stopped: Size,
  span: Span,
  updates: Size,
) {
  require stopped < lately.shares.size and lately.unknown == 0
  require used_by(lately.shares) <= max_figure * 100

  claim figure_after(load, lately, stopped, span, updates)
    <= figure_after(load, lately, none, span, updates)

  lower_target_stays_lower(
    level_of(load),
    level_of(activity_left(lately, stopped)),
    level_of(activity_left(lately, none)),
    span,
    updates,
  )
}

proof fn lower_target_stays_lower(
  level: Level,
  low: Level,
  high: Level,
  span: Span,
  updates: Size,
) {
  require low <= high

  claim stepped(level, low, span, updates) <= stepped(level, high, span, updates)

  if updates > 0 {
    lower_target_stays_lower(level, low, high, span, updates - 1)
  }
}
